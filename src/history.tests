import ./document { span }

fn History.answer(edit self, cut: Span, verdict: Verdict) {
  expect @can_ask(cut)
  @record(cut, verdict)
}

test "only the same crash keeps a cut" {
  var history = History.new(copy "abcd".bytes)
  history.answer(span(0, 1), :pass)
  history.answer(span(1, 2), :different_failure)
  expect history.text.bytes == "abcd"
  history.answer(span(2, 3), :same_crash)
  expect history.text.bytes == "abd"
}

test "a candidate is judged, whichever cuts lead to it" {
  var history = History.new(copy "xyxyz".bytes)
  history.answer(span(0, 2), :pass)
  expect history.is_judged(span(1, 3)) and history.is_judged(span(2, 4))
  expect not history.is_judged(span(3, 5))

  history.answer(span(0, 1), :same_crash)
  expect history.text.bytes == "yxyz" and history.is_judged(span(0, 1))
}

test "a verdict that's taken back restores the text, and can be given again" {
  var history = History.new(copy "abcd".bytes)
  history.answer(span(1, 3), :same_crash)
  history.set_protected(span(1, 2), true)

  expect history.take_back()?.verdict == :same_crash
  expect history.text.bytes == "abcd" and history.text.passages() == [span(3, 4)]
  expect history.can_ask(span(1, 3))
  expect history.take_back() is none
}

test "a cut that's been tried is new again once the text has changed" {
  var history = History.new(copy "abcd".bytes)
  history.answer(span(0, 1), :pass)
  history.answer(span(3, 4), :same_crash)
  expect history.can_ask(span(0, 1))
  expect history.take_back() is not none and history.is_judged(span(0, 1))
}

test "a skip judges nothing, and is passed over whichever cut leads to it" {
  var history = History.new(copy "xyxyz".bytes)
  history.answer(span(4, 5), :pass)
  history.answer(span(0, 2), :skipped)
  same = each(span(0, 2), span(2, 4))
  expect history.text.bytes == "xyxyz" and not history.is_judged(same)
  expect history.is_passed_over(same, :all_skips) and not history.is_passed_over(same, :no_skips)
  expect history.is_passed_over(same, :skips_since(1))
  expect not history.is_passed_over(same, :skips_since(2))

  history.answer(span(1, 3), :pass)
  expect history.is_judged(same)
  expect history.take_back() is not none and not history.is_judged(same)
}
