const original = "one\ntwo é\nBOOM\nfour\n"

type Step = judge(Verdict, Bool) | take_back | protect(u8, u8) | aim(u8, u8) | set_nested(Bool)

fn some_passage(reduction: Reduction, from: u8, to: u8) -> Span {
  positions = reduction.history.text.bytes.size + 1
  (a, b) = (Int(from) % positions, Int(to) % positions)
  Span { start: min(a, b), end: max(a, b) }
}

test "a session resumes exactly where it was" (steps: List<Step>) {
  var reduction = Reduction.new(copy original.bytes)
  for step in steps {
    match step {
      :judge(verdict, is_flagged) => if reduction.question is not none {
        reduction.judge(verdict, is_flagged)
      }
      :take_back => _ = reduction.take_back()
      :protect(from, to) => reduction.set_protected(some_passage(reduction, from, to), true)
      :aim(from, to) => reduction.aim(some_passage(reduction, from, to)) catch _ {}
      :set_nested(is_nested) => reduction.set_nested(is_nested)
    }
  }

  expect decode(encode(reduction, ".txt"), copy original.bytes, ".txt") == reduction
}

fn saved_after_two_trials() -> Text {
  var reduction = Reduction.new(copy original.bytes)
  reduction.judge(:pass)
  reduction.judge(:pass)
  reduction.set_protected(Span { start: 12, end: 13 }, true)
  encode(reduction, ".txt")
}

test "a session is only for its own original" {
  expect decode(saved_after_two_trials(), copy "another".bytes, ".txt") fails :other_original
}

test "a damaged session is refused" {
  (good, bad) = each(
    ("answers", "oops"),
    (`"end":11`, `"end":99`),                       // A cut that passes the end
    (`"start":11,"end":21`, `"start":0,"end":11`),  // A candidate with two verdicts
    (`"end":13`, `"end":99`),                       // A passage that passes the end
  )
  expect decode(
    saved_after_two_trials().replace(good, bad),
    copy original.bytes,
    ".txt",
  ) fails :damaged
}

test "a session that wrongly says it's finished isn't believed" {
  var session = json.decode<Session>(saved_after_two_trials())
  session.question = none
  session.sweep.at = 99
  expect decode(json.encode(session), copy original.bytes, ".txt").question is not none
}

// The built program wrote this for `four_lines`, after each kind of verdict, a keep and an aim.
pub const sample: [u8] = embed "session_sample.json"
const four_lines = "one\ntwo\nBOOM\nfour\n"

// The built program wrote this after one pass, when sessions didn't have an extension.
pub const older_sample = `{"original_sha256":"abd786913678887c36ef45ff0b643dda3a19dc7c8dc1698e929abc90d478016f","answers":[{"cut":{"start":0,"end":8},"verdict":"pass","sweep":{"grain":{"unit":"line","count":2},"at":0,"is_recheck":false}}],"protected":[],"question":{"start":8,"end":18},"sweep":{"grain":{"unit":"line","count":2},"at":8,"is_recheck":false}}`

test "a session with any one number changed is refused, or can be undone and finished" {
  digits = List
    .filled_by(sample.size, at => at)
    .filter(at => sample[at].is_digit() and sample[at - 1] == ':')
  start = digits[each(0..digits.size)]
  end = sample.skip(start, ascii_set("0123456789"))
  number = each("-1", "0", "1", "3", "18", "19", "72057594037927936", "9223372036854775807")
  changed = concat([sample[..start], number, sample[end..]])

  var reduction = decode(changed, copy four_lines.bytes, ".txt") catch :damaged { return }
  kept = reduction.history.text.is_protected.count(mark => mark)
  for _ in 0..each(0..=4) { _ = reduction.take_back() }
  while reduction.question is not none { reduction.judge(:same_crash) }

  text = reduction.history.text
  expect text.is_protected.count(mark => mark) == kept
  for at, is_protected in text.is_protected {
    expect is_protected or reduction.history.is_judged(Span { start: at, end: at + 1 })
  }
}
