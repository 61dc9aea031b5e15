import ./document { span, without }
import ./plain_nesting { Token }
import ./reduction { Reduction }

fn start(text: [u8]) -> Reduction { Reduction.new(copy text, is_nested: true) }

// Passes every candidate by nesting up to the first ordinary cut, and returns them.
fn pass_items(edit reduction: Reduction) -> List<List<u8>> {
  var candidates = List<List<u8>>()
  while reduction.sweep.items is not none and reduction.candidate() is some(candidate) {
    candidates.push(candidate)
    reduction.judge(:pass)
  }

  candidates
}

fn shown(candidates: [List<u8>]) -> Text { candidates.map(text => text.utf8_lossy()).join("|") }

fn by_nesting(text: Str) -> Text {
  var reduction = start(text)
  shown(pass_items(edit reduction))
}

test by_nesting {
  "[1,2,3]"      => "|[]|[3]|[1,2]|[2,3]|[1,3]"
  "[1,2,]"       => "|[]|[2,]|[1,]"
  "[a,(b],c)"    => "|[a,()|[a,(c)|[a,(b])"
  `"[d,e]`       => `|"[]|"[e]|"[d]`
  "[[a,b],(c)]"  => "|[]|[(c)]|[[a,b]]|[[],(c)]|[[b],(c)]|[[a],(c)]|[[a,b],()]"
  "a\nb\nc\n(d)" => "c\n(d)|a\nb\n|b\nc\n(d)|a\nc\n(d)|a\nb\n(d)|a\nb\nc\n|a\nb\nc\n()"
}

test "every single item's cut is asked about before any ordinary cut" {
  text = each(`f("a,\"]",[x;y])` + "\nz\n", "[a,(b],c)", `"[d,e]`, "[1,2,]")
  var reduction = start(text)
  asked = pass_items(edit reduction)
  expect plain_nesting.single_cuts(text).all(cut => asked.has(without(text, cut)))
}

test "a run of equal items takes a trial or two for each size of cut" {
  var reduction = start("[" + "0,".repeat(1023) + "0]")
  expect pass_items(edit reduction).size == 12
}

test "a cut that has protected text is passed over, even for just its comma" {
  var reduction = start("[1,2,3]")
  reduction.set_protected(span(4, 5), true)
  expect shown(pass_items(edit reduction)) == "[2,3]"
}

test "the items around a protected one go" {
  var reduction = start("[1,2,3]")
  reduction.set_protected(span(3, 4), true)
  for _ in 0..2 { reduction.judge(:same_crash) }
  expect reduction.history.text.bytes == "[2]"
}

test "the lists inside a cut that's passed over still get their turn" {
  var reduction = start("[k(a,b)]")
  reduction.set_protected(span(1, 2), true)
  expect shown(pass_items(edit reduction)) == "[k()]|[k(b)]|[k(a)]"
}

test "after text is set free, the cuts start again with nesting, even after an undo" {
  var reduction = start("[1,2,3]")
  reduction.set_protected(span(1, 6), true)
  reduction.judge(:pass)
  reduction.judge(:pass)
  reduction.set_protected(span(1, 6), false)
  if each(false, true) {
    _ = reduction.take_back()
    reduction.judge(:pass)
  }

  expect shown(pass_items(edit reduction)) == "|[]|[3]|[1,2]|[2,3]|[1,3]"
}

test "after an aimed cut, the cuts by nesting go on where they were" {
  (aimed, rest) = each(
    (span(0, 2), "[a,c](d,e)|[a,b](d,e)|[a,b,c]()"),
    (span(3, 4), "xy[,c](d,e)|xy[,b](d,e)|xy[,b,c]()"),
    (span(1, 9), "x()|x(e)|x(d)"),
  )
  var reduction = start("xy[a,b,c](d,e)")
  while reduction.question != span(5, 7) { reduction.judge(:pass) }
  reduction.aim(aimed)
  reduction.judge(:same_crash)
  expect shown(pass_items(edit reduction).first_items(3)) == rest
}

// Answers until the reduction is finished, and returns the text that's left.
fn finish(edit reduction: Reduction, crashes: [Str]) -> Text {
  while reduction.candidate() is some(candidate) {
    reduction.judge(if crashes.any(text => text == candidate) { :same_crash } else { :pass })
  }

  reduction.history.text.bytes.utf8_lossy()
}

test "an item is tried again once an ordinary cut has changed the text" {
  (is_nested, smallest) = each((true, "[a]"), (false, "[a,b]"))
  var reduction = Reduction.new(copy "x[a,b]".bytes, is_nested)
  expect finish(edit reduction, ["[a,b]", "[a]"]) == smallest
}

// Returns the cuts by nesting in the order that NOTES.md gives, however many leave the same text.
fn plain_order(text: [u8]) -> List<Span> {
  var cuts = List<Span>()
  for list in plain_nesting.lists(text) {
    size = list.items.size
    if list.inside.start > 0 and size > 0 { cuts.push(list.inside) }
    for count in [64, 32, 16, 8, 4, 2, 1].filter(count => count * 2 <= size + 1) {
      for first in 0..size by count {
        cuts.push(list.cut(text, first, min(first + count, size) - 1))
      }
    }
  }

  cuts
}

test "the cuts come in the plain model's order, less the protected and the judged" (
  tokens: List<Token>,
  marks: [u8; 2],
) {
  text = plain_nesting.spell(tokens.first_items(20))
  protected = marks.map(mark => Int(mark)).filter(at => at < text.size)
  var reduction = start(text), expected = List<List<u8>>()
  for at in protected { reduction.set_protected(span(at, at + 1), true) }
  for cut in plain_order(text) {
    if not protected.any(at => cut.has(at)) { expected.push_unique(without(text, cut)) }
  }

  expect pass_items(edit reduction) == expected
}

test "finished work goes on once nesting is turned on" {
  var reduction = Reduction.new(copy "x[a,b]".bytes)
  expect finish(edit reduction, ["[a,b]", "[a]"]) == "[a,b]"
  reduction.set_nested(true)
  expect finish(edit reduction, ["[a,b]", "[a]"]) == "[a]"
}

test "turning nesting on or off keeps the waiting trial, and then the cuts start big" {
  is_nested = each(false, true)
  var reduction = Reduction.new(copy "[1,2,3]".bytes, not is_nested)
  for _ in 0..2 { reduction.judge(:pass) }
  waiting = reduction.question
  reduction.set_nested(is_nested)
  expect reduction.question == waiting

  // That goes for the trials that an undo returns to as well.
  for _ in 0..each(0..=1) { _ = reduction.take_back() }
  reduction.judge(:pass)
  expect reduction.candidate() == if is_nested { "[]".bytes } else { ",3]".bytes }
}

test "a damaged place among the lists is no harm" (place: ItemSweep, tokens: List<Token>) {
  text = plain_nesting.spell(tokens.first_items(20))
  var moved = place
  if moved.advance(History.new(copy text), :all_skips, is_recheck: false) is some(cut) {
    expect not plain_nesting.breaks_a_group(text, cut)
  }
}
