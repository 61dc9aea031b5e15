// Compares a reduction with a plain model of any bytes, valid UTF-8 or not, which is never saved or
// resumed. It keeps every byte of the original in its place, and whole candidates.
import ./document { Span }
import ./history { Verdict }
import ./plain_nesting { Token }
import ./reduction { Reduction }
import ./session

// `cut_by` is the number of the trial that removed this byte.
data Cell { byte: u8, is_protected: Bool = false, cut_by: Size? = none }

// `judged` has the skipped trials too.
type Model { cells: List<Cell>, judged: List<(List<u8>, Verdict)> = [], is_nested: Bool = false }

// Returns the places in the original of the bytes that are left.
fn Model.places(self) -> List<Int> {
  List.filled_by(@cells.size, at => at).filter(at => @cells[at].cut_by is none)
}

fn Model.left(self) -> List<Cell> { @cells.filter(cell => cell.cut_by is none) }

fn Model.text(self) -> List<u8> { @left().map(cell => cell.byte) }

fn Model.without(self, start: Size, end: Size) -> List<u8> {
  text = @text()
  concat([text[..start], text[end..]])
}

fn Model.is_judged(self, candidate: [u8]) -> Bool {
  @judged.any(((text, verdict)) => text == candidate and verdict is not :skipped)
}

fn Model.judge(edit self, cut: Span, verdict: Verdict) {
  @judged.push((@without(cut.start, cut.end), verdict))
  if verdict is not :same_crash { return }
  for at in @places()[cut.start..cut.end] { @cells[at].cut_by = @judged.size }
}

fn Model.take_back(edit self) {
  for edit cell in @cells {
    if cell.cut_by == @judged.size { cell.cut_by = none }
  }

  _ = @judged.pop()
}

fn Model.set_protected(edit self, passage: Span, is_protected: Bool) {
  for at in @places()[passage.start..passage.end] { @cells[at].is_protected = is_protected }
}

fn Model.some_passage(self, from: u8, to: u8) -> Span {
  (a, b) = (Int(from) % (@left().size + 1), Int(to) % (@left().size + 1))
  Span { start: min(a, b), end: max(a, b) }
}

fn line_size(rest: [u8]) -> Size {
  if rest.find('\n') is some(at) { at + 1 } else { rest.size }
}

fn character_size(rest: [u8]) -> Size {
  for size in 1..=min(rest.size, 4) {
    if rest[..size].utf8() is not none { return size }
  }

  1
}

// Returns what's left without each unprotected part of each line, or character.
fn Model.without_each(self, size_of_first: fn([u8]) -> Size) -> List<List<u8>> {
  (cells, text) = (@left(), @text())
  var candidates = List<List<u8>>(), at = 0
  while at < text.size {
    for part in cells[at..at + size_of_first(text[at..])].chunks_by(cell => cell.is_protected) {
      if not part[0].is_protected { candidates.push(@without(at, at + part.size)) }
      at += part.size
    }
  }

  candidates
}

// Returns what's left without each single item's cut, unless that has protected text.
fn Model.without_each_item(self) -> List<List<u8>> {
  plain_nesting.single_cuts(@text())
    .filter(cut => not @left()[cut.start..cut.end].any(cell => cell.is_protected))
    .map(cut => @without(cut.start, cut.end))
}

// Returns the candidates that have to get a verdict before it's finished.
fn Model.needed(self) -> List<List<u8>> {
  var candidates = @without_each(line_size) + @without_each(character_size)
  if @is_nested { candidates.append(@without_each_item()) }
  candidates.filter(candidate => not @is_judged(candidate))
}

fn Model.last_trial(self, candidate: [u8]) -> Size? {
  @judged.find_last_where(((text, _)) => text == candidate)
}

// A skipped candidate is proposed only if it's needed, and no other that's needed has waited
// longer.
fn Model.expect_turn(self, candidate: List<u8>) {
  skip = @last_trial(candidate) else return
  expect @needed().has(candidate)
  expect @needed().all(other => @last_trial(other) is some(trial) and trial >= skip)
}

fn expect_agreement(reduction: Reduction, model: Model) {
  expect reduction.history.text.bytes == model.text()
  expect reduction.history.text.is_protected == model.left().map(cell => cell.is_protected)
  expect reduction.history.trials.map(trial => trial.verdict) == model.judged.map(pair => pair.1)
  expect not model.cells.any(cell => cell.is_protected and cell.cut_by is not none)
  if reduction.question is some(cut) {
    candidate = model.without(cut.start, cut.end)
    expect reduction.candidate() == candidate and not model.is_judged(candidate)
  } else {
    expect model.needed().is_empty()
  }

  expect model.is_nested or reduction.sweep.items is none
}

// Keeping a cut has a case of its own, so that it's drawn often enough to join bytes. So has a
// skip, so that many are waiting at once.
type Step =
  | keep_cut
  | skip
  | judge(Verdict)
  | take_back
  | protect(u8, u8, Bool)
  | aim(u8, u8)
  | resume
  | switch_nesting

fn take_step(edit reduction: Reduction, edit model: Model, step: Step) {
  match step {
    :keep_cut => take_step(edit reduction, edit model, :judge(:same_crash))
    :skip => take_step(edit reduction, edit model, :judge(:skipped))
    :judge(verdict) => if reduction.question is some(cut) {
      var passed = copy reduction
      passed.judge(:pass)
      reduction.judge(verdict)
      model.judge(cut, verdict)
      if reduction.candidate() is some(next) {
        model.expect_turn(next)
        expect reduction.sweep.is_retry == (model.last_trial(next) is not none)
      }

      if verdict is :skipped and passed.question is not none {
        expect reduction.question == passed.question
      }

      if reduction.sweep.items is not none and reduction.question is some(next) {
        expect not plain_nesting.breaks_a_group(model.text(), next)
      }
    }
    :take_back => {
      _ = reduction.take_back()
      model.take_back()
    }
    :protect(from, to, is_protected) => {
      reduction.set_protected(model.some_passage(from, to), is_protected)
      model.set_protected(model.some_passage(from, to), is_protected)
    }
    :aim(from, to) => reduction.aim(model.some_passage(from, to)) catch _ {}
    :switch_nesting => {
      waiting = reduction.question
      model.is_nested = not model.is_nested
      reduction.set_nested(model.is_nested)
      expect waiting is none or reduction.question == waiting
    }
    :resume => {
      asked = reduction.question
      reduction =
        session.decode(session.encode(reduction, ""), model.cells.map(cell => cell.byte), "")
      expect reduction.question == asked
    }
  }

  expect_agreement(reduction, model)
}

// Takes the steps, and then passes every candidate. Returns the finished model.
fn play(original: [u8], steps: [Step], is_nested: Bool = false) -> Model {
  var reduction = Reduction.new(copy original, is_nested)
  var model = Model { cells: original.map(byte => Cell { byte }), is_nested }
  expect_agreement(reduction, model)
  for step in steps { take_step(edit reduction, edit model, step) }

  // A verdict uses up one of the cuts that this text has, so there can't be more than these.
  for _ in 0..original.size * original.size {
    if reduction.question is none { break }
    take_step(edit reduction, edit model, :judge(:pass))
  }

  expect reduction.question is none
  take_step(edit reduction, edit model, :resume)
  model
}

// Most of these are the start or the end of a character, and make one if they come to meet.
table Fragment  | bytes: [u8] {
  letter        | ['x']
  newline       | ['\n']
  start_of_two  | [0xc3]
  start_of_four | [0xf0, 0x9f]
  end           | [0x98]
  parted_two    | [0xc3, 'x', 0xa9]
  parted_three  | [0xe2, 0x82, '\n', 0xac]
  never_valid   | [0xff]
}

test "the rules hold on any bytes, and through any resume" (
  fragments: [Fragment; 5],
  steps: List<Step>,
) {
  _ = play(fragments.flat_map(fragment => copy fragment.bytes), steps)
}

test "the rules hold with nesting too" (tokens: [Token; 6], steps: List<Step>) {
  _ = play(plain_nesting.spell(tokens), steps, is_nested: true)
}

test "the rules hold when every piece has been skipped" (
  tokens: [Token; 4],
  is_nested: Bool,
  steps: [Step; 8],
) {
  var all = List.filled(30, Step.skip)
  all.extend(steps)
  _ = play(plain_nesting.spell(tokens), all, is_nested)
}

test "a character that a cut has joined is tried whole" {
  model = play(concat(["a", [0xc3, 'x', 0xa9], "b"]), [:aim(2, 3), :keep_cut, :resume])
  expect model.text() == "aéb" and model.is_judged("ab")
}

test "whichever bytes of a joined character are protected, they stay and the rest is tried" {
  var steps = List<Step>()
  for at in [u8(0), 1, 3] {
    if each(false, true) { steps.push(:protect(at, at + 1, true)) }
  }

  steps.extend([
    :aim(2, 3),
    :keep_cut,
    :resume,
    each(Step.resume, :take_back, :protect(0, 3, false)),
  ])
  steps.extend(List.filled(each(0..4), Step.keep_cut))
  _ = play([0xe2, 0x82, 'x', 0xac], steps)
}
