import ./document { span }

fn start(text: Str) -> Reduction { Reduction.new(copy text.bytes) }

// Returns the text that the question would cut.
fn Reduction.piece(self) -> Text? {
  cut = try @question
  @history.text.bytes[cut.start..cut.end].utf8_lossy()
}

// Answers until the reduction is finished, and returns the pieces that were proposed.
fn Reduction.finish(edit self, crashes: fn([u8]) -> Bool) -> List<Text> {
  var pieces = List<Text>()
  while @candidate() is some(candidate) and @piece() is some(piece) {
    pieces.push(piece)
    @judge(if crashes(candidate) { :same_crash } else { :pass })
  }

  pieces
}

test "cuts narrow from blocks to lines to characters" {
  var reduction = start("a\nb\nc\nwxyz")
  expect reduction.finish(_ => false).join("|")
    == "a\nb\n|c\nwxyz|a\n|b\n|c\n|wxyz|wx|yz|a|\n|b|\n|c|\n|w|x|y|z"
}

test "a needle in a thousand lines takes a few dozen trials" {
  lines = List.filled_by(1000, n => if n == 617 { "it goes BOOM here" } else { "line {n}" })
  var reduction = start(lines.join("\n"))
  expect reduction.finish(text => text.contains("BOOM")).size < 40
  expect reduction.history.text.bytes == "BOOM"
}

test "a piece that was needed is tried again once what needed it has gone" {
  // Each letter is needed for as long as the next one is there.
  var reduction = start("!abcde")
  _ = reduction.finish(text => not text.is_empty() and "!abcde".bytes.starts_with(text))
  expect reduction.history.text.bytes == "!"
}

test "a run of one character takes one trial for each size of cut" {
  var reduction = start("A".repeat(1024))
  expect reduction.finish(_ => false).size == 11
}

test "an empty text is finished at once" { expect start("").question is none }

test "taking back every verdict retraces the questions" (verdicts: List<Verdict>) {
  var reduction = start("one\ntwo\nthree\nfour é\n"), earlier = List<Reduction>()
  for verdict in verdicts {
    if reduction.question is none { break }
    earlier.push(reduction)
    reduction.judge(verdict)
  }

  for before in reverse earlier {
    expect reduction.take_back() is not none and reduction == before
  }

  expect reduction.take_back() is none
}

test "a protected passage is all that's left if everything crashes" {
  var reduction = start("one\nt KEEP wo\nthree\n")
  reduction.set_protected(span(6, 10), true)
  _ = reduction.finish(_ => true)
  expect reduction.history.text.bytes == "KEEP"

  reduction.set_protected(span(0, 2), false)
  expect reduction.piece() == "KE"
}

test "protecting changes the question only if it's in the way" {
  var reduction = start("a\nb\nc\nd\n")
  reduction.set_protected(span(6, 8), true)
  expect reduction.piece() == "a\nb\n"
  reduction.set_protected(span(2, 4), true)
  expect reduction.piece() == "a\n"
}

test "after an aimed cut, the sweep goes on where it was" {
  var reduction = start("a\nb\nc\nd\n")
  reduction.judge(:pass)
  reduction.aim(span(0, 2))
  expect reduction.piece() == "a\n"
  reduction.judge(:same_crash)
  expect reduction.piece() == "c\nd\n"
}

test "an aim stops at protected text, and isn't taken twice" {
  var reduction = start("abcdef")
  reduction.set_protected(span(3, 4), true)
  expect reduction.aim(span(3, 4)) fails :all_protected
  reduction.aim(span(1, 6))
  expect reduction.piece() == "bc"
  reduction.judge(:different_failure)
  expect reduction.aim(span(1, 3)) fails :already_judged
}

test "a verdict can be taken back after its piece was protected" {
  var reduction = start("a\nb\n")
  reduction.judge(:pass)
  reduction.set_protected(span(0, 2), true)
  expect reduction.take_back() is not none and reduction.piece() == "b\n"
}

test "a skipped block is passed over, and isn't needed to finish" {
  var reduction = start("a\nb\nc\nd\n")
  reduction.judge(:skipped)
  expect reduction.finish(_ => false).join("|") == "c\nd\n|a\n|b\n|c\n|d\n|a|\n|b|\n|c|\n|d|\n"
}

test "a skipped piece is passed over, but it's not finished until that has a verdict" {
  var reduction = start("aa\nb")
  reduction.aim(span(0, 1))
  reduction.judge(:skipped)
  expect reduction.finish(_ => false).join("|") == "aa\n|b|aa|\n|a"
}

test "skipped pieces come back last, and take turns" {
  var reduction = start("abcd"), pieces = List<Text?>()
  for at in [2, 0] {
    reduction.aim(span(at, at + 1))
    reduction.judge(:skipped)
  }

  for _ in 0..10 {
    pieces.push(reduction.piece())
    reduction.judge(:skipped)
  }

  expect pieces == ["abcd", "ab", "cd", "b", "d", "c", "a", "abcd", "b", "d"]
  expect reduction.finish(_ => false) == ["c", "a", "abcd", "b", "d"]
}

test "a recheck passes over a skipped piece while there's another to try" {
  var reduction = start("abc")
  reduction.judge(:pass)
  reduction.judge(:pass)
  reduction.judge(:same_crash)
  expect reduction.piece() == "a"
  reduction.judge(:skipped)
  expect reduction.finish(_ => false) == ["b", "a"]
}

test "the only piece that's left comes back however often it's skipped" {
  var reduction = start("a")
  for _ in 0..3 { reduction.judge(:skipped) }
  expect reduction.finish(_ => false) == ["a"]
}

test "a skipped block comes back if its candidate is a piece short of the final text" {
  var reduction = start("abc")
  reduction.aim(span(0, 2))
  reduction.judge(:skipped)
  reduction.aim(span(0, 1))
  reduction.judge(:same_crash)
  expect reduction.finish(_ => false).join("|") == "bc|c|b"
}

// A plain model of what the tester sees, which keeps whole candidates and not their hashes.
data Cell { character: Text, is_protected: Bool = false }

type Letter = a | b | accent | newline
type Step = judge(Verdict) | take_back | protect(u8, u8, Bool) | aim(u8, u8)

table spelled(letter: Letter) -> Str {
  :a       => "a"
  :b       => "b"
  :accent  => "é"
  :newline => "\n"
}

fn joined(cells: [Cell]) -> Text { cells.map(cell => cell.character).join("") }

fn cells_of(reduction: Reduction) -> List<Cell> {
  text = reduction.history.text
  var cells = List<Cell>(), at = 0
  for character in (text.bytes.utf8() else panic("a character was split")).chars {
    cells.push(Cell { character: "{character}", is_protected: text.is_protected[at] })
    at += character.utf8_size()
  }

  cells
}

fn protected_text(cells: [Cell]) -> Text { joined(cells.filter(cell => cell.is_protected)) }

fn some_passage(cells: [Cell], from: u8, to: u8) -> Span {
  (a, b) = (Int(from) % (cells.size + 1), Int(to) % (cells.size + 1))
  span(joined(cells[..min(a, b)]).size, joined(cells[..max(a, b)]).size)
}

// Returns what's left without each unprotected character, and each unprotected part of a line.
fn single_removals(cells: [Cell]) -> List<Text> {
  var removals = List<Text>(), line_start = 0
  for at, cell in cells {
    if cell.is_protected {
      line_start = at + 1
      continue
    }

    removals.push(joined(cells[..at]) + joined(cells[at + 1..]))
    if cell.character == "\n" or at + 1 == cells.size or cells[at + 1].is_protected {
      removals.push(joined(cells[..line_start]) + joined(cells[at + 1..]))
      line_start = at + 1
    }
  }

  removals
}

test "the rules hold whatever the tester does" (letters: [Letter; 10], steps: List<Step>) {
  original = letters.map(letter => Text(spelled(letter))).join("")
  var reduction = start(original), judged = List<(Text, Verdict)>()

  // The passes at the end bring it to a finish.
  for step in steps + List.filled(60, Step.judge(:pass)) {
    cells = cells_of(reduction)
    match step {
      :judge(verdict) => if reduction.candidate() is some(candidate) {
        judged.push((candidate.utf8_lossy(), verdict))
        reduction.judge(verdict)
      }
      :take_back => expect reduction.take_back()?.verdict == judged.pop().map(last => last.1)
      :protect(from, to, is_on) => reduction.set_protected(some_passage(cells, from, to), is_on)
      :aim(from, to) => reduction.aim(some_passage(cells, from, to)) catch _ {}
    }

    now = cells_of(reduction)
    last_crash = judged.last_where(((_, verdict)) => verdict is :same_crash)
    expect joined(now) == if last_crash is some((text, _)) { text } else { original }
    expect step is :protect(..) or protected_text(now) == protected_text(cells)

    asked = Set.of(judged.filter(trial => trial.1 is not :skipped).map(trial => trial.0))
    if reduction.candidate() is some(candidate) {
      expect not asked.has(candidate.utf8_lossy())
    } else {
      expect single_removals(now).all(text => asked.has(text))
    }
  }

  expect reduction.question is none
}

// Returns a text of 256 lines, of which only the last is needed.
fn long_log() -> Text { List.filled_by(255, n => "line {n}\n").join("") + "BOOM" }

fn has_boom(text: [u8]) -> Bool { text.contains("BOOM") }

test "text that's been set free goes in big cuts, even after an undo" {
  var reduction = start(long_log())
  lines = span(0, long_log().size - "BOOM".size)
  reduction.set_protected(lines, true)
  _ = reduction.finish(has_boom)
  reduction.set_protected(lines, false)
  _ = reduction.take_back()
  expect reduction.finish(has_boom).size < 40
  expect reduction.history.text.bytes == "BOOM"
}

type Steer = answer | answer_all | undo | protect(u8, u8) | set_free(u8, u8) | aim(u8, u8)

// Returns the passage between two places, each counted in 255ths of the text.
fn Reduction.share(self, from: u8, to: u8) -> Span {
  size = @history.text.bytes.size
  span(Int(min(from, to)) * size / 255, Int(max(from, to)) * size / 255)
}

fn Reduction.steer(edit self, step: Steer) {
  match step {
    :answer => if @candidate() is some(text) {
      @judge(if has_boom(text) { :same_crash } else { :pass })
    }
    :answer_all => _ = @finish(has_boom)
    :undo => _ = @take_back()
    :protect(from, to) => @set_protected(@share(from, to), true)
    :set_free(from, to) => @set_protected(@share(from, to), false)
    :aim(from, to) => @aim(@share(from, to)) catch _ {}
  }
}

test "however it was steered, a text with nothing protected takes a few dozen more trials" (
  steps: [Steer; 8],
  answers: u8,
  undos: u8,
) {
  var reduction = start(long_log())
  for step in steps { reduction.steer(step) }
  reduction.steer(:set_free(0, 255))
  for _ in 0..answers % 8 { reduction.steer(:answer) }
  for _ in 0..undos % 16 { reduction.steer(:undo) }

  expect reduction.finish(has_boom).size < 40
  expect reduction.history.text.bytes == "BOOM"
}

// Returns the number in a first line such as "Rows: 9", and what follows that line.
fn read_header(text: [u8], label: Str) -> (Int, Text)? {
  (digits, some(body)) = (try text.strip_prefix(label)).cut('\n') else return none
  (try digits.parse_digits(10), body.utf8_lossy())
}

fn by_length(text: [u8]) -> Verdict {
  (length, body) = read_header(text, "Length: ") else return :different_failure
  if 64 < length <= body.size { :same_crash } else { :pass }
}

fn by_rows(text: [u8]) -> Verdict {
  (rows, body) = read_header(text, "Rows: ") else return :different_failure
  if body != "r\n".repeat(body.size / 2) { return :different_failure }
  if 8 < rows <= body.size / 2 { :same_crash } else { :pass }
}

// Answers until this trial is waiting, or the reduction is finished.
fn Reduction.answer_until(edit self, trial: Int, judge: fn([u8]) -> Verdict) {
  while @history.trials.size + 1 < trial and @candidate() is some(text) { @judge(judge(text)) }
}

fn with_length(length: Size) -> Text { "Length: {length}\n" + "A".repeat(length) }

test "a body that a late cut has freed goes in big cuts, with or without a resume" {
  var reduction = start(with_length(9999))
  reduction.answer_until(36, by_length)
  if each(false, true) {
    reduction = session.decode(session.encode(reduction, ""), reduction.history.original, "")
  }

  reduction.answer_until(40, by_length)
  expect reduction.history.trials[31..].all(trial => trial.verdict is :same_crash)
  expect reduction.candidate() == "A".repeat(9983).bytes
  reduction.answer_until(200, by_length)
  expect reduction.history.trials.size == 80 and reduction.history.text.bytes == with_length(99)
}

test "taking back the eighth verdict takes back the new start" {
  var reduction = start(with_length(9999))
  reduction.answer_until(40, by_length)
  _ = reduction.take_back()
  reduction.judge(:pass)
  expect reduction.sweep.grain.unit is :character
}

test "rows that a late cut has freed go in big cuts, with or without nesting" {
  is_nested = each(false, true)
  var reduction = Reduction.new(concat(["Rows: 999\n", "r\n".repeat(999)]), is_nested)
  reduction.answer_until(200, by_rows)
  trials = reduction.history.trials.size
  expect if is_nested { trials <= 100 } else { trials == 89 }
  expect reduction.history.text.bytes == "Rows: 9\n" + "r\n".repeat(9)
}

test "however much a late cut frees, it goes in a few dozen cuts" (extra: u16, has_rows: Bool) {
  size = 1000 + Int(extra) % 9000
  text = if has_rows { "Rows: {size}\n" + "r\n".repeat(size) } else { with_length(size) }
  var reduction = Reduction.new(copy text.bytes, is_nested: each(false, true))
  reduction.answer_until(500, candidate => if has_rows {
    by_rows(candidate)
  } else {
    by_length(candidate)
  })

  // Most of the trials go on checking what has to stay, which may be 99 rows.
  expect reduction.question is none
  expect reduction.history.trials.count(trial => trial.verdict is :same_crash) < 50
}

// Returns the first candidate that fresh work on this text would have, of those with no trial yet.
fn Reduction.fresh_candidate(self) -> List<u8>? {
  var fresh = Reduction.new(@history.text.bytes, @is_nested)
  while @history.is_passed_over(try fresh.question, :all_skips) { fresh.judge(:pass) }
  fresh.candidate()
}

// Returns how big the cuts are, in a form that can be compared.
fn Reduction.cut_size(self) -> (Bool, Bool, Int) {
  (@sweep.items is not none, @sweep.grain.unit is :line, @sweep.grain.count)
}

test "the cuts start big again at every eighth same crash in a row, and only then" (
  rows: [(u8, Verdict); 3],
  is_nested: Bool,
) {
  var reduction = Reduction.new(long_log().into_bytes(), is_nested), in_a_row = 0
  for _ in 0..20 { reduction.judge(:pass) }
  for (length, ending) in rows {
    for at, verdict in List.filled(length % 20, Verdict.same_crash) + [ending] {
      if at < length % 20 {
        reduction.aim(span(0, 1)) catch _ {}
      }

      before = copy reduction
      reduction.judge(verdict)
      in_a_row = if verdict is :same_crash { in_a_row + 1 } else { 0 }
      if in_a_row > 0 and in_a_row % 8 == 0 {
        expect reduction.candidate() == reduction.fresh_candidate()
      } else {
        expect reduction.cut_size() <= before.cut_size()
      }

      var resumed = session.decode(session.encode(reduction, ""), reduction.history.original, "")
      expect resumed == reduction
      expect resumed.take_back() is not none and resumed == before
      if reduction.question is none { return }
    }
  }
}
