fn start(text: Str) -> Reduction { Reduction.new(copy text.bytes) }

// Returns the text that the question would cut.
fn Reduction.piece(self) -> Text? {
  cut = try @question
  @history.text.bytes[cut.start..cut.end].utf8_lossy()
}

// Answers until the reduction is finished, and returns the pieces that were proposed.
fn Reduction.finish(edit self, crashes: fn([u8]) -> Bool) -> List<Text> {
  var pieces = List<Text>()
  while @candidate() is some(candidate) and @piece() is some(piece) {
    pieces.push(piece)
    @judge(if crashes(candidate) { :same_crash } else { :pass })
  }

  pieces
}

test "cuts narrow from blocks to lines to characters" {
  var reduction = start("a\nb\nc\nwxyz")
  expect reduction.finish(_ => false).join("|")
    == "a\nb\n|c\nwxyz|a\n|b\n|c\n|wxyz|wx|yz|a|\n|b|\n|c|\n|w|x|y|z"
}

test "a needle in a thousand lines takes a few dozen trials" {
  lines = List.filled_by(1000, n => if n == 617 { "it goes BOOM here" } else { "line {n}" })
  var reduction = start(lines.join("\n"))
  expect reduction.finish(text => text.contains("BOOM")).size < 40
  expect reduction.history.text.bytes == "BOOM"
}

test "a piece that was needed is tried again once what needed it has gone" {
  // Each letter is needed for as long as the next one is there.
  var reduction = start("!abcde")
  _ = reduction.finish(text => not text.is_empty() and "!abcde".bytes.starts_with(text))
  expect reduction.history.text.bytes == "!"
}

test "a run of one character takes one trial for each size of cut" {
  var reduction = start("A".repeat(1024))
  expect reduction.finish(_ => false).size == 11
}

test "an empty text is finished at once" { expect start("").question is none }

test "taking back every verdict retraces the questions" (verdicts: List<Verdict>) {
  var reduction = start("one\ntwo\nthree\nfour é\n"), earlier = List<Reduction>()
  for verdict in verdicts {
    if reduction.question is none { break }
    earlier.push(reduction)
    reduction.judge(verdict)
  }

  for before in reverse earlier {
    expect reduction.take_back() is not none and reduction == before
  }

  expect reduction.take_back() is none
}
