pub fn span(start: Size, end: Size) -> Span { Span { start, end } }

// Divides the unprotected text into cuts of this size.
fn cuts(document: Document, unit: Unit, count: Count) -> List<Text> {
  var found = List<Text>(), at = 0
  while at < document.bytes.size {
    if document.is_protected[at] {
      at += 1
      continue
    }

    cut = document.cut_from(at, Grain { unit, count })
    found.push(document.bytes[cut.start..cut.end].utf8_lossy())
    at = cut.end
  }

  found
}

test "a text divides into blocks, lines, runs and characters" {
  document = Document.new(copy "abé\n\nc".bytes)
  expect cuts(document, :line, 2) == ["abé\n\n", "c"]
  expect cuts(document, :line, 1) == ["abé\n", "\n", "c"]
  expect cuts(document, :character, 3) == ["abé", "\n", "\n", "c"]
  expect cuts(document, :character, 1) == ["a", "b", "é", "\n", "\n", "c"]
}

test "a protected passage splits its line, and ends a block" {
  var document = Document.new(copy "a\nb KEEP c\nd\n".bytes)
  document.set_protected(span(4, 8), true)
  expect cuts(document, :line, 1) == ["a\n", "b ", " c\n", "d\n"]
  expect cuts(document, :line, 8) == ["a\nb ", " c\nd\n"]
  expect not document.can_cut(span(0, 5))
}

test "protection moves with its text" {
  var document = Document.new(copy "aaXbbYY".bytes)
  document.set_protected(span(2, 3), true)
  document.set_protected(span(5, 7), true)
  before = document

  document.remove(span(3, 5))
  expect document.bytes == "aaXYY" and document.passages() == [span(2, 5)]
  document.put_back(3, "bb")
  expect document == before
  expect document.passages() == [span(2, 3), span(5, 7)]
}
