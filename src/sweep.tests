test "the block before never changes where the next one ends" {
  var text = Document.new(copy each("a\n", "a\nb\n", "\n", "ab\n\n").repeat(8).bytes)
  protected = each(0..8)
  text.set_protected(Span { start: protected, end: protected + 1 }, each(false, true))
  sweep = Sweep { grain: Grain { unit: :line, count: each(2, 4) } }

  var at = each(0..3), previous: Span? = none
  while at < text.bytes.size {
    if text.is_protected[at] {
      at += 1
      continue
    }

    cut = sweep.cut_from(text, at, previous)
    expect cut == text.cut_from(at, sweep.grain)
    (previous, at) = (cut, cut.end)
  }
}
