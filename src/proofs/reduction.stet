// Lemmas for the claims in reduction.stet.
part of reduction

proof fn exhausted_is_everything(history: History) {
  about has_tried_everything(history)

  require is_exhausted(history)

  claim has_tried_everything(history)

  // Each piece that the rule names is one that the code draws, and so it has been tried.
  prove every unit: Unit, whole: Span, part: Span {
    if is_whole(history.text.bytes, unit, whole) and is_free_part(history.text, whole, part) {
      history.is_judged(part)
    }
  } by {
    // This is where the rule's lines and characters meet the code's.
    pieces.code_finds_piece(history.text, unit, whole, part)
  }
}
