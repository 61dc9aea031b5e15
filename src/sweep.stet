// One pass through the text, with cuts of one kind. cut_order.stet says which sweep comes when.
import ./document { Document, Grain, Span, Unit }
import ./history { History, Skips }
import ./item_sweep { ItemSweep }

pub data Sweep {
  grain: Grain,
  // How far the cuts of this grain have come.
  at: Size = 0,
  // Whether it's going over single items, lines or characters once more, after the smallest cuts.
  is_recheck: Bool = false,
  // Whether this recheck has come back to a skipped piece, since nothing else was left.
  is_retry: Bool = false,
  // The cuts by nesting, while they last. Lines and characters wait for them.
  items: ItemSweep? = none,
}

// Keeps the sweep's place when a cut is removed from the text.
pub fn Sweep.follow_removal(edit self, cut: Span) {
  @at = cut.place_without(@at)
  if edit @items is some(items) { items.follow_removal(cut) }
}

// Every piece that starts before `end` has been tried for removal from the text as it is now, or
// has one of these skips.
pub spec fn are_passed_over(history: History, skips: Skips, unit: Unit, end: Int) -> Bool {
  every piece: Span {
    if piece.start < end and history.text.is_piece(unit, piece) {
      history.is_passed_over(piece, skips)
    }
  }
}

// Returns true if `cut` comes right after `previous` and holds the same bytes, so that they leave
// the same candidate.
pub fn repeats(bytes: [u8], previous: Span, cut: Span) -> Bool {
  require previous.end <= bytes.size and cut.end <= bytes.size
  claim if result {
    document.without(bytes, previous) == document.without(bytes, cut)
  }

  previous.end == cut.start and bytes[previous.start..previous.end] == bytes[cut.start..cut.end]
}

// Returns the cut that starts here. If a block of lines is followed by the same bytes, those are
// the next block, and comparing them is much quicker than counting their lines.
fn Sweep.cut_from(self, text: Document, at: Size, previous: Span?) -> Span {
  proved require at < text.bytes.size and not text.is_protected[at]

  if @grain.unit is :line and @grain.count > 1 and previous is some(last) {
    twin = Span { start: at, end: at + last.size() }
    if twin.end <= text.bytes.size and repeats(text.bytes, last, twin) and text.can_cut(twin) {
      return twin
    }
  }

  text.cut_from(at, @grain)
}

// Does the work of `advance` for lines and characters.
fn Sweep.advance_by_grain(edit self, history: History, skips: Skips) -> Span? {
  claim if result is some(cut) {
    history.can_ask(cut) and not history.is_passed_over(cut, skips)
  }

  claim if result is none and old @at == 0 and @grain.count == 1 {
    are_passed_over(history, skips, @grain.unit, history.text.bytes.size)
  }

  claim if result is some(cut) and old @at == 0 and @grain.count == 1 {
    history.text.is_piece(@grain.unit, cut)
  }

  text = history.text
  var at = @at, previous: Span? = none
  while at < text.bytes.size {
    invariant if previous is some(last) {
      last.end <= text.bytes.size and history.is_passed_over(last, skips)
    }

    // Pieces never overlap, so a search from the start meets each one.
    invariant if @at == 0 and @grain.count == 1 { are_passed_over(history, skips, @grain.unit, at) }
    invariant if @at == 0
        and @grain.count == 1
        and at < text.bytes.size
        and not text.is_protected[at] {
      text.is_boundary(@grain.unit, at)
    }

    if text.is_protected[at] {
      at += 1
      continue
    }

    // A crash often needs a long run of one character. This saves hashing the text for each.
    cut = @cut_from(text, at, previous)
    is_repeat = previous is some(last) and repeats(text.bytes, last, cut)
    if not is_repeat and not history.is_passed_over(cut, skips) {
      @at = cut.start
      return cut
    }

    (previous, at) = (cut, cut.end)
  }

  none
}

// Moves on to this sweep's next cut that has no verdict and none of these skips, and returns it.
pub fn Sweep.advance(edit self, history: History, skips: Skips) -> Span? {
  if edit @items is some(items) { return items.advance(history, skips, @is_recheck) }
  @advance_by_grain(history, skips)
}
