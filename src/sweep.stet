// The order in which cuts are proposed. Each sweep goes through the text once, with cuts half the
// size of the last one's: blocks of lines, single lines, runs of characters and single characters.
import ./document { Count, Document, Grain, Span, Unit }
import ./history { History, Skips }
import ./item_sweep { ItemSweep }

// `at` is how far the sweep has come. A cut that's kept can free a piece that was needed before,
// so the last sweeps are rechecks, of single lines and characters only.
pub data Sweep {
  grain: Grain,
  at: Size = 0,
  is_recheck: Bool = false,
  // Whether this recheck has come back to a skipped piece, since nothing else was left.
  is_retry: Bool = false,
  // The cuts by nesting, while they last. Lines and characters wait for them.
  items: ItemSweep? = none,
}

// Returns about half. It's a power of two, so each block is two whole blocks of the next sweep.
// If the first of those goes, the second then needs no trial, since the whole block has had one.
pub fn half_of(pieces: Size) -> Count {
  var half = 1
  while half * 4 <= pieces + 1 { half *= 2 }
  half
}

// Returns how many unprotected lines there are, and the size of the longest.
fn measure_lines(text: Document) -> (Size, Size) {
  var lines = 0, longest = 0, at = 0
  while at < text.bytes.size {
    if text.is_protected[at] {
      at += 1
      continue
    }

    line = text.cut_from(at, Grain { unit: :line, count: 1 })
    (lines, longest, at) = (lines + 1, max(longest, line.size()), line.end)
  }

  (lines, longest)
}

pub fn Sweep.first(text: Document, is_nested: Bool) -> Sweep {
  (lines, _) = measure_lines(text)
  items = if is_nested { ItemSweep {} } else { none }
  Sweep { grain: Grain { unit: :line, count: half_of(lines) }, items }
}

// Returns the sweep that follows this one, or none after single characters.
pub fn Sweep.narrower(self, text: Document) -> Sweep? {
  if @items is not none {
    return if @is_recheck { Sweep { ..self, items: none } } else { Sweep.first(text, false) }
  }

  grain = match @grain {
    Grain { unit: :character, count: 1 } => return none
    Grain { unit: :line, count: 1 } => {
      (_, longest) = measure_lines(text)
      Grain { unit: :character, count: if @is_recheck { 1 } else { half_of(longest) } }
    }
    Grain { unit, count } => Grain { unit, count: half_of(count) }
  }

  Sweep { grain, is_recheck: @is_recheck, is_retry: false, items: none }
}

// Goes back to `first`, though blocks that are bigger than its own stay, as they'll come to it.
pub fn Sweep.restart(edit self, first: Sweep) {
  if @grain.unit is :character or @grain.count <= first.grain.count { self = first }
  @items = first.items
}

// Keeps the sweep's place when a cut is removed from the text.
pub fn Sweep.follow_removal(edit self, cut: Span) {
  @at = cut.place_without(@at)
  if edit @items is some(items) { items.follow_removal(cut) }
}

// Every piece that starts before `end` has been tried for removal from the text as it is now, or
// has one of these skips.
pub spec fn are_passed_over(history: History, skips: Skips, unit: Unit, end: Int) -> Bool {
  every piece: Span {
    if piece.start < end and history.text.is_piece(unit, piece) {
      history.is_passed_over(piece, skips)
    }
  }
}

// Returns true if `cut` comes right after `previous` and holds the same bytes, so that they leave
// the same candidate.
pub fn repeats(bytes: [u8], previous: Span, cut: Span) -> Bool {
  require previous.end <= bytes.size and cut.end <= bytes.size
  claim if result {
    document.without(bytes, previous) == document.without(bytes, cut)
  }

  previous.end == cut.start and bytes[previous.start..previous.end] == bytes[cut.start..cut.end]
}

// Returns the cut that starts here. If a block of lines is followed by the same bytes, those are
// the next block, and comparing them is much quicker than counting their lines.
fn Sweep.cut_from(self, text: Document, at: Size, previous: Span?) -> Span {
  proved require at < text.bytes.size and not text.is_protected[at]

  if @grain.unit is :line and @grain.count > 1 and previous is some(last) {
    twin = Span { start: at, end: at + last.size() }
    if twin.end <= text.bytes.size and repeats(text.bytes, last, twin) and text.can_cut(twin) {
      return twin
    }
  }

  text.cut_from(at, @grain)
}

// Does the work of `advance` for lines and characters.
fn Sweep.advance_by_grain(edit self, history: History, skips: Skips) -> Span? {
  claim if result is some(cut) {
    history.can_ask(cut) and not history.is_passed_over(cut, skips)
  }

  claim if result is none and old @at == 0 and @grain.count == 1 {
    are_passed_over(history, skips, @grain.unit, history.text.bytes.size)
  }

  claim if result is some(cut) and old @at == 0 and @grain.count == 1 {
    history.text.is_piece(@grain.unit, cut)
  }

  text = history.text
  var at = @at, previous: Span? = none
  while at < text.bytes.size {
    invariant self == old self
    invariant if previous is some(last) {
      last.end <= text.bytes.size and history.is_passed_over(last, skips)
    }

    // Pieces never overlap, so a search from the start meets each one.
    invariant if @at == 0 and @grain.count == 1 { are_passed_over(history, skips, @grain.unit, at) }
    invariant if @at == 0
        and @grain.count == 1
        and at < text.bytes.size
        and not text.is_protected[at] {
      text.is_boundary(@grain.unit, at)
    }

    if text.is_protected[at] {
      at += 1
      continue
    }

    // A crash often needs a long run of one character. This saves hashing the text for each.
    cut = @cut_from(text, at, previous)
    is_repeat = previous is some(last) and repeats(text.bytes, last, cut)
    if not is_repeat and not history.is_passed_over(cut, skips) {
      @at = cut.start
      return cut
    }

    (previous, at) = (cut, cut.end)
  }

  none
}

// Moves on to this sweep's next cut that has no verdict and none of these skips, and returns it.
pub fn Sweep.advance(edit self, history: History, skips: Skips) -> Span? {
  if edit @items is some(items) { return items.advance(history, skips, @is_recheck) }
  @advance_by_grain(history, skips)
}
