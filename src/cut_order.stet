// The order of the cuts. They come in sweeps, each of which goes through the text once:
//
// 1. With nesting on, the cuts by nesting.
// 2. Blocks of lines that halve down to single lines, and then runs of characters that halve down
//    to single characters.
// 3. Rechecks of single items, lines and characters, until all have been tried on the same text.
//    They're needed since a cut that's kept can free a piece that had to stay before.
// 4. Retries of the skipped pieces that it can't finish without.
//
// There are two ways back to the start, `start_big_after_row` and `start_big_for_good`.
import ./document { Count, Document, Grain, Span, Unit }
import ./groups { keeps_nesting }
import ./history { History, Skips }
import ./item_sweep { ItemSweep, are_items_passed_over, are_items_tried }
import ./sweep { Sweep, are_passed_over }

// So many kept cuts in a row suggest that a late cut has freed much more than these can take.
const crashes_to_start_big = 8

// Returns about half. It's a power of two, so each block is two whole blocks of the next sweep.
// If the first of those goes, the second then needs no trial, since the whole block has had one.
pub fn half_of(pieces: Size) -> Count {
  var half = 1
  while half * 4 <= pieces + 1 { half *= 2 }
  half
}

// Returns how many unprotected lines there are, and the size of the longest.
fn measure_lines(text: Document) -> (Size, Size) {
  var lines = 0, longest = 0, at = 0
  while at < text.bytes.size {
    if text.is_protected[at] {
      at += 1
      continue
    }

    line = text.cut_from(at, Grain { unit: :line, count: 1 })
    (lines, longest, at) = (lines + 1, max(longest, line.size()), line.end)
  }

  (lines, longest)
}

pub fn first_sweep(text: Document, is_nested: Bool) -> Sweep {
  (lines, _) = measure_lines(text)
  items = if is_nested { ItemSweep {} } else { none }
  Sweep { grain: Grain { unit: :line, count: half_of(lines) }, items }
}

// Returns the sweep that follows this one, or none after single characters.
fn next_sweep(sweep: Sweep, text: Document) -> Sweep? {
  if sweep.items is not none {
    return if sweep.is_recheck { Sweep { ..sweep, items: none } } else { first_sweep(text, false) }
  }

  grain = match sweep.grain {
    Grain { unit: :character, count: 1 } => return none
    Grain { unit: :line, count: 1 } => {
      (_, longest) = measure_lines(text)
      Grain { unit: :character, count: if sweep.is_recheck { 1 } else { half_of(longest) } }
    }
    Grain { unit, count } => Grain { unit, count: half_of(count) }
  }

  Sweep { grain, is_recheck: sweep.is_recheck, is_retry: false, items: none }
}

pub fn recheck(unit: Unit) -> Sweep { Sweep { grain: Grain { unit, count: 1 }, is_recheck: true } }

// Every line and character that the code draws has a verdict. A skip isn't a try.
pub spec fn is_exhausted(history: History) -> Bool {
  are_passed_over(history, :no_skips, :line, history.text.bytes.size)
    and are_passed_over(history, :no_skips, :character, history.text.bytes.size)
}

// Every line, character and, with nesting, item that has no verdict has been skipped.
pub spec fn are_only_skips_left(history: History, is_nested: Bool) -> Bool {
  are_passed_over(history, :all_skips, :line, history.text.bytes.size)
    and are_passed_over(history, :all_skips, :character, history.text.bytes.size)
    and (not is_nested or are_items_passed_over(history, :all_skips))
}

// Moves the sweep on to the next cut that has no verdict, and returns that cut. Skipped candidates
// are passed over, unless the reduction can't finish without them.
pub fn propose(history: History, is_nested: Bool, edit sweep: Sweep) -> Span? {
  claim if result is some(cut) { history.can_ask(cut) } else { is_exhausted(history) }

  claim if result is none and is_nested { are_items_tried(history) }

  // A skipped candidate comes back only when nothing else is left.
  claim if result is some(cut) and history.is_passed_over(cut, :all_skips) {
    are_only_skips_left(history, is_nested)
  }

  // A cut by nesting takes both brackets of a pair or neither, and all of a string or none of it.
  claim if result is some(cut) and sweep.items is not none {
    keeps_nesting(history.text.bytes, cut)
  }

  // So a finished reduction is still finished when it's resumed.
  claim if result is none { sweep == recheck(:character) }
  claim if is_exhausted(history)
      and (not is_nested or are_items_tried(history))
      and old sweep == recheck(:character) {
    result is none
  }

  sweep.is_retry = false
  loop {
    invariant if is_exhausted(history) and old sweep == recheck(:character) { sweep == old sweep }

    if sweep.advance(history, :all_skips) is some(cut) { return cut }
    sweep = next_sweep(sweep, history.text) else break
  }

  // Whatever the sweeps did, only these searches of the whole text can end the reduction. The first
  // passes over no skip, since a skip isn't a try.
  var cut = try search(history, is_nested, :no_skips, edit sweep)

  // A skipped piece waits for those that haven't been skipped, and for those skipped before it.
  while history.last_skip(cut) is some(skip) {
    var further = sweep
    cut = search(history, is_nested, :skips_since(skip), edit further) else {
      sweep.is_retry = true
      break
    }

    sweep = further
  }

  cut
}

// Returns the first single item, line or character that has no verdict, and none of these skips.
// The sweep is left there.
fn search(history: History, is_nested: Bool, skips: Skips, edit sweep: Sweep) -> Span? {
  if is_nested {
    sweep = Sweep { ..recheck(:line), items: ItemSweep {} }
    if sweep.advance(history, skips) is some(cut) { return cut }
  }

  sweep = recheck(:line)
  if sweep.advance(history, skips) is some(cut) { return cut }
  sweep = recheck(:character)
  sweep.advance(history, skips)
}

// Starts big again if the latest trial is an eighth "same crash" in a row. The earlier trials'
// sweeps stay as they were, so taking that verdict back takes back the new start too.
pub fn start_big_after_row(history: History, is_nested: Bool, edit sweep: Sweep) {
  row = history.crashes_in_a_row()
  if row > 0 and row % crashes_to_start_big == 0 { sweep = first_sweep(history.text, is_nested) }
}

// Starts big again for a reason that no undo takes back, such as text that's been set free. So the
// earlier trials' sweeps, which an undo returns to, start again as well.
pub fn start_big_for_good(
  history: History,
  is_nested: Bool,
  edit sweep: Sweep,
  edit earlier_sweeps: List<Sweep>,
) {
  sweep = first_sweep(history.text, is_nested)
  for edit earlier in earlier_sweeps {
    // An earlier text may have been longer, with blocks even bigger than the new start's. Such a
    // sweep keeps its blocks and its place, since all the smaller sizes are still ahead of it.
    is_bigger = earlier.grain.unit is :line and earlier.grain.count > sweep.grain.count
    if is_bigger { earlier.items = sweep.items } else { earlier = sweep }
  }
}
