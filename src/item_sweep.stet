// The order of the cuts by nesting. Lists are taken in the order in which they start, so each comes
// before those inside it. In each one, runs of items halve down to single items.
import ./document { Count, Span }
import ./history { History }
import ./nesting { Nesting }
import ./sweep { half_of, repeats }

// `list` is where the list that's being cut starts, and `at` is how far its runs of `count` items
// have come. There's no count until the list has been begun.
pub data ItemSweep { list: Size = 0, count: Count? = none, at: Size = 0 }

// Keeps the sweep's place when a cut is removed from the text.
pub fn ItemSweep.follow_removal(edit self, cut: Span) {
  if cut.has(@list - 1) {
    // The list has lost its opening bracket, so the next one is begun.
    self = ItemSweep { list: cut.start + 1 }
  } else {
    (@list, @at) = (cut.place_without(@list), cut.place_without(@at))
  }
}

// Searching the cut itself would take quadratic time when many pairs are around a protected byte.
fn meets_a_passage(cut: Span, passages: [Span]) -> Bool {
  next = passages.get(passages.partition_point(passage => passage.end <= cut.start))
  next is some(passage) and max(passage.start, cut.start) < min(passage.end, cut.end)
}

// Moves on to the list's next cut that has no protected text and no verdict, and returns that cut.
fn ItemSweep.advance_in(
  edit self,
  list: Span,
  nesting: Nesting,
  history: History,
  passages: [Span],
  is_recheck: Bool,
) -> Span? {
  bounds = nesting.item_bounds(list)
  items = bounds.size - 1

  // A pair's whole inside is tried first.
  biggest = if list.start == 0 { half_of(items) } else { items }
  var count = if is_recheck { 1 } else { @count else biggest }
  var first = bounds.partition_point(bound => bound < @at), previous: Span? = none
  while first < items or count > 1 {
    if first >= items { (count, first) = (half_of(min(count, items)), 0) }

    run = Span { start: bounds[first], end: bounds[min(first + count, items)] }
    cut = nesting.cut_of(list, run)
    first += count
    if meets_a_passage(cut, passages) { continue }

    is_repeat = previous is some(last) and repeats(history.text.bytes, last, cut)
    if not is_repeat and history.can_ask(cut) {
      (@count, @at) = (count, run.start)
      return cut
    }

    previous = cut
  }

  none
}

// Moves on to the next cut that can be asked about, and returns it. A recheck takes single items.
pub fn ItemSweep.advance(edit self, history: History, is_recheck: Bool) -> Span? {
  nesting = Nesting(history.text.bytes)
  passages = history.text.passages()
  for start in @list..history.text.bytes.size {
    list = nesting.list_at(start) else continue
    if list.size() == 0 { continue }
    if start != @list { self = ItemSweep { list: start } }
    if @advance_in(list, nesting, history, passages, is_recheck) is some(cut) { return cut }
  }

  none
}
