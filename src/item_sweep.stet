// The sweep of the cuts by nesting. Lists are taken in the order in which they start, so each comes
// before those inside it. In each one, runs of items halve down to single items.
import ./cut_order { half_of }
import ./document { Count, Span, are_in_order }
import ./groups { is_cut_of, is_item, is_list, keeps_nesting }
import ./history { History, Skips }
import ./nesting { Nesting }
import ./sweep { repeats }

// `list` is where the list that's being cut starts, and `at` is how far its runs of `count` items
// have come. There's no count until the list has been begun.
pub data ItemSweep { list: Size = 0, count: Count? = none, at: Size = 0 }

// Keeps the sweep's place when a cut is removed from the text.
pub fn ItemSweep.follow_removal(edit self, cut: Span) {
  if cut.has(@list - 1) {
    // The list has lost its opening bracket, so the next one is begun.
    self = ItemSweep { list: cut.start + 1 }
  } else {
    (@list, @at) = (cut.place_without(@list), cut.place_without(@at))
  }
}

// The cut of this item has protected text, or has been tried for removal from the text as it is
// now, or has one of these skips.
spec fn is_settled(history: History, skips: Skips, list: Span, item: Span) -> Bool {
  every cut: Span {
    if is_cut_of(history.text.bytes, list, item, cut) and history.text.allows(cut) {
      history.is_passed_over(cut, skips)
    }
  }
}

// That goes for each of this list's items that starts before `end`.
spec fn is_settled_before(history: History, skips: Skips, list: Span, end: Int) -> Bool {
  every item: Span {
    if item.start < end and is_item(history.text.bytes, list, item) {
      is_settled(history, skips, list, item)
    }
  }
}

// It goes for every item of every list.
pub spec fn are_items_passed_over(history: History, skips: Skips) -> Bool {
  every list: Span, item: Span {
    if is_item(history.text.bytes, list, item) { is_settled(history, skips, list, item) }
  }
}

// Each item's cut has protected text, or has a verdict. A skip isn't a try.
pub spec fn are_items_tried(history: History) -> Bool { are_items_passed_over(history, :no_skips) }

// Searching the cut itself would take quadratic time when many pairs are around a protected byte.
fn meets_a_passage(cut: Span, passages: [Span]) -> Bool {
  proved require are_in_order(passages)
  claim result == any passage in passages { passage.start < cut.end and cut.start < passage.end }

  next = passages.get(passages.partition_point(passage => passage.end <= cut.start))
  next is some(passage) and passage.start < cut.end
}

// Moves on to the list's next cut that has no protected text and isn't passed over, and returns it.
fn ItemSweep.advance_in(
  edit self,
  list: Span,
  nesting: Nesting,
  history: History,
  skips: Skips,
  passages: [Span],
  is_recheck: Bool,
) -> Span? {
  proved require nesting.bytes == history.text.bytes and is_list(history.text.bytes, list)
  proved require list.size() > 0
  proved require history.text.is_protected_by(passages) and are_in_order(passages)
  claim if result is some(cut) {
    history.can_ask(cut)
      and not history.is_passed_over(cut, skips)
      and keeps_nesting(history.text.bytes, cut)
  }

  claim @list == old @list
  claim if is_recheck and old @at == 0 and result is none {
    is_settled_before(history, skips, list, list.end)
  }

  claim if is_recheck and are_items_passed_over(history, skips) { result is none }

  bounds = nesting.item_bounds(list)
  items = bounds.size - 1

  // A pair's whole inside is tried first.
  biggest = if list.start == 0 { half_of(items) } else { items }
  var count = if is_recheck { 1 } else { @count else biggest }
  var first = bounds.partition_point(bound => bound < @at), previous: Span? = none
  while first < items or count > 1 {
    invariant if previous is some(last) {
      last.end <= history.text.bytes.size and history.is_passed_over(last, skips)
    }

    invariant if is_recheck { count == 1 }
    invariant if is_recheck and @at == 0 {
      first <= items and is_settled_before(history, skips, list, bounds[first])
    }

    if first >= items { (count, first) = (half_of(min(count, items)), 0) }

    run = Span { start: bounds[first], end: bounds[min(first + count, items)] }
    cut = nesting.cut_of(list, run)
    first += count

    prove if is_recheck { is_item(history.text.bytes, list, run) }
    prove every passage in passages {
      if passage.start < cut.end and cut.start < passage.end {
        history.text.is_protected[max(passage.start, cut.start)]
      }
    }

    if meets_a_passage(cut, passages) { continue }
    prove history.text.allows(cut)

    is_repeat = previous is some(last) and repeats(history.text.bytes, last, cut)
    if not is_repeat and not history.is_passed_over(cut, skips) {
      (@count, @at) = (count, run.start)
      return cut
    }

    previous = cut
  }

  none
}

// Moves on to the next cut that can be asked about and has none of these skips, and returns it.
// A recheck takes single items.
pub fn ItemSweep.advance(edit self, history: History, skips: Skips, is_recheck: Bool) -> Span? {
  claim if result is some(cut) {
    history.can_ask(cut)
      and not history.is_passed_over(cut, skips)
      and keeps_nesting(history.text.bytes, cut)
  }

  // A recheck from the start finds nothing just when every item is passed over.
  claim if is_recheck and old self == ItemSweep {} and result is none {
    are_items_passed_over(history, skips)
  }

  claim if is_recheck and are_items_passed_over(history, skips) { result is none }

  nesting = Nesting(history.text.bytes)
  passages = history.text.passages()
  for start in @list..history.text.bytes.size {
    invariant if old self == ItemSweep {} { @list < start or self == old self }
    invariant if is_recheck and old self == ItemSweep {} {
      every list: Span {
        if list.start < start and is_list(history.text.bytes, list) {
          is_settled_before(history, skips, list, list.end)
        }
      }
    }

    list = nesting.list_at(start) else continue
    if list.size() == 0 { continue }
    if start != @list { self = ItemSweep { list: start } }
    if @advance_in(list, nesting, history, skips, passages, is_recheck) is some(cut) { return cut }
  }

  none
}
