// Reads a text's strings and pairs of brackets, and the lists of items that they make.
import ./document { Span }
import ./groups { closing_quote, is_at_top_of, is_cut_of, is_group, is_item, is_list, is_pair }
import ./groups { is_separator, is_string, keeps_nesting, latest_string_end, still_open }

// `reach` has a number for each byte. If a string or a pair begins there, it's how far off the
// closing quote or bracket is, and otherwise it's 0. So a pair of any depth is skipped in one step.
pub type Nesting { pub readonly bytes: [u8], reach: List<Size> }
  claim @reach.size == @bytes.size and is_well_nested(@bytes, @reach)

  // It has just the strings and the pairs that the rules give.
  claim every first: Int, last: Int {
    is_group(@bytes, first, last)
      == (0 <= first < last < @bytes.size and @reach[first] == last - first)
  }

// Whatever begins in a pair ends before that does, and nothing begins in a string.
spec fn is_well_nested(bytes: [u8], reach: [Size]) -> Bool {
  reach.size == bytes.size and every outer in 0..bytes.size {
    outer + reach[outer] < bytes.size and every inner in outer + 1..=outer + reach[outer] {
      reach[inner] == 0 or (bytes[outer] != '"' and inner + reach[inner] < outer + reach[outer])
    }
  }
}

table are_partners(opening: u8, closing: u8) -> Bool {
  '(' | ')' => true
  '[' | ']' => true
  '{' | '}' => true
  _   | _   => false
}

// Returns where the search for this quote's partner stops: at that partner, or at the line's end.
fn search_for_partner(bytes: [u8], quote: Size) -> Size {
  require quote < bytes.size
  claim quote < result <= bytes.size
  claim closing_quote(bytes, quote + 1) == if bytes.get(result) == '"' { result } else { none }
  claim every passed in quote..result {
    if bytes[passed] == '"' {
      closing_quote(bytes, passed + 1) == closing_quote(bytes, quote + 1)
    }
  }

  var at = quote + 1
  while at < bytes.size and bytes[at] is not '"' | '\n' {
    is_escape = bytes[at] == '\\' and at + 1 < bytes.size and bytes[at + 1] != '\n'
    at += if is_escape { 2 } else { 1 }
  }

  at
}

pub fn Nesting.new(bytes: [u8]) -> Nesting {
  claim result.bytes == bytes

  var reach = List.filled(bytes.size, Size(0)), open = List<Size>()
  var string_end = 0, searched = 0
  for at, byte in bytes {
    invariant string_end == latest_string_end(bytes, at) and searched <= bytes.size
    invariant open.size == still_open(bytes, at).size
      and every depth, bracket in open { bracket == still_open(bytes, at)[depth] }
    invariant every quote in max(at, string_end)..searched {
      if bytes[quote] == '"' { closing_quote(bytes, quote + 1) is none }
    }

    // What's been found is just the strings that have begun and the pairs that have ended.
    invariant every first in 0..bytes.size {
      if reach[first] > 0 {
        first < at
          and first + reach[first] < max(at, string_end)
          and is_group(bytes, first, first + reach[first])
      }
    }

    invariant every first: Int, last: Int {
      if (is_string(bytes, first, last) and first < at)
          or (is_pair(bytes, first, last) and last < at) {
        0 <= first < last < bytes.size and reach[first] == last - first
      }
    }

    // None of that has a bracket that's still open.
    invariant every depth, bracket in open {
      bracket < at
        and (every outer in 0..depth { open[outer] < bracket })
        and reach[bracket] == 0
        and every first in 0..bracket { first + reach[first] < bracket }
    }

    if at < string_end { continue }
    match byte {
      // A quote that a failed search went past would fail the same way, so it gets no search.
      '"' if at >= searched => {
        searched = search_for_partner(bytes, at)
        if bytes.get(searched) == '"' { (reach[at], string_end) = (searched - at, searched + 1) }
      }
      '(' | '[' | '{' => open.push(at)
      ')' | ']' | '}' => if open.last() is some(latest) and are_partners(bytes[latest], byte) {
        reach[latest] = at - latest
        _ = open.pop()
      }
      else => {}
    }
  }

  Nesting { bytes, reach }
}

// Returns the list that starts here: the whole text at 0, and elsewhere the inside of a pair.
pub fn Nesting.list_at(self, start: Size) -> Span? {
  require start <= @bytes.size
  claim if result is some(list) {
    list.start == start and list.end <= @bytes.size and is_list(@bytes, list)
  }

  claim every list: Span {
    if list.start == start and is_list(@bytes, list) { result == list }
  }

  if start == 0 { return Span { start, end: @bytes.size } }
  opening = start - 1
  if @reach[opening] == 0 or @bytes[opening] == '"' { return none }
  Span { start, end: opening + @reach[opening] }
}

fn separates(list: Span, byte: u8) -> Bool {
  if list.start == 0 { byte == '\n' } else { byte is ',' | ';' }
}

// There's one item of the list from each of these positions to the next.
pub spec fn are_bounds(bytes: [u8], list: Span, bounds: [Size]) -> Bool {
  (every place, bound in bounds {
    list.start <= bound <= list.end
      and is_at_top_of(bytes, list, bound)
      and every earlier in 0..place { bounds[earlier] < bound }
  })
    and every place in 1..bounds.size {
      is_item(bytes, list, Span { start: bounds[place - 1], end: bounds[place] })
    }
}

// Returns where each of the list's items starts, and then where the last one ends.
pub fn Nesting.item_bounds(self, list: Span) -> List<Size> {
  proved require is_list(@bytes, list)
  claim result.size > 0 and result[0] == list.start and result[result.size - 1] == list.end
  claim are_bounds(@bytes, list, result)

  var bounds: List<Size> = [list.start]
  var at = list.start
  while at < list.end {
    invariant list.start <= at <= list.end and is_at_top_of(@bytes, list, at)
    invariant list.start <= bounds[bounds.size - 1] <= at
    invariant if at == list.end {
      bounds[bounds.size - 1] == at
    } else {
      bounds[bounds.size - 1] == list.start
        or is_separator(@bytes, list, bounds[bounds.size - 1] - 1)
    }

    invariant every passed in bounds[bounds.size - 1]..at { not is_separator(@bytes, list, passed) }

    prove @reach[at] == 0 or is_group(@bytes, at, at + @reach[at])
    prove @reach[at] == 0 or not is_separator(@bytes, list, at)
    ends_item = separates(list, @bytes[at])
    at += 1 + @reach[at]
    if ends_item or at == list.end { bounds.push(at) }
  }

  bounds
}

// Returns the cut that takes this run of the list's items. At the list's end it takes the comma
// before them too, unless the list had a trailing comma already.
pub fn Nesting.cut_of(self, list: Span, run: Span) -> Span {
  proved require is_list(@bytes, list) and list.start <= run.start < run.end <= list.end
  proved require is_at_top_of(@bytes, list, run.start) and is_at_top_of(@bytes, list, run.end)
  claim is_cut_of(@bytes, list, run, result) and keeps_nesting(@bytes, result)

  takes_comma = run.end == list.end
    and run.start > list.start
    and @bytes[run.start - 1] == ','
    and @bytes[run.end - 1] != ','
  if takes_comma { Span { start: run.start - 1, end: run.end } } else { run }
}

// `body` is the item less its separator, unless that's all it is, and `cut` is its cut by nesting.
pub data Item { list: Span, body: Span, cut: Span }

// Returns the innermost item that has this byte.
pub fn Nesting.item_at(self, at: Size) -> Item {
  require at < @bytes.size
  claim keeps_nesting(@bytes, result.cut)

  // Of the lists that have the byte, the innermost is the last to start.
  for start in reverse 0..at + 1 {
    list = @list_at(start) else continue
    if not list.has(at) { continue }

    bounds = @item_bounds(list)
    next = bounds.partition_point(bound => bound <= at)
    whole = Span { start: bounds[next - 1], end: bounds[next] }
    drops_separator = whole.size() > 1 and separates(list, @bytes[whole.end - 1])
    body = if drops_separator { Span { start: whole.start, end: whole.end - 1 } } else { whole }
    return Item { list, body, cut: @cut_of(list, whole) }
  }

  panic("the whole text is a list, which has every byte")
}

// Returns the item that has this one's brackets, or the same item if it's an outermost one.
pub fn Nesting.item_around(self, item: Item) -> Item {
  claim result == item or keeps_nesting(@bytes, result.cut)

  if item.list.start == 0 { item } else { @item_at(item.list.start - 1) }
}
