// Reads a text's strings and pairs of brackets, and the lists of items that they make.
import ./document { Span }

// `reach` has a number for each byte. If a string or a pair begins there, it's how far off the
// closing quote or bracket is, and otherwise it's 0. So a pair of any depth is skipped in one step.
pub type Nesting { bytes: [u8], reach: List<Size> }

table are_partners(opening: u8, closing: u8) -> Bool {
  '(' | ')' => true
  '[' | ']' => true
  '{' | '}' => true
  _   | _   => false
}

// Returns where the search for this quote's partner stops: at that partner, or at the line's end.
fn search_for_partner(bytes: [u8], quote: Size) -> Size {
  var at = quote + 1
  while at < bytes.size and bytes[at] is not '"' | '\n' {
    is_escape = bytes[at] == '\\' and at + 1 < bytes.size and bytes[at + 1] != '\n'
    at += if is_escape { 2 } else { 1 }
  }

  at
}

pub fn Nesting.new(bytes: [u8]) -> Nesting {
  var reach = List.filled(bytes.size, Size(0)), open = List<Size>()
  var string_end = 0, searched = 0
  for at, byte in bytes {
    if at < string_end { continue }
    match byte {
      // A quote that a failed search went past would fail the same way, so it gets no search.
      '"' if at >= searched => {
        searched = search_for_partner(bytes, at)
        if bytes.get(searched) == '"' { (reach[at], string_end) = (searched - at, searched + 1) }
      }
      '(' | '[' | '{' => open.push(at)
      ')' | ']' | '}' => if open.last() is some(latest) and are_partners(bytes[latest], byte) {
        reach[latest] = at - latest
        _ = open.pop()
      }
      else => {}
    }
  }

  Nesting { bytes, reach }
}

// Returns the list that starts here: the whole text at 0, and elsewhere the inside of a pair.
pub fn Nesting.list_at(self, start: Size) -> Span? {
  require start <= @bytes.size

  if start == 0 { return Span { start, end: @bytes.size } }
  opening = start - 1
  if @reach[opening] == 0 or @bytes[opening] == '"' { return none }
  Span { start, end: opening + @reach[opening] }
}

fn separates(list: Span, byte: u8) -> Bool {
  if list.start == 0 { byte == '\n' } else { byte is ',' | ';' }
}

// Returns where each of the list's items starts, and then where the last one ends.
pub fn Nesting.item_bounds(self, list: Span) -> List<Size> {
  var bounds: List<Size> = [list.start]
  var at = list.start
  while at < list.end {
    is_separator = separates(list, @bytes[at])
    at += 1 + @reach[at]
    if is_separator or at == list.end { bounds.push(at) }
  }

  bounds
}

// Returns the cut that takes this run of the list's items. At the list's end it takes the comma
// before them too, unless the list had a trailing comma already.
pub fn Nesting.cut_of(self, list: Span, run: Span) -> Span {
  takes_comma = run.end == list.end
    and run.start > list.start
    and @bytes[run.start - 1] == ','
    and @bytes[run.end - 1] != ','
  if takes_comma { Span { start: run.start - 1, end: run.end } } else { run }
}

// `body` is the item less its separator, unless that's all it is, and `cut` is its cut by nesting.
pub data Item { list: Span, body: Span, cut: Span }

// Returns the innermost item that has this byte.
pub fn Nesting.item_at(self, at: Size) -> Item {
  require at < @bytes.size

  // Of the lists that have the byte, the innermost is the last to start.
  for start in reverse 0..at + 1 {
    list = @list_at(start) else continue
    if not list.has(at) { continue }

    bounds = @item_bounds(list)
    next = bounds.partition_point(bound => bound <= at)
    whole = Span { start: bounds[next - 1], end: bounds[next] }
    drops_separator = whole.size() > 1 and separates(list, @bytes[whole.end - 1])
    body = if drops_separator { Span { start: whole.start, end: whole.end - 1 } } else { whole }
    return Item { list, body, cut: @cut_of(list, whole) }
  }

  panic("the whole text is a list, which has every byte")
}

// Returns the item that has this one's brackets, or the same item if it's an outermost one.
pub fn Nesting.item_around(self, item: Item) -> Item {
  if item.list.start == 0 { item } else { @item_at(item.list.start - 1) }
}
