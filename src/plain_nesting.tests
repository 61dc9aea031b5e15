// A slow model of nesting, from the rules in NOTES.md, for the tests of several modules.
import ./document { Span }

// A string or a pair, with its quotes or brackets.
pub data Group { span: Span, is_string: Bool }

pub data PlainItem { span: Span, has_separator: Bool }
pub data PlainList { inside: Span, items: List<PlainItem> }

fn string_end(text: [u8], quote: Size) -> Size? {
  var is_escaped = false
  for at in quote + 1..text.size {
    if text[at] == '\n' { return none }
    if text[at] == '"' and not is_escaped { return at + 1 }
    is_escaped = text[at] == '\\' and not is_escaped
  }

  none
}

pub fn groups(text: [u8]) -> List<Group> {
  var found = List<Group>(), open = List<Size>(), at = 0
  while at < text.size {
    if text[at] == '"' and string_end(text, at) is some(end) {
      found.push(Group { span: Span { start: at, end }, is_string: true })
      at = end
      continue
    }

    if "([\{".has(text[at]) { open.push(at) }
    if ")]}".find(text[at]) is some(kind)
        and open.last() is some(start)
        and "([\{".find(text[start]) == kind {
      found.push(Group { span: Span { start, end: at + 1 }, is_string: false })
      _ = open.pop()
    }

    at += 1
  }

  found.sorted_by(group => group.span.start)
}

fn list_of(text: [u8], all: [Group], inside: Span, separators: Str) -> PlainList {
  inner = all.filter(group => inside.has(group.span.start))
  var items = List<PlainItem>(), start = inside.start
  for at in inside.start..inside.end {
    if separators.bytes.has(text[at]) and not inner.any(group => group.span.has(at)) {
      items.push(PlainItem { span: Span { start, end: at + 1 }, has_separator: true })
      start = at + 1
    }
  }

  if start < inside.end {
    items.push(PlainItem { span: Span { start, end: inside.end }, has_separator: false })
  }

  PlainList { inside, items }
}

// Returns the lists in the order in which they begin.
pub fn lists(text: [u8]) -> List<PlainList> {
  all = groups(text)
  var found: List<PlainList> = [list_of(text, all, Span { start: 0, end: text.size }, "\n")]
  for group in all.filter(group => not group.is_string) {
    inside = Span { start: group.span.start + 1, end: group.span.end - 1 }
    found.push(list_of(text, all, inside, ",;"))
  }

  found
}

// Returns the cut of the items from `first` to `last`, including both.
pub fn PlainList.cut(self, text: [u8], first: Size, last: Size) -> Span {
  (start, end) = (@items[first].span.start, @items[last].span.end)
  is_last = last + 1 == @items.size
  if is_last and not text[..end].ends_with(",") and text[..start].ends_with(",") {
    return Span { start: start - 1, end }
  }

  Span { start, end }
}

pub fn single_cuts(text: [u8]) -> List<Span> {
  lists(text).flat_map(list => List.filled_by(list.items.size, at => list.cut(text, at, at)))
}

// Returns true if the cut takes one bracket of a pair without the other, or a part of a string.
pub fn breaks_a_group(text: [u8], cut: Span) -> Bool {
  groups(text).any(group => {
    (start, end) = (group.span.start, group.span.end)
    taken = List.filled_by(end - start, at => cut.has(start + at))
    if group.is_string {
      taken.has(true) and taken.has(false)
    } else {
      taken.first() != taken.last()
    }
  })
}

// What drawn texts are made of. Whole pairs and strings are here so that lists often nest.
pub table Token | bytes: [u8] {
  letter        | "a"
  accent        | "é"
  comma         | ","
  semicolon     | ";"
  line_feed     | "\n"
  quote         | "\""
  backslash     | "\\"
  open_round    | "("
  close_round   | ")"
  open_square   | "["
  close_square  | "]"
  open_curly    | "\{"
  close_curly   | "}"
  string        | `",]"`
  list          | "[a,b]"
  lists         | "(a;[b,c],d)"
}

pub fn spell(tokens: [Token]) -> List<u8> { tokens.flat_map(token => copy token.bytes) }
