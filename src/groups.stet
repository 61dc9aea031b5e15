// What the claims mean by a string, a pair and an item, in the words of NOTES.md. These are for
// claims only, and call none of the code that reads the nesting.
import ./document { Span }

// The next `"` on the line from here on, inside a string.
pub spec fn closing_quote(bytes: [u8], at: Int) -> Int? {
  claim if result is some(last) { 0 <= at <= last < bytes.size and bytes[last] == '"' }
  decreases bytes.size - at

  if at < 0 or at >= bytes.size or bytes[at] == '\n' { return none }
  if bytes[at] == '"' { return at }
  is_escape = bytes[at] == '\\' and at + 1 < bytes.size and bytes[at + 1] != '\n'
  closing_quote(bytes, if is_escape { at + 2 } else { at + 1 })
}

// Where the latest string that starts before this position ends, or 0 if there's none.
pub spec fn latest_string_end(bytes: [u8], at: Int) -> Int {
  if at <= 0 or at > bytes.size { return 0 }
  earlier = latest_string_end(bytes, at - 1)
  starts_string = earlier < at and bytes[at - 1] == '"'
  if starts_string and closing_quote(bytes, at) is some(last) { last + 1 } else { earlier }
}

// No string that starts before this byte has it.
pub spec fn is_unquoted(bytes: [u8], at: Int) -> Bool {
  0 <= at < bytes.size and latest_string_end(bytes, at) <= at
}

// A string has its quotes at `first` and `last`.
pub spec fn is_string(bytes: [u8], first: Int, last: Int) -> Bool {
  is_unquoted(bytes, first) and bytes[first] == '"' and closing_quote(bytes, first + 1) == last
}

spec fn is_same_kind(bytes: [u8], first: Int, last: Int) -> Bool {
  0 <= first < last < bytes.size
    and (bytes[first], bytes[last]) is ('(', ')') | ('[', ']') | ('{', '}')
}

// The brackets that are still open before this position, with the latest last.
pub spec fn still_open(bytes: [u8], at: Int) -> [Int] {
  if at <= 0 { return [] }
  open = still_open(bytes, at - 1)
  if not is_unquoted(bytes, at - 1) { return open }
  if bytes[at - 1] is '(' | '[' | '{' { return open + [at - 1] }
  closes = open.last() is some(latest) and is_same_kind(bytes, latest, at - 1)
  if closes { open[..open.size - 1] } else { open }
}

// A pair has its brackets at `first` and `last`.
pub spec fn is_pair(bytes: [u8], first: Int, last: Int) -> Bool {
  is_unquoted(bytes, last)
    and still_open(bytes, last).last() == first
    and is_same_kind(bytes, first, last)
}

pub spec fn is_group(bytes: [u8], first: Int, last: Int) -> Bool {
  is_string(bytes, first, last) or is_pair(bytes, first, last)
}

// The cut takes both brackets of a pair or neither, and all of a string or none of it.
pub spec fn keeps_nesting(bytes: [u8], cut: Span) -> Bool {
  every first: Int, last: Int {
    takes_both = cut.start <= first and last < cut.end
    takes_none = last < cut.start or cut.end <= first
    is_inside = first < cut.start and cut.end <= last
    if is_group(bytes, first, last) {
      takes_both or takes_none or (is_inside and not is_string(bytes, first, last))
    }
  }
}

// The whole text is a list, and so is the inside of each pair.
pub spec fn is_list(bytes: [u8], list: Span) -> Bool {
  if list.start == 0 { list.end == bytes.size } else { is_pair(bytes, list.start - 1, list.end) }
}

// None of the list's strings and inner pairs goes on across this position.
pub spec fn is_at_top_of(bytes: [u8], list: Span, at: Int) -> Bool {
  every first: Int, last: Int {
    if list.start <= first < at and is_group(bytes, first, last) { last < at }
  }
}

pub spec fn is_separator(bytes: [u8], list: Span, at: Int) -> Bool {
  list.start <= at < list.end <= bytes.size
    and (if list.start == 0 { bytes[at] == '\n' } else { bytes[at] is ',' | ';' })
    and is_at_top_of(bytes, list, at)
}

// An item starts with its list or after a separator, and has the next separator or ends the list.
pub spec fn is_item(bytes: [u8], list: Span, item: Span) -> Bool {
  is_list(bytes, list)
    and list.start <= item.start < item.end <= list.end
    and (item.start == list.start or is_separator(bytes, list, item.start - 1))
    and (item.end == list.end or is_separator(bytes, list, item.end - 1))
    and every at in item.start..item.end - 1 { not is_separator(bytes, list, at) }
}

// The cut takes these items. If it takes the list's last and doesn't end in a comma, it also takes
// a comma that's just before it.
pub spec fn is_cut_of(bytes: [u8], list: Span, items: Span, cut: Span) -> Bool {
  takes_comma = 0 < items.start < items.end <= bytes.size
    and items.end == list.end
    and bytes[items.end - 1] != ','
    and bytes[items.start - 1] == ','
  cut.end == items.end and cut.start == if takes_comma { items.start - 1 } else { items.start }
}
