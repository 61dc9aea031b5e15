// What "finished" means by a piece. These are for claims only, and call none of the code that
// divides the text, so that a boundary which that code misses can't be missed here too.
import ./document { Document, Span, Unit }

// A line runs from the start or a line break, through the next line break or to the end.
pub spec fn is_line(bytes: [u8], span: Span) -> Bool {
  span.start < span.end <= bytes.size
    and (span.start == 0 or bytes[span.start - 1] == '\n')
    and (span.end == bytes.size or bytes[span.end - 1] == '\n')
    and every at in span.start..span.end - 1 { bytes[at] != '\n' }
}

// A character is a well-formed UTF-8 sequence, or a byte that's in none.
pub spec fn is_character(bytes: [u8], span: Span) -> Bool {
  if span.start >= bytes.size { return false }
  if utf8_whole(bytes, span.start) {
    return span.end == span.start + utf8_width(bytes[span.start])
  }

  span.end == span.start + 1 and every lead in 0..span.start {
    if utf8_whole(bytes, lead) { lead + utf8_width(bytes[lead]) <= span.start }
  }
}

pub spec fn is_whole(bytes: [u8], unit: Unit, span: Span) -> Bool {
  match unit {
    :line => is_line(bytes, span)
    :character => is_character(bytes, span)
  }
}

// `part` is unprotected, and goes both ways to the end of `whole` or to a protected byte.
pub spec fn is_free_part(text: Document, whole: Span, part: Span) -> Bool {
  whole.start <= part.start < part.end <= whole.end <= text.bytes.size
    and (part.start == whole.start or text.is_protected[part.start - 1])
    and (part.end == whole.end or text.is_protected[part.end])
    and every at in part.start..part.end { not text.is_protected[at] }
}

// No list in a running program is longer. A proof's lists have no limit, but a Span has.
const max_list_size = 1 << 48

// No byte escapes these definitions by being in no line, or in no character.
pub proof fn every_byte_is_in_a_line(bytes: List<u8>, at: Size) {
  require at < bytes.size <= max_list_size
  claim any line: Span { is_line(bytes, line) and line.start <= at < line.end }

  start = if bytes[..at].find_last('\n') is some(found) { found + 1 } else { 0 }
  end = if bytes[at..].find('\n') is some(skipped) { at + skipped + 1 } else { bytes.size }
  prove is_line(bytes, Span { start, end })
}

pub proof fn every_byte_is_in_a_character(bytes: List<u8>, at: Size) {
  require at < bytes.size <= max_list_size
  claim any character: Span {
    is_character(bytes, character) and character.start <= at < character.end
  }

  lead = range_list(0, at + 1)
    .first_where(from => utf8_whole(bytes, from) and at < from + utf8_width(bytes[from]))
  if lead is some(start) {
    prove is_character(bytes, Span { start, end: start + utf8_width(bytes[start]) })
  } else {
    prove is_character(bytes, Span { start: at, end: at + 1 })
  }
}

// The code divides the text at the same places.
pub proof fn code_finds_piece(text: Document, unit: Unit, whole: Span, part: Span) {
  require is_whole(text.bytes, unit, whole), is_free_part(text, whole, part)
  claim text.is_piece(unit, part)
}
