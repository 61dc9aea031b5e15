// Moves a cursor through the wrapped text. A cursor is the position of a character's first byte.
import ./characters
import ./document { Span }
import ./layout { Layout, glyph_at }

pub type Move = left | right | rows(Int) | row_start | row_end | text_start | text_end

// Returns where the character before this position starts, or 0 if there's none.
fn before(bytes: [u8], at: Size) -> Size { characters.start_of(bytes, max(at - 1, 0)) }

fn column_of(bytes: [u8], layout: Layout, cursor: Size) -> Size {
  var at = layout.rows[layout.row_of(cursor)].start, column = 0
  while at < cursor {
    glyph = glyph_at(bytes, at)
    (at, column) = (at + glyph.size, column + glyph.columns)
  }

  column
}

// Returns the character that covers this column, or the row's last if it's too short.
fn at_column(bytes: [u8], layout: Layout, row: Size, wanted: Size) -> Size {
  var at = layout.rows[row].start, column = 0
  loop {
    glyph = glyph_at(bytes, at)
    column += glyph.columns
    if column > wanted or at + glyph.size >= layout.row_end(row) { return at }
    at += glyph.size
  }
}

pub fn moved(bytes: [u8], layout: Layout, cursor: Size, move: Move) -> Size {
  if bytes.is_empty() { return 0 }

  row = layout.row_of(cursor)
  last = before(bytes, bytes.size)
  match move {
    :left => before(bytes, cursor)
    :right => min(cursor + characters.size_at(bytes, cursor), last)
    :rows(count) => {
      target = (row + count).clamp(0, layout.rows.size - 1)
      at_column(bytes, layout, target, column_of(bytes, layout, cursor))
    }
    :row_start => layout.rows[row].start
    :row_end => before(bytes, layout.row_end(row))
    :text_start => 0
    :text_end => last
  }
}

// Returns the characters from one cursor to the other, including both.
pub fn between(bytes: [u8], first: Size, second: Size) -> Span {
  last = max(first, second)
  Span { start: min(first, second), end: last + characters.size_at(bytes, last) }
}

// Returns the cursor's line, with its line break.
pub fn line_around(bytes: [u8], cursor: Size) -> Span {
  start = if bytes[..cursor].find_last('\n') is some(at) { at + 1 } else { 0 }
  end = if bytes[cursor..].find('\n') is some(skipped) { cursor + skipped + 1 } else { bytes.size }
  Span { start, end }
}
