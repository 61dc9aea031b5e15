// Wraps a text into rows of the screen. Any character may be the one that matters to a crash, so
// every one of them is given something visible to stand for it.
import unicode

// What's drawn for one character, which takes `size` bytes of the text.
pub data Glyph { text: Text, size: Size, columns: Size, is_stand_in: Bool }

// A row shows the bytes from `start` to the start of the next one. Lines are numbered from 1.
pub data Row { start: Size, line: Size }

pub type Layout { pub readonly columns: Size, pub readonly rows: List<Row>, size: Size }

fn stand_in(text: Str, size: Size) -> Glyph {
  Glyph { text, size, columns: text.char_count(), is_stand_in: true }
}

fn is_visible(character: Char) -> Bool {
  // Unicode doesn't mark these: two blank symbols, and the skin tones, which merge with an emoji.
  if character is '\u{2800}' | '\u{1d159}' | '\u{1f3fb}'..='\u{1f3ff}' { return false }
  unicode.is_printable(character) and not unicode.is_default_ignorable(character)
}

pub fn glyph_at(bytes: [u8], at: Size) -> Glyph {
  (character, size) = bytes.decode_char(at) else return stand_in("\\x{bytes[at].hex(2)}", 1)
  if character == '\n' { return stand_in("↵", size) }
  if character == '\t' { return stand_in("→   ", size) }
  if character == '\r' { return stand_in("\\r", size) }

  columns = unicode.char_width(character)
  if columns <= 0 or not is_visible(character) {
    return stand_in("\\u\{{Int(character).hex(1)}}", size)
  }

  Glyph { text: "{character}", size, columns, is_stand_in: false }
}

// Returns the size and the columns of a glyph. Most are plain ASCII, and this doesn't build those.
fn measure(bytes: [u8], at: Size) -> (Size, Size) {
  if bytes[at] is ' '..='~' | '\n' { return (1, 1) }
  glyph = glyph_at(bytes, at)
  (glyph.size, glyph.columns)
}

pub fn Layout.new(bytes: [u8], columns: Size) -> Layout {
  var rows: List<Row> = [Row { start: 0, line: 1 }]
  var at = 0, line = 1, used = 0
  while at < bytes.size {
    (size, width) = measure(bytes, at)
    starts_line = at > 0 and bytes[at - 1] == '\n'
    if starts_line { line += 1 }
    if starts_line or (used > 0 and used + width > columns) {
      rows.push(Row { start: at, line })
      used = 0
    }

    used += width
    at += size
  }

  Layout { columns, rows, size: bytes.size }
}

pub fn Layout.row_end(self, row: Size) -> Size {
  if @rows.get(row + 1) is some(next) { next.start } else { @size }
}

// Returns false for a row that continues a long line.
pub fn Layout.starts_line(self, row: Size) -> Bool {
  row == 0 or @rows[row - 1].line != @rows[row].line
}

// Returns the row that shows this byte.
pub fn Layout.row_of(self, at: Size) -> Size { @rows.partition_point(row => row.start <= at) - 1 }

pub fn Layout.line_of(self, at: Size) -> Size { @rows[@row_of(at)].line }

pub fn Layout.line_count(self) -> Size {
  if @size == 0 { 0 } else { @line_of(@size - 1) }
}
