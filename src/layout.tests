fn shown_rows(bytes: [u8], columns: Size) -> List<Text> {
  layout = Layout.new(bytes, columns)
  List.filled_by(layout.rows.size, row => {
    var text = "{layout.rows[row].line}:", at = layout.rows[row].start
    while at < layout.row_end(row) {
      glyph = glyph_at(bytes, at)
      text.add(glyph.text)
      at += glyph.size
    }

    text
  })
}

test "a long line wraps, and keeps its number" {
  expect shown_rows("abcdef\n\ng", 4) == ["1:abcd", "1:ef↵", "2:↵", "3:g"]
}

test "a wide character isn't split between rows" {
  expect shown_rows("abc語d", 4) == ["1:abc", "1:語d"]
}

test "an empty text has one empty row" { expect shown_rows("", 4) == ["1:"] }

test "characters that can't be seen are spelled out" {
  expect shown_rows(concat(["\t\x1b\u{200b}", [0xff], "\r\n"]), 80)
    == ["1:→   \\u\{1b}\\u\{200b}\\xff\\r↵"]
}

test "so are blanks that count as letters or symbols, and a skin tone, which merges with an emoji" {
  code = each("115f", "3164", "ffa0", "2800", "1d159", "1f3fb", "1f3ff")
  character = Char.of(u32(code.parse_digits(16) else panic("hex"))) else panic("a character")
  expect shown_rows("👍{character}", 80) == ["1:👍\\u\{{code}}"]
}

test "the width changes nothing but where the rows break" (bytes: List<u8>, columns: u8) {
  without_numbers = shown_rows(bytes, columns).map(row => Text(row.cut(':').1 else ""))
  on_wide_screen = shown_rows(bytes, Size.largest()).map(row => Text(row.cut(':').1 else ""))
  expect without_numbers.join("") == on_wide_screen.join("")
}
