// Returns the text from the cursor on, after these moves on a screen that's six columns wide.
fn rest_after(moves: [Move]) -> Text {
  bytes = "a語b\nx\n12345678é".bytes
  var cursor = 0
  for move in moves { cursor = moved(bytes, Layout.new(bytes, 6), cursor, move) }
  bytes[cursor..].utf8_lossy()
}

test "left and right go by whole characters, and stop at the ends" {
  expect rest_after([:right, :right]).starts_with("b")
  expect rest_after([:right, :right, :left]).starts_with("語")
  expect rest_after([:left]).starts_with("a")
  expect rest_after([:text_end, :right]) == "é"
}

test "up and down keep the column, on rows that are long enough" {
  expect rest_after([:right, :right, :rows(2)]) == "45678é"
  expect rest_after([:right, :right, :rows(1)]) == "\n12345678é"
  expect rest_after([:text_end, :rows(-9)]).starts_with("語")
}

test "a wrapped line has rows of its own" {
  expect rest_after([:rows(2), :row_end]) == "678é"
  expect rest_after([:text_end, :row_start]) == "78é"
}
