// Finds the characters in a text that needn't be valid UTF-8, as a crashing input often isn't. A
// byte that's no part of a valid character counts as a character by itself.

// Returns false only inside a character of several bytes.
pub fn is_start(bytes: [u8], at: Int) -> Bool {
  is_continuation = bytes.get(at) is some(0x80..=0xbf)
  not is_continuation or [1, 2, 3].all(back => size_at(bytes, at - back) <= back)
}

// Returns where the character that has this byte starts.
pub fn start_of(bytes: [u8], at: Size) -> Size {
  var start = at
  while start > 0 and not is_start(bytes, start) { start -= 1 }
  start
}

// Returns how many bytes the character that starts here takes.
pub fn size_at(bytes: [u8], at: Int) -> Size {
  if bytes.decode_char(at) is some((_, size)) { size } else { 1 }
}

test "a character is a valid UTF-8 sequence, or else one byte" {
  bytes = concat(["aé€", [0xb5, 0xe2, 0x82], "😀"])
  positions = List.filled_by(bytes.size + 1, at => at)
  expect positions.filter(at => is_start(bytes, at)) == [0, 1, 3, 6, 7, 8, 9, 13]
}

test "stepping from the start meets every character" (text: Text, noise: List<u8>) {
  bytes = concat([text, noise, text])
  var next = 0
  for at in 0..bytes.size {
    expect is_start(bytes, at) == (at == next)
    if at == next { next += size_at(bytes, at) }
  }
}
