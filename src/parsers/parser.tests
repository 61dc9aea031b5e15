import ../reduction { Reduction }

test "every made-up input crashes its parser, and shrinks to under 40 bytes" (
  parser: Parser,
  seed: u64,
) {
  input = parser.make_input(seed)
  expect input.size > 1000 and parser.judge(input).0 == :same_crash

  var reduction = Reduction.new(input.into_bytes())
  while reduction.candidate() is some(candidate) { reduction.judge(parser.judge(candidate).0) }
  smallest = reduction.history.text.bytes
  expect smallest.size < 40 and parser.judge(smallest).0 == :same_crash
}

test "a parser gives a verdict on any bytes" (parser: Parser, bytes: List<u8>) {
  expect not parser.judge(bytes).1.is_empty()
}
