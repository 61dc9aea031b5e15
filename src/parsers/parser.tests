import ../reduction { Reduction }

test "every made-up input crashes its parser, and shrinks to under 40 bytes" (
  parser: Parser,
  seed: u64,
  is_nested: Bool,
) {
  input = parser.make_input(seed)
  expect input.size > 1000 and parser.judge(input).0 == :same_crash

  var reduction = Reduction.new(input.into_bytes(), is_nested)
  while reduction.candidate() is some(candidate) { reduction.judge(parser.judge(candidate).0) }
  smallest = reduction.history.text.bytes
  expect smallest.size < 40 and parser.judge(smallest).0 == :same_crash
}

fn trials_with_seed_7(parser: Parser, is_nested: Bool) -> Size {
  var reduction = Reduction.new(parser.make_input(7).into_bytes(), is_nested)
  while reduction.candidate() is some(candidate) { reduction.judge(parser.judge(candidate).0) }
  expect parser.judge(reduction.history.text.bytes).0 == :same_crash
  reduction.history.trials.size
}

test "without nesting, practice takes as many trials as it always has" {
  expect Parser.all.map(parser => trials_with_seed_7(parser, false)) == [153, 58, 150]
}

test "nesting saves trials on JSON" { expect trials_with_seed_7(:json, true) < 153 }

test "a parser gives a verdict on any bytes" (parser: Parser, bytes: List<u8>) {
  expect not parser.judge(bytes).1.is_empty()
}
