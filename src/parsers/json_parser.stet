// A JSON parser with a bug: its stack of open brackets has a fixed size, and nothing checks it.
import random { Rng }
import ./failure { Failure }

const stack_size = 6
const blank = ascii_set(" \t\r\n")
const literal = ascii_set_where(c => c is 'a'..='z' | '0'..='9' | '.' | '-')

type Expected = value | key | colon | comma

// Returns where the string, number or word that starts here ends.
fn scalar_end(text: [u8], at: Size) -> Size {
  if text[at] == '"' {
    size = text[at + 1..].find('"') else fail Failure.rejected("unclosed string")
    return at + size + 2
  }

  end = text.skip(at, literal)
  word = text[at..end]
  is_valid = word == "true" or word == "false" or word == "null" or word.to_float() is not none
  if not is_valid { fail Failure.rejected("not a value") }
  end
}

pub fn parse(text: [u8]) {
  var closers = List<u8>(), expected = Expected.value, at = text.skip(0, blank)
  while at < text.size {
    var end = at + 1
    match (expected, text[at]) {
      (:value, '[' | '{') => {
        if closers.size == stack_size { fail Failure.crashed("bracket stack overflow") }
        closers.push(if text[at] == '[' { ']' } else { '}' })
        expected = if text[at] == '[' { :value } else { :key }
      }
      (:value | :key | :comma, ']' | '}') => {
        if closers.pop() != text[at] { fail Failure.rejected("mismatched bracket") }
        expected = :comma
      }
      (:value, _) => (end, expected) = (scalar_end(text, at), :comma)
      (:key, '"') => (end, expected) = (scalar_end(text, at), :colon)
      (:colon, ':') => expected = :value
      (:comma, ',') => expected = if closers.last() == '}' { :key } else { :value }
      else => fail Failure.rejected("expected a {expected.name}")
    }

    at = text.skip(end, blank)
  }

  if not closers.is_empty() { fail Failure.rejected("unexpected end") }
}

const birds: [Str] = ["heron", "plover", "curlew", "avocet", "dunlin", "bittern", "teal", "snipe"]

// Makes up a survey of birds, one of which has a route that's nested too deeply.
pub fn make_input(edit rng: Rng) -> Text {
  count = rng.between(50, 70)
  culprit = rng.below(count)
  var text = "\{\n  \"survey\": \"estuary\",\n  \"sightings\": [\n"
  for at in 0..count {
    point = "[{rng.between(10, 99)}, {rng.between(10, 99)}]"
    route = if at == culprit { "[\{\"via\": [{point}]}]" } else { "[{point}]" }
    bird = birds[rng.below(birds.size)]
    text.add("    \{\"bird\": \"{bird}\", \"count\": {rng.between(1, 400)}, \"route\": {route}}")
    text.add(if at + 1 < count { ",\n" } else { "\n" })
  }

  text + "  ]\n}\n"
}

test "it reads JSON, rejects what isn't, and crashes at the seventh bracket" {
  parse(`{"a": [1.5, true, {}], "b": [[[[["deep"]]]]]}`)
  expect parse(each(`{"a" 1}`, `[1}`, `[1`, `["a`, `[oops]`, `[1 2]`)) fails :rejected(_)
  expect parse(`[[[{"a": [[[`) fails :crashed(_)
}
