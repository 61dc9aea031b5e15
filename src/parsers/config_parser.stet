// A parser of `name = value` lines, where `$name` stands for another setting. Its bug is that it
// doesn't look for settings that refer to each other in a circle.
import random { Rng }
import ./failure { Failure }

const name_letters = ascii_set_where(c => c is 'a'..='z' | '_')

// Follows the first reference in each value, as far as they lead.
fn expand(settings: Map<List<u8>, List<u8>>, start: [u8]) {
  var name = copy start
  for _ in 0..=settings.size {
    value = settings.get(name) else fail Failure.rejected("unknown setting")
    reference = value.cut('$').1 else return
    name = copy reference[..reference.skip(0, name_letters)]
  }

  fail Failure.crashed("endless recursion in expand")
}

pub fn parse(text: [u8]) {
  var settings = Map<List<u8>, List<u8>>()
  for line in text.split('\n') {
    if line.trim().is_empty() or line.starts_with("#") { continue }
    (name, some(value)) = line.cut('=') else fail Failure.rejected("expected =")
    if name.trim().is_empty() { fail Failure.rejected("expected a name") }
    settings[copy name.trim()] = copy value
  }

  for name, _ in settings { expand(settings, name) }
}

const services: [Str] = ["web", "mail", "queue", "search", "backup", "billing", "photos", "alerts"]
const limits: [Str] = ["port", "workers", "timeout_ms", "retries", "memory_mb", "max_clients"]

// Makes up the settings of some services, with a circle of three that lie far apart.
pub fn make_input(edit rng: Rng) -> Text {
  var circle: List<Text> = ["root", "cache", "spool"]
  rng.shuffle(edit circle)
  first = rng.below(2)

  var text = ""
  for at, service in services {
    text.add("# The {service} service\n{service}_host = {service}.internal\n")
    text.add("{service}_url = https://${service}_host/\n")
    for limit in limits { text.add("{service}_{limit} = {rng.between(2, 9000)}\n") }
    if at % 3 == first {
      text.add("{circle[at / 3]} = ${circle[(at / 3 + 1) % 3]}/{service}\n")
    }

    text.add("\n")
  }

  text
}

test "it reads settings, rejects bad ones, and crashes at a circle" {
  parse("# note\na = $b/x\n\nb = 1\n")
  expect parse(each("a", "= 1", "a = $b")) fails :rejected(_)
  expect parse("a = $b\nb = $a\n") fails :crashed(_)
}
