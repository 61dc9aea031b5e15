// A CSV parser with a bug. It sizes a row by counting the commas outside quotes, and that count
// takes `\"` for an escaped quote, though the code that fills the row doesn't.
import random { Rng }
import ./failure { Failure }

fn count_fields(line: [u8], honors_backslash: Bool) -> (Size, Bool) {
  var fields = 1, is_quoted = false
  for at, byte in line {
    is_escaped = honors_backslash and at > 0 and line[at - 1] == '\\'
    if byte == '"' and not is_escaped { is_quoted = not is_quoted }
    if byte == ',' and not is_quoted { fields += 1 }
  }

  (fields, is_quoted)
}

pub fn parse(text: [u8]) {
  var columns: Size? = none
  for line in text.split('\n') {
    if line.is_empty() { continue }
    (room, _) = count_fields(line, honors_backslash: true)
    (fields, is_unclosed) = count_fields(line, honors_backslash: false)
    if is_unclosed { fail Failure.rejected("unclosed quote") }

    // The header is read by other code, which doesn't have the bug.
    if columns is none {
      columns = fields
      continue
    }

    if fields > room { fail Failure.crashed("field index out of bounds") }
    if columns != fields { fail Failure.rejected("wrong number of fields") }
  }
}

const machines: [Str] = ["atlas", "birch", "comet", "delta", "ember", "fjord", "gecko"]
const folders: [Str] = ["Photos", "Taxes, 2019", "Mail", "Music, live", "Projects", "Scans"]

// Makes up a log of backups, one of which has a path that ends in a backslash.
pub fn make_input(edit rng: Rng) -> Text {
  count = rng.between(90, 120)
  culprit = rng.below(count)
  var text = "date,machine,folder,files,result\n"
  for at in 0..count {
    date = "2026-{(at / 28 + 1).zero_pad(2)}-{(at % 28 + 1).zero_pad(2)}"
    folder = "D:\\{folders[rng.below(folders.size)]}{if at == culprit { "\\" } else { "" }}"
    result = if rng.below(9) == 0 { "skipped" } else { "copied" }
    machine = machines[rng.below(machines.size)]
    text.add("{date},{machine},\"{folder}\",{rng.between(1, 9000)},{result}\n")
  }

  text
}

test "it reads CSV, rejects what isn't, and crashes at a backslash before a quote" {
  parse("a,b\n\"x,y\",z\n")
  expect parse(each("a,b\nx\n", "a,b\n\"x,y\n")) fails :rejected(_)
  expect parse("a,b\n\"x\\\",y\n") fails :crashed(_)
}
