import ./plain_nesting { Token }

// Returns the cut of each single item, list by list.
fn single_cuts(text: [u8]) -> List<Span> {
  nesting = Nesting(text)
  var cuts = List<Span>()
  for start in 0..text.size {
    list = nesting.list_at(start) else continue
    bounds = nesting.item_bounds(list)
    for at in 1..bounds.size {
      cuts.push(nesting.cut_of(list, Span { start: bounds[at - 1], end: bounds[at] }))
    }
  }

  cuts
}

// Returns what each of those cuts leaves, with a bar between them.
fn candidates(text: Str) -> Text {
  single_cuts(text).map(cut => document.without(text, cut).utf8_lossy()).join("|")
}

test candidates {
  ""          => ""
  "[1,2,3]"   => "|[2,3]|[1,3]|[1,2]"
  "[1,2,]"    => "|[2,]|[1,]"
  "[1,2;]"    => "|[2;]|[1]"
  "[,]()"     => "|[]()"
  "a,b\nc"    => "c|a,b\n"
  "(a\nb)\nc" => "c|(a\nb)\n|()\nc"
  "[a,(b],c)" => "|[a,(c)|[a,(b])"
  `"[d,e]`    => `|"[e]|"[d]`
  `"[d,e]"`   => ""
  `["\\",e]`  => `|[e]|["\\"]`
  "'[d,e]'"   => "|'[e]'|'[d]'"
}

test "a string hides its separators, its brackets and an escaped quote" {
  expect candidates(`f("a,\"]",[x;y])` + "\nz\n").replace("\n", "↵").split('|').list() == [
    `z↵`,
    `f("a,\"]",[x;y])↵`,
    `f([x;y])↵z↵`,
    `f("a,\"]")↵z↵`,
    `f("a,\"]",[y])↵z↵`,
    `f("a,\"]",[x;])↵z↵`,
  ]
}

test "a string ends with its line, even after a backslash" {
  expect candidates("\"a\\\nb\"") == "b\"|\"a\\\n"
}

fn expect_agreement(text: [u8]) {
  cuts = single_cuts(text)
  expect cuts == plain_nesting.single_cuts(text)
  expect not cuts.any(cut => plain_nesting.breaks_a_group(text, cut))
}

test "the items of any text are the plain model's" (tokens: List<Token>, noise: List<u8>) {
  expect_agreement(plain_nesting.spell(tokens))
  expect_agreement(concat(["[", plain_nesting.spell(tokens), noise, "]"]))
}

test "the items of every short text are the plain model's" {
  alphabet = "[](,\"\\\n".bytes
  for number in 0..alphabet.size.pow(5) {
    text = List.filled_by(5, place => alphabet[number / alphabet.size.pow(place) % alphabet.size])
    expect_agreement(concat(["(", text, ")"]))
  }
}

test "the items around a byte are the plain model's, from the inside out" (tokens: List<Token>) {
  text = plain_nesting.spell(tokens.first_items(20))
  (nesting, lists) = (Nesting(text), plain_nesting.lists(text))
  for at in 0..text.size {
    var item = nesting.item_at(at), last = item
    for list in reverse lists {
      place = list.items.find_where(each => each.span.has(at)) else continue
      plain = list.items[place]
      dropped = if plain.has_separator and plain.span.size() > 1 { 1 } else { 0 }
      expect item.body == Span { start: plain.span.start, end: plain.span.end - dropped }
      expect item.cut == list.cut(text, place, place)
      (last, item) = (item, nesting.item_around(item))
    }

    expect item == last
  }
}
