// A Session runs the view with no terminal.
import extra/tui { Frame }
import ./app { Files }
import ./characters
import ./parsers/parser { Parser }
import ./practice { Practice }
import ./work_folder { Paths }

// `edits` has the names that the pretended saves have kept edits under.
type Screen { app: App, session: ui.Session, edits: List<Text> = [] }

const four_lines = "one\ntwo\nBOOM\nfour\n"

fn open(text: [u8]) -> Screen {
  paths = Paths { candidate_path: "work/candidate.txt", smallest_path: "work/smallest.txt" }
  app = App.new("crash.txt", :real(Files { paths, saving: :due }), Reduction.new(copy text))
  Screen { app, session: ui.Session.new((80, 24)) }
}

// Types the keys, and returns what's then drawn. Every save succeeds, and no file is changed.
fn Screen.press(edit self, keys: Str) -> Frame {
  @session.send_keys(keys, uses_alt: false)
  @session.render((edit provider) => with ui.View = edit provider {
    @app.note_save(:done(work_folder.pretend_to_save(@app.reduction)), @edits)
    show(edit @app)
    handle_verdicts(edit @app, _ => false)
  })
}

fn Screen.text_after(edit self, keys: Str) -> Text { @press(keys).text() }

fn Screen.cut_after(edit self, keys: Str) -> Text { ui.highlighted_text(@press(keys)) }

test "the screen shows the text, with the proposed cut highlighted" {
  var screen = open(four_lines)
  text = screen.text_after("")
  expect text.contains("3 BOOM↵") and text.contains("cutting blocks of 2 lines")
  expect text.contains("Trial 1 cuts 8 bytes from lines 1 to 2.")
  expect screen.cut_after("") == "one↵\ntwo↵"
}

test "s keeps the cut, and d and p don't" {
  var kept = open(four_lines), refused = open(four_lines)
  expect kept.text_after("s").contains("1 BOOM↵") and kept.text_after("").contains("10 of 18 bytes")
  expect refused.cut_after(each("d", "p")) == "BOOM↵\nfour↵"
  expect refused.app.text().bytes == four_lines
}

test "u takes a verdict back" {
  var screen = open(four_lines)
  expect screen.text_after("u").contains("There's no verdict to take back.")
  expect screen.text_after("su").contains(`Took back "same crash" on trial 1.`)
  expect screen.cut_after("") == "one↵\ntwo↵"
}

test "x skips a trial, which has a mark of its own, and u brings it back" {
  var screen = open(four_lines)
  expect screen.cut_after("x") == "BOOM↵\nfour↵" and screen.app.text().bytes == four_lines
  expect screen.text_after("px").contains("»○»")
  expect screen.text_after("u").contains(`Took back "skipped" on trial 3.`)
  expect screen.cut_after("") == "one↵"
  rows = screen.text_after("h").lines().map(line => line.words().list().join(" "))
  expect rows.has("1 » skipped 8 bytes one↵two↵")
}

test "the heading says when only skipped cuts are left, and they keep it from finishing" {
  var screen = open("ab")
  expect screen.text_after("px").contains("cutting single characters")
  expect screen.text_after("pxx").contains("retrying skipped cuts") and screen.cut_after("") == "a"
  expect screen.text_after("").contains("Trial 6 ")
  expect screen.text_after("p").contains("Finished after 6 trials")
  expect screen.text_after("u").contains("retrying skipped cuts")
}

test "the rechecks go on once a skipped cut has been kept" {
  var screen = open("abc")
  expect screen.text_after("pppxp").contains("retrying skipped cuts")
  expect screen.cut_after("") == "a"
  expect screen.text_after("s").contains("rechecking single characters")
}

test "protecting doesn't end a row of same crashes, whose eighth starts the cuts big again" {
  var screen = open("abcdefghijklmnop".char_list().map(letter => "{letter}\n").join(""))
  expect screen.text_after("p".repeat(14) + "ssssGksss").contains("cutting single lines")
  shown = screen.text_after("s")
  expect shown.contains("Trial 23 ") and shown.contains("cutting blocks of 4 lines")
  expect screen.candidate_after("") == "m\nn\no\np\n"
}

test "it says when it's finished, and then takes no verdicts" {
  var screen = open("ab")
  expect not screen.text_after("pp").lower_ascii().contains("finished")
  expect screen.text_after("ps").contains("Finished after 3 trials")
  expect screen.app.text().bytes == "ab"
}

test "the text scrolls to the cut" {
  var screen = open(List.filled_by(128, n => "line {n + 1}\n").join(""))
  expect screen.cut_after("p").starts_with("line 65↵\nline 66↵")
  expect screen.text_after("").contains("line 63↵")
}

const down = "\x1b[B"
const right = "\x1b[C"

fn underlined_text(frame: Frame) -> Text {
  frame.runs().flat_map(row => row.filter(run => run.style.underline).map(run => run.text)).join("")
}

test "k protects the cursor's line from every cut, and sets it free again" {
  var screen = open(four_lines)
  expect underlined_text(screen.press("{down}{down}k")) == "BOOM↵"
  expect not screen.text_after("").contains("candidate has changed")
  expect screen.text_after("sss").contains("Finished") and screen.app.text().bytes == "BOOM\n"

  expect underlined_text(screen.press("k")) == "" and screen.cut_after("") == "BOOM↵"
}

test "a selection is protected, and the tester is told that the candidate changed" {
  var screen = open(four_lines)
  expect underlined_text(screen.press("{right}v{right}k")) == "ne"
  expect screen.text_after("").contains("The candidate has changed") and screen.cut_after("") == "o"
}

test "a aims the next cut at the line or the selection" {
  var screen = open(four_lines)
  expect screen.cut_after("Ga") == "four↵"
  expect screen.cut_after("g{down}{right}v{down}a") == "wo↵\nBO"
  _ = screen.press("s")
  expect screen.app.text().bytes == "one\ntOM\nfour\n"
}

test "an aim says if it stopped at protected text, and if the candidate changed" {
  var screen = open("abcdef")
  _ = screen.press("{go_to(3)}vk")
  for ending in [" The candidate has changed.", ""] {
    expect screen.candidate_after("{go_to(1)}vGa") == "adef"
    expect screen.app.notice == "Aimed. The cut stops at protected text.{ending}"
  }
}

test "an aim that can't be taken says why" {
  var screen = open(four_lines)
  expect screen.text_after("GapGa").contains("already been judged")
  expect screen.text_after("ka").contains("nothing unprotected")
}

test "the screen follows the cursor, until Esc returns to the cut" {
  var screen = open(List.filled_by(128, n => "line {n + 1}\n").join(""))
  expect screen.text_after("G").contains("line 128↵")
  screen.session.send_event(:key(:escape, :plain))
  expect screen.cut_after("").starts_with("line 1↵")
}

test "the bar shows where the cut and the protected text are" {
  var screen = open("a\nb\nc\nd\n")
  expect screen.text_after("Gk").lines()[1] == "▄".repeat(40) + "─".repeat(20) + "═".repeat(20)
}

test "the latest verdicts are marked, and h lists them all" {
  var screen = open(four_lines)
  expect screen.text_after("sdp").contains("●×○")
  rows = screen.text_after("h").lines().map(line => line.words().list().join(" "))
  expect rows.has("1 ● same crash 8 bytes one↵two↵") and rows.has("3 ○ pass 5 bytes BOOM↵")
  expect screen.text_after("h").contains("1 BOOM↵")
}

test "the history takes verdicts but no steering, and Esc leaves it" {
  var screen = open("a\nb\nc\nd\n")
  expect screen.candidate_after("hGvika") == "c\nd\n" and screen.app.passages.is_empty()
  expect screen.text_after("").contains("Verdict")
  expect screen.candidate_after("p") == "a\nb\n" and screen.text_after("").contains("1  ○ pass")

  screen.session.send_event(:key(:escape, :plain))
  expect screen.text_after("").contains("Trial 2 ") and screen.cut_after("") == "c↵\nd↵"
}

test "? explains the keys" {
  var screen = open(four_lines)
  expect screen.text_after("?").contains("aims the next cut")
}

test "any keys work on any text, at any size" (
  text: List<u8>,
  choices: List<u8>,
  columns: u8,
  rows: u8,
) {
  var screen = open(text)
  screen.session.resize((columns % 100, rows % 30))
  _ = screen.press("")
  for choice in choices.first_items(40) {
    events = screen.session.active_events().filter(event => event is not :key(:char('q'), _))
    screen.session.send_event(events[choice % events.size])
    _ = screen.press("")
    expect screen.app.cursor() < max(screen.app.text().bytes.size, 1)
    expect characters.is_start(screen.app.text().bytes, screen.app.cursor())
  }
}

fn open_practice(parser: Parser) -> Screen {
  reduction = Reduction.new(parser.make_input(1).into_bytes())
  app = App.new("practice", :practice(Practice.new(parser)), reduction)
  var screen = Screen { app, session: ui.Session.new((80, 24)) }
  _ = screen.press("")
  screen
}

// Types the keys, lets this many quarters of a second pass, and returns the number of verdicts.
fn Screen.trials_after(edit self, keys: Str, quarters: Size) -> Size {
  _ = @press(keys)
  for _ in 0..quarters * 5 {
    @session.advance(50ms)
    _ = @press("")
  }

  @app.reduction.history.trials.size
}

test "in practice the parser judges on a timer, and the tester doesn't" {
  var screen = open_practice(:json)
  expect screen.trials_after("sdp", 0) == 0
  expect screen.trials_after("", 4) == 4
  expect screen.trials_after(" ", 4) == 4 and screen.text_after("").contains("Paused")
  expect screen.trials_after("n", 4) == 5
  expect screen.trials_after("- ", 4) == 7
  expect screen.trials_after(" ++ ", 4) == 17
}

test "steering pauses the practice" {
  var screen = open_practice(:csv)
  expect screen.trials_after(each("u", "v", "i", "k", "a", down), 4) == 0
}

test "a line that's protected in practice outlasts the rest" {
  var screen = open_practice(:config)
  _ = screen.press("gk")
  expect screen.text_after("n".repeat(400)).contains("Finished")
  expect screen.app.text().bytes.starts_with("# The web service\n")
    and screen.app.text().bytes.size < 60
}

// Cutting the x joins the stray bytes on either side of it into an é.
const parted: [u8] = [0xc3, 'x', 0xa9]

test "a joined character shows both its protected byte and its cut one" {
  var screen = open(parted)
  _ = screen.press(each("gvk", "Gvk"))
  frame = screen.press("g{right}vas")
  expect screen.app.text().bytes == "é"
  expect underlined_text(frame) == "é" and ui.highlighted_text(frame) == "é"
  expect frame.text().contains("cuts 1 byte from line 1, splitting a character.")

  expect underlined_text(screen.press("p")) == "é"
  expect screen.text_after("").contains("Finished")
}

test "the cursor takes a whole character, even if the cut starts inside it" {
  var screen = open(parted)
  expect screen.press("gvk{right}vas").cursor is not none
  _ = screen.press("vk")
  expect screen.app.text().is_protected == [true, true]
  _ = screen.press("vk")
  expect screen.app.text().is_protected == [false, false]
}

const object = `{"a":[1,2],"b":3}`
const left = "\x1b[D"

// Returns the keys that put the cursor on this character of the first row.
fn go_to(column: Size) -> Text { "g" + right.repeat(column) }

fn Screen.selected_after(edit self, keys: Str) -> Text? {
  _ = @press(keys)
  selection = try @app.selected()
  @app.text().bytes[selection.start..selection.end].utf8_lossy()
}

test "i selects the innermost item, and then each one around it" {
  var screen = open(object)
  expect screen.selected_after("{go_to(8)}i") == "2"
  expect screen.selected_after("i") == `"a":[1,2]`
  expect screen.selected_after("i") == object and screen.selected_after("i") == object
}

test "an item is selected without its separator, unless that's all it is" {
  (text, column, selected) = each(
    ("[ab,c]", 3, "ab"),
    ("[a,,c]", 3, ","),
    ("[a,(b),c]", 3, "(b)"),
    ("[a,(b),c]", 5, "(b)"),
    (`[a,"b,c"]`, 5, `"b,c"`),
    ("[a,bé]", 3, "bé"),
    ("[a,b\n]", 3, "b\n"),
    ("a,b,\nc", 0, "a,b,"),
    ("\n\n", 0, "\n"),
  )
  var screen = open(text)
  expect screen.selected_after("{go_to(column)}i") == selected
}

test "k protects just the selected item, and sets it free again" {
  (keys, protected) = each(("iik", `"a":[1,2]`), ("iiiik", object))
  var screen = open(object)
  expect underlined_text(screen.press(go_to(8) + keys)) == protected
  expect underlined_text(screen.press("ik")) == ""
}

test "moving the cursor makes an item an ordinary selection" {
  var screen = open(object)
  expect screen.selected_after("{go_to(8)}ii{left}") == `"a":[1,2`
  expect screen.selected_after("i") == "2"
}

test "once the selection has ended, i starts again from the cursor" {
  (key, selected) = each(("v", "b"), ("k", "b"), ("s", "[b]"), ("u", "a"))
  var screen = open("a\n[b]")
  expect screen.selected_after("G{left}i{key}") is none
  expect screen.selected_after("i") == selected
}

test "i does nothing in an empty text" {
  var screen = open("a")
  before = screen.text_after("s")
  expect screen.text_after("i") == before and screen.app.selected() is none
}

test "the legend and the whole help fit 80 by 24, even with a notice" {
  var screen = open(four_lines)
  screen.edits = ["edited-1.txt", "edited-2.txt"]
  expect screen.text_after("").lines().last()?.trim()
    == "v select   i item   k keep   a aim   h history   ? help   q quit"
  expect screen.text_after("")
    .contains("s same crash   d different failure   p pass   x skip   u undo")
  shown = screen.text_after("u?")
  expect shown.contains("x        skips it")
  expect shown.contains("no verdict to take back") and shown.contains("selects the item")
  expect shown.contains("2 edits are kept, the last as edited-2.txt.")
  expect help.lines().all(line => shown.contains(line))
}

test "the whole help fits beside a warning, the count of flags and a kept edit" {
  var screen = open(four_lines)
  _ = screen.press("")
  screen.edits = ["edited-1.txt"]
  screen.app.judge(:different_failure, is_flagged: true)
  shown = screen.text_after("?")
  expect shown.contains("1 verdict is flagged. Your edit is kept as edited-1.txt.")
  expect shown.contains("press u and try again.") and help.lines().all(line => shown.contains(line))
  expect screen.text_after("h").contains("1  × different failure  file changed      8 bytes  one↵")
}

fn Screen.candidate_after(edit self, keys: Str) -> Text? {
  _ = @press(keys)
  (try @app.reduction.candidate()).utf8_lossy()
}

test "a aims at the selected item, separator and all" {
  (keys, candidate) = each(("ia", `{"a":[1],"b":3}`), ("iia", `{"b":3}`))
  var screen = open(object)
  expect screen.candidate_after(go_to(8) + keys) == candidate
  expect screen.text_after("").contains("Aimed. The candidate has changed.")
}

test "an aim at an item is refused if its cut has protected text, even just the comma" {
  (protected, keys) = each((6, "iia"), (7, "ia"))
  var screen = open(object)
  before = screen.candidate_after("{go_to(protected)}vk")
  expect screen.candidate_after(go_to(8) + keys) == before
  expect screen.text_after("").contains("This item's cut would take protected text.")
}

test "an aim at an item is refused if its candidate has a verdict" {
  var screen = open(object)
  before = screen.candidate_after("{go_to(8)}iap")
  expect screen.candidate_after("{go_to(8)}ia") == before
  expect screen.text_after("").contains("already been judged")
}

test "once the cursor has moved, a aims at just what's selected" {
  var screen = open(object)
  expect screen.candidate_after("{go_to(8)}i{right}{left}a") == `{"a":[1,],"b":3}`
}
