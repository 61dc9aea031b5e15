// Keys that come with Alt, all at once, or before the first screen.
import server/scenarios { HostProcess, read_file, start_command, write_file }
import ../main { with_crash_file }
import ../session
import ./disk { contents_of, delete_folder }
import ./tester { abcd, expect_trial, open, original, press, quit, screen, smallest }

const escape = "\x1b"

// Esc and O begin a key such as an arrow, so Alt-O can't be followed at once by another key.
const letters = "abcdefghijklmnopqrstuvwxyzABCDEFGHIJKLMNPQRSTUVWXYZé"
const letter_keys = "sdpxuvkagGhn"

// Space comes twice, so that the practice timer has no time to run.
const other_keys: [Str] = ["?", "  ", "+", "-", "\x1b[B", "\x1b[C", "\x1bOA", "\x1b[F", "\x1b[6~"]

type Stroke = letter(u8) | alt(u8) | other(u8) | escape_and_other(u8) | escape_and_alt(u8)

fn one_of(text: Str, choice: u8) -> Text { "{text.char_list()[choice % text.char_count()]}" }

// Returns what the terminal sends, and the keys among it that count.
fn Stroke.typed(self) -> (Text, List<Text>) {
  match self {
    :letter(choice) => (one_of(letter_keys, choice), [one_of(letter_keys, choice)])
    :alt(choice) => (escape + one_of(letters, choice), [])
    :escape_and_alt(choice) => (escape + escape + one_of(letters, choice), [escape])
    :other(choice) | :escape_and_other(choice) => {
      key: Text = other_keys[choice % other_keys.size]
      if self is :other(_) { (key, [key]) } else { (escape + key, [escape, key]) }
    }
  }
}

// Starts the program with these keys waiting on its terminal, and gives it time to take them.
fn start_with_keys(arguments: Str, keys: [u8]) -> HostProcess {
  process = start_command(arguments, has_terminal: true)
  expect process.terminal_output().is_empty()
  process.type_bytes(keys)
  scenarios.wait(500ms)
  process
}

// Returns the screen and the files after a run that finds some keys `waiting`, and is then given
// the inputs one at a time. Outside practice, it resumes the `saved` session if there is one.
fn outcome(
  is_practice: Bool,
  inputs: [Text],
  waiting: Str = "",
  saved: Str? = none,
) -> (Text, List<Text?>) {
  if saved is some(json) { write_file("reduced/crash.txt/session.json", json) }
  process =
    start_with_keys(if is_practice { "--practice csv --seed 7" } else { "crash.txt" }, waiting)
  expect screen(process).contains("Trial")

  // The practice timer has been running, so its trials are taken back.
  if is_practice {
    press(process, "uuuu", "no verdict to take back")
    expect screen(process).contains("Paused")
  }

  for input in inputs {
    process.type_text(input)
    scenarios.wait(2s)
  }

  result = (screen(process), contents_of("reduced/crash.txt"))
  quit(process)
  delete_folder("reduced")
  result
}

test "Alt with a letter does nothing" with scenarios {
  with_crash_file(original, () => {
    process = open("crash.txt", "Trial 1")
    before = (screen(process), contents_of("reduced/crash.txt"))
    for letter in "sdpxkq".chars {
      process.type_text("{escape}{letter}")
      scenarios.wait(500ms)
      expect process.exit_code() is none
      expect (screen(process), contents_of("reduced/crash.txt")) == before
    }

    process.type_text(escape)
    scenarios.wait(500ms)
    press(process, "s", "Trial 2")
    process.type_text("{escape}u")
    scenarios.wait(500ms)
    expect screen(process).contains("Trial 2") and read_file(smallest) == "BOOM\nfour\n"
    quit(process)
  })
}

test "Alt does nothing if its letter comes a moment late, or the practice timer comes between"
    with scenarios {
  (arguments, gap) = (each("crash.txt", "--practice csv --seed 7"), each(5ms, 30ms))
  with_crash_file(original, () => {
    process = open(arguments, "Trial")
    process.type_text("++++")
    for _ in 0..20 {
      process.type_text(escape)
      scenarios.wait(gap)
      process.type_text("q")
      scenarios.wait(7ms)
    }

    scenarios.wait(1s)
    expect process.exit_code() is none
    process.type_text("{escape}\x03")
    expect process.wait_for_exit(5s) == 130
  })
}

test "keys that are typed ahead do what they would one by one, without the Alt-letters" (
  is_practice: Bool,
  strokes: [Stroke; 8],
) with scenarios {
  with_crash_file(original, () => {
    all_at_once = strokes.map(stroke => stroke.typed().0).join("")
    one_by_one = strokes.flat_map(stroke => stroke.typed().1)
    expect outcome(is_practice, [all_at_once]) == outcome(is_practice, one_by_one)
  })
}

test "keys that are waiting at the start do nothing, and those after the first screen count"
    with scenarios {
  waiting = each("ls\r", "sxq")
  with_crash_file(abcd, () => {
    first = start_with_keys("crash.txt", waiting)
    expect screen(first).contains("Trial 1 ") and read_file(smallest) == abcd
    expect_trial(first, "sp", 3, "d\n")
    quit(first)

    second = start_with_keys("crash.txt", "uu")
    expect_trial(second, "", 3, "d\n")
    quit(second)
  })
}

test "whatever is typed before the first screen, the run goes as it would have without it" (
  strokes: [Stroke; 6],
  ending: u8,
) with scenarios {
  set_time_limit(120s)
  is_practice = each(false, true)

  // The start of an Alt-letter, an arrow or a paste mustn't swallow the keys that count.
  endings: [Str] = ["", "\r", "q", escape, "\x1b[", "\x1b[200~"]
  waiting = strokes.map(stroke => stroke.typed().0).join("") + endings[ending % endings.size]
  with_crash_file(original, () => {
    expect outcome(is_practice, ["pn"], waiting, saved: session.older_sample)
      == outcome(is_practice, ["pn"], saved: session.older_sample)
  })
}

test "Ctrl-C before the first screen stops it, and the keys around it do nothing" with scenarios {
  with_crash_file(abcd, () => {
    process = start_with_keys("crash.txt", "s\x03s")
    expect process.wait_for_exit(5s) == 130
    quit(open("crash.txt", "Trial 1 "))
  })
}
