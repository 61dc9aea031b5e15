// A Session runs the view with no terminal.
import extra/tui { Frame }
import ./reduction { Reduction }
import ./work_folder { Paths }

type Screen { app: App, session: ui.Session }

const four_lines = "one\ntwo\nBOOM\nfour\n"

fn open(text: [u8]) -> Screen {
  paths = Paths { candidate: "work/candidate.txt", smallest: "work/smallest.txt" }
  app = App.new("crash.txt", paths, Reduction.new(copy text))
  Screen { app, session: ui.Session.new((80, 24)) }
}

// Types the keys, and returns what's then drawn. Every save succeeds.
fn Screen.press(edit self, keys: Str) -> Frame {
  @session.send_keys(keys, uses_alt: false)
  @session.render((edit provider) => with ui.View = edit provider {
    @app.saving = :done
    show(edit @app)
  })
}

fn Screen.text_after(edit self, keys: Str) -> Text { @press(keys).text() }

fn Screen.cut_after(edit self, keys: Str) -> Text { ui.highlighted_text(@press(keys)) }

test "the screen shows the text, with the proposed cut highlighted" {
  var screen = open(four_lines)
  text = screen.text_after("")
  expect text.contains("3 BOOM↵") and text.contains("cutting blocks of 2 lines")
  expect text.contains("Trial 1 cuts 8 bytes from lines 1 to 2.")
  expect screen.cut_after("") == "one↵\ntwo↵"
}

test "s keeps the cut, and d and p don't" {
  var kept = open(four_lines), refused = open(four_lines)
  expect kept.text_after("s").contains("1 BOOM↵") and kept.text_after("").contains("10 of 18 bytes")
  expect refused.cut_after(each("d", "p")) == "BOOM↵\nfour↵"
  expect refused.app.text().bytes == four_lines
}

test "u takes a verdict back" {
  var screen = open(four_lines)
  expect screen.text_after("u").contains("There's no verdict to take back.")
  expect screen.text_after("su").contains(`Took back "same crash" on trial 1.`)
  expect screen.cut_after("") == "one↵\ntwo↵"
}

test "it says when it's finished, and then takes no verdicts" {
  var screen = open("ab")
  expect not screen.text_after("pp").lower_ascii().contains("finished")
  expect screen.text_after("ps").contains("Finished after 3 trials")
  expect screen.app.text().bytes == "ab"
}

test "the text scrolls to the cut" {
  var screen = open(List.filled_by(128, n => "line {n + 1}\n").join(""))
  expect screen.cut_after("p").starts_with("line 65↵\nline 66↵")
  expect screen.text_after("").contains("line 63↵")
}
