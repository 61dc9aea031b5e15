// Plays the tester at the terminal, for the tests in this folder and in main.tests. They run the
// real main on a simulated machine, where waiting takes no time.
import extra/tui
import server/scenarios { HostProcess, becomes_true, read_file, run_command, start_command }
import ../history { Verdict }

pub const original = "one\ntwo\nBOOM\nfour\n"
pub const abcd = "a\nb\nc\nd\n"

pub const candidate = "reduced/crash.txt/candidate.txt"
pub const smallest = "reduced/crash.txt/smallest.txt"

// The keys that add a trial or take one back.
pub table Key       | typed: Str | verdict: Verdict? {
  same_crash        | "s"        | :same_crash
  different_failure | "d"        | :different_failure
  pass              | "p"        | :pass
  skip              | "x"        | :skipped
  undo              | "u"        | none
}

pub fn key_for(verdict: Verdict) -> Key {
  Key.all.first_where(key => key.verdict == verdict) else panic("every verdict has a key")
}

pub fn screen(process: HostProcess) -> Text {
  var pane = tui.Pane.new(80, 24, 0)
  _ = pane.push(process.terminal_output().bytes)
  pane.frame(0).text()
}

// Returns what was printed once the full screen had been left.
pub fn closing_message(process: HostProcess) -> Text {
  process.terminal_output().cut_text("\x1b[?1049l").1 else panic("it's still on the screen")
}

// Types the keys, and waits for the screen to show the text.
pub fn press(process: HostProcess, keys: Str, expected: Str) {
  process.type_text(keys)
  expect becomes_true(5s, () => screen(process).contains(expected))
}

// Starts the program, and waits for the screen to show the text.
pub fn open(arguments: Str, expected: Str) -> HostProcess {
  process = start_command(arguments, has_terminal: true)
  press(process, "", expected)
  process
}

pub fn quit(process: HostProcess) {
  process.type_text("q")
  expect process.wait_for_exit(5s) == 0
}

// Types the keys, which have to lead to this trial and this candidate.
pub fn expect_trial(process: HostProcess, keys: Str, trial: Int, expected: Str) {
  process.type_text(keys)
  scenarios.wait(500ms)
  expect screen(process).contains("Trial {trial} cuts") and read_file(candidate) == expected
}

pub fn expect_refusal(arguments: Str, reason: Str) {
  result = run_command(arguments, has_terminal: true)
  expect result.exit_code == 1 and result.stderr.contains(reason)
}

// Judges each candidate file to the end, and returns them all, after those of the `earlier` trials.
// None may come twice.
pub fn finish(process: HostProcess, crashes: fn(Str) -> Bool, earlier: [Text] = []) -> List<Text> {
  var asked = copy earlier
  while read_file(candidate) is some(text) {
    expect not asked.has(text)
    asked.push(text)
    process.type_text(if crashes(text) { "s" } else { "p" })
    expect becomes_true(5s, () => {
      screen(process).contains("Trial {asked.size + 1} ") or screen(process).contains("Finished")
    })
  }

  asked
}

pub fn has_boom(text: Str) -> Bool { text.contains("BOOM") }
