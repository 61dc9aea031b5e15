// These tests run the real main on a simulated machine, where waiting takes no time.
import extra/tui
import server/scenarios { HostProcess, becomes_true, run_command, start_command, write_file }

const original = "one\ntwo\nBOOM\nfour\n"

fn screen(process: HostProcess) -> Text {
  var pane = tui.Pane.new(80, 24, 0)
  _ = pane.push(process.terminal_output().bytes)
  pane.frame(0).text()
}

// Types the keys, and waits for the screen to show the text.
fn press(process: HostProcess, keys: Str, expected: Str) {
  process.type_text(keys)
  expect becomes_true(5s, () => screen(process).contains(expected))
}

// Starts the program, and waits for the screen to show the text.
fn open(arguments: Str, expected: Str) -> HostProcess {
  process = start_command(arguments, has_terminal: true)
  press(process, "", expected)
  process
}

fn quit(process: HostProcess) {
  process.type_text("q")
  expect process.wait_for_exit(5s) == 0
}

// Runs the scene on a machine that has crash.txt.
fn with_crash_file(scene: fn()) {
  scenarios.run(main, autostart: false, () => {
    write_file("crash.txt", original)
    scene()
  })
}

test "the file is shown until q is pressed" with scenarios {
  with_crash_file(() => quit(open("crash.txt", "BOOM")))
}

test "Ctrl-C isn't a success" with scenarios {
  with_crash_file(() => {
    process = open("crash.txt", "BOOM")
    process.type_text("\x03")
    expect process.wait_for_exit(5s) == 130
  })
}

test "it says so if the file or the terminal is missing" with scenarios {
  with_crash_file(() => {
    no_file = run_command("other.txt", has_terminal: true)
    expect no_file.exit_code == 1 and no_file.stderr.contains("can't read")
    no_terminal = run_command("crash.txt")
    expect no_terminal.exit_code == 1 and no_terminal.stderr.contains("can't use the terminal")
  })
}
