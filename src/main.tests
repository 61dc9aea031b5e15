// These tests run the real main on a simulated machine, where waiting takes no time.
import server/scenarios { read_file, run_command, write_file }
import ./scenes/tester { candidate, expect_refusal, finish, has_boom, open, original, press, quit }
import ./scenes/tester { smallest }

// Runs the scene on a machine where crash.txt has this text, which must come out of it unchanged.
pub fn with_crash_file(text: Str, scene: fn()) {
  scenarios.run(main, autostart: false, () => {
    write_file("crash.txt", text)
    scene()
    expect read_file("crash.txt") == text
  })
}

test "the file is shown until q is pressed" with scenarios {
  with_crash_file(original, () => quit(open("crash.txt", "BOOM")))
}

test "Ctrl-C isn't a success" with scenarios {
  with_crash_file(original, () => {
    process = open("crash.txt", "BOOM")
    process.type_text("\x03")
    expect process.wait_for_exit(5s) == 130
  })
}

test "it says so if the file or the terminal is missing" with scenarios {
  with_crash_file(original, () => {
    expect_refusal("other.txt", "can't read")
    no_terminal = run_command("crash.txt")
    expect no_terminal.exit_code == 1 and no_terminal.stderr.contains("can't use the terminal")
  })
}

test "a tester who tries each candidate file ends with just the crash" with scenarios {
  with_crash_file(original, () => {
    process = open("crash.txt", "Try {candidate}")
    expect read_file(candidate) == "BOOM\nfour\n" and read_file(smallest) == original
    _ = finish(process, has_boom)
    press(process, "", "The result is {smallest}")
    quit(process)
    expect read_file(smallest) == "BOOM"
  })
}

test "a command line has to choose a file or practice" with scenarios {
  arguments = each(
    "",
    "crash.txt --practice csv",
    "crash.txt --seed 1",
    "--practice csv --work w",
    "--practice x",
  )
  with_crash_file(original, () => expect run_command(arguments, has_terminal: true).exit_code == 2)
}
