// These tests run the real main on a simulated machine, where waiting takes no time.
import server/scenarios { HostProcess, main_host, read_file, run_command, write_file }
import ./session
import ./scenes/disk { contents_of }
import ./scenes/tester { abcd, candidate, expect_refusal, expect_trial, finish, has_boom, open }
import ./scenes/tester { original, press, quit, screen, smallest }

// Runs the scene on a machine where crash.txt has this text, which must come out of it unchanged.
pub fn with_crash_file(text: Str, scene: fn()) {
  scenarios.run(main, autostart: false, () => {
    write_file("crash.txt", text)
    scene()
    expect read_file("crash.txt") == text
  })
}

test "the file is shown until q is pressed" with scenarios {
  with_crash_file(original, () => quit(open("crash.txt", "BOOM")))
}

test "Ctrl-C isn't a success" with scenarios {
  with_crash_file(original, () => {
    process = open("crash.txt", "BOOM")
    process.type_text("\x03")
    expect process.wait_for_exit(5s) == 130
  })
}

test "it says so if the file or the terminal is missing" with scenarios {
  with_crash_file(original, () => {
    expect_refusal("other.txt", "can't read")
    no_terminal = run_command("crash.txt")
    expect no_terminal.exit_code == 1 and no_terminal.stderr.contains("can't use the terminal")
  })
}

test "a tester who tries each candidate file ends with just the crash" with scenarios {
  with_crash_file(original, () => {
    process = open("crash.txt", "Try {candidate}")
    expect read_file(candidate) == "BOOM\nfour\n" and read_file(smallest) == original
    _ = finish(process, has_boom)
    press(process, "", "The result is {smallest}")
    quit(process)
    expect read_file(smallest) == "BOOM"
  })
}

test "practice finishes by itself, and writes no file" with scenarios {
  with_crash_file(original, () => {
    process = open("--practice csv --seed 7", "csv practice, seed 7")
    scenarios.wait(60s)
    press(process, "", "Finished")
    quit(process)
    expect main_host().edit_disk(fake => fake.files.size) == 1
  })
}

test "a command line has to choose a file or practice" with scenarios {
  arguments = each(
    "",
    "crash.txt --practice csv",
    "crash.txt --seed 1",
    "--practice csv --work w",
    "--practice x",
  )
  with_crash_file(original, () => expect run_command(arguments, has_terminal: true).exit_code == 2)
}

// Answers `p` for as long as the heading says "cutting items", and returns those candidates. It
// does something else as well at each trial, which must bring the same trial back.
fn pass_items(command: Str, detour: Detour) -> List<Text> {
  var process = open(command, "Trial 1 "), asked = List<Text>()
  while screen(process).contains("cutting items") and read_file(candidate) is some(text) {
    asked.push(text)
    match detour {
      :nothing => {}
      :undo => press(process, "pu", "Took back")
      :resume => {
        quit(process)
        process = open(command, "Trial {asked.size} ")
      }
    }

    expect read_file(candidate) == text and screen(process).contains("cutting items")
    press(process, "p", "Trial {asked.size + 1} ")
  }

  quit(process)
  asked
}

type Detour = nothing | undo | resume

test "--nested cuts items first, and an undo or a resume brings back the same trial"
    with scenarios {
  detour = each(Detour.all)
  with_crash_file("[1,2,3]", () => {
    expect pass_items("crash.txt --nested", detour) == ["", "[]", "[3]", "[1,2]", "[2,3]", "[1,3]"]
  })
}

fn is_short_list(text: Str) -> Bool { text == "[a,b]" or text == "[a]" }

test "finished work goes on when it's resumed with --nested" with scenarios {
  with_crash_file("x[a,b]", () => {
    first = open("crash.txt", "Trial 1 ")
    earlier = finish(first, is_short_list)
    press(first, "", "every unprotected line and character was tried.")
    quit(first)
    expect read_file(smallest) == "[a,b]"

    second = open("crash.txt --nested", "cutting items")
    asked = finish(second, is_short_list, earlier)
    press(second, "", "every unprotected item, line and character was tried.")
    quit(second)
    expect read_file(smallest) == "[a]"
    quit(open("crash.txt --nested", "Finished after {asked.size} trials"))
  })
}

test "older work keeps its waiting trial and its protection, with --nested and then without"
    with scenarios {
  with_crash_file(original, () => {
    write_file("w/session.json", session.sample)
    first = open("crash.txt --work w --nested", "Trial 5 ")
    expect read_file("w/candidate.txt") == "e\ntwo\nBOOM\n"
    press(first, "p", "Trial 6 ")
    quit(first)

    waiting = read_file("w/candidate.txt")
    second = open("crash.txt --work w", "Trial 6 ")
    expect read_file("w/candidate.txt") == waiting and not screen(second).contains("items")
    press(second, "s".repeat(20), "Finished")
    expect read_file("w/smallest.txt") == "two\n"
    quit(second)
  })
}

test "practice with --nested finishes too, and writes no file" with scenarios {
  with_crash_file(original, () => {
    process = open("--practice json --seed 7 --nested", "cutting items")
    scenarios.wait(60s)
    press(process, "", "every unprotected item, line and character was tried.")
    quit(process)
    expect main_host().edit_disk(fake => fake.files.size) == 1
  })
}

// Looks at the history, which has to have rows that start like these.
fn expect_history(process: HostProcess, starts: [Str]) {
  press(process, "h", "Verdict")
  rows = screen(process).lines().map(line => line.words().list().join(" "))
  expect starts.all(start => rows.any(row => row.starts_with(start)))
  press(process, "h", "v select")
}

fn expect_x_does_nothing(process: HostProcess) {
  before = (screen(process), contents_of("reduced/crash.txt"))
  process.type_text("x")
  scenarios.wait(1s)
  expect (screen(process), contents_of("reduced/crash.txt")) == before
}

test "a skip keeps the text and takes up a trial, and does nothing once it's finished"
    with scenarios {
  with_crash_file(abcd, () => {
    process = open("crash.txt", "Trial 1 ")
    expect read_file(candidate) == "c\nd\n"
    expect_trial(process, "x", 2, "a\nb\n")
    expect read_file(smallest) == abcd
    expect_history(process, ["1 » skipped"])
    press(process, "spppppp", "Finished after 8 trials")
    expect read_file(smallest) == "a\nb\n"
    expect_x_does_nothing(process)
    quit(process)
  })
}

test "skips that are typed at once outlast a kill, and are taken back one by one" with scenarios {
  with_crash_file(abcd, () => {
    first = open("crash.txt", "Trial 1 ")
    expect_trial(first, "xx", 3, "b\nc\nd\n")
    first.signal(:kill)
    expect first.wait_for_exit(5s) is not none

    second = open("crash.txt", "Trial 3 ")
    expect read_file(candidate) == "b\nc\nd\n"
    expect_history(second, ["1 » skipped", "2 » skipped"])
    expect_trial(second, "u", 2, "a\nb\n")
    expect_trial(second, "u", 1, "c\nd\n")
    quit(second)
  })
}

const aim_at_line_2 = "g\x1b[Ba"

test "an aimed cut that's skipped is passed over when its turn comes" with scenarios {
  with_crash_file(abcd, () => {
    process = open("crash.txt", "Trial 1 ")
    expect_trial(process, "{aim_at_line_2}x", 2, "c\nd\n")
    expect_trial(process, "p", 3, "a\nb\n")
    expect_trial(process, "p", 4, "b\nc\nd\n")
    expect_trial(process, "p", 5, "a\nb\nd\n")
    quit(process)
  })
}

test "a skipped candidate is passed over by another cut too, but can be aimed at" with scenarios {
  with_crash_file("a\na\nb\nc\n", () => {
    process = open("crash.txt", "Trial 1 ")
    expect_trial(process, "pp", 3, "a\nb\nc\n")
    expect_trial(process, "x", 4, "a\na\nc\n")
    expect_trial(process, aim_at_line_2, 4, "a\nb\nc\n")
    press(process, "s", "Trial 5 ")
    expect read_file(smallest) == "a\nb\nc\n"
    expect_history(process, ["3 » skipped", "4 ● same crash"])
    quit(process)
  })
}

test "a skip works with --nested, and doesn't warn of a missing file" with scenarios {
  with_crash_file("[1,2,3]", () => {
    process = open("crash.txt --nested", "Trial 1 ")
    scenarios.remove_file(candidate)
    expect_trial(process, "x", 2, "[]")
    expect not screen(process).contains("was changed")
    press(process, "xs", "Trial 4 ")
    expect read_file(smallest) == "[3]"
    quit(process)
  })
}

test "x does nothing in practice" with scenarios {
  (option, trials) = each(("", 153), (" --nested", 100))
  with_crash_file(original, () => {
    process = open("--practice json --seed 7{option}", "Trial")
    press(process, "nnh", "Verdict")
    expect_x_does_nothing(process)
    process.type_text(" x")
    scenarios.wait(60s)
    press(process, "", "Finished after {trials} trials")
    quit(process)
  })
}

test "work with only skipped cuts left resumes at the same one, and isn't finished" with scenarios {
  with_crash_file("ab", () => {
    first = open("crash.txt", "Trial 1 ")
    expect_trial(first, "pxxx", 5, "a")
    quit(first)

    second = open("crash.txt", "retrying skipped cuts")
    expect_trial(second, "", 5, "a")
    expect_trial(second, "p", 6, "b")
    press(second, "gvk", "Finished after 5 trials")
    quit(second)
  })
}
