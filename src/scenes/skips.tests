// Skipping a trial with x.
import server/scenarios { HostProcess, read_file }
import ../main { with_crash_file }
import ./disk { contents_of }
import ./tester { abcd, candidate, expect_trial, open, original, press, quit, screen, smallest }

const aim_at_line_2 = "g\x1b[Ba"

// Looks at the history, which has to have rows that start like these.
fn expect_history(process: HostProcess, starts: [Str]) {
  press(process, "h", "Verdict")
  rows = screen(process).lines().map(line => line.words().list().join(" "))
  expect starts.all(start => rows.any(row => row.starts_with(start)))
  press(process, "h", "v select")
}

fn expect_x_does_nothing(process: HostProcess) {
  before = (screen(process), contents_of("reduced/crash.txt"))
  process.type_text("x")
  scenarios.wait(1s)
  expect (screen(process), contents_of("reduced/crash.txt")) == before
}

test "a skip keeps the text and takes up a trial, and does nothing once it's finished"
    with scenarios {
  with_crash_file(abcd, () => {
    process = open("crash.txt", "Trial 1 ")
    expect read_file(candidate) == "c\nd\n"
    expect_trial(process, "x", 2, "a\nb\n")
    expect read_file(smallest) == abcd
    expect_history(process, ["1 » skipped"])
    press(process, "spppppp", "Finished after 8 trials")
    expect read_file(smallest) == "a\nb\n"
    expect_x_does_nothing(process)
    quit(process)
  })
}

test "skips that are typed at once outlast a kill, and are taken back one by one" with scenarios {
  with_crash_file(abcd, () => {
    first = open("crash.txt", "Trial 1 ")
    expect_trial(first, "xx", 3, "b\nc\nd\n")
    first.signal(:kill)
    expect first.wait_for_exit(5s) is not none

    second = open("crash.txt", "Trial 3 ")
    expect read_file(candidate) == "b\nc\nd\n"
    expect_history(second, ["1 » skipped", "2 » skipped"])
    expect_trial(second, "u", 2, "a\nb\n")
    expect_trial(second, "u", 1, "c\nd\n")
    quit(second)
  })
}

test "an aimed cut that's skipped is passed over when its turn comes" with scenarios {
  with_crash_file(abcd, () => {
    process = open("crash.txt", "Trial 1 ")
    expect_trial(process, "{aim_at_line_2}x", 2, "c\nd\n")
    expect_trial(process, "p", 3, "a\nb\n")
    expect_trial(process, "p", 4, "b\nc\nd\n")
    expect_trial(process, "p", 5, "a\nb\nd\n")
    quit(process)
  })
}

test "a skipped candidate is passed over by another cut too, but can be aimed at" with scenarios {
  with_crash_file("a\na\nb\nc\n", () => {
    process = open("crash.txt", "Trial 1 ")
    expect_trial(process, "pp", 3, "a\nb\nc\n")
    expect_trial(process, "x", 4, "a\na\nc\n")
    expect_trial(process, aim_at_line_2, 4, "a\nb\nc\n")
    press(process, "s", "Trial 5 ")
    expect read_file(smallest) == "a\nb\nc\n"
    expect_history(process, ["3 » skipped", "4 ● same crash"])
    quit(process)
  })
}

test "a skip works with --nested, and doesn't warn of a missing file" with scenarios {
  with_crash_file("[1,2,3]", () => {
    process = open("crash.txt --nested", "Trial 1 ")
    scenarios.remove_file(candidate)
    expect_trial(process, "x", 2, "[]")
    expect not screen(process).contains("was changed")
    press(process, "xs", "Trial 4 ")
    expect read_file(smallest) == "[3]"
    quit(process)
  })
}

test "work with only skipped cuts left resumes at the same one, and isn't finished" with scenarios {
  with_crash_file("ab", () => {
    first = open("crash.txt", "Trial 1 ")
    expect_trial(first, "pxxx", 5, "a")
    quit(first)

    second = open("crash.txt", "retrying skipped cuts")
    expect_trial(second, "", 5, "a")
    expect_trial(second, "p", 6, "b")
    press(second, "gvk", "Finished after 5 trials")
    quit(second)
  })
}

test "x does nothing in practice" with scenarios {
  (option, trials) = each(("", 153), (" --nested", 100))
  with_crash_file(original, () => {
    process = open("--practice json --seed 7{option}", "Trial")
    press(process, "nnh", "Verdict")
    expect_x_does_nothing(process)
    process.type_text(" x")
    scenarios.wait(60s)
    press(process, "", "Finished after {trials} trials")
    quit(process)
  })
}
