// Starting and resuming with --nested.
import server/scenarios { read_file, write_file }
import ../main { with_crash_file }
import ../session
import ./tester { candidate, finish, open, original, press, quit, screen, smallest }

type Detour = nothing | undo | resume

// Answers `p` for as long as the heading says "cutting items", and returns those candidates. It
// does something else as well at each trial, which must bring the same trial back.
fn pass_items(command: Str, detour: Detour) -> List<Text> {
  var process = open(command, "Trial 1 "), asked = List<Text>()
  while screen(process).contains("cutting items") and read_file(candidate) is some(text) {
    asked.push(text)
    match detour {
      :nothing => {}
      :undo => press(process, "pu", "Took back")
      :resume => {
        quit(process)
        process = open(command, "Trial {asked.size} ")
      }
    }

    expect read_file(candidate) == text and screen(process).contains("cutting items")
    press(process, "p", "Trial {asked.size + 1} ")
  }

  quit(process)
  asked
}

fn is_short_list(text: Str) -> Bool { text == "[a,b]" or text == "[a]" }

test "--nested cuts items first, and an undo or a resume brings back the same trial"
    with scenarios {
  detour = each(Detour.all)
  with_crash_file("[1,2,3]", () => {
    expect pass_items("crash.txt --nested", detour) == ["", "[]", "[3]", "[1,2]", "[2,3]", "[1,3]"]
  })
}

test "the heading says when items are rechecked" with scenarios {
  with_crash_file("x[a,b]", () => {
    process = open("crash.txt --nested", "Trial 1 ")
    for next_trial in 2..=13 {
      press(process, if read_file(candidate) == "[a,b]" { "s" } else { "p" }, "Trial {next_trial} ")
    }

    expect read_file(candidate) == "[a]" and screen(process).contains("rechecking items")
    quit(process)
  })
}

test "finished work goes on when it's resumed with --nested" with scenarios {
  with_crash_file("x[a,b]", () => {
    first = open("crash.txt", "Trial 1 ")
    earlier = finish(first, is_short_list)
    press(first, "", "every unprotected line and character was tried.")
    quit(first)
    expect read_file(smallest) == "[a,b]"

    second = open("crash.txt --nested", "cutting items")
    asked = finish(second, is_short_list, earlier)
    press(second, "", "every unprotected item, line and character was tried.")
    quit(second)
    expect read_file(smallest) == "[a]"
    quit(open("crash.txt --nested", "Finished after {asked.size} trials"))
  })
}

test "older work keeps its waiting trial and its protection, with --nested and then without"
    with scenarios {
  with_crash_file(original, () => {
    write_file("w/session.json", session.sample)
    first = open("crash.txt --work w --nested", "Trial 5 ")
    expect read_file("w/candidate.txt") == "e\ntwo\nBOOM\n"
    press(first, "p", "Trial 6 ")
    quit(first)

    waiting = read_file("w/candidate.txt")
    second = open("crash.txt --work w", "Trial 6 ")
    expect read_file("w/candidate.txt") == waiting and not screen(second).contains("items")
    press(second, "s".repeat(20), "Finished")
    expect read_file("w/smallest.txt") == "two\n"
    quit(second)
  })
}
