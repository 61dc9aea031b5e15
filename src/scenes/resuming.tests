// Resuming work, also if an older build saved it or the original has another name.
import server/scenarios { main_host, read_file, read_file_bytes, run_command, write_file }
import ../main { with_crash_file }
import ../session
import ./disk { files_in }
import ./tester { candidate, expect_refusal, finish, has_boom, open, original, press, quit }
import ./tester { smallest }

test "a session resumes after a quit, a signal or a power cut" with scenarios {
  ending = each("quit", "signal", "power cut")
  with_crash_file(original, () => {
    first = open("crash.txt", "Trial 1")
    press(first, "sp", "Trial 3")
    asked = read_file(candidate)
    match ending {
      "quit" => quit(first)
      "signal" => first.signal(:term)
      else => main_host().power_loss()
    }

    expect first.wait_for_exit(5s) is not none
    second = open("crash.txt", "Trial 3")
    expect read_file(candidate) == asked
    press(second, "uu", "Trial 1")
    _ = finish(second, has_boom)
    expect read_file(smallest) == "BOOM"
    quit(second)
  })
}

test "a session that the built program wrote is resumed, and its files are made again"
    with scenarios {
  with_crash_file(original, () => {
    write_file("work/session.json", session.sample)
    result = run_command("crash.txt --work work")
    expect result.stderr.contains("can't use the terminal")
    newer = session.sample
      .replace(`"answers"`, `"extension":".txt","is_nested":false,"answers"`)
      .replace(`"is_recheck":false`, `"is_recheck":false,"is_retry":false`)
      .replace(`","sweep"`, `","is_flagged":false,"sweep"`)
    expect read_file_bytes("work/session.json") == newer
    expect read_file("work/smallest.txt") == "one\ntwo\nBOOM\n"
    expect read_file("work/candidate.txt") == "e\ntwo\nBOOM\n"
  })
}

// Runs a copy of the original under this name, which the folder w has to refuse.
fn expect_other_extension(name: Str, reason: Str) {
  write_file(name, original)
  before = files_in("w")
  expect_refusal("{name} --work w", reason)
  expect files_in("w") == before
}

test "the same contents under another extension are refused" with scenarios {
  with_crash_file(original, () => {
    first = open("crash.txt --work w", "Trial 1")
    press(first, "p", "Trial 2")
    quit(first)
    write_file("w/smallest.json", "mine")
    for name in ["c.json", "c.TXT", "c"] { expect_other_extension(name, ".txt") }

    write_file("d.txt", original)
    quit(open("d.txt --work w", "Trial 2"))
  })
}

test "older work resumes under any extension, and is then for that one" with scenarios {
  (resumed_as, reason) = each(("c.txt", ".txt"), ("c.csv", ".csv"), ("c", "no extension"))
  with_crash_file(original, () => {
    write_file("w/session.json", session.older_sample)
    write_file("w/candidate.txt", "one\ntwo\n")
    write_file("w/smallest.txt", original)
    write_file(resumed_as, original)
    quit(open("{resumed_as} --work w", "Trial 2"))
    expect_other_extension("c.json", reason)
  })
}

const names_and_extensions: [(Str, Str)] = [
  ("c.txt", ".txt"),
  ("d.json.txt", ".txt"),
  ("c.TXT", ".TXT"),
  ("c.tx", ".tx"),
  ("c.txt.json", ".json"),
  ("c.é", ".é"),
  ("c.", "."),
  ("c", ""),
  (".txt", ""),
  ("in.txt/c", ""),
]

test "of any two names, the second resumes the work just if it has the same extension"
    with scenarios {
  (first, extension) = names_and_extensions[each(0..names_and_extensions.size)]
  with_crash_file(original, () => {
    write_file(first, original)
    process = open("{first} --work w", "Trial 1")
    press(process, "p", "Trial 2")
    quit(process)

    before = files_in("w")
    for (second, other) in names_and_extensions {
      if other == extension {
        write_file(second, original)
        quit(open("{second} --work w", "Trial 2"))
      } else {
        expect_other_extension(second, if extension == "" { "no extension" } else { extension })
      }

      expect files_in("w") == before
    }
  })
}
