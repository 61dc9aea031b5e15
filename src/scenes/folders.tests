// Work folders that are refused, and those that are moved, deleted or replaced during a run.
import server/scenarios { read_file, read_file_bytes, write_file }
import ../main { with_crash_file }
import ../reduction { Reduction }
import ../session
import ./disk { Mishap, befall, contents_of, copy_work_folder, delete_folder, move_folder }
import ./tester { Key, candidate, expect_refusal, open, original, press, quit, screen, smallest }

test "an original in the work folder is refused" with scenarios {
  with_crash_file(original, () => {
    write_file("candidate.txt", original)
    expect_refusal("candidate.txt --work .", "has the original in it")
    expect read_file("candidate.txt") == original
  })
}

test "two reducers can't share a work folder" with scenarios {
  with_crash_file(original, () => {
    first = open("crash.txt", "Trial 1")
    expect_refusal("crash.txt", "in use by another reducer")
    press(first, "s", "Trial 2")
    quit(first)
  })
}

test "a folder that can't be resumed is left as it is" with scenarios {
  with_crash_file(original, () => {
    quit(open("crash.txt --work work", "Trial 1"))
    write_file("other.txt", "something else")
    expect_refusal("other.txt --work work", "has a session for another file")

    write_file("work/session.json", "\{")
    expect_refusal("crash.txt --work work", "has a damaged session")
    expect read_file("work/session.json") == "\{" and read_file("work/smallest.txt") == original

    write_file("mine/candidate.txt", "my notes")
    expect_refusal("crash.txt --work mine", "from no session")
    expect read_file("mine/candidate.txt") == "my notes"
  })
}

test "the named candidate is this trial's after its folder is replaced by a copy" with scenarios {
  with_crash_file(original, () => {
    process = open("crash.txt", "Trial 1")
    move_folder("reduced", "moved")
    copy_work_folder("moved/crash.txt", "reduced/crash.txt")
    press(process, "p", "Trial 2")
    expect screen(process).contains("Try {candidate}") and read_file(candidate) == "one\ntwo\n"
    quit(process)
  })
}

test "no verdict is lost when the work folder is deleted during a run" with scenarios {
  with_crash_file(original, () => {
    first = open("crash.txt", "Trial 1")
    press(first, "s", "Trial 2")
    delete_folder("reduced")
    press(first, "p", "Trial 3")
    quit(first)
    quit(open("crash.txt", "Trial 3"))
  })
}

test "a work folder that's been made again isn't taken from another reducer" with scenarios {
  with_crash_file(original, () => {
    first = open("crash.txt", "Trial 1")
    delete_folder("reduced")
    second = open("crash.txt", "Trial 1")
    press(first, "s", "Not saved")
    press(second, "p", "Trial 2")
    quit(second)
    scenarios.wait(3s)
    expect screen(first).contains("another session")
    expect read_file(candidate) == "one\ntwo\n" and read_file(smallest) == original
    first.type_text("q")
    expect first.wait_for_exit(5s) == 1
  })
}

test "whatever befalls the folder, the named files are this trial's or nothing is written" (
  steps: [(Mishap, Key); 5],
) with scenarios {
  with_crash_file(original, () => {
    process = open("crash.txt --work work", "Trial 1")
    var model = Reduction.new(copy original.bytes)
    copy_work_folder("work", "backup")

    for (mishap, key) in steps {
      if key is :undo and model.history.trials.is_empty() { continue }
      if key is not :undo and model.question is none { continue }

      saved = contents_of("work")
      befall(mishap)
      found = contents_of("work")
      is_changed = read_file_bytes("work/candidate.txt") != model.candidate()
      if key.verdict is some(verdict) {
        model.judge(verdict, is_flagged: is_changed and verdict is not :skipped)
      } else {
        _ = model.take_back()
      }

      process.type_text(key.typed)
      scenarios.wait(500ms)

      // Another session is left as it is, and this one waits until it has gone.
      if mishap is :replaced_by_backup and found != saved {
        process.type_text("s")
        scenarios.wait(3s)
        expect screen(process).contains("Not saved") and contents_of("work") == found
        delete_folder("work")
      }

      press(process, "", if model.question is none { "is work/smallest" } else { "Try work/" })
      expect read_file_bytes("work/candidate.txt") == model.candidate()
      expect read_file_bytes("work/smallest.txt") == model.history.text.bytes
      expect read_file("work/session.json") == session.encode(model, ".txt")
    }

    quit(process)
  })
}
