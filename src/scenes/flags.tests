// A verdict on a candidate whose file was changed is taken, with a warning and a flag.
import file_details
import io
import server/scenarios { HostProcess, read_file, read_file_bytes, set_disk_fault, write_file }
import ../history { Verdict }
import ../main { with_crash_file }
import ../reduction { Reduction }
import ../session
import ./disk { Mishap, Mode, befall, copy_work_folder, on_disk, set_mode }
import ./tester {
  abcd, candidate, closing_message, expect_trial, key_for, open, original, press, quit, screen,
}
import ./tester { smallest }

const one_flagged = "1 verdict is flagged"

fn warning(trial: Int) -> Text {
  "Trial {trial}'s file was changed. If you ran it after that, press u and try again."
}

// Returns the numbers of the trials that the history shows as flagged.
fn flagged_trials(process: HostProcess) -> List<Int> {
  press(process, "h", "Verdict")
  rows = screen(process).lines().filter(row => row.contains("file changed")).map(row => Text(row))
  press(process, "h", "v select")
  rows.filter_map(row => (try row.words().first()).to_int())
}

type Damage =
  | nothing
  | rewritten(List<u8>)
  | written_again
  | lengthened
  | chmod(Mode)
  | deleted
  | folder_deleted
  | made_a_link
  | made_a_folder
  | made_a_pipe

// Returns whether the tester would then no longer find these bytes in the file that had them.
fn Damage.changes(self, bytes: [u8]) -> Bool {
  match self {
    :nothing | :written_again => false
    :rewritten(other) => other != bytes
    :chmod(mode) => (mode & 0o400) == 0
    :lengthened | :deleted | :folder_deleted | :made_a_link | :made_a_folder | :made_a_pipe => true
  }
}

// Does something to work/candidate.txt, which has these bytes.
fn damage_candidate(damage: Damage, bytes: [u8]) {
  on_disk(() => {
    if damage is not :nothing | :chmod(_) { io.remove("work/candidate.txt") }
    match damage {
      :nothing | :deleted => {}
      :folder_deleted => io.remove_tree("work")
      :rewritten(other) => io.save("work/candidate.txt", other)
      :written_again => io.save("work/candidate.txt", bytes)
      :lengthened => io.save("work/candidate.txt", concat([bytes, "\n"]))
      :chmod(mode) => file_details.chmod("work/candidate.txt", mode)
      :made_a_link => file_details.make_symlink("../crash.txt", "work/candidate.txt")
      :made_a_folder => io.make_folders("work/candidate.txt")
      :made_a_pipe => file_details.make_pipe("work/candidate.txt", 0o644)
    }
  })
}

// Returns whether work/candidate.txt is a plain file that can be read, and has these bytes.
fn candidate_has(bytes: [u8]) -> Bool {
  on_disk(() => {
    (file_details.open_regular_file("work/candidate.txt").read_all() == bytes) catch _ { false }
  })
}

// Returns the candidate that's waiting, according to work/session.json.
fn saved_candidate() -> List<u8>? {
  session.decode(try read_file_bytes("work/session.json"), copy original.bytes, ".txt").candidate()
}

test "a verdict is taken after the program under test has changed its input" with scenarios {
  is_deleted = each(false, true)
  with_crash_file(original, () => {
    process = open("crash.txt", "Trial 1")
    if is_deleted { scenarios.remove_file(candidate) } else { write_file(candidate, "reformatted") }
    press(process, "s", "Trial 2")
    expect read_file(smallest) == "BOOM\nfour\n" and read_file(candidate) == ""
    quit(process)
  })
}

test "a verdict on a candidate that was changed is taken, with a warning" with scenarios {
  with_crash_file(original, () => {
    process = open("crash.txt", "Trial 1")
    write_file(candidate, "other\n")
    press(process, "s", "Trial 2 ")
    expect screen(process).contains(warning(1)) and read_file(smallest) == "BOOM\nfour\n"

    press(process, "u", "Trial 1 ")
    expect read_file(candidate) == "BOOM\nfour\n"
    write_file(candidate, "BOOM\nfour\n")
    press(process, "s", "Trial 2 ")
    expect not screen(process).contains("was changed")

    scenarios.remove_file(candidate)
    press(process, "p", warning(2))
    quit(process)

    resumed = open("crash.txt", "Trial 3 ")
    expect not screen(resumed).contains("was changed")
    quit(resumed)
  })
}

test "the warning shows on the finished screen" with scenarios {
  with_crash_file(original, () => {
    write_file("x.txt", "x")
    process = open("x.txt --work work", "Trial 1")
    write_file("work/candidate.txt", "y")
    press(process, "p", "Finished")
    expect screen(process).contains(warning(1)) and read_file("work/smallest.txt") == "x"
    quit(process)
  })
}

test "the warning is seen beside a failed save, on any page, and outlasts it" with scenarios {
  page = each("", "h", "?")
  with_crash_file(original, () => {
    process = open("crash.txt", "Trial 1")
    write_file(candidate, "other\n")
    set_disk_fault(:full)
    press(process, "{page}s", "Not saved")
    expect screen(process).contains(warning(1))

    set_disk_fault(:ok)
    press(process, "", "Try {candidate}")
    expect screen(process).contains(warning(1))
    quit(process)
  })
}

test "a verdict on a changed candidate stays flagged until it's taken back" with scenarios {
  with_crash_file(abcd, () => {
    first = open("crash.txt", "Trial 1 ")
    write_file(candidate, "other\n")
    press(first, "sp", "Trial 3 ")
    shown = screen(first)
    expect shown.contains(one_flagged) and flagged_trials(first) == [1]
    quit(first)
    expect closing_message(first).contains(one_flagged)

    second = open("crash.txt", "Trial 3 ")
    expect screen(second) == shown and flagged_trials(second) == [1]
    press(second, "uus", "Trial 2 ")
    expect not screen(second).contains("flagged") and flagged_trials(second).is_empty()
    quit(second)
    expect not closing_message(second).contains("flagged")
  })
}

test "a change that a save has put right is flagged, unless the candidate is a new one"
    with scenarios {
  (keys, is_flagged) = each(("Gks", true), ("Gas", false))
  with_crash_file(abcd, () => {
    process = open("crash.txt", "Trial 1 ")
    write_file(candidate, "other\n")
    press(process, keys, "Trial 2 ")
    expect screen(process).contains(warning(1)) == is_flagged
    expect screen(process).contains(one_flagged) == is_flagged
    quit(process)
  })
}

test "a change that a save put right is forgotten with its verdict, but not with a skip"
    with scenarios {
  // With just "a", the candidate that's skipped goes on waiting.
  (text, keys, flagged) = each((abcd, "Gksus", List<Int>()), ("a", "xs", List.filled(1, 2)))
  with_crash_file(text, () => {
    process = open("crash.txt", "Trial 1 ")
    write_file(candidate, "other\n")
    process.type_text(keys)
    scenarios.wait(2s)
    expect flagged_trials(process) == flagged
    quit(process)
  })
}

test "a changed candidate is a new one if another has waited in between" with scenarios {
  (away, back) = each(("ga", "gv\x1b[B\x1b[Fa"), ("x", "u"))
  with_crash_file(abcd, () => {
    process = open("crash.txt", "Trial 1 ")
    write_file(candidate, "other\n")
    expect_trial(process, "Gk{away}{back}", 1, "c\nd\n")
    press(process, "s", "Trial 2 ")
    expect not screen(process).contains("flagged") and not screen(process).contains("was changed")
    quit(process)
  })
}

test "a candidate that the reducer itself failed to write isn't flagged" with scenarios {
  (keys, trial) = each(("p", 3), ("Gk", 2))
  with_crash_file(abcd, () => {
    process = open("crash.txt", "Trial 1 ")
    set_mode(candidate, 0o400)
    set_disk_fault(:error_after(each(0..12)), optional: true)
    process.type_text(keys)
    scenarios.wait(1500ms)
    set_disk_fault(:ok)
    press(process, "", "Try {candidate}")
    press(process, "p", "Trial {trial} ")
    expect not screen(process).contains("flagged")
    quit(process)
  })
}

test "every verdict is taken, with a warning just if the file is wrong, and a skip with none" (
  steps: [(Mishap, Damage, Verdict); 4],
) with scenarios {
  with_crash_file(original, () => {
    process = open("crash.txt --work work", "Trial 1")
    var model = Reduction.new(copy original.bytes)

    for at, (mishap, damage, verdict) in steps {
      asked = model.candidate() else break
      copy_work_folder("work", "backup")
      befall(mishap)
      if read_file("work/candidate.txt") is not none { damage_candidate(damage, asked) }
      is_changed = not candidate_has(asked)

      process.type_text(key_for(verdict).typed)
      scenarios.wait(500ms)
      model.judge(verdict)
      is_warned = is_changed and verdict is not :skipped
      expect screen(process).contains(warning(at + 1)) == is_warned
      expect screen(process).contains("was changed") == is_warned
      expect read_file_bytes("work/candidate.txt") == model.candidate()
      expect read_file_bytes("work/smallest.txt") == model.history.text.bytes
    }

    quit(process)
  })
}

type Action = judge(Verdict) | undo | protect | aim_at_first | aim_at_last | resume

test "just the verdicts whose candidate changed while it waited are flagged, while they stand" (
  steps: [(Damage, Action); 8],
) with scenarios {
  set_time_limit(120s)
  with_crash_file(original, () => {
    var process = open("crash.txt --work work", "Trial 1"), flags = List<Bool>()
    var asked = copy "BOOM\nfour\n".bytes, was_changed = false

    for (damage, action) in steps {
      if screen(process).contains("Finished") { break }

      // A key that's refused leads to no save, so the last step's damage may still be there.
      if candidate_has(asked) {
        damage_candidate(damage, asked)
        if damage.changes(asked) { was_changed = true }
      }

      match action {
        :judge(verdict) => {
          process.type_text(key_for(verdict).typed)
          flags.push(was_changed and verdict is not :skipped)
        }
        :undo => {
          process.type_text("u")
          _ = flags.pop()
        }
        :protect => process.type_text("Gk")
        :aim_at_first => process.type_text("ga")
        :aim_at_last => process.type_text("Ga")
        :resume => {
          quit(process)
          (process, was_changed) = (open("crash.txt --work work", "Trial"), false)
        }
      }

      // The g that's typed ahead would clear a notice before it was drawn.
      process.type_text("g")
      scenarios.wait(500ms)

      if saved_candidate() is some(next) and next != asked { (asked, was_changed) = (next, false) }

      expected = List.filled_by(flags.size, at => at + 1).filter(trial => flags[trial - 1])
      expect flagged_trials(process) == expected
      counted = "{expected.size.with_noun("verdict is", "verdicts are")} flagged"
      expect screen(process).contains(counted) == (expected.size > 0)
    }

    quit(process)
    expect closing_message(process).contains("flagged") == flags.has(true)
  })
}
