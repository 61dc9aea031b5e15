// Each trial is saved before its verdict is taken, even when the disk fails.
import server/scenarios { main_host, read_file, set_disk_fault, write_file }
import ../main { with_crash_file }
import ./tester { candidate, open, original, press, quit, screen, smallest }

test "an undo puts the files back too" with scenarios {
  with_crash_file(original, () => {
    process = open("crash.txt --work here", "Try here/candidate.txt")
    press(process, "s", "Trial 2")
    expect read_file("here/smallest.txt") == "BOOM\nfour\n"
    press(process, "u", "Trial 1")
    expect read_file("here/smallest.txt") == original
    expect read_file("here/candidate.txt") == "BOOM\nfour\n"
    quit(process)
  })
}

test "protecting and aiming rewrite the candidate, and outlast a kill" with scenarios {
  with_crash_file(original, () => {
    first = open("--work here crash.txt", "Trial 1")
    press(first, "k", "The candidate has changed")
    expect read_file("here/candidate.txt") == "one\nfour\n"
    press(first, "Ga", "Aimed")
    expect read_file("here/candidate.txt") == "one\ntwo\nBOOM\n"
    first.signal(:kill)
    expect first.wait_for_exit(5s) is not none

    second = open("--work here crash.txt", "from line 4")
    press(second, "ss", "Finished")
    expect read_file("here/smallest.txt") == "one\n" and read_file("here/candidate.txt") is none
    quit(second)
  })
}

test "files that the program under test has changed are put right" with scenarios {
  with_crash_file(original, () => {
    process = open("crash.txt", "Trial 1")
    write_file(candidate, "reformatted")
    scenarios.remove_file(smallest)
    quit(process)
    expect read_file(candidate) == "BOOM\nfour\n" and read_file(smallest) == original
  })
}

test "keys that arrive at once have each candidate written in turn" with scenarios {
  with_crash_file(original, () => {
    process = open("crash.txt", "Trial 1")
    press(process, "ppppp", "Trial 6")

    // Only the fourth candidate has the first of these, and only the fifth has the second.
    expect scenarios.count_writes_containing("one\nBOOM") == 1
    expect scenarios.count_writes_containing("two\nfour") == 1
    quit(process)
  })
}

test "no verdict is taken while the candidate can't be written" with scenarios {
  with_crash_file(original, () => {
    process = open("crash.txt", "Trial 1")
    set_disk_fault(:full)
    press(process, "s", "Not saved")
    expect read_file(candidate) is none
    press(process, "s", "no candidate file to judge")

    set_disk_fault(:ok)
    press(process, "", "Try {candidate}")
    expect screen(process).contains("Trial 2") and read_file(candidate) == ""
    quit(process)
  })
}

test "no verdict or skip is taken behind a key whose candidate couldn't be written" with scenarios {
  (first_keys, trial) =
    each(("s", 3), ("d", 3), ("p", 3), ("x", 3), ("u", 1), ("Gk", 2), ("gva", 2))
  verdicts = each("s", "d", "p", "x", "spd")
  with_crash_file(original, () => {
    process = open("crash.txt", "Trial 1")
    press(process, "p", "Trial 2")
    set_disk_fault(:full)
    press(process, "{first_keys}{verdicts}", "no candidate file to judge")
    expect read_file(candidate) is none

    set_disk_fault(:ok)
    press(process, "", "Try {candidate}")
    expect screen(process).contains("Trial {trial} ")
    quit(process)
  })
}

test "quitting with a verdict that couldn't be saved isn't a success" with scenarios {
  with_crash_file(original, () => {
    process = open("crash.txt", "Trial 1")
    set_disk_fault(:full)
    press(process, "s", "Not saved")
    process.type_text("q")
    expect process.wait_for_exit(5s) == 1
    set_disk_fault(:ok)
    quit(open("crash.txt", "Trial 1"))
  })
}

test "whichever write fails, a kill or a power cut leaves no candidate but the session's"
    with scenarios {
  (key, writes, is_power_cut) = (each("s", "x"), each(0..24), each(false, true))
  with_crash_file(original, () => {
    first = open("crash.txt", "Trial 1")
    set_disk_fault(:error_after(writes), optional: true)
    first.type_text(key)
    scenarios.wait(500ms)
    was_shown_as_saved = screen(first).contains("Try {candidate}")
    if is_power_cut { main_host().power_loss() } else { first.signal(:kill) }
    expect first.wait_for_exit(5s) is not none
    left = read_file(candidate)

    set_disk_fault(:ok)
    second = open("crash.txt", "Try {candidate}")
    expect left is none or left == read_file(candidate)
    expect screen(second).contains("Trial 2") or not was_shown_as_saved
    quit(second)
  })
}
