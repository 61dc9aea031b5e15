// These tests run the real main on a simulated machine, where waiting takes no time.
import file_details
import server/scenarios { HostProcess, main_host, read_file, read_file_bytes, run_command }
import server/scenarios { set_disk_fault, write_file }
import ./history { Verdict }
import ./session
import ./scenes/disk { Mishap, Mode, befall, contents_of, copy_work_folder, edits_in, mode_of }
import ./scenes/disk { on_disk, set_mode }
import ./scenes/tester { Key, abcd, candidate, closing_message, expect_refusal, expect_trial }
import ./scenes/tester { finish, has_boom, key_for, open, original, press, quit, screen, smallest }

// Runs the scene on a machine where crash.txt has this text, which must come out of it unchanged.
pub fn with_crash_file(text: Str, scene: fn()) {
  scenarios.run(main, autostart: false, () => {
    write_file("crash.txt", text)
    scene()
    expect read_file("crash.txt") == text
  })
}

test "the file is shown until q is pressed" with scenarios {
  with_crash_file(original, () => quit(open("crash.txt", "BOOM")))
}

test "Ctrl-C isn't a success" with scenarios {
  with_crash_file(original, () => {
    process = open("crash.txt", "BOOM")
    process.type_text("\x03")
    expect process.wait_for_exit(5s) == 130
  })
}

test "it says so if the file or the terminal is missing" with scenarios {
  with_crash_file(original, () => {
    expect_refusal("other.txt", "can't read")
    no_terminal = run_command("crash.txt")
    expect no_terminal.exit_code == 1 and no_terminal.stderr.contains("can't use the terminal")
  })
}

test "a tester who tries each candidate file ends with just the crash" with scenarios {
  with_crash_file(original, () => {
    process = open("crash.txt", "Try {candidate}")
    expect read_file(candidate) == "BOOM\nfour\n" and read_file(smallest) == original
    _ = finish(process, has_boom)
    press(process, "", "The result is {smallest}")
    quit(process)
    expect read_file(smallest) == "BOOM"
  })
}

test "practice finishes by itself, and writes no file" with scenarios {
  with_crash_file(original, () => {
    process = open("--practice csv --seed 7", "csv practice, seed 7")
    scenarios.wait(60s)
    press(process, "", "Finished")
    quit(process)
    expect main_host().edit_disk(fake => fake.files.size) == 1
  })
}

test "a command line has to choose a file or practice" with scenarios {
  arguments = each(
    "",
    "crash.txt --practice csv",
    "crash.txt --seed 1",
    "--practice csv --work w",
    "--practice x",
  )
  with_crash_file(original, () => expect run_command(arguments, has_terminal: true).exit_code == 2)
}

test "a verdict is taken after the program under test has changed its input" with scenarios {
  is_deleted = each(false, true)
  with_crash_file(original, () => {
    process = open("crash.txt", "Trial 1")
    if is_deleted { scenarios.remove_file(candidate) } else { write_file(candidate, "reformatted") }
    press(process, "s", "Trial 2")
    expect read_file(smallest) == "BOOM\nfour\n" and read_file(candidate) == ""
    quit(process)
  })
}

fn warning(trial: Int) -> Text {
  "Trial {trial}'s file was changed. If you ran it after that, press u and try again."
}

test "a verdict on a candidate that was changed is taken, with a warning" with scenarios {
  with_crash_file(original, () => {
    process = open("crash.txt", "Trial 1")
    write_file(candidate, "other\n")
    press(process, "s", "Trial 2 ")
    expect screen(process).contains(warning(1)) and read_file(smallest) == "BOOM\nfour\n"

    press(process, "u", "Trial 1 ")
    expect read_file(candidate) == "BOOM\nfour\n"
    write_file(candidate, "BOOM\nfour\n")
    press(process, "s", "Trial 2 ")
    expect not screen(process).contains("was changed")

    scenarios.remove_file(candidate)
    press(process, "p", warning(2))
    quit(process)

    resumed = open("crash.txt", "Trial 3 ")
    expect not screen(resumed).contains("was changed")
    quit(resumed)
  })
}

test "the warning shows on the finished screen" with scenarios {
  with_crash_file(original, () => {
    write_file("x.txt", "x")
    process = open("x.txt --work work", "Trial 1")
    write_file("work/candidate.txt", "y")
    press(process, "p", "Finished")
    expect screen(process).contains(warning(1)) and read_file("work/smallest.txt") == "x"
    quit(process)
  })
}

test "the warning is seen beside a failed save, on any page, and outlasts it" with scenarios {
  page = each("", "h", "?")
  with_crash_file(original, () => {
    process = open("crash.txt", "Trial 1")
    write_file(candidate, "other\n")
    set_disk_fault(:full)
    press(process, "{page}s", "Not saved")
    expect screen(process).contains(warning(1))

    set_disk_fault(:ok)
    press(process, "", "Try {candidate}")
    expect screen(process).contains(warning(1))
    quit(process)
  })
}

type Damage =
  | nothing
  | rewritten(List<u8>)
  | written_again
  | lengthened
  | chmod(Mode)
  | deleted
  | folder_deleted
  | made_a_link
  | made_a_folder
  | made_a_pipe

// Returns whether the tester would then no longer find these bytes in the file that had them.
fn Damage.changes(self, bytes: [u8]) -> Bool {
  match self {
    :nothing | :written_again => false
    :rewritten(other) => other != bytes
    :chmod(mode) => (mode & 0o400) == 0
    :lengthened | :deleted | :folder_deleted | :made_a_link | :made_a_folder | :made_a_pipe => true
  }
}

// Returns whether work/candidate.txt is a plain file that can be read, and has these bytes.
fn candidate_has(bytes: [u8]) -> Bool {
  on_disk(() => {
    (file_details.open_regular_file("work/candidate.txt").read_all() == bytes) catch _ { false }
  })
}

// Does something to work/candidate.txt, which has these bytes.
fn damage_candidate(damage: Damage, bytes: [u8]) {
  on_disk(() => {
    if damage is not :nothing | :chmod(_) { io.remove("work/candidate.txt") }
    match damage {
      :nothing | :deleted => {}
      :folder_deleted => io.remove_tree("work")
      :rewritten(other) => io.save("work/candidate.txt", other)
      :written_again => io.save("work/candidate.txt", bytes)
      :lengthened => io.save("work/candidate.txt", concat([bytes, "\n"]))
      :chmod(mode) => file_details.chmod("work/candidate.txt", mode)
      :made_a_link => file_details.make_symlink("../crash.txt", "work/candidate.txt")
      :made_a_folder => io.make_folders("work/candidate.txt")
      :made_a_pipe => file_details.make_pipe("work/candidate.txt", 0o644)
    }
  })
}

test "every verdict is taken, with a warning just if the file is wrong, and a skip with none" (
  steps: [(Mishap, Damage, Verdict); 4],
) with scenarios {
  with_crash_file(original, () => {
    process = open("crash.txt --work work", "Trial 1")
    var model = Reduction.new(copy original.bytes)

    for at, (mishap, damage, verdict) in steps {
      asked = model.candidate() else break
      copy_work_folder("work", "backup")
      befall(mishap)
      if read_file("work/candidate.txt") is not none { damage_candidate(damage, asked) }
      is_changed = not candidate_has(asked)

      process.type_text(key_for(verdict).typed)
      scenarios.wait(500ms)
      model.judge(verdict)
      is_warned = is_changed and verdict is not :skipped
      expect screen(process).contains(warning(at + 1)) == is_warned
      expect screen(process).contains("was changed") == is_warned
      expect read_file_bytes("work/candidate.txt") == model.candidate()
      expect read_file_bytes("work/smallest.txt") == model.history.text.bytes
    }

    quit(process)
  })
}

// Answers `p` for as long as the heading says "cutting items", and returns those candidates. It
// does something else as well at each trial, which must bring the same trial back.
fn pass_items(command: Str, detour: Detour) -> List<Text> {
  var process = open(command, "Trial 1 "), asked = List<Text>()
  while screen(process).contains("cutting items") and read_file(candidate) is some(text) {
    asked.push(text)
    match detour {
      :nothing => {}
      :undo => press(process, "pu", "Took back")
      :resume => {
        quit(process)
        process = open(command, "Trial {asked.size} ")
      }
    }

    expect read_file(candidate) == text and screen(process).contains("cutting items")
    press(process, "p", "Trial {asked.size + 1} ")
  }

  quit(process)
  asked
}

type Detour = nothing | undo | resume

test "--nested cuts items first, and an undo or a resume brings back the same trial"
    with scenarios {
  detour = each(Detour.all)
  with_crash_file("[1,2,3]", () => {
    expect pass_items("crash.txt --nested", detour) == ["", "[]", "[3]", "[1,2]", "[2,3]", "[1,3]"]
  })
}

fn is_short_list(text: Str) -> Bool { text == "[a,b]" or text == "[a]" }

test "finished work goes on when it's resumed with --nested" with scenarios {
  with_crash_file("x[a,b]", () => {
    first = open("crash.txt", "Trial 1 ")
    earlier = finish(first, is_short_list)
    press(first, "", "every unprotected line and character was tried.")
    quit(first)
    expect read_file(smallest) == "[a,b]"

    second = open("crash.txt --nested", "cutting items")
    asked = finish(second, is_short_list, earlier)
    press(second, "", "every unprotected item, line and character was tried.")
    quit(second)
    expect read_file(smallest) == "[a]"
    quit(open("crash.txt --nested", "Finished after {asked.size} trials"))
  })
}

test "older work keeps its waiting trial and its protection, with --nested and then without"
    with scenarios {
  with_crash_file(original, () => {
    write_file("w/session.json", session.sample)
    first = open("crash.txt --work w --nested", "Trial 5 ")
    expect read_file("w/candidate.txt") == "e\ntwo\nBOOM\n"
    press(first, "p", "Trial 6 ")
    quit(first)

    waiting = read_file("w/candidate.txt")
    second = open("crash.txt --work w", "Trial 6 ")
    expect read_file("w/candidate.txt") == waiting and not screen(second).contains("items")
    press(second, "s".repeat(20), "Finished")
    expect read_file("w/smallest.txt") == "two\n"
    quit(second)
  })
}

test "practice with --nested finishes too, and writes no file" with scenarios {
  with_crash_file(original, () => {
    process = open("--practice json --seed 7 --nested", "cutting items")
    scenarios.wait(60s)
    press(process, "", "every unprotected item, line and character was tried.")
    quit(process)
    expect main_host().edit_disk(fake => fake.files.size) == 1
  })
}

// Looks at the history, which has to have rows that start like these.
fn expect_history(process: HostProcess, starts: [Str]) {
  press(process, "h", "Verdict")
  rows = screen(process).lines().map(line => line.words().list().join(" "))
  expect starts.all(start => rows.any(row => row.starts_with(start)))
  press(process, "h", "v select")
}

fn expect_x_does_nothing(process: HostProcess) {
  before = (screen(process), contents_of("reduced/crash.txt"))
  process.type_text("x")
  scenarios.wait(1s)
  expect (screen(process), contents_of("reduced/crash.txt")) == before
}

test "a skip keeps the text and takes up a trial, and does nothing once it's finished"
    with scenarios {
  with_crash_file(abcd, () => {
    process = open("crash.txt", "Trial 1 ")
    expect read_file(candidate) == "c\nd\n"
    expect_trial(process, "x", 2, "a\nb\n")
    expect read_file(smallest) == abcd
    expect_history(process, ["1 » skipped"])
    press(process, "spppppp", "Finished after 8 trials")
    expect read_file(smallest) == "a\nb\n"
    expect_x_does_nothing(process)
    quit(process)
  })
}

test "skips that are typed at once outlast a kill, and are taken back one by one" with scenarios {
  with_crash_file(abcd, () => {
    first = open("crash.txt", "Trial 1 ")
    expect_trial(first, "xx", 3, "b\nc\nd\n")
    first.signal(:kill)
    expect first.wait_for_exit(5s) is not none

    second = open("crash.txt", "Trial 3 ")
    expect read_file(candidate) == "b\nc\nd\n"
    expect_history(second, ["1 » skipped", "2 » skipped"])
    expect_trial(second, "u", 2, "a\nb\n")
    expect_trial(second, "u", 1, "c\nd\n")
    quit(second)
  })
}

const aim_at_line_2 = "g\x1b[Ba"

test "an aimed cut that's skipped is passed over when its turn comes" with scenarios {
  with_crash_file(abcd, () => {
    process = open("crash.txt", "Trial 1 ")
    expect_trial(process, "{aim_at_line_2}x", 2, "c\nd\n")
    expect_trial(process, "p", 3, "a\nb\n")
    expect_trial(process, "p", 4, "b\nc\nd\n")
    expect_trial(process, "p", 5, "a\nb\nd\n")
    quit(process)
  })
}

test "a skipped candidate is passed over by another cut too, but can be aimed at" with scenarios {
  with_crash_file("a\na\nb\nc\n", () => {
    process = open("crash.txt", "Trial 1 ")
    expect_trial(process, "pp", 3, "a\nb\nc\n")
    expect_trial(process, "x", 4, "a\na\nc\n")
    expect_trial(process, aim_at_line_2, 4, "a\nb\nc\n")
    press(process, "s", "Trial 5 ")
    expect read_file(smallest) == "a\nb\nc\n"
    expect_history(process, ["3 » skipped", "4 ● same crash"])
    quit(process)
  })
}

test "a skip works with --nested, and doesn't warn of a missing file" with scenarios {
  with_crash_file("[1,2,3]", () => {
    process = open("crash.txt --nested", "Trial 1 ")
    scenarios.remove_file(candidate)
    expect_trial(process, "x", 2, "[]")
    expect not screen(process).contains("was changed")
    press(process, "xs", "Trial 4 ")
    expect read_file(smallest) == "[3]"
    quit(process)
  })
}

test "x does nothing in practice" with scenarios {
  (option, trials) = each(("", 153), (" --nested", 100))
  with_crash_file(original, () => {
    process = open("--practice json --seed 7{option}", "Trial")
    press(process, "nnh", "Verdict")
    expect_x_does_nothing(process)
    process.type_text(" x")
    scenarios.wait(60s)
    press(process, "", "Finished after {trials} trials")
    quit(process)
  })
}

test "work with only skipped cuts left resumes at the same one, and isn't finished" with scenarios {
  with_crash_file("ab", () => {
    first = open("crash.txt", "Trial 1 ")
    expect_trial(first, "pxxx", 5, "a")
    quit(first)

    second = open("crash.txt", "retrying skipped cuts")
    expect_trial(second, "", 5, "a")
    expect_trial(second, "p", 6, "b")
    press(second, "gvk", "Finished after 5 trials")
    quit(second)
  })
}

fn edited(number: Int) -> Text { "reduced/crash.txt/edited-{number}.txt" }

test "an edit to the result is kept beside it, at a quit and at a resume" with scenarios {
  with_crash_file(abcd, () => {
    set_mode("crash.txt", 0o600)
    first = open("crash.txt", "Trial 1 ")
    press(first, "sppppppp", "Finished")
    expect read_file(edited(1)) is none
    write_file(smallest, "mine\n")
    quit(first)
    expect read_file(edited(1)) == "mine\n" and read_file(smallest) == "c\nd\n"
    expect closing_message(first).contains(smallest) and closing_message(first).contains(edited(1))

    write_file(smallest, "again\n")
    second = open("crash.txt", "edited-2.txt")
    expect read_file(edited(1)) == "mine\n" and read_file(edited(2)) == "again\n"
    expect mode_of("reduced/crash.txt/edited-1.txt") == 0o600
    expect mode_of("reduced/crash.txt/edited-2.txt") == 0o600
    scenarios.remove_file(smallest)
    quit(second)
    expect read_file(edited(3)) is none and closing_message(second).contains(edited(2))
  })
}

type Edit = written(List<u8>) | lengthened | emptied | made_the_original | deleted | nothing
type Occasion = key(Key) | quit | kill | folder_replaced

test "whenever the smallest file is edited, just that edit is kept, named and not taken up" (
  steps: [(Edit, Occasion, Bool); 5],
) with scenarios {
  with_crash_file(original, () => {
    var process = open("crash.txt --work work", "Trial 1")
    var model = Reduction.new(copy original.bytes)

    for (change, occasion, frees_a_name) in steps {
      if model.question is none { break }
      if frees_a_name { scenarios.remove_file("work/edited-1.txt") }
      if occasion is :folder_replaced { befall(:replaced_by_copy) }

      text = copy model.history.text.bytes
      mine: List<u8> = match change {
        :written(bytes) => bytes
        :lengthened => concat([text, "mine"])
        :emptied => []
        :made_the_original => copy original.bytes
        :deleted | :nothing => text
      }

      write_file("work/smallest.txt", mine)
      if change is :deleted { scenarios.remove_file("work/smallest.txt") }

      var expected = edits_in("work")
      match occasion {
        :key(key) => if key.verdict is some(verdict) { model.judge(verdict) }
        :folder_replaced => model.judge(:pass)
        :quit | :kill => {}
      }

      // The g that's typed ahead would clear a notice before it was drawn.
      match occasion {
        :key(:undo) => process.type_text("pug")
        :key(key) => process.type_text("{key.typed}g")
        :folder_replaced => process.type_text("pg")
        :quit | :kill => {
          if occasion is :quit { process.type_text("q") } else { process.signal(:kill) }
          expect process.wait_for_exit(5s) is not none
        }
      }

      if occasion is :kill { process = open("crash.txt --work work", "Trial") }
      scenarios.wait(2s)
      if mine != text and mine != model.history.text.bytes {
        names = List.filled_by(steps.size, at => "edited-{at + 1}.txt")
        name = names.first_where(free => not expected.has(free)) else panic("a step takes one name")
        expected[name] = mine
        told = if occasion is :quit { closing_message(process) } else { screen(process) }
        expect told.contains(name)
      }

      if occasion is :quit { process = open("crash.txt --work work", "Trial") }
      expect edits_in("work") == expected
      expect read_file_bytes("work/smallest.txt") == model.history.text.bytes
      expect read_file_bytes("work/candidate.txt") == model.candidate()
    }

    quit(process)
  })
}

test "whichever write fails, an edit stays until it has a copy, and outlasts a power cut"
    with scenarios {
  (writes, is_power_cut) = (each(0..32), each(false, true))
  with_crash_file(original, () => {
    var process = open("crash.txt", "Trial 1")
    on_disk(() => io.save("reduced/crash.txt/smallest.txt", "mine"))
    set_disk_fault(:error_after(writes), optional: true)
    process.type_text("s")
    scenarios.wait(3s)
    if is_power_cut { main_host().power_loss() }
    expect read_file(smallest) == "mine" or read_file(edited(1)) == "mine"

    set_disk_fault(:ok)
    if is_power_cut { process = open("crash.txt", "Trial") }
    press(process, "", "Try {candidate}")
    expect read_file(edited(1)) == "mine" and read_file(smallest) != "mine"
    quit(process)
  })
}

test "an edit that's kept is named even if the run then fails" with scenarios {
  with_crash_file(original, () => {
    quit(open("crash.txt", "Trial 1 "))
    write_file(smallest, "mine\n")
    result = run_command("crash.txt")
    expect result.stderr.contains("can't use the terminal") and result.stdout.contains(edited(1))
  })
}

const one_flagged = "1 verdict is flagged"

// Returns the numbers of the trials that the history shows as flagged.
fn flagged_trials(process: HostProcess) -> List<Int> {
  press(process, "h", "Verdict")
  rows = screen(process).lines().filter(row => row.contains("file changed")).map(row => Text(row))
  press(process, "h", "v select")
  rows.filter_map(row => (try row.words().first()).to_int())
}

test "a verdict on a changed candidate stays flagged until it's taken back" with scenarios {
  with_crash_file(abcd, () => {
    first = open("crash.txt", "Trial 1 ")
    write_file(candidate, "other\n")
    press(first, "sp", "Trial 3 ")
    shown = screen(first)
    expect shown.contains(one_flagged) and flagged_trials(first) == [1]
    quit(first)
    expect closing_message(first).contains(one_flagged)

    second = open("crash.txt", "Trial 3 ")
    expect screen(second) == shown and flagged_trials(second) == [1]
    press(second, "uus", "Trial 2 ")
    expect not screen(second).contains("flagged") and flagged_trials(second).is_empty()
    quit(second)
    expect not closing_message(second).contains("flagged")
  })
}

test "a change that a save has put right is flagged, unless the candidate is a new one"
    with scenarios {
  (keys, is_flagged) = each(("Gks", true), ("Gas", false))
  with_crash_file(abcd, () => {
    process = open("crash.txt", "Trial 1 ")
    write_file(candidate, "other\n")
    press(process, keys, "Trial 2 ")
    expect screen(process).contains(warning(1)) == is_flagged
    expect screen(process).contains(one_flagged) == is_flagged
    quit(process)
  })
}

// Returns the candidate that's waiting, according to work/session.json.
fn saved_candidate() -> List<u8>? {
  session.decode(try read_file_bytes("work/session.json"), copy original.bytes, ".txt").candidate()
}

type Action = judge(Verdict) | undo | protect | aim_at_first | aim_at_last | resume

test "just the verdicts whose candidate changed while it waited are flagged, while they stand" (
  steps: [(Damage, Action); 8],
) with scenarios {
  set_time_limit(120s)
  with_crash_file(original, () => {
    var process = open("crash.txt --work work", "Trial 1"), flags = List<Bool>()
    var asked = copy "BOOM\nfour\n".bytes, was_changed = false

    for (damage, action) in steps {
      if screen(process).contains("Finished") { break }

      // A key that's refused leads to no save, so the last step's damage may still be there.
      if candidate_has(asked) {
        damage_candidate(damage, asked)
        if damage.changes(asked) { was_changed = true }
      }

      match action {
        :judge(verdict) => {
          process.type_text(key_for(verdict).typed)
          flags.push(was_changed and verdict is not :skipped)
        }
        :undo => {
          process.type_text("u")
          _ = flags.pop()
        }
        :protect => process.type_text("Gk")
        :aim_at_first => process.type_text("ga")
        :aim_at_last => process.type_text("Ga")
        :resume => {
          quit(process)
          (process, was_changed) = (open("crash.txt --work work", "Trial"), false)
        }
      }

      // The g that's typed ahead would clear a notice before it was drawn.
      process.type_text("g")
      scenarios.wait(500ms)

      if saved_candidate() is some(next) and next != asked { (asked, was_changed) = (next, false) }

      expected = List.filled_by(flags.size, at => at + 1).filter(trial => flags[trial - 1])
      expect flagged_trials(process) == expected
      counted = "{expected.size.with_noun("verdict is", "verdicts are")} flagged"
      expect screen(process).contains(counted) == (expected.size > 0)
    }

    quit(process)
    expect closing_message(process).contains("flagged") == flags.has(true)
  })
}

test "a candidate that the reducer itself failed to write isn't flagged" with scenarios {
  (keys, trial) = each(("p", 3), ("Gk", 2))
  with_crash_file(abcd, () => {
    process = open("crash.txt", "Trial 1 ")
    set_mode(candidate, 0o400)
    set_disk_fault(:error_after(each(0..12)), optional: true)
    process.type_text(keys)
    scenarios.wait(1500ms)
    set_disk_fault(:ok)
    press(process, "", "Try {candidate}")
    press(process, "p", "Trial {trial} ")
    expect not screen(process).contains("flagged")
    quit(process)
  })
}

test "a change that a save put right is forgotten with its verdict, but not with a skip"
    with scenarios {
  // With just "a", the candidate that's skipped goes on waiting.
  (text, keys, flagged) = each((abcd, "Gksus", List<Int>()), ("a", "xs", List.filled(1, 2)))
  with_crash_file(text, () => {
    process = open("crash.txt", "Trial 1 ")
    write_file(candidate, "other\n")
    process.type_text(keys)
    scenarios.wait(2s)
    expect flagged_trials(process) == flagged
    quit(process)
  })
}
