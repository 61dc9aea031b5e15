// An edit of the smallest file is kept beside it.
import io
import server/scenarios { main_host, read_file, read_file_bytes, run_command, set_disk_fault }
import server/scenarios { write_file }
import ../main { with_crash_file }
import ../reduction { Reduction }
import ./disk { befall, edits_in, mode_of, on_disk, set_mode }
import ./tester { Key, abcd, candidate, closing_message, open, original, press, quit, screen }
import ./tester { smallest }

fn edited(number: Int) -> Text { "reduced/crash.txt/edited-{number}.txt" }

test "an edit to the result is kept beside it, at a quit and at a resume" with scenarios {
  with_crash_file(abcd, () => {
    set_mode("crash.txt", 0o600)
    first = open("crash.txt", "Trial 1 ")
    press(first, "sppppppp", "Finished")
    expect read_file(edited(1)) is none
    write_file(smallest, "mine\n")
    quit(first)
    expect read_file(edited(1)) == "mine\n" and read_file(smallest) == "c\nd\n"
    expect closing_message(first).contains(smallest) and closing_message(first).contains(edited(1))

    write_file(smallest, "again\n")
    second = open("crash.txt", "edited-2.txt")
    expect read_file(edited(1)) == "mine\n" and read_file(edited(2)) == "again\n"
    expect mode_of("reduced/crash.txt/edited-1.txt") == 0o600
    expect mode_of("reduced/crash.txt/edited-2.txt") == 0o600
    scenarios.remove_file(smallest)
    quit(second)
    expect read_file(edited(3)) is none and closing_message(second).contains(edited(2))
  })
}

test "the screen counts flags and kept edits, and the closing message names each edit"
    with scenarios {
  with_crash_file(abcd, () => {
    process = open("crash.txt", "Trial 1 ")
    for (mine, next_trial) in [("one\n", 2), ("two\n", 3)] {
      write_file(candidate, mine)
      write_file(smallest, mine)
      press(process, "p", "Trial {next_trial} ")
    }

    press(process, "", "2 verdicts are flagged. 2 edits are kept, the last as edited-2.txt.")
    process.type_text("\x03")
    expect process.wait_for_exit(5s) == 130
    lines = [
      "8 bytes left in reduced/crash.txt/smallest.txt",
      "2 verdicts are flagged for a changed candidate. The history shows which.",
      "Your edit is kept as reduced/crash.txt/edited-1.txt",
      "Your edit is kept as reduced/crash.txt/edited-2.txt",
    ]
    expect closing_message(process).ends_with(lines.join("\r\n") + "\r\n")
  })
}

test "an edit that's kept is named even if the run then fails" with scenarios {
  with_crash_file(original, () => {
    quit(open("crash.txt", "Trial 1 "))
    write_file(smallest, "mine\n")
    result = run_command("crash.txt")
    expect result.stderr.contains("can't use the terminal") and result.stdout.contains(edited(1))
  })
}

test "whichever write fails, an edit stays until it has a copy, and outlasts a power cut"
    with scenarios {
  (writes, is_power_cut) = (each(0..32), each(false, true))
  with_crash_file(original, () => {
    var process = open("crash.txt", "Trial 1")
    on_disk(() => io.save("reduced/crash.txt/smallest.txt", "mine"))
    set_disk_fault(:error_after(writes), optional: true)
    process.type_text("s")
    scenarios.wait(3s)
    if is_power_cut { main_host().power_loss() }
    expect read_file(smallest) == "mine" or read_file(edited(1)) == "mine"

    set_disk_fault(:ok)
    if is_power_cut { process = open("crash.txt", "Trial") }
    press(process, "", "Try {candidate}")
    expect read_file(edited(1)) == "mine" and read_file(smallest) != "mine"
    quit(process)
  })
}

type Edit = written(List<u8>) | lengthened | emptied | made_the_original | deleted | nothing
type Occasion = key(Key) | quit | kill | folder_replaced

test "whenever the smallest file is edited, just that edit is kept, named and not taken up" (
  steps: [(Edit, Occasion, Bool); 5],
) with scenarios {
  with_crash_file(original, () => {
    var process = open("crash.txt --work work", "Trial 1")
    var model = Reduction.new(copy original.bytes)

    for (change, occasion, frees_a_name) in steps {
      if model.question is none { break }
      if frees_a_name { scenarios.remove_file("work/edited-1.txt") }
      if occasion is :folder_replaced { befall(:replaced_by_copy) }

      text = copy model.history.text.bytes
      mine: List<u8> = match change {
        :written(bytes) => bytes
        :lengthened => concat([text, "mine"])
        :emptied => []
        :made_the_original => copy original.bytes
        :deleted | :nothing => text
      }

      write_file("work/smallest.txt", mine)
      if change is :deleted { scenarios.remove_file("work/smallest.txt") }

      var expected = edits_in("work")
      match occasion {
        :key(key) => if key.verdict is some(verdict) { model.judge(verdict) }
        :folder_replaced => model.judge(:pass)
        :quit | :kill => {}
      }

      // The g that's typed ahead would clear a notice before it was drawn.
      match occasion {
        :key(:undo) => process.type_text("pug")
        :key(key) => process.type_text("{key.typed}g")
        :folder_replaced => process.type_text("pg")
        :quit | :kill => {
          if occasion is :quit { process.type_text("q") } else { process.signal(:kill) }
          expect process.wait_for_exit(5s) is not none
        }
      }

      if occasion is :kill { process = open("crash.txt --work work", "Trial") }
      scenarios.wait(2s)
      if mine != text and mine != model.history.text.bytes {
        names = List.filled_by(steps.size, at => "edited-{at + 1}.txt")
        name = names.first_where(free => not expected.has(free)) else panic("a step takes one name")
        expected[name] = mine
        told = if occasion is :quit { closing_message(process) } else { screen(process) }
        expect told.contains(name)
      }

      if occasion is :quit { process = open("crash.txt --work work", "Trial") }
      expect edits_in("work") == expected
      expect read_file_bytes("work/smallest.txt") == model.history.text.bytes
      expect read_file_bytes("work/candidate.txt") == model.candidate()
    }

    quit(process)
  })
}
