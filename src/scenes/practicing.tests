// Practice, where a built-in parser gives the verdicts.
import server/scenarios { main_host }
import ../main { with_crash_file }
import ./tester { open, original, press, quit }

test "practice finishes by itself, and writes no file" with scenarios {
  with_crash_file(original, () => {
    process = open("--practice csv --seed 7", "csv practice, seed 7")
    scenarios.wait(60s)
    press(process, "", "Finished")
    quit(process)
    expect main_host().edit_disk(fake => fake.files.size) == 1
  })
}

test "practice with --nested finishes too, and writes no file" with scenarios {
  with_crash_file(original, () => {
    process = open("--practice json --seed 7 --nested", "cutting items")
    scenarios.wait(60s)
    press(process, "", "every unprotected item, line and character was tried.")
    quit(process)
    expect main_host().edit_disk(fake => fake.files.size) == 1
  })
}

test "the timer goes from 2s to 25ms, and = is the same as +" with scenarios {
  steps = [("", "250ms"), ("-", "500ms"), ("---", "2s"), ("=", "1s"), ("+++++", "25ms")]
  with_crash_file(original, () => {
    process = open("--practice json --seed 7", "Trial")
    for (keys, interval) in steps {
      press(process, keys, "The json parser judges a candidate every {interval}.")
    }

    quit(process)
  })
}
