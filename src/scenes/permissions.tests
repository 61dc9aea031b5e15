// The permissions of the copies of the text.
import file_details
import io
import server/scenarios { main_host, read_file, write_file }
import ../main { with_crash_file }
import ./disk { Mode, delete_folder, edits_in, mode_of, on_disk, set_mode }
import ./tester { Key, candidate, open, original, press, quit, screen, smallest }

fn set_umask(mask: Int) {
  main_host().edit_disk(fake => { fake.default_umask = mask })
}

fn replace_by_hard_link(at: Path, to: Path) {
  on_disk(() => {
    io.remove(at)
    file_details.make_hard_link(to, at)
  })
}

test "the copies have the original's permissions, and the owner can write them" with scenarios {
  (given, umask, expected) = each(
    (0o600, 0o022, 0o600),
    (0o755, 0o022, 0o755),
    (0o640, 0o022, 0o640),
    (0o444, 0o022, 0o644),
    (0o755, 0o077, 0o700),
  )
  with_crash_file(original, () => {
    set_mode("crash.txt", given)
    set_umask(umask)
    process = open("crash.txt", "Trial 1")
    for (key, trial) in [("", 1), ("s", 2), ("p", 3), ("u", 2), ("u", 1)] {
      press(process, key, "Trial {trial} ")
      expect mode_of(candidate) == expected and mode_of(smallest) == expected
    }

    quit(process)
  })
}

test "resuming gives the original's permissions to the files that are there" with scenarios {
  with_crash_file(original, () => {
    first = open("crash.txt", "Trial 1")
    press(first, "p", "Trial 2")
    quit(first)
    set_mode("crash.txt", 0o600)

    second = open("crash.txt", "Trial 2")
    expect mode_of(candidate) == 0o600 and read_file(candidate) == "one\ntwo\n"
    expect mode_of(smallest) == 0o600 and read_file(smallest) == original
    quit(second)
  })
}

test "a hard link doesn't carry new permissions to the original" with scenarios {
  with_crash_file(original, () => {
    set_mode("crash.txt", 0o444)
    quit(open("crash.txt", "Trial 1"))
    replace_by_hard_link(smallest, "crash.txt")

    process = open("crash.txt", "Trial 1")
    expect mode_of(smallest) == 0o644 and read_file(smallest) == original
    expect mode_of("crash.txt") == 0o444
    quit(process)
  })
}

type Tampering =
  | nothing
  | chmod_copies(Mode)
  | chmod_original(Mode)
  | link_smallest
  | delete_folder
  | restart(umask: Mode)

test "whatever their permissions were, the copies get those that the original had at the start" (
  first_mode: Mode,
  steps: [(Tampering, Key); 5],
) with scenarios {
  with_crash_file(original, () => {
    // The owner has to be able to read the original, and to use a new folder.
    var mode = first_mode | 0o400, umask = 0o022
    set_mode("crash.txt", mode)
    var process = open("crash.txt", "Trial 1"), mode_at_start = mode

    for (tampering, key) in steps {
      match tampering {
        :nothing => {}
        :chmod_copies(bits) => {
          if mode_of(candidate) is not none { set_mode(candidate, bits) }
          write_file("mine.txt", "mine")
          set_mode("mine.txt", bits)
          replace_by_hard_link(smallest, "mine.txt")
          on_disk(() => io.remove("mine.txt"))
        }
        :chmod_original(bits) => {
          mode = bits | 0o400
          set_mode("crash.txt", mode)
        }
        :link_smallest => replace_by_hard_link(smallest, "crash.txt")
        :delete_folder => delete_folder("reduced")
        :restart(mask) => {
          quit(process)
          (umask, mode_at_start) = (mask & 0o077, mode)
          set_umask(umask)
          process = open("crash.txt", "crash.txt")
        }
      }

      // Protecting a line and setting it free leads to a save, even if the key does nothing. That
      // needs some text to be left.
      process.type_text("{key.typed}vkvk")
      scenarios.wait(500ms)

      // An edit that can't be read can't be kept, so it stays until it can.
      if tampering is :chmod_copies(bits) and (bits & 0o400) == 0 {
        expect screen(process).contains("Not saved") and read_file(smallest) == "mine"
        set_mode(smallest, bits | 0o400)
        scenarios.wait(2s)
      }

      if read_file(smallest) == "" { break }

      expected = (mode_at_start | 0o600) & ~umask
      if tampering is :chmod_copies(_) {
        edits = edits_in("reduced/crash.txt").size
        expect mode_of("reduced/crash.txt/edited-{edits}.txt") == expected
      }

      expect mode_of(smallest) == expected and mode_of("crash.txt") == mode
      expect mode_of(candidate)
        == if screen(process).contains("Finished") { none } else { expected }
    }

    quit(process)
  })
}
