// File names that can't be sent to a terminal as they are.
import system
import server/scenarios { HostProcess, set_disk_fault, write_file }
import ../main { with_crash_file }
import ./tester { closing_message, open, original, press, quit, screen }

// Returns the screen without its white space, since a path may be wrapped.
fn unwrapped(process: HostProcess) -> Text { screen(process).words().list().join("") }

test "a direction mark is spelled out, and a backslash isn't" with scenarios {
  (name, spelled) = ("a\u{202e}b\\c.txt", `a\xe2\x80\xaeb\c.txt`)
  with_crash_file(original, () => {
    write_file(name, "a\nb\n")
    process = open("'{name}'", "Trial 1 ")
    expect screen(process).starts_with(spelled)
    quit(process)
    expect closing_message(process).ends_with("4 bytes left in reduced/{spelled}/smallest.txt\r\n")
  })
}

test "a byte that can't be printed is spelled out wherever a name is given" (choice: u8)
    with scenarios {
  odd: List<u8> = match each("control", "delete", "wide control", "stray") {
    "control" => [1 + choice % 31]
    "delete" => [0x7f]
    "wide control" => [0xc2, 0x80 + choice % 32]
    else => [choice | 0x80]
  }

  part = system.decode_file_name(odd)
  spelled = odd.map(byte => "\\x{byte.hex(2)}").join("")
  (name, folder) = ("é{part}.t{part}", "reduced/é{spelled}.t{spelled}")
  with_crash_file(original, () => {
    write_file(name, original)
    process = open("'{name}'", "Trial 1 ")
    expect screen(process).starts_with("é{spelled}.t{spelled} ")
    expect unwrapped(process).contains("{folder}/candidate.t{spelled}")

    // The library spells out the path in a failure, with braces around a stray byte.
    set_disk_fault(:full)
    press(process, "s", "Not saved")
    expect unwrapped(process).replace("\{", "").replace("}", "").contains("{folder}/session.json")
    set_disk_fault(:ok)
    press(process, "", "Try ")

    write_file("reduced/{name}/smallest.t{part}", "mine")
    press(process, "s", "Finished")
    expect unwrapped(process).contains("{folder}/smallest.t{spelled}")
    expect screen(process).contains("edited-1.t{spelled}.")
    quit(process)
    expect closing_message(process).contains("{folder}/smallest.t{spelled}\r\n")
    expect closing_message(process).contains("{folder}/edited-1.t{spelled}\r\n")
  })
}
