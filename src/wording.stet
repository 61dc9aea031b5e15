// Wording that several parts of the screen and the closing message share.
import system
import ./history { Trial }

pub fn byte_count(size: Size) -> Text {
  if size == 1 { "1 byte" } else { "{size.with_commas()} bytes" }
}

// Says how many verdicts are flagged, if any are.
pub fn flag_count(trials: [Trial]) -> Text? {
  flagged = trials.count(trial => trial.is_flagged)
  if flagged == 0 { none } else { "{flagged.with_noun("verdict is", "verdicts are")} flagged" }
}

// Returns a name or a path with its control characters, and its bytes that aren't UTF-8, as `\xe9`.
pub fn spelled_out(name: Str) -> Text {
  var spelled = ""
  for character in name.chars {
    if character.is_unsafe_to_print() {
      for byte in system.raw_name_bytes("{character}") { spelled.add("\\x{byte.hex(2)}") }
    } else {
      spelled.push_char(character)
    }
  }

  spelled
}

expect spelled_out("\{\"e\u{301} \\ \u{fffd}日") == "\{\"e\u{301} \\ \u{fffd}日"
