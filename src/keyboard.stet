// A terminal sends Alt and a letter as Esc and that letter. term_ui can read that as Alt, but then
// it takes Esc and any other quick key for Alt too, and loses keys that were typed ahead. So it's
// told to read two keys, and this module respells just the letters in a form that can only be Alt.
import screen_io { ScreenIo }
import tasks
import unicode

const escape: u8 = 0x1b

// A letter that comes this soon after Esc can't be told from Alt.
const alt_delay = 50ms

fn respell_alt_letters(bytes: [u8]) -> List<u8> {
  var respelled = List<u8>(), at = 0
  while at < bytes.size {
    respelled.push(bytes[at])
    at += 1

    // Esc and O begin a key such as an arrow, and term_ui knows when they're Alt-O.
    if bytes[at - 1] == escape
        and bytes.decode_char(at) is some((next, size))
        and unicode.is_letter(next)
        and next != 'O' {
      respelled.extend("[{Int(next)};3u")  // kitty's keyboard protocol, where 3 is Alt
      at += size
    }
  }

  respelled
}

// Goes between term_ui and the terminal, and passes all else on as it is.
pub data WithAltLetters {}

pub WithAltLetters is ScreenIo {
  forward size, palette, is_full_screen, hold, release, draw, write, wait_for_resize, suspend

  fn read(self, max_bytes: Size) -> ScreenIo.read {
    first = ScreenIo.read(max_bytes)
    :bytes(arrived) = first else return first

    // The letter may be in the next read. A timer mustn't cut this wait short and part the two.
    var bytes = copy arrived
    while bytes.last() == escape {
      :bytes(more) = tasks.uncanceled(alt_delay, () => ScreenIo.read(max_bytes)) else break
      bytes.extend(more)
    }

    :bytes(respell_alt_letters(bytes))
  }
}

expect respell_alt_letters("p\x1bs\x1b\x1bé") == "p\x1b[115;3u\x1b\x1b[233;3u"
expect respell_alt_letters("\x1b?\x1b[A\x1bOA\x1b") == "\x1b?\x1b[A\x1bOA\x1b"
