// Keeps two kinds of key from doing anything: Alt with a letter, and whatever is typed before the
// first screen.
import screen_io { ScreenIo }
import tasks
import unicode

const escape: u8 = 0x1b
const ctrl_c: u8 = 0x03

// A letter that comes this soon after Esc can't be told from Alt.
const alt_delay = 50ms

// All that was waiting has been read once nothing comes for this long. It's less than the time
// between the repeats of a held key, so that one can't hold up the first screen.
const quiet_time = 5ms

// A terminal sends Alt and a letter as Esc and that letter. term_ui can read that as Alt, but then
// it takes Esc and any other quick key for Alt too, and loses keys that were typed ahead. So it's
// told to read two keys, and this respells just the letters in a form that can only be Alt.
fn respell_alt_letters(bytes: [u8]) -> List<u8> {
  var respelled = List<u8>(), at = 0
  while at < bytes.size {
    respelled.push(bytes[at])
    at += 1

    // Esc and O begin a key such as an arrow, and term_ui knows when they're Alt-O.
    if bytes[at - 1] == escape
        and bytes.decode_char(at) is some((next, size))
        and unicode.is_letter(next)
        and next != 'O' {
      respelled.extend("[{Int(next)};3u")  // kitty's keyboard protocol, where 3 is Alt
      at += size
    }
  }

  respelled
}

pub type Phase = starting | interrupted | shown

// term_ui draws and reads in different tasks, so what they share is behind a port.
pub port Startup {
  phase() -> Phase
  enter(phase: Phase)
}

pub shared type StartupState { pub current: Phase = :starting }

pub StartupState is Startup {
  fn phase(self) -> Phase { @current }
  fn enter(edit self, phase: Phase) { @current = phase }
}

// Goes between term_ui and the terminal, and passes all else on as it is.
pub data KeyFilter {}

pub KeyFilter is ScreenIo {
  forward size, palette, is_full_screen, hold, release, write, wait_for_resize, suspend

  // The keys are dropped at the last moment, since laying out the first screen can be slow too.
  fn draw(self, text: Str) -> ScreenIo.draw {
    while Startup.phase() is :starting {
      :bytes(early) = tasks.uncanceled(quiet_time, () => ScreenIo.read(4096)) else break
      if early.has(ctrl_c) { Startup.enter(:interrupted) }
    }

    drawn = ScreenIo.draw(text)
    if drawn is :done and Startup.phase() is :starting { Startup.enter(:shown) }
    drawn
  }

  fn read(self, max_bytes: Size) -> ScreenIo.read {
    if Startup.phase() is :interrupted { return :bytes([ctrl_c]) }

    first = ScreenIo.read(max_bytes)
    :bytes(arrived) = first else return first

    // The letter may be in the next read. A timer mustn't cut this wait short and part the two.
    var bytes = copy arrived
    while bytes.last() == escape {
      :bytes(more) = tasks.uncanceled(alt_delay, () => ScreenIo.read(max_bytes)) else break
      bytes.extend(more)
    }

    :bytes(respell_alt_letters(bytes))
  }
}

expect respell_alt_letters("p\x1bs\x1b\x1bé") == "p\x1b[115;3u\x1b\x1b[233;3u"
expect respell_alt_letters("\x1b?\x1b[A\x1bOA\x1b") == "\x1b?\x1b[A\x1bOA\x1b"
