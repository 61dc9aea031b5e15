// The folder that holds the session, the candidate and the smallest crashing text so far. This is
// the only module that writes files.
import io
import ./history { Fingerprint, fingerprint }
import ./reduction { Reduction }
import ./session

const session_name = "session.json"

pub table Refusal | message: LogLine {
  holds_original  | "has the original in it, which could be overwritten"
  in_use          | "is in use by another reducer"
  other_files     | "has a candidate or a smallest file that's from no session"
  other_original  | "has a session for another file, or for this one before it changed"
  damaged         | "has a damaged session"
}

// Where the tester finds the files.
pub data Paths { candidate: Text, smallest: Text }

// One of the folder's files. `holds` is what this run last wrote to it, if that's still there.
type Output { name: Text, holds: Fingerprint? = none }

pub type WorkFolder { folder: io.Folder, _lock: io.Lock, candidate: Output, smallest: Output }

// Programs often go by a file's extension, so the candidate has the original's.
fn extension(file_name: Str) -> Text {
  if file_name.cut_last('.') is (stem, some(ending)) and not stem.is_empty() {
    ".{ending}"
  } else {
    ""
  }
}

pub fn WorkFolder.open(path: Path, original: Path, file_name: Str) -> WorkFolder {
  if io.is_within(original, path) { fail Refusal.holds_original }

  // A Folder follows no link, so one that's left in there can't lead a write to the original.
  folder = io.Folder.open_or_create(path)
  lock = folder.lock(0s) catch io.Error { reason: :busy, .. } { fail Refusal.in_use }
  WorkFolder {
    folder,
    _lock: lock,
    candidate: Output { name: "candidate{extension(file_name)}" },
    smallest: Output { name: "smallest{extension(file_name)}" },
  }
}

pub fn WorkFolder.paths(self) -> Paths {
  Paths { candidate: @folder.name_of(@candidate.name), smallest: @folder.name_of(@smallest.name) }
}

// Resumes the folder's session, or starts one if it has none.
pub fn WorkFolder.load(self, take original: List<u8>) -> Reduction {
  saved = @folder.read(session_name) catch io.Error { reason: :missing, .. } {
    if @folder.exists(@candidate.name) or @folder.exists(@smallest.name) {
      fail Refusal.other_files
    }

    return Reduction.new(original)
  }

  session.decode(saved, original) catch unusable {
    fail match unusable {
      :damaged => Refusal.damaged
      :other_original => Refusal.other_original
    }
  }
}

// A file that's already right is left alone, since the tester may be using it.
fn Output.write(edit self, folder: io.Folder, bytes: [u8]) {
  contents = fingerprint(bytes)
  if @holds == contents { return }
  @holds = none
  folder.save(@name, bytes)
  @holds = contents
}

// Brings the files up to date. An old candidate is removed first, so that a failure or a kill
// can't leave it to be tried in place of the new one. The session is saved next, since the other
// files can be made again from it.
pub fn WorkFolder.save(edit self, reduction: Reduction) {
  candidate = reduction.candidate()
  is_current = candidate is some(bytes) and @candidate.holds == fingerprint(bytes)
  if not is_current {
    @candidate.holds = none
    @folder.remove(@candidate.name)
  }

  @folder.save(session_name, session.encode(reduction))
  @smallest.write(@folder, reduction.history.text.bytes)
  if candidate is some(bytes) { @candidate.write(@folder, bytes) }
}

expect extension("crash.tar.json") == ".json"
expect extension("Makefile") == "" and extension(".profile") == ""
