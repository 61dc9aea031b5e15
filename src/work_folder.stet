// The folder that holds the session, the candidate, the smallest crashing text so far and any edits
// of that. Every write starts from this module.
import file_changes
import file_details
import io
import ./candidate_file { CandidateFile }
import ./copies
import ./reduction { Reduction }
import ./session
import ./smallest_file { SmallestFile }

const session_name = "session.json"

pub type Refusal =
  | holds_original
  | in_use
  | other_files
  | other_original
  | other_extension(Text)
  | damaged
  | replaced

pub fn Refusal.message(self) -> LogLine {
  match self {
    :holds_original => "has the original in it, which could be overwritten"
    :in_use => "is in use by another reducer"
    :other_files => "has a candidate or a smallest file that's from no session"
    :other_original => "has a session for another file, or for this one before it changed"
    :other_extension("") => "has a session for a file with no extension"
    :other_extension(recorded) => "has a session for a file with the extension {recorded}"
    :damaged => "has a damaged session"
    :replaced => "has been replaced by one that has another session"
  }
}

Refusal is Shown {
  fn text(self) -> LogLine { "the work folder {@message()}" }
}

// Where the tester finds the files.
pub data Paths { candidate_path: Text, smallest_path: Text }

pub type WorkFolder {
  path: Path,
  original: Path,
  // As it was when the reducer started.
  original_mode: Int,
  folder: io.Folder,
  _lock: io.Lock,
  extension: Text,
  candidate_file: CandidateFile,
  smallest_file: SmallestFile,
  // Tells a copy of this folder from one that has another session.
  last_session: Text? = none,
}
  claim @candidate_file.name != @smallest_file.name
  claim every method {
    @original_mode == old @original_mode
      and @extension == old @extension
      and @candidate_file.name == old @candidate_file.name
      and @smallest_file.name == old @smallest_file.name
  }

// Shows that the files were brought up to date for this reduction. No other module can make one.
pub type Receipt { pub readonly reduction: ProofOnly<Reduction> }

// Programs often go by a file's extension, so the candidate has the original's.
fn extension(file_name: Str) -> Text {
  if file_name.cut_last('.') is (stem, some(ending)) and not stem.is_empty() {
    ".{ending}"
  } else {
    ""
  }
}

fn open_and_lock(path: Path, original: Path) -> (io.Folder, io.Lock) {
  // A folder is opened, or made, only once it's known that the original isn't in it.
  claim before io.Folder.open_or_create(opened) {
    identical(opened, path) and io.is_within(original, path) returned false
  }

  claim never uses files except [files.read, io.Folder.open_or_create, io.Folder.lock]

  if io.is_within(original, path) { fail Refusal.holds_original }

  // A Folder follows no link, so one that's left in there can't lead a write to the original.
  folder = io.Folder.open_or_create(path)
  lock = folder.lock(0s) catch io.Error { reason: :busy, .. } { fail Refusal.in_use }
  (folder, lock)
}

pub fn WorkFolder.open(path: Path, original: Path, file_name: Str) -> WorkFolder {
  claim never uses files except [files.read, open_and_lock]
  claim if succeeds {
    last file_details.metadata(named, follows) returned some(found)
      and identical(named, original)
      and follows
      and result.original_mode == found.mode
  }

  details = file_details.metadata(original, follow: true) else fail io.error(original, :missing)
  (folder, lock) = open_and_lock(path, original)
  WorkFolder {
    path,
    original,
    original_mode: details.mode,
    folder,
    _lock: lock,
    extension: extension(file_name),
    candidate_file: CandidateFile.new(extension(file_name)),
    smallest_file: SmallestFile.new(extension(file_name)),
  }
}

pub fn WorkFolder.paths(self) -> Paths {
  Paths {
    candidate_path: @folder.name_of(@candidate_file.name),
    smallest_path: @folder.name_of(@smallest_file.name),
  }
}

// Returns the names that this run has kept edits of the smallest file under.
pub fn WorkFolder.edits(self) -> List<Text> { @smallest_file.edits }

pub fn WorkFolder.edit_paths(self) -> List<Text> { @edits().map(name => @folder.name_of(name)) }

// Returns none if the folder has no session, and nothing else that a save would overwrite.
fn WorkFolder.session_in(self, folder: io.Folder) -> List<u8>? {
  folder.read(session_name) catch io.Error { reason: :missing, .. } {
    if folder.exists(@candidate_file.name) or folder.exists(@smallest_file.name) {
      fail Refusal.other_files
    }

    return none
  }
}

// Resumes the folder's session as it was, or starts one if it has none.
pub fn WorkFolder.load(self, take original: List<u8>, starts_nested: Bool) -> Reduction {
  claim if succeeds { result.history.original == original }

  // A session that's there is resumed or refused. Starting afresh would save over its verdicts.
  claim if succeeds {
    (any io.Folder.read(_, name) returned saved {
      name == session_name and session.decode(saved, original, @extension) == result
    })
      or (any io.Folder.read(_, name) failed io.Error { reason: :missing, .. } {
        name == session_name
      })
  }

  saved = @session_in(@folder) else return Reduction.new(original, starts_nested)
  session.decode(saved, original, @extension) catch unusable {
    fail match unusable {
      :damaged => Refusal.damaged
      :other_original => Refusal.other_original
      :other_extension(recorded) => Refusal.other_extension(recorded)
    }
  }
}

// Returns false once the folder that's open has been moved, deleted or replaced.
fn WorkFolder.is_in_place(self) -> Bool {
  io.stat(@path) is some(named) and @folder.stat() is some(held) and named.is_same_file(held)
}

// Changes to the folder that's at the path now, or makes one, unless that would lose its work.
fn WorkFolder.reopen(edit self) {
  (folder, lock) = open_and_lock(@path, @original)
  if @session_in(folder) is some(found) and found.utf8() != @last_session { fail Refusal.replaced }
  (@folder, @_lock) = (folder, lock)
}

// Returns whether the file that the tester was told to try has anything but this reduction's
// candidate, or a save has had to put that right while it waited.
pub fn WorkFolder.was_candidate_changed(self, reduction: Reduction) -> Bool {
  // The tester goes by the path, which may no longer lead to the folder that's open.
  claim before io.Folder.read(folder, _) {
    any io.Folder.open_to_read(path) returned opened {
      identical(path, @path) and identical(opened, folder)
    }
  }

  claim result
    or reduction.candidate() is some(asked) and copies.was_found(@candidate_file.name, asked)
  claim if @candidate_file.was_changed { result }

  if @candidate_file.was_changed { return true }
  folder = io.Folder.open_to_read(@path) catch _ { return true }
  candidate = reduction.candidate() else return true
  not copies.holds(folder, @candidate_file.name, candidate)
}

fn WorkFolder.save_session(edit self, reduction: Reduction) {
  // This call keeps the permissions of the file that it replaces, so it's never given the text.
  claim before io.Folder.save(_, name, bytes, _, durable) {
    durable and name == session_name and bytes == session.encode(reduction, old @extension).bytes
  }

  claim if succeeds { io.Folder.save returned _ }
  claim never uses files except [io.Folder.save]

  encoded = session.encode(reduction, @extension)
  @folder.save(session_name, encoded)
  @last_session = encoded
}

// The session has been saved, and the smallest text and any candidate have been written or found.
spec fn WorkFolder.has_saved(self, reduction: Reduction) -> Bool {
  WorkFolder.save_session returned _
    and @smallest_file.is_saved(reduction.history.text.bytes)
    and if reduction.candidate() is some(candidate) { @candidate_file.is_saved(candidate) }
}

// The tester goes by the path. So once all was written, that was seen to lead to where it went.
spec fn WorkFolder.was_in_place(self) -> Bool {
  last io.stat(path) returned some(named)
    and last io.Folder.stat(_, name) returned some(written)
    and identical(path, @path)
    and name == ""
    and named.is_same_file(written)
    and (after io.Folder.save(_, _) returned _ { io.stat called })
    and (after copies.write(_, _) returned _ { io.stat called })
}

// Brings the files up to date.
//
// An old candidate is removed first, so that a failure or a kill can't leave it to be tried in
// place of the new one. The session is saved next, since the rest can be made again from it.
pub fn WorkFolder.save(edit self, reduction: Reduction) -> Receipt {
  claim if succeeds {
    result.reduction == reduction and @has_saved(reduction) and @was_in_place()
  }

  claim if reduction.candidate() is some(asked) {
    @candidate_file.tracks_changes(old @candidate_file, asked, is_checked: succeeds)
  }

  claim before io.Folder.remove(_, _) { io.Folder.save never called and copies.write never called }
  claim before file_changes.with_uncommitted_file_in(_, _, options) {
    copies.adds_no_permission(options, old @original_mode)
  }

  // Each step's own claims say what it may write. Here they're given just what this reduction has.
  claim before WorkFolder.save_session(_, saved) { saved == reduction }
  claim before SmallestFile.save(_, _, text) { text == reduction.history.text.bytes }
  claim before CandidateFile.write_if_removed(_, _, written) { written == reduction.candidate() }
  claim never uses files except [
    files.read,
    open_and_lock,
    CandidateFile.remove_if_wrong,
    WorkFolder.save_session,
    SmallestFile.save,
    CandidateFile.write_if_removed,
  ]

  candidate = reduction.candidate()
  @candidate_file.set_waiting(candidate)  // It's waiting even if all that follows fails.
  if not @is_in_place() { @reopen() }

  @candidate_file.remove_if_wrong(@folder, candidate, @original_mode)
  @save_session(reduction)
  @smallest_file.save(@folder, reduction.history.text.bytes, @original_mode)
  @candidate_file.write_if_removed(@folder, candidate, @original_mode)

  if not @is_in_place() { fail io.error(@path, :changed) }
  Receipt { reduction: proof_only(reduction) }
}

expect extension("crash.tar.json") == ".json"
expect extension("Makefile") == "" and extension(".profile") == ""
