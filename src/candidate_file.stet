// The file that the tester tries. The program under test may change it, which has to be told from
// the reducer's own doing, and remembered until the verdict.
import io
import ./copies
import ./history { Fingerprint, fingerprint }

pub type CandidateFile {
  pub readonly name: Text,
  // Which candidate is waiting for a verdict. The other two fields are about just that one.
  waiting: Fingerprint? = none,
  // Whether the reducer last left it in the file. If not, a file that's missing or has other bytes
  // is the reducer's own doing, and no change.
  is_written: Bool = false,
  // Whether a save has found the file changed. Putting the file right doesn't clear this.
  pub readonly was_changed: Bool = false,
}

pub fn CandidateFile.new(extension: Str) -> CandidateFile {
  CandidateFile { name: "candidate{extension}" }
}

// This candidate is known to be in the file. It was the last thing written, or else it was found
// there and left alone.
pub spec fn CandidateFile.is_saved(self, candidate: [u8]) -> Bool {
  @waiting == fingerprint(candidate)
    and @is_written
    and ((last copies.write(_, name, bytes) returned _ and name == @name and bytes == candidate)
      or (io.Folder.remove never called and copies.was_found(@name, candidate)))
}

// If this candidate was already waiting at `earlier`, no change to its file has been forgotten.
// And if the file has been checked since, none has been missed.
pub spec fn CandidateFile.tracks_changes(
  self,
  earlier: CandidateFile,
  candidate: [u8],
  is_checked: Bool,
) -> Bool {
  if earlier.waiting == fingerprint(candidate) and not @was_changed {
    not earlier.was_changed
      and if is_checked and earlier.is_written { copies.was_found(@name, candidate) }
  }
}

// Notes which candidate is waiting now, if any. Another than before starts with nothing known.
pub fn CandidateFile.set_waiting(edit self, candidate: List<u8>?) {
  waiting = candidate.map(bytes => fingerprint(bytes))
  if waiting != @waiting { self = CandidateFile { name: @name, waiting } }
}

// Notes any change to the file, and removes it unless it's right. One that's right is left alone,
// since the tester may be using it.
pub fn CandidateFile.remove_if_wrong(
  edit self,
  folder: io.Folder,
  candidate: List<u8>?,
  original_mode: Int,
) {
  claim before io.Folder.remove(_, name) { name == old @name }
  claim never uses files except [files.read, copies.has_right_mode, io.Folder.remove]

  has_candidate = candidate is some(bytes) and copies.holds(folder, @name, bytes)
  if @is_written and not has_candidate { @was_changed = true }

  // This is cleared before the file goes, so that if the save then fails, its retry doesn't take
  // the missing file for a change.
  @is_written = has_candidate and copies.has_right_mode(folder, @name, original_mode)
  if not @is_written { folder.remove(@name) }
}

// Writes the candidate, unless `remove_if_wrong` found it there.
pub fn CandidateFile.write_if_removed(
  edit self,
  folder: io.Folder,
  candidate: List<u8>?,
  original_mode: Int,
) {
  claim before copies.write(_, name, bytes) { name == old @name and candidate == bytes }
  claim never uses files except [files.read, copies.write]

  if not @is_written and candidate is some(bytes) {
    copies.write(folder, @name, bytes, original_mode)
    @is_written = true
  }
}
