// Writes and checks the files that have the tester's text: the candidate, the smallest text and any
// kept edits. Their permissions come from `original_mode`, which is the original's.
import file_changes { PendingFile, SaveOptions }
import file_details
import io
import system { OpenFile, Overwrite }
import unix { FileInfo }

// How a copy is made: with the original's permissions, plus read and write for the owner. The
// system takes away the umask.
fn save_options(original_mode: Int, overwrite: Overwrite) -> SaveOptions {
  SaveOptions { mode: (original_mode & 0o777) | 0o600, overwrite }
}

// A copy that's made so has no permission for the group or for others that the original lacks, and
// inherits none from the file that it replaces.
pub spec fn adds_no_permission(options: SaveOptions, original_mode: Int) -> Bool {
  options.overwrite is :any_file | :nothing and (options.mode & 0o077 & ~original_mode) == 0
}

// Returns the permissions that this copy would get if it were written now. The program may not ask
// for the umask, so this looks at an empty draft, which is then dropped.
fn new_mode(folder: io.Folder, name: Str, original_mode: Int) -> Int {
  options = save_options(original_mode, :any_file)
  file_changes.with_uncommitted_file_in(folder, name, options, draft => {
    match FileInfo.stat_of(draft.file) {
      :ok(details) => details.mode
      :failed(reason) => fail folder.error(name, reason)
    }
  })
}

pub fn has_right_mode(folder: io.Folder, name: Str, original_mode: Int) -> Bool {
  claim never uses files except [files.read, file_changes.with_uncommitted_file_in]

  file_details.metadata_in(folder, name)?.mode == new_mode(folder, name, original_mode)
}

// This reads the file, since the program under test may have changed or removed it. One that can't
// be read, for whatever reason, counts as changed.
pub fn holds(folder: io.Folder, name: Str, bytes: [u8]) -> Bool {
  contents = folder.read(name, max_bytes: bytes.size) catch _ { return false }
  contents == bytes
}

// The file has been read, and had just these bytes.
pub spec fn was_found(name: Str, bytes: [u8]) -> Bool {
  any io.Folder.read(_, file) returned contents { file == name and contents == bytes }
}

// Replaces the file by a new one, which has its permissions before it has any of the text. The old
// one is never written to, since it may be a hard link to the original.
pub fn write(
  folder: io.Folder,
  name: Str,
  bytes: [u8],
  original_mode: Int,
  overwrite: Overwrite = :any_file,
) {
  // The file is given just these bytes, by the commit that's durable.
  claim before file_changes.with_uncommitted_file_in(_, replaced, options) {
    replaced == name and options.overwrite == overwrite
  }

  claim before OpenFile.write_at(_, at, written) { at == 0 and written == bytes }
  claim before PendingFile.commit(_) { OpenFile.write_at returned _ }
  claim if succeeds { PendingFile.commit returned _ }
  claim never uses files except [
    files.read,
    file_changes.with_uncommitted_file_in,
    OpenFile.write_at,
    PendingFile.commit,
  ]

  // The call below refuses a link too, but only says that access is denied.
  if folder.stat(name)?.kind == :link { fail folder.error(name, :link) }

  options = save_options(original_mode, overwrite)
  file_changes.with_uncommitted_file_in(folder, name, options, draft => {
    draft.file.write_at(0, bytes) catch reason { fail folder.error(name, reason) }
    draft.commit()
  })
}
