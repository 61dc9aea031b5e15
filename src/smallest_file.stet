// The file that has the smallest crashing text so far. The tester may edit it, so whatever else is
// found there is kept under another name before it's replaced.
import io
import ./copies
import ./history { Fingerprint, fingerprint }

pub type SmallestFile {
  pub readonly name: Text,
  extension: Text,
  // What this run last left in the file, which tells that from an edit.
  last_text: Fingerprint? = none,
  // The names that this run has kept edits under.
  pub readonly edits: List<Text> = [],
  // Whether the last of those edits may still be in the file, waiting to be replaced.
  is_replacing_edit: Bool = false,
}
  claim @name.starts_with("smallest") and not @edits.has(@name)

pub fn SmallestFile.new(extension: Str) -> SmallestFile {
  SmallestFile { name: "smallest{extension}", extension }
}

// This text has been written to the file, or else found there.
pub spec fn SmallestFile.is_saved(self, text: [u8]) -> Bool {
  (any copies.write(_, name, bytes) returned _ { name == @name and bytes == text })
    or copies.was_found(@name, text)
}

// These bytes have been written to a new file, or found in one other than this.
spec fn SmallestFile.is_kept(self, edited: [u8]) -> Bool {
  (any copies.write(_, _, bytes, _, overwrite) returned _ {
    overwrite is :nothing and bytes == edited
  }) or (any io.Folder.read(_, name) returned bytes { name != @name and bytes == edited })
}

// The file was missing, or what was read from it is the reducer's own text, or has been kept.
spec fn SmallestFile.can_be_replaced(self, text: [u8]) -> Bool {
  (any io.Folder.read(_, name) failed io.Error { reason: :missing, .. } { name == @name })
    or any io.Folder.read(_, name) returned found {
      name == @name and (found == text or @last_text == fingerprint(found) or @is_kept(found))
    }
}

// Makes it safe to replace the file by this text, by copying any edit that it has.
fn SmallestFile.keep_edit(edit self, folder: io.Folder, text: [u8], original_mode: Int) {
  found = folder.read(@name) catch io.Error { reason: :missing, .. } { return }
  if found == text or @last_text == fingerprint(found) { return }

  // A save that keeps failing mustn't make another copy at each retry.
  if @is_replacing_edit and @edits.last() is some(kept) and copies.holds(folder, kept, found) {
    return
  }

  var number = 1
  while folder.exists("edited-{number}{@extension}") { number += 1 }
  name = "edited-{number}{@extension}"
  copies.write(folder, name, found, original_mode, overwrite: :nothing)
  @edits.push(name)
  @is_replacing_edit = true
}

// Gives the file this text, unless it's right already.
pub fn SmallestFile.save(edit self, folder: io.Folder, text: [u8], original_mode: Int) {
  // The file is only given this text, and only once that loses no edit. Any other write copies what
  // was found in it to a new file.
  claim before copies.write(_, name, bytes, _, overwrite) {
    name == old @name and bytes == text and (old self).can_be_replaced(text)
      or overwrite is :nothing and copies.was_found(old @name, bytes)
  }

  claim @last_text == old @last_text or @last_text == fingerprint(text)
  claim never uses files except [files.read, copies.has_right_mode, copies.write]

  is_right =
    copies.holds(folder, @name, text) and copies.has_right_mode(folder, @name, original_mode)
  if not is_right {
    @keep_edit(folder, text, original_mode)
    copies.write(folder, @name, text, original_mode)
  }

  // Only now is the text in the file. After a failure above, the retry has to know what was before.
  @last_text = fingerprint(text)
  @is_replacing_edit = false
}
