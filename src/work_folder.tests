import file_details
import system { FakeDisk }

with Fs, Disk, FileInfo, FileControl = FakeDisk.new()

// Here no limits apply, so it's `open` itself that has to see through each name.
test "a folder that has the original in it is refused, whatever they're called" {
  Fs.files["work/smallest.txt"] = copy "BOOM".bytes
  io.make_folders("work/below")
  io.make_folders("other")
  file_details.make_symlink("work/smallest.txt", "link.txt")
  file_details.make_symlink("work", "linked")
  file_details.make_symlink("work/below", "deep")

  originals: List<Path> = [
    "work/smallest.txt",
    "link.txt",
    "linked/smallest.txt",
    "other/../work/smallest.txt",
    "deep/../smallest.txt",
  ]
  folders: List<Path> = ["work", "work/", "linked", "other/../work", "work/below/..", "deep/.."]
  for original in originals {
    for folder in folders {
      expect WorkFolder.open(folder, original, "smallest.txt") fails Refusal.holds_original
    }

    expect WorkFolder.open("other", original, "smallest.txt") succeeds
    expect WorkFolder.open("work/below", original, "smallest.txt") succeeds
  }
}

// For tests of the screen, which have no disk.
pub fn pretend_to_save(reduction: Reduction) -> Receipt {
  Receipt { reduction: proof_only(reduction) }
}

test "a save doesn't follow the path to a folder that has the original in it" {
  Fs.files["mine/smallest.txt"] = copy "BOOM".bytes
  var work = WorkFolder.open("work", "mine/smallest.txt", "smallest.txt")
  io.remove_tree("work")
  file_details.make_symlink("mine", "work")
  expect work.save(Reduction.new(copy "BOOM".bytes)) fails Refusal.holds_original
  expect io.list_names("mine") == ["smallest.txt"]
}

test "a link in place of the smallest file is refused as one" {
  Fs.files["crash.txt"] = copy "BOOM".bytes
  var work = WorkFolder.open("work", "crash.txt", "crash.txt")
  file_details.make_symlink("../crash.txt", "work/smallest.txt")
  expect work.save(Reduction.new(copy "BOOM".bytes)) fails io.Error { reason: :link, .. }
}

test "an edit stays while there's no room to keep it, or to replace it, and gets one copy" {
  (text, mine) =
    each(("BOOM".repeat(5000), "mine".repeat(1)), ("BOOM".repeat(1), "mine".repeat(5000)))
  Fs.files["crash"] = copy text.bytes
  reduction = Reduction.new(copy text.bytes)
  var work = WorkFolder.open("work", "crash", "crash")
  _ = work.save(reduction)
  io.save("work/smallest", mine)
  file_details.make_symlink("nowhere", "work/edited-1")

  Fs.free_bytes = 10_000
  for _ in 0..3 {
    expect work.save(reduction) fails io.Error { reason: :full, .. }
  }

  expect io.read_text("work/smallest") == mine
  expect io.exists("work/edited-2") == (mine.size < text.size)

  Fs.free_bytes = 1_000_000
  _ = work.save(reduction)
  expect work.edits() == ["edited-2"] and io.read_text("work/edited-2") == mine
  expect io.read_text("work/smallest") == text
}
