// Looks at the simulated machine's files, and changes them as another program might.
import file_details
import io
import server/scenarios { main_host, read_file, write_file }

const work_files: [Str] = ["session.json", "smallest.txt", "candidate.txt"]

// Does something to the machine's files behind the reducer's back, which has to succeed.
pub fn on_disk<T: Owned>(action: fn() -> T fails io.Error) -> T {
  main_host().run_function(() => action() catch e { panic("{e}") })
}

pub fn files_in(folder: Path) -> List<(Text, List<u8>)> {
  on_disk(() => io.list_names(folder).map(name => (copy name, io.read("{folder}/{name}"))))
}

pub fn edits_in(folder: Path) -> Map<Text, List<u8>> {
  Map.of_pairs(files_in(folder).filter(((name, _)) => name.starts_with("edited-")))
}

pub fn contents_of(folder: Str) -> List<Text?> {
  work_files.map(name => read_file("{folder}/{name}"))
}

pub type Mode = Int where 0 <= it <= 0o777

pub fn mode_of(path: Path) -> Int? {
  on_disk(() => file_details.metadata(path, follow: false)?.mode)
}

pub fn set_mode(path: Path, mode: Int) { on_disk(() => file_details.chmod(path, mode)) }

pub fn move_folder(from: Path, to: Path) { on_disk(() => io.rename(from, to)) }

pub fn delete_folder(path: Path) { on_disk(() => io.remove_tree(path)) }

pub fn copy_work_folder(from: Str, to: Str) {
  for name in work_files {
    if read_file("{from}/{name}") is some(text) { write_file("{to}/{name}", text) }
  }
}

pub type Mishap = nothing | deleted | moved | emptied | replaced_by_copy | replaced_by_backup

// Does something to the folder `work` behind the reducer's back.
pub fn befall(mishap: Mishap) {
  if mishap is :nothing { return }
  delete_folder("moved")
  move_folder("work", "moved")
  match mishap {
    :nothing | :moved => {}
    :deleted => delete_folder("moved")
    :emptied => write_file("work/notes.txt", "mine")
    :replaced_by_copy => copy_work_folder("moved", "work")
    :replaced_by_backup => copy_work_folder("backup", "work")
  }
}
