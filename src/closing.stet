// The closing message, which is printed once the full screen has been left.
import ./history { History }
import ./wording { byte_count, flag_count, spelled_out }
import ./work_folder { WorkFolder }

// After a failure the smallest file may be out of date, so it isn't named. The tester still has to
// be told of flags and kept edits.
pub fn print(history: History, work: WorkFolder, has_failed: Bool) {
  if not has_failed {
    smallest_path = spelled_out(work.paths().smallest_path)
    Console.print("{byte_count(history.text.bytes.size)} left in {smallest_path}")
  }

  if flag_count(history.trials) is some(count) {
    Console.print("{count} for a changed candidate. The history shows which.")
  }

  for path in work.edit_paths() { Console.print("Your edit is kept as {spelled_out(path)}") }
}
