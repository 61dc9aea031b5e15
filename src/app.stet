// The state of the interface, and what the tester can do to it. There are no ports here.
import ./document { Document, Span }
import ./history { Verdict }
import ./layout { Layout }
import ./reduction { Reduction }
import ./work_folder { Paths }

// How many rows to keep in sight above and below the cut.
const context_rows = 2

// Whether the work folder matches the reduction.
pub type Saving = done | due | failed(Text)

pub type App {
  pub readonly title: Text,
  pub readonly paths: Paths,
  pub saving: Saving = :done,
  pub readonly reduction: Reduction,
  pub readonly layout: Layout,
  pub readonly top_row: Size = 0,
  // The answer to the last key, if it needs one.
  pub readonly notice: Text = "",
}

pub fn App.new(title: Str, take paths: Paths, take reduction: Reduction) -> App {
  layout = Layout.new(reduction.history.text.bytes, 80)
  App { title, paths, reduction, layout }
}

pub fn App.text(self) -> read Document { @reduction.history.text }

// Wraps the text to the room that the screen has for it, and scrolls to the cut. If that doesn't
// all fit, its start is shown.
pub fn App.fit(edit self, columns: Size, rows: Size) {
  if columns != @layout.columns { @layout = Layout.new(@text().bytes, columns) }

  focus = @reduction.question else Span { start: 0, end: 0 }
  margin = min(context_rows, max(rows - 1, 0) / 2)
  to_show_end = @layout.row_of(max(focus.end - 1, focus.start)) + 1 + margin - rows
  to_show_start = @layout.row_of(focus.start) - margin
  top = min(max(@top_row, to_show_end), to_show_start)
  @top_row = max(min(top, @layout.rows.size - rows), 0)
}

fn App.rewrap(edit self) { @layout = Layout.new(@text().bytes, @layout.columns) }

pub fn App.judge(edit self, verdict: Verdict) {
  // No verdict is taken on a candidate that hasn't been written.
  claim if old @saving is not :done { @reduction == old @reduction }

  @notice.clear()
  if @reduction.question is none { return }
  if @saving is not :done {
    return @notice.add("There's no candidate file to judge yet.")
  }

  @reduction.judge(verdict)
  @saving = :due
  if verdict is :same_crash { @rewrap() }
}

pub fn App.take_back(edit self) {
  @notice.clear()
  trial = @reduction.take_back() else return @notice.add("There's no verdict to take back.")
  @saving = :due
  @notice.add("Took back \"{trial.verdict.words}\" on trial {@reduction.history.trials.size + 1}.")
  if trial.verdict is :same_crash { @rewrap() }
}
