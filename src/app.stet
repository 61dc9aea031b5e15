// The state of the interface, and what the tester can do to it. There are no ports here.
import ./characters
import ./cursor { Move }
import ./document { Document, Span }
import ./history { Verdict }
import ./layout { Layout }
import ./nesting { Nesting }
import ./practice { Practice, TimerChange }
import ./reduction { Reduction }
import ./selection { Selection }
import ./work_folder { Paths, Receipt }

// How many rows to keep in sight above and below the cut or the cursor.
const context_rows = 2

// Whether the work folder matches the reduction.
pub type Saving = done(Receipt) | due | failed(Text)

// `edits` has the names that this run has kept edits of the smallest file under.
pub data Files { paths: Paths, saving: Saving, edits: List<Text> = [] }

// Who gives the verdicts: a tester who tries files, or a built-in parser.
pub type Mode = real(Files) | practice(Practice)

pub type Page = text | trials | help

pub type App {
  pub readonly title: Text,
  pub readonly mode: Mode,
  pub readonly reduction: Reduction,
  pub page: Page = :text,
  // These two are kept so that drawing never has to read the whole text.
  pub readonly layout: Layout,
  pub readonly passages: List<Span>,
  pub readonly top_row: Size = 0,
  pub readonly page_rows: Size = 0,
  selection: Selection = :at_cut,
  // The answer to the last key, if it needs one.
  pub readonly notice: Text = "",
}
  claim @mode.is_true_of(@reduction)

  // A verdict or a skip is taken one at a time, and only if the files were saved. Practice has no
  // files.
  claim every method {
    added = @reduction.history.trials.size - (old @reduction).history.trials.size
    match old @mode {
      :real(files) => @mode is :real(_) and added <= if files.saving is :done(_) { 1 } else { 0 }
      :practice(_) => @mode is :practice(_)
    }
  }

  // Whatever changes the reduction asks for a save, which holds up the next verdict.
  claim every method {
    if @reduction != old @reduction and @mode is :real(files) { files.saving is :due }
  }

  // Steering and drawing neither add a verdict nor lose one.
  claim every method except [record, judge, skip, run_trial, take_back] {
    @reduction.history.trials == (old @reduction).history.trials
  }

  // A trial stays as it is, flag and all, until it's taken back.
  claim every method {
    every at, trial in old @reduction.history.trials {
      if at < @reduction.history.trials.size { @reduction.history.trials[at] == trial }
    }
  }

  // No other key changes what's protected.
  claim every method except [toggle_protection] {
    @reduction.history.text.protected_bytes() == (old @reduction.history.text).protected_bytes()
  }

// The files count as saved only with a receipt for this very reduction.
pub spec fn Mode.is_true_of(self, reduction: Reduction) -> Bool {
  if self is :real(Files { saving: :done(receipt), .. }) { receipt.reduction == reduction }
}

fn Mode.ask_for_save(edit self) {
  if edit self is :real(files) { files.saving = :due }
}

pub fn App.new(title: Str, take mode: Mode, take reduction: Reduction) -> App {
  proved require mode.is_true_of(reduction)

  layout = Layout.new(reduction.history.text.bytes, 80)
  passages = reduction.history.text.passages()
  App { title, mode, reduction, layout, passages }
}

pub fn App.text(self) -> read Document { @reduction.history.text }

// Returns what has to be on the screen.
fn App.focus(self) -> Span {
  if @selection.cursor() is some(at) { return Span { start: at, end: at } }
  @reduction.question else Span { start: 0, end: 0 }
}

// A cut can start inside a character that an earlier cut made out of stray bytes.
pub fn App.cursor(self) -> Size { characters.start_of(@text().bytes, @focus().start) }

pub fn App.selected(self) -> Span? {
  cursor.between(@text().bytes, try @selection.anchor(), @cursor())
}

// Wraps the text to the room that the screen has for it, and scrolls to the cut or the cursor. If
// the cut doesn't all fit, its start is shown.
pub fn App.fit(edit self, columns: Size, rows: Size) {
  if columns != @layout.columns { @layout = Layout.new(@text().bytes, columns) }

  @page_rows = rows
  focus = @focus()
  margin = min(context_rows, max(rows - 1, 0) / 2)
  to_show_end = @layout.row_of(max(focus.end - 1, focus.start)) + 1 + margin - rows
  to_show_start = @layout.row_of(focus.start) - margin
  top = min(max(@top_row, to_show_end), to_show_start)
  @top_row = max(min(top, @layout.rows.size - rows), 0)
}

fn App.follow_text_change(edit self) {
  @layout = Layout.new(@text().bytes, @layout.columns)
  @passages = @text().passages()
}

// Notes how a save went, and all the edits that have been kept so far.
pub fn App.note_save(edit self, take saving: Saving, take edits: List<Text>) {
  proved require if saving is :done(receipt) { receipt.reduction == @reduction }

  if edit @mode is :real(files) { (files.saving, files.edits) = (saving, edits) }
}

pub fn App.change_timer(edit self, change: TimerChange) {
  if edit @mode is :practice(practice) { practice.apply(change) }
}

// Stops the practice timer, so that the text holds still while the tester steers.
fn App.pause(edit self) { @change_timer(:pause) }

pub fn App.return_to_cut(edit self) {
  @notice.clear()
  @selection = :at_cut
}

// Returns whether a trial is waiting for the tester's verdict or skip. If all that's lacking is its
// save, this leaves a notice.
fn App.check_ready(edit self) -> Bool {
  :real(files) = @mode else return false
  if @reduction.question is none { return false }

  is_saved = files.saving is :done(_)
  if not is_saved { @notice = "There's no candidate file to judge yet." }
  is_saved
}

// Ends the waiting trial, with a verdict or a skip.
fn App.record(edit self, verdict: Verdict, is_flagged: Bool = false) {
  proved require if @mode is :real(files) { files.saving is :done(_) }

  @return_to_cut()
  @reduction.judge(verdict, is_flagged)
  @mode.ask_for_save()
  if verdict is :same_crash { @follow_text_change() }
}

// Takes the tester's verdict, even if the file no longer has the candidate, since the program under
// test may rewrite its input. Such a verdict is flagged.
pub fn App.judge(edit self, verdict: Verdict, is_flagged: Bool) {
  proved require verdict is not :skipped

  // No verdict is taken on a candidate that hasn't been written.
  claim if old @mode is not :real(Files { saving: :done(_), .. }) { @reduction == old @reduction }

  // Once it has been, the verdict is taken as it was given, and is about that candidate.
  claim if old @mode is :real(Files { saving: :done(receipt), .. })
      and receipt.reduction.candidate() is some(written) {
    @reduction.history.trials.last() is some(trial)
      and trial.verdict == verdict
      and trial.is_flagged == is_flagged
      and trial.candidate == history.fingerprint(written)
  }

  // A verdict that's taken leaves a notice just if it's flagged.
  claim if @reduction != old @reduction { is_flagged == not @notice.is_empty() }

  if not @check_ready() { return }

  @record(verdict, is_flagged)
  if is_flagged {
    trial = @reduction.history.trials.size
    @notice = "Trial {trial}'s file was changed. If you ran it after that, press u and try again."
  }
}

// Goes on without a verdict. Nothing was run, so it doesn't matter what the file has.
pub fn App.skip(edit self) {
  // A skip never changes the text or its protection, and leaves no warning.
  claim @reduction.history.text == old @reduction.history.text
  claim if @reduction != old @reduction { @notice.is_empty() }

  // It takes up one trial, which judges nothing, just if that trial was waiting and saved.
  claim if old @mode is :real(Files { saving: :done(_), .. })
      and old @reduction.question is some(cut) {
    @reduction.history.trials.last() is some(trial)
      and @reduction.history.trials == old @reduction.history.trials + [trial]
      and trial.cut == cut
      and not trial.is_flagged
      and not @reduction.history.is_judged(cut)
  } else {
    @reduction == old @reduction
  }

  if @check_ready() { @record(:skipped) }
}

// Has the practice parser judge the candidate.
pub fn App.run_trial(edit self) {
  :practice(practice) = @mode else return
  (verdict, message) = practice.parser.judge(@reduction.candidate() else return)
  @record(verdict)
  @notice = "Trial {@reduction.history.trials.size}: {verdict.words} ({message})"
}

pub fn App.take_back(edit self) {
  @pause()
  @return_to_cut()
  trial = @reduction.take_back() else return @notice.add("There's no verdict to take back.")
  @mode.ask_for_save()
  @notice.add("Took back \"{trial.verdict.words}\" on trial {@reduction.history.trials.size + 1}.")
  if trial.verdict is :same_crash { @follow_text_change() }
}

pub fn App.toggle_page(edit self, page: Page) {
  @page = if @page == page { :text } else { page }
}

pub fn App.move_cursor(edit self, move: Move) {
  @pause()
  @notice.clear()
  @selection.move_to(cursor.moved(@text().bytes, @layout, @cursor(), move))
}

pub fn App.toggle_selection(edit self) {
  @pause()
  @notice.clear()
  is_starting = @selection.anchor() is none and not @text().bytes.is_empty()
  @selection = if is_starting { :range(@cursor(), @cursor()) } else { :point(@cursor()) }
}

// Selects the innermost item at the cursor, or the one around the item that's selected.
pub fn App.select_item(edit self) {
  if @text().bytes.is_empty() { return }

  @pause()
  @notice.clear()
  nesting = Nesting(@text().bytes)
  @selection = match @selection {
    :item(inner) => :item(nesting.item_around(inner))
    else => :item(nesting.item_at(@cursor()))
  }
}

// Returns what protecting or aiming applies to.
fn App.passage(self) -> Span {
  @selected() else cursor.line_around(@text().bytes, @cursor())
}

// Protects the passage, or sets it free if it's all protected already.
pub fn App.toggle_protection(edit self) {
  @pause()
  passage = @passage()
  if passage.size() == 0 { return }

  is_protecting = @text().first_unprotected(passage) is not none
  question = @reduction.question
  @selection = :point(@cursor())
  @reduction.set_protected(passage, is_protecting)
  @mode.ask_for_save()
  @passages = @text().passages()
  @notice = if is_protecting { "Protected." } else { "No longer protected." }
  if @reduction.question is not none and @reduction.question != question {
    @notice.add(" The candidate has changed. Esc shows its cut.")
  }
}

pub fn App.aim(edit self) {
  @pause()
  passage = if @selection is :item(item) { item.cut } else { @passage() }
  question = @reduction.question
  {
    if @selection is :item(_) { @reduction.aim_whole(passage) } else { @reduction.aim(passage) }
  } catch refusal {
    @notice = match refusal {
      :all_protected => "There's nothing unprotected there to cut."
      :has_protected => "This item's cut would take protected text."
      :already_judged => "The candidate that this cut would leave has already been judged."
    }

    return
  }

  @mode.ask_for_save()
  @return_to_cut()
  @notice.add("Aimed.")
  if @reduction.question != passage { @notice.add(" The cut stops at protected text.") }
  if @reduction.question != question { @notice.add(" The candidate has changed.") }
}
