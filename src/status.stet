// The rows above and below the text, which say how far the reduction has come and what it asks.
import extra/term_ui as ui
import ./app { App, Files }
import ./characters
import ./document { Span }
import ./practice { Practice }
import ./styles
import ./sweep { Sweep }
import ./trial_list
import ./wording { byte_count, flag_count, spelled_out }

fn stage(sweep: Sweep) -> Text {
  if sweep.is_retry { return "retrying skipped cuts" }

  count = sweep.grain.count.with_commas()
  verb = if sweep.is_recheck { "rechecking" } else { "cutting" }
  if sweep.items is not none { return "{verb} items" }
  match sweep.grain.unit {
    :line if sweep.grain.count == 1 => "{verb} single lines"
    :line => "{verb} blocks of {count} lines"
    :character if sweep.grain.count == 1 => "{verb} single characters"
    :character => "{verb} runs of {count} characters"
  }
}

pub fn show_heading(app: App) {
  sizes =
    "{app.text().bytes.size.with_commas()} of {byte_count(app.reduction.history.original.size)}"
  doing = if app.reduction.question is none { "finished" } else { stage(app.reduction.sweep) }
  progress = "{sizes} · {doing}"
  ui.row(gap: 2, () => {
    ui.label(spelled_out(app.title), style: styles.heading, width: :fill)
    ui.label(progress, width: :fit)
  })
}

fn place(app: App, cut: Span) -> Text {
  (first, last) = (app.layout.line_of(cut.start), app.layout.line_of(cut.end - 1))
  lines = if first == last { "line {first}" } else { "lines {first} to {last}" }

  // The highlight can only cover whole characters.
  is_whole = [cut.start, cut.end].all(at => characters.is_start(app.text().bytes, at))
  if is_whole { lines } else { "{lines}, splitting a character" }
}

fn show_files(files: Files, is_finished: Bool) {
  if files.saving is :failed(reason) {
    ui.text("Not saved, and trying again: {reason}", style: styles.error)
  } else if is_finished {
    ui.text("The result is {spelled_out(files.paths.smallest_path)}")
  } else {
    ui.text("Try {spelled_out(files.paths.candidate_path)}")
  }
}

// Unlike a notice, this row stays, so that keys which are typed ahead can't hide it.
fn show_reminders(app: App, edits: [Text]) {
  var reminders = List<Text>()
  if flag_count(app.reduction.history.trials) is some(count) { reminders.push("{count}.") }
  match edits {
    [] => {}
    [name] => reminders.push("Your edit is kept as {spelled_out(name)}.")
    [.., name] => reminders.push("{edits.size} edits are kept, the last as {spelled_out(name)}.")
  }

  if not reminders.is_empty() { ui.text(reminders.join(" "), style: styles.notice) }
}

fn show_timer(practice: Practice) {
  if practice.is_running {
    ui.text("The {practice.parser.name} parser judges a candidate every {practice.interval()}.")
  } else {
    ui.text("Paused.")
  }
}

pub fn show_question(app: App) {
  trials = app.reduction.history.trials.size
  if app.reduction.question is some(cut) {
    question = "Trial {trials + 1} cuts {byte_count(cut.size())} from {place(app, cut)}."
    ui.row(gap: 2, () => {
      ui.text(question, style: styles.heading, width: :fill)
      trial_list.show_marks(app.reduction.history.trials)
    })
  } else {
    pieces = if app.reduction.is_nested { "item, line and character" } else { "line and character" }
    ui.text(
      "Finished after {trials.with_noun("trial", "trials")}: every unprotected {pieces} was tried.",
      style: styles.success,
    )
  }

  is_finished = app.reduction.question is none
  match app.mode {
    :real(files) => {
      show_files(files, is_finished)
      show_reminders(app, files.edits)
    }
    :practice(practice) => if not is_finished { show_timer(practice) }
  }

  if not app.notice.is_empty() { ui.text(app.notice, style: styles.notice) }
}
