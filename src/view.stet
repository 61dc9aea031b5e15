// What the screen shows, and what each key does.
import extra/term_ui as ui
import extra/tui { Key, Run }
import ./app { App }
import ./cursor { Move }
import ./overview
import ./reduction { Reduction }
import ./status
import ./styles
import ./text_pane
import ./trial_list

const help = """
  Try the candidate file, which is the text without the highlighted cut. Then:
    s        it's the same crash, so the cut is kept
    d        it's a different failure
    p        it passes
    x        skips it, with no verdict. It comes back at the end if it has to
    u        takes back the last verdict or skip, and then the one before
  Arrows, Home, End, PgUp, PgDn, g (top) and G (bottom) move the cursor.
    v        starts a selection. Without one, k and a take the cursor's line
    i        selects the item at the cursor, and then the item around that
    k        keeps it: protects it from every cut, or sets it free again
    a        aims the next cut at it
    Esc      goes back to the cut
    h        shows the history of trials
    q        quits. Start again on the same file to resume
  In practice a parser judges instead. Space pauses it, and so does steering.
  """

// This runs again after every key or timer, so change the state only inside a handler, such as
// `if ui.is_pressed(…)` or `if ui.every(…)`.
pub fn show(edit app: App) {
  status.show_heading(app)
  overview.show(app)
  match app.page {
    :text => text_pane.show(edit app)
    :trials => trial_list.show_all(app.reduction.history.trials)
    :help => ui.scroll("help", () => ui.text(help))
  }

  ui.separator()
  status.show_question(app)
  show_keys(app)

  if app.mode is :practice(_) and app.reduction.question is not none { handle_timer(edit app) }
  if ui.is_pressed(:char('u')) { app.take_back() }
  if app.page is :text { handle_steering(edit app) }
  if app.page is not :text and ui.is_pressed(:escape) { app.page = :text }
  if ui.is_pressed(:char('h')) { app.toggle_page(:trials) }
  if ui.is_pressed(:char('?')) { app.toggle_page(:help) }
  if ui.is_pressed(:char('q')) { ui.quit() }
}

// Takes the tester's verdicts and skips. Call it after `show`, except in practice. A verdict is
// flagged if `was_changed` says so of the candidate's file.
pub fn handle_verdicts(edit app: App, was_changed: fn(Reduction) -> Bool) {
  if app.reduction.question is none { return }

  if ui.is_pressed(:char('s')) { app.judge(:same_crash, was_changed(app.reduction)) }
  if ui.is_pressed(:char('d')) { app.judge(:different_failure, was_changed(app.reduction)) }
  if ui.is_pressed(:char('p')) { app.judge(:pass, was_changed(app.reduction)) }
  if ui.is_pressed(:char('x')) { app.skip() }
}

// Shows one row of keys, each with what it does.
fn legend(keys: [(Str, Str)]) {
  var runs = List<Run>()
  for (key, action) in keys {
    runs.push(Run { text: key, style: styles.heading })
    runs.push(Run { text: " {action}   ", style: styles.muted })
  }

  ui.styled_text(runs)
}

fn show_keys(app: App) {
  if app.reduction.question is none {
    legend([("u", "undo")])
  } else if app.mode is :practice(practice) {
    toggle = if practice.is_running { "pause" } else { "go on" }
    legend([("Space", toggle), ("n", "one trial"), ("+", "faster"), ("-", "slower"), ("u", "undo")])
  } else {
    legend([
      ("s", "same crash"),
      ("d", "different failure"),
      ("p", "pass"),
      ("x", "skip"),
      ("u", "undo"),
    ])
  }

  if app.page is :text {
    legend([
      ("v", "select"),
      ("i", "item"),
      ("k", "keep"),
      ("a", "aim"),
      ("h", "history"),
      ("?", "help"),
      ("q", "quit"),
    ])
  } else {
    legend([("Esc", "back to the text"), ("q", "quit")])
  }
}

fn handle_timer(edit app: App) {
  if ui.is_pressed(:char(' ')) { app.change_timer(:toggle) }
  if ui.is_pressed(:char('+')) or ui.is_pressed(:char('=')) { app.change_timer(:faster) }
  if ui.is_pressed(:char('-')) { app.change_timer(:slower) }
  if ui.is_pressed(:char('n')) {
    app.change_timer(:pause)
    app.run_trial()
  }

  is_due = app.mode is :practice(practice)
    and practice.is_running
    and ui.every("trial", practice.interval())
  if is_due { app.run_trial() }
}

fn handle_steering(edit app: App) {
  if ui.is_pressed(:char('v')) { app.toggle_selection() }
  if ui.is_pressed(:char('i')) { app.select_item() }
  if ui.is_pressed(:char('k')) { app.toggle_protection() }
  if ui.is_pressed(:char('a')) { app.aim() }
  if ui.is_pressed(:escape) { app.return_to_cut() }

  moves: List<(Key, Move)> = [
    (:left, :left),
    (:right, :right),
    (:up, :rows(-1)),
    (:down, :rows(1)),
    (:page_up, :rows(-app.page_rows)),
    (:page_down, :rows(app.page_rows)),
    (:home, :row_start),
    (:end, :row_end),
    (:char('g'), :text_start),
    (:char('G'), :text_end),
  ]
  for (key, move) in moves {
    if ui.is_pressed(key) { app.move_cursor(move) }
  }
}
