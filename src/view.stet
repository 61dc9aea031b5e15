// What the screen shows, and what each key does.
import extra/term_ui as ui
import extra/tui { Key }
import ./app { App }
import ./cursor { Move }
import ./status
import ./text_pane

// This runs again after every key or timer, so change the state only inside a handler, such as
// `if ui.is_pressed(…)` or `if ui.every(…)`.
pub fn show(edit app: App) {
  status.show_heading(app)
  ui.separator()
  text_pane.show(edit app)
  ui.separator()
  status.show_question(app)

  if app.reduction.question is not none { handle_verdicts(edit app) }
  if ui.is_pressed(:char('u'), help: "undo") { app.take_back() }
  handle_steering(edit app)
  if ui.is_pressed(:char('q'), help: "quit") { ui.quit() }
  ui.key_help()
}

fn handle_verdicts(edit app: App) {
  if ui.is_pressed(:char('s'), help: "same crash") { app.judge(:same_crash) }
  if ui.is_pressed(:char('d'), help: "different failure") { app.judge(:different_failure) }
  if ui.is_pressed(:char('p'), help: "pass") { app.judge(:pass) }
}

fn handle_steering(edit app: App) {
  if ui.is_pressed(:char('v'), help: "select") { app.toggle_selection() }
  if ui.is_pressed(:char('k'), help: "keep") { app.toggle_protection() }
  if ui.is_pressed(:char('a'), help: "aim") { app.aim() }
  if ui.is_pressed(:escape) { app.return_to_cut() }

  moves: List<(Key, Move)> = [
    (:left, :left),
    (:right, :right),
    (:up, :rows(-1)),
    (:down, :rows(1)),
    (:page_up, :rows(-app.page_rows)),
    (:page_down, :rows(app.page_rows)),
    (:home, :row_start),
    (:end, :row_end),
    (:char('g'), :text_start),
    (:char('G'), :text_end),
  ]
  for (key, move) in moves {
    if ui.is_pressed(key) { app.move_cursor(move) }
  }
}
