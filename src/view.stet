// What the screen shows, and what each key does.
import extra/term_ui as ui
import ./app { App }
import ./status
import ./text_pane

// This runs again after every key or timer, so change the state only inside a handler, such as
// `if ui.is_pressed(…)` or `if ui.every(…)`.
pub fn show(edit app: App) {
  status.show_heading(app)
  ui.separator()
  text_pane.show(edit app)
  ui.separator()
  status.show_question(app)

  if app.reduction.question is not none { handle_verdicts(edit app) }
  if ui.is_pressed(:char('u'), help: "undo") { app.take_back() }
  if ui.is_pressed(:char('q'), help: "quit") { ui.quit() }
  ui.key_help()
}

fn handle_verdicts(edit app: App) {
  if ui.is_pressed(:char('s'), help: "same crash") { app.judge(:same_crash) }
  if ui.is_pressed(:char('d'), help: "different failure") { app.judge(:different_failure) }
  if ui.is_pressed(:char('p'), help: "pass") { app.judge(:pass) }
}
