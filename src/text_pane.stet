// Draws the text, with its line numbers.
import extra/term_ui as ui
import extra/tui { Frame, Style }
import ./app { App }
import ./layout

const muted = Style { dim: true }

pub fn show(edit app: App) {
  ui.canvas((edit frame) => {
    gutter = "{app.bytes.size}".size + 1
    app.fit(max(frame.columns - gutter, 0))
    for row in 0..min(frame.rows, app.layout.rows.size) { draw_row(edit frame, app, row, gutter) }
  })
}

fn draw_row(edit frame: Frame, app: App, row: Size, gutter: Size) {
  if app.layout.starts_line(row) {
    frame.put(0, row, "{app.layout.rows[row].line} ".pad_start(gutter), muted)
  }

  var at = app.layout.rows[row].start, column = gutter
  while at < app.layout.row_end(row) {
    glyph = layout.glyph_at(app.bytes, at)
    frame.put(column, row, glyph.text, Style { dim: glyph.is_stand_in })
    at += glyph.size
    column += glyph.columns
  }
}
