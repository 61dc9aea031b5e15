// Draws the text, with its line numbers, the proposed cut, the protected passages and the cursor.
import extra/term_ui as ui
import extra/tui { Frame, Style }
import ./app { App }
import ./layout { Glyph }
import ./styles

pub fn show(edit app: App) {
  ui.canvas((edit frame) => {
    gutter = max("{app.layout.line_count()}".size, 3) + 1
    app.fit(max(frame.columns - gutter, 0), frame.rows)
    for row in app.top_row..min(app.top_row + frame.rows, app.layout.rows.size) {
      draw_row(edit frame, app, row, gutter)
    }
  })
}

// Every byte counts, since a character that a cut made out of stray bytes may be protected in part,
// and cut in part.
fn style_at(app: App, at: Size, glyph: Glyph) -> Style {
  end = at + glyph.size
  is_protected = app.text().is_protected[at..end].has(true)
  if app.selected() is some(selected) and selected.has(at) {
    return Style { ..styles.selection, underline: is_protected }
  }

  if app.reduction.question is some(cut) and cut.start < end and at < cut.end {
    return Style { ..styles.cut, underline: is_protected }
  }

  if is_protected { styles.protected } else { Style { dim: glyph.is_stand_in } }
}

fn draw_row(edit frame: Frame, app: App, row: Size, gutter: Size) {
  y = row - app.top_row
  if app.layout.starts_line(row) {
    frame.put(0, y, "{app.layout.rows[row].line} ".pad_start(gutter), styles.muted)
  }

  var at = app.layout.rows[row].start, x = gutter
  while at < app.layout.row_end(row) {
    glyph = layout.glyph_at(app.text().bytes, at)
    frame.put(x, y, glyph.text, style_at(app, at, glyph))
    if at == app.cursor() { frame.cursor = (x, y) }
    at += glyph.size
    x += glyph.columns
  }
}
