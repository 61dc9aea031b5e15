// A bar that stands for the whole text, and shows where the cut and the protected passages are.
import extra/term_ui as ui
import extra/tui { Frame, Style }
import ./app { App }
import ./document { Span }
import ./styles

pub fn show(app: App) {
  ui.canvas(height: :fixed(1), (edit frame) => {
    size = app.text().bytes.size
    frame.put(0, 0, "─".repeat(frame.columns), styles.muted)
    for passage in app.passages { mark(edit frame, passage, size, "═", styles.success) }
    if app.reduction.question is some(cut) { mark(edit frame, cut, size, "▄", styles.error) }
  })
}

// A span takes at least one column, however small a part of the text it is.
fn mark(edit frame: Frame, span: Span, size: Size, symbol: Str, style: Style) {
  first = span.start * frame.columns / size
  end = (span.end * frame.columns).ceil_div(size)
  frame.put(first, 0, symbol.repeat(end - first), style)
}
