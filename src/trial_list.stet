// Shows the trials that have a verdict or were skipped: as a row of marks, or in full.
import extra/term_ui as ui
import extra/tui { Run }
import ./history { Trial, Verdict }
import ./layout
import ./styles
import ./wording

const marks_shown = 24
const excerpt_columns = 200
const flag = "  file changed "

table mark(verdict: Verdict) -> Str {
  :same_crash        => "●"
  :different_failure => "×"
  :pass              => "○"
  :skipped           => "»"
}

fn excerpt(piece: [u8]) -> Text {
  var text = "", at = 0, columns = 0
  while at < piece.size and columns < excerpt_columns {
    glyph = layout.glyph_at(piece, at)
    text.add(glyph.text)
    (at, columns) = (at + glyph.size, columns + glyph.columns)
  }

  if at < piece.size { text + "…" } else { text }
}

// Shows the marks of the latest trials, the newest on the right.
pub fn show_marks(trials: [Trial]) {
  runs = trials.last_items(marks_shown)
    .map(trial => Run { text: mark(trial.verdict), style: styles.of_verdict(trial.verdict) })
  ui.styled_text(runs, wraps: false, align: :right, width: :fit)
}

pub fn show_all(trials: [Trial]) {
  // The flags only get a column while there are any.
  no_flag = " ".repeat(if trials.any(trial => trial.is_flagged) { flag.size } else { 0 })
  ui.label("Trial    Verdict{no_flag}                  Size  Cut", style: styles.heading)
  ui.scroll_list("trials", trials.size, follows_end: true, at => {
    trial = trials[at]
    verdict = "{mark(trial.verdict)} {trial.verdict.words.pad_end(17)}"
    runs: List<Run> = [
      Run { text: "{at + 1}".pad_start(5) + "  " },
      Run { text: verdict, style: styles.of_verdict(trial.verdict) },
      Run { text: if trial.is_flagged { flag } else { no_flag }, style: styles.notice },
      Run { text: wording.byte_count(trial.piece.size).pad_start(12) + "  ", style: styles.muted },
      Run { text: excerpt(trial.piece) },
    ]
    ui.styled_text(runs, wraps: false)
  })
}
