// Each style that marks the text differs from the others in more than its color.
import extra/tui { Style }
import ./history { Verdict }

pub const heading = Style { bold: true }
pub const muted = Style { dim: true }
pub const notice = Style { color: :yellow }
pub const error = Style { color: :red, bold: true }
pub const success = Style { color: :green, bold: true }
pub const cut = Style { color: :red, reverse: true }
pub const protected = Style { color: :green, underline: true }
pub const selection = Style { color: :white, background: :blue, bold: true, italic: true }

pub table of_verdict(verdict: Verdict) -> Style {
  :same_crash        => success
  :different_failure => notice
  :pass              => muted
  :skipped           => Style { color: :cyan }
}
