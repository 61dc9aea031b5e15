// In practice, a built-in parser gives the verdicts, on a timer.
import ./parsers/parser { Parser }

const intervals: [Duration] = [2s, 1s, 500ms, 250ms, 100ms, 25ms]

pub type Practice {
  pub readonly parser: Parser,
  pub readonly is_running: Bool = true,
  speed: Size = 3,
} where speed < intervals.size

pub fn Practice.new(parser: Parser) -> Practice { Practice { parser } }

// Returns the time between trials.
pub fn Practice.interval(self) -> Duration { intervals[@speed] }

pub type TimerChange = pause | toggle | faster | slower

pub fn Practice.apply(edit self, change: TimerChange) {
  match change {
    :pause => @is_running = false
    :toggle => @is_running = not @is_running
    :faster => @speed = min(@speed + 1, intervals.size - 1)
    :slower => @speed = max(@speed - 1, 0)
  }
}
