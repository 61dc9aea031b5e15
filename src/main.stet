// reducer FILE
//
// Shrinks an input that crashes something, one trial at a time.
import cli
import io
import screen_io { ScreenIo }
import terminal
import extra/term_ui as ui
import ./app { App }
import ./reduction { Reduction }
import ./view

// Shrinks FILE, which crashes something, to a tiny input for the bug report.
data Options { file: cli.File }

Options is cli.Cli { file as "FILE" }

// How long the program has to finish after a signal such as SIGTERM.
const time_to_stop = 5s

type Failure { message: LogLine }

// Takes over the terminal, runs the view until it ends, and then puts the terminal back.
fn run_on_screen(edit app: App) -> ui.Ending {
  options = ui.Options { uses_mouse: false, uses_alt: false }
  (ending, received) = terminal.full_screen(time_to_stop, screen => with ScreenIo = screen.io() {
    ui.run_without_undo(options, (edit provider) => with ui.View = edit provider {
      view.show(edit app)
    })
  }) catch e {
    fail Failure { message: "can't use the terminal: {e}" }
  }

  // If a signal stopped the program, it exits by that signal once main has returned.
  if received is some(signal) { Signals.exit_with_signal(signal) }
  ending
}

fn reduce_file(file: cli.File) -> ui.Ending {
  original = io.read(file.path()) catch e { fail Failure { message: "can't read {e}" } }
  var app = App.new(file.text(), Reduction.new(original))
  run_on_screen(edit app)
}

fn main() -> u8 {
  options = cli.read<Options>("reducer") catch e { return cli.report(e) }
  ending = reduce_file(options.file) catch failure {
    return io.report(1, "reducer: {failure.message}")
  }

  match ending {
    :quit => 0
    :interrupted => 130  // as a shell reports Ctrl-C
  }
}
