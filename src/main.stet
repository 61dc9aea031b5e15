// reducer FILE [--work DIR] [--nested]
// reducer --practice PARSER [--seed N] [--nested]
//
// Shrinks an input that crashes something, one trial at a time.
import cli
import io
import screen_io { ScreenIo }
import terminal
import extra/term_ui as ui
import ./app { App, Files }
import ./closing
import ./keyboard
import ./parsers/parser { Parser }
import ./practice { Practice }
import ./reduction { Reduction }
import ./view
import ./work_folder { WorkFolder }

// Every write goes through a WorkFolder, which can't be opened around the original.
claim never uses files except [files.read, WorkFolder.open, WorkFolder.save]

// Every verdict goes through the App, which takes the tester's only with a receipt for its files.
claim never uses Reduction.judge except [App.record]

// Shrinks FILE, which crashes something, to a tiny input for the bug report. Run it again to
// resume.
data Options {
  file: cli.File?,
  work: cli.File?,    // where to write the candidates (default: reduced/FILE)
  practice: Parser?,  // watch a built-in buggy parser shrink a made-up input
  seed: u64?,         // which made-up input (default: a random one)
  nested: Bool,       // cut along brackets and lists first, as suits JSON or code
}

Options is cli.Cli {
  file as "FILE", work as "--work DIR", practice as "--practice", seed as "--seed N"
}

// How long the program has to finish after a signal such as SIGTERM.
const time_to_stop = 5s

const save_retry_interval = 1s

// A random seed is short, so that it can be copied from the screen.
const random_seeds = 10_000

type Failure { message: LogLine }

// Takes over the terminal, runs the view until it ends, and then puts the terminal back.
fn run_on_screen(show: fn(edit ui.ViewProvider)) -> ui.Ending {
  options = ui.Options { uses_mouse: false, uses_alt: false }
  (ending, received) = terminal.full_screen(time_to_stop, screen => with ScreenIo = screen.io() {
    with keyboard.Startup = keyboard.StartupState {}, ScreenIo = keyboard.KeyFilter {} {
      ui.run_without_undo(options, show)
    }
  }) catch e {
    fail Failure { message: "can't use the terminal: {e}" }
  }

  // If a signal stopped the program, it exits by that signal once main has returned.
  if received is some(signal) { Signals.exit_with_signal(signal) }
  ending
}

// Saves, and tells the app how that went. Even a save that fails may have kept an edit.
fn save(edit app: App, edit work: WorkFolder) {
  receipt = work.save(app.reduction) catch e {
    app.note_save(:failed("{e}"), work.edits())
    fail e
  }

  app.note_save(:done(receipt), work.edits())
}

// The view calls this after its keys, so a trial is on disk before it's on the screen.
fn keep_saved(edit app: App, edit work: WorkFolder) {
  :real(files) = app.mode else return
  is_retrying = files.saving is :failed(_) and ui.every("retry", save_retry_interval)
  if files.saving is :due or is_retrying {
    save(edit app, edit work) catch _ {}  // The screen shows the failure.
  }
}

// Runs an action on the work folder, and words its failure for the tester.
fn explain<T: Owned>(folder: Path, action: fn() -> T fails io.Error | work_folder.Refusal) -> T {
  action() catch e {
    fail match e {
      io.Error(reason) => Failure { message: "can't use {reason}" }
      work_folder.Refusal(refusal) => Failure {
        message: "{folder} {refusal.message()}. Choose another folder with --work.",
      }
    }
  }
}

// Runs the screen, with a save before it and another after it.
fn run_saved(edit app: App, edit work: WorkFolder, folder: Path) -> ui.Ending {
  explain(folder, () => save(edit app, edit work))
  ending = run_on_screen((edit provider) => with ui.View = edit provider {
    view.show(edit app)
    view.handle_verdicts(edit app, shown => work.was_candidate_changed(shown))
    keep_saved(edit app, edit work)
  })

  save(edit app, edit work) catch e {
    fail Failure { message: "the last change wasn't saved: {e}" }
  }

  ending
}

fn reduce_file(file: cli.File, chosen_folder: cli.File?, is_nested: Bool) -> ui.Ending {
  original = io.read(file.path()) catch e { fail Failure { message: "can't read {e}" } }
  name = file.text().cut_last('/').1 else file.text()
  folder: Path = if chosen_folder is some(chosen) { chosen.path() } else { "reduced/{name}" }
  var work = explain(folder, () => WorkFolder.open(folder, file.path(), name))
  var reduction = explain(folder, () => work.load(original, is_nested))
  reduction.set_nested(is_nested)  // The command line decides, whatever a saved session had.

  var app = App.new(name, :real(Files { paths: work.paths(), saving: :due }), reduction)
  ending = run_saved(edit app, edit work, folder) catch failure {
    closing.print(app.reduction.history, work, has_failed: true)
    fail failure
  }

  closing.print(app.reduction.history, work, has_failed: false)
  ending
}

fn practice_with(parser: Parser, seed: u64, is_nested: Bool) -> ui.Ending {
  reduction = Reduction.new(parser.make_input(seed).into_bytes(), is_nested)
  var app =
    App.new("{parser.name} practice, seed {seed}", :practice(Practice.new(parser)), reduction)

  run_on_screen((edit provider) => with ui.View = edit provider { view.show(edit app) })
}

fn main() -> u8 {
  options = cli.read<Options>("reducer") catch e { return cli.report(e) }
  ending = {
    match (options.file, options.practice) {
      (some(file), none) if options.seed is none => reduce_file(file, options.work, options.nested)
      (none, some(parser)) if options.work is none => {
        practice_with(parser, options.seed else u64(Random.below(random_seeds)), options.nested)
      }
      else => {
        usage =
          cli.invalid("reducer", "give either FILE [--work DIR] or --practice PARSER [--seed N]")
        return cli.report(usage)
      }
    }
  } catch failure {
    return io.report(1, "reducer: {failure.message}")
  }

  match ending {
    :quit => 0
    :interrupted => 130  // as a shell reports Ctrl-C
  }
}
