// pace [--sample] FOLDER
//
// Follows the spending reports in FOLDER on the terminal, until the user quits.
import cli
import io
import screen_io { ScreenIo }
import system
import terminal
import extra/term_ui as ui
import ./app { App }
import ./folder
import ./sample
import ./view

// Compares advertising spending with each campaign's weekly rhythm, and proposes daily limits.
data Options {
  folder: cli.File,  // has clients.csv, campaigns.csv and reports.csv
  sample: Bool,      // first fill FOLDER, which has to be new or empty, with made-up figures
}

Options is cli.Cli { folder as "FOLDER" }

// How long the program has to finish after a signal such as SIGTERM.
const time_to_stop = 5s

// No other code writes a file, so none can get round the rules for locks and limits.
claim never uses files except [
  files.read,
  folder.save_control,
  folder.take_turn,
  folder.save_limits,
  sample.write,
]

// And limits are saved only by `App.save`, which first checks that no file is in doubt.
claim never uses files except [files.read, folder.save_control, App.save, sample.write]

// Takes over the terminal, runs the view until it ends, and then puts the terminal back.
fn run_on_screen(edit app: App) -> ui.Ending {
  (ending, received) = terminal.full_screen(time_to_stop, screen => with ScreenIo = screen.io() {
    ui.run(edit app, (edit draft, edit provider) => with ui.View = edit provider {
      view.show(edit draft, Clock.now())
    })
  })

  // If a signal stopped the program, it exits by that signal once main has returned.
  if received is some(signal) { Signals.exit_with_signal(signal) }
  ending
}

fn main() -> u8 {
  options = cli.read<Options>("pace") catch e { return cli.report(e) }
  if options.sample {
    sample.write(options.folder.path(), Clock.now()) catch e {
      return io.report(1, "pace: can't write the sample: {e}")
    }
  }

  var app = App.open(options.folder.path(), Clock.now()) catch problem {
    return io.report(1, "pace: {system.unquoted_line("{problem}")}")
  }

  ending = run_on_screen(edit app) catch e {
    return io.report(1, "pace: can't use the terminal: {e}")
  }

  match ending {
    :quit => 0
    :interrupted => 130  // as a shell reports Ctrl-C
  }
}
