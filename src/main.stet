// barrels FOLDER
//
// A bench queue that pairs the lenses measured in FOLDER with barrels and spacers.
import cli
import io
import screen_io { ScreenIo }
import system
import terminal
import extra/term_ui as ui
import ./app { App }
import ./batch { Problem }
import ./ledger
import ./view

// Pairs lenses with barrels and spacers.
data Options {
  folder: cli.File,  // has limits.csv, lenses.csv, barrels.csv and spacers.csv
}

Options is cli.Cli { folder as "FOLDER" }

// How long the program has to finish after a signal such as SIGTERM.
const time_to_stop = 5s

// Takes over the terminal, runs the view until it ends, and then puts the terminal back.
fn run_on_screen(edit app: App) -> ui.Ending {
  (ending, received) = terminal.full_screen(time_to_stop, screen => with ScreenIo = screen.io() {
    ui.run(edit app, (edit draft, edit provider) => with ui.View = edit provider {
      view.show(edit draft)
    })
  })

  // If a signal stopped the program, it exits by that signal once main has returned.
  if received is some(signal) { Signals.exit_with_signal(signal) }
  ending
}

fn run(folder: Path) -> ui.Ending {
  _lock = ledger.lock(folder)
  var app = App.new(ledger.resume(folder))
  run_on_screen(edit app) catch e { fail Problem { message: "can't use the terminal: {e}" } }
}

fn main() -> u8 {
  options = cli.read<Options>("barrels") catch e { return cli.report(e) }
  ending = run(options.folder.path()) catch problem {
    return io.report(1, "barrels: {system.unquoted_line(problem.message)}")
  }

  match ending {
    :quit => 0
    :interrupted => 130  // as a shell reports Ctrl-C
  }
}
