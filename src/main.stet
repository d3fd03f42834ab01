// barrels FOLDER
//
// A bench queue that pairs the lenses measured in FOLDER with barrels and spacers.
import cli
import io
import screen_io { ScreenIo }
import system
import terminal
import extra/term_ui as ui
import ./app { App }
import ./batch { Problem }
import ./bench { Build, Decision }
import ./ledger
import ./view
import ./wording

// Pairs lenses with barrels and spacers.
data Options {
  folder: cli.File,  // has limits.csv, lenses.csv, barrels.csv and spacers.csv
}

Options is cli.Cli { folder as "FOLDER" }

// How long the program has to finish after a signal such as SIGTERM.
const time_to_stop = 5s

// There's no other way to move the screen on, or to change a file.
claim never uses App.advance except [carry_out]
claim never uses ledger.save except [carry_out]
claim never uses ledger.save_sheet except [carry_out, ledger.resume]
claim never uses ledger.withdraw_sheet except [ledger.save_sheet, ledger.resume]
claim never uses io.remove except [ledger.withdraw_sheet]

claim never uses files except [
  files.read,
  ledger.lock,
  ledger.save,
  ledger.save_sheet,
  ledger.withdraw_sheet,
]

// Saves a decision with the plan that follows from it, and only then lets the screen move on.
pub fn carry_out(folder: Path, hold: ledger.Hold, edit app: App, decision: Decision) {
  claim before App.advance(_, shown, outlook) {
    last ledger.save(_, saved, plan) returned _
      and identical(saved, shown)
      and plan == outlook.plan()
  }

  // What's saved is every earlier decision, and then this one.
  claim before ledger.save(into, saved, _) {
    into == folder and saved.decisions == old app.bench.decisions + [decision]
  }

  // Nothing is saved without a look at what it would replace.
  claim before ledger.save(into, _, _) {
    last ledger.is_taken_over(checked, _, known) returned false
      and checked == into
      and identical(known, old app.bench)
  }

  // Once it's saved, a new set gets its sheet, and one that's taken apart its void sheet, under its
  // own number, unless that write fails.
  claim before ledger.save_sheet(into, builds, number) {
    last ledger.save(_, saved, _) returned _
      and into == folder
      and builds == saved.used.builds
      and match decision {
        :built(assembly) => number == builds.size and builds.last() == Build { assembly }
        :taken_apart(teardown) =>
          number == teardown.number and builds[number - 1].teardown == teardown
        else => false
      }
  }

  claim after ledger.save(_, _, _) returned _ {
    decision is not (:built(_) | :taken_apart(_)) or ledger.save_sheet called
  }

  next = app.bench_after(decision)
  next_outlook = app.outlook_for(next)
  is_plan_saved = {
    if ledger.is_taken_over(folder, hold, app.bench) {
      return refuse(
        edit app,
        "The batch's folder or its record has been moved or replaced. Quit, and start again.",
      )
    }

    ledger.save(folder, next, next_outlook.plan())
  } catch e {
    return refuse(edit app, e.unquoted())
  }

  app.advance(next, next_outlook)
  app.is_plan_unsaved = not is_plan_saved
  number = app.bench.sheet_of_last_decision() else return
  ledger.save_sheet(folder, app.bench.used.builds, number) catch e {
    outcome = if decision is :built(_) {
      "The set is accepted, but its sheet won't be written until the next start. Close this and press s to read it."
    } else {
      "The set is taken apart, but sheet {wording.sheet_number(number)} won't be voided until the next start. Don't build from it."
    }

    app.dialog = :failure("{outcome} {e.unquoted()}")
  }
}

fn refuse(edit app: App, reason: Str) {
  app.dialog = :failure("That decision hasn't been made, so don't act on it. {reason}")
}

// Takes over the terminal, runs the view until it ends, and then puts the terminal back.
fn run_on_screen(folder: Path, hold: ledger.Hold, edit app: App) -> ui.Ending {
  (ending, received) = terminal.full_screen(time_to_stop, screen => with ScreenIo = screen.io() {
    // Undoing an event after a panic could forget a decision that's already on the disk.
    ui.run_without_undo((edit provider) => with ui.View = edit provider {
      if view.show(edit app, Clock.now()) is some(decision) {
        carry_out(folder, hold, edit app, decision)
      }
    })
  })

  // If a signal stopped the program, it exits by that signal once main has returned.
  if received is some(signal) { Signals.exit_with_signal(signal) }
  ending
}

pub fn open(folder: Path) -> App {
  resumed = ledger.resume(folder)
  App.new(resumed.bench, resumed.plan)
}

fn run(folder: Path) -> ui.Ending {
  hold = ledger.lock(folder)
  var app = open(folder)
  run_on_screen(folder, hold, edit app) catch e {
    fail Problem { message: "can't use the terminal: {e}" }
  }
}

fn main() -> u8 {
  options = cli.read<Options>("barrels") catch e { return cli.report(e) }
  ending = run(options.folder.path()) catch problem {
    return io.report(1, "barrels: {system.unquoted_line(problem.message)}")
  }

  match ending {
    :quit => 0
    :interrupted => 130  // as a shell reports Ctrl-C
  }
}
