// charges FOLDER
//
// Loads a cooperative's records from FOLDER, and lets the clerk explore the bills until she quits.
import cli
import io
import screen_io { ScreenIo }
import system
import terminal
import extra/term_ui as ui
import ./app { App }
import ./ledger { Ledger }
import ./load { Files, load }
import ./view

// Explores a housing cooperative's annual bills. FOLDER has apartments.csv, moves.csv,
// readings.csv, rules.csv and invoices.csv.
data Options { folder: cli.File }

Options is cli.Cli { folder as "FOLDER" }

// How long the program has to finish after a signal such as SIGTERM.
const time_to_stop = 5s

fn read_files(folder: Path) -> Files {
  Files {
    apartments: io.read_text("{folder}/apartments.csv"),
    moves: io.read_text("{folder}/moves.csv"),
    readings: io.read_text("{folder}/readings.csv"),
    rules: io.read_text("{folder}/rules.csv"),
    invoices: io.read_text("{folder}/invoices.csv"),
  }
}

// Takes over the terminal, runs the view until it ends, and then puts the terminal back.
fn run_on_screen(edit app: App) -> ui.Ending {
  // No key here uses Alt, so Esc and a quick second key are read as two.
  options = ui.Options { uses_alt: false }
  (ending, received) = terminal.full_screen(time_to_stop, screen => with ScreenIo = screen.io() {
    ui.run(edit app, options, (edit draft, edit provider) => with ui.View = edit provider {
      view.show(edit draft)
    })
  })

  // If a signal stopped the program, it exits by that signal once main has returned.
  if received is some(signal) { Signals.exit_with_signal(signal) }
  ending
}

fn main() -> u8 {
  options = cli.read<Options>("charges") catch e { return cli.report(e) }
  files = read_files(options.folder.path()) catch e {
    if e.reason is :not_utf8 { return io.report(1, "charges: {e}. Save it as CSV UTF-8.") }
    return io.report(1, "charges: {e}")
  }

  books = load(files) catch rejected {
    for problem in rejected.problems { Log.line(system.unquoted_line("{problem}")) }
    return 1
  }

  var app = App(Ledger(books))
  ending = run_on_screen(edit app) catch e {
    return io.report(1, "charges: can't use the terminal: {e}")
  }

  match ending {
    :quit => 0
    :interrupted => 130  // as a shell reports Ctrl-C
  }
}
