// night-audit FOLDER DATE
//
// Takes a night auditor through the day's mismatches, on the whole terminal.
import cli
import io
import json
import screen_io { ScreenIo }
import system
import terminal
import time
import extra/term_ui as ui
import ./app { App }
import ./audit { Audit }
import ./clock { Hours }
import ./documents
import ./exports { BadExport }
import ./folder { Folder }
import ./view

// The hotel's own files are never changed, since these two save only the audit's three.
claim never uses files except [files.read, io.lock, Folder.save, Folder.close]

// Audits the hotel day DATE, such as 2027-01-07, from bookings.csv, housekeeping.csv and
// charges.csv in FOLDER.
data Options {
  folder: cli.File,
  date: time.Date,
  cutoff: time.TimeOfDay?,  // when one hotel day ends and the next begins (as saved, or else 03:00)
  reopen: Bool,             // go back into a day that has been closed
} where cutoff is not some(given) or given.hour < 12, "--cutoff must be before noon"

Options is cli.Cli {
  folder as "FOLDER", date as "DATE", cutoff as "--cutoff HH:MM"
}

// How long the program has to finish after a signal such as SIGTERM.
const time_to_stop = 5s

type Failure { message: LogLine }

fn run_on_screen(edit app: App) -> ui.Ending {
  (ending, received) = terminal.full_screen(time_to_stop, screen => with ScreenIo = screen.io() {
    ui.run(
      edit app,
      ui.Options { uses_alt: false },
      (edit draft, edit provider) => with ui.View = edit provider { view.show(edit draft) },
    )
  }) catch e {
    fail Failure { message: "can't use the terminal: {e}" }
  }

  // If a signal stopped the program, it exits by that signal once main has returned.
  if received is some(signal) { Signals.exit_with_signal(signal) }
  ending
}

fn run(folder: Folder, options: Options) -> ui.Ending {
  // Two audits at once would overwrite each other's decisions.
  _lock = io.lock("{folder.path}/", 0s) catch io.Error { reason: :busy, .. } {
    fail Failure { message: "another audit is using that folder" }
  }

  progress = folder.read_progress()
  if progress.is_closed and not options.reopen {
    fail Failure { message: "that day is closed. To go back into it, add --reopen" }
  }

  cutoff = options.cutoff else progress.cutoff
  imported = exports.read(folder.read_exports(), Hours { start: options.date.at(cutoff) })
  var app = App(folder, Audit(imported.day, progress.decisions), imported.left_out)
  ending = run_on_screen(edit app)
  if app.is_closed {
    Console.print("{folder.date} is closed. {documents.totals(app.night)}")
    Console.print("Correction list: {folder.corrections_file().display()}")
    Console.print("Handover notes: {folder.handover_file().display()}")
  } else if not folder.read_progress().is_closed {
    Console.print("{folder.date} is still open. Run this again to carry on.")
  }

  ending
}

pub fn main() -> u8 {
  options = cli.read<Options>("night-audit") catch e { return cli.report(e) }
  folder = Folder { path: options.folder.path(), date: options.date }
  ending = run(folder, options) catch e {
    reason: LogLine = match e {
      Failure(failure) => failure.message
      BadExport(bad) => system.unquoted_line(bad.message)
      io.Error(error) => "{error}"
      json.Error(error) => "{folder.progress_file().display()} is damaged: {error}"
    }

    return io.report(1, "night-audit: {reason}")
  }

  match ending {
    :quit => 0
    :interrupted => 130  // as a shell reports Ctrl-C
  }
}
