// fightfinder LOG...
//
// Follows a home's logs on the terminal until the tester quits.
import cli
import error
import io
import screen_io { ScreenIo }
import system
import terminal
import extra/term_ui as ui
import ./app { App }
import ./home { Home }
import ./logs { Log, Logs }
import ./notes
import ./profiles { Profiles }
import ./shifts
import ./view

// Follows a home's logs, traces changes back to their triggers, and finds rules that fight.
data Options {
  logs: LogFiles,
  devices: cli.File?,  // a file that says how devices report
  notes: cli.File?,    // the folder for dismissals and saved examples (default: fight-notes)
  shifts: List<Text>,  // count a log's lines as that much later, or earlier with LOG=-TIME
  within: Gap = 5m,    // the longest time between two changes of a fight
}

type Gap = Duration where it > 0s, "must be more than 0s"
type LogFiles = List<cli.File> where it.size > 0

Options is cli.Cli {
  logs as "LOG",
  devices as "--devices FILE",
  notes as "--notes DIR",
  shifts as "--shift LOG=+TIME",
  within as "--within TIME"
}

// How long the program has to finish after a signal such as SIGTERM.
const time_to_stop = 5s

const poll_interval = 200ms

// The history can be large, so the view works on it in place, and not on a copy for each key.
fn run_on_screen(edit app: App, edit followed: Logs) -> ui.Ending {
  (ending, received) = terminal.full_screen(time_to_stop, screen => with ScreenIo = screen.io() {
    ui.run_without_undo((edit provider) => with ui.View = edit provider {
      if ui.every("logs", poll_interval) { app.add(followed.read_news()) }
      view.show(edit app)
    })
  })

  // If a signal stopped the program, it exits by that signal once main has returned.
  if received is some(signal) { Signals.exit_with_signal(signal) }
  ending
}

fn open_logs(files: [cli.File], log_shifts: [Duration]) -> Logs {
  var opened = List<Log>()
  for number, file in files {
    for earlier in files[..number] {
      // Each of its events would count twice.
      if io.is_same_file(earlier.path(), file.path()) { fail error.other("{file} is given twice") }
    }

    opened.push(Log.open(file.path(), file.text(), number, log_shifts[number]))
  }

  Logs.new(opened)
}

fn read_profiles(given: cli.File?) -> Profiles {
  file = given else return Profiles.new()
  contents = io.read(file.path())
  profiles.parse(contents) catch bad {
    fail error.other(system.unquoted_line("{file.text()}:{bad.line}: {bad.problem.message}"))
  }
}

fn main() -> u8 {
  options = cli.read<Options>("fightfinder") catch e { return cli.report(e) }
  log_names = options.logs.map(file => Text(file.text()))
  log_shifts = shifts.parse(options.shifts, log_names) catch bad {
    message = system.unquoted_line("--shift {bad.given}: {bad.problem.message}")
    return cli.report(cli.invalid("fightfinder", message))
  }

  reporting = read_profiles(options.devices) catch e { return io.report(1, "fightfinder: {e}") }
  var followed = open_logs(options.logs, log_shifts) catch e {
    return io.report(1, "fightfinder: {e}")
  }

  notes_folder: Path = if options.notes is some(folder) { folder.path() } else { "fight-notes" }
  dismissed = notes.dismissed(notes_folder) catch e { return io.report(1, "fightfinder: {e}") }
  var app = App { log_names, notes_folder, home: Home.new(options.within, reporting), dismissed }

  app.add(followed.read_news())
  ending = run_on_screen(edit app, edit followed) catch e {
    return io.report(1, "fightfinder: can't use the terminal: {e}")
  }

  match ending {
    :quit => 0
    :interrupted => 130  // as a shell reports Ctrl-C
  }
}
