// Runs the view with no terminal, for the tests of any subject that read the screen.
import extra/term_ui as ui
import extra/tui { Frame }
import ./app { App }
import ./logs { Batch }
import ./samples
import ./view

pub const up = "\x1b[A"
pub const down = "\x1b[B"
pub const shift_tab = "\x1b[Z"
pub const end = "\x1b[F"
pub const escape = "\x1b"

pub data Bench { app: App, session: ui.Session }

pub fn Bench.new(script: Str, size: (Int, Int) = (80, 24), devices: Str = "") -> Bench {
  log_names: List<Text> = ["home.log", "other.log"]
  app = App { log_names, notes_folder: "notes", home: samples.home_of(script, devices) }
  Bench { app, session: ui.Session.new(size) }
}

pub fn Bench.add(edit self, script: Str, log: Size = 0, shift: Duration = 0s) {
  var events = samples.events(script, log)
  for edit event in events {
    event.shift_by(shift) catch problem { panic("{problem.message}") }
  }

  @app.add(Batch { events })
}

pub fn Bench.frame(edit self, keys: Str) -> Frame {
  @session.send_keys(keys)
  @session.render((edit provider) => with ui.View = edit provider { view.show(edit @app) })
}

// The screen after these keys, with each run of spaces cut to one.
pub fn Bench.screen(edit self, keys: Str = "") -> Text { squeezed(@frame(keys).text()) }

pub fn Bench.selection(edit self, keys: Str = "") -> Text {
  squeezed(ui.highlighted_text(@frame(keys)))
}

pub fn squeezed(text: Str) -> Text {
  text.lines().map(line => line.words().list().join(" ")).join("\n")
}

// A screen that's tall enough for all of the events.
pub fn whole_screen(script: Str, devices: Str = "", other_log: Str = "") -> Text {
  var bench = Bench.new(script, (100, 120), devices)
  bench.add(other_log, log: 1)
  bench.screen()
}
