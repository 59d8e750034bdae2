import io
import system { FakeDisk }
import ./event { Event }
import ./excerpt { Excerpt }
import ./histories { Log, Pause, Scene, Stray, dimmer_history, home_of, pause_time }
import ./home { Home }
import ./logs
import ./loops { Loop }
import ./model { Habits, every_habit }
import ./report
import ./samples
import ./screens { Bench, down, escape, shift_tab, up }

with Fs, Disk, FileInfo, FileControl = FakeDisk.new()

const log_names: List<Text> = ["hub.log", "dev.log", "a=b.log"]

test "each log has its own shift, or none, and LOG is all before the last =" {
  expect parse([], log_names) == [0s, 0s, 0s]
  expect parse(["dev.log=+24h", "hub.log=-24h"], log_names) == [-24h, 24h, 0s]
  expect parse(["a=b.log=+1s"], log_names) == [0s, 0s, 1s]
}

test "TIME is written as for --within, and the sign covers all of it" {
  (text, length) = each(("0", 0s), ("1700ms", 1.7s), ("1h30m", 90m), ("1h 30m", 90m), ("1d", 24h))
  expect parse(["hub.log=+{text}", "dev.log=-{text}"], log_names) == [length, -length, 0s]
}

test "a shift needs an = and just one sign" {
  given = each("", "dev.log", "dev.log=", "dev.log=2s", "dev.log=+-2s", "dev.log=-+2s", "a=b.log")
  expect parse([given], log_names) fails BadShift { problem: :bad_form, .. }
}

test "a shift needs a time of at most 24 hours" {
  given = "dev.log={each("+", "-")}{each("", "2", "soon", "1500ns", "25h", "24h1us")}"
  expect parse([given], log_names) fails BadShift { problem: :bad_time, .. }
}

test "a shift names a log as the command line spells it" {
  log = each("", "nope.log", "./dev.log", "DEV.log", "b.log")
  expect parse(["{log}=+2s"], log_names) fails BadShift { problem: :unknown_log, .. }
}

test "a log can't have two shifts, even if they agree or one is 0" {
  first = each("dev.log=+2s", "dev.log=+0s")
  expect parse([first, "hub.log=+1s", "dev.log=+2s"], log_names) fails BadShift {
    problem: :repeated,
    ..,
  }
}

// A loop through a lamp whose log is 2 s slow.
fn slow_lamp() -> Bench {
  var bench =
    Bench.new("10 rule a id=r by=timer\n10.1 command lamp on id=c cause=r\n11 rule a cause=s")
  bench.add("8.4 state lamp on id=s cause=c", log: 1, shift: 2s)
  bench
}

test "a page with a shifted step gives each step's logged time and its shift" {
  var bench = slow_lamp()
  screen = bench.screen(each("\r{down}{down}", "\r{down}{down}\r", "\t\r", "{shift_tab}{up}\r"))
  expect screen.contains("# Logged Shift Event Cause")
  expect screen.contains("1 00:00:10.000 rule a fires no earlier timer")
  expect screen.contains("3 00:00:08.400 +2s lamp reports on ← step 2")
  expect screen.contains("Logged for 1970-01-01T00:00:08.400Z at other.log:1")
  expect screen.contains("Counts as 1970-01-01T00:00:10.400Z")
}

test "a shifted step's row fits whole at 80 columns" {
  (shift, value, row) = each(
    (1700ms, "unavailable", "+1.7s lamp reports unavailable (offline)"),
    (-24h, "unavailable", "-24h0m0s lamp reports unavailable (offline)"),
    (24h - 1us, "on", "+23h59m59.999999s lamp reports on"),
  )
  var bench = Bench.new("", devices: samples.devices)
  bench.add("8.4 state lamp {value} by=timer", shift: shift)
  expect bench.screen("\t\r").contains("1 00:00:08.400 {row} no earlier timer")
}

test "a page with no shifted step gives one time" {
  var bench = slow_lamp()
  screen = bench.screen("\r{down}\r")
  expect screen.contains("# Time Event Cause")
  expect screen.contains("2 00:00:10.100 lamp is told on ← step 1")
}

test "pages with and without a shifted step can follow each other" {
  var bench = slow_lamp()
  expect bench.screen("{shift_tab}{up}{up}\r").contains("# Time Event Cause")
  _ = bench.screen(escape)
  expect bench.screen("{down}\r").contains("3 00:00:08.400 +2s lamp reports on ← step 2")
  _ = bench.screen(escape)
  expect bench.screen("{up}\r").contains("# Time Event Cause")
}

test "a saved example with a shifted step gives both times, and says which is which" {
  run_as_written()
  var bench = slow_lamp()
  _ = bench.screen("s")
  expect Fs.files["notes/{report.file_name(:self_trigger(Loop { rules: ["a"] }))}"].utf8() == """
    Loop a → a
    Length: 4 events in 1.000000 seconds
    ← is a cause that the log states, and ?← is uncertain. Times are in UTC.
    Each step has the time in its log, and then the time after --shift, which the length goes by.

    1  1970-01-01T00:00:10.000Z  1970-01-01T00:00:10.000Z  rule a fires     no earlier timer  home.log:1
    2  1970-01-01T00:00:10.100Z  1970-01-01T00:00:10.100Z  lamp is told on  ← step 1          home.log:2
    3  1970-01-01T00:00:08.400Z  1970-01-01T00:00:10.400Z  lamp reports on  ← step 2          other.log:1
    4  1970-01-01T00:00:11.000Z  1970-01-01T00:00:11.000Z  rule a fires     ← step 3          home.log:3

    """
}

// How far a log's clock is behind. These are the sizes that would break a tie or cross a limit.
data Lag { pause: Pause, micros: u8, is_a_day: Bool, is_ahead: Bool }

fn Lag.shift(self) -> Duration {
  size = if @is_a_day { 24h } else { pause_time(@pause) + 1us * (@micros % 2) }
  if @is_ahead { -size } else { size }
}

// The lines that a log has for these events, if its clock is `behind`.
fn lines_of(events: [Event], log: Int, behind: Duration) -> List<Text> {
  events.filter(event => event.source.log == log).map(event => {
    id = if event.id is some(own) { "id={own}" } else { "" }
    cause = match event.hint {
      :nothing => ""
      :id(named) => "cause={named}"
      :name(named) => "by={named}"
    }

    "{event.time - behind} {event.kind.name} {event.name} {event.value} {id} {cause}\n"
  })
}

// Writes each log by its own clock, and reads it with the shift that makes up for that.
fn home_of_files(events: [Event], shifts: [Duration], habits: Habits) -> Home {
  var opened = List<logs.Log>()
  for log, shift in shifts {
    io.save("./{log}.log", lines_of(events, log, behind: shift).join(""))
    opened.push(logs.Log.open("./{log}.log", "{log}.log", log, shift))
  }

  var followed = logs.Logs.new(opened)
  home_of(followed.read_news().events, habits)
}

// A history that begins with a fight, with its lines dealt out to three logs.
fn scattered(scenes: [Scene], strays: [Stray], deal: [Log; 7]) -> List<Event> {
  var events = dimmer_history(scenes, strays)
  for at, edit event in events { event.source.log = deal[at % 7] }
  events
}

test "shifted logs give the same links and findings as with their times rewritten" (
  scenes: List<Scene>,
  strays: List<Stray>,
  deal: [Log; 7],
  lags: [Lag; 3],
  habits: Habits,
) {
  run_as_written()
  events = scattered(scenes, strays, deal)
  shifted = home_of_files(events, lags.map(lag => lag.shift()), habits)
  rewritten = home_of_files(events, [0s, 0s, 0s], habits)
  expect shifted.findings() == rewritten.findings() and shifted.devices() == rewritten.devices()

  var steps = copy shifted.timeline.steps
  for edit step in steps { step.event.shift = 0s }
  expect steps == rewritten.timeline.steps and steps.size >= 12
}

test "each step of a saved example has the time of the line that it names" (
  scenes: List<Scene>,
  deal: [Log; 7],
  lags: [Lag; 3],
) {
  run_as_written()
  events = scattered(scenes, [], deal)
  home = home_of_files(events, lags.map(lag => lag.shift()), every_habit)
  files = [0, 1, 2].map(log => lines_of(events, log, behind: lags[log].shift()))
  for finding in home.findings() {
    example = Excerpt.of("", home.timeline, home.example(finding))
    saved = report.text(example, finding.shortest.length, ["0", "1", "2"])
    for at, row in saved.lines().last_items(example.rows.size) {
      source = example.rows[at].step.event.source
      expect row.ends_with(" {source.log}:{source.line}")
      expect row.words().get(1) == files[source.log][source.line - 1].words().first()
    }
  }
}
