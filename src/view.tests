import system { FakeDisk }
import ./duels { Telling, by_timing, turns }
import ./fights { Fight }
import ./logs { Batch }
import ./loops { Loop }
import ./report
import ./samples { circle, hallway }
import ./screens { Bench, down, end, escape, shift_tab, up }

with Fs, Disk, FileInfo, FileControl = FakeDisk.new()

test "each event is listed with its cause, and uncertain links are marked" {
  var bench = Bench.new(hallway, (80, 40))
  screen = bench.screen()
  expect screen.contains("00:00:01.000 rule light fires ← motion senses seen")
  expect screen.contains("00:00:02.000 lamp is told on ?← rule light fires")
  expect screen.contains("00:00:09.000 lamp reports on (no change)")
  expect screen.contains("00:00:09.000 rule night fires no earlier timer")
}

test "Enter opens the chain from the trigger to the selected event, and Esc closes it" {
  var bench = Bench.new(hallway)
  screen = bench.screen("{shift_tab}{up}{up}\r")
  expect screen.contains("What led to: lamp reports on")
  expect screen.contains("1 00:00:00.000 motion senses seen")
  expect screen.contains("2 00:00:01.000 rule light fires ← step 1")
  expect screen.contains("4 00:00:03.000 lamp reports on ?← step 3")
  expect screen.contains("home.log:4") and not screen.contains("night")
  expect bench.screen(up).contains("home.log:3")
  expect bench.selection(escape).starts_with("00:00:03.000")
}

test "the selection follows new events, unless the tester has moved it" {
  var bench = Bench.new(hallway)
  bench.add("10 rule a")
  expect bench.selection(shift_tab).contains("rule a")
  expect bench.selection(up).contains("rule night")
  bench.add("11 rule b")
  expect bench.selection().contains("rule night")
  _ = bench.screen(end)
  bench.add("12 rule c")
  expect bench.selection().contains("rule c")
}

test "a loop opens at its shortest example, whose steps can be traced further back" {
  var bench = Bench.new(circle)
  expect bench.selection() == "Loop eco → wake → eco 1× 00:00:23.000"
  example = bench.screen("\r")
  expect example.contains("1 00:00:21.000 rule wake fires ← further back")
  expect example.contains("3 00:00:23.000 rule wake fires ← step 2")
  expect bench.screen("{down}\r").contains("1 00:00:20.000 door senses open")
  expect bench.screen(escape).contains("further back")
  expect bench.screen(escape).contains("Findings (1)")
}

test "a loop around another is named by its own links, and dismissing it hides no other" {
  var bench = Bench.new("""
    0 rule a id=1
    1 rule b id=2 cause=1
    2 rule c id=3 cause=2
    3 rule b id=4 cause=3
    4 rule a id=5 cause=4
    """)
  expect bench.selection() == "Loop b → c → b 1× 00:00:03.000"
  expect bench.selection(down) == "Loop a → b → a 1× 00:00:04.000"
  expect bench.screen("\r").contains("5 00:00:04.000 rule a fires ← step 4")
  _ = bench.screen(escape)
  expect bench.screen("d").contains("Findings (1, and 1 dismissed)")

  bench.add("""
    10 rule a id=11
    11 rule c id=12 cause=11
    12 rule b id=13 cause=12
    13 rule a cause=13
    """)
  expect bench.screen().contains("Loop a → c → b → a 1× 00:00:13.000")
  expect bench.selection("h") == "Loop a → b → a 1× 00:00:04.000"
}

test "the selection and an open example stay put when a late line adds a finding above" {
  var bench = Bench.new(circle)
  _ = bench.screen("\r")
  bench.add("1 rule x\n2 rule x by=x\n3 rule x by=x")
  expect bench.screen("\r").contains("What led to: rule wake fires")
  _ = bench.screen(escape)
  expect bench.screen(escape).contains("Loop? x → x")
  expect bench.selection().contains("eco → wake")
}

test "the findings are listed by how much they matter, and are whole at 80 columns" {
  others = """
    0 rule x
    1 rule x by=x
    10 state bulb on
    11 command bulb on id=b1
    12 command bulb off id=b2
    13 state bulb off cause=b2
    14 state bulb on
    20 command fan on
    30 rule y id=y1
    31 rule y cause=y1

    """
  script = others + turns(start: 100.0, telling: Telling { command_lag: 0.0 })
  var bench = Bench.new("", (80, 40))
  bench.app.add(Batch { events: samples.events(script, start: samples.ten_o_clock) })
  expect bench.frame("").text().contains("""
    │Kind     What                                               Seen Latest       │
    │Fight    lamp: a ⇄ b                                          1× 10:02:10.000 │
    │Loop     y → y                                                1× 10:00:31.000 │
    │Waiting? bulb: hasn't obeyed yet                              1× 10:00:12.000 │
    │Waiting  fan: hasn't obeyed yet                               1× 10:00:20.000 │
    │Loop?    x → x                                                1× 10:00:01.000 │
    """)
}

test "d dismisses just the selected finding, even if it's seen again, and r restores it" {
  run_as_written()
  var bench = Bench.new("{circle}\n24 command fan on")
  screen = bench.screen("d")
  expect screen.contains("Findings (1, and 1 dismissed)") and not screen.contains("Loop")
  expect screen.contains("You dismissed eco → wake → eco")
  bench.add("30 rule eco by=wake")
  expect bench.selection().contains("fan: hasn't obeyed") and not bench.screen().contains("Loop")
  expect bench.selection("h").contains("Loop eco → wake → eco 2×")
  expect not bench.screen().contains("You dismissed")
  expect bench.screen("rh").contains("Findings (2)")
}

test "a dismissal that can't be saved says so, and hides nothing" {
  run_as_written()
  Fs.free_bytes = 0
  var bench = Bench.new(circle)
  screen = bench.screen("d")
  expect screen.contains("Not dismissed") and screen.contains("Findings (1)")
}

test "a finding isn't restored if the list of dismissals is damaged, which is left alone" {
  run_as_written()
  var bench = Bench.new("0 command fan on")
  _ = bench.screen("d")
  Fs.write_file("notes/dismissed.json", "[oops")
  screen = bench.screen("hr")
  expect screen.contains(`Not restored: "dismissed.json"`)
  expect screen.contains("Dismissed findings (1)") and Fs.files["notes/dismissed.json"] == "[oops"
}

test "s saves the shortest example so far, with its uncertain links marked" {
  run_as_written()
  path = "notes/{report.file_name(:self_trigger(Loop { rules: ["eco", "wake"] }))}"
  var bench = Bench.new(circle)
  expect bench.screen("s").contains("Saved {path}")
  expect Fs.files[path].contains("Length: 3 events in 2.000000 seconds")

  _ = bench.screen("\r")
  bench.add("30 rule wake by=door id=w\n30 rule eco cause=w\n30.5 rule wake by=eco")
  expect bench.screen("s").contains("Saved {path}")
  expected = """
    Loop eco → wake → eco
    Length: 3 events in 0.500000 seconds
    ← is a cause that the log states, and ?← is uncertain. Times are in UTC.

    1  1970-01-01T00:00:30.000Z  rule wake fires  ?← further back  home.log:1
    2  1970-01-01T00:00:30.000Z  rule eco fires   ← step 1         home.log:2
    3  1970-01-01T00:00:30.500Z  rule wake fires  ?← step 2        home.log:3

    """
  expect Fs.files[path].utf8() == expected

  var next_day = Bench.new(circle)
  expect next_day.screen("s").contains("already") and Fs.files[path].utf8() == expected
}

fn lamp_file(ending: Str) -> Text {
  name = report.file_name(:fight(Fight { device: "lamp", rules: ("a", "b") }))
  "notes/{name.trim_suffix(".txt")}{ending}"
}

test "a replaced example is kept with its remarks, and the notice names both files" {
  run_as_written()
  (path, old1, old2) = (lamp_file(".txt"), lamp_file(".old1.txt"), lamp_file(".old2.txt"))
  var bench = Bench.new(turns(gap: 30.0, telling: by_timing))
  _ = bench.screen(each("s", "\rs"))
  remarked = concat([Fs.files[path], "Seen on firmware 2.1 only.\n"])
  Fs.write_file(path, remarked)
  expect bench.screen("s").contains("already")
  expect Fs.files.keys() == [path] and Fs.files[path] == remarked

  bench.add(turns(start: 1000.0, gap: 10.0, telling: by_timing))
  screen = bench.screen("s")
  second = copy Fs.files[path]
  expect second.contains("Length: 12 events in 30.400000 seconds")
  expect Fs.files.get(old1) == remarked
  expect screen.contains("Saved {path}") and screen.contains(old1)

  bench.add(turns(start: 2000.0, gap: 5.0, telling: by_timing))
  expect bench.screen("s").contains(old2)
  expect Fs.files[path].contains("Length: 12 events in 15.400000 seconds")
  expect Fs.files[old2] == second and Fs.files[old1] == remarked
  expect bench.screen("s").contains("Saved {path}") and Fs.files.size == 3
}

test "an example isn't replaced if there's no room to keep it" {
  run_as_written()
  var bench = Bench.new(turns(gap: 30.0, telling: by_timing))
  _ = bench.screen("s")
  path = lamp_file(".txt")
  Fs.write_file(path, concat([Fs.files[path], "A long remark.\n".repeat(2000)]))
  before = copy Fs.files
  Fs.free_bytes = 10_000
  bench.add(turns(start: 1000.0, gap: 10.0, telling: by_timing))
  screen = bench.screen("s")
  expect screen.contains("Not saved") and screen.contains("full") and Fs.files == before
}

test "an example that can't be saved says so" {
  run_as_written()
  var bench = Bench.new("0 command fan on")
  Fs.free_bytes = 0
  expect bench.screen("\rs").contains("Not saved")
  bench.add("1 state fan on")
  expect bench.screen("s").contains("the logs no longer show this")
}

// A loop through a lamp whose log is 2 s slow.
fn slow_lamp() -> Bench {
  var bench =
    Bench.new("10 rule a id=r by=timer\n10.1 command lamp on id=c cause=r\n11 rule a cause=s")
  bench.add("8.4 state lamp on id=s cause=c", log: 1, shift: 2s)
  bench
}

test "a page with a shifted step gives each step's logged time and its shift" {
  var bench = slow_lamp()
  screen = bench.screen(each("\r{down}{down}", "\r{down}{down}\r", "\t\r", "{shift_tab}{up}\r"))
  expect screen.contains("# Logged Shift Event Cause")
  expect screen.contains("1 00:00:10.000 rule a fires no earlier timer")
  expect screen.contains("3 00:00:08.400 +2s lamp reports on ← step 2")
  expect screen.contains("Logged for 1970-01-01T00:00:08.400Z at other.log:1")
  expect screen.contains("Counts as 1970-01-01T00:00:10.400Z")
}

test "a shifted step's row fits whole at 80 columns" {
  (shift, value, row) = each(
    (1700ms, "unavailable", "+1.7s lamp reports unavailable (offline)"),
    (-24h, "unavailable", "-24h0m0s lamp reports unavailable (offline)"),
    (24h - 1us, "on", "+23h59m59.999999s lamp reports on"),
  )
  var bench = Bench.new("", devices: samples.devices)
  bench.add("8.4 state lamp {value} by=timer", shift: shift)
  expect bench.screen("\t\r").contains("1 00:00:08.400 {row} no earlier timer")
}

test "a page with no shifted step gives one time" {
  var bench = slow_lamp()
  screen = bench.screen("\r{down}\r")
  expect screen.contains("# Time Event Cause")
  expect screen.contains("2 00:00:10.100 lamp is told on ← step 1")
}

test "pages with and without a shifted step can follow each other" {
  var bench = slow_lamp()
  expect bench.screen("{shift_tab}{up}{up}\r").contains("# Time Event Cause")
  _ = bench.screen(escape)
  expect bench.screen("{down}\r").contains("3 00:00:08.400 +2s lamp reports on ← step 2")
  _ = bench.screen(escape)
  expect bench.screen("{up}\r").contains("# Time Event Cause")
}

test "a saved example with a shifted step gives both times, and says which is which" {
  run_as_written()
  var bench = slow_lamp()
  _ = bench.screen("s")
  expect Fs.files["notes/{report.file_name(:self_trigger(Loop { rules: ["a"] }))}"].utf8() == """
    Loop a → a
    Length: 4 events in 1.000000 seconds
    ← is a cause that the log states, and ?← is uncertain. Times are in UTC.
    Each step has the time in its log, and then the time after --shift, which the length goes by.

    1  1970-01-01T00:00:10.000Z  1970-01-01T00:00:10.000Z  rule a fires     no earlier timer  home.log:1
    2  1970-01-01T00:00:10.100Z  1970-01-01T00:00:10.100Z  lamp is told on  ← step 1          home.log:2
    3  1970-01-01T00:00:08.400Z  1970-01-01T00:00:10.400Z  lamp reports on  ← step 2          other.log:1
    4  1970-01-01T00:00:11.000Z  1970-01-01T00:00:11.000Z  rule a fires     ← step 3          home.log:3

    """
}

test "no keys or clicks break a screen of any size" (
  is_empty: Bool,
  columns: u8,
  rows: u8,
  choices: List<u8>,
) {
  var bench =
    Bench.new(if is_empty { "" } else { "{hallway}\n{circle}" }, (Int(columns), Int(rows) / 4))
  _ = bench.frame("")
  for choice in choices.first_items(40) {
    events = bench.session.active_events()
    bench.session.send_event(events[choice % events.size])
    _ = bench.frame("")
  }
}
