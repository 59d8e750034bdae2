// Moving about the screen. What it shows of each subject is tested with that subject.
import system { FakeDisk }
import ./duels { Telling, turns }
import ./logs { Batch }
import ./samples { circle, hallway }
import ./screens { Bench, down, end, escape, shift_tab, up }

with Fs, Disk, FileInfo, FileControl = FakeDisk.new()

test "each event is listed with its cause, and uncertain links are marked" {
  var bench = Bench.new(hallway, (80, 40))
  screen = bench.screen()
  expect screen.contains("00:00:01.000 rule light fires ← motion senses seen")
  expect screen.contains("00:00:02.000 lamp is told on ?← rule light fires")
  expect screen.contains("00:00:09.000 lamp reports on (no change)")
  expect screen.contains("00:00:09.000 rule night fires no earlier timer")
}

test "Enter opens the chain from the trigger to the selected event, and Esc closes it" {
  var bench = Bench.new(hallway)
  screen = bench.screen("{shift_tab}{up}{up}\r")
  expect screen.contains("What led to: lamp reports on")
  expect screen.contains("1 00:00:00.000 motion senses seen")
  expect screen.contains("2 00:00:01.000 rule light fires ← step 1")
  expect screen.contains("4 00:00:03.000 lamp reports on ?← step 3")
  expect screen.contains("home.log:4") and not screen.contains("night")
  expect bench.screen(up).contains("home.log:3")
  expect bench.selection(escape).starts_with("00:00:03.000")
}

test "the selection follows new events, unless the tester has moved it" {
  var bench = Bench.new(hallway)
  bench.add("10 rule a")
  expect bench.selection(shift_tab).contains("rule a")
  expect bench.selection(up).contains("rule night")
  bench.add("11 rule b")
  expect bench.selection().contains("rule night")
  _ = bench.screen(end)
  bench.add("12 rule c")
  expect bench.selection().contains("rule c")
}

test "a loop opens at its shortest example, whose steps can be traced further back" {
  var bench = Bench.new(circle)
  expect bench.selection() == "Loop eco → wake → eco 1× 00:00:23.000"
  example = bench.screen("\r")
  expect example.contains("1 00:00:21.000 rule wake fires ← further back")
  expect example.contains("3 00:00:23.000 rule wake fires ← step 2")
  expect bench.screen("{down}\r").contains("1 00:00:20.000 door senses open")
  expect bench.screen(escape).contains("further back")
  expect bench.screen(escape).contains("Findings (1)")
}

test "the selection and an open example stay put when a late line adds a finding above" {
  var bench = Bench.new(circle)
  _ = bench.screen("\r")
  bench.add("1 rule x\n2 rule x by=x\n3 rule x by=x")
  expect bench.screen("\r").contains("What led to: rule wake fires")
  _ = bench.screen(escape)
  expect bench.screen(escape).contains("Loop? x → x")
  expect bench.selection().contains("eco → wake")
}

test "the findings are listed by how much they matter, and are whole at 80 columns" {
  others = """
    0 rule x
    1 rule x by=x
    10 state bulb on
    11 command bulb on id=b1
    12 command bulb off id=b2
    13 state bulb off cause=b2
    14 state bulb on
    20 command fan on
    30 rule y id=y1
    31 rule y cause=y1

    """
  script = others + turns(start: 100.0, telling: Telling { command_lag: 0.0 })
  var bench = Bench.new("", (80, 40))
  bench.app.add(Batch { events: samples.events(script, start: samples.ten_o_clock) })
  expect bench.frame("").text().contains("""
    │Kind     What                                               Seen Latest       │
    │Fight    lamp: a ⇄ b                                          1× 10:02:10.000 │
    │Loop     y → y                                                1× 10:00:31.000 │
    │Waiting? bulb: hasn't obeyed yet                              1× 10:00:12.000 │
    │Waiting  fan: hasn't obeyed yet                               1× 10:00:20.000 │
    │Loop?    x → x                                                1× 10:00:01.000 │
    """)
}

test "no keys or clicks break a screen of any size" (
  is_empty: Bool,
  columns: u8,
  rows: u8,
  choices: List<u8>,
) {
  var bench =
    Bench.new(if is_empty { "" } else { "{hallway}\n{circle}" }, (Int(columns), Int(rows) / 4))
  _ = bench.frame("")
  for choice in choices.first_items(40) {
    events = bench.session.active_events()
    bench.session.send_event(events[choice % events.size])
    _ = bench.frame("")
  }
}
