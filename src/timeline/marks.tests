import system { FakeDisk }
import ../duels { by_timing, each_turn, turns }
import ../fights { Fight, fights_in }
import ../report
import ../samples
import ../screens { Bench, whole_screen }

with Fs, Disk, FileInfo, FileControl = FakeDisk.new()

fn marks(script: Str) -> Text { causes(script, samples.devices) }

test "a report is a repeat, offline, passing, back or a change, whichever fits first" {
  values = "opening opening open unavailable unavailable closing open open unavailable closed"
  script = values.words().map(value => "0 state blinds {value}").join("\n")
  expect marks(script) == "passing- =- - offline- =- passing- back- =- offline- -"
  expect marks(script.replace("state", "sensor")) == "- =- - - =- - - =- - -"
}

test "a passing report is linked to the latest request, for a minute or until a change" {
  request = "0 {each("command", "press")} blinds closed\n1 {each("command", "press")} blinds up\n"
  expect marks("{request}61 state blinds opening").ends_with(" passing1?")
  expect marks("{request}61.001 state blinds opening").ends_with(" passing-")
  expect marks("{request}5 state blinds half\n6 state blinds opening").ends_with(" passing-")
  expect marks("{request}5 state blinds opening by=timer").ends_with(" passing-")
}

test "only a report that's back in the requested state is linked to it, and none that's offline" {
  (told, link) = each(("on", "1?"), ("off", "-"), ("toggle", "-"))
  script = "0 state lamp on\n1 command lamp {told}\n2 state lamp unavailable\n3 state lamp on"
  expect marks(script) == "- - offline- back{link}"
}

test "any marked report is put down to a press of that name in the last 2 s" {
  start = "0 state blinds open\n5 press blinds up\n6 command blinds open by=timer\n"
  reports = "7 state blinds unavailable\n7 state blinds opening\n7 state blinds open"
  expect marks(start + reports) == "- - - offline1? passing1? back1?"
  expect marks(start + reports.replace("7", "7.001")) == "- - - offline- passing2? back2?"
}

test "a marked report is a cause by timing, name or id" {
  expect marks("0 state lamp unavailable id=u\n1 rule a\n9 rule b by=lamp\n9 rule c cause=u")
    == "offline- 0? 0? 0"
}

test "a marked report leaves a request for the change that answers it" {
  (told, links) = each(("on", "back2? - 2?"), ("toggle", "back- 2? -"))
  start = "0 state lamp on\n1 state lamp unavailable\n2 {each("command", "press")} lamp {told}\n"
  expect marks("{start}5 state lamp on\n6 state lamp off\n7 state lamp on")
    == "- offline- - {links}"
}

test "a ramp's number is passing just between the request and its state or its previous report" {
  start = "0 state dimmer 10\n1 {each("command", "press")} dimmer 100\n"
  expect marks("{start}5 state dimmer 70\n6 state dimmer 40") == "- - passing1? passing1?"
  expect marks("{start}5 state dimmer unavailable\n6 state dimmer 40") == "- - offline- passing1?"
  expect marks("{start}5 state dimmer {each("9", "101", "half")}") == "- - -"
  expect marks("{start}5 state dimmer 100\n6 state dimmer 70") == "- - 1? -"

  turned = "{start}5 state dimmer 70\n6 command dimmer 0\n7 state dimmer 40\n8 state dimmer 10"
  expect marks(turned) == "- - passing1? - passing3? passing3?"
}

test "a ramp needs a number to start from and one to go to" {
  expect marks("1 command dimmer 100\n2 state dimmer 55") == "- -"
  expect marks("0 state dimmer off\n1 command dimmer 100\n2 state dimmer 55") == "- - -"
  expect marks("0 state dimmer 10\n1 command dimmer toggle\n2 state dimmer 55") == "- - 1?"
}

test "a command or a press for up needs ids to be linked to a slow device's open" {
  (kind, request) = each(("command", "blinds is told up"), ("press", "a person presses blinds up"))
  script = "0 {kind} blinds up id=u\n0.5 state blinds opening\n15 state blinds open"
  screen = whole_screen(script, samples.devices)
  expect screen.contains("opening (passing) ?← {request}") and screen.contains("reports open │")
  expect whole_screen("{script} cause=u", samples.devices).contains("reports open ← {request}")
}

const fading = "0 state dimmer 10\n1 command dimmer 100\n"

test "a dimmer that stalls is waiting, and its report is only passing for a minute" {
  stalled = whole_screen("{fading}61 state dimmer 55\n90 state dimmer 55", samples.devices)
  expect stalled.contains("00:01:01.000 dimmer reports 55 (passing)")
  expect stalled.contains("00:01:30.000 dimmer reports 55 (no change)")
  expect stalled.contains("dimmer 10 (55) 00:00:00.000") and stalled.contains("Waiting dimmer")

  late = whole_screen("{fading}61.001 state dimmer 55\n90 state dimmer 55", samples.devices)
  expect late.contains("00:01:01.001 dimmer reports 55 │")
  expect late.contains("dimmer 55 00:01:01.001") and late.contains("Waiting dimmer")
}

test "a dimmer that's turned back on its way has obeyed once it's back" {
  screen = whole_screen(
    "{fading}2 state dimmer 55\n3 command dimmer 10\n4 state dimmer 30\n5 state dimmer 10",
    samples.devices,
  )
  expect screen.contains("reports 55 (passing)") and screen.contains("reports 30 (passing)")
  expect screen.contains("dimmer reports 10 (back) ?← dimmer is told 10 ")
  expect screen.contains("Findings (0)")
}

test "a marked report neither makes a fight nor breaks one, whoever caused it" {
  devices = "lamp {each("passing", "offline")} away"
  flapping = turns("a:on b:away a:on b:away a:on")
  expect fights_in(flapping).size == 1 and fights_in(flapping, devices) == []

  who = each("nobody", "hand", "relay", "a", "c")
  script = turns("a:on {who}:away b:off {who}:away {who}:off a:on b:off")
  expect fights_in(script) == [] and fights_in(script, devices) == ["lamp a/b x1 8 steps"]
}

test "a lamp that's behind may drop off and come back at any point of a fight" {
  var script = "0 state lamp on\n"
  for at in [10, 20] {
    script.add("{at} rule a by=timer\n{at} command lamp off\n")
    script.add("{at + 1} rule b by=timer\n{at + 1} command lamp on\n")
    script.add("{at + 3} state lamp off\n{at + 4} state lamp on\n")
  }

  gone = each(0..25)
  state = if gone is 13 | 23 { "off" } else { "on" }
  script.add("{gone}.2 state lamp unavailable\n{gone}.4 state lamp {state}")
  expect fights_in(script, samples.devices) == ["lamp a/b? x1 12 steps"]
}

test "a lamp that drops off the network is still fought over, if it comes back as it was" {
  script = turns(gap: 30.0, telling: by_timing)
    + "40 state lamp UNAVAILABLE\n41 state lamp unavailable\n45 state lamp off\n45.1 rule greet"
  screen = whole_screen(script, samples.devices)
  expect screen.contains("00:00:40.000 lamp reports unavailable (offline) │")
  expect screen.contains("00:00:41.000 lamp reports unavailable (no change) │")
  expect screen.contains("00:00:45.000 lamp reports off (back) │")
  expect screen.contains("rule greet fires ?← lamp reports off │")
  expect screen.contains("Findings (1)") and screen.contains("Fight? lamp: a ⇄ b 1× 00:01:30.400")

  changed = whole_screen(script.replace("45 state lamp off", "45 state lamp dim"), samples.devices)
  expect changed.contains("lamp reports dim │") and changed.contains("Findings (0)")
}

// Four turns in which two rules open and close the blinds.
fn traveling(has_ids: Bool) -> Text {
  var script = ""
  for turn in each_turn("sun:open shade:closed sun:open shade:closed", gap: 40.0) {
    passing = if turn.value == "open" { "opening" } else { "closing" }
    script.add("""
      {turn.at} rule {turn.who} id=r by=timer
      {turn.at + 0.1} command blinds {turn.value} id=c cause=r
      {turn.at + 0.5} state blinds {passing} cause=c
      {turn.at + 15.0} state blinds {turn.value} cause=c

      """)
  }

  if has_ids { return script }
  for field in ["id=r", "id=c", "cause=r", "cause=c"] { script = script.replace(field, "") }
  script
}

test "rules fight over blinds that travel, and the example has no passing report" {
  run_as_written()
  (has_ids, label, link) = each((true, "Fight", "←"), (false, "Fight?", "?←"))
  expect whole_screen(traveling(has_ids)).contains("Findings (0)")

  var bench = Bench.new(traveling(has_ids), (100, 120), samples.devices)
  screen = bench.screen("s")
  expect screen.contains("Findings (1)")
  expect screen.contains("{label} blinds: shade ⇄ sun 1× 00:02:15.000")
  expect screen.contains("00:00:00.500 blinds reports opening (passing) {link} blinds is told open")

  saved = Fs.files[
    "notes/{report.file_name(:fight(Fight { device: "blinds", rules: ("shade", "sun") }))}"
  ]
  expect saved.contains("Length: 12 events in 135.000000 seconds") and not saved.contains("passing")
}

test "blinds that are always turned back before they arrive show no fight" {
  script = traveling(true).lines().filter(line => not line.contains("state blinds open "))
  screen = whole_screen("0 state blinds closed\n{script.join("\n")}", samples.devices)
  expect screen.contains("Findings (0)") and screen.count("closed (back)") == 2
}

test "rules fight over a dimmer that fades, if it's said to ramp" {
  var script = "0 state dimmer 10\n"
  for turn in each_turn("bright:100 movie:10 bright:100 movie:10", start: 10.0) {
    script.add("""
      {turn.at} rule {turn.who} by=timer
      {turn.at + 0.1} command dimmer {turn.value}
      {turn.at + 0.5} state dimmer 55
      {turn.at + 1.0} state dimmer {turn.value}.0

      """)
  }

  screen = whole_screen(script, samples.devices)
  expect screen.contains("Findings (1)")
  expect screen.contains("Fight? dimmer: bright ⇄ movie 1× 00:00:41.000")
  expect whole_screen(script, "dimmer numeric").contains("Findings (0)")
}
