// Whether a device has obeyed, as devices.stet works it out.
import system { FakeDisk }
import ./event { Event }
import ./home { Home }
import ./report
import ./samples
import ./screens { Bench, squeezed, whole_screen }

with Fs, Disk, FileInfo, FileControl = FakeDisk.new()

// The state that the lamp has yet to go to after these events, which are a second apart.
fn awaited(events: Str, devices: Str = "") -> Text? {
  var script = ""
  for second, event in events.split(',').list() {
    script.add("{second} {event.trim().replace(" ", " lamp ")}\n")
  }

  home = samples.home_of(script, devices)
  home.timeline.steps[try home.devices()[0].unobeyed?.command].event.value
}

test "a device is waited for until it reports what it was told" {
  expect awaited("command on") == "on"
  expect awaited("state off, command on, state off") == "on"
  expect awaited("state off, command on, state dim") == "on"
  expect awaited("state off, command on, state on") is none
}

test "a device that's already in that state has obeyed" {
  expect awaited("state on, command on") is none
}

test "a device that has obeyed may change again" {
  expect awaited("command on, state on, state off") is none
  expect awaited("state on, command on, state off") is none
}

test "a command replaces the one before it" {
  expect awaited("command on, command off, state on") == "off"
  expect awaited("state on, command off, command on") is none
  expect awaited("state on, command off, command on, state off") == "on"
}

test "a lamp that carries out an older command is waiting, also if its report names the rule" {
  home = samples.home_of("""
    0 state lamp on
    1 rule eco id=e
    1 command lamp off
    2 rule wake
    2 command lamp on
    3 state lamp off {each("by=eco", "cause=e")}
    """)
  expect home.devices()[0].unobeyed?.command == 4
}

test "a lamp that has obeyed isn't waiting if the same rule is credited with its next change" {
  home = samples.home_of("1 rule a\n1 command lamp on\n2 state lamp on by=a\n9 state lamp off by=a")
  expect home.devices()[0].unobeyed is none
}

test "a person who asks for something else ends the wait" {
  expect awaited("state off, command on, press off") is none
  expect awaited("state off, command on, press on") == "on"
  expect awaited("state off, press off, command on") == "on"
  expect awaited("state off, command on, press off, press on") is none
}

test "a wait that a person ended doesn't come back when they later ask for the same" {
  start = "0 state lamp off\n1 command lamp on\n"
  overridden = "{start}5 press lamp dim\n5.2 state lamp dim\n600 press lamp on\n"
  waiting = "Waiting lamp: hasn't obeyed yet 1×"
  expect whole_screen("{start}600 press lamp on").contains("{waiting} 00:00:01.000")
  expect whole_screen("{overridden}601 command lamp on").contains("{waiting} 00:10:01.000")
  expect whole_screen(overridden).contains("Findings (0)")
}

test "any change obeys a toggle for good, and a repeat doesn't" {
  expect awaited("command toggle") == "toggle"
  expect awaited("command toggle, state off") is none
  expect awaited("state off, command toggle, state off") == "toggle"
  expect awaited("state off, command on, command toggle, state dim, state on") is none
  expect awaited("state off, command toggle, state on, command toggle") == "toggle"
}

test "a toggle is replaced or taken over like any other command" {
  expect awaited("state on, command toggle, command on") is none
  expect awaited("state on, command toggle, command on, state off") == "on"
  expect awaited("state off, command toggle, press off") is none
  expect awaited("state off, command toggle, press toggle") == "toggle"
}

const toggled = """
  0 state lamp off
  5 press button toggle
  5.05 rule flip
  5.1 command lamp toggle
  """

test "a lamp that's told to toggle has obeyed once it changes, and the person gets the credit" {
  screen = whole_screen("{toggled}\n5.4 state lamp on")
  expect screen.contains("Findings (0)") and screen.contains("lamp on 00:00:05.400 ? a person")
  expect screen.contains("lamp reports on ?← lamp is told toggle")
  expect whole_screen("{toggled}\n5.4 state lamp off").contains("Waiting lamp: hasn't obeyed yet")
}

test "a change obeys a toggle however late it is, but is only linked to it for a minute" {
  in_time = whole_screen("{toggled}\n65.1 state lamp on")
  expect in_time.contains("Findings (0)") and in_time.contains("reports on ?← lamp is told toggle")
  late = whole_screen("{toggled}\n65.101 state lamp on")
  expect late.contains("Findings (0)") and late.contains("00:01:05.101 lamp reports on │")
}

// The same, for a lamp that reports `away` when it's passing, or when it's offline.
fn awaited_with_marks(events: Str) -> Text? {
  expect awaited(events, "lamp passing away") == awaited(events, "lamp offline away")
  awaited(events, "lamp passing away")
}

test "a device is only already as it's told if its latest report says so" {
  expect awaited_with_marks("state on, state away, command on") == "on"
  expect awaited_with_marks("state on, state away, state on, command on") is none
  expect awaited_with_marks("state on, state away, command away, state on") is none
}

test "a marked report obeys a command for its own value, and no toggle" {
  expect awaited_with_marks("state on, state away, command on, state on") is none
  expect awaited_with_marks("state on, state away, command on, state on, state off") is none
  expect awaited_with_marks("command away, state away") is none
  expect awaited_with_marks("state on, command toggle, state away, state on") == "toggle"
}

test "a device that has obeyed isn't waiting because of a change from before that" {
  expect awaited_with_marks("command on, state on, command on, state away") is none
  expect awaited_with_marks("command on, state on, command away, state away, state on") is none
}

test "a device that carries out an older command waits until it reports what it was last told" {
  behind = "state on, command off, command on, state away"
  expect awaited_with_marks(behind) is none
  expect awaited_with_marks("{behind}, state off, state away") == "on"
  expect awaited_with_marks("{behind}, state off, state away, state off") == "on"
  expect awaited_with_marks("{behind}, state off, state on") is none

  strayed = "command off, command away, state away, state off"
  expect awaited_with_marks(strayed) == "away"
  expect awaited_with_marks("{strayed}, state away, state off") is none
}

const late_lamp = """
  0 state lamp on
  10 command lamp off id=c1
  11 command lamp on id=c2
  12 state lamp off cause=c1

  """

test "a device that carried out an old command late is still waiting after other reports" {
  outage = "{late_lamp}20 state lamp unavailable\n25 state lamp off\n"
  screen = whole_screen(outage)
  expect screen.contains("Waiting lamp: hasn't obeyed yet 1× 00:00:11.000")
  expect screen.contains("lamp off 00:00:25.000 on ")
  expect whole_screen("{outage}30 state lamp on\n40 state lamp dim").contains("Findings (0)")

  late_heat = late_lamp.replace("lamp on", "heat 21").replace("lamp off", "heat 17")
  drifted = whole_screen("{late_heat}20 state heat 17.5", samples.devices)
  expect drifted.contains("Waiting heat") and drifted.contains("heat 17.5 00:00:20.000 21 ")
}

const replaced_command = "0 state lamp on\n10 command lamp on id=c1\n20 command lamp off id=c2\n"

test "a wait that rests on a guess has a ?, in the lists, on its page and in its file" {
  run_as_written()
  (rest, mark) = each(
    ("20.3 state lamp off cause=c2\n50 state lamp on", "?"),
    ("20.3 state lamp off cause=c2\n50 state lamp on cause=c1", ""),
    ("", ""),
  )
  var bench = Bench.new(replaced_command + rest)
  expect bench.selection() == "Waiting{mark} lamp: hasn't obeyed yet 1× 00:00:20.000"
  since = if rest.is_empty() { "00:00:00.000" } else { "00:00:50.000" }
  expect bench.screen().contains(squeezed("lamp on {since} {mark} off │"))

  page = bench.screen("\rs")
  expect page.contains("╭ Waiting{mark} lamp") and page.contains("1 00:00:20.000 lamp is told off")
  saved = Fs.files["notes/{report.file_name(:waiting("lamp"))}"]
  expect saved.starts_with("Waiting{mark} lamp: hasn't obeyed yet\nLength: 1 event in 0.000000")
}

test "a late change with a certain link takes the ? off a wait, which stays dismissed" {
  var bench = Bench.new("{replaced_command}20.3 state lamp off cause=c2\n50 state lamp on")
  expect bench.selection("dh").starts_with("Waiting? lamp")
  bench.add("51 state lamp dim cause=c1\n52 state lamp on")
  expect bench.selection().starts_with("Waiting lamp")
  expect bench.screen().contains("Dismissed findings (1)")

  bench.add("53 state lamp off\n54 state lamp on by=wake\n9 rule wake")
  expect bench.selection().starts_with("Waiting? lamp")
}

type Wish = on | off | toggle
type Delay = Int where 0 <= it <= 60

// The lamp does as it's told, `delay` seconds later. Before that it may repeat its old state.
data Turn { wish: Wish, delay: Delay, repeats_first: Bool, gives_id: Bool }

test "a lamp is waiting just until it does as it's told, and its command gets the credit" (
  turns: List<Turn>,
) {
  var home = samples.home_of("0 state lamp off"), state = "off"
  for number, turn in turns.first_items(12) {
    at = (number + 1) * 70
    wanted = match turn.wish {
      :toggle => if state == "on" { "off" } else { "on" }
      else => turn.wish.name
    }

    field = if turn.gives_id { "cause=c" } else { "" }
    command = home.timeline.steps.size
    repeat = if turn.repeats_first { "{at} state lamp {state} {field}" } else { "" }
    home.add(samples.events("{at} command lamp {turn.wish.name} id=c\n{repeat}"))
    expect (home.devices()[0].unobeyed?.command == command) == (wanted != state)

    home.add(samples.events("{at + turn.delay} state lamp {wanted} {field}", log: 1))
    lamp = home.devices()[0]
    expect lamp.unobeyed is none
    if wanted != state {
      link = home.timeline.steps[lamp.change else panic("it has changed")].link
      expect link?.cause == command and link?.is_certain == turn.gives_id
    }

    state = wanted
  }
}

type Request = command(Wish) | press(Wish) | press_elsewhere(Wish)

test "a lamp that never answers is waiting from each command until a person overrides it" (
  requests: List<Request>,
) {
  var home = samples.home_of("0 state lamp dim"), pending: (Int, Wish)? = none
  for at, request in requests.first_items(16) {
    line = match request {
      :command(wish) => "command lamp {wish.name}"
      :press(wish) => "press lamp {wish.name}"
      :press_elsewhere(wish) => "press fan {wish.name}"
    }

    if request is :command(wish) { pending = (at + 1, wish) }
    if request is :press(wish) and pending?.1 != wish { pending = none }
    home.add(samples.events("{(at + 1) * 100} {line}"))
    expect home.devices()[0].unobeyed?.command == pending?.0
  }
}

type Credit = nothing | command_id | rule_id | rule_name
data Errand { wish: Wish, credit: Credit }

// Rules tell the lamp what to do faster than it answers. It then works through their commands.
test "a lamp that's behind is waiting just while it isn't as last told, whatever its reports name" (
  errands: List<Errand>,
  ends_on: Bool,
  is_one_rule: Bool,
) {
  last = Errand { wish: if ends_on { :on } else { :off }, credit: :nothing }
  queue = errands.first_items(8) + [last]
  names = List.filled_by(queue.size, at => "rule{if is_one_rule { 0 } else { at }}")
  var script = "0 state lamp off\n", state = "off", has_changed = false
  for at, errand in queue {
    script.add("1 rule {names[at]} id=r{at}\n1 command lamp {errand.wish.name} id=c{at}\n")
  }

  for at, errand in queue {
    was = copy state
    state = match errand.wish {
      :toggle => if state == "on" { "off" } else { "on" }
      else => errand.wish.name
    }

    // Timing alone can only match a command to the first change that could be its answer.
    field = match errand.credit {
      :nothing if not has_changed => ""
      :nothing | :command_id => "cause=c{at}"
      :rule_id => "cause=r{at}"
      :rule_name => "by={names[at]}"
    }

    if state != was { has_changed = true }
    script.add("2 state lamp {state} {field}\n")
    home = samples.home_of(script)
    expect (home.devices()[0].unobeyed is none) == (state == last.wish.name)
  }
}

// A line of a lamp that may do anything, and may name any recent line as its cause.
data Happening { what: What, word: Word, hint: Hint, is_much_later: Bool }

// Each case is drawn equally often, so the three kinds of report only make half of the lines
// reports. It takes several in a row to leave a lamp waiting again and then move it on.
type What = command | report | second_report | third_report | rule | press
type Word = on | off | dim | away | toggle
type Hint = nothing | id(lines_back: u8) | rule_name

// It begins behind with its commands, since that's when it may come to be waiting again.
fn unruly_lamp(happenings: [Happening]) -> List<Event> {
  var script = "0 state lamp on\n0 rule off id=1\n0 command lamp off id=2\n0 command lamp on id=3\n"
  var second = 0
  for at, each in happenings.first_items(20) {
    second += if each.is_much_later { 20 } else { 1 }
    line = match each.what {
      :command | :press => "{each.what.name} lamp {each.word.name}"
      :report | :second_report | :third_report => "state lamp {each.word.name}"
      :rule => "rule {each.word.name}"
    }

    field = match each.hint {
      :id(lines_back) if line.starts_with("state") => "cause={at + 3 - lines_back % 8}"
      :rule_name => "by={each.word.name}"
      else => ""
    }

    script.add("{second} {line} id={at + 4} {field}\n")
  }

  samples.events(script)
}

table Away | devices: Str {
  change   | ""
  passing  | "lamp passing away"
  offline  | "lamp offline away"
}

test "a wait lasts until the lamp obeys, is overridden or gets a newer command" (
  happenings: List<Happening>,
  away: Away,
) {
  var home = samples.home_of("", away.devices), awaited: Size? = none
  for at, event in unruly_lamp(happenings) {
    home.add([event])
    now = home.devices()[0].unobeyed?.command
    if awaited is some(command) and event.kind is not :command {
      wanted = home.timeline.steps[command].event.value
      has_ended = match event.kind {
        :state if wanted == "toggle" => home.timeline.steps[at].is_change()
        :state => event.value == wanted
        :press => event.value != wanted
        else => false
      }

      expect now == if has_ended { none } else { awaited }
    }

    awaited = now
  }
}

// Whether the lamp's wait is certain, if it has one.
fn wait_in(home: Home) -> Bool? {
  home.findings().first_where(finding => finding.pattern is :waiting(_))?.is_certain
}

test "a wait is certain just if it's still there once the reports' uncertain links are cut" (
  happenings: List<Happening>,
  away: Away,
) {
  var home = samples.home_of("", away.devices), unguessed = copy home
  for at, event in unruly_lamp(happenings) {
    home.add([event])
    is_cut = event.kind is :state and home.timeline.steps[at].link?.is_certain == false
    unguessed.add([if is_cut { Event { ..event, hint: :id("nothing") } } else { event }])
    expect (wait_in(home) == true) == (wait_in(unguessed) is not none)
  }
}
