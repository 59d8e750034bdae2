// Acts out a busy home, and checks the panel against who really made each change. Unlike the slow
// model, this knows nothing of how lines are linked or presses are followed.
import ./fights { Fight }
import ./home { Home }
import ./samples
import ./wording

type Switch = hall | porch
type Device = lamp | fan
type Word = on | off | toggle
type Report = nothing | state(Word) | sensor(Word)
type Automation = eco | wake | night

// An automation that's set off by a `change` undoes or repeats the device's latest one.
type Trigger = timer | motion | change

// A wall switch has a rule for each of its buttons, which may pass the press on to a scene's rule.
type Deed =
  | wall(Switch, Word, Report, has_scene: Bool, sets_both: Bool)
  | by_hand(Word)
  | automation(Automation, Trigger, Word)
  | noise

// How a line tells of its cause.
type Way = by_id | by_name | by_timing

// Times are in tenths of a second. Each line of an act follows the last by its lag, so acts
// overlap, and one may overtake another.
table Pause | tenths: Int {
  no_time   | 0
  instant   | 1
  moment    | 3
  second    | 10
  long      | 25
}

type Lag = Int where 0 <= it <= 100
data Act { pause: Pause, deed: Deed, device: Device, lags: [Lag; 5], ways: [Way; 5] }

// `cause` is the id and the name of the line that it really follows from.
data Line {
  time: Int,
  kind: Text,
  name: Text,
  value: Text,
  id: Text,
  cause: (Text, Text)?,
  way: Way,
  actor: Text,
  watches: Text? = none,  // a device whose latest change is the cause
}

const person = "a person"

// The lines of one act, each of which follows from the one before.
fn lines_of(act: Act, number: Int, start: Int) -> List<Line> {
  device = act.device.name
  var chain = List<(Text, Text, Text)>(), actor = Text(person)
  match act.deed {
    :wall(switch, word, report, has_scene, _) => {
      chain.push(("press", switch.name, word.name))
      if report is :state(said) { chain.push(("state", switch.name, said.name)) }
      if report is :sensor(said) { chain.push(("sensor", switch.name, said.name)) }
      chain.push(("rule", "{switch.name}_{word.name}", ""))
      if has_scene { chain.push(("rule", "scene_{word.name}", "")) }
      chain.append([("command", device, word.name), ("state", device, word.name)])
    }
    :by_hand(word) => chain.append([("press", device, word.name), ("state", device, word.name)])
    :automation(rule, trigger, word) => {
      actor = rule.name
      if trigger is :motion { chain.push(("sensor", "motion", "{number}")) }
      chain.push(("rule", rule.name, ""))
      chain.append([("command", device, word.name), ("state", device, word.name)])
    }
    :noise => chain.push(("sensor", "power", "{number}"))
  }

  var lines = List<Line>(), time = start, cause: (Text, Text)? = none
  for at, (kind, name, value) in chain {
    if at > 0 { time += act.lags[at - 1] }
    id = "{number}.{at}"
    way = act.ways[max(at - 1, 0)]
    lines.push(Line { time, kind, name, value, id, cause, way, actor })

    // A device's report names the rule, and not the command.
    cause = (id, if kind == "command" { chain[at - 1].1 } else { name })
  }

  if act.deed is :automation(_, :timer, _) { lines[0].cause = ("timer", "timer") }
  if act.deed is :automation(_, :change, _) { lines[0].watches = device }
  if act.deed is :wall(_, _, _, _, true) { lines.extend(for_other_device(lines.last_items(2))) }
  lines
}

// A second command and report from the same rule.
fn for_other_device(pair: [Line]) -> List<Line> {
  name = if pair[0].name == "lamp" { "fan" } else { "lamp" }
  command = Line { ..pair[0], name, id: "{pair[0].id}b" }
  rule = pair[1].cause else panic("a report follows its command")
  [command, Line { ..pair[1], name, id: "{pair[1].id}b", cause: (command.id, rule.1) }]
}

// What a device reports as soon as it's asked for a state.
type Detour = moving | nearly | gone

const detours_file = "* passing moving nearly\n* offline gone"

// The lines of an act, with these reports before each of a device's own, and with the same cause.
fn with_detours(lines: [Line], detours: [Detour]) -> List<Line> {
  var all = List<Line>()
  for at, line in lines {
    if line.is_from_device() {
      for number, detour in detours {
        all.push(Line {
          ..line,
          time: lines[at - 1].time,
          value: detour.name,
          id: "{line.id}-{number}",
        })
      }
    }

    all.push(line)
  }

  all
}

fn Line.is_from_device(self) -> Bool { @kind == "state" and Device.from_name(@name) is not none }

// What really happened to a device. `id` is that of its line.
data Change { id: Text, device: Text, value: Text, actor: Text }

data Day { devices_file: Text, script: Text = "", changes: List<Change> = [] }

// People and rules keep to their habits, so the acts are gone through four times.
fn Day.new(acts: [Act], detours: [Detour] = []) -> Day {
  var lines = List<Line>(), start = 0
  for round in 0..4 {
    for at, act in acts {
      start += act.pause.tenths
      lines.append(with_detours(lines_of(act, round * acts.size + at, start), detours))
    }
  }

  var day = Day { devices_file: if detours.is_empty() { "" } else { detours_file } }
  for line in lines.sorted_by(line => line.time) { day.log(line) }
  day
}

fn Day.latest(self, device: Str) -> Change? {
  @changes.last_where(change => change.device == device)
}

fn Day.log(edit self, take line: Line) {
  if line.watches is some(device) { line.cause = (@latest(device)?.id else "timer", device) }
  if line.is_from_device() and Detour.from_name(line.value) is none {
    was = @latest(line.name)?.value
    if line.value == "toggle" {
      line.value = if was == "on" { "off" } else { "on" }
    }

    if was != line.value {
      @changes.push(Change { id: line.id, device: line.name, value: line.value, actor: line.actor })
    }
  }

  field = match (line.way, line.cause) {
    (:by_id, some((id, _))) => "cause={id}"
    (:by_name, some((_, name))) => "by={name}"
    else => ""
  }

  seconds = "{line.time / 10}.{line.time % 10}"
  @script.add("{seconds} {line.kind} {line.name} {line.value} id={line.id} {field}\n")
}

// How often each pair of automations really undid each other twice running.
fn Day.fights(self) -> Map<Fight, Int> {
  var counts = Map<Fight, Int>()
  for device in Device.all {
    moves =
      @changes.filter(each => each.device == device.name).map(each => (each.actor, each.value))
    for at in 3..moves.size {
      rules = [moves[at].0, moves[at - 1].0].sorted()
      if moves[at - 3..at - 1] != moves[at - 1..at + 1] or rules[0] == rules[1] { continue }
      if rules[0] == person or rules[1] == person { continue }
      counts.increment(Fight { device: device.name, rules: (rules[0], rules[1]) })
    }
  }

  counts
}

fn Day.home(self) -> Home { samples.home_of(@script, @devices_file, longest_gap: 1h) }

// The hub logs rules and commands, and the radio logs the rest. Both only give whole seconds.
// `reused` says, round and round, whether a line's log had used its id before a reboot.
fn Day.home_of_two_logs(self, is_hub_first: Bool, reused: [Bool] = [false]) -> Home {
  var home = samples.home_of(longest_gap: 1h), events = samples.events(@script)
  for edit event in events {
    event.time = Moment.from_seconds(event.time.seconds())
    event.source.log = if (event.kind is :rule | :command) == is_hub_first { 0 } else { 1 }
  }

  var readings = samples.events("-3600 sensor lux dark\n".repeat(events.size))
  for at, edit reading in readings {
    if reused[at % reused.size] { reading.id = events[at].id }
    reading.source.log = events[at].source.log
  }

  home.add(readings + events)
  home
}

fn fights_shown(home: Home) -> Map<Fight, Int> {
  var counts = Map<Fight, Int>()
  for finding in home.findings() {
    if finding.pattern is :fight(fight) { counts[fight] = finding.count }
  }

  counts
}

// What "Changed by" says of this change.
fn author_shown(home: Home, change: Change) -> Text {
  at = home.timeline.steps.find_last_where(step => step.event.id == change.id)
  wording.author(at else panic("it was logged"), home.timeline)
}

fn expect_who_did_what(day: Day, home: Home) {
  for change in day.changes { expect author_shown(home, change) == change.actor }
  expect fights_shown(home) == day.fights()
}

fn expect_people_credited(day: Day, home: Home) {
  for change in day.changes {
    if change.actor == person { expect author_shown(home, change) == person }
  }
}

// All the other rules only act for people.
fn expect_only_automations_as_sides(home: Home) {
  for fight, _ in fights_shown(home) {
    for rule in [fight.rules.0, fight.rules.1] { expect Automation.from_name(rule) is not none }
  }
}

fn stated(act: Act) -> Act { Act { ..act, ways: [Way.by_id; 5] } }

test "if every line gives its cause's id, the panel knows just who did what" (acts: List<Act>) {
  day = Day.new(acts.first_items(6).map(act => stated(act)))
  home = day.home()
  expect_who_did_what(day, home)
  expect home.findings().all(finding => finding.is_certain)
}

fn act(pause: Pause, deed: Deed, device: Device = :lamp) -> Act {
  Act { pause, deed, device, lags: [1; 5], ways: [Way.by_id; 5] }
}

test "a day can hold a fight over one device while people use the other" {
  day = Day.new([
    act(:instant, :automation(:wake, :motion, :on)),
    act(:instant, :wall(:hall, :toggle, :state(:on), true, false), :fan),
    act(:second, :automation(:eco, :change, :off)),
    act(:second, :noise),
  ])

  expect day.changes.count(change => change.actor == person) == 4
  expect day.fights() == Map.of_pairs([(Fight { device: "lamp", rules: ("eco", "wake") }, 5)])
}

// README.md only promises to follow a press without ids if it reaches the device within 2 s.
fn prompt(take act: Act) -> Act {
  for edit lag in act.lags { lag %= 5 }
  act
}

test "a rule that only acts for people is never a side, however the lines are logged" (
  acts: List<Act>,
) {
  home = Day.new(acts.first_items(6).map(act => prompt(act))).home()
  expect_only_automations_as_sides(home)
}

test "people's lines, however they're logged, don't hide a fight that the log states" (
  acts: List<Act>,
) {
  // Each automation gets a trigger of its own, or it would share a chain with a person's change.
  day = Day.new(acts.first_items(6).map(act => match act.deed {
    :automation(rule, :change, word) => stated(Act { ..act, deed: :automation(rule, :timer, word) })
    :automation(_, _, _) => stated(act)
    else => act
  }))

  home = day.home()
  for change in day.changes {
    if change.actor != person { expect author_shown(home, change) == change.actor }
  }

  shown = fights_shown(home)
  for fight, count in day.fights() { expect (shown.get(fight) else 0) >= count }
}

test "a change that ids link to a press is the person's, however the rest is logged" (
  acts: List<Act>,
) {
  day = Day.new(acts.first_items(6).map(act => match act.deed {
    :wall(_, _, _, _, _) | :by_hand(_) => stated(act)
    :automation(_, _, _) | :noise => act
  }))

  expect_people_credited(day, day.home())
}

test "with ids, the panel knows who did what when two logs tie in time" (
  acts: List<Act>,
  is_hub_first: Bool,
) {
  day = Day.new(acts.first_items(6).map(act => stated(act)))
  expect_who_did_what(day, day.home_of_two_logs(is_hub_first))
}

test "a rule that only acts for people is never a side when two logs tie in time" (
  acts: List<Act>,
  is_hub_first: Bool,
) {
  home = Day.new(acts.first_items(6).map(act => prompt(act))).home_of_two_logs(is_hub_first)
  expect_only_automations_as_sides(home)
}

test "with ids, a person's change is theirs when two logs tie in time and reuse any of their ids" (
  acts: List<Act>,
  is_hub_first: Bool,
  reused: [Bool; 11],
) {
  day = Day.new(acts.first_items(6).map(act => stated(act)))
  expect_people_credited(day, day.home_of_two_logs(is_hub_first, reused))
}

test "with ids, the panel knows who did what when devices travel and drop off" (
  acts: List<Act>,
  detours: List<Detour>,
) {
  day = Day.new(acts.first_items(6).map(act => stated(act)), detours.first_items(5))
  expect_who_did_what(day, day.home())
}

test "a rule that only acts for people is never a side when devices travel and drop off" (
  acts: List<Act>,
  detours: List<Detour>,
) {
  home = Day.new(acts.first_items(6).map(act => prompt(act)), detours.first_items(5)).home()
  expect_only_automations_as_sides(home)
}

type Hub = Int where 0 <= it <= 2

// The lines are dealt out to hubs that each number their own from 1. No two have the same time.
test "when each log counts from 1, a link that's shown as certain is right" (
  acts: List<Act>,
  hubs: [Hub; 7],
) {
  events = samples.events(Day.new(acts.first_items(6).map(act => stated(act))).script)
  var logged = copy events, counts = [0; 3], numbers = Map<Text, Text>()
  for at, edit event in logged {
    event.time += 1us * at
    event.source.log = hubs[at % 7]
    counts[event.source.log] += 1
    number = "{counts[event.source.log]}"
    numbers[event.id else panic("each line has an id")] = number
    event.id = number
    if event.hint is :id(id) and numbers.get(id) is some(cause) { event.hint = :id(cause) }
  }

  var home = samples.home_of(longest_gap: 1h)
  home.add(logged)
  for at, step in home.timeline.steps {
    if step.link is some(link) and link.is_certain {
      shown = home.timeline.steps[link.cause].event
      real = events.first_where(other => events[at].hint is :id(id) and other.id == id)
        else panic("it had a cause")
      expect shown.kind == real.kind and shown.name == real.name and shown.value == real.value
    }
  }
}
