// Checks the home against a slow model, written from README.md and NOTES.md, that searches the
// whole history for each answer. It shares nothing with the code but the type of an event.
import io
import system { FakeDisk }
import ./event { Event, Kind, Source }
import ./excerpt { Excerpt }
import ./fights { Fight }
import ./home { Home, Pattern }
import ./logs
import ./loops { Loop }
import ./report
import ./samples
import ./wording

// With so few names, values and ids, random events often meet.
type Name = lamp | fan | a | b | c
type Value = on | off | toggle
type Pause = zero | second | two_seconds | minute | long
type Hint = nothing | id(Value) | name(Name) | previous
type Log = Int where 0 <= it <= 2

// Random single events seldom add up to a fight, so `duel` has two rules take turns. Nor do
// they often meet on one device, so `lamp` is an event of the lamp that names no cause. `lapse`
// takes the cause off a recent event, which leaves just one guess among stated links.
// `namesake` has a log use the id of a recent event as well, just before or after it.
type Scene =
  | single(Pause, Kind, Name, Value, id: Value?, hint: Hint, Log)
  | duel(Pause, Name, turns: u8, rule_hint: Hint, has_ids: Bool, has_commands: Bool)
  | lamp(Pause, Kind, Value)
  | lapse(events_back: u8)
  | namesake(events_back: u8, Log, Difference, is_after: Bool)

type Difference = nothing | kind | name | value

const longest_gap = 60s

table pause_time(pause: Pause) -> Duration {
  :zero        => 0s
  :second      => 1s
  :two_seconds => 2s
  :minute      => 60s
  :long        => 61s
}

fn written(hint: Hint, previous_id: Str) -> event.Hint {
  match hint {
    :nothing => :nothing
    :id(id) => :id(id.name)
    :name(other) => :name(other.name)
    :previous => :id(previous_id)
  }
}

fn add(edit events: List<Event>, pause: Pause, kind: Kind, name: Str, value: Str, hint: Hint) {
  number = events.size
  events.push(Event {
    time: (events.last()?.time else Moment.epoch()) + pause_time(pause),
    kind,
    name,
    value: if kind is :rule { "" } else { value },
    id: "{number}",
    hint: written(hint, previous_id: "{number - 1}"),
    source: Source { log: 0, line: number, serial: number },
  })
}

// The events, in the order that they happened.
fn history(scenes: [Scene]) -> List<Event> {
  var events = List<Event>()
  for scene in scenes.first_items(16) {
    match scene {
      :single(pause, kind, name, value, id, hint, log) => {
        add(edit events, pause, kind, name.name, value.name, hint)
        edit added = events[events.size - 1]
        if id is some(shared_id) { added.id = shared_id.name }
        added.source.log = log
      }
      :duel(pause, rival, turns, rule_hint, has_ids, has_commands) => for turn in 0
          ..Int(turns) % 7 {
        (rule, value) = if turn % 2 == 0 { ("a", "on") } else { (rival.name, "off") }
        hint: Hint = if has_ids { :previous } else { :nothing }
        add(edit events, pause, :rule, rule, "", rule_hint)
        if has_commands { add(edit events, :zero, :command, "lamp", value, hint) }
        add(edit events, :zero, :state, "lamp", value, hint)
      }
      :lamp(pause, kind, value) => add(edit events, pause, kind, "lamp", value.name, :nothing)
      :lapse(events_back) => if edit events.get(events.size - 1 - events_back % 12) is some(event) {
        event.hint = :nothing
      }
      :namesake(events_back, log, difference, is_after) => {
        at = events.size - 1 - events_back % 12
        var other = copy events.get(at) else continue
        other.source = Source { log, line: events.size, serial: 0 }
        match difference {
          :nothing => {}
          :kind => other.kind = if other.kind is :sensor { :state } else { :sensor }
          :name => other.name = "fan"
          :value => other.value = "dim"
        }

        events.insert(if is_after { at + 1 } else { at }, other)
      }
    }
  }

  for serial, edit event in events { event.source.serial = serial }
  var happened = List<Event>()
  while not events.is_empty() {
    happened.push(events.remove(next_to_happen(events, happened)))
  }

  happened
}

// Of each log's first line at the earliest time that's left, the one that goes next.
fn next_to_happen(left: [Event], past: [Event]) -> Int {
  now = left.filter(event => event.time == left[0].time)
  var heads = [0, 1, 2].filter_map(log => now.find_where(event => event.source.log == log))
  free = heads.filter(at => {
    :id(id) = now[at].hint else return true
    now[at].kind is :press or past.any(event => event.id == id) or now.all(event => event.id != id)
  })

  if not free.is_empty() { heads = free }
  unheld = heads.filter(at => not waits_for_press(now[at], now, past))
  if not free.is_empty() and not unheld.is_empty() { heads = unheld }
  heads.first_where(at => {
    now.any(event => event.kind is :press and event.source.log == now[at].source.log)
  }) else heads[0]
}

// Whether a line gives the id of another log's line that's left, and is a press or linked to one.
// That goes by how things stood when the line became the next in its log.
fn waits_for_press(line: Event, now: [Event], past: [Event]) -> Bool {
  :id(id) = line.hint else return false
  log = line.source.log
  last_gone = past.find_last_where(event => event.time < line.time or event.source.log == log)
  gone = past[..(last_gone else -1) + 1]
  others = (past[gone.size..] + now).filter(event => event.source.log != log)

  var linked = others.filter(event => event.kind is :press)
  for _ in others {
    linked = others.filter(event => {
      :id(cause) = event.hint else return event.kind is :press
      own = others.last_where(other => {
        other.id == cause
          and other.source.log == event.source.log
          and other.source.serial < event.source.serial
      })

      event.kind is :press
        or linked.any(other => other.id == cause and other.source.log != event.source.log)
        or if own is some(earlier) { linked.has(earlier) } else { leads_to_press(cause, gone) }
    })
  }

  line.kind is not :press and linked.any(event => event.id == id and now.has(event))
}

fn leads_to_press(id: Str, past: [Event]) -> Bool {
  at = past.find_last_where(event => event.id == id) else return false
  past[at].kind is :press or (past[at].hint is :id(cause) and leads_to_press(cause, past[..at]))
}

// The same events as the lines of one log, so that they stay in this order.
fn in_one_log(take events: List<Event>) -> List<Event> {
  for serial, edit event in events {
    event.source = Source { log: 0, line: event.source.line, serial }
  }

  events
}

// What the devices file says. Any device may be offline, and the rest is about the lamp.
data Habits { passing: Passing? = none, has_offline: Bool = false, numbers: Numbers? = none }
type Passing = moving | dim
type Numbers = numeric | ramps

fn Habits.file(self) -> Text {
  var file = ""
  if @passing is some(word) { file.add("lamp passing {word.name}\n") }
  if @has_offline { file.add("* offline gone\n") }
  if @numbers is some(habit) { file.add("lamp {habit.name}\n") }
  file
}

// A line that's slipped into a history, at the time of the event before it.
data Stray { after: u8, kind: StrayKind, reading: Reading, hint: Hint? }

// Most strays are reports.
table StrayKind | kind: Kind | device: Str {
  report        | :state     | "lamp"
  second_report | :state     | "lamp"
  third_report  | :state     | "lamp"
  command       | :command   | "lamp"
  press         | :press     | "lamp"
  sensor        | :sensor    | "lamp"
  fan_report    | :state     | "fan"
}

table Reading | written: Str {
  moving      | "moving"
  dim         | "dim"
  gone        | "gone"
  off         | "09"
  low         | "30"
  half        | "55.50"
  on          | "100.0"
}

// The history of a dimmer, which is on at 100 and off at 9, with the strays among its lines.
fn dimmer_history(scenes: [Scene], strays: [Stray]) -> List<Event> {
  var events = history([Scene.duel(:second, :b, 4, :nothing, false, true)] + scenes)
  for edit event in events {
    if event.value == "on" {
      event.value = if event.kind is :state { "100.00" } else { "100" }
    }

    if event.value == "off" {
      event.value = if event.kind is :press { "9.0" } else { "9" }
    }
  }

  for stray in strays.first_items(24) {
    at = stray.after % events.size
    before = copy events[at]
    events.insert(at + 1, Event {
      ..before,
      kind: stray.kind.kind,
      name: stray.kind.device,
      value: stray.reading.written,
      id: if stray.after < 64 { before.id } else { none },
      hint: written(stray.hint else :nothing, previous_id: before.id else "none"),
    })
  }

  in_one_log(events)
}

type Model {
  events: List<Event>,
  habits: Habits,
  marks: List<Text> = [],  // empty where there's none
  causes: List<Int?> = [],
  blamed: List<Int?> = [],
}

fn Model.new(events: [Event], habits: Habits = Habits {}) -> Model {
  var model = Model { events, habits }
  for edit event in model.events {
    is_numeric = habits.numbers is not none and event.name == "lamp" and event.kind is not :sensor
    if is_numeric and event.value.to_float() is some(number) { event.value = "{number}" }
  }

  for at in 0..events.size {
    model.marks.push(model.find_mark(at))
    model.causes.push(model.find_cause(at))
    model.blamed.push(model.rule_to_blame(at))
  }

  model
}

fn Model.is_repeat(self, at: Int) -> Bool {
  event = @events[at]
  before = @events[..at].last_where(other => other.kind == event.kind and other.name == event.name)
  event.kind is :sensor | :state and before?.value == event.value
}

fn Model.find_mark(self, at: Int) -> Text {
  event = @events[at]
  if event.kind is not :state or @is_repeat(at) { return "" }
  if @habits.has_offline and event.value == "gone" { return "offline" }
  if event.name == "lamp" and @habits.passing?.name == event.value { return "passing" }

  state = @changes(event.name).last()
  previous = @reports(event.name).last_where(other => other < at)
  if event.name == "lamp" and @habits.numbers == :ramps {
    if @is_on_the_way(at, state) or @is_on_the_way(at, previous) { return "passing" }
  }

  if state is some(change) and @events[change].value == event.value { "back" } else { "" }
}

fn Model.is_on_the_way(self, at: Int, start: Int?) -> Bool {
  from = @number(start) else return false
  goal = @number(@latest_request(at)) else return false
  number = @number(at) else return false
  (number - from) * (goal - number) > 0.0
}

fn Model.number(self, at: Int?) -> F64? { @events[try at].value.to_float() }

// What README.md calls the device's request, at the time of this report.
fn Model.latest_request(self, at: Int) -> Int? {
  device = @events[at].name
  found = try @search(at, 60s, other => other.kind is :command | :press and other.name == device)
  if @changes(device).any(change => found < change < at) { none } else { found }
}

// The latest event before this one that matches and isn't a repeat.
fn Model.search(self, at: Int, limit: Duration, matches: fn(Event) -> Bool) -> Int? {
  for earlier in reverse 0..at {
    if @events[at].time - @events[earlier].time > limit { return none }
    if matches(@events[earlier]) and not @is_repeat(earlier) { return earlier }
  }

  none
}

fn Model.find_cause(self, at: Int) -> Int? {
  event = @events[at]
  if event.kind is :press { return none }
  if event.hint is :id(id) {
    return @events[..at].find_last_where(other => other.id == id)
  }

  if event.hint is :name(name) {
    return @search(at, forever, other => other.name == name and other.kind is not :command)
  }

  if @is_repeat(at) { return @own_press(at) else @copied(at) }
  if event.kind is :sensor or @marks[at] == "offline" { return @own_press(at) }
  if @marks[at] != "" {
    if @own_press(at) is some(press) { return press }
    request = try @latest_request(at)
    return if @marks[at] == "passing" or @events[request].value == event.value {
      request
    } else {
      none
    }
  }

  if event.kind is :rule | :command {
    latest = try @search(at, 2s, other => {
      if event.kind is :rule {
        other.kind is :sensor | :state | :press
      } else {
        other.kind is :rule | :press
      }
    })

    press = @search(at, 2s, other => other.kind is :press)
    return if press is some(pressed) and not @ancestry(latest).has(pressed) {
      press
    } else {
      latest
    }
  }

  @request(at, :press, event.value, answered_by: event.value)
    else @request(at, :press, "toggle", answered_by: none)
    else @command_or_own_press(at)
}

// The last line with this one's id, if it says the same.
fn Model.copied(self, at: Int) -> Int? {
  event = @events[at]
  found = try @events[..at].find_last_where(other => other.id is some(id) and event.id == id)
  other = @events[found]
  if (other.kind, other.name, other.value) != (event.kind, event.name, event.value) { return none }
  found
}

// A toggle competes with a command for that very state. By itself, it comes after a switch's press.
fn Model.command_or_own_press(self, at: Int) -> Int? {
  value = @events[at].value
  toggle = @request(at, :command, "toggle", answered_by: none)
  command = @request(at, :command, value, answered_by: value) else return @own_press(at) else toggle
  if toggle is some(later) and later > command { later } else { command }
}

fn Model.own_press(self, at: Int) -> Int? {
  @search(at, 2s, other => other.kind is :press and other.name == @events[at].name)
}

// A recent request, unless the device has since changed to `answered_by`, or at all if that's none.
fn Model.request(self, at: Int, kind: Kind, value: Str, answered_by: Str?) -> Int? {
  device = @events[at].name
  found = try @search(at, 60s, other => {
    other.name == device and other.kind == kind and other.value == value
  })

  answers =
    @changes(device).filter(change => answered_by is none or @events[change].value == answered_by)
  if answers.any(answer => found < answer < at) { none } else { found }
}

// The event and its causes, the nearest first.
fn Model.ancestry(self, at: Int) -> List<Int> {
  var found: List<Int> = [at]
  while @causes[found[found.size - 1]] is some(cause) { found.push(cause) }
  found
}

// While the model is being made, these are the changes so far.
fn Model.changes(self, device: Str) -> List<Int> {
  @reports(device).filter(at => @marks.get(at) == "")
}

// All but the repeats.
fn Model.reports(self, device: Str) -> List<Int> {
  var found = List<Int>()
  for at, event in @events {
    if event.kind is :state and event.name == device and not @is_repeat(at) { found.push(at) }
  }

  found
}

// The command that a device hasn't obeyed yet, and whether that's certain.
fn Model.unobeyed(self, device: Str) -> (Int, Bool)? {
  command = try @events.find_last_where(event => event.kind is :command and event.name == device)
  wanted = @events[command].value
  presses = @events[command..].filter(event => event.kind is :press and event.name == device)
  if presses.any(press => press.value != wanted) { return none }

  changes = @changes(device)
  since = changes.filter(change => change > command)
  if wanted == "toggle" {
    return if since.is_empty() { (command, true) } else { none }
  }

  reports = @reports(device)
  current = reports.last_items(reports.count(report => report > command) + 1)
  obeying = current.filter(report => @events[report].value == wanted)
  if obeying.is_empty() { return (command, true) }
  late = since.filter(change => {
    cause = @causes[change] else return false
    is_commanded = @events[cause].kind is :command or @stands_for_command(cause, @events[change])
    cause < command and is_commanded and obeying.all(report => report < change)
  })

  if late.is_empty() { none } else { (command, late.any(change => @is_certain(change))) }
}

// Whether this is a rule, and the last command for the change's state, or the last toggle, came
// after it or from a rule of its name.
fn Model.stands_for_command(self, rule: Int, change: Event) -> Bool {
  @events[rule].kind is :rule and [change.value[..], "toggle"].any(value => {
    sent = @events.find_last_where(other => {
      other.kind is :command and other.name == change.name and other.value == value
    }) else return false

    sender = @ancestry(sent).map(at => @events[at]).first_where(other => other.kind is :rule)?.name
    sent > rule or sender == @events[rule].name
  })
}

fn Model.rule_to_blame(self, change: Int) -> Int? {
  root = @ancestry(change).last() else panic("it has the change itself")
  firing = try @ancestry(change).first_where(at => @events[at].kind is :rule)
  if @events[root].kind is not :press { return firing }

  press = @press_reported(change) else root
  spent_on = try @changes(@events[change].name).last_where(other => {
    press < other < change and @ancestry(other).has(root) and @blamed[other] is none
  })

  is_sure = @is_stated(change, root)
  if is_sure and not @is_stated(spent_on, root) { return none }

  rush = @rush_before(firing)
  if rush.size > 1 and rush.has(press) and not is_sure { return none }

  same = @changes(@events[change].name).last_where(other => {
    other < change and @events[other].value == @events[change].value
  }) else return firing

  is_twice = @ancestry(same).first_where(at => @events[at].kind is :rule) == firing
  is_guessed = not @is_stated(same, firing) or not @is_stated(change, firing)
  if is_twice and is_guessed { none } else { firing }
}

// The presses that lead up to this event with no gap of more than 2 s.
fn Model.rush_before(self, event: Int) -> List<Int> {
  var rush = List<Int>()
  while @search(rush.last() else event, 2s, other => other.kind is :press) is some(press) {
    rush.push(press)
  }

  rush
}

// The last press before the switch's own report, if that's the second event of this one's chain.
fn Model.press_reported(self, at: Int) -> Int? {
  second = try @ancestry(at).reversed().get(1)
  if @events[second].kind is not :state or @events[second].hint is not :nothing { return none }
  @own_press(second)
}

// Whether a line gives an id, and each log's last line with that id says the same.
fn Model.is_certain(self, at: Int) -> Bool {
  :id(id) = @events[at].hint else return false
  meant = [0, 1, 2].filter_map(log => {
    line = try @events[..at].last_where(other => other.source.log == log and other.id == id)
    "{line.kind.name} {line.name} {line.value}"
  })

  Set.of(meant).size == 1
}

// Whether each link from `effect` back to `cause` is certain.
fn Model.is_stated(self, effect: Int, cause: Int) -> Bool {
  @ancestry(effect).all(at => at <= cause or @is_certain(at))
}

// What "Changed by" says of a change.
fn Model.author(self, change: Int) -> Text {
  root = @ancestry(change).last() else panic("it has the change itself")
  (source, who) = match @blamed[change] {
    some(firing) => (firing, @events[firing].name)
    none if @events[root].kind is :press => (root, "a person")
    none => return ""
  }

  if @is_stated(change, source) { who } else { "? {who}" }
}

// One sighting of a fight or a loop, with the events of its example.
data Seen { pattern: Pattern, steps: List<Int>, is_certain: Bool }

fn Model.sightings(self) -> List<Seen> {
  var found = List<Seen>()
  for at, event in @events {
    if event.kind is :rule and @loop_at(at) is some(sighting) { found.push(sighting) }
    changes = @changes(event.name).filter(change => change <= at).last_items(4)
    if changes.size == 4 and changes[3] == at and @fight_in(changes) is some(sighting) {
      found.push(sighting)
    }
  }

  found
}

fn Model.loop_at(self, at: Int) -> Seen? {
  ancestry = @ancestry(at)
  is_again = ancestry.map(other => {
    other != at and @events[other].kind is :rule and @events[other].name == @events[at].name
  })

  path = ancestry[..(try is_again.find(true)) + 1].reversed()
  if path[1..].count(step => not @is_certain(step)) > 24 { return none }

  fired = path.filter(step => @events[step].kind is :rule).map(step => @events[step].name)
  var rules = List<Text>(), next = 0
  while next < fired.size - 1 {
    rules.push(fired[next])
    last = fired[..fired.size - 1].find_last_where(name => name == fired[next])
    next = (last else panic("it has fired")) + 1
  }

  while rules.any(name => name < rules[0]) { rules.push(rules.remove(0)) }
  Seen { pattern: :self_trigger(Loop { rules }), steps: path, is_certain: @is_stated(at, path[0]) }
}

fn Model.fight_in(self, changes: [Int]) -> Seen? {
  var moves = List<(Text, Text)>(), shown = Set<Int>(), is_certain = true
  for turn, change in changes {
    if turn > 0 and @events[change].time - @events[changes[turn - 1]].time > longest_gap {
      return none
    }

    firing = try @blamed[change]
    moves.push((@events[firing].name, @events[change].value))
    if not @is_stated(change, firing) { is_certain = false }
    shown.extend(@ancestry(change).filter(at => at >= firing or @causes[firing] == at))
  }

  if moves[..2] != moves[2..] or moves[0].0 == moves[1].0 { return none }
  rules = moves[..2].map(move => move.0).sorted()
  fight = Fight { device: @events[changes[0]].name, rules: (rules[0], rules[1]) }
  Seen { pattern: :fight(fight), steps: shown.keys().sorted(), is_certain }
}

fn home_of(events: [Event], habits: Habits = Habits {}) -> Home {
  var home = samples.home_of("", habits.file(), longest_gap)
  home.add(events)
  home
}

test "links, fights, loops and shortest examples agree with the model" (scenes: List<Scene>) {
  compare_findings(history(scenes), Habits {})
}

fn compare_findings(events: [Event], habits: Habits) {
  home = home_of(events.reversed(), habits)
  model = Model.new(events, habits)
  expect home.timeline.steps.size == events.size
  for at, step in home.timeline.steps {
    expect step.event == model.events[at] and step.is_repeat == model.is_repeat(at)
    expect (step.mark?.name else "") == model.marks[at]
    expect step.link?.cause == model.causes[at]
    if step.link is some(link) { expect link.is_certain == model.is_certain(at) }
  }

  sightings = model.sightings()
  findings = home.findings().filter(finding => finding.pattern is not :waiting(_))
  expect findings.sum(finding => finding.count) == sightings.size
  for finding in findings {
    examples = sightings.filter(seen => seen.pattern == finding.pattern).map(seen => seen.steps)
    shortest = examples.min_by(steps => {
      (steps.size, events[steps[steps.size - 1]].time - events[steps[0]].time)
    })

    expect finding.count == examples.size and shortest == home.example(finding).map(at => Int(at))
  }
}

// A line of a crowded few seconds, in which all the logs use the same three ids.
data Crowded { pause: u8, is_press: Bool, log: Log, id: Value, cause: Value? }

test "ties among reused ids go as in the model" (lines: List<Crowded>) {
  compare_findings(
    history(lines.first_items(16).map(line => {
      pause: Pause = if line.pause % 5 == 1 { :second } else { :zero }
      kind: Kind = if line.is_press and line.cause is none { :press } else { :rule }
      hint: Hint = if line.cause is some(id) { :id(id) } else { :nothing }
      Scene.single(pause, kind, :a, :on, line.id, hint, line.log)
    })),
    Habits {},
  )
}

test "loops inside loops are named as in the model" (rules: List<Name>) {
  compare_findings(
    history(rules.map(name => Scene.single(:second, :rule, name, :on, none, :previous, 0))),
    Habits {},
  )
}

test "each ? of a finding and of \"Changed by\" agrees with the model" (scenes: List<Scene>) {
  compare_doubts(history(scenes), Habits {})
}

fn compare_doubts(events: [Event], habits: Habits) {
  home = home_of(events, habits)
  model = Model.new(events, habits)
  for at, step in home.timeline.steps {
    if step.is_change() { expect wording.author(at, home.timeline) == model.author(at) }
  }

  sightings = model.sightings()
  for pattern, seen in home.seen {
    expected = sightings.filter(other => other.pattern == pattern).map(other => other.is_certain)
    expect seen.all.map(sighting => sighting.is_certain) == expected
  }

  for finding in home.findings() {
    is_certain = sightings.any(seen => seen.pattern == finding.pattern and seen.is_certain)
    mark = if is_certain { "" } else { "?" }
    expect wording.label(finding) == match finding.pattern {
      :fight(_) => "Fight{mark}"
      :self_trigger(_) => "Loop{mark}"
      :waiting(device) => if model.unobeyed(device)?.1 == true { "Waiting" } else { "Waiting?" }
    }
  }
}

test "waiting devices agree with the model" (scenes: List<Scene>) {
  compare_waits(history(scenes), Habits {})
}

fn compare_waits(events: [Event], habits: Habits) {
  model = Model.new(events, habits)
  for device in home_of(events, habits).devices() {
    expect device.unobeyed.map(wait => (Int(wait.command), wait.is_certain))
      == model.unobeyed(device.name)
  }
}

test "it makes no difference when each line arrives" (scenes: List<Scene>, rounds: [u8; 23]) {
  compare_arrivals(history(scenes), Habits {}, rounds)
}

fn compare_arrivals(events: [Event], habits: Habits, rounds: [u8; 23]) {
  var home = home_of([], habits)
  var arrived = List<Event>()
  for round in 0..6 {
    batch = events.filter(event => rounds[event.source.serial % 23] % 6 == round)
    home.add(batch)
    arrived.extend(batch)
    on_time = home_of(arrived, habits)
    expect home.timeline.steps == on_time.timeline.steps
    expect home.findings() == on_time.findings() and home.devices() == on_time.devices()
  }
}

// What a tester is told, without the positions of steps.
fn verdicts(home: Home) -> List<Text> {
  var told = home.findings().map(finding => {
    "{finding.pattern} {finding.count} {finding.is_certain} {finding.shortest.length}"
  })

  for at, step in home.timeline.steps {
    if not step.is_change() { continue }
    told.push("{step.event.time} {wording.step_text(step)} by {wording.author(at, home.timeline)}")
  }

  told
}

// The fields of a repeated report. It may have the id of any line that no later one gives as its
// cause, since a line that gives a repeat's id does mean the repeat.
data Echo { id: EchoId, hint: Hint }
type EchoId = nothing | own | original

// After each event, every sensor and device says again what it last said.
fn with_echoes(plain: [Event], echoes: [Echo]) -> List<Event> {
  var chatty = List<Event>(), reported = Map<(Kind, Text), Event>()
  for at, event in plain {
    if event.kind is :sensor | :state { reported[(event.kind, event.name)] = event }
    chatty.push(event)
    for _, last in reported {
      echo = echoes[chatty.size % echoes.size]
      is_named = plain[at + 1..].any(later => later.hint is :id(id) and last.id == id)
      chatty.push(Event {
        ..last,
        time: event.time,
        id: match echo.id {
          :nothing => none
          :original if not is_named => last.id
          :own | :original => "echo{chatty.size}"
        },
        hint: written(echo.hint, previous_id: chatty[chatty.size - 1].id else "none"),
        source: event.source,
      })
    }
  }

  in_one_log(chatty)
}

test "repeated reports change no finding" (scenes: List<Scene>) {
  plain = in_one_log(history(scenes))
  chatty = with_echoes(plain, [Echo { id: :nothing, hint: :nothing }])
  expect verdicts(home_of(chatty)) == verdicts(home_of(plain))
}

test "repeated reports with ids and causes change no finding" (
  scenes: List<Scene>,
  echoes: [Echo; 7],
) {
  plain = in_one_log(history(scenes))
  expect verdicts(home_of(with_echoes(plain, echoes))) == verdicts(home_of(plain))
}

// Here later lines do give the repeat's id, so their chains go through it.
test "a report that gives its cause's id may be delivered twice" (scenes: List<Scene>) {
  plain = in_one_log(history(scenes))
  var doubled = List<Event>()
  for event in plain {
    doubled.push(event)
    if event.kind is :sensor | :state and event.hint is :id(id) and event.id != id {
      doubled.push(event)
    }
  }

  expect counts(home_of(in_one_log(doubled))) == counts(home_of(plain))
}

// After each event, each sensor's and device's last line comes again, with its id but no cause.
fn with_copies(plain: [Event]) -> List<Event> {
  var chatty = List<Event>(), reported = Map<(Kind, Text), Event>()
  for event in plain {
    // An id that has gone on to another line no longer means this one.
    reported.retain((_, last) => last.id != event.id)
    if event.kind is :sensor | :state { reported[(event.kind, event.name)] = event }
    chatty.push(event)
    for _, last in reported {
      chatty.push(Event { ..last, time: event.time, hint: :nothing, source: copy_source })
    }
  }

  in_one_log(chatty)
}

const copy_source = Source { log: 0, line: 999, serial: 0 }

// A copy that comes just after a press can't be told from the switch's own report.
test "a copy of a report cuts no chain, unless it hands it to a press" (scenes: List<Scene>) {
  plain = home_of(history(scenes)).timeline.steps
  steps = home_of(with_copies(history(scenes))).timeline.steps
  for at, step in steps.filter(step => step.event.source.line != copy_source.line) {
    trigger = steps[step.root].event
    expect trigger.kind is :press or trigger.source.line == plain[plain[at].root].event.source.line
  }
}

// An example may show both copies of a line, so this leaves out its length.
fn counts(home: Home) -> List<(Pattern, Size, Bool)> {
  home.findings().map(finding => (finding.pattern, finding.count, finding.is_certain))
}

test "the generated histories can hold both a fight and a loop, certain or not" {
  is_stated = each(false, true)
  rule_hint: Hint = if is_stated { :previous } else { :nothing }
  model = Model.new(history([:duel(:second, :b, 4, rule_hint, is_stated, true)]))
  expect model.sightings().any(seen => seen.pattern is :fight(_))
  expect model.sightings().any(seen => seen.pattern is :self_trigger(_))
  expect model.sightings().all(seen => seen.is_certain == is_stated)
}

test "with a devices file, everything agrees with the model" (
  scenes: List<Scene>,
  strays: List<Stray>,
  habits: Habits,
) {
  events = dimmer_history(scenes, strays)
  compare_findings(events, habits)
  compare_doubts(events, habits)
  compare_waits(events, habits)
}

const every_habit = Habits { passing: :moving, has_offline: true, numbers: :ramps }

test "a dimmer's wait agrees with the model after each line" (strays: List<Stray>) {
  events = dimmer_history([], strays)
  compare_findings(events, every_habit)
  for end in 1..=events.size { compare_waits(events[..end], every_habit) }
}

test "with a devices file, late lines and repeats still change nothing" (
  scenes: List<Scene>,
  strays: List<Stray>,
  rounds: [u8; 23],
  echoes: [Echo; 7],
) {
  plain = dimmer_history(scenes, strays)
  compare_arrivals(plain, every_habit, rounds)
  chatty = with_echoes(plain, echoes)
  expect verdicts(home_of(chatty, every_habit)) == verdicts(home_of(plain, every_habit))
}

// How far a log's clock is behind. These are the sizes that would break a tie or cross a limit.
data Lag { pause: Pause, micros: u8, is_a_day: Bool, is_ahead: Bool }

fn Lag.shift(self) -> Duration {
  size = if @is_a_day { 24h } else { pause_time(@pause) + 1us * (@micros % 2) }
  if @is_ahead { -size } else { size }
}

// The lines that a log has for these events, if its clock is `behind`.
fn lines_of(events: [Event], log: Int, behind: Duration) -> List<Text> {
  events.filter(event => event.source.log == log).map(event => {
    id = if event.id is some(own) { "id={own}" } else { "" }
    cause = match event.hint {
      :nothing => ""
      :id(named) => "cause={named}"
      :name(named) => "by={named}"
    }

    "{event.time - behind} {event.kind.name} {event.name} {event.value} {id} {cause}\n"
  })
}

with Fs, Disk, FileInfo, FileControl = FakeDisk.new()

// Writes each log by its own clock, and reads it with the shift that makes up for that.
fn home_of_files(events: [Event], shifts: [Duration], habits: Habits) -> Home {
  var opened = List<logs.Log>()
  for log, shift in shifts {
    io.save("./{log}.log", lines_of(events, log, behind: shift).join(""))
    opened.push(logs.Log.open("./{log}.log", "{log}.log", log, shift))
  }

  var followed = logs.Logs.new(opened)
  home_of(followed.read_news().events, habits)
}

// A history that begins with a fight, with its lines dealt out to three logs.
fn scattered(scenes: [Scene], strays: [Stray], deal: [Log; 7]) -> List<Event> {
  var events = dimmer_history(scenes, strays)
  for at, edit event in events { event.source.log = deal[at % 7] }
  events
}

test "shifted logs give the same links and findings as with their times rewritten" (
  scenes: List<Scene>,
  strays: List<Stray>,
  deal: [Log; 7],
  lags: [Lag; 3],
  habits: Habits,
) {
  run_as_written()
  events = scattered(scenes, strays, deal)
  shifted = home_of_files(events, lags.map(lag => lag.shift()), habits)
  rewritten = home_of_files(events, [0s, 0s, 0s], habits)
  expect shifted.findings() == rewritten.findings() and shifted.devices() == rewritten.devices()

  var steps = copy shifted.timeline.steps
  for edit step in steps { step.event.shift = 0s }
  expect steps == rewritten.timeline.steps and steps.size >= 12
}

test "each step of a saved example has the time of the line that it names" (
  scenes: List<Scene>,
  deal: [Log; 7],
  lags: [Lag; 3],
) {
  run_as_written()
  events = scattered(scenes, [], deal)
  home = home_of_files(events, lags.map(lag => lag.shift()), every_habit)
  files = [0, 1, 2].map(log => lines_of(events, log, behind: lags[log].shift()))
  for finding in home.findings() {
    example = Excerpt.of("", home.timeline, home.example(finding))
    saved = report.text(example, finding.shortest.length, ["0", "1", "2"])
    for at, row in saved.lines().last_items(example.rows.size) {
      source = example.rows[at].step.event.source
      expect row.ends_with(" {source.log}:{source.line}")
      expect row.words().get(1) == files[source.log][source.line - 1].words().first()
    }
  }
}
