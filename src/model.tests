// A slow model of the home, written from README.md and NOTES.md, that searches the whole history
// for each answer. It shares nothing with the code but the types of events and findings, and
// agreement.tests compares the two.
import ./event { Event, Kind }
import ./fights { Fight }
import ./home { Pattern }
import ./loops { Loop }

pub const longest_gap = 60s

// Settles the ties among events that are in order of time.
pub fn in_model_order(take events: List<Event>) -> List<Event> {
  var happened = List<Event>()
  while not events.is_empty() {
    happened.push(events.remove(next_to_happen(events, happened)))
  }

  happened
}

// Of each log's first line at the earliest time that's left, the one that goes next.
fn next_to_happen(left: [Event], past: [Event]) -> Int {
  now = left.filter(event => event.time == left[0].time)
  var heads = [0, 1, 2].filter_map(log => now.find_where(event => event.source.log == log))
  free = heads.filter(at => {
    :id(id) = now[at].hint else return true
    now[at].kind is :press or past.any(event => event.id == id) or now.all(event => event.id != id)
  })

  if not free.is_empty() { heads = free }
  unheld = heads.filter(at => not waits_for_press(now[at], now, past))
  if not free.is_empty() and not unheld.is_empty() { heads = unheld }
  heads.first_where(at => {
    now.any(event => event.kind is :press and event.source.log == now[at].source.log)
  }) else heads[0]
}

// Whether a line gives the id of another log's line that's left, and is a press or linked to one.
// That goes by how things stood when the line became the next in its log.
fn waits_for_press(line: Event, now: [Event], past: [Event]) -> Bool {
  :id(id) = line.hint else return false
  log = line.source.log
  last_gone = past.find_last_where(event => event.time < line.time or event.source.log == log)
  gone = past[..(last_gone else -1) + 1]
  others = (past[gone.size..] + now).filter(event => event.source.log != log)

  var linked = others.filter(event => event.kind is :press)
  for _ in others {
    linked = others.filter(event => {
      :id(cause) = event.hint else return event.kind is :press
      own = others.last_where(other => {
        other.id == cause
          and other.source.log == event.source.log
          and other.source.serial < event.source.serial
      })

      event.kind is :press
        or linked.any(other => other.id == cause and other.source.log != event.source.log)
        or if own is some(earlier) { linked.has(earlier) } else { leads_to_press(cause, gone) }
    })
  }

  line.kind is not :press and linked.any(event => event.id == id and now.has(event))
}

fn leads_to_press(id: Str, past: [Event]) -> Bool {
  at = past.find_last_where(event => event.id == id) else return false
  past[at].kind is :press or (past[at].hint is :id(cause) and leads_to_press(cause, past[..at]))
}

// What the devices file says. Any device may be offline, and the rest is about the lamp.
pub data Habits { passing: Passing? = none, has_offline: Bool = false, numbers: Numbers? = none }
pub type Passing = moving | dim
pub type Numbers = numeric | ramps

pub fn Habits.file(self) -> Text {
  var file = ""
  if @passing is some(word) { file.add("lamp passing {word.name}\n") }
  if @has_offline { file.add("* offline gone\n") }
  if @numbers is some(habit) { file.add("lamp {habit.name}\n") }
  file
}

pub const every_habit = Habits { passing: :moving, has_offline: true, numbers: :ramps }

pub data Model {
  events: List<Event>,
  habits: Habits,
  marks: List<Text> = [],  // empty where there's none
  causes: List<Int?> = [],
  blamed: List<Int?> = [],
}

pub fn Model.new(events: [Event], habits: Habits = Habits {}) -> Model {
  var model = Model { events, habits }
  for edit event in model.events {
    is_numeric = habits.numbers is not none and event.name == "lamp" and event.kind is not :sensor
    if is_numeric and event.value.to_float() is some(number) { event.value = "{number}" }
  }

  for at in 0..events.size {
    model.marks.push(model.find_mark(at))
    model.causes.push(model.find_cause(at))
    model.blamed.push(model.rule_to_blame(at))
  }

  model
}

pub fn Model.is_repeat(self, at: Int) -> Bool {
  event = @events[at]
  before = @events[..at].last_where(other => other.kind == event.kind and other.name == event.name)
  event.kind is :sensor | :state and before?.value == event.value
}

fn Model.find_mark(self, at: Int) -> Text {
  event = @events[at]
  if event.kind is not :state or @is_repeat(at) { return "" }
  if @habits.has_offline and event.value == "gone" { return "offline" }
  if event.name == "lamp" and @habits.passing?.name == event.value { return "passing" }

  state = @changes(event.name).last()
  previous = @reports(event.name).last_where(other => other < at)
  if event.name == "lamp" and @habits.numbers == :ramps {
    if @is_on_the_way(at, state) or @is_on_the_way(at, previous) { return "passing" }
  }

  if state is some(change) and @events[change].value == event.value { "back" } else { "" }
}

fn Model.is_on_the_way(self, at: Int, start: Int?) -> Bool {
  from = @number(start) else return false
  goal = @number(@latest_request(at)) else return false
  number = @number(at) else return false
  (number - from) * (goal - number) > 0.0
}

fn Model.number(self, at: Int?) -> F64? { @events[try at].value.to_float() }

// What README.md calls the device's request, at the time of this report.
fn Model.latest_request(self, at: Int) -> Int? {
  device = @events[at].name
  found = try @search(at, 60s, other => other.kind is :command | :press and other.name == device)
  if @changes(device).any(change => found < change < at) { none } else { found }
}

// The latest event before this one that matches and isn't a repeat.
fn Model.search(self, at: Int, limit: Duration, matches: fn(Event) -> Bool) -> Int? {
  for earlier in reverse 0..at {
    if @events[at].time - @events[earlier].time > limit { return none }
    if matches(@events[earlier]) and not @is_repeat(earlier) { return earlier }
  }

  none
}

fn Model.find_cause(self, at: Int) -> Int? {
  event = @events[at]
  if event.kind is :press { return none }
  if event.hint is :id(id) {
    return @events[..at].find_last_where(other => other.id == id)
  }

  if event.hint is :name(name) {
    return @search(at, forever, other => other.name == name and other.kind is not :command)
  }

  if @is_repeat(at) { return @own_press(at) else @copied(at) }
  if event.kind is :sensor or @marks[at] == "offline" { return @own_press(at) }
  if @marks[at] != "" {
    if @own_press(at) is some(press) { return press }
    request = try @latest_request(at)
    return if @marks[at] == "passing" or @events[request].value == event.value {
      request
    } else {
      none
    }
  }

  if event.kind is :rule | :command {
    latest = try @search(at, 2s, other => {
      if event.kind is :rule {
        other.kind is :sensor | :state | :press
      } else {
        other.kind is :rule | :press
      }
    })

    press = @search(at, 2s, other => other.kind is :press)
    return if press is some(pressed) and not @ancestry(latest).has(pressed) {
      press
    } else {
      latest
    }
  }

  @request(at, :press, event.value, answered_by: event.value)
    else @request(at, :press, "toggle", answered_by: none)
    else @command_or_own_press(at)
}

// The last line with this one's id, if it says the same.
fn Model.copied(self, at: Int) -> Int? {
  event = @events[at]
  found = try @events[..at].find_last_where(other => other.id is some(id) and event.id == id)
  other = @events[found]
  if (other.kind, other.name, other.value) != (event.kind, event.name, event.value) { return none }
  found
}

// A toggle competes with a command for that very state. By itself, it comes after a switch's press.
fn Model.command_or_own_press(self, at: Int) -> Int? {
  value = @events[at].value
  toggle = @request(at, :command, "toggle", answered_by: none)
  command = @request(at, :command, value, answered_by: value) else return @own_press(at) else toggle
  if toggle is some(later) and later > command { later } else { command }
}

fn Model.own_press(self, at: Int) -> Int? {
  @search(at, 2s, other => other.kind is :press and other.name == @events[at].name)
}

// A recent request, unless the device has since changed to `answered_by`, or at all if that's none.
fn Model.request(self, at: Int, kind: Kind, value: Str, answered_by: Str?) -> Int? {
  device = @events[at].name
  found = try @search(at, 60s, other => {
    other.name == device and other.kind == kind and other.value == value
  })

  answers =
    @changes(device).filter(change => answered_by is none or @events[change].value == answered_by)
  if answers.any(answer => found < answer < at) { none } else { found }
}

// The event and its causes, the nearest first.
fn Model.ancestry(self, at: Int) -> List<Int> {
  var found: List<Int> = [at]
  while @causes[found[found.size - 1]] is some(cause) { found.push(cause) }
  found
}

// While the model is being made, these are the changes so far.
fn Model.changes(self, device: Str) -> List<Int> {
  @reports(device).filter(at => @marks.get(at) == "")
}

// All but the repeats.
fn Model.reports(self, device: Str) -> List<Int> {
  var found = List<Int>()
  for at, event in @events {
    if event.kind is :state and event.name == device and not @is_repeat(at) { found.push(at) }
  }

  found
}

// The command that a device hasn't obeyed yet, and whether that's certain.
pub fn Model.unobeyed(self, device: Str) -> (Int, Bool)? {
  command = try @events.find_last_where(event => event.kind is :command and event.name == device)
  wanted = @events[command].value
  presses = @events[command..].filter(event => event.kind is :press and event.name == device)
  if presses.any(press => press.value != wanted) { return none }

  changes = @changes(device)
  since = changes.filter(change => change > command)
  if wanted == "toggle" {
    return if since.is_empty() { (command, true) } else { none }
  }

  reports = @reports(device)
  current = reports.last_items(reports.count(report => report > command) + 1)
  obeying = current.filter(report => @events[report].value == wanted)
  if obeying.is_empty() { return (command, true) }
  late = since.filter(change => {
    cause = @causes[change] else return false
    is_commanded = @events[cause].kind is :command or @stands_for_command(cause, @events[change])
    cause < command and is_commanded and obeying.all(report => report < change)
  })

  if late.is_empty() { none } else { (command, late.any(change => @is_certain(change))) }
}

// Whether this is a rule, and the last command for the change's state, or the last toggle, came
// after it or from a rule of its name.
fn Model.stands_for_command(self, rule: Int, change: Event) -> Bool {
  @events[rule].kind is :rule and [change.value[..], "toggle"].any(value => {
    sent = @events.find_last_where(other => {
      other.kind is :command and other.name == change.name and other.value == value
    }) else return false

    sender = @ancestry(sent).map(at => @events[at]).first_where(other => other.kind is :rule)?.name
    sent > rule or sender == @events[rule].name
  })
}

fn Model.rule_to_blame(self, change: Int) -> Int? {
  root = @ancestry(change).last() else panic("it has the change itself")
  firing = try @ancestry(change).first_where(at => @events[at].kind is :rule)
  if @events[root].kind is not :press { return firing }

  press = @press_reported(change) else root
  spent_on = try @changes(@events[change].name).last_where(other => {
    press < other < change and @ancestry(other).has(root) and @blamed[other] is none
  })

  is_sure = @is_stated(change, root)
  if is_sure and not @is_stated(spent_on, root) { return none }

  rush = @rush_before(firing)
  if rush.size > 1 and rush.has(press) and not is_sure { return none }

  same = @changes(@events[change].name).last_where(other => {
    other < change and @events[other].value == @events[change].value
  }) else return firing

  is_twice = @ancestry(same).first_where(at => @events[at].kind is :rule) == firing
  is_guessed = not @is_stated(same, firing) or not @is_stated(change, firing)
  if is_twice and is_guessed { none } else { firing }
}

// The presses that lead up to this event with no gap of more than 2 s.
fn Model.rush_before(self, event: Int) -> List<Int> {
  var rush = List<Int>()
  while @search(rush.last() else event, 2s, other => other.kind is :press) is some(press) {
    rush.push(press)
  }

  rush
}

// The last press before the switch's own report, if that's the second event of this one's chain.
fn Model.press_reported(self, at: Int) -> Int? {
  second = try @ancestry(at).reversed().get(1)
  if @events[second].kind is not :state or @events[second].hint is not :nothing { return none }
  @own_press(second)
}

// Whether a line gives an id, and each log's last line with that id says the same.
pub fn Model.is_certain(self, at: Int) -> Bool {
  :id(id) = @events[at].hint else return false
  meant = [0, 1, 2].filter_map(log => {
    line = try @events[..at].last_where(other => other.source.log == log and other.id == id)
    "{line.kind.name} {line.name} {line.value}"
  })

  Set.of(meant).size == 1
}

// Whether each link from `effect` back to `cause` is certain.
fn Model.is_stated(self, effect: Int, cause: Int) -> Bool {
  @ancestry(effect).all(at => at <= cause or @is_certain(at))
}

// What "Changed by" says of a change.
pub fn Model.author(self, change: Int) -> Text {
  root = @ancestry(change).last() else panic("it has the change itself")
  (source, who) = match @blamed[change] {
    some(firing) => (firing, @events[firing].name)
    none if @events[root].kind is :press => (root, "a person")
    none => return ""
  }

  if @is_stated(change, source) { who } else { "? {who}" }
}

// One sighting of a fight or a loop, with the events of its example.
pub data Seen { pattern: Pattern, steps: List<Int>, is_certain: Bool }

pub fn Model.sightings(self) -> List<Seen> {
  var found = List<Seen>()
  for at, event in @events {
    if event.kind is :rule and @loop_at(at) is some(sighting) { found.push(sighting) }
    changes = @changes(event.name).filter(change => change <= at).last_items(4)
    if changes.size == 4 and changes[3] == at and @fight_in(changes) is some(sighting) {
      found.push(sighting)
    }
  }

  found
}

fn Model.loop_at(self, at: Int) -> Seen? {
  ancestry = @ancestry(at)
  is_again = ancestry.map(other => {
    other != at and @events[other].kind is :rule and @events[other].name == @events[at].name
  })

  path = ancestry[..(try is_again.find(true)) + 1].reversed()
  if path[1..].count(step => not @is_certain(step)) > 24 { return none }

  fired = path.filter(step => @events[step].kind is :rule).map(step => @events[step].name)
  var rules = List<Text>(), next = 0
  while next < fired.size - 1 {
    rules.push(fired[next])
    last = fired[..fired.size - 1].find_last_where(name => name == fired[next])
    next = (last else panic("it has fired")) + 1
  }

  while rules.any(name => name < rules[0]) { rules.push(rules.remove(0)) }
  Seen { pattern: :self_trigger(Loop { rules }), steps: path, is_certain: @is_stated(at, path[0]) }
}

fn Model.fight_in(self, changes: [Int]) -> Seen? {
  var moves = List<(Text, Text)>(), shown = Set<Int>(), is_certain = true
  for turn, change in changes {
    if turn > 0 and @events[change].time - @events[changes[turn - 1]].time > longest_gap {
      return none
    }

    firing = try @blamed[change]
    moves.push((@events[firing].name, @events[change].value))
    if not @is_stated(change, firing) { is_certain = false }
    shown.extend(@ancestry(change).filter(at => at >= firing or @causes[firing] == at))
  }

  if moves[..2] != moves[2..] or moves[0].0 == moves[1].0 { return none }
  rules = moves[..2].map(move => move.0).sorted()
  fight = Fight { device: @events[changes[0]].name, rules: (rules[0], rules[1]) }
  Seen { pattern: :fight(fight), steps: shown.keys().sorted(), is_certain }
}
