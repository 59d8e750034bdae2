// Generates histories of a home, for the tests that have to hold of any.
import ./event { Event, Kind, Source }
import ./home { Home }
import ./model { Habits, in_model_order }
import ./samples

// With so few names, values and ids, random events often meet.
pub type Name = lamp | fan | a | b | c
pub type Value = on | off | toggle
pub type Pause = zero | second | two_seconds | minute | long
pub type Hint = nothing | id(Value) | name(Name) | previous
pub type Log = Int where 0 <= it <= 2

// Random single events seldom add up to a fight, so `duel` has two rules take turns. Nor do
// they often meet on one device, so `lamp` is an event of the lamp that names no cause. `lapse`
// takes the cause off a recent event, which leaves just one guess among stated links.
// `namesake` has a log use the id of a recent event as well, just before or after it.
pub type Scene =
  | single(Pause, Kind, Name, Value, id: Value?, hint: Hint, Log)
  | duel(Pause, Name, turns: u8, rule_hint: Hint, has_ids: Bool, has_commands: Bool)
  | lamp(Pause, Kind, Value)
  | lapse(events_back: u8)
  | namesake(events_back: u8, Log, Difference, is_after: Bool)

pub type Difference = nothing | kind | name | value

pub table pause_time(pause: Pause) -> Duration {
  :zero        => 0s
  :second      => 1s
  :two_seconds => 2s
  :minute      => 60s
  :long        => 61s
}

pub fn written(hint: Hint, previous_id: Str) -> event.Hint {
  match hint {
    :nothing => :nothing
    :id(id) => :id(id.name)
    :name(other) => :name(other.name)
    :previous => :id(previous_id)
  }
}

fn add(edit events: List<Event>, pause: Pause, kind: Kind, name: Str, value: Str, hint: Hint) {
  number = events.size
  events.push(Event {
    time: (events.last()?.time else Moment.epoch()) + pause_time(pause),
    kind,
    name,
    value: if kind is :rule { "" } else { value },
    id: "{number}",
    hint: written(hint, previous_id: "{number - 1}"),
    source: Source { log: 0, line: number, serial: number },
  })
}

// The events, in the order that they happened.
pub fn history(scenes: [Scene]) -> List<Event> {
  var events = List<Event>()
  for scene in scenes.first_items(16) {
    match scene {
      :single(pause, kind, name, value, id, hint, log) => {
        add(edit events, pause, kind, name.name, value.name, hint)
        edit added = events[events.size - 1]
        if id is some(shared_id) { added.id = shared_id.name }
        added.source.log = log
      }
      :duel(pause, rival, turns, rule_hint, has_ids, has_commands) => for turn in 0
          ..Int(turns) % 7 {
        (rule, value) = if turn % 2 == 0 { ("a", "on") } else { (rival.name, "off") }
        hint: Hint = if has_ids { :previous } else { :nothing }
        add(edit events, pause, :rule, rule, "", rule_hint)
        if has_commands { add(edit events, :zero, :command, "lamp", value, hint) }
        add(edit events, :zero, :state, "lamp", value, hint)
      }
      :lamp(pause, kind, value) => add(edit events, pause, kind, "lamp", value.name, :nothing)
      :lapse(events_back) => if edit events.get(events.size - 1 - events_back % 12) is some(event) {
        event.hint = :nothing
      }
      :namesake(events_back, log, difference, is_after) => {
        at = events.size - 1 - events_back % 12
        var other = copy events.get(at) else continue
        other.source = Source { log, line: events.size, serial: 0 }
        match difference {
          :nothing => {}
          :kind => other.kind = if other.kind is :sensor { :state } else { :sensor }
          :name => other.name = "fan"
          :value => other.value = "dim"
        }

        events.insert(if is_after { at + 1 } else { at }, other)
      }
    }
  }

  for serial, edit event in events { event.source.serial = serial }
  in_model_order(events)
}

// The same events as the lines of one log, so that they stay in this order.
pub fn in_one_log(take events: List<Event>) -> List<Event> {
  for serial, edit event in events {
    event.source = Source { log: 0, line: event.source.line, serial }
  }

  events
}

// A line that's slipped into a history, at the time of the event before it.
pub data Stray { after: u8, kind: StrayKind, reading: Reading, hint: Hint? }

// Each case is drawn equally often, so the lamp has three kinds of report to make most strays
// reports.
pub table StrayKind | kind: Kind | device: Str {
  report            | :state     | "lamp"
  second_report     | :state     | "lamp"
  third_report      | :state     | "lamp"
  command           | :command   | "lamp"
  press             | :press     | "lamp"
  sensor            | :sensor    | "lamp"
  fan_report        | :state     | "fan"
}

pub table Reading | written: Str {
  moving          | "moving"
  dim             | "dim"
  gone            | "gone"
  off             | "09"
  low             | "30"
  half            | "55.50"
  on              | "100.0"
}

// The history of a dimmer, which is on at 100 and off at 9, with the strays among its lines.
pub fn dimmer_history(scenes: [Scene], strays: [Stray]) -> List<Event> {
  var events = history([Scene.duel(:second, :b, 4, :nothing, false, true)] + scenes)
  for edit event in events {
    if event.value == "on" {
      event.value = if event.kind is :state { "100.00" } else { "100" }
    }

    if event.value == "off" {
      event.value = if event.kind is :press { "9.0" } else { "9" }
    }
  }

  for stray in strays.first_items(24) {
    at = stray.after % events.size
    before = copy events[at]
    events.insert(at + 1, Event {
      ..before,
      kind: stray.kind.kind,
      name: stray.kind.device,
      value: stray.reading.written,
      id: if stray.after < 64 { before.id } else { none },
      hint: written(stray.hint else :nothing, previous_id: before.id else "none"),
    })
  }

  in_one_log(events)
}

pub fn home_of(events: [Event], habits: Habits = Habits {}) -> Home {
  var home = samples.home_of("", habits.file(), model.longest_gap)
  home.add(events)
  home
}
