// The events in the order that they happened, each linked to its cause. A step is worked out from
// the steps before it alone, and other modules refer to it by its position.
//
// `Timeline.push` puts each step together, and each part in timeline/ has one of its subjects.
part timeline/vocabulary, timeline/latest, timeline/marks, timeline/links, timeline/guesses
part timeline/people, timeline/commands, timeline/walks

import ./bookmarks { Bookmarks }
import ./chains
import ./event { Event, Kind, Place, toggle }
import ./numbers
import ./profiles { Profile, Profiles }

pub data Step {
  event: Event,
  link: Link?,
  is_repeat: Bool,  // a reading or a report that's the same as the one before it
  mark: Mark?,
  previous_report: Size?,      // the last change or marked report before it of that name
  previous_change: Size?,      // the last change before it of the device that it names
  root: Size,                  // the first trigger in its chain, which may be itself
  depth: Size = 0,             // how many links lead back to the root
  guesses: Size = 0,           // how many of those are uncertain
  firing: Size? = none,        // the nearest rule in its chain, which may be itself
  is_by_person: Bool = false,  // a change that a person made, directly or through rules

  // A step further back in its chain, or itself if it's the root. Naming a loop jumps along these,
  // since one loop may go around a chain of any length.
  shortcut: Size,

  // What `Event.is_from_press` said of it, which ties.stet needs for the lines that give its id.
  is_from_press: Bool,

  // A rush is a run of presses, each within 2 s of the last. This is true of all but its first, and
  // of a rule that one of them led to within 2 s of the latest.
  is_in_rush: Bool = false,

  // If its chain begins with a press and the switch's report, the last press just before that
  // report. This may be later than the root, which is the press that the report's value matched.
  reported_press: Size? = none,

  // For a rule, the nearest firing of each rule in its chain, in order, so that finding a loop
  // doesn't take a walk along a chain that may be hours long.
  rules: List<Size> = [],

  // If it has an id, each other log's latest earlier line with that id.
  namesakes: List<Size> = [],
}

// Whether a device reported a new state.
pub fn Step.is_change(self) -> Bool { @event.kind is :state and not @is_repeat and @mark is none }

pub type Timeline {
  pub readonly profiles: Profiles,
  pub readonly steps: List<Step> = [],
  latest: Bookmarks<Latest> = Bookmarks.new(),
}
  // Time never runs backward.
  claim every later in 0..@steps.size {
    every earlier in 0..later { @steps[earlier].event.time <= @steps[later].event.time }
  }

  // A cause comes before its effect.
  claim every at, step in @steps {
    if step.link is some(link) {
      link.cause < at and @steps[link.cause].event.time <= step.event.time
    }
  }

  // A link is certain only if the effect's line gave the id of that very cause.
  claim every step in @steps {
    if step.link is some(link) and link.is_certain {
      step.event.hint is :id(id) and @steps[link.cause].event.id == id
    }
  }

  // It's certain just if the logs also agree on what that id means.
  claim every at, step in @steps {
    if step.link is some(link) {
      link.is_certain == is_beyond_doubt(@steps[..at], step.event, link.cause)
    }
  }

  // Nothing makes a person press a switch.
  claim every at, step in @steps {
    if step.event.kind is :press {
      step.link is none and step.root == at and step.firing is none
    }
  }

  // Each step's root, firing and count of guesses are those of its chain.
  claim chains.are_linked(@steps)
  claim every at, step in @steps {
    if step.firing is some(rule) {
      rule <= at and @steps[rule].root == step.root and @steps[rule].guesses <= step.guesses
    }
  }

  // So are a rule's `rules`, and the further back they are, the fewer guesses they have.
  claim chains.have_noted_rules(@steps, most_guesses_in_a_loop)
  claim every at, step in @steps {
    every rule in step.rules { rule <= at and @steps[rule].guesses <= step.guesses }
  }
  claim every step in @steps { are_by_guesses(@steps, step.rules) }

  // Each change is fairly put down to a person, or not.
  claim every at, step in @steps { is_fair(@steps[..at], step, step.is_by_person) }
  claim every step in @steps { step.reported_press is none or step.guesses > 0 }

  // A reading or a report is a repeat just if the last one of that name had the same value.
  claim every at, step in @steps {
    step.is_repeat
      == (step.event.kind is :sensor | :state
        and last_value(@steps[..at], step.event.kind, step.event.name) == step.event.value)
  }

  // Each report is marked as its device's profile and its state say.
  claim every at, step in @steps {
    is_rightly_marked(@steps[..at], step, @profiles.of(step.event.name))
  }

  // `previous_change` passes over repeats, marked reports and other devices, and over nothing else.
  claim every at, step in @steps {
    is_last_change(@steps, step.event.name, step.previous_change, at)
  }

  // `previous_report` only passes over repeats and other devices.
  claim every at, step in @steps {
    is_last_report(@steps[..at], step.event.name, step.previous_report)
  }

  // `namesakes` has the last use of the step's id by each other log, and nothing else.
  claim every at, step in @steps { are_namesakes(@steps[..at], step.event, step.namesakes) }

  // The bookmarks agree with the steps.
  claim every key: Latest, at: Size {
    if @latest.has(key, at) { at < @steps.size }
  }
  claim every at, step in @steps {
    every kind: Kind, name: Text {
      @latest.has(:of(kind, name), at)
        == (not step.is_repeat and step.event.kind == kind and step.event.name == name)
    }
  }
  claim every at, step in @steps {
    every id: Text { @latest.has(:with_id(id), at) == (step.event.id == id) }
  }
  claim every at, step in @steps {
    every press: Size, device: Text {
      @latest.has(:by_person(press, device), at)
        == (step.is_by_person and step.root == press and step.event.name == device)
    }
  }
  claim every at, step in @steps {
    every device: Text, value: Text {
      if @latest.has(:with_value(:state, device, value), at) { step.changes(device) }
    }
  }
  claim every at, step in @steps {
    every device: Text, is_certain: Bool {
      if @latest.has(:late(device, is_certain), at) { step.changes(device) }
    }
  }
  claim every at, step in @steps {
    if step.reports(step.event.name) {
      @latest.has(:with_value(:state, step.event.name, step.event.value), at)
        or @latest.has(:marked(step.event.name, step.event.value), at)
    }
  }
  claim every at in 0..@steps.size {
    every command in 0..at {
      if overrides(@steps[..at], @steps[at].event, command) {
        @latest.has(:overriding(command), at)
      }
    }
  }

pub fn Timeline.new(take profiles: Profiles) -> Timeline { Timeline { profiles } }

pub fn Timeline.push(edit self, take event: Event) {
  proved require @is_ready_for(event.time)
  claim @steps.size == old @steps.size + 1 and @steps[old @steps.size].event == old event
  claim @steps[..old @steps.size] == old @steps

  is_repeat = event.kind is :sensor | :state and @value_of(event.kind, event.name) == event.value
  previous_report = @latest_report(event.name)
  previous_change = @change_as_of(previous_report)
  mark = if event.kind is :state and not is_repeat {
    @mark_for(event, previous_change)
  } else {
    none
  }

  link = @link_for(event, is_repeat, mark)
  at = @steps.size
  namesakes = @namesakes_of(event)
  is_from_press = event.is_from_press(_ => link is some(to) and @steps[to.cause].is_from_press)
  var step = Step {
    event,
    link,
    is_repeat,
    mark,
    previous_report,
    previous_change,
    root: at,
    shortcut: at,
    is_from_press,
    namesakes,
  }

  if link is some(found) {
    cause = @steps[found.cause]
    step.root = cause.root
    step.shortcut = @shortcut_after(found.cause)
    step.depth = cause.depth + 1
    step.guesses = cause.guesses + if found.is_certain { 0 } else { 1 }
    step.firing = cause.firing
    step.reported_press = cause.reported_press
    if cause.event.kind is :press and step.is_change() and step.event.hint is :nothing {
      step.reported_press = @own_press(step.event)
    }
  }

  if step.event.kind is :rule {
    step.firing = at
    step.rules = @rules_behind(step).filter(other => @steps[other].event.name != step.event.name)

    // Stating this before the rule adds itself keeps the proof quick.
    prove are_by_guesses(@steps, step.rules)
      and every rule in step.rules { @steps[rule].guesses <= step.guesses }
    step.rules.push(at)
  }

  step.is_in_rush = @is_in_rush(step)
  step.is_by_person = @is_by_person(step)
  keys = @keys_for(step)
  @latest.mark_all(keys, at)
  @steps.push(step)
}

// Takes back all but the first `size` steps, and returns their events.
pub fn Timeline.rewind(edit self, size: Size) -> List<Event> {
  claim @steps == (old @steps)[..size]
  claim result == (old @steps)[size..].map(step => step.event)

  @latest.forget_from(size)
  var events = List<Event>()
  for step in take @steps.split_off(size) { events.push(take step.event) }
  events
}

// How many steps are earlier than this.
pub fn Timeline.count_before(self, time: Moment) -> Size {
  claim result <= @steps.size
  claim every at, step in @steps { (at < result) == (step.event.time < time) }

  @steps.partition_point(step => step.event.time < time)
}

// Where an event is now, since late lines may have moved it.
pub fn Timeline.position_of(self, place: Place) -> Size {
  first = @count_before(place.0)
  found = @steps[first..].find_where(step => step.event.place() == place)
  first + (found else panic("no event is lost"))
}
