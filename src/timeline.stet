// The events in the order that they happened, each linked to its cause. A step is worked out from
// the steps before it alone, and other modules refer to it by its position.
import ./bookmarks { Bookmarks }
import ./chains
import ./event { Event, Kind, Place, toggle }
import ./numbers
import ./profiles { Profile, Profiles }

// How far back a guess looks. A hub or a switch reacts at once, but a device may be asleep.
const reaction_time = 2s
const obeying_time = 60s

// In a busy home, guesses join unrelated events into one endless chain, on which every rule turns
// up again sooner or later. This many are enough for a loop of eight rules with no stated link.
pub const most_guesses_in_a_loop = 24

pub data Link { cause: Size, is_certain: Bool }

// Why a report is no change, though it isn't a repeat. The device is off the network, is on its way
// somewhere, or has returned from either to the state that it was in.
pub type Mark = offline | passing | back

pub data Step {
  event: Event,
  link: Link?,
  is_repeat: Bool,  // a reading or a report that's the same as the one before it
  mark: Mark?,
  previous_report: Size?,      // the last change or marked report before it of that name
  previous_change: Size?,      // the last change before it of the device that it names
  root: Size,                  // the first trigger in its chain, which may be itself
  shortcut: Size,              // a step further back in its chain, or itself if it's the root
  depth: Size = 0,             // how many links lead back to the root
  guesses: Size = 0,           // how many of those are uncertain
  firing: Size? = none,        // the nearest rule in its chain, which may be itself
  is_by_person: Bool = false,  // a change that a person made, directly or through rules

  // Whether it's a press, or ids alone link it to one, even if the logs differ on them.
  is_from_press: Bool,

  // A rush is a run of presses, each within 2 s of the last. This is true of all but its first, and
  // of a rule that one of them led to within 2 s of the latest.
  is_in_rush: Bool = false,

  // If its chain begins with a press and the switch's report, the last press just before that
  // report. This may be later than the root, which is the press that the report's value matched.
  last_press: Size? = none,

  // For a rule, the nearest firing of each rule in its chain, in order, so that finding a loop
  // doesn't take a walk along a chain that may be hours long.
  rules: List<Size> = [],

  // If it has an id, each other log's latest earlier line with that id.
  namesakes: List<Size> = [],
}

// Whether a device reported a new state.
pub fn Step.is_change(self) -> Bool { @event.kind is :state and not @is_repeat and @mark is none }

// The kinds of step whose latest is worth remembering. A repeat is only remembered by its id.
type Latest =
  | with_id(Text)
  | named(Text)                   // what by=NAME may mean, which is anything but a command
  | of(Kind, Text)                // by kind and name
  | with_value(Kind, Text, Text)  // by kind, name and value, unless it's marked
  | marked(Text, Text)            // by device and value
  | by_person(Size, Text)         // by the press, and the device that it changed
  | overriding(command: Size)     // a press that asked for something else
  | late(Text, is_certain: Bool)  // a change that carried out a command after a newer one was sent
  | any_press
  | calm_press  // one that begins a rush, or is by itself
  | trigger     // what may fire a rule
  | sender      // what may send a command

pub type Timeline {
  pub readonly profiles: Profiles,
  pub readonly steps: List<Step> = [],
  latest: Bookmarks<Latest> = Bookmarks.new(),
}
  // Time never runs backward.
  claim every later in 0..@steps.size {
    every earlier in 0..later { @steps[earlier].event.time <= @steps[later].event.time }
  }

  // A cause comes before its effect.
  claim every at, step in @steps {
    if step.link is some(link) {
      link.cause < at and @steps[link.cause].event.time <= step.event.time
    }
  }

  // A link is certain only if the effect's line gave the id of that very cause.
  claim every step in @steps {
    if step.link is some(link) and link.is_certain {
      step.event.hint is :id(id) and @steps[link.cause].event.id == id
    }
  }

  // It's certain just if the logs also agree on what that id means.
  claim every at, step in @steps {
    if step.link is some(link) {
      link.is_certain == is_beyond_doubt(@steps[..at], step.event, link.cause)
    }
  }

  // Nothing makes a person press a switch, and a change that a press caused is that person's.
  claim every at, step in @steps {
    if step.event.kind is :press {
      step.link is none and step.root == at and step.firing is none
    }
  }
  claim every step in @steps {
    if step.event.kind is :state
        and not step.is_repeat
        and step.mark is none
        and step.link is some(link)
        and @steps[link.cause].event.kind is :press {
      step.is_by_person
    }
  }

  // Each step's root, firing and count of guesses are those of its chain.
  claim chains.are_linked(@steps)
  claim every at, step in @steps {
    if step.firing is some(rule) {
      rule <= at and @steps[rule].root == step.root and @steps[rule].guesses <= step.guesses
    }
  }

  // So are a rule's `rules`, and the further back they are, the fewer guesses they have.
  claim chains.have_noted_rules(@steps, most_guesses_in_a_loop)
  claim every at, step in @steps {
    every rule in step.rules { rule <= at and @steps[rule].guesses <= step.guesses }
  }
  claim every step in @steps { are_by_guesses(@steps, step.rules) }

  // Each change is fairly put down to a person, or not.
  claim every at, step in @steps { is_fair(@steps[..at], step, step.is_by_person) }
  claim every step in @steps { step.last_press is none or step.guesses > 0 }

  // A reading or a report is a repeat just if the last one of that name had the same value.
  claim every at, step in @steps {
    step.is_repeat
      == (step.event.kind is :sensor | :state
        and last_value(@steps[..at], step.event.kind, step.event.name) == step.event.value)
  }

  // Each report is marked as its device's profile and its state say.
  claim every at, step in @steps {
    is_rightly_marked(@steps[..at], step, @profiles.of(step.event.name))
  }

  // `previous_change` passes over repeats, marked reports and other devices, and over nothing else.
  claim every at, step in @steps {
    is_last_change(@steps, step.event.name, step.previous_change, at)
  }

  // `previous_report` only passes over repeats and other devices.
  claim every at, step in @steps {
    is_last_report(@steps[..at], step.event.name, step.previous_report)
  }

  // `namesakes` has the last use of the step's id by each other log, and nothing else.
  claim every at, step in @steps { are_namesakes(@steps[..at], step.event, step.namesakes) }

  // The bookmarks agree with the steps.
  claim every key: Latest, at: Size {
    if @latest.has(key, at) { at < @steps.size }
  }
  claim every at, step in @steps {
    every kind: Kind, name: Text {
      @latest.has(:of(kind, name), at)
        == (not step.is_repeat and step.event.kind == kind and step.event.name == name)
    }
  }
  claim every at, step in @steps {
    every id: Text { @latest.has(:with_id(id), at) == (step.event.id == id) }
  }
  claim every at, step in @steps {
    every press: Size, device: Text {
      @latest.has(:by_person(press, device), at)
        == (step.is_by_person and step.root == press and step.event.name == device)
    }
  }
  claim every at, step in @steps {
    every device: Text, value: Text {
      if @latest.has(:with_value(:state, device, value), at) { step.changes(device) }
    }
  }
  claim every at, step in @steps {
    every device: Text, is_certain: Bool {
      if @latest.has(:late(device, is_certain), at) { step.changes(device) }
    }
  }
  claim every at, step in @steps {
    if step.reports(step.event.name) {
      @latest.has(:with_value(:state, step.event.name, step.event.value), at)
        or @latest.has(:marked(step.event.name, step.event.value), at)
    }
  }
  claim every at in 0..@steps.size {
    every command in 0..at {
      if overrides(@steps[..at], @steps[at].event, command) {
        @latest.has(:overriding(command), at)
      }
    }
  }

// Whether this command is a device's last, and the event is a press of it that asks for anything
// else.
pub spec fn overrides(before: [Step], event: Event, command: Size) -> Bool {
  opaque
  told = before.get(command)?.event else return false
  event.kind is :press
    and told.kind is :command
    and event.name == told.name
    and event.value != told.value
    and every other in command + 1..before.size {
      before[other].event.kind is not :command or before[other].event.name != told.name
    }
}

// Whether this step has the id, and no later one from the same log has.
pub spec fn is_last_use(steps: [Step], at: Size, id: Str) -> Bool {
  at < steps.size and steps[at].event.id == id and every later in at + 1..steps.size {
    steps[later].event.id != id or steps[later].event.source.log != steps[at].event.source.log
  }
}

pub spec fn are_namesakes(before: [Step], event: Event, found: [Size]) -> Bool {
  opaque
  every at: Size {
    found.has(at)
      == (event.id is some(id)
        and is_last_use(before, at, id)
        and before[at].event.source.log != event.source.log)
  }
}

// Whether the effect gives an id, and each log's last line with that id says what the cause does.
pub spec fn is_beyond_doubt(before: [Step], effect: Event, cause: Size) -> Bool {
  opaque
  meant = before.get(cause)?.event else return false
  effect.hint is :id(id) and every at, step in before {
    if is_last_use(before, at, id) {
      step.event.kind == meant.kind
        and step.event.name == meant.name
        and step.event.value == meant.value
    }
  }
}

pub spec fn are_by_guesses(steps: [Step], rules: [Size]) -> Bool {
  (every rule in rules { rule < steps.size }) and every later in 0..rules.size {
    every earlier in 0..later { steps[rules[earlier]].guesses <= steps[rules[later]].guesses }
  }
}

// Whether this is a change of the same device as `step`, with the same first trigger.
pub spec fn Step.is_like(self, step: Step) -> Bool {
  @changes(step.event.name) and @root == step.root
}

// Whether `is_by_person` is a fair verdict on a step that follows `before`.
pub spec fn is_fair(before: [Step], step: Step, is_by_person: Bool) -> Bool {
  // Only a change that a press led to is a person's.
  if not step.changes(step.event.name) or before.get(step.root)?.event.kind != :press {
    return not is_by_person
  }

  // It is if no rule passed it on, or if the press hasn't yet had a change of that device.
  // If ids link this one to the press, a change that was only guessed to be the press's doesn't
  // count.
  is_spent = any earlier in before {
    earlier.is_like(step) and earlier.is_by_person and (earlier.guesses == 0 or step.guesses > 0)
  }

  if step.firing is none or not is_spent { return is_by_person }

  // After that, only a guess in one of their chains can excuse the rule.
  not is_by_person
    or step.guesses > 0
    or any earlier in before { earlier.is_like(step) and earlier.guesses > 0 }
}

// This leaves open which of a ramping device's numbers are passing.
pub spec fn is_rightly_marked(before: [Step], step: Step, profile: Profile) -> Bool {
  value = step.event.value
  if step.event.kind is not :state or step.is_repeat { return step.mark is none }
  if profile.offline.has(value) { return step.mark == :offline }
  if profile.passing.has(value) { return step.mark == :passing }
  if profile.ramps and step.mark == :passing { return true }

  is_its_state = step.previous_change is some(at) and before.get(at)?.event.value == value
  if is_its_state { step.mark == :back } else { step.mark is none }
}

// The value in the last line of this kind and name, whether or not that was a repeat.
pub spec fn last_value(steps: [Step], kind: Kind, name: Str) -> Text? {
  last = steps.last() else return none
  if last.event.kind == kind and last.event.name == name { return last.event.value }
  last_value(steps[..steps.size - 1], kind, name)
}

pub spec fn Step.changes(self, device: Str) -> Bool {
  @event.kind is :state and not @is_repeat and @mark is none and @event.name == device
}

// Whether `found` is the device's last change before `end`, or is none if it has had none.
pub spec fn is_last_change(steps: [Step], device: Str, found: Size?, end: Int) -> Bool {
  0 <= end <= steps.size
    and (if found is some(at) { at < end and steps[at].changes(device) })
    and every other in 0..end {
      if steps[other].changes(device) { found is some(at) and other <= at }
    }
}

// Whether this is a change or a marked report of the device.
pub spec fn Step.reports(self, device: Str) -> Bool {
  @event.kind is :state and not @is_repeat and @event.name == device
}

pub spec fn is_last_report(steps: [Step], device: Str, found: Size?) -> Bool {
  opaque
  (if found is some(at) { at < steps.size and steps[at].reports(device) })
    and every other, step in steps {
      if step.reports(device) { found is some(at) and other <= at }
    }
}

pub fn Timeline.new(take profiles: Profiles) -> Timeline { Timeline { profiles } }

// Whether an event at this time can be the next step.
pub spec fn Timeline.is_ready_for(self, time: Moment) -> Bool {
  @steps.size == 0 or @steps[@steps.size - 1].event.time <= time
}

pub fn Timeline.push(edit self, take event: Event) {
  proved require @is_ready_for(event.time)
  claim @steps.size == old @steps.size + 1 and @steps[old @steps.size].event == old event
  claim @steps[..old @steps.size] == old @steps

  is_repeat = event.kind is :sensor | :state and @value_of(event.kind, event.name) == event.value
  previous_report = @latest_report(event.name)
  previous_change = @change_as_of(previous_report)
  mark = if event.kind is :state and not is_repeat {
    @mark_for(event, previous_change)
  } else {
    none
  }

  link = @link_for(event, is_repeat, mark)
  at = @steps.size
  namesakes = @namesakes_of(event)
  var step = Step {
    event,
    link,
    is_repeat,
    mark,
    previous_report,
    previous_change,
    root: at,
    shortcut: at,
    is_from_press: event.kind is :press,
    namesakes,
  }

  if link is some(found) {
    cause = @steps[found.cause]
    step.root = cause.root
    step.shortcut = @shortcut_after(found.cause)
    step.depth = cause.depth + 1
    step.guesses = cause.guesses + if found.is_certain { 0 } else { 1 }
    step.firing = cause.firing
    step.is_from_press = cause.is_from_press and step.event.hint is :id(_)
    step.last_press = cause.last_press
    if cause.event.kind is :press and step.is_change() and step.event.hint is :nothing {
      step.last_press = @own_press(step.event)
    }
  }

  if step.event.kind is :rule {
    step.firing = at
    step.rules = @rules_behind(step).filter(other => @steps[other].event.name != step.event.name)

    // Stating this before the rule adds itself keeps the proof quick.
    prove are_by_guesses(@steps, step.rules)
      and every rule in step.rules { @steps[rule].guesses <= step.guesses }
    step.rules.push(at)
  }

  step.is_in_rush = @is_in_rush(step)
  step.is_by_person = @is_by_person(step)
  var keys = keys_for(step)
  if @overridden_by(step.event) is some(command) { keys.push(:overriding(command)) }
  if link is some(found) and @is_late(step, found.cause) {
    keys.push(:late(step.event.name, found.is_certain))
  }

  @latest.mark_all(keys, at)
  @steps.push(step)
}

// Two shortcuts of one length in a row are joined, so their lengths go 1, 1, 3, 1, 1, 3, 7 along a
// chain, and any of its steps can be found in logarithmic time.
fn Timeline.shortcut_after(self, cause: Size) -> Size {
  near = @steps[cause]
  far = @steps[near.shortcut]
  if near.depth - far.depth == far.depth - @steps[far.shortcut].depth {
    far.shortcut
  } else {
    cause
  }
}

// `change` is the device's latest, which gives its state.
fn Timeline.mark_for(self, report: Event, change: Size?) -> Mark? {
  profile = @profiles.of(report.name)
  if profile.offline.has(report.value) { return :offline }
  if profile.passing.has(report.value) { return :passing }
  if profile.ramps and @is_on_ramp(report) { return :passing }
  if @steps[try change].event.value == report.value { :back } else { none }
}

// The previous report counts as well as the state, since a device may be turned back on its way.
fn Timeline.is_on_ramp(self, report: Event) -> Bool {
  goal = @steps[@current_request(report) else return false].event.value
  [@latest_change(report.name), @latest_report(report.name)].any(start => {
    start is some(at) and numbers.is_between(report.value, @steps[at].event.value, goal)
  })
}

// An id's latest step and its namesakes are each log's last use of that id.
proof fn last_uses_are_noted(timeline: Timeline, id: Str, last: Size) {
  require timeline.latest.get(:with_id(id)) == last

  spec steps = timeline.steps
  claim every at: Size {
    is_last_use(steps, at, id) == (at == last or steps[last].namesakes.has(at))
  }
}

fn Timeline.namesakes_of(self, event: Event) -> List<Size> {
  claim are_namesakes(@steps, event, result)

  id = event.id else return []
  last = @latest.get(:with_id(id)) else return []
  proof last_uses_are_noted(self, id, last)
  (@steps[last].namesakes + [last]).filter(at => @steps[at].event.source.log != event.source.log)
}

// A person who asks a device for anything but what it was last told has taken over.
fn Timeline.overridden_by(self, event: Event) -> Size? {
  claim every command: Size { overrides(@steps, event, command) == (result == command) }

  if event.kind is not :press { return none }
  command = try @latest_of(:command, event.name)
  if @steps[command].event.value != event.value { command } else { none }
}

// Whether this is a change that carried out an older command than its device's latest.
fn Timeline.is_late(self, step: Step, cause: Size) -> Bool {
  claim if result { step.changes(step.event.name) }

  if not step.is_change() { return false }
  command = @latest_of(:command, step.event.name) else return false
  cause < command and @is_order(cause, step.event)
}

// Whether a change's cause is a command, or a rule that stands for one. A report that names a rule
// is linked to its latest firing, so an earlier one may have sent the command.
fn Timeline.is_order(self, cause: Size, change: Event) -> Bool {
  if @steps[cause].event.kind is not :rule { return @steps[cause].event.kind is :command }
  [change.value[..], toggle].any(value => {
    sent = @latest.get(:with_value(:command, change.name, value)) else return false
    sender = @steps[sent].firing
    sent > cause or (sender is some(rule) and @steps[rule].event.name == @steps[cause].event.name)
  })
}

fn Timeline.is_in_rush(self, step: Step) -> Bool {
  if step.event.kind is not :press | :rule { return false }
  press = @recent(:any_press, step.event.time, reaction_time) else return false
  if step.event.kind is :press { return true }
  @steps[press].is_in_rush
    and @latest.get(:calm_press) is some(first)
    and (step.last_press else step.root) >= first
}

// A press accounts for the first change that it leads to on each device, whatever rules pass it on.
// If rules go on changing that device, it's their own doing, until the person presses again.
fn Timeline.is_by_person(self, step: Step) -> Bool {
  proved require step.link is not none or step.root == @steps.size
  proved require if step.is_change() and step.firing is some(rule) {
    @steps.get(rule)?.root == step.root
  }

  proved require step.last_press is none or step.guesses > 0
  claim is_fair(@steps, step, result)

  if not step.is_change() or step.link is none { return false }
  if @steps[step.root].event.kind is not :press { return false }
  firing = step.firing else return true
  credited = @latest.get(:by_person(step.root, step.event.name)) else return true
  if step.last_press is some(press) and press > credited { return true }

  // A guess can't use up a change that the log states.
  if step.guesses == 0 and @steps[credited].guesses > 0 { return true }

  // Guesses put all that a rush leads to down to its latest press, so this may be another's change.
  if @steps[firing].is_in_rush and step.guesses > 0 { return true }

  // If one firing seems to set the same state twice, a guess has probably gone astray.
  same = @steps[@latest_change_to(step.event.name, step.event.value) else return false]
  same.firing == firing and max(step.guesses, same.guesses) > @steps[firing].guesses
}

// The nearest firing of each rule among this step's causes, in order, unless it takes too many
// guesses to reach.
pub fn Timeline.rules_behind(self, step: Step) -> [Size] {
  claim are_by_guesses(@steps, result)
  claim every rule: Size {
    result.has(rule)
      == (step.link is some(link)
        and chains.rules_noted(@steps, link.cause).has(rule)
        and step.guesses - @steps[rule].guesses <= most_guesses_in_a_loop)
  }

  cause = step.link?.cause else return []
  rules = @steps[@steps[cause].firing else return []].rules
  rules[rules.partition_point(at => step.guesses - @steps[at].guesses > most_guesses_in_a_loop)..]
}

// Takes back all but the first `size` steps, and returns their events.
pub fn Timeline.rewind(edit self, size: Size) -> List<Event> {
  claim @steps == (old @steps)[..size]
  claim result == (old @steps)[size..].map(step => step.event)

  @latest.forget_from(size)
  var events = List<Event>()
  for step in take @steps.split_off(size) { events.push(take step.event) }
  events
}

fn keys_for(step: Step) -> List<Latest> {
  claim every kind: Kind, name: Text {
    result.has(:of(kind, name))
      == (not step.is_repeat and step.event.kind == kind and step.event.name == name)
  }

  claim every id: Text { result.has(:with_id(id)) == (step.event.id == id) }
  claim every press: Size, device: Text {
    result.has(:by_person(press, device))
      == (step.is_by_person
        and not step.is_repeat
        and step.root == press
        and step.event.name == device)
  }

  claim every device: Text, value: Text {
    if result.has(:with_value(:state, device, value)) { step.changes(device) }
  }

  claim every device: Text, is_certain: Bool { not result.has(:late(device, is_certain)) }
  claim if step.reports(step.event.name) {
    result.has(:with_value(:state, step.event.name, step.event.value))
      or result.has(:marked(step.event.name, step.event.value))
  }

  event = step.event
  var keys = List<Latest>()
  if event.id is some(id) { keys.push(:with_id(id)) }
  if step.is_repeat { return keys }

  keys.push(:of(event.kind, event.name))
  if event.kind is not :command { keys.push(:named(event.name)) }
  if step.mark is not none {
    keys.push(:marked(event.name, event.value))
  } else if event.kind is :command | :press | :state {
    keys.push(:with_value(event.kind, event.name, event.value))
  }

  if step.is_by_person { keys.push(:by_person(step.root, event.name)) }
  if event.kind is :sensor | :state | :press { keys.push(:trigger) }
  if event.kind is :press { keys.push(:any_press) }
  if event.kind is :press and not step.is_in_rush { keys.push(:calm_press) }
  if event.kind is :rule | :press { keys.push(:sender) }
  keys
}

pub fn Timeline.has_id(self, id: Str) -> Bool { @latest.get(:with_id(id)) is not none }

// This is about the latest step with the id.
pub fn Timeline.is_from_press(self, id: Str) -> Bool {
  @latest.get(:with_id(id)) is some(at) and @steps[at].is_from_press
}

pub fn Timeline.is_overridden(self, command: Size) -> Bool {
  @latest.get(:overriding(command)) is not none
}

// All of these pass over repeats.
pub fn Timeline.latest_of(self, kind: Kind, name: Str) -> Size? { @latest.get(:of(kind, name)) }

pub fn Timeline.latest_report(self, device: Str) -> Size? {
  claim is_last_report(@steps, device, result)

  @latest_of(:state, device)
}

pub fn Timeline.latest_change(self, device: Str) -> Size? { @change_as_of(@latest_report(device)) }

// A device's latest change, given its latest report that isn't a repeat.
fn Timeline.change_as_of(self, report: Size?) -> Size? {
  step = @steps[try report]
  if step.mark is none { report } else { step.previous_change }
}

pub fn Timeline.latest_change_to(self, device: Str, value: Str) -> Size? {
  @latest.get(:with_value(:state, device, value))
}

// This may be a change or a marked report.
pub fn Timeline.latest_report_saying(self, device: Str, value: Str) -> Size? {
  later_of(@latest_change_to(device, value), @latest.get(:marked(device, value)))
}

fn later_of(one: Size?, other: Size?) -> Size? {
  if (one, other) is (some(a), some(b)) { max(a, b) } else { one else other }
}

// The latest change that carried out a command after a newer one had been sent, of those whose link
// is certain, or of the rest.
pub fn Timeline.latest_late_change(self, device: Str, is_certain: Bool) -> Size? {
  claim if result is some(at) { at < @steps.size and @steps[at].changes(device) }

  @latest.get(:late(device, is_certain))
}

// The value that a sensor or a device last reported.
pub fn Timeline.value_of(self, kind: Kind, name: Str) -> Str? {
  claim result == last_value(@steps, kind, name)

  @steps[try @latest_of(kind, name)].event.value
}

fn Timeline.link_for(self, event: Event, is_repeat: Bool, mark: Mark?) -> Link? {
  claim if result is some(link) {
    link.is_certain == is_beyond_doubt(@steps, event, link.cause)
      and if link.is_certain { event.hint is :id(id) and @steps[link.cause].event.id == id }
  }

  if event.kind is :press { return none }  // A person needs no reason.

  // If the log names a cause that can't be found, a guess would only contradict it.
  cause = try match event.hint {
    :id(id) => @latest.get(:with_id(id))
    :name(name) => @latest.get(:named(name))
    :nothing if is_repeat => @own_press(event) else @original(event)
    :nothing if mark is some(found) => @own_press(event) else @guess_for_marked(event, found)
    :nothing => @guess_cause(event)
  }

  if event.hint is :id(id) {
    proof last_uses_are_noted(self, id, cause)
  }

  Link { cause, is_certain: event.hint is :id(_) and not @is_ambiguous(cause) }
}

// Whether another log has this step's id for something else, so that either may be meant.
fn Timeline.is_ambiguous(self, at: Size) -> Bool {
  @steps[at].namesakes.any(other => not @steps[other].event.says_the_same(@steps[at].event))
}

fn Timeline.guess_cause(self, event: Event) -> Size? {
  match event.kind {
    :rule => @prompt(:trigger, event.time)
    :command => @prompt(:sender, event.time)
    :state => @guess_for_change(event)
    :sensor => @own_press(event)
    :press => none
  }
}

// If both a person and a rule asked for this state, the rule isn't blamed. Nor is one that only
// sent a toggle, if the device was just pressed.
fn Timeline.guess_for_change(self, report: Event) -> Size? {
  if (@open_request(:press, report) else @open_toggle(:press, report)) is some(press) {
    return press
  }

  toggled = @open_toggle(:command, report)
  command = @open_request(:command, report) else return @own_press(report) else toggled
  if toggled is some(at) and at > command { at } else { command }
}

fn Timeline.guess_for_marked(self, report: Event, mark: Mark) -> Size? {
  request = try @current_request(report)
  is_following = match mark {
    :offline => false
    :passing => true
    :back => @steps[request].event.value == report.value
  }

  if is_following { request } else { none }
}

// The device's latest command or press, if that's recent and no change has followed.
fn Timeline.current_request(self, report: Event) -> Size? {
  request = try later_of(
    @recent(:of(:command, report.name), report.time, obeying_time),
    @recent(:of(:press, report.name), report.time, obeying_time),
  )
  if @latest_change(report.name) is some(at) and at > request { none } else { request }
}

// What the hub is most likely reacting to. After a press, that's the press or something that it led
// to, or else any busy sensor would hide the person.
fn Timeline.prompt(self, key: Latest, now: Moment) -> Size? {
  latest = try @recent(key, now, reaction_time)
  press = @recent(:any_press, now, reaction_time) else return latest
  if @steps[latest].root == press { latest } else { press }
}

fn Timeline.recent(self, key: Latest, now: Moment, limit: Duration) -> Size? {
  at = try @latest.get(key)
  if now - @steps[at].event.time <= limit { at } else { none }
}

// A switch may send a report of its own when it's pressed, with any value.
fn Timeline.own_press(self, report: Event) -> Size? {
  @recent(:of(:press, report.name), report.time, reaction_time)
}

// A repeat takes over its id, so it has to lead back to the report that had it, or chains would
// stop here. That's only a guess, since a device may use one id for all of its reports.
fn Timeline.original(self, repeat: Event) -> Size? {
  at = try @latest.get(:with_id(try repeat.id))
  if @steps[at].event.says_the_same(repeat) { at } else { none }
}

// A recent press or command that asked for this report's state, and hasn't had it since. Only a
// change answers it, or a marked report could take a later change from its rule or its person.
fn Timeline.open_request(self, kind: Kind, report: Event) -> Size? {
  request = try @recent(:with_value(kind, report.name, report.value), report.time, obeying_time)
  answer = @latest_change_to(report.name, report.value)
  if answer is some(at) and at > request { none } else { request }
}

// A toggle doesn't say which state it wants, so the device's next change answers it.
fn Timeline.open_toggle(self, kind: Kind, report: Event) -> Size? {
  request = try @recent(:with_value(kind, report.name, toggle), report.time, obeying_time)
  if @latest_change(report.name) is some(at) and at > request { none } else { request }
}

// The steps that led to this one, from its first trigger to itself.
pub fn Timeline.chain(self, last: Size) -> List<Size> {
  var chain: List<Size> = [last], at = last
  while @steps[at].link is some(link) {
    at = link.cause
    chain.push(at)
  }

  chain.reverse()
  chain
}

// The next rule after `firing` in the chain that leads from it to `later`, which is a rule too.
pub fn Timeline.rule_after(self, firing: Size, later: Size) -> Size {
  var at = later
  loop {
    step = @steps[at]
    cause = step.link?.cause else panic("the firing is further back")
    at = [step.shortcut, cause].first_where(back => (@steps[back].firing else firing) > firing)
      else return at
  }
}

// How many steps are earlier than this.
pub fn Timeline.count_before(self, time: Moment) -> Size {
  claim result <= @steps.size
  claim every at, step in @steps { (at < result) == (step.event.time < time) }

  @steps.partition_point(step => step.event.time < time)
}

// Where an event is now, since late lines may have moved it.
pub fn Timeline.position_of(self, place: Place) -> Size {
  first = @count_before(place.0)
  found = @steps[first..].find_where(step => step.event.place() == place)
  first + (found else panic("no event is lost"))
}
