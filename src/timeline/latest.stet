// Which steps are bookmarked, and the lookups that go by those bookmarks. Those that run for
// each line take a Text, since a key would have to copy a Str.
part of timeline

// The kinds of step whose latest is worth remembering. A repeat is only remembered by its id.
type Latest =
  | with_id(Text)
  | named(Text)                   // what by=NAME may mean, which is anything but a command
  | of(Kind, Text)                // by kind and name
  | with_value(Kind, Text, Text)  // by kind, name and value, unless it's marked
  | marked(Text, Text)            // by device and value
  | by_person(Size, Text)         // by the press, and the device that it changed
  | overriding(command: Size)     // a press that asked for something else
  | late(Text, is_certain: Bool)  // a change that carried out a command after a newer one was sent
  | any_press
  | calm_press  // one that begins a rush, or is by itself
  | trigger     // what may fire a rule
  | sender      // what may send a command

// All of the bookmarks that the next step gets.
fn Timeline.keys_for(self, step: Step) -> List<Latest> {
  claim every kind: Kind, name: Text {
    result.has(:of(kind, name))
      == (not step.is_repeat and step.event.kind == kind and step.event.name == name)
  }

  claim every id: Text { result.has(:with_id(id)) == (step.event.id == id) }
  claim every press: Size, device: Text {
    result.has(:by_person(press, device))
      == (step.is_by_person
        and not step.is_repeat
        and step.root == press
        and step.event.name == device)
  }

  claim every device: Text, value: Text {
    if result.has(:with_value(:state, device, value)) { step.changes(device) }
  }

  claim every device: Text, is_certain: Bool {
    if result.has(:late(device, is_certain)) { step.changes(device) }
  }

  claim every command: Size {
    if not step.is_repeat and overrides(@steps, step.event, command) {
      result.has(:overriding(command))
    }
  }

  claim if step.reports(step.event.name) {
    result.has(:with_value(:state, step.event.name, step.event.value))
      or result.has(:marked(step.event.name, step.event.value))
  }

  event = step.event
  var keys = List<Latest>()
  if event.id is some(id) { keys.push(:with_id(id)) }
  if step.is_repeat { return keys }

  keys.push(:of(event.kind, event.name))
  if event.kind is not :command { keys.push(:named(event.name)) }
  if step.mark is not none {
    keys.push(:marked(event.name, event.value))
  } else if event.kind is :command | :press | :state {
    keys.push(:with_value(event.kind, event.name, event.value))
  }

  if step.is_by_person { keys.push(:by_person(step.root, event.name)) }
  if event.kind is :sensor | :state | :press { keys.push(:trigger) }
  if event.kind is :press { keys.push(:any_press) }
  if event.kind is :press and not step.is_in_rush { keys.push(:calm_press) }
  if event.kind is :rule | :press { keys.push(:sender) }
  if @overridden_by(event) is some(command) { keys.push(:overriding(command)) }
  if step.link is some(link) and @is_late(step, link.cause) {
    keys.push(:late(event.name, link.is_certain))
  }

  keys
}

fn Timeline.recent(self, key: Latest, now: Moment, limit: Duration) -> Size? {
  at = try @latest.get(key)
  if now - @steps[at].event.time <= limit { at } else { none }
}

pub fn Timeline.latest_with_id(self, id: Text) -> Size? { @latest.get(:with_id(id)) }

// All of these pass over repeats.
pub fn Timeline.latest_of(self, kind: Kind, name: Text) -> Size? { @latest.get(:of(kind, name)) }

// The value that a sensor or a device last reported.
pub fn Timeline.value_of(self, kind: Kind, name: Text) -> Str? {
  claim result == last_value(@steps, kind, name)

  @steps[try @latest_of(kind, name)].event.value
}

pub fn Timeline.latest_report(self, device: Text) -> Size? {
  claim is_last_report(@steps, device, result)

  @latest_of(:state, device)
}

pub fn Timeline.latest_change(self, device: Text) -> Size? { @change_as_of(@latest_report(device)) }

// A device's latest change, given its latest report that isn't a repeat.
fn Timeline.change_as_of(self, report: Size?) -> Size? {
  step = @steps[try report]
  if step.mark is none { report } else { step.previous_change }
}

pub fn Timeline.latest_change_to(self, device: Str, value: Str) -> Size? {
  @latest.get(:with_value(:state, device, value))
}

// This may be a change or a marked report.
pub fn Timeline.latest_report_saying(self, device: Str, value: Str) -> Size? {
  later_of(@latest_change_to(device, value), @latest.get(:marked(device, value)))
}

fn later_of(one: Size?, other: Size?) -> Size? {
  if (one, other) is (some(a), some(b)) { max(a, b) } else { one else other }
}
