// Guesses the cause of a line that names none.
part of timeline

// How far back a guess looks. A hub or a switch reacts at once, but a device may be asleep.
const reaction_time = 2s
const obeying_time = 60s

fn Timeline.guess_cause(self, event: Event) -> Size? {
  match event.kind {
    :rule => @prompt(:trigger, event.time)
    :command => @prompt(:sender, event.time)
    :state => @guess_for_change(event)
    :sensor => @own_press(event)
    :press => none
  }
}

// What the hub is most likely reacting to. After a press, that's the press or something that it led
// to, or else any busy sensor would hide the person.
fn Timeline.prompt(self, key: Latest, now: Moment) -> Size? {
  latest = try @recent(key, now, reaction_time)
  press = @recent(:any_press, now, reaction_time) else return latest
  if @steps[latest].root == press { latest } else { press }
}

// If both a person and a rule asked for this state, the rule isn't blamed. Nor is one that only
// sent a toggle, if the device was just pressed.
fn Timeline.guess_for_change(self, report: Event) -> Size? {
  if (@open_request(:press, report) else @open_toggle(:press, report)) is some(press) {
    return press
  }

  toggled = @open_toggle(:command, report)
  command = @open_request(:command, report) else return @own_press(report) else toggled
  if toggled is some(at) and at > command { at } else { command }
}

fn Timeline.guess_for_marked(self, report: Event, mark: Mark) -> Size? {
  request = try @current_request(report)
  is_following = match mark {
    :offline => false
    :passing => true
    :back => @steps[request].event.value == report.value
  }

  if is_following { request } else { none }
}

// A switch may send a report of its own when it's pressed, with any value.
fn Timeline.own_press(self, report: Event) -> Size? {
  @recent(:of(:press, report.name), report.time, reaction_time)
}

// A repeat takes over its id, so it has to lead back to the report that had it, or chains would
// stop here. That's only a guess, since a device may use one id for all of its reports.
fn Timeline.original(self, repeat: Event) -> Size? {
  at = try @latest.get(:with_id(try repeat.id))
  if @steps[at].event.says_the_same(repeat) { at } else { none }
}

// The device's latest command or press, if that's recent and no change has followed.
fn Timeline.current_request(self, report: Event) -> Size? {
  request = try later_of(
    @recent(:of(:command, report.name), report.time, obeying_time),
    @recent(:of(:press, report.name), report.time, obeying_time),
  )
  if @latest_change(report.name) is some(at) and at > request { none } else { request }
}

// A recent press or command that asked for this report's state, and hasn't had it since. Only a
// change answers it, or a marked report could take a later change from its rule or its person.
fn Timeline.open_request(self, kind: Kind, report: Event) -> Size? {
  request = try @recent(:with_value(kind, report.name, report.value), report.time, obeying_time)
  answer = @latest_change_to(report.name, report.value)
  if answer is some(at) and at > request { none } else { request }
}

// A toggle doesn't say which state it wants, so the device's next change answers it.
fn Timeline.open_toggle(self, kind: Kind, report: Event) -> Size? {
  request = try @recent(:with_value(kind, report.name, toggle), report.time, obeying_time)
  if @latest_change(report.name) is some(at) and at > request { none } else { request }
}
