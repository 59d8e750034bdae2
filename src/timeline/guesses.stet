// Guesses the cause of a line that names none.
part of timeline

// How far back a guess looks. A hub or a switch reacts at once, but a device may be asleep.
const reaction_time = 2s
const obeying_time = 60s

fn Timeline.guess_cause(self, event: Event) -> Size? {
  match event.kind {
    :rule => @prompt(:trigger, event.time)
    :command => @prompt(:sender, event.time)
    :state => @guess_for_change(event)
    :sensor => @own_press(event)
    :press => none
  }
}

// What the hub is most likely reacting to. After a press, that's the press or something that it led
// to, or else any busy sensor would hide the person.
fn Timeline.prompt(self, key: Latest, now: Moment) -> Size? {
  latest = try @recent(key, now, reaction_time)
  press = @recent(:any_press, now, reaction_time) else return latest
  if @steps[latest].root == press { latest } else { press }
}

// If both a person and a rule asked for this state, the rule isn't blamed. Nor is one that only
// sent a toggle, if the device was just pressed.
fn Timeline.guess_for_change(self, report: Event) -> Size? {
  pressed = @open_request(:press, :this_state, report) else @open_request(:press, :toggle, report)
  if pressed is not none { return pressed }

  toggled = @open_request(:command, :toggle, report)
  command = @open_request(:command, :this_state, report) else return @own_press(report) else toggled
  if toggled is some(at) and at > command { at } else { command }
}

fn Timeline.guess_for_marked(self, report: Event, mark: Mark) -> Size? {
  request = try @current_request(report)
  is_following = match mark {
    :offline => false
    :passing => true
    :back => @steps[request].event.value == report.value
  }

  if is_following { request } else { none }
}

// A switch may send a report of its own when it's pressed, with any value.
fn Timeline.own_press(self, report: Event) -> Size? {
  @recent(:of(:press, report.name), report.time, reaction_time)
}

// A repeat takes over its id, so it has to lead back to the report that had it, or chains would
// stop here. That's only a guess, since a device may use one id for all of its reports.
fn Timeline.original(self, repeat: Event) -> Size? {
  at = try @latest_with_id(try repeat.id)
  if @steps[at].event.says_the_same(repeat) { at } else { none }
}

// The device's latest command or press, whatever it asked for, if that's still open.
fn Timeline.current_request(self, report: Event) -> Size? {
  later_of(@open_request(:command, :anything, report), @open_request(:press, :anything, report))
}

// What a command or a press asked for. `this_state` is the one in the report.
type Wish = anything | toggle | this_state

// The device's latest such request, if that's recent and no change has answered it. A request for
// this state waits for a change to it, and any change answers the others. A marked report answers
// none, or it could take a later change from its rule or its person.
fn Timeline.open_request(self, kind: Kind, wish: Wish, report: Event) -> Size? {
  // Each key is made in its call, since one that's stored would copy its texts.
  request = try match wish {
    :anything => @recent(:of(kind, report.name), report.time, obeying_time)
    :toggle => @recent(:with_value(kind, report.name, toggle), report.time, obeying_time)
    :this_state => @recent(:with_value(kind, report.name, report.value), report.time, obeying_time)
  }

  answer = match wish {
    :anything | :toggle => @latest_change(report.name)
    :this_state => @latest_change_to(report.name, report.value)
  }

  if answer is some(at) and at > request { none } else { request }
}
