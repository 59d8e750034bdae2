// Notices the presses that override a command, and the changes that carry one out late. From these,
// devices.stet works out which devices are waiting.
part of timeline

// A person who asks a device for anything but what it was last told has taken over.
fn Timeline.overridden_by(self, event: Event) -> Size? {
  claim every command: Size { overrides(@steps, event, command) == (result == command) }

  if event.kind is not :press { return none }
  command = try @latest_of(:command, event.name)
  if @steps[command].event.value != event.value { command } else { none }
}

pub fn Timeline.is_overridden(self, command: Size) -> Bool {
  @latest.get(:overriding(command)) is not none
}

// Whether this is a change that carried out an older command than its device's latest.
fn Timeline.is_late(self, step: Step, cause: Size) -> Bool {
  claim if result { step.changes(step.event.name) }

  if not step.is_change() { return false }
  command = @latest_of(:command, step.event.name) else return false
  cause < command and @stands_for_command(cause, step.event)
}

// Whether a change's cause is a command, or a rule that may have sent one. A report that names a
// rule is linked to its latest firing, so an earlier one may have sent the command.
fn Timeline.stands_for_command(self, cause: Size, change: Event) -> Bool {
  if @steps[cause].event.kind is not :rule { return @steps[cause].event.kind is :command }
  [change.value[..], toggle].any(value => {
    sent = @latest.get(:with_value(:command, change.name, value)) else return false
    sender = @steps[sent].firing
    sent > cause or (sender is some(rule) and @steps[rule].event.name == @steps[cause].event.name)
  })
}

// The latest change that carried out a command after a newer one had been sent, of those whose link
// is certain, or of the rest.
pub fn Timeline.latest_late_change(self, device: Str, is_certain: Bool) -> Size? {
  claim if result is some(at) { at < @steps.size and @steps[at].changes(device) }

  @latest.get(:late(device, is_certain))
}
