// How each device stands, and whether it has obeyed.
import ./event { Event, toggle }
import ./timeline { Timeline }

// These are steps of the timeline: its latest change, and the command that it hasn't obeyed yet.
pub data Device { name: Text, change: Size?, unobeyed: Size? }

pub fn Device.of(timeline: Timeline, name: Str) -> Device {
  Device { name, change: timeline.latest_change(name), unobeyed: unobeyed(timeline, name) }
}

// Only the latest command counts, since it replaces the earlier ones.
fn unobeyed(timeline: Timeline, name: Str) -> Size? {
  // No command that a person has overridden is waited for.
  claim if result is some(awaited) {
    told = timeline.steps[awaited].event
    told.kind is :command and told.name == name and every step in timeline.steps[awaited..] {
      if step.event.kind is :press and step.event.name == name { step.event.value == told.value }
    }
  }

  steps = timeline.steps
  command = try timeline.latest_of(:command, name)
  if timeline.is_overridden(command) { return none }

  wanted = steps[command].event.value
  change = timeline.latest_change(name) else return command
  if wanted == toggle {
    return if change > command { none } else { command }
  }

  if steps[change].event.value == wanted { return none }

  was_there = steps[command].previous_change is some(before) and steps[before].event.value == wanted
  got_there = timeline.latest_change_to(name, wanted) is some(at) and at > command
  if not was_there and not got_there { return command }

  // It has obeyed and moved on, unless it left to carry out a command that this one had replaced.
  cause = try steps[change].link?.cause
  if cause < command and is_order(timeline, cause, steps[change].event) { command } else { none }
}

// Whether a change's cause is a command, or a rule that stands for one. A report that names a rule
// is linked to its latest firing, so an earlier one may have sent the command.
fn is_order(timeline: Timeline, cause: Size, change: Event) -> Bool {
  steps = timeline.steps
  if steps[cause].event.kind is not :rule { return steps[cause].event.kind is :command }
  [change.value[..], toggle].any(value => {
    sent = timeline.latest_command_for(change.name, value) else return false
    sender = steps[sent].firing
    sent > cause or (sender is some(rule) and steps[rule].event.name == steps[cause].event.name)
  })
}
