// How each device stands, and whether it has obeyed.
import ./event { toggle }
import ./timeline { Timeline, last_value }

// A command that hasn't been obeyed yet. That's uncertain if the device did obey, and is only
// guessed to have carried out an older one since.
pub data Wait { command: Size, is_certain: Bool }

// The numbers are steps of the timeline.
pub data Device {
  name: Text,
  change: Size?,   // its latest change
  interim: Size?,  // its latest report, while that's passing or offline
  unobeyed: Wait?,
}

pub fn Device.of(timeline: Timeline, name: Str) -> Device {
  Device {
    name,
    change: timeline.latest_change(name),
    interim: interim(timeline, name),
    unobeyed: unobeyed(timeline, name),
  }
}

fn interim(timeline: Timeline, name: Str) -> Size? {
  report = try timeline.latest_report(name)
  if timeline.steps[report].mark is some(:passing | :offline) { report } else { none }
}

// Only the latest command counts, since it replaces the earlier ones.
fn unobeyed(timeline: Timeline, name: Str) -> Wait? {
  // No command that a person has overridden is waited for.
  claim if result?.command is some(awaited) {
    told = timeline.steps[awaited].event
    told.kind is :command and told.name == name and every step in timeline.steps[awaited..] {
      if step.event.kind is :press and step.event.name == name { step.event.value == told.value }
    }
  }

  // Nor is a command for the very value that the device last reported.
  claim if result?.command is some(awaited) {
    value = timeline.steps[awaited].event.value
    value == toggle or last_value(timeline.steps, :state, name) != value
  }

  steps = timeline.steps
  command = try timeline.latest_of(:command, name)
  if timeline.is_overridden(command) { return none }

  wanted = steps[command].event.value
  wait = Wait { command, is_certain: true }
  if wanted == toggle {
    return if timeline.latest_change(name) is some(at) and at > command { none } else { wait }
  }

  prove timeline.value_of(:state, name) == last_value(steps, :state, name)

  // The latest report is either the one before the command, or is found by its value.
  prove if timeline.latest_report(name) is some(latest) and latest <= command {
    steps[command].previous_report == latest
  }

  prove if timeline.latest_report(name) is some(latest) and steps[latest].event.value == wanted {
    timeline.latest_report_saying(name, wanted) is some(found) and found >= latest
  }

  obeyed = last_obeyed(timeline, command) else return wait

  // It may have moved on since, unless it left to carry out a command that this one had replaced.
  if timeline.latest_late_change(name, is_certain: true) is some(at) and at > obeyed { return wait }
  guessed = try timeline.latest_late_change(name, is_certain: false)
  if guessed > obeyed { Wait { command, is_certain: false } } else { none }
}

// The latest report since a command that gave its value, or else the command itself, if the device
// was already as it was told.
fn last_obeyed(timeline: Timeline, command: Size) -> Size? {
  told = timeline.steps[command].event
  if timeline.latest_report_saying(told.name, told.value) is some(at) and at > command { return at }
  before = try timeline.steps[command].previous_report
  if timeline.steps[before].event.value == told.value { command } else { none }
}
