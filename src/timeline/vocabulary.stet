// The words of the timeline's claims. They search the steps, where the code reads its bookmarks.
part of timeline

// Whether an event at this time can be the next step.
pub spec fn Timeline.is_ready_for(self, time: Moment) -> Bool {
  @steps.size == 0 or @steps[@steps.size - 1].event.time <= time
}

// The value in the last line of this kind and name, whether or not that was a repeat.
pub spec fn last_value(steps: [Step], kind: Kind, name: Str) -> Text? {
  last = steps.last() else return none
  if last.event.kind == kind and last.event.name == name { return last.event.value }
  last_value(steps[..steps.size - 1], kind, name)
}

// Whether this is a change or a marked report of the device.
pub spec fn Step.reports(self, device: Str) -> Bool {
  @event.kind is :state and not @is_repeat and @event.name == device
}

pub spec fn is_last_report(steps: [Step], device: Str, found: Size?) -> Bool {
  opaque
  (if found is some(at) { at < steps.size and steps[at].reports(device) })
    and every other, step in steps {
      if step.reports(device) { found is some(at) and other <= at }
    }
}

pub spec fn Step.changes(self, device: Str) -> Bool {
  @event.kind is :state and not @is_repeat and @mark is none and @event.name == device
}

// Whether `found` is the device's last change before `end`, or is none if it has had none.
pub spec fn is_last_change(steps: [Step], device: Str, found: Size?, end: Int) -> Bool {
  0 <= end <= steps.size
    and (if found is some(at) { at < end and steps[at].changes(device) })
    and every other in 0..end {
      if steps[other].changes(device) { found is some(at) and other <= at }
    }
}

// This leaves open which of a ramping device's numbers are passing.
pub spec fn is_rightly_marked(before: [Step], step: Step, profile: Profile) -> Bool {
  value = step.event.value
  if step.event.kind is not :state or step.is_repeat { return step.mark is none }
  if profile.offline.has(value) { return step.mark == :offline }
  if profile.passing.has(value) { return step.mark == :passing }
  if profile.ramps and step.mark == :passing { return true }

  is_its_state = step.previous_change is some(at) and before.get(at)?.event.value == value
  if is_its_state { step.mark == :back } else { step.mark is none }
}

// Whether this step has the id, and no later one from the same log has.
pub spec fn is_last_use(steps: [Step], at: Size, id: Str) -> Bool {
  at < steps.size and steps[at].event.id == id and every later in at + 1..steps.size {
    steps[later].event.id != id or steps[later].event.source.log != steps[at].event.source.log
  }
}

pub spec fn are_namesakes(before: [Step], event: Event, found: [Size]) -> Bool {
  opaque
  every at: Size {
    found.has(at)
      == (event.id is some(id)
        and is_last_use(before, at, id)
        and before[at].event.source.log != event.source.log)
  }
}

// Whether the effect gives an id, and each log's last line with that id says what the cause does.
pub spec fn is_beyond_doubt(before: [Step], effect: Event, cause: Size) -> Bool {
  opaque
  meant = before.get(cause)?.event else return false
  effect.hint is :id(id) and every at, step in before {
    if is_last_use(before, at, id) {
      step.event.kind == meant.kind
        and step.event.name == meant.name
        and step.event.value == meant.value
    }
  }
}

pub spec fn are_by_guesses(steps: [Step], rules: [Size]) -> Bool {
  (every rule in rules { rule < steps.size }) and every later in 0..rules.size {
    every earlier in 0..later { steps[rules[earlier]].guesses <= steps[rules[later]].guesses }
  }
}

// Whether this is a change of the same device as `step`, with the same first trigger.
pub spec fn Step.is_like(self, step: Step) -> Bool {
  @changes(step.event.name) and @root == step.root
}

// Whether `is_by_person` is a fair verdict on a step that follows `before`.
pub spec fn is_fair(before: [Step], step: Step, is_by_person: Bool) -> Bool {
  // Only a change that a press led to is a person's.
  if not step.changes(step.event.name) or before.get(step.root)?.event.kind != :press {
    return not is_by_person
  }

  // It is if no rule passed it on, or if the press hasn't yet had a change of that device.
  // If ids link this one to the press, a change that was only guessed to be the press's doesn't
  // count.
  is_spent = any earlier in before {
    earlier.is_like(step) and earlier.is_by_person and (earlier.guesses == 0 or step.guesses > 0)
  }

  if step.firing is none or not is_spent { return is_by_person }

  // After that, only a guess in one of their chains can excuse the rule.
  not is_by_person
    or step.guesses > 0
    or any earlier in before { earlier.is_like(step) and earlier.guesses > 0 }
}

// Whether this command is a device's last, and the event is a press of it that asks for anything
// else.
pub spec fn overrides(before: [Step], event: Event, command: Size) -> Bool {
  opaque
  told = before.get(command)?.event else return false
  event.kind is :press
    and told.kind is :command
    and event.name == told.name
    and event.value != told.value
    and every other in command + 1..before.size {
      before[other].event.kind is not :command or before[other].event.name != told.name
    }
}
