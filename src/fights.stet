// Finds pairs of rules that keep undoing each other.
import ./chains { certainly_leads_to, first_trigger, nearest_rule }
import ./sightings { Length, Sighting }
import ./timeline { Step, Timeline, is_last_change, last_value }

// The two rules are in alphabetical order.
pub data Fight { device: Text, rules: (Text, Text) }

// Four changes of one device in a row, as positions in the timeline.
pub type Exchange = [Size; 4]

// Whether these are all changes of the device, with no other change of it between them.
pub spec fn are_in_a_row(steps: [Step], changes: Exchange, device: Str) -> Bool {
  steps.get(changes[3]) is some(last)
    and last.changes(device)
    and is_last_change(steps, device, changes[2], changes[3])
    and is_last_change(steps, device, changes[1], changes[2])
    and is_last_change(steps, device, changes[0], changes[1])
}

// Whether this rule made the change, and not for a person.
pub spec fn is_made_by(steps: [Step], change: Size, rule: Str) -> Bool {
  steps.get(change)?.is_by_person == false
    and nearest_rule(steps, change) is some(firing)
    and steps[firing].event.name == rule
}

// Whether one rule made both changes, and the second put back the state of the first.
pub spec fn insists(steps: [Step], first: Size, second: Size, rule: Str) -> Bool {
  is_made_by(steps, first, rule)
    and is_made_by(steps, second, rule)
    and steps[first].event.value == steps[second].event.value
}

// A fight, as README.md defines it.
pub spec fn is_fight(
  steps: [Step],
  changes: Exchange,
  fight: Fight,
  longest_gap: Duration,
) -> Bool {
  (a, b) = fight.rules
  are_in_a_row(steps, changes, fight.device)
    and a < b
    and ((insists(steps, changes[0], changes[2], a) and insists(steps, changes[1], changes[3], b))
      or (insists(steps, changes[0], changes[2], b) and insists(steps, changes[1], changes[3], a)))
    and every turn in 1..4 {
      steps[changes[turn]].event.time - steps[changes[turn - 1]].event.time <= longest_gap
    }
}

pub spec fn ends_at(steps: [Step], last: Int, fight: Fight, longest_gap: Duration) -> Bool {
  opaque
  any changes: Exchange {
    changes[3] == last and is_fight(steps, changes, fight, longest_gap)
  }
}

pub spec fn is_certainly_its_rules(steps: [Step], change: Size) -> Bool {
  nearest_rule(steps, change) is some(firing) and certainly_leads_to(steps, firing, change)
}

// Whether there was such a fight, and it's called certain just if each change is certainly its
// rule's.
pub spec fn is_seen(steps: [Step], fight: Fight, seen: Sighting, longest_gap: Duration) -> Bool {
  opaque
  any changes: Exchange {
    changes[3] == seen.last
      and is_fight(steps, changes, fight, longest_gap)
      and seen.is_certain == every change in changes { is_certainly_its_rules(steps, change) }
  }
}

// The harm that mustn't happen, in terms of the lines and their links alone.
pub proof fn nobody_is_wrongly_blamed(
  timeline: Timeline,
  changes: Exchange,
  fight: Fight,
  longest_gap: Duration,
  turn: Size,
) {
  require is_fight(timeline.steps, changes, fight, longest_gap), turn < 4

  spec steps = timeline.steps
  spec change = changes[turn]

  // The first change that a press leads to on a device is never part of a fight.
  claim if steps[first_trigger(steps, change)].event.kind is :press {
    any earlier in 0..change {
      steps[earlier].changes(fight.device)
        and first_trigger(steps, earlier) == first_trigger(steps, change)
    }
  }

  // Nor is a report that says what the device's last report did.
  claim last_value(steps[..change], :state, fight.device) != steps[change].event.value

  // Nor is a passing or an offline word, or a return to the state that the device was in.
  spec value = steps[change].event.value
  spec profile = timeline.profiles.of(fight.device)
  claim steps[change].mark is none
  claim not profile.passing.has(value) and not profile.offline.has(value)
  claim every earlier in 0..change {
    if is_last_change(steps, fight.device, earlier, change) { steps[earlier].event.value != value }
  }

  prove every at in 0..steps.size { steps[at].root == first_trigger(steps, at) }
}

fn exchange_ending_at(steps: [Step], last: Size) -> Exchange? {
  if not steps[last].is_change() { return none }
  third = try steps[last].previous_change
  second = try steps[third].previous_change
  first = try steps[second].previous_change
  [first, second, third, last]
}

// The rule that's to blame for a change, if one is.
fn rule_behind(steps: [Step], change: Size) -> Str? {
  if steps[change].is_by_person { return none }
  steps[try steps[change].firing].event.name
}

// Two rules have to take turns, and each has to put back the state that the other undid.
fn judge(steps: [Step], changes: Exchange, longest_gap: Duration) -> Fight? {
  // None of the changes is a person's. Each was made by one of the two rules that are named.
  claim if result is some(fight) {
    fight.rules.0 != fight.rules.1 and every change in changes {
      not steps[change].is_by_person
        and steps[change].firing is some(firing)
        and (steps[firing].event.name == fight.rules.0 or steps[firing].event.name == fight.rules.1)
    }
  }

  one = try rule_behind(steps, changes[0])
  other = try rule_behind(steps, changes[1])
  if one == other { return none }
  for turn in 2..4 {
    if rule_behind(steps, changes[turn]) != rule_behind(steps, changes[turn - 2]) { return none }
    if steps[changes[turn]].event.value != steps[changes[turn - 2]].event.value { return none }
  }

  for turn in 1..4 {
    gap = steps[changes[turn]].event.time - steps[changes[turn - 1]].event.time
    if gap > longest_gap { return none }
  }

  Fight {
    device: steps[changes[3]].event.name,
    rules: if one < other { (one, other) } else { (other, one) },
  }
}

pub fn fight_at(timeline: Timeline, last: Size, longest_gap: Duration) -> (Fight, Sighting)? {
  // No fight is made up, and none is missed.
  claim if result is some((fight, seen)) {
    seen.last == last and is_seen(timeline.steps, fight, seen, longest_gap)
  }

  claim every fight: Fight {
    ends_at(timeline.steps, last, fight, longest_gap) == (result?.0 == fight)
  }

  steps = timeline.steps
  changes = try exchange_ending_at(steps, last)
  prove every change in changes { steps[change].firing == nearest_rule(steps, change) } by {
    chains.notes_are_right(steps, change)
  }

  fight = try judge(steps, changes, longest_gap)
  prove are_in_a_row(steps, changes, fight.device)
  prove fight.rules.0 < fight.rules.1

  prove is_fight(steps, changes, fight, longest_gap)
  shown = example(timeline, last)
  length = Length { events: shown.size, span: steps[last].event.time - steps[shown[0]].event.time }

  // What set the rules off isn't part of the case against them.
  is_certain = changes.all(change => {
    steps[change].guesses == steps[firing_of(steps[change])].guesses
  })

  prove every change in changes {
    is_certainly_its_rules(steps, change)
      == (steps[change].guesses == steps[firing_of(steps[change])].guesses)
  } by {
    chains.guesses_tell(steps, firing_of(steps[change]), change)
  }

  (fight, Sighting { last, length, is_certain })
}

fn firing_of(change: Step) -> Size {
  change.firing else panic("a rule made each change of a fight")
}

// The four changes of the fight that was seen at `last`, each with its chain back to whatever
// triggered its rule.
pub fn example(timeline: Timeline, last: Size) -> List<Size> {
  steps = timeline.steps
  var shown = List<Size>()
  for change in exchange_ending_at(steps, last) else panic("a fight was seen here") {
    firing = firing_of(steps[change])
    var at = change
    shown.push(at)
    while at >= firing and steps[at].link is some(link) {
      at = link.cause
      shown.push(at)
    }
  }

  shown.sort()
  shown.dedup()
  shown
}
