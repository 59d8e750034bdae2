// Finds pairs of rules that keep undoing each other.
import ./sightings { Length, Sighting }
import ./timeline { Step, Timeline }

// The two rules are in alphabetical order.
pub data Fight { device: Text, rules: (Text, Text) }

// Four changes of one device in a row, as positions in the timeline.
type Exchange = [Size; 4]

fn exchange_ending_at(steps: [Step], last: Size) -> Exchange? {
  if not steps[last].is_change() { return none }
  third = try steps[last].previous_change
  second = try steps[third].previous_change
  first = try steps[second].previous_change
  [first, second, third, last]
}

// The rule that's to blame for a change, if one is.
fn rule_behind(steps: [Step], change: Size) -> Str? {
  if steps[change].is_by_person { return none }
  steps[try steps[change].firing].event.name
}

// Two rules have to take turns, and each has to put back the state that the other undid.
fn judge(steps: [Step], changes: Exchange, longest_gap: Duration) -> Fight? {
  // None of the changes is a person's. Each was made by one of the two rules that are named.
  claim if result is some(fight) {
    fight.rules.0 != fight.rules.1 and every change in changes {
      not steps[change].is_by_person
        and steps[change].firing is some(firing)
        and (steps[firing].event.name == fight.rules.0 or steps[firing].event.name == fight.rules.1)
    }
  }

  one = try rule_behind(steps, changes[0])
  other = try rule_behind(steps, changes[1])
  if one == other { return none }
  for turn in 2..4 {
    if rule_behind(steps, changes[turn]) != rule_behind(steps, changes[turn - 2]) { return none }
    if steps[changes[turn]].event.value != steps[changes[turn - 2]].event.value { return none }
  }

  for turn in 1..4 {
    gap = steps[changes[turn]].event.time - steps[changes[turn - 1]].event.time
    if gap > longest_gap { return none }
  }

  Fight {
    device: steps[changes[3]].event.name,
    rules: if one < other { (one, other) } else { (other, one) },
  }
}

pub fn fight_at(timeline: Timeline, last: Size, longest_gap: Duration) -> (Fight, Sighting)? {
  steps = timeline.steps
  changes = try exchange_ending_at(steps, last)
  fight = try judge(steps, changes, longest_gap)
  shown = example(timeline, last)
  length = Length { events: shown.size, span: steps[last].event.time - steps[shown[0]].event.time }

  // What set the rules off isn't part of the case against them.
  is_certain = changes.all(change => {
    steps[change].guesses == steps[firing_of(steps[change])].guesses
  })

  (fight, Sighting { last, length, is_certain })
}

fn firing_of(change: Step) -> Size {
  change.firing else panic("a rule made each change of a fight")
}

// The four changes of the fight that was seen at `last`, each with its chain back to whatever
// triggered its rule.
pub fn example(timeline: Timeline, last: Size) -> List<Size> {
  steps = timeline.steps
  var shown = List<Size>()
  for change in exchange_ending_at(steps, last) else panic("a fight was seen here") {
    firing = firing_of(steps[change])
    var at = change
    shown.push(at)
    while at >= firing and steps[at].link is some(link) {
      at = link.cause
      shown.push(at)
    }
  }

  shown.sort()
  shown.dedup()
  shown
}
