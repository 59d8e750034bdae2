// Checks the home against the slow model, on generated histories.
import ./event { Event, Kind }
import ./histories { Hint, Log, Name, Pause, Scene, Stray, Value, dimmer_history, history, home_of }
import ./model { Habits, Model, every_habit }
import ./wording

test "links, fights, loops and shortest examples agree with the model" (scenes: List<Scene>) {
  compare_findings(history(scenes), Habits {})
}

fn compare_findings(events: [Event], habits: Habits) {
  home = home_of(events.reversed(), habits)
  model = Model.new(events, habits)
  expect home.timeline.steps.size == events.size
  for at, step in home.timeline.steps {
    expect step.event == model.events[at] and step.is_repeat == model.is_repeat(at)
    expect (step.mark?.name else "") == model.marks[at]
    expect step.link?.cause == model.causes[at]
    if step.link is some(link) { expect link.is_certain == model.is_certain(at) }
  }

  sightings = model.sightings()
  findings = home.findings().filter(finding => finding.pattern is not :waiting(_))
  expect findings.sum(finding => finding.count) == sightings.size
  for finding in findings {
    examples = sightings.filter(seen => seen.pattern == finding.pattern).map(seen => seen.steps)
    shortest = examples.min_by(steps => {
      (steps.size, events[steps[steps.size - 1]].time - events[steps[0]].time)
    })

    expect finding.count == examples.size and shortest == home.example(finding).map(at => Int(at))
  }
}

// A line of a crowded few seconds, in which all the logs use the same three ids.
data Crowded { pause: u8, is_press: Bool, log: Log, id: Value, cause: Value? }

test "ties among reused ids go as in the model" (lines: List<Crowded>) {
  compare_findings(
    history(lines.first_items(16).map(line => {
      pause: Pause = if line.pause % 5 == 1 { :second } else { :zero }
      kind: Kind = if line.is_press and line.cause is none { :press } else { :rule }
      hint: Hint = if line.cause is some(id) { :id(id) } else { :nothing }
      Scene.single(pause, kind, :a, :on, line.id, hint, line.log)
    })),
    Habits {},
  )
}

test "loops inside loops are named as in the model" (rules: List<Name>) {
  compare_findings(
    history(rules.map(name => Scene.single(:second, :rule, name, :on, none, :previous, 0))),
    Habits {},
  )
}

test "each ? of a finding and of \"Changed by\" agrees with the model" (scenes: List<Scene>) {
  compare_doubts(history(scenes), Habits {})
}

fn compare_doubts(events: [Event], habits: Habits) {
  home = home_of(events, habits)
  model = Model.new(events, habits)
  for at, step in home.timeline.steps {
    if step.is_change() { expect wording.author(at, home.timeline) == model.author(at) }
  }

  sightings = model.sightings()
  for pattern, seen in home.seen {
    expected = sightings.filter(other => other.pattern == pattern).map(other => other.is_certain)
    expect seen.all.map(sighting => sighting.is_certain) == expected
  }

  for finding in home.findings() {
    is_certain = sightings.any(seen => seen.pattern == finding.pattern and seen.is_certain)
    mark = if is_certain { "" } else { "?" }
    expect wording.label(finding) == match finding.pattern {
      :fight(_) => "Fight{mark}"
      :self_trigger(_) => "Loop{mark}"
      :waiting(device) => if model.unobeyed(device)?.1 == true { "Waiting" } else { "Waiting?" }
    }
  }
}

test "waiting devices agree with the model" (scenes: List<Scene>) {
  compare_waits(history(scenes), Habits {})
}

fn compare_waits(events: [Event], habits: Habits) {
  model = Model.new(events, habits)
  for device in home_of(events, habits).devices() {
    expect device.unobeyed.map(wait => (Int(wait.command), wait.is_certain))
      == model.unobeyed(device.name)
  }
}

test "the generated histories can hold both a fight and a loop, certain or not" {
  is_stated = each(false, true)
  rule_hint: Hint = if is_stated { :previous } else { :nothing }
  model = Model.new(history([:duel(:second, :b, 4, rule_hint, is_stated, true)]))
  expect model.sightings().any(seen => seen.pattern is :fight(_))
  expect model.sightings().any(seen => seen.pattern is :self_trigger(_))
  expect model.sightings().all(seen => seen.is_certain == is_stated)
}

test "with a devices file, everything agrees with the model" (
  scenes: List<Scene>,
  strays: List<Stray>,
  habits: Habits,
) {
  events = dimmer_history(scenes, strays)
  compare_findings(events, habits)
  compare_doubts(events, habits)
  compare_waits(events, habits)
}

test "a dimmer's wait agrees with the model after each line" (strays: List<Stray>) {
  events = dimmer_history([], strays)
  compare_findings(events, every_habit)
  for end in 1..=events.size { compare_waits(events[..end], every_habit) }
}
