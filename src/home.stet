// All that the logs have said about the home.
import json { Json }
import ./devices { Device }
import ./event { Event }
import ./fights { Fight }
import ./loops { Loop }
import ./profiles { Profiles }
import ./sightings { Length, Sighting, Sightings }
import ./ties
import ./timeline { Step, Timeline }

// Something that's worth a tester's attention.
pub type Pattern = fight(Fight) | self_trigger(Loop) | waiting(device: Text)

pub Pattern is Json

pub type Home {
  longest_gap: Duration,  // between two changes of a fight
  device_names: Set<Text> = Set(),
  pub readonly timeline: Timeline,
  pub readonly seen: Map<Pattern, Sightings> = Map(),  // in the order that they were first seen
}
  // Each sighting is true of the history as it stands now, whatever late lines have changed.
  claim are_true(@seen, @timeline.steps, @longest_gap)

  // No fight has been missed or forgotten.
  claim has_every_fight(@seen, @timeline.steps, @longest_gap)

// Whether the steps up to the sighting's last show this pattern, and as certainly as it says.
pub spec fn is_true(
  pattern: Pattern,
  seen: Sighting,
  steps: [Step],
  longest_gap: Duration,
) -> Bool {
  seen.last < steps.size and match pattern {
    :fight(fight) => fights.is_seen(steps[..seen.last + 1], fight, seen, longest_gap)
    :self_trigger(_) => loops.is_seen(steps[..seen.last + 1], seen)
    :waiting(_) => false
  }
}

pub spec fn are_true(seen: Map<Pattern, Sightings>, steps: [Step], longest_gap: Duration) -> Bool {
  every pattern, sightings in seen {
    every sighting in sightings.all { is_true(pattern, sighting, steps, longest_gap) }
  }
}

pub spec fn has_every_fight(
  seen: Map<Pattern, Sightings>,
  steps: [Step],
  longest_gap: Duration,
) -> Bool {
  every last in 0..steps.size {
    every fight: Fight {
      if fights.ends_at(steps[..last + 1], last, fight, longest_gap) {
        has_seen(seen, :fight(fight), last)
      }
    }
  }
}

pub spec fn has_seen(seen: Map<Pattern, Sightings>, pattern: Pattern, last: Int) -> Bool {
  seen.get(pattern) is some(sightings) and any sighting in sightings.all { sighting.last == last }
}

pub fn Home.new(longest_gap: Duration, take profiles: Profiles = Profiles.new()) -> Home {
  Home { longest_gap, timeline: Timeline.new(profiles) }
}

// Events may come in any order. If some belong before those that are already here, the history is
// taken back to that point and worked out again, so the result is as if they had come on time.
pub fn Home.add(edit self, take events: List<Event>) {
  earliest = events.min_by(event => event.time)?.time else return
  for edit event in events { @timeline.profiles.respell(edit event) }

  kept = @timeline.count_before(earliest)
  if kept < @timeline.steps.size { events.append(@rewind(kept)) }

  events.sort_by(event => event.place())
  @extend(events)
}

fn Home.extend(edit self, take events: List<Event>) {
  proved require every event in events { @timeline.is_ready_for(event.time) }
  proved require every i in 1..events.size { events[i - 1].time <= events[i].time }

  var tied = List<Event>()
  for at, event in take events {
    invariant every other in tied {
      at > 0 and other.time == (old events)[at - 1].time and @timeline.is_ready_for(other.time)
    }

    invariant every later in at..(old events).size {
      @timeline.is_ready_for((old events)[later].time)
    }

    if tied.last()?.time != event.time { @push_tied(replace(edit tied, [])) }
    tied.push(event)
  }

  @push_tied(tied)
}

fn Home.push_tied(edit self, take events: List<Event>) {
  proved require every event in events {
    @timeline.is_ready_for(event.time) and event.time == events[0].time
  }

  claim every time: Moment {
    if (old @timeline).is_ready_for(time) and (old events).all(event => event.time <= time) {
      @timeline.is_ready_for(time)
    }
  }

  for event in take ties.in_order(events, @timeline) { @push(event) }
}

fn Home.push(edit self, take event: Event) {
  proved require @timeline.is_ready_for(event.time)
  claim @timeline.steps.size == old @timeline.steps.size + 1
  claim @timeline.steps[old @timeline.steps.size].event == old event

  if event.kind is :command | :state { @device_names.add(event.name) }
  last = @timeline.steps.size
  @timeline.push(event)
  prove @timeline.steps[..last + 1] == @timeline.steps
  prove every at in 0..last { @timeline.steps[..at + 1] == (old @timeline.steps)[..at + 1] }

  // Only a rule ends a loop, and only a report ends a fight.
  if loops.loop_at(@timeline, last) is some((found, seen)) {
    note(edit @seen, :self_trigger(found), seen)
  } else if fights.fight_at(@timeline, last, @longest_gap) is some((found, seen)) {
    note(edit @seen, :fight(found), seen)
  }
}

fn note(edit seen: Map<Pattern, Sightings>, take pattern: Pattern, sighting: Sighting) {
  proved require every _, sightings in seen {
    every other in sightings.all { other.last < sighting.last }
  }

  claim every other: Pattern {
    other == old pattern or seen.get(other) == (old seen).get(other)
  }

  claim seen.get(old pattern) is some(now)
    and now.all
      == (if (old seen).get(old pattern) is some(was) { was.all + [sighting] } else { [sighting] })

  if edit seen.get(pattern) is some(sightings) { return sightings.add(sighting) }
  seen.put(pattern, Sightings.new(sighting))
}

// Takes back all but the first `size` steps, with what was seen at them, and returns their events.
fn Home.rewind(edit self, size: Size) -> List<Event> {
  claim @timeline.steps == (old @timeline.steps)[..size]
  claim result == (old @timeline.steps)[size..].map(step => step.event)

  forget_from(edit @seen, size)
  events = @timeline.rewind(size)
  events
}

fn forget_from(edit seen: Map<Pattern, Sightings>, first: Size) {
  claim every pattern: Pattern, sighting: Sighting {
    (seen.get(pattern) is some(now) and now.all.has(sighting))
      == ((old seen).get(pattern) is some(was) and was.all.has(sighting) and sighting.last < first)
  }

  claim every pattern: Pattern, last: Size {
    if has_seen(old seen, pattern, last) and last < first { has_seen(seen, pattern, last) }
  }

  seen.retain((_, sightings) => sightings.all[0].last < first)
  for _, edit sightings in seen { sightings.forget_from(first) }
}

pub fn Home.devices(self) -> List<Device> {
  @device_names.keys().sorted().map(name => Device.of(@timeline, name))
}

// A pattern as it stands now. `shortest` is its shortest example.
pub data Finding {
  pattern: Pattern,
  count: Size,
  latest: Moment,
  is_certain: Bool,
  shortest: Sighting,
}

// Devices that haven't obeyed come and go quickly, so they're below the findings that matter most.
// An uncertain loop that was only seen once may well be a coincidence.
fn Finding.rank(self) -> Int {
  match @pattern {
    :fight(_) => 0
    :self_trigger(_) if @is_certain or @count > 1 => 1
    :waiting(_) => 2
    :self_trigger(_) => 3
  }
}

// Within a rank, fights and loops are in the order that they were first seen.
pub fn Home.findings(self) -> List<Finding> {
  // All that was seen is listed, and is certain just if one of its sightings is.
  claim every pattern, _ in @seen {
    any finding in result { finding.pattern == pattern }
  }

  claim every finding in result {
    finding.pattern is :waiting(_)
      or (@seen.get(finding.pattern) is some(seen)
        and finding.is_certain == seen.all.any(sighting => sighting.is_certain)
        and finding.count == seen.all.size
        and finding.shortest == seen.shortest)
  }

  var findings = @seen.map((pattern, seen) => Finding {
    pattern,
    count: seen.all.size,
    latest: @timeline.steps[seen.latest().last].event.time,
    is_certain: seen.is_certain,
    shortest: seen.shortest,
  })

  findings.append(@devices().filter_map(device => @waiting(device)))
  findings.sort_by_int(finding => finding.rank())
  findings
}

fn Home.waiting(self, device: Device) -> Finding? {
  wait = try device.unobeyed
  command = @timeline.steps[wait.command]
  span = command.event.time - @timeline.steps[command.root].event.time
  Finding {
    pattern: :waiting(device.name),
    count: 1,
    latest: command.event.time,
    is_certain: wait.is_certain,
    shortest: Sighting {
      last: wait.command,
      length: Length { events: command.depth + 1, span },
      is_certain: wait.is_certain,
    },
  }
}

// The steps of a finding's shortest example.
pub fn Home.example(self, finding: Finding) -> List<Size> {
  match finding.pattern {
    :fight(_) => fights.example(@timeline, finding.shortest.last)
    :self_trigger(_) => loops.example(@timeline, finding.shortest)
    :waiting(_) => @timeline.chain(finding.shortest.last)
  }
}
