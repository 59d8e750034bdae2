// All that the logs have said about the home.
import json { Json }
import ./devices { Device }
import ./event { Event }
import ./fights { Fight }
import ./loops { Loop }
import ./sightings { Length, Sighting, Sightings }
import ./timeline { Timeline }

// Something that's worth a tester's attention.
pub type Pattern = fight(Fight) | self_trigger(Loop) | waiting(device: Text)

pub Pattern is Json

pub type Home {
  longest_gap: Duration,  // between two changes of a fight
  device_names: Set<Text> = Set(),
  pub readonly timeline: Timeline = Timeline.new(),
  pub readonly seen: Map<Pattern, Sightings> = Map(),  // in the order that they were first seen
}

pub fn Home.new(longest_gap: Duration) -> Home { Home { longest_gap } }

// Events may come in any order. If some belong before those that are already here, the history is
// taken back to that point and worked out again, so the result is as if they had come on time.
pub fn Home.add(edit self, take events: List<Event>) {
  earliest = events.min_by(event => event.place())?.place() else return
  kept = @timeline.count_before(earliest)
  if kept < @timeline.steps.size {
    events.append(@timeline.rewind(kept))
    @forget_from(kept)
  }

  events.sort_by(event => event.place())
  @extend(events)
}

fn Home.extend(edit self, take events: List<Event>) {
  proved require every event in events { @timeline.is_ready_for(event.time) }
  proved require every i in 1..events.size { events[i - 1].time <= events[i].time }

  for event in take events {
    if event.kind is :command | :state { @device_names.add(event.name) }
    @timeline.push(event)
    @look_at(@timeline.steps.size - 1)
  }
}

fn Home.look_at(edit self, step: Size) {
  claim identical(@timeline, old @timeline)

  if loops.loop_at(@timeline, step) is some((found, seen)) { @note(:self_trigger(found), seen) }
  if fights.fight_at(@timeline, step, @longest_gap) is some((found, seen)) {
    @note(:fight(found), seen)
  }
}

fn Home.note(edit self, take pattern: Pattern, sighting: Sighting) {
  if edit @seen.get(pattern) is some(seen) { return seen.add(sighting) }
  @seen.put(pattern, Sightings.new(sighting))
}

fn Home.forget_from(edit self, first: Size) {
  @seen.retain((_, seen) => seen.all[0].last < first)
  for _, edit seen in @seen { seen.forget_from(first) }
}

pub fn Home.devices(self) -> List<Device> {
  @device_names.keys().sorted().map(name => Device.of(@timeline, name))
}

// A pattern as it stands now. `shortest` is its shortest example.
pub data Finding {
  pattern: Pattern,
  count: Size,
  latest: Moment,
  is_certain: Bool,
  shortest: Sighting,
}

// Devices that haven't obeyed come and go quickly, so they're below the findings that matter most.
// An uncertain loop that was only seen once may well be a coincidence.
fn Finding.rank(self) -> Int {
  match @pattern {
    :fight(_) => 0
    :self_trigger(_) if @is_certain or @count > 1 => 1
    :waiting(_) => 2
    :self_trigger(_) => 3
  }
}

// Within a rank, fights and loops are in the order that they were first seen.
pub fn Home.findings(self) -> List<Finding> {
  var findings = @seen.map((pattern, seen) => Finding {
    pattern,
    count: seen.all.size,
    latest: @timeline.steps[seen.latest().last].event.time,
    is_certain: seen.is_certain,
    shortest: seen.shortest,
  })

  findings.append(@devices().filter_map(device => @waiting(device)))
  findings.sort_by_int(finding => finding.rank())
  findings
}

fn Home.waiting(self, device: Device) -> Finding? {
  last = try device.unobeyed
  command = @timeline.steps[last]
  span = command.event.time - @timeline.steps[command.root].event.time
  Finding {
    pattern: :waiting(device.name),
    count: 1,
    latest: command.event.time,
    is_certain: true,
    shortest: Sighting {
      last,
      length: Length { events: command.depth + 1, span },
      is_certain: true,
    },
  }
}

// The steps of a finding's shortest example.
pub fn Home.example(self, finding: Finding) -> List<Size> {
  match finding.pattern {
    :fight(_) => fights.example(@timeline, finding.shortest.last)
    :self_trigger(_) => loops.example(@timeline, finding.shortest)
    :waiting(_) => @timeline.chain(finding.shortest.last)
  }
}
