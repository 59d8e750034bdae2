// Finds rules that trigger themselves.
import ./sightings { Length, Sighting }
import ./timeline { Timeline }

// The rules in the order that they trigger each other. The first in the alphabet comes first, so
// that a loop is the same one wherever it's entered.
pub data Loop { rules: List<Text> }

// There's a loop at a rule's firing if an earlier firing of that rule is among its causes.
pub fn loop_at(timeline: Timeline, last: Size) -> (Loop, Sighting)? {
  steps = timeline.steps
  end = steps[last]
  if end.event.kind is not :rule { return none }

  upstream = timeline.rules_behind(end)
  position = try upstream.find_where(at => steps[at].event.name == end.event.name)
  start = steps[upstream[position]]
  names = upstream[position..].map(at => steps[at].event.name)
  first = names.find_min_by(name => name) else panic("a loop has its own rule")

  length = Length { events: end.depth - start.depth + 1, span: end.event.time - start.event.time }
  sighting = Sighting { last, length, is_certain: end.guesses == start.guesses }
  (Loop { rules: names[first..] + names[..first] }, sighting)
}

// The steps from one firing of the rule to the next.
pub fn example(timeline: Timeline, sighting: Sighting) -> List<Size> {
  timeline.chain(sighting.last).last_items(sighting.length.events)
}
