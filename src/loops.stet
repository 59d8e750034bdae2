// Finds rules that trigger themselves.
import ./chains { cause_of, certainly_leads_to, nearest_firing }
import ./sightings { Length, Sighting }
import ./timeline { Step, Timeline, most_guesses_in_a_loop }

// The rules in the order that they trigger each other. The first in the alphabet comes first, so
// that a loop is the same one wherever it's entered.
pub data Loop { rules: List<Text> }

// If this step is a rule, its nearest earlier firing among its causes.
pub spec fn earlier_firing(steps: [Step], at: Size) -> Int? {
  claim if result is some(start) { 0 <= start < at < steps.size }

  cause = try cause_of(steps, at)
  if steps[at].event.kind is :rule {
    nearest_firing(steps, cause, steps[at].event.name)
  } else {
    none
  }
}

// Whether a rule did trigger itself, and that's called certain just if each link on the way is.
pub spec fn is_seen(steps: [Step], seen: Sighting) -> Bool {
  earlier_firing(steps, seen.last) is some(start)
    and seen.is_certain == certainly_leads_to(steps, start, seen.last)
}

// There's a loop at a rule's firing if an earlier firing of that rule is among its causes.
pub fn loop_at(timeline: Timeline, last: Size) -> (Loop, Sighting)? {
  claim if result is some((_, seen)) { seen.last == last and is_seen(timeline.steps, seen) }
  claim (result is not none)
    == (earlier_firing(timeline.steps, last) is some(first)
      and timeline.steps[last].guesses - timeline.steps[first].guesses <= 24)

  steps = timeline.steps
  end = steps[last]
  if end.event.kind is not :rule { return none }
  spec cause = cause_of(steps, last) else last
  proof chains.nearest_rule_is_noted(steps, cause, end.event.name, most_guesses_in_a_loop)

  upstream = timeline.rules_behind(end)
  position = try upstream.find_where(at => steps[at].event.name == end.event.name)
  start = steps[upstream[position]]
  proof chains.noted_rule_is_nearest(steps, cause, upstream[position], most_guesses_in_a_loop)
  proof chains.guesses_tell(steps, upstream[position], last)
  names = rules_on_the_way(timeline, upstream[position..])
  first = names.find_min_by(name => name) else panic("a loop has its own rule")

  length = Length { events: end.depth - start.depth + 1, span: end.event.time - start.event.time }
  sighting = Sighting { last, length, is_certain: end.guesses == start.guesses }
  (Loop { rules: names[first..] + names[..first] }, sighting)
}

// `firings` are each rule's last in a loop's chain, beginning with the loop's own. After each rule
// comes the one that follows its last firing, which leaves out any inner loops.
fn rules_on_the_way(timeline: Timeline, firings: [Size]) -> List<Text> {
  steps = timeline.steps
  var names: List<Text> = [steps[firings[0]].event.name], rest = firings
  while rest is [last, later, ..] {
    name = steps[timeline.rule_after(last, later)].event.name
    names.push(name)
    rest = rest[rest.find_where(at => steps[at].event.name == name) else panic("it has fired")..]
  }

  names
}

// The steps from one firing of the rule to the next.
pub fn example(timeline: Timeline, sighting: Sighting) -> List<Size> {
  timeline.chain(sighting.last).last_items(sighting.length.events)
}
