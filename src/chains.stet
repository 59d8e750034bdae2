// Words for claims about chains. They follow the links one at a time, where the code reads what
// each step has noted about its chain.
import ./timeline { Step }

// The step that this one is linked to.
pub spec fn cause_of(steps: [Step], at: Int) -> Size? {
  claim if result is some(cause) { cause < at < steps.size }

  link = try steps.get(at)?.link
  if link.cause < at { link.cause } else { none }
}

// Whether the links lead back from `effect` to `cause`, or the two are the same.
pub spec fn leads_to(steps: [Step], cause: Int, effect: Int) -> Bool {
  claim if result { cause <= effect }
  decreases effect

  cause == effect or (cause_of(steps, effect) is some(next) and leads_to(steps, cause, next))
}

// The same, with only certain links on the way.
pub spec fn certainly_leads_to(steps: [Step], cause: Int, effect: Int) -> Bool {
  claim if result { leads_to(steps, cause, effect) }
  decreases effect

  if cause == effect { return true }
  next = cause_of(steps, effect) else return false
  steps[effect].link?.is_certain == true and certainly_leads_to(steps, cause, next)
}

pub spec fn first_trigger(steps: [Step], at: Int) -> Int {
  claim leads_to(steps, result, at) and cause_of(steps, result) is none
  claim if at >= 0 { result >= 0 }
  decreases at

  next = cause_of(steps, at) else return at
  first_trigger(steps, next)
}

pub spec fn nearest_rule(steps: [Step], at: Int) -> Int? {
  claim if result is some(rule) {
    0 <= rule < steps.size and steps[rule].event.kind is :rule and leads_to(steps, rule, at)
  }

  decreases at

  step = try steps.get(at)
  if step.event.kind is :rule { return at }
  next = try cause_of(steps, at)
  nearest_rule(steps, next)
}

// The nearest firing of this rule in a step's chain, which may be the step itself.
pub spec fn nearest_firing(steps: [Step], at: Int, name: Str) -> Int? {
  claim if result is some(rule) { 0 <= rule < steps.size and leads_to(steps, rule, at) }
  decreases at

  step = try steps.get(at)
  if step.event.kind is :rule and step.event.name == name { return at }
  next = try cause_of(steps, at)
  nearest_firing(steps, next, name)
}

// Whether what a step has noted about its chain follows from what its cause has.
pub spec fn follows_its_cause(steps: [Step], at: Int) -> Bool {
  step = steps.get(at) else return false
  is_rule = step.event.kind is :rule
  if is_rule and step.firing != at { return false }
  link =
    step.link else return step.root == at and step.guesses == 0 and (is_rule or step.firing is none)

  if link.cause >= at { return false }
  cause = steps[link.cause]
  step.root == cause.root
    and step.guesses == cause.guesses + (if link.is_certain { 0 } else { 1 })
    and (is_rule or step.firing == cause.firing)
}

pub spec fn are_linked(steps: [Step]) -> Bool {
  every at in 0..steps.size { follows_its_cause(steps, at) }
}

pub proof fn notes_are_right(steps: [Step], at: Size) {
  require are_linked(steps), at < steps.size
  claim steps[at].root == first_trigger(steps, at)
  claim steps[at].firing == nearest_rule(steps, at)
  decreases at

  if cause_of(steps, at) is some(next) { notes_are_right(steps, next) }
}

// Two steps of a chain have as many guesses behind them just if there's none between them.
pub proof fn guesses_tell(steps: [Step], cause: Size, effect: Size) {
  require are_linked(steps), effect < steps.size, leads_to(steps, cause, effect)
  claim steps[cause].guesses <= steps[effect].guesses and steps[cause].root == steps[effect].root
  claim (steps[cause].guesses == steps[effect].guesses) == certainly_leads_to(steps, cause, effect)
  decreases effect

  if cause != effect and cause_of(steps, effect) is some(next) { guesses_tell(steps, cause, next) }
}

// The rules that were noted by the nearest rule in this step's chain.
pub spec fn rules_noted(steps: [Step], at: Size) -> [Size] {
  firing = steps.get(at)?.firing else return []
  step = steps.get(firing) else return []
  step.rules
}

// Whether a rule has noted itself, and those of its cause's rules that are others and are near
// enough.
pub spec fn notes_its_rules(before: [Step], step: Step, most_guesses: Int) -> Bool {
  inherited = if step.link is some(link) { rules_noted(before, link.cause) } else { [] }
  step.rules.has(before.size)
    and (every rule in step.rules {
      rule == before.size
        or (rule < before.size
          and inherited.has(rule)
          and before[rule].event.name != step.event.name)
    })
    and (every rule in inherited {
      if rule < before.size
          and before[rule].event.name != step.event.name
          and step.guesses - before[rule].guesses <= most_guesses {
        step.rules.has(rule)
      }
    })
}

pub spec fn have_noted_rules(steps: [Step], most_guesses: Int) -> Bool {
  every at, step in steps {
    if step.event.kind is :rule { notes_its_rules(steps[..at], step, most_guesses) }
  }
}

// Each rule that's noted is the nearest firing of its name.
pub proof fn noted_rule_is_nearest(steps: [Step], at: Size, rule: Size, most_guesses: Int) {
  require are_linked(steps), have_noted_rules(steps, most_guesses), at < steps.size
  require rules_noted(steps, at).has(rule)
  claim rule <= at and nearest_firing(steps, at, steps[rule].event.name) == rule
  decreases at

  if rule != at or steps[at].event.kind is not :rule {
    if cause_of(steps, at) is some(next) { noted_rule_is_nearest(steps, next, rule, most_guesses) }
  }
}

// The nearest firing of each rule is noted, unless it's too many guesses away.
pub proof fn nearest_rule_is_noted(steps: [Step], at: Size, name: Str, most_guesses: Int) {
  require are_linked(steps), have_noted_rules(steps, most_guesses), at < steps.size
  claim if nearest_firing(steps, at, name) is some(rule) {
    steps[rule].event.name == name
      and (steps[at].guesses - steps[rule].guesses > most_guesses
        or rules_noted(steps, at).has(rule))
  }

  decreases at

  if cause_of(steps, at) is some(next) {
    notes_are_right(steps, next)
    nearest_rule_is_noted(steps, next, name, most_guesses)
  }
}
