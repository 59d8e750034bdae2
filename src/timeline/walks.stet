// Walks back along chains of cause and effect.
part of timeline

// In a busy home, guesses join unrelated events into one endless chain, on which every rule turns
// up again sooner or later. This many are enough for a loop of eight rules with no stated link.
pub const most_guesses_in_a_loop = 24

// The steps that led to this one, from its first trigger to itself.
pub fn Timeline.chain(self, last: Size) -> List<Size> {
  var chain: List<Size> = [last], at = last
  while @steps[at].link is some(link) {
    at = link.cause
    chain.push(at)
  }

  chain.reverse()
  chain
}

// The nearest firing of each rule among this step's causes, in order, unless it takes too many
// guesses to reach.
pub fn Timeline.rules_behind(self, step: Step) -> [Size] {
  claim are_by_guesses(@steps, result)
  claim every rule: Size {
    result.has(rule)
      == (step.link is some(link)
        and chains.rules_noted(@steps, link.cause).has(rule)
        and step.guesses - @steps[rule].guesses <= most_guesses_in_a_loop)
  }

  cause = step.link?.cause else return []
  rules = @steps[@steps[cause].firing else return []].rules
  rules[rules.partition_point(at => step.guesses - @steps[at].guesses > most_guesses_in_a_loop)..]
}

// The next rule after `firing` in the chain that leads from it to `later`, which is a rule too.
pub fn Timeline.rule_after(self, firing: Size, later: Size) -> Size {
  var at = later
  loop {
    step = @steps[at]
    cause = step.link?.cause else panic("the firing is further back")
    at = [step.shortcut, cause].first_where(back => (@steps[back].firing else firing) > firing)
      else return at
  }
}

// Two shortcuts of one length in a row are joined, so their lengths go 1, 1, 3, 1, 1, 3, 7 along a
// chain, and any of its steps can be found in logarithmic time.
fn Timeline.shortcut_after(self, cause: Size) -> Size {
  near = @steps[cause]
  far = @steps[near.shortcut]
  if near.depth - far.depth == far.depth - @steps[far.shortcut].depth {
    far.shortcut
  } else {
    cause
  }
}
