// Decides which changes are a person's.
part of timeline

// A press accounts for the first change that it leads to on each device, whatever rules pass it on.
// If rules go on changing that device, it's their own doing, until the person presses again.
fn Timeline.is_by_person(self, step: Step) -> Bool {
  proved require step.link is not none or step.root == @steps.size
  proved require if step.is_change() and step.firing is some(rule) {
    @steps.get(rule)?.root == step.root
  }

  proved require step.reported_press is none or step.guesses > 0
  claim is_fair(@steps, step, result)

  if not step.is_change() or step.link is none { return false }
  if @steps[step.root].event.kind is not :press { return false }
  firing = step.firing else return true
  credited = @latest.get(:by_person(step.root, step.event.name)) else return true
  if step.reported_press is some(press) and press > credited { return true }

  // A guess can't use up a change that the log states.
  if step.guesses == 0 and @steps[credited].guesses > 0 { return true }

  // Guesses put all that a rush leads to down to its latest press, so this may be another's change.
  if @steps[firing].is_in_rush and step.guesses > 0 { return true }

  // If one firing seems to set the same state twice, a guess has probably gone astray.
  same = @steps[@latest_change_to(step.event.name, step.event.value) else return false]
  same.firing == firing and max(step.guesses, same.guesses) > @steps[firing].guesses
}

fn Timeline.is_in_rush(self, step: Step) -> Bool {
  if step.event.kind is not :press | :rule { return false }
  press = @recent(:any_press, step.event.time, reaction_time) else return false
  if step.event.kind is :press { return true }
  @steps[press].is_in_rush
    and @latest.get(:calm_press) is some(first)
    and (step.reported_press else step.root) >= first
}
