import ./samples

test "a cause that's read after its effect is linked to it" {
  var home = samples.home_of()
  home.add(samples.events("2 state lamp on cause=c\n3 state lamp on", log: 1))
  expect home.timeline.steps[0].link is none
  home.add(samples.events("1 command lamp on id=c"))
  expect home.timeline.chain(1) == [0, 1] and home.timeline.steps[2].is_repeat
}

test "a late report can turn a repeat into a change" {
  var home = samples.home_of("1 state lamp on\n3 state lamp on")
  home.add(samples.events("2 state lamp off", log: 1))
  expect home.timeline.steps.all(step => not step.is_repeat)
}

test "a loop that may be a coincidence is listed last, until it's seen again" {
  var home = samples.home_of("0 rule a\n1 rule a by=a\n2 command fan on")
  expect home.findings()[0].pattern == :waiting("fan")
  home.add(samples.events("3 rule a by=a"))
  expect home.findings()[0].pattern is :self_trigger(_)
}
