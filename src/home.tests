import ./event { Event }
import ./histories { Scene, Stray, dimmer_history, history, home_of }
import ./model { Habits, every_habit }
import ./samples

test "a cause that's read after its effect is linked to it" {
  var home = samples.home_of()
  home.add(samples.events("2 state lamp on cause=c\n3 state lamp on", log: 1))
  expect home.timeline.steps[0].link is none
  home.add(samples.events("1 command lamp on id=c"))
  expect home.timeline.chain(1) == [0, 1] and home.timeline.steps[2].is_repeat
}

test "a late report can turn a repeat into a change" {
  var home = samples.home_of("1 state lamp on\n3 state lamp on")
  home.add(samples.events("2 state lamp off", log: 1))
  expect home.timeline.steps.all(step => not step.is_repeat)
}

test "a loop that may be a coincidence is listed last, until it's seen again" {
  var home = samples.home_of("0 rule a\n1 rule a by=a\n2 command fan on")
  expect home.findings()[0].pattern == :waiting("fan")
  home.add(samples.events("3 rule a by=a"))
  expect home.findings()[0].pattern is :self_trigger(_)
}

test "it makes no difference when each line arrives" (scenes: List<Scene>, rounds: [u8; 23]) {
  compare_arrivals(history(scenes), Habits {}, rounds)
}

test "with a devices file, late lines still change nothing" (
  scenes: List<Scene>,
  strays: List<Stray>,
  rounds: [u8; 23],
) {
  compare_arrivals(dimmer_history(scenes, strays), every_habit, rounds)
}

fn compare_arrivals(events: [Event], habits: Habits, rounds: [u8; 23]) {
  var home = home_of([], habits)
  var arrived = List<Event>()
  for round in 0..6 {
    batch = events.filter(event => rounds[event.source.serial % 23] % 6 == round)
    home.add(batch)
    arrived.extend(batch)
    on_time = home_of(arrived, habits)
    expect home.timeline.steps == on_time.timeline.steps
    expect home.findings() == on_time.findings() and home.devices() == on_time.devices()
  }
}
