import ./samples

test "a cause that's read after its effect is linked to it" {
  var home = samples.home_of()
  home.add(samples.events("2 state lamp on cause=c\n3 state lamp on", log: 1))
  expect home.timeline.steps[0].link is none
  home.add(samples.events("1 command lamp on id=c"))
  expect home.timeline.chain(1) == [0, 1] and home.timeline.steps[2].is_repeat
}

test "a late report can turn a repeat into a change" {
  var home = samples.home_of("1 state lamp on\n3 state lamp on")
  home.add(samples.events("2 state lamp off", log: 1))
  expect home.timeline.steps.all(step => not step.is_repeat)
}

test "events with the same time go in the order of their logs, and then of their lines" {
  var home = samples.home_of()
  home.add(samples.events("1 rule d\n1 rule c", log: 1))
  home.add(samples.events("1 rule b\n1 rule a", log: 0))
  expect home.timeline.steps.map(step => step.event.name).join("") == "badc"
}

test "an id is in doubt until each log's latest use of it says the same" {
  var home = samples.home_of()
  for second, (log, name, is_certain) in [
    (Size(0), "a", true),
    (1, "b", false),
    (2, "b", false),
    (1, "b", false),
    (0, "b", true),
    (2, "a", false),
  ] {
    home.add(samples.events("{second} rule {name} id=1\n{second} command lamp on cause=1", log))
    link = home.timeline.steps[second * 2 + 1].link
    expect link?.cause == second * 2 and link?.is_certain == is_certain
  }
}

// The names of two logs' events, which all have the same time, in the order that they're put in.
fn merged(first: Str, second: Str, earlier: Str = "") -> Text {
  var home = samples.home_of()
  home.add(samples.events(earlier, log: 2))
  for log, lines in [first, second] {
    home.add(samples.events("1 {lines.replace(", ", "\n1 ")}", log))
  }

  steps = home.timeline.steps
  for at, step in steps { expect home.timeline.position_of(step.event.place()) == at }
  steps.map(step => step.event.name).join("")
}

test "at the same time, a line waits for another log's line that it gives the new id of" {
  expect merged("rule b id=b cause=a, rule d cause=c", "rule a id=a, rule c id=c cause=b") == "abcd"
  expect merged("rule a cause=timer, rule b", "rule c") == "abc"
  expect merged("rule b cause=x", "rule c id=x", earlier: "0 rule a id=x") == "abc"
  expect merged("rule a id=a cause=b", "rule b id=b cause=a") == "ab"
}

test "at the same time, a line waits for a reused id if ids link that line to a press" {
  earlier = "0 rule a id=x\n0 press b on id=p\n0 rule c id=q cause=p\n0 rule d id=guess by=b"
  expect merged("rule f cause=x, press g on", "press e on id=x", earlier) == "abcdefg"
  expect merged("rule f cause=x", "rule e id=x cause=q", earlier) == "abcdef"
  expect merged("rule g cause=x", "rule e id=x, rule f id=x cause=q", earlier) == "abcdefg"
  expect merged("rule e id=y cause=q, rule g cause=x", "rule f id=x cause=y", earlier) == "abcdefg"

  expect merged("rule e cause=x", "rule f id=x {each("by=b", "cause=guess")}", earlier) == "abcdef"
  expect merged("rule e cause=x", "rule f id=q, rule g id=x cause=q", earlier) == "abcdefg"
  expect merged("rule e id=q, rule f cause=x", "rule g id=x cause=q", earlier) == "abcdefg"
}

test "at the same time, a line doesn't wait for one that has to come after it" {
  earlier = "0 press a on id=x"
  expect merged("rule d id=x cause=y", "rule b cause=x, rule c id=y cause=x", earlier) == "abcd"
  expect merged("rule c cause=y, press d on id=x", "rule b id=y cause=x", earlier) == "abcd"
}

test "at the same time, presses come as early as their log allows" {
  expect merged("rule c", "state a on, press b on, state d on") == "abcd"
  expect merged("rule a id=a, rule d", "state b on cause=a, press c on") == "abcd"
}

test "a loop that may be a coincidence is listed last, until it's seen again" {
  var home = samples.home_of("0 rule a\n1 rule a by=a\n2 command fan on")
  expect home.findings()[0].pattern == :waiting("fan")
  home.add(samples.events("3 rule a by=a"))
  expect home.findings()[0].pattern is :self_trigger(_)
}
