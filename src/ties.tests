import ./duels { Turn, each_turn }
import ./samples
import ./screens { whole_screen }

test "events with the same time go in the order of their logs, and then of their lines" {
  var home = samples.home_of()
  home.add(samples.events("1 rule d\n1 rule c", log: 1))
  home.add(samples.events("1 rule b\n1 rule a", log: 0))
  expect home.timeline.steps.map(step => step.event.name).join("") == "badc"
}

// The names of two logs' events, which all have the same time, in the order that they're put in.
fn merged(first: Str, second: Str, earlier: Str = "") -> Text {
  var home = samples.home_of()
  home.add(samples.events(earlier, log: 2))
  for log, lines in [first, second] {
    home.add(samples.events("1 {lines.replace(", ", "\n1 ")}", log))
  }

  steps = home.timeline.steps
  for at, step in steps { expect home.timeline.position_of(step.event.place()) == at }
  steps.map(step => step.event.name).join("")
}

test "at the same time, a line waits for another log's line that it gives the new id of" {
  expect merged("rule b id=b cause=a, rule d cause=c", "rule a id=a, rule c id=c cause=b") == "abcd"
  expect merged("rule a cause=timer, rule b", "rule c") == "abc"
  expect merged("rule b cause=x", "rule c id=x", earlier: "0 rule a id=x") == "abc"
  expect merged("rule a id=a cause=b", "rule b id=b cause=a") == "ab"
}

test "at the same time, a line waits for a reused id if ids link that line to a press" {
  earlier = "0 rule a id=x\n0 press b on id=p\n0 rule c id=q cause=p\n0 rule d id=guess by=b"
  expect merged("rule f cause=x, press g on", "press e on id=x", earlier) == "abcdefg"
  expect merged("rule f cause=x", "rule e id=x cause=q", earlier) == "abcdef"
  expect merged("rule g cause=x", "rule e id=x, rule f id=x cause=q", earlier) == "abcdefg"
  expect merged("rule e id=y cause=q, rule g cause=x", "rule f id=x cause=y", earlier) == "abcdefg"

  expect merged("rule e cause=x", "rule f id=x {each("by=b", "cause=guess")}", earlier) == "abcdef"
  expect merged("rule e cause=x", "rule f id=q, rule g id=x cause=q", earlier) == "abcdefg"
  expect merged("rule e id=q, rule f cause=x", "rule g id=x cause=q", earlier) == "abcdefg"
}

test "at the same time, a line doesn't wait for one that has to come after it" {
  earlier = "0 press a on id=x"
  expect merged("rule d id=x cause=y", "rule b cause=x, rule c id=y cause=x", earlier) == "abcd"
  expect merged("rule c cause=y, press d on id=x", "rule b id=y cause=x", earlier) == "abcd"
}

test "at the same time, presses come as early as their log allows" {
  expect merged("rule c", "state a on, press b on, state d on") == "abcd"
  expect merged("rule a id=a, rule d", "state b on cause=a, press c on") == "abcd"
}

test "a person isn't a side when two logs only give whole seconds, whichever is given first" {
  var hub = "", devices = ""
  for at in [0, 20, 40] {
    devices.add("{at} press wall on id=p{at}\n{at} state lamp on cause=r{at}\n")
    devices.add("{at + 10} state lamp off cause=e{at}\n")
    hub.add("{at} rule follow id=r{at} cause=p{at}\n{at + 10} rule eco id=e{at} by=timer\n")
  }

  (hub_log, device_log) = each((Size(0), Size(1)), (1, 0))
  for (trigger, count) in [("press", 0), ("sensor", 1)] {
    var home = samples.home_of()
    home.add(samples.events(hub, hub_log))
    home.add(samples.events(devices.replace("press", trigger), device_log))
    expect home.findings().size == count
  }
}

// The screen for a hub's log and a device's, in either order.
fn screen_of_both(hub: Str, dev: Str, is_hub_first: Bool) -> Text {
  if is_hub_first { whole_screen(hub, other_log: dev) } else { whole_screen(dev, other_log: hub) }
}

test "presses aren't a fight when a log's ids start again, and times are in whole seconds" {
  lead = each(0.0, 1.0)
  var hub = "", dev = ""
  for n in 1..=4 { dev.add("{n - 1} sensor lux {n} id=s{n}\n") }
  for turn in each_turn(start: 3600.0) {
    Turn { number: n, at, who, value } = turn
    dev.add("{at - lead} press wall {value} id=p{n}\n{at} state wall {value} id=s{n} cause=p{n}\n")
    dev.add("{at + 1.0} state lamp {value} cause=c{n}\n")
    hub.add("{at} rule {who} id=r{n} cause=s{n}\n{at} command lamp {value} id=c{n} cause=r{n}\n")
  }

  screen = screen_of_both(hub, dev, each(true, false))
  expect screen.contains("Findings (0)") and screen.contains("lamp off 01:00:31.000 a person")
  expect screen.contains("01:00:30.000 rule b fires ← wall reports off")
}

test "a rule doesn't wait for a report that it led to, though that reuses its cause's id" {
  hub = "20 rule b id=r cause=L\n20 command lamp off id=c cause=r"
  dev = "10 press lamp on id=p\n10 state lamp on id=L cause=p\n20 state lamp off id=L cause=c"
  screen = screen_of_both(hub, dev, each(true, false))
  expect screen.contains("Findings (0)") and screen.contains("lamp off 00:00:20.000 b ")
  expect screen.contains("rule b fires ← lamp reports on")
}
