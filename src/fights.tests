import ./duels { Telling, by_timing, turns }
import ./samples
import ./screens { whole_screen }

// Each fight's device and rules, how often it was seen, and its shortest example's steps.
pub fn fights_in(script: Str, devices: Str = "") -> List<Text> {
  home = samples.home_of(script, devices)
  home.findings().filter_map(finding => {
    :fight(found) = finding.pattern else return none
    mark = if finding.is_certain { "" } else { "?" }
    rules = "{found.rules.0}/{found.rules.1}"
    "{found.device} {rules}{mark} x{finding.count} {home.example(finding).size} steps"
  })
}

test "two rules that each undo the other twice are fighting" {
  expect fights_in(turns("b:on a:off b:on")) == []
  expect fights_in(turns("b:on a:off b:on a:off")) == ["lamp a/b x1 8 steps"]
  expect fights_in(turns("b:21 a:18 b:21 a:18 b:21")) == ["lamp a/b x2 8 steps"]
}

test "one guess between a rule and any of the four changes makes a fight uncertain" {
  turn = each(1..=4)
  rule = if turn % 2 == 1 { "b" } else { "a" }
  script = turns("b:on a:off b:on a:off").replace("cause=r{turn}", "by={rule}")
  expect fights_in(script) == ["lamp a/b? x1 8 steps"]
}

test "a fight is certain once one sighting is, whatever set its rules off" {
  script = turns("b:on a:off b:on a:off b:on")
  expect fights_in(script.replace("cause=r1", "by=b")) == ["lamp a/b x2 8 steps"]
  expect fights_in(script.replace("cause=r5", "by=b")) == ["lamp a/b x2 8 steps"]
  expect fights_in(script.replace("cause=r3", "by=b")) == ["lamp a/b? x2 8 steps"]
  expect fights_in(script.replace("by=timer", "by=lamp")) == ["lamp a/b x2 8 steps"]
}

test "changes that aren't a pair's reversals are no fight" {
  expect fights_in(
    turns(
      each(
        "a:on a:off a:on a:off",
        "a:10 b:20 a:30 b:40",
        "a:10 b:20 a:10 b:30",
        "a:on b:off c:on b:off",
        "a:on b:off a:on c:off",
        "a:on nobody:off a:on nobody:off",
      )
    )
  ) == []
}

test "each change has to follow the last within the longest gap" {
  expect fights_in(turns("a:on b:off a:on b:off", gap: 300.0)).size == 1
  expect fights_in(turns("a:on b:off a:on b:off", gap: 300.001)) == []
}

test "two rules that toggle a lamp back and forth are fighting" {
  var script =
    turns("a:on b:off ".repeat(4), start: 10.0, telling: Telling { ..by_timing, command_lag: 0.05 })
  for value in ["on", "off"] {
    script = script.replace("command lamp {value}", "command lamp toggle")
  }

  screen = whole_screen("0 state lamp off\n{script}")
  expect screen.contains("Findings (1)") and screen.contains("Fight? lamp: a ⇄ b 5×")
}

test "a repeated report neither makes a fight nor breaks one" {
  expect fights_in(turns("a:on b:on a:on b:on a:on")) == []
  expect fights_in(turns("a:on nobody:on b:off c:off a:on hand:on b:off b:off"))
    == ["lamp a/b x1 8 steps"]
}

test "commands that the lamp never obeys are no fight" {
  round = "1 rule a\n1 command lamp on\n1 rule b\n1 command lamp off\n"
  expect fights_in(round.repeat(4)) == []
}
