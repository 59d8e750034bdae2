import ../duels { by_timing, each_turn, turns }
import ../fights { fights_in }
import ../samples
import ../screens { whole_screen }

test "a person is never a side, even through a rule that passes the press on" {
  who = each("hand", "relay")
  expect fights_in(turns("{who}:on a:off ".repeat(5))) == []
  expect fights_in(turns("a:on b:off a:on {who}:off a:on b:off")) == []
}

// A timer keeps turning the lamp off, and a resident keeps pressing the wall switch to get it back.
// The switch reports each press, `delay` seconds after it.
fn wall_switch(delay: F64 = 0.02) -> Text {
  var script = "0 state wall on\n"
  for at in [10.0, 30.0, 50.0, 70.0] {
    script.add("""
      {at + 0.02 - delay} press wall on
      {at + 0.02} state wall on id=w
      {at + 0.05} rule follow id=r cause=w
      {at + 0.1} command lamp on id=c cause=r
      {at + 0.4} state lamp on cause=c
      {at + 10.0} rule eco id=e by=timer
      {at + 10.1} command lamp off id=d cause=e
      {at + 10.4} state lamp off cause=d

      """)
  }

  script
}

test "a person isn't fighting when the switch's own report sets off the rule" {
  screen = whole_screen(wall_switch())
  expect screen.contains("Findings (0)") and screen.contains("wall on 00:00:00.000")
  expect screen.count("wall reports on (no change) ?← a person presses wall on") == 4
  expect whole_screen(wall_switch().replace("state wall", "sensor wall")).contains("Findings (0)")
}

test "a report only tells of a press of the same name, at most 2 s before" {
  expect whole_screen(wall_switch(2.0)).contains("Findings (0)")
  unrelated = each(wall_switch(2.001), wall_switch().replace("press wall", "press door"))
  expect whole_screen(unrelated).contains("Fight lamp: eco ⇄ follow 5×")
}

test "a shared id may put a person's rule in a fight, which ids of each log's own cure" {
  var other = ""
  for at in [10, 30, 50, 70] { other.add("{at}.07 rule x id=r by=timer\n") }
  expect whole_screen(wall_switch(), other_log: other).contains("Fight? lamp: eco ⇄ x 5×")
  expect whole_screen(wall_switch(), other_log: other.replace("id=r", "id=b1"))
    .contains("Findings (0)")

  // What set a rule off isn't part of the case against it, so doubt about that adds no ?.
  other = other.replace(".07 rule x id=r", ".03 rule x id=w")
  expect whole_screen(wall_switch(), other_log: other).contains("Fight lamp: eco ⇄ follow 5×")
}

test "a rule that undoes a press at once still gets the credit" {
  screen = whole_screen("""
    0 state lamp on
    5 press lamp on
    5.5 rule eco id=e by=timer
    5.6 command lamp off cause=e
    5.9 state lamp off
    """)
  expect screen.contains("lamp reports off ?← lamp is told off")
  expect screen.contains("lamp off 00:00:05.900 ? eco")
}

type Word = on | off | toggle
type Way = by_id | by_name | by_timing
type Delay = Int where 0 <= it <= 2000

// One use of a wall switch, in any of the ways that a log may tell it.
data Visit {
  pressed: Word,
  reported: Word,
  is_sensor: Bool,
  delay_ms: Delay,
  to_rule: Way,
  to_command: Way,
  to_lamp: Way,
}

fn cause_field(way: Way, id: Str, name: Str) -> Text {
  match way {
    :by_id => "cause={id}"
    :by_name => "by={name}"
    :by_timing => ""
  }
}

// Each visit turns the lamp on through a rule, and then a timer turns it off.
fn visits_script(visits: [Visit]) -> Text {
  var script = ""
  for round, visit in visits {
    start = F64(round) * 10.0
    at = start + F64(visit.delay_ms) / 1000.0
    script.add("""
      {start} press wall {visit.pressed.name}
      {at} {if visit.is_sensor { "sensor" } else { "state" }} wall {visit.reported.name} id=w
      {at} rule follow id=r {cause_field(visit.to_rule, "w", "wall")}
      {at} command lamp on id=c {cause_field(visit.to_command, "r", "follow")}
      {at} state lamp on {cause_field(visit.to_lamp, "c", "follow")}
      {start + 5.0} rule eco id=e by=timer
      {start + 5.0} state lamp off cause=e

      """)
  }

  script
}

test "what a person does at a switch is theirs, however it's logged" (visits: [Visit; 6]) {
  script = visits_script(visits)
  home = samples.home_of(script)
  for step in home.timeline.steps {
    if step.is_change() and step.event.name == "lamp" {
      expect step.is_by_person == (step.event.value == "on")
    }
  }

  expect fights_in(script) == []

  // With nobody at the switch, the same lines are a fight.
  expect fights_in(script.replace("press wall", "sensor door")).size == 1
}

test "a press is the person's even if the switch's report matches an earlier press" {
  visits = [
    (Word.on, Word.on),
    (:on, :on),
    (:toggle, :off),
    (:off, :off),
    (:toggle, :on),
    (:toggle, :off),
  ].map(((pressed, reported)) => Visit {
    pressed,
    reported,
    is_sensor: false,
    delay_ms: 20,
    to_rule: :by_id,
    to_command: :by_id,
    to_lamp: :by_id,
  })

  expect fights_in(visits_script(visits)) == []
}

test "a second copy of a switch's report doesn't make the person a side" {
  var script = ""
  for at in [0, 20, 40] {
    script.add("""
      {at} press wall on id=p{at}
      {at} state wall on id=w{at} cause=p{at}
      {at + 3} state wall on id=w{at}
      {at + 3} rule follow id=r{at} cause=w{at}
      {at + 3} state lamp on cause=r{at}
      {at + 10} rule eco id=e{at} by=timer
      {at + 10} state lamp off cause=e{at}

      """)
  }

  expect fights_in(script) == []
  expect fights_in(script.replace("press wall", "sensor door")).size == 1
}

// Someone presses up and down in turn, `gap` seconds apart, and the hub is 1.5 s behind.
fn drumming(gap: F64, field: Str) -> Text {
  var script = ""
  for turn in each_turn("up:on down:off up:on down:off up:on", gap: gap) {
    script.add("""
      {turn.at} press wall {turn.who}
      {turn.at + 1.5} rule {turn.who} id=r{turn.number} {field}
      {turn.at + 1.5} state lamp {turn.value} cause=r{turn.number}

      """)
  }

  script
}

test "a person who presses faster than the hub answers isn't fighting" {
  script = drumming(each(0.0, 0.1, 0.3, 1.0, 3.0), each("", "by=wall"))
  expect fights_in(script) == []
  unmanned = fights_in(script.replace("press wall", "sensor wall"))
  expect unmanned.size == 1 and unmanned[0].starts_with("lamp down/up x2 ")
}

test "a rule that one person's quick presses set off isn't fighting a timer" {
  var script = "0 press wall on\n".repeat(3)
  for turn in 1..=3 {
    script.add("0.{turn} rule follow\n0.{turn} command lamp on\n0.{turn} state lamp on\n")
    script.add("0.{turn} rule eco by=timer id=e\n0.{turn} state lamp off cause=e\n")
  }

  expect fights_in(script) == []
}

// After these presses, the lamp comes on at 5 s, and two rules take turns from `start`.
fn duel_after(presses: Str, start: F64, field: Str) -> Text {
  var script = "{presses} id=s\n5 state lamp on id=s cause=s\n"
  for turn in each_turn("eco:off wake:on eco:off wake:on") {
    script.add("{start} rule {turn.who} id=r {field}\n")
    script.add("{start} state lamp {turn.value} id=s cause=r\n")
  }

  script
}

test "a rush of presses only excuses uncertain chains, and only for 2 s" {
  rush = "3 press door up\n5 press lamp on"
  expect fights_in(duel_after(rush, 7.0, "by=lamp")) == []
  expect fights_in(duel_after(rush, 7.001, "by=lamp")).size == 1
  expect fights_in(duel_after(rush, 7.0, "cause=s")).size == 1
  expect fights_in(duel_after("2.999 press door up\n5 press lamp on", 7.0, "by=lamp")).size == 1
}

test "a rush of presses doesn't excuse a fight that an earlier press started" {
  script = duel_after("5 press lamp on", 11.0, "by=lamp") + "10 press door up\n10 press door up"
  expect fights_in(script).size == 1
}

test "steady presses of another switch hide a fight with guessed links, but not one with ids" {
  words = "a:on b:off ".repeat(6)
  presses = each_turn(words, gap: 2.0).map(turn => "{turn.at} press door up\n").join("")
  guessed = turns(words, start: 0.5, gap: 2.0, telling: duels.by_timing).replace("by=timer", "")
  stated = turns(words, start: 0.5, gap: 2.0, telling: duels.Telling { report_lag: 0.4 })
  expect fights_in(guessed).size == 1 and fights_in(presses + guessed) == []
  expect fights_in(presses + stated) == ["lamp a/b x9 8 steps"]
}

test "a person isn't fighting when a slow lamp names the rules that their presses set off" {
  var script = ""
  for turn in each_turn("up:on down:off ".repeat(3), gap: 3.0) {
    script.add("{turn.at} press wall {turn.who}\n{turn.at} rule {turn.who}\n")
    script.add("{turn.at + 20.0} state lamp {turn.value} by={turn.who}\n")
  }

  expect fights_in(script) == []
  expect fights_in(script.replace("press wall", "sensor wall")).size == 1
}

// Here `night` makes the first two changes, but the guesses give them to the press and its scene.
test "other rules' changes that are guessed to be a press's don't make its rule a side" {
  script = """
    0 press wall on id=p
    0 rule night
    0 state lamp off by=night
    0 rule night
    0.1 rule scene id=s cause=p
    0.2 command lamp on
    0.2 state lamp on
    0.3 rule eco id=e by=timer
    0.3 state lamp off cause=e
    0.4 state lamp on cause=s
    0.5 state lamp off cause=e
    """
  expect fights_in(script) == []

  // Once the press has certainly had its change, only ids can show that the scene did it twice.
  spent = script.replace("by=night", "cause=p")
  expect fights_in(spent) == []
  stated = spent.replace("0.2 command lamp on\n0.2 state lamp on", "0.2 state lamp on cause=s")
  expect fights_in(stated) == ["lamp eco/scene x1 7 steps"]
}

test "a guess doesn't use up the change that ids link to a press" {
  var script = ""
  for turn in 0..2 {
    at = turn * 3
    script.add("{at} press wall on id=p\n{at} rule night\n{at} state lamp dim{turn} by=night\n")
    script.add("{at + 1} rule follow id=r{turn} cause=p\n{at + 10} state lamp on cause=r{turn}\n")
    script.add("{at + 11} rule eco id=e by=timer\n{at + 11} state lamp off cause=e\n")
  }

  expect fights_in(script) == []
  expect fights_in(script.replace("press wall on", "rule button"))
    == ["lamp eco/follow x1 10 steps"]
}

test "a busy sensor doesn't hide the person behind a rule" {
  var script = ""
  for round in 0..4 {
    at = round * 20
    script.add("{at} press wall up\n{at} sensor power {round}\n{at} rule relay\n")
    script.add("{at} command lamp on\n{at} state lamp on\n")
    script.add("{at + 10} rule eco\n{at + 10} command lamp off\n{at + 10} state lamp off\n")
  }

  expect fights_in(script) == []
  expect fights_in(script.replace("press wall", "sensor wall")).size == 1
}

test "a press can start a fight between two rules" {
  start = "0 press lamp on\n0 state lamp on\n"
  round = "1 rule eco\n1 command lamp off\n1 state lamp off\n1 rule wake\n1 command lamp on\n"
  expect fights_in(start + "{round}1 state lamp on\n".repeat(2)) == ["lamp eco/wake? x1 13 steps"]
}

test "a press keeps its first change, even if a passing report had the value that it asked for" {
  home = samples.home_of(
    """
      0 state dimmer 10
      1 press dimmer 50
      4 command dimmer 100
      {each("", "5 state dimmer 50\n6 state dimmer 70")}
      7 rule movie by=timer
      7 command dimmer 50
      8 state dimmer 50
      """,
    samples.devices,
  )
  expect home.timeline.steps.last()?.is_by_person == true
}

test "a passing report doesn't use up the change that a press is owed" {
  var script = ""
  for at in [0, 100] {
    script.add("""
      {at} press wall up id=p
      {at}.1 rule follow id=r cause=p
      {at}.2 command blinds open id=c cause=r
      {at}.5 state blinds opening cause=c
      {at + 15} state blinds open cause=c
      {at + 50} rule shade id=r by=timer
      {at + 50}.1 command blinds closed id=c cause=r
      {at + 50}.5 state blinds closing cause=c
      {at + 65} state blinds closed cause=c

      """)
  }

  expect whole_screen(script, samples.devices).contains("Findings (0)")
  opened = script.lines()[..5].join("\n")
  expect whole_screen(opened, samples.devices).contains("blinds open 00:00:15.000 a person")
  expect whole_screen(opened).contains("blinds open 00:00:15.000 follow")
}
