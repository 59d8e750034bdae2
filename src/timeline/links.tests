import ../duels { each_turn }
import ../samples
import ../screens { whole_screen }

test "causes that the log gives by id are certain, however long ago they were" {
  script = """
    0 sensor motion seen id=a
    1 sensor door open
    900 rule light id=b cause=a
    901 command lamp on id=c cause=b
    999 state lamp on cause=c
    """
  expect causes(script) == "- - 0 2 3"
  expect timeline_of(script).chain(4) == [0, 2, 3, 4]
}

test "a cause that's given by name is the latest of that name, and is uncertain" {
  expect causes("0 sensor lux dark\n1 sensor lux dim\n2 sensor door open\n99 rule dusk by=lux")
    == "- - - 1?"
}

test "a cause that comes later, or is the event itself, is no cause, and nothing is guessed" {
  expect causes("0 rule other\n0 command lamp on cause=r\n1 rule light id=r") == "- - -"
  expect causes("0 sensor motion seen\n0 rule light id=r cause=r") == "- -"
  expect causes("0 sensor motion seen\n0 rule light by=timer") == "- -"
}

test "an id that's used again means its latest use" {
  expect causes("0 rule a id=1\n1 rule b id=1\n2 command lamp on cause=1") == "- - 1"
}

test "a repeat keeps the links that the log states" {
  expect causes("0 state lamp on\n1 rule a id=r\n2 state lamp on id=s cause=r\n3 rule b cause=s")
    == "- 0? =1 2"
}

test "an id is in doubt until each log's latest use of it says the same" {
  var home = samples.home_of()
  for second, (log, name, is_certain) in [
    (Size(0), "a", true),
    (1, "b", false),
    (2, "b", false),
    (1, "b", false),
    (0, "b", true),
    (2, "a", false),
  ] {
    home.add(samples.events("{second} rule {name} id=1\n{second} command lamp on cause=1", log))
    link = home.timeline.steps[second * 2 + 1].link
    expect link?.cause == second * 2 and link?.is_certain == is_certain
  }
}

test "a cause is uncertain if two logs have given its id to different things" {
  porch = "1 sensor door open id=1\n1.05 rule porch id=2 cause=1"
  (at, cause) = each(
    ("1.02", "?← lux senses dark"),
    ("0", "?← door senses open"),
    ("1.06", "← door senses open"),
  )
  expect whole_screen(porch, other_log: "{at} sensor lux dark id=1")
    .contains("rule porch fires {cause}")
}

test "an id that's reused within one log stays certain" {
  screen =
    whole_screen("1 sensor door open id=1\n1.02 sensor lux dark id=1\n1.05 rule porch id=2 cause=1")
  expect screen.contains("rule porch fires ← lux senses dark")
}

test "an id that two logs give to the same thing stays certain" {
  screen = whole_screen(
    "0 rule a id=r by=timer\n0.1 command lamp on id=c cause=r",
    other_log: "0.2 command lamp ON id=c cause=r\n0.4 state lamp on cause=c",
  )
  expect screen.contains("lamp on 00:00:00.400 a ") and not screen.contains("?")
}

test "another hub's rules aren't blamed for certain because they have the same ids" {
  var hub = ""
  for turn in each_turn() {
    hub.add("""
      {turn.at} rule {turn.who} id=1 by=timer
      {turn.at + 0.1} command lamp {turn.value} id=2 cause=1
      {turn.at + 0.4} state lamp {turn.value} cause=2

      """)
  }

  bystanders = each_turn("x:on y:off x:on y:off", start: 0.05)
  other = bystanders.map(turn => "{turn.at} rule {turn.who} id=1 by=timer\n").join("")
  (id, fight, author) =
    each(("id=1", "Fight? lamp: x ⇄ y 1×", "? y"), ("id=b1", "Fight lamp: a ⇄ b 1×", "b"))
  screen = whole_screen(hub, other_log: other.replace("id=1", id))
  expect screen.contains("Findings (1)") and screen.contains(fight)
  expect screen.contains("lamp off 00:00:30.400 {author} ")
}
