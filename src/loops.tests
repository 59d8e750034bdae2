import system { FakeDisk }
import ./samples
import ./screens { Bench, down, escape }

with Fs, Disk, FileInfo, FileControl = FakeDisk.new()

// Each loop's rules, how often it was seen, and the steps of its shortest example.
fn loops_in(script: Str) -> List<Text> {
  home = samples.home_of(script)
  home.seen.filter_map((pattern, seen) => {
    :self_trigger(found) = pattern else return none
    mark = if seen.is_certain { "" } else { "?" }
    "{found.rules.join(">")}{mark} x{seen.all.size} {example(home.timeline, seen.shortest)}"
  })
}

test "a rule that triggers itself through a device and another rule is a loop" {
  script = """
    0 sensor motion seen id=0
    1 rule wake id=1 cause=0
    2 command lamp on id=2 cause=1
    3 state lamp on id=3 cause=2
    4 rule eco id=4 cause=3
    5 sensor door open
    6 rule wake cause=4
    """
  expect loops_in(script) == ["eco>wake x1 [1, 2, 3, 4, 6]"]
  expect loops_in(script.replace("cause=2", "")) == ["eco>wake? x1 [1, 2, 3, 4, 6]"]
  expect loops_in(script.replace("cause=0", "")) == ["eco>wake x1 [1, 2, 3, 4, 6]"]
}

test "a rule that fires twice for separate reasons isn't a loop" {
  expect loops_in("0 sensor m on id=m\n1 rule a cause=m\n2 rule b by=a\n3 rule a cause=m") == []
}

test "a person who answers a rule doesn't close a loop" {
  expect loops_in("0 rule a\n1 state lamp on by=a\n2 press lamp off by=lamp\n3 rule a by=lamp")
    == []
}

test "a loop is the same wherever it's entered, but not backward" {
  expect loops_in("0 rule b\n1 rule c by=b\n2 rule a by=c\n3 rule b by=a\n4 rule c by=b")
    == ["a>b>c? x2 [0, 1, 2, 3]"]
  expect loops_in("0 rule b\n1 rule a by=b\n2 rule c by=a\n3 rule b by=c")
    == ["a>c>b? x1 [0, 1, 2, 3]"]
}

test "a loop is found around another, and so is a rule that triggers itself directly" {
  expect loops_in("0 rule a\n1 rule b by=a\n2 rule b by=b\n3 rule a by=b")
    == ["b? x1 [1, 2]", "a>b? x1 [0, 1, 2, 3]"]
}

test "after each rule of a loop comes the one that follows its last firing" {
  var script = ""
  for at, rule in "a b c b d c a".words().list() {
    script.add("{at} rule {rule} id={at} cause={at - 1}\n")
  }

  expect loops_in(script)
    == ["b>c x1 [1, 2, 3]", "b>d>c x1 [2, 3, 4, 5]", "a>b>d>c x1 [0, 1, 2, 3, 4, 5, 6]"]
}

test "a loop around another is named by its own links, and dismissing it hides no other" {
  var bench = Bench.new("""
    0 rule a id=1
    1 rule b id=2 cause=1
    2 rule c id=3 cause=2
    3 rule b id=4 cause=3
    4 rule a id=5 cause=4
    """)
  expect bench.selection() == "Loop b → c → b 1× 00:00:03.000"
  expect bench.selection(down) == "Loop a → b → a 1× 00:00:04.000"
  expect bench.screen("\r").contains("5 00:00:04.000 rule a fires ← step 4")
  _ = bench.screen(escape)
  expect bench.screen("d").contains("Findings (1, and 1 dismissed)")

  bench.add("""
    10 rule a id=11
    11 rule c id=12 cause=11
    12 rule b id=13 cause=12
    13 rule a cause=13
    """)
  expect bench.screen().contains("Loop a → c → b → a 1× 00:00:13.000")
  expect bench.selection("h") == "Loop a → b → a 1× 00:00:04.000"
}

test "the shortest example has the fewest events, and then takes the least time" {
  expect loops_in("0 rule a\n0 state x on by=a\n0 rule a by=x\n9 rule a by=a\n10 rule a by=a")
    == ["a? x3 [3, 4]"]
}

// A loop of this many links, each of which is given by `field`.
fn ring(size: Int, field: Str) -> Text {
  var script = "0 rule r0 id=r0\n"
  for at in 1..=size {
    script.add("0 rule r{at % size} id=r{at} {field}=r{at - 1}\n")
  }

  script
}

test "a loop may have any number of certain links, but only 24 uncertain ones" {
  expect loops_in(ring(200, "cause")).size == 1
  expect loops_in(ring(24, "by")).size == 1 and loops_in(ring(25, "by")).is_empty()
}

test "a late line can take a loop away" {
  var home = samples.home_of("0 rule a\n1 state lamp on by=a\n2 rule a")
  expect home.seen.size == 1
  home.add(samples.events("1.5 sensor door open", log: 1))
  expect home.seen.is_empty()
}

type Name = a | b | c | d | e

// A rule's firing, or a device's report if it has no name. Most follow from the line before.
data Firing { rule: Name?, branches_back: u8 }

test "each arrow in a loop's name is a trigger that its example shows" (firings: List<Firing>) {
  var script = ""
  for at, firing in firings.first_items(60) {
    what = if firing.rule is some(name) { "rule {name.name}" } else { "state lamp {at}" }
    back = if firing.branches_back > 200 { firing.branches_back % 8 } else { 0 }
    script.add("{at} {what} id={at} cause={at - 1 - back}\n")
  }

  home = samples.home_of(script)
  for pattern, seen in home.seen {
    :self_trigger(found) = pattern else continue
    expect Set.of(found.rules).size == found.rules.size
    for sighting in seen.all {
      shown = example(home.timeline, sighting).map(at => home.timeline.steps[at].event)
      fired = shown.filter(event => event.kind is :rule).map(event => event.name)
      expect found.rules.has(fired[0])
      for at, rule in found.rules {
        arrow = " {rule} {found.rules[(at + 1) % found.rules.size]} "
        expect " {fired.join(" ")} ".contains(arrow)
      }
    }
  }
}
