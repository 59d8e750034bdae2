// Follows a hub's log together with the names that it's rotated into.
import io
import system { FakeDisk }
import tasks
import ./home { Home }
import ./logs { Log, Logs, SkippedLine }
import ./samples { append }

with Fs, Disk, FileInfo, FileControl = FakeDisk.new()

type Panel { followed: Logs, home: Home, skipped: List<SkippedLine> = [] }

fn Panel.start(names: [Text], hub_shift: Duration = 0s) -> Panel {
  var followed = List<Log>()
  for number, name in names {
    shift = if name == "hub.log" { hub_shift } else { 0s }
    followed.push(Log.open("./{name}", name, number, shift))
  }

  var panel = Panel { followed: Logs.new(followed), home: samples.home_of() }
  panel.look()
  panel
}

fn Panel.look(edit self) {
  batch = @followed.read_news()
  @home.add(batch.events)
  @skipped.extend(batch.skipped)
}

fn empty(name: Str) { io.open_to_write("./{name}").resize(0) }

const two_changes = """
  10 rule a id=r1 by=timer
  10 command lamp on id=c1 cause=r1
  10 state lamp on id=s1 cause=c1
  10 rule b id=r2 cause=s1
  10 command lamp off id=c2 cause=r2
  10 state lamp off cause=c2
  """

fn follow_two_changes() -> Panel {
  append("hub.log.1", samples.log_text("0 sensor door open"))
  append("hub.log", samples.log_text(two_changes))
  names: List<Text> = ["hub.log.1", "hub.log"]
  Panel.start(if each(true, false) { names } else { names.reversed() }, each(0s, 2s))
}

test "a log that's rotated into another's name is counted once, and keeps its times and links" {
  (is_copied, gained) = each((false, ""), (true, ""), (false, "30 sensor lux dark"))
  var panel = follow_two_changes()
  before = copy panel.home.timeline.steps
  io.rename("hub.log.1", "hub.log.2")
  if is_copied {
    io.copy_file("hub.log", "hub.log.1")
    panel.look()
    empty("hub.log")
  } else {
    io.rename("hub.log", "hub.log.1")
  }

  append("hub.log.1", samples.log_text(gained))
  if each(false, true) { panel.look() }
  append("hub.log", samples.log_text("60 sensor door shut"))
  panel.look()

  steps = panel.home.timeline.steps
  expect steps.size == if gained.is_empty() { 8 } else { 9 }
  expect steps[..7] == before and panel.home.findings().is_empty()
}

// Each step's rule and the log that it counts as coming from.
fn Panel.rules(edit self) -> Text {
  @look()
  @home.timeline.steps.map(step => "{step.event.name}{step.event.source.log}").join(" ")
}

fn write(name: Str, script: Str) { append(name, samples.log_text(script.replace(", ", "\n"))) }

fn follow_both(older: Str, hub: Str) -> Panel {
  write("hub.log.1", older)
  write("hub.log", hub)
  Panel.start(["hub.log.1", "hub.log"])
}

test "lines that are only found in the rotated file go between the log's others of that time" {
  var panel = follow_both("", "1 rule a")
  write("hub.log", "1 rule b")
  io.copy_file("hub.log", "hub.log.1")
  empty("hub.log")
  write("hub.log", "1 rule c")
  expect panel.rules() == "a1 b1 c1"
}

test "a new file may begin just as the rotated one did" {
  var panel = follow_both("", "1 rule a, 1 rule b")
  io.rename("hub.log", "hub.log.1")
  write("hub.log", "1 rule a, 1 rule c")
  expect panel.rules() == "a1 b1 a1 c1"
}

test "a log may be edited before it's rotated, and afterwards" {
  var panel = follow_both("", "1 rule a, 2 rule b, 3 rule c")
  io.save("hub.log", "# trimmed\n{samples.log_text("2 rule b\n3 rule c")}")
  panel.look()
  io.rename("hub.log", "hub.log.1")
  write("hub.log", "5 rule e")
  write("hub.log.1", "4 rule d")
  expect panel.rules() == "a1 b1 c1 d1 e1"
  io.save("hub.log.1", samples.log_text("3 rule c\n4 rule d"))
  expect panel.rules() == "a1 b1 c1 d1 e1"
}

test "a line that's finished in the rotated file counts once" {
  var panel = follow_both("", "1 rule a")
  append("hub.log", samples.log_text("2 rule b").trim_end())
  panel.look()
  io.rename("hub.log", "hub.log.1")
  if each(false, true) { write("hub.log", "3 rule c") }
  panel.look()
  append("hub.log.1", "\n")
  expect panel.rules().trim_suffix(" c1") == "a1 b1"
}

test "logs that overlap at the start count twice, but a rotation doubles nothing more" {
  var panel = follow_both("1 rule a", "1 rule a")
  for name in ["hub.log", "hub.log.1"] { write(name, "2 rule b") }
  write("hub.log", "3 rule c")
  expect panel.rules() == "a0 a1 b0 b1 c1"
  io.rename("hub.log", "hub.log.1")
  expect panel.rules() == "a0 a1 b0 b1 c1"
}

test "two logs may say the same if their files begin differently" {
  var panel = follow_both("", "")
  write("hub.log.1", "1 rule a, 3 rule c")
  write("hub.log", "2 rule b, 3 rule c")
  expect panel.rules() == "a0 b1 c0 c1"
}

test "a new file that only begins like another log's loses that line, and keeps the rest" {
  var panel = follow_both("", "1 rule a")
  write("hub.log.1", "1 rule a, 2 rule b")
  expect panel.rules() == "a1 b0"
  io.save("hub.log", samples.log_text("3 rule c"))
  write("hub.log.1", "4 rule d")
  expect panel.rules() == "a1 b0 c1 d0"
}

test "each line counts once if the copy is made while the panel is looking" {
  var panel = follow_both("0 rule z", "1 rule a, 2 rule b, 3 rule c")
  _ = simulate(
    only: [:slow],
    () => tasks.all(
      () => panel.look(),
      () => {
        empty("hub.log.1")
        append("hub.log.1", io.read("hub.log"))
        empty("hub.log")
        write("hub.log", "4 rule d")
      },
    ),
  )

  expect panel.rules() == "z0 a1 b1 c1 d1"
}

// A twin has the same time and words as the event before it in its file.
type Entry = event | later_event | twin | junk | comment

// What the hub has really written.
type Hub { second: Int = 0, events: List<Text> = [], junk: Int = 0 }

fn Hub.write(edit self, file: Str, entries: [Entry]) {
  var last: Text? = none
  for entry in entries.first_items(4) {
    if entry is :later_event { @second += 1 }
    if entry is :junk { @junk += 1 }
    match entry {
      :junk => append(file, "junk {@junk}\n")
      :comment => append(file, "# checked\n")
      :event | :later_event | :twin => {
        fresh = "{@second} rule r{@events.size}"
        line: Text = if entry is :twin { last else fresh } else { fresh }
        append(file, samples.log_text(line))
        @events.push(line)
        last = line
      }
    }
  }
}

// A copy may be looked at when only some of its bytes are there.
type Way = rename | copy_anew(u8) | copy_over(u8)

// The lines that a log has at each stage of one rotation, and whether the panel looks in between.
data Rotation {
  way: Way,
  before: List<Entry>,
  during: List<Entry>,  // between a copy and the emptying
  gained: List<Entry>,  // by the rotated file, before the new one is begun
  first: List<Entry>,   // in the new one
  gained_late: List<Entry>,
  looks: [Bool; 5],
}

fn rotate(edit hub: Hub, edit panel: Panel, rotation: Rotation) {
  hub.write("hub.log", rotation.before)
  if rotation.looks[0] { panel.look() }
  if rotation.way is not :copy_over(_) { io.rename("hub.log.1", "hub.log.2") }
  if rotation.looks[1] { panel.look() }
  match rotation.way {
    :rename => io.rename("hub.log", "hub.log.1")
    :copy_anew(size) | :copy_over(size) => {
      bytes = io.read("hub.log")
      empty("hub.log.1")
      append("hub.log.1", bytes.first_items(size))
      if rotation.looks[2] { panel.look() }
      append("hub.log.1", bytes[min(Int(size), bytes.size)..])

      // These are in neither file once it's emptied, so they can only be read now.
      hub.write("hub.log", rotation.during)
      if not rotation.during.is_empty() { panel.look() }
      empty("hub.log")
    }
  }

  if rotation.looks[3] { panel.look() }
  hub.write("hub.log.1", rotation.gained)
  if rotation.looks[4] { panel.look() }
  hub.write("hub.log", rotation.first)
  hub.write("hub.log", [:event])
  hub.write("hub.log.1", rotation.gained_late)
}

test "each line counts once, by its own log's clock, however it's rotated and looked at" (
  rotations: List<Rotation>,
  order: [u8; 3],
  has_old_lines: Bool,
) {
  run_as_written()
  var hub = Hub {}
  hub.write("hub.log", [:event])
  append("hub.log.1", if has_old_lines { samples.log_text("-9 sensor door open") } else { "" })
  append("hub.log.2", "")
  names: List<Text> = ["hub.log", "hub.log.1", "hub.log.2"]
  var panel = Panel.start([0, 1, 2].sorted_by(at => order[at]).map(at => names[at]), 2s)

  for rotation in rotations.first_items(4) {
    before = copy panel.home.timeline.steps
    rotate(edit hub, edit panel, rotation)
    panel.look()

    steps = panel.home.timeline.steps
    shown = steps.map(step => "{step.event.time.seconds() - 2} rule {step.event.name}")
    expect shown[if has_old_lines { 1 } else { 0 }..].sorted() == hub.events.sorted()
    expect steps[..before.size] == before and panel.skipped.size == hub.junk
  }
}
