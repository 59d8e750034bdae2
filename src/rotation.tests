// Follows a hub's log together with the names that it's rotated into.
import io
import system { FakeDisk }
import ./home { Home }
import ./logs { Log, SkippedLine }
import ./samples

with Fs, Disk, FileInfo, FileControl = FakeDisk.new()

type Panel { followed: List<Log>, home: Home, skipped: List<SkippedLine> = [] }

fn Panel.start(names: [Text], hub_shift: Duration = 0s) -> Panel {
  var followed = List<Log>()
  for number, name in names {
    shift = if name == "hub.log" { hub_shift } else { 0s }
    followed.push(Log.open("./{name}", name, number, shift))
  }

  var panel = Panel { followed, home: Home.new(longest_gap: 5m) }
  panel.look()
  panel
}

fn Panel.look(edit self) {
  batch = logs.read_news(edit @followed)
  @home.add(batch.events)
  @skipped.extend(batch.skipped)
}

fn append(name: Str, bytes: [u8]) {
  file = io.open_to_write("./{name}")
  file.write_at(file.size(), bytes)
}

fn empty(name: Str) { io.open_to_write("./{name}").resize(0) }

const two_changes = """
  10 rule a id=r1 by=timer
  10 command lamp on id=c1 cause=r1
  10 state lamp on id=s1 cause=c1
  10 rule b id=r2 cause=s1
  10 command lamp off id=c2 cause=r2
  10 state lamp off cause=c2
  """

fn follow_two_changes() -> Panel {
  append("hub.log.1", samples.log_text("0 sensor door open"))
  append("hub.log", samples.log_text(two_changes))
  names: List<Text> = ["hub.log.1", "hub.log"]
  Panel.start(if each(true, false) { names } else { names.reversed() }, each(0s, 2s))
}

test "a log that's rotated into another's name is counted once, and keeps its times and links" {
  (is_copied, gained) = each((false, ""), (true, ""), (false, "30 sensor lux dark"))
  var panel = follow_two_changes()
  before = copy panel.home.timeline.steps
  io.rename("hub.log.1", "hub.log.2")
  if is_copied {
    io.copy_file("hub.log", "hub.log.1")
    panel.look()
    empty("hub.log")
  } else {
    io.rename("hub.log", "hub.log.1")
  }

  append("hub.log.1", samples.log_text(gained))
  if each(false, true) { panel.look() }
  append("hub.log", samples.log_text("60 sensor door shut"))
  panel.look()

  steps = panel.home.timeline.steps
  expect steps.size == if gained.is_empty() { 8 } else { 9 }
  expect steps[..7] == before and panel.home.findings().is_empty()
}
