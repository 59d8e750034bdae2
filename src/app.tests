// Dismissing and saving from the screen. What they do on a failing disk is tested in notes.tests.
import system { FakeDisk }
import ./duels { by_timing, turns }
import ./fights { Fight }
import ./loops { Loop }
import ./report
import ./samples { circle }
import ./screens { Bench }

with Fs, Disk, FileInfo, FileControl = FakeDisk.new()

test "d dismisses just the selected finding, even if it's seen again, and r restores it" {
  run_as_written()
  var bench = Bench.new("{circle}\n24 command fan on")
  screen = bench.screen("d")
  expect screen.contains("Findings (1, and 1 dismissed)") and not screen.contains("Loop")
  expect screen.contains("You dismissed eco → wake → eco")
  bench.add("30 rule eco by=wake")
  expect bench.selection().contains("fan: hasn't obeyed") and not bench.screen().contains("Loop")
  expect bench.selection("h").contains("Loop eco → wake → eco 2×")
  expect not bench.screen().contains("You dismissed")
  expect bench.screen("rh").contains("Findings (2)")
}

test "a dismissal that can't be saved says so, and hides nothing" {
  run_as_written()
  Fs.free_bytes = 0
  var bench = Bench.new(circle)
  screen = bench.screen("d")
  expect screen.contains("Not dismissed") and screen.contains("Findings (1)")
}

test "a finding isn't restored if the list of dismissals is damaged, which is left alone" {
  run_as_written()
  var bench = Bench.new("0 command fan on")
  _ = bench.screen("d")
  Fs.write_file("notes/dismissed.json", "[oops")
  screen = bench.screen("hr")
  expect screen.contains(`Not restored: "dismissed.json"`)
  expect screen.contains("Dismissed findings (1)") and Fs.files["notes/dismissed.json"] == "[oops"
}

test "s saves the shortest example so far, with its uncertain links marked" {
  run_as_written()
  path = "notes/{report.file_name(:self_trigger(Loop { rules: ["eco", "wake"] }))}"
  var bench = Bench.new(circle)
  expect bench.screen("s").contains("Saved {path}")
  expect Fs.files[path].contains("Length: 3 events in 2.000000 seconds")

  _ = bench.screen("\r")
  bench.add("30 rule wake by=door id=w\n30 rule eco cause=w\n30.5 rule wake by=eco")
  expect bench.screen("s").contains("Saved {path}")
  expected = """
    Loop eco → wake → eco
    Length: 3 events in 0.500000 seconds
    ← is a cause that the log states, and ?← is uncertain. Times are in UTC.

    1  1970-01-01T00:00:30.000Z  rule wake fires  ?← further back  home.log:1
    2  1970-01-01T00:00:30.000Z  rule eco fires   ← step 1         home.log:2
    3  1970-01-01T00:00:30.500Z  rule wake fires  ?← step 2        home.log:3

    """
  expect Fs.files[path].utf8() == expected

  var next_day = Bench.new(circle)
  expect next_day.screen("s").contains("already") and Fs.files[path].utf8() == expected
}

fn lamp_file(ending: Str) -> Text {
  name = report.file_name(:fight(Fight { device: "lamp", rules: ("a", "b") }))
  "notes/{name.trim_suffix(".txt")}{ending}"
}

test "a replaced example is kept with its remarks, and the notice names both files" {
  run_as_written()
  (path, old1, old2) = (lamp_file(".txt"), lamp_file(".old1.txt"), lamp_file(".old2.txt"))
  var bench = Bench.new(turns(gap: 30.0, telling: by_timing))
  _ = bench.screen(each("s", "\rs"))
  remarked = concat([Fs.files[path], "Seen on firmware 2.1 only.\n"])
  Fs.write_file(path, remarked)
  expect bench.screen("s").contains("already")
  expect Fs.files.keys() == [path] and Fs.files[path] == remarked

  bench.add(turns(start: 1000.0, gap: 10.0, telling: by_timing))
  screen = bench.screen("s")
  second = copy Fs.files[path]
  expect second.contains("Length: 12 events in 30.400000 seconds")
  expect Fs.files.get(old1) == remarked
  expect screen.contains("Saved {path}") and screen.contains(old1)

  bench.add(turns(start: 2000.0, gap: 5.0, telling: by_timing))
  expect bench.screen("s").contains(old2)
  expect Fs.files[path].contains("Length: 12 events in 15.400000 seconds")
  expect Fs.files[old2] == second and Fs.files[old1] == remarked
  expect bench.screen("s").contains("Saved {path}") and Fs.files.size == 3
}

test "an example isn't replaced if there's no room to keep it" {
  run_as_written()
  var bench = Bench.new(turns(gap: 30.0, telling: by_timing))
  _ = bench.screen("s")
  path = lamp_file(".txt")
  Fs.write_file(path, concat([Fs.files[path], "A long remark.\n".repeat(2000)]))
  before = copy Fs.files
  Fs.free_bytes = 10_000
  bench.add(turns(start: 1000.0, gap: 10.0, telling: by_timing))
  screen = bench.screen("s")
  expect screen.contains("Not saved") and screen.contains("full") and Fs.files == before
}

test "an example that can't be saved says so" {
  run_as_written()
  var bench = Bench.new("0 command fan on")
  Fs.free_bytes = 0
  expect bench.screen("\rs").contains("Not saved")
  bench.add("1 state fan on")
  expect bench.screen("s").contains("the logs no longer show this")
}
