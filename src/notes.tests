import system { FakeDisk }
import tasks
import ./fights { Fight }
import ./loops { Loop }

with Fs, Disk, FileInfo, FileControl = FakeDisk.new()

const lamp = Pattern.fight(Fight { device: "lamp", rules: ("eco", "wake") })
const circle = Pattern.self_trigger(Loop { rules: ["eco", "wake"] })
const fan = Pattern.waiting("fan")

test "a dismissal lasts until it's restored" {
  run_as_written()
  expect dismissed("notes") == []
  for pattern in [lamp, circle, fan, fan] { _ = set_dismissed("notes", pattern, true) }
  expect dismissed("notes") == [lamp, circle, fan]
  expect set_dismissed("notes", circle, false) == [lamp, fan]
  expect dismissed("notes") == [lamp, fan]
}

test "testers who dismiss at the same moment all get their way" {
  simulate(() => {
    worked = tasks.map([lamp, circle, fan], pattern => {
      _ = set_dismissed("notes", pattern, true) catch _ { return none }
      some(pattern)
    })

    saved = decode(Fs.files.get("notes/dismissed.json"))
    for outcome in worked {
      if outcome is some(pattern) { expect saved.has(pattern) }
    }
  })
}

test "a damaged file is reported and left alone" {
  run_as_written()
  Fs.write_file("notes/dismissed.json", "[oops")
  expect dismissed("notes") fails Damaged { .. }
  expect set_dismissed("notes", lamp, true) fails Damaged { .. }
  expect Fs.files["notes/dismissed.json"] == "[oops"
}

// Saves an example with this many events.
fn offer(events: Size, seconds: Int = 1) -> Bool {
  text = "Length: {events} events in {seconds}.000000 seconds\n"
  save_example("notes", "lamp.txt", text, Length { events, span: 1s * seconds })
}

fn saved_length() -> Length? { report.length_in(try Fs.files.get("notes/lamp.txt")) }

test "a saved example is only replaced by a shorter one" {
  run_as_written()
  expect offer(9, 5) and not offer(10, 1) and not offer(9, 6)
  expect saved_length() == Length { events: 9, span: 5s }
  expect offer(9, 4) and offer(8, 60)
  expect saved_length() == Length { events: 8, span: 60s }
}

test "a tester's remarks survive an example of the same length, and a foreign file any example" {
  run_as_written()
  Fs.write_file("notes/lamp.txt", "See bug 12.\nLength: 9 events in 1.000000 seconds\n")
  expect not offer(9) and Fs.files["notes/lamp.txt"].starts_with("See bug 12.")
  Fs.write_file("notes/lamp.txt", "See bug 12.")
  expect offer(1) fails Damaged { file: "lamp.txt" }
  expect Fs.files["notes/lamp.txt"] == "See bug 12."
}

test "when testers save at the same moment, the shortest example stays" {
  simulate(() => {
    worked = tasks.map([Size(9), 7, 8], events => {
      _ = offer(events) catch _ { return none }
      some(events)
    })

    for outcome in worked {
      if outcome is some(events) {
        expect saved_length() is some(kept) and kept.events <= events
      }
    }
  })
}
