import system { FakeDisk }
import tasks
import ./fights { Fight }
import ./loops { Loop }

with Fs, Disk, FileInfo, FileControl = FakeDisk.new()

const lamp = Pattern.fight(Fight { device: "lamp", rules: ("eco", "wake") })
const circle = Pattern.self_trigger(Loop { rules: ["eco", "wake"] })
const fan = Pattern.waiting("fan")

test "a dismissal lasts until it's restored" {
  run_as_written()
  expect dismissed("notes") == []
  for pattern in [lamp, circle, fan, fan] { _ = set_dismissed("notes", pattern, true) }
  expect dismissed("notes") == [lamp, circle, fan]
  expect set_dismissed("notes", circle, false) == [lamp, fan]
  expect dismissed("notes") == [lamp, fan]
}

test "testers who dismiss at the same moment all get their way" {
  simulate(() => {
    worked = tasks.map([lamp, circle, fan], pattern => {
      _ = set_dismissed("notes", pattern, true) catch _ { return none }
      some(pattern)
    })

    saved = decode(Fs.files.get("notes/dismissed.json"))
    for outcome in worked {
      if outcome is some(pattern) { expect saved.has(pattern) }
    }
  })
}

test "a damaged file is reported and left alone" {
  run_as_written()
  Fs.write_file("notes/dismissed.json", "[oops")
  expect dismissed("notes") fails Damaged { .. }
  expect set_dismissed("notes", lamp, true) fails Damaged { .. }
  expect Fs.files["notes/dismissed.json"] == "[oops"
}
