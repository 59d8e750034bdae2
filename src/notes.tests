import sim
import system { FakeDisk }
import tasks
import ./fights { Fight }
import ./loops { Loop }

with Fs, Disk, FileInfo, FileControl = FakeDisk.new()

const lamp = Pattern.fight(Fight { device: "lamp", rules: ("eco", "wake") })
const circle = Pattern.self_trigger(Loop { rules: ["eco", "wake"] })
const fan = Pattern.waiting("fan")

test "a dismissal lasts until it's restored" {
  run_as_written()
  expect dismissed("notes") == []
  for pattern in [lamp, circle, fan, fan] { _ = set_dismissed("notes", pattern, true) }
  expect dismissed("notes") == [lamp, circle, fan]
  expect set_dismissed("notes", circle, false) == [lamp, fan]
  expect dismissed("notes") == [lamp, fan]
}

test "testers who dismiss at the same moment all get their way" {
  simulate(() => {
    worked = tasks.map([lamp, circle, fan], pattern => {
      _ = set_dismissed("notes", pattern, true) catch _ { return none }
      some(pattern)
    })

    saved = decode(Fs.files.get("notes/dismissed.json"))
    for outcome in worked {
      if outcome is some(pattern) { expect saved.has(pattern) }
    }
  })
}

test "a damaged file is reported and left alone" {
  run_as_written()
  Fs.write_file("notes/dismissed.json", "[oops")
  expect dismissed("notes") fails Damaged { .. }
  expect set_dismissed("notes", lamp, true) fails Damaged { .. }
  expect Fs.files["notes/dismissed.json"] == "[oops"
}

fn example(events: Size, seconds: Int = 1) -> Text {
  "Length: {events} events in {seconds}.000000 seconds\n"
}

// Saves an example with this many events.
fn offer(events: Size, seconds: Int = 1) -> Bool {
  save_example("notes", "lamp.txt", example(events, seconds), Length { events, span: 1s * seconds })
    is not :not_shorter
}

fn saved_length() -> Length? { report.length_in(try Fs.files.get("notes/lamp.txt")) }

test "a saved example is only replaced by a shorter one" {
  run_as_written()
  expect offer(9, 5) and not offer(10, 1) and not offer(9, 6)
  expect saved_length() == Length { events: 9, span: 5s }
  expect offer(9, 4) and offer(8, 60)
  expect saved_length() == Length { events: 8, span: 60s }
}

test "a tester's remarks survive an example of the same length, and a foreign file any example" {
  run_as_written()
  Fs.write_file("notes/lamp.txt", "See bug 12.\nLength: 9 events in 1.000000 seconds\n")
  expect not offer(9) and Fs.files["notes/lamp.txt"].starts_with("See bug 12.")
  Fs.write_file("notes/lamp.txt", "See bug 12.")
  expect offer(1) fails Damaged { file: "lamp.txt" }
  expect Fs.files["notes/lamp.txt"] == "See bug 12."
}

test "when testers save at the same moment, the shortest example stays" {
  simulate(() => {
    worked = tasks.map([Size(9), 7, 8], events => {
      _ = offer(events) catch _ { return none }
      some(events)
    })

    for outcome in worked {
      if outcome is some(events) {
        expect saved_length() is some(kept) and kept.events <= events
      }
    }
  })
}

const lamp_path = "notes/lamp.txt"

fn old_path(number: Int) -> Text { "notes/lamp.old{number}.txt" }

// A crash may leave hidden files, which hold nothing of a tester's.
fn visible_files() -> Map<Text, List<u8>> {
  var files = copy Fs.files
  files.retain((path, _) => not path.starts_with("notes/."))
  files
}

type Events = Int where 2 <= it <= 20
type OldNumber = Int where 1 <= it <= 4

// A tester may also remove an old file, or put one of their own under such a name.
type Deed = save(Events) | remark(List<u8>) | remove(OldNumber) | occupy(OldNumber)

test "a save keeps what it replaces under the first free name, and changes nothing else" (
  deeds: List<Deed>,
) {
  run_as_written()
  var expected = Map<Text, List<u8>>(), shortest = 99
  for deed in deeds.first_items(16) {
    match deed {
      :save(events) => {
        _ = offer(events)
        if events < shortest {
          var number = 1
          while expected.has(old_path(number)) { number += 1 }
          if copy expected.get(lamp_path) is some(was) { expected[old_path(number)] = was }
          expected[lamp_path] = example(events).into_bytes()
          shortest = events
        }
      }
      :remark(bytes) => if edit expected.get(lamp_path) is some(contents) {
        contents.extend(bytes)
        Fs.write_file(lamp_path, contents)
      }
      :remove(number) => {
        io.remove("notes/lamp.old{number}.txt")
        expected.swap_remove(old_path(number))
      }
      :occupy(number) => {
        expected[old_path(number)] = copy "Mine".bytes
        Fs.write_file(old_path(number), "Mine")
      }
    }

    expect Fs.files == expected
  }
}

const remarked = "Length: 9 events in 1.000000 seconds\nSeen on firmware 2.1 only.\n"

fn save_remarked() {
  io.make_folders("notes")
  io.save("notes/lamp.txt", remarked)
}

test "whatever fails, the remarks are kept and each file is whole" {
  Fs.has_flock = each(true, false)
  save_remarked()
  simulate(() => sim.with_crashes(() => {
    _ = tasks.map([Size(8), 6, 7], events => {
      _ = offer(events) catch _ { return }
    })
  }))

  Disk.restart(Sim.below(9))
  files = visible_files()
  expect files.has(lamp_path) and files.any((_, contents) => contents == remarked)
  for _, contents in files {
    expect contents == remarked or [Size(6), 7, 8].any(events => contents == example(events))
  }
}

test "a power cut at any point of a save leaves the old example, or else both" {
  run_as_written()
  save_remarked()
  changes = each(0..=30)
  Disk.power_loss_after = changes
  is_done = {
    _ = offer(8)
    true
  } catch _ {
    false
  }

  if changes == 30 { expect is_done }  // So no point was left out.
  Disk.restart(each(0..6))
  if is_done or Fs.files[lamp_path] != remarked {
    expect Fs.files[lamp_path] == example(8) and Fs.files.get(old_path(1)) == remarked
  }
}

test "if any one call fails, there's an old file just if the example was replaced" {
  run_as_written()
  save_remarked()
  calls = each(0..=150)
  Fs.failing_calls = [calls]
  is_done = {
    _ = offer(8)
    true
  } catch _ {
    false
  }

  if calls == 150 { expect not Fs.failing_calls.is_empty() }  // So no call was left out.
  files = visible_files()
  if is_done or files[lamp_path] != remarked {
    expect files.size == 2 and files[lamp_path] == example(8) and files[old_path(1)] == remarked
  } else {
    expect files.size == 1
  }
}

test "panels that save at once keep each example that they replace, once and in order" {
  save_remarked()
  _ = simulate(only: [], () => tasks.map([Size(8), 6, 7], events => offer(events)))
  count = Fs.files.size - 1
  expect Fs.files[lamp_path] == example(6) and Fs.files.get(old_path(1)) == remarked
  lengths =
    List.filled_by(count, at => report.length_in(Fs.files[old_path(at + 1)])?.events else 0) + [6]
  for at in 1..lengths.size { expect lengths[at] < lengths[at - 1] }
}

test "an example is replaced and kept on a disk that has no locks" {
  run_as_written()
  Fs.has_flock = false
  save_remarked()
  expect offer(8) and Fs.files[old_path(1)] == remarked
}

test "an example isn't replaced if a tester changes it after it was read" {
  run_as_written()
  save_remarked()
  expect replace_and_keep(
    "notes/lamp.txt",
    example(9),
    example(8),
    "notes/lamp.old1.txt",
    true,
  ) fails io.Error { reason: :changed, .. }
  expect save_if_unchanged("notes/lamp.txt", example(9), example(8)) fails io.Error {
    reason: :changed,
    ..,
  }

  expect Fs.files.size == 1 and Fs.files[lamp_path] == remarked
}

test "a file that a tester is still writing to isn't replaced" {
  run_as_written()
  save_remarked()
  writer = io.open_to_write("notes/lamp.txt")
  expect offer(8) fails io.Error { reason: :busy, .. }
  writer.write_at(writer.size(), "More.")
  expect Fs.files.size == 1 and Fs.files[lamp_path] == "{remarked}More."
}
