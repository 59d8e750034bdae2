import system { FakeDisk }
import tasks
import ./samples { append }

with Fs, Disk, FileInfo, FileControl = FakeDisk.new()

fn rules(names: Str) -> Text {
  samples.log_text(names.words().map(name => "0 rule {name}").join("\n"))
}

fn follow(text: Str, shift: Duration = 0s) -> Logs {
  io.save("home.log", text)
  Logs.new([Log.open("home.log", "home.log", 0, shift)])
}

// The name and line number of each new event.
fn news(edit logs: Logs) -> Text {
  logs.read_news().events.map(event => "{event.name}:{event.source.line}").join(" ")
}

test "each line is read once, wherever its writes are cut" (cuts: List<u8>) {
  run_as_written()
  text = "\u{feff}{rules("a é")}# note\r\n{rules("c")}"
  var logs = follow(""), seen = "", at = 0
  for cut in cuts.first_items(20) + [u8(255)] {
    end = min(at + cut, text.size)
    append("home.log", text.bytes[at..end])
    at = end
    seen.add(" {news(edit logs)}")
  }

  expect seen.words().list().join(" ") == "a:1 é:2 c:4"
}

test "half a line is waited for, and is reported if its end never comes" {
  var logs = follow("2027-01-07T19:00:00Z state lamp o")
  expect logs.read_news() == Batch { warnings: ["Waiting for the end of line 1 of home.log"] }
  io.save("home.log", rules("a"))
  batch = logs.read_news()
  expect batch.skipped.map(line => line.problem) == [:cut_short] and batch.events.size == 1
}

test "no line is lost when a log is renamed and a new one begun" {
  var logs = follow(rules("a"))
  expect news(edit logs) == "a:1"
  io.rename("home.log", "old.log")
  expect logs.read_news().warnings == ["Can't follow home.log: no such file or folder"]
  io.save("home.log", "")
  expect logs.read_news() == Batch {}
  append("old.log", rules("b"))
  append("home.log", rules("c"))
  batch = logs.read_news()
  expect batch.events.map(event => (event.source.line, event.source.serial)) == [(2, 2), (1, 3)]
}

test "a log that's emptied is read from its start, even if it has already grown again" {
  var logs = follow(rules("a b"))
  _ = news(edit logs)
  io.open_to_write("home.log").resize(0)
  (names, expected) = each(("c", "c:1"), ("c d", "c:1 d:2"), ("c d e", "c:1 d:2 e:3"))
  append("home.log", rules(names))
  expect news(edit logs) == expected
}

test "a log that's saved anew with more lines isn't read twice" {
  var logs = follow(rules("a"))
  _ = news(edit logs)
  io.save("home.log", rules("a b"))
  expect news(edit logs) == "b:2"
}

test "no line is lost if the log is rotated while the panel is looking at it" {
  (before, expected) = each(("", "b:1 c:1"), ("a", "a:1 b:2 c:1"))
  var logs = follow(rules(before))
  (first, _) = simulate(
    only: [:slow],
    () => tasks.all(
      () => news(edit logs),
      () => {
        append("home.log", rules("b"))
        io.rename("home.log", "old.log")
        append("home.log", rules("c"))
      },
    ),
  )

  expect "{first} {news(edit logs)}".trim() == expected
}

// What may happen to a log between two looks. A copy is looked at once more, partway through.
type Deed = add(has_twin: Bool) | rotate | trim(u8) | comment(u8) | copy_over(u8)

// Each entry spans two times, since a file with only the last instant's lines can't be told from a
// successor that happens to say the same.
test "each event is read once, however its log is rotated or rewritten" (deeds: List<Deed>) {
  run_as_written()
  var logs = follow(""), entries = List<Text>(), written = List<Text>(), seen = List<Text>()
  for second, deed in deeds.first_items(16) {
    match deed {
      :add(has_twin) => {
        script = "{second} rule a\n" + "{second}.5 rule b\n".repeat(if has_twin { 2 } else { 1 })
        entries.push(samples.log_text(script))
        written.append(samples.events(script).map(event => event.name))
      }
      :rotate => {
        io.rename("home.log", "old.log")
        entries.clear()
      }
      :trim(count) => entries.remove_range(0, min(Int(count) % 4, entries.size))
      :comment(at) => entries.insert(at % (entries.size + 1), "# checked\n")
      :copy_over(size) => {
        io.save("home.log", entries.join("").first_bytes(size))
        seen.append(logs.read_news().events.map(event => event.name))
      }
    }

    io.save("home.log", entries.join(""))
    seen.append(logs.read_news().events.map(event => event.name))
    expect seen == written
  }
}

test "an event that reads the same as the last before a rotation isn't lost" {
  var logs = follow(rules("a b"))
  _ = news(edit logs)
  io.rename("home.log", "old.log")
  io.save("home.log", rules("b a"))
  expect news(edit logs) == "b:1 a:2"
}

test "a line that's mended is read, and the rest aren't read again" {
  text = samples.log_text("1 rule a\n2 rool b\n3 rule c")
  var logs = follow(text)
  expect news(edit logs) == "a:1 c:3"
  io.save("home.log", text.replace("rool", "rule").replace("\n", "\r\n"))
  expect news(edit logs) == "b:2"
}

const lamp_lines = "0 state lamp off\n1 command lamp toggle"

test "a renamed log is still read while it has no successor" {
  var logs = follow(samples.log_text(lamp_lines))
  expect news(edit logs) == "lamp:1 lamp:2"
  io.rename("home.log", "old.log")
  append("old.log", samples.log_text("2 state lamp on"))
  expect news(edit logs) == "lamp:3"
}

// Follows a log that's given a comment at its top after it has been read.
fn follow_edited() -> Logs {
  text = samples.log_text(lamp_lines)
  var logs = follow(text)
  expect news(edit logs) == "lamp:1 lamp:2"
  io.save("home.log", "# checked\n{text}")
  expect news(edit logs) == ""
  logs
}

test "after an edit, a new line counts even if it reads like an old one" {
  var logs = follow_edited()
  append("home.log", samples.log_text("1 command lamp toggle"))
  expect news(edit logs) == "lamp:4"
}

test "a file that begins at the log's latest instant is its successor, also after an edit" {
  var logs = follow_edited()
  io.rename("home.log", "old.log")
  io.save("home.log", samples.log_text("1 command lamp toggle"))
  expect news(edit logs) == "lamp:1"
}

// When each new event was logged, and when it counts as having happened, in seconds.
fn new_times(edit logs: Logs) -> List<(Int, Int)> {
  logs.read_news().events.map(event => (event.logged_time().seconds(), event.time.seconds()))
}

test "each line of a shifted log is shifted once, also after an edit or a rotation" {
  shift = each(2, -2)
  text = samples.log_text("10 rule a\n12 rule b")
  var logs = follow(text, shift * 1s)
  expect new_times(edit logs) == [(10, 10 + shift), (12, 12 + shift)]
  io.save("home.log", "# checked\n{text}{samples.log_text("14 rule c")}")
  expect new_times(edit logs) == [(14, 14 + shift)]
  io.rename("home.log", "old.log")
  io.save("home.log", samples.log_text("14 rule c\n16 rule d"))
  expect new_times(edit logs) == [(14, 14 + shift), (16, 16 + shift)]
}

test "a line that's shifted out of the years 0000 to 9999 is skipped, to the microsecond" {
  (outside, inside, shift) = each(
    ("9999-12-31T23:59:59Z", "9999-12-31T23:59:58.999999Z", 1s),
    ("0000-01-01T00:00:00.999999Z", "0000-01-01T00:00:01Z", -1s),
  )
  var logs = follow("{outside} rule a\n{inside} rule b\n", shift)
  batch = logs.read_news()
  expect batch.skipped.map(line => (line.source.line, line.problem)) == [(1, :shifted_out)]
  expect batch.events.map(event => event.name) == ["b"]
}
