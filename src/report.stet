// The text of a saved example, and the name of its file.
import codec
import json
import sha256
import ./excerpt { Excerpt }
import ./home { Pattern }
import ./sightings { Length }
import ./wording

const times_legend =
  "Each step has the time in its log, and then the time after --shift, which the length goes by."

pub fn text(example: Excerpt, length: Length, log_names: [Text]) -> Text {
  var report = "{example.title}\n{length_line(length)}\n{wording.legend}\n"
  has_both_times = example.has_shifted_step
  if has_both_times { report.add("{times_legend}\n") }
  report.add("\n")

  number_width = "{example.rows.size}".size
  event_width = example.rows.map(row => wording.step_text(row.step).char_count()).max() else 0
  cause_width = example.rows.map(row => wording.cause_in_excerpt(row).char_count()).max() else 0
  for at, row in example.rows {
    event = row.step.event
    cells = [
      "{at + 1}".pad_start(number_width),
      if has_both_times { "{event.logged_time()}  {event.time}" } else { "{event.logged_time()}" },
      wording.step_text(row.step).pad_end(event_width),
      wording.cause_in_excerpt(row).pad_end(cause_width),
      wording.source(event.source, log_names),
    ]
    report.add("{cells.join("  ")}\n")
  }

  report
}

fn length_line(length: Length) -> Text {
  micros = length.span.micros()
  seconds = "{micros / 1_000_000}.{(micros % 1_000_000).zero_pad(6)}"
  "Length: {length.events.with_noun("event", "events").replace(",", "")} in {seconds} seconds"
}

// Reads the length back from a report, wherever a tester's own remarks have moved it to.
pub fn length_in(report: [u8]) -> Length? {
  line = try report.split('\n').first_where(line => line.starts_with("Length: "))
  [_, events, _, "in", seconds, "seconds"] = (try line.utf8()).words().list() else return none
  (whole, some(fraction)) = seconds.cut('.') else return none
  if fraction.size != 6 { return none }
  Length {
    events: try Size.of(try events.parse_digits(10)),
    span: try Duration.checked_from_micros(try "{whole}{fraction}".parse_digits(10)),
  }
}

// Leaves room for the rest of a name on any usual disk.
const longest_readable_part = 80

// Names in a log may hold anything, so only their plain letters are used. The hash tells apart
// findings whose names come out the same.
pub fn file_name(pattern: Pattern) -> Text {
  names = match pattern {
    :fight(fight) => "fight-{fight.device}-{fight.rules.0}-{fight.rules.1}"
    :self_trigger(found) => "loop-{found.rules.join("-")}"
    :waiting(device) => "waiting-{device}"
  }

  var readable = ""
  for char in names.first_bytes(longest_readable_part).chars {
    readable.push_char(if char is 'a'..='z' | 'A'..='Z' | '0'..='9' | '-' { char } else { '_' })
  }

  "{readable}-{codec.hex(sha256.sha256(json.encode(pattern))[..6])}.txt"
}

test "a length reads back" (events: Size, span: Duration) {
  length = Length { events, span: if span < 0s { 0s - span } else { span } }
  expect length_in("Title\nA remark\n{length_line(length)}\r\nMore") == length
}

test "a file's name is plain, and is its finding's alone" {
  name = file_name(:waiting("../é"))
  expect name.starts_with("waiting-____-") and name != file_name(:waiting("../è"))
  expect file_name(:waiting("x".repeat(999))).size < 100
}
