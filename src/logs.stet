// Reads the logs.
import io
import ./event { Event, Source }

pub data SkippedLine { source: Source, problem: event.Problem }

// What one look at the logs has found.
pub data Batch { events: List<Event> = [], skipped: List<SkippedLine> = [] }

fn Batch.add_line(edit self, line: [u8], source: Source) {
  parsed = event.parse(line, source) catch problem {
    return @skipped.push(SkippedLine { source, problem })
  }

  if parsed is some(found) { @events.push(found) }
}

pub fn Batch.read(edit self, path: Path, log: Size) {
  var number = 0
  io.open(path).each_line(line => {
    number += 1
    @add_line(line, Source { log, line: number, serial: number })
  })
}
