// Follows the logs as they grow, and as they're rotated.
import io
import ./event { Event, Source }
import ./ledger { Ledger }

pub data SkippedLine { source: Source, problem: event.Problem }

// What one look at the logs has found. `warnings` are about how the logs stand now.
pub data Batch {
  events: List<Event> = [],
  skipped: List<SkippedLine> = [],
  warnings: List<Text> = [],
}

// Enough for a few lines, whose times tell a log from the one that replaces it.
const tail_size = 512

pub type Log {
  path: Path,
  name: Text,
  shift: Duration,  // what's added to each line's time
  file: io.File,
  next: Source,  // the line that's being read
  offset: Size = 0,
  tail: List<u8> = [],        // the bytes just before `offset`
  unfinished: List<u8> = [],  // the start of a line whose end hasn't been written
  ledger: Ledger = Ledger.new(),
}

pub fn Log.open(path: Path, name: Str, number: Size, shift: Duration = 0s) -> Log {
  next = Source { log: number, line: 1, serial: 1 }
  Log { path, name, shift, file: open_plain_file(path), next }
}

// Reading a pipe would hold up the screen.
fn open_plain_file(path: Path) -> io.File {
  file = io.open(path)
  match file.stat().kind {
    :file => file
    :folder => fail file.error(:is_folder)
    else => fail file.error(:not_file)
  }
}

pub fn read_news(edit logs: [Log]) -> Batch {
  var batch = Batch {}
  for edit log in logs {
    log.catch_up(edit batch) catch e { batch.warnings.push("Can't follow {e.unquoted()}") }
    if not log.unfinished.is_empty() {
      batch.warnings.push("Waiting for the end of line {log.next.line} of {log.name}")
    }
  }

  batch
}

fn Log.catch_up(edit self, edit batch: Batch) {
  current = open_plain_file(@path) catch e {
    @read_open_file(edit batch)
    fail e
  }

  // Until its successor has something in it, the writer may still be using the old file. So that
  // has to be checked before the old file's last lines are read.
  has_begun = current.size() > 0
  @read_open_file(edit batch)
  if not has_begun { return }
  if not @carries_on_in(current) { @start_again(edit batch) }
  @file = current
  @read_to_end(edit batch)
}

// It may have had more lines before it was renamed.
fn Log.read_open_file(edit self, edit batch: Batch) {
  if @carries_on_in(@file) { @read_to_end(edit batch) }
}

// This goes by the contents, since a file may be replaced by one that only has more lines.
fn Log.carries_on_in(self, file: io.File) -> Bool {
  @tail.is_empty() or file.read_exact(@offset - @tail.size, @tail.size) == @tail
}

fn Log.start_again(edit self, edit batch: Batch) {
  if not @unfinished.is_empty() {
    batch.skipped.push(SkippedLine { source: @next, problem: :cut_short })
  }

  @next.line = 1
  @offset = 0
  @tail.clear()
  @unfinished.clear()
  @ledger.start_file()
}

fn Log.read_to_end(edit self, edit batch: Batch) {
  var chunk = List<u8>()
  while @file.read_more(@offset, edit chunk) {
    @offset += chunk.size
    @tail = concat([@tail, chunk.last_items(tail_size)]).last_items(tail_size)
    @take_lines(chunk, edit batch)
    chunk.clear()
  }
}

fn Log.take_lines(edit self, chunk: [u8], edit batch: Batch) {
  var rest = chunk
  while rest.cut('\n') is (line_end, some(after)) {
    @unfinished.extend(line_end)
    @finish_line(edit batch)
    @unfinished.clear()
    @next.line += 1
    @next.serial += 1
    rest = after
  }

  @unfinished.extend(rest)
}

fn Log.finish_line(edit self, edit batch: Batch) {
  line = @unfinished.strip_prefix("\u{feff}") else @unfinished
  parsed = @event_in(line) catch problem {
    return batch.skipped.push(SkippedLine { source: @next, problem })
  }

  if parsed is some(found) and @ledger.note(line, found.time) { batch.events.push(found) }
}

// Returns none for a line that's ignored.
fn Log.event_in(self, line: [u8]) -> Event? {
  var found = try event.parse(line, @next)
  found.shift_by(@shift)
  found
}
