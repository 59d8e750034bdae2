// Follows the logs as they grow, and as they're rotated.
//
// A line can come round again in two ways, and each has its own record. It only counts if both
// records say that it's new.
// - A log's own file is edited, trimmed or copied over. The log's Ledger notices that as the line
//   is read. It goes by the line's text alone, since an edit moves lines.
// - A file is rotated into another log's name. Copies, which all the logs share, notices that once
//   each has been read. It also goes by where the line is, since two logs may say the same thing.
import io
import ./copies { Copies, Reader }
import ./event { Entry, Event, Problem, Source }
import ./ledger { Ledger }

pub data SkippedLine { source: Source, problem: Problem }

// What one look at the logs has found. `warnings` are about how the logs stand now.
pub data Batch {
  events: List<Event> = [],
  skipped: List<SkippedLine> = [],
  warnings: List<Text> = [],
}

// Enough for a few lines, whose times tell a log from the one that replaces it.
const tail_size = 512

pub type Log {
  path: Path,
  name: Text,
  shift: Duration,   // what's added to each line's time
  number: Size,      // its position on the command line
  serial: Size = 0,  // of its latest event
  file: io.File,
  has_left: Bool = false,  // whether its name has no file, or an empty one
  opening: u64? = none,    // known once the file has an event
  line: Size = 1,          // the one that's being read
  offset: Size = 0,
  tail: List<u8> = [],        // the bytes just before `offset`
  unfinished: List<u8> = [],  // the start of a line whose end hasn't been written
  ledger: Ledger = Ledger.new(),
  has_been_empty: Bool = false,     // whether a look has ended with no event in its file
  has_been_replaced: Bool = false,  // whether it has left the file that it began with, or reread it
}

pub fn Log.open(path: Path, name: Str, number: Size, shift: Duration = 0s) -> Log {
  Log { path, name, shift, number, file: open_plain_file(path) }
}

fn Log.reader(self) -> Reader {
  Reader { log: @number, is_from_start: not @has_been_empty and not @has_been_replaced }
}

// Each log is at the position that its number gives.
pub type Logs { all: List<Log>, copies: Copies }

pub fn Logs.new(take all: List<Log>) -> Logs { Logs { all, copies: Copies.new() } }

// What was read from one file at one go, before it's compared with the other logs.
data Passage { reader: Reader, opening: u64?, lines: List<Line> }
data Line { number: Size, fingerprint: u64, content: Content }

// A line is `reread` if its log's ledger has had it. Copies still has to note where it is now.
type Content = entry(Entry) | unreadable(Problem) | reread

// Reading a pipe would hold up the screen.
fn open_plain_file(path: Path) -> io.File {
  file = io.open(path)
  match file.stat().kind {
    :file => file
    :folder => fail file.error(:is_folder)
    else => fail file.error(:not_file)
  }
}

pub fn Logs.read_news(edit self) -> Batch {
  var batch = Batch {}, passages = List<Passage>()
  for edit log in @all {
    log.catch_up(edit passages) catch e { batch.warnings.push("Can't follow {e.unquoted()}") }
    if log.opening is none { log.has_been_empty = true }
    if not log.unfinished.is_empty() {
      batch.warnings.push("Waiting for the end of line {log.line} of {log.name}")
    }
  }

  passages.sort_by(passage => @copies.seniority(passage.reader.log, passage.opening))
  for passage in take passages { @add_new_lines(passage, edit batch) }
  batch
}

// Adds the lines that no log has had to the batch.
fn Logs.add_new_lines(edit self, take passage: Passage, edit batch: Batch) {
  if passage.opening is some(opening) { @copies.note_file(passage.reader.log, opening) }
  for line in take passage.lines {
    if not @copies.note_line(line.fingerprint, passage.reader) { continue }
    match take line.content {
      :entry(entry) => {
        opening = passage.opening else panic("a file with an event has an opening")
        owner = @copies.owner(passage.reader.log, opening, log => @all[log].still_has_file(opening))
        @all[owner].add_event(entry, line.number, edit batch)
      }
      :unreadable(problem) => {
        source = @all[passage.reader.log].source(line.number)
        batch.skipped.push(SkippedLine { source, problem })
      }
      :reread => {}
    }
  }
}

// Whether the file with this opening is still under this log's name.
fn Log.still_has_file(self, opening: u64) -> Bool { not @has_left and @opening == opening }

// Makes an entry this log's next event, whichever name its file was read under.
fn Log.add_event(edit self, take entry: Entry, line: Size, edit batch: Batch) {
  @serial += 1
  var found = Event.of(entry, @source(line))
  found.shift_by(@shift) catch problem {
    return batch.skipped.push(SkippedLine { source: found.source, problem })
  }

  batch.events.push(found)
}

fn Log.source(self, line: Size) -> Source { Source { log: @number, line, serial: @serial } }

fn Log.catch_up(edit self, edit passages: List<Passage>) {
  current = open_plain_file(@path) catch e {
    @has_left = true
    @read_to_end(edit passages)  // It may have had more lines before it was renamed.
    fail e
  }

  // Until its successor has something in it, the writer may still be using the old file. So that
  // has to be checked before the old file's last lines are read.
  @has_left = current.size() == 0
  @read_to_end(edit passages)
  if @has_left { return }

  carries_on = @carries_on_in(current)
  if not carries_on { @start_again(edit passages) }
  if not carries_on or not current.stat().is_same_file(@file.stat()) { @has_been_replaced = true }
  @file = current
  @read_to_end(edit passages)
}

// This goes by the contents, since a file may be replaced by one that only has more lines.
fn Log.carries_on_in(self, file: io.File) -> Bool {
  @tail.is_empty() or file.read_exact(@offset - @tail.size, @tail.size) == @tail
}

fn Log.start_again(edit self, edit passages: List<Passage>) {
  if not @unfinished.is_empty() {
    // It mustn't pass for the whole line, which the file may yet get under another name.
    cut = @line_with(concat([@unfinished, "\n..."]), :unreadable(:cut_short))
    passages.push(Passage { reader: @reader(), opening: @opening, lines: [cut] })
  }

  @opening = none
  @line = 1
  @offset = 0
  @tail.clear()
  @unfinished.clear()
  @ledger.start_file()
}

// The file may be written over at any moment, so each read begins with the tail, to check that.
fn Log.read_to_end(edit self, edit passages: List<Passage>) {
  var bytes = List<u8>()
  while @file.read_more(@offset - @tail.size, edit bytes) {
    chunk = bytes.strip_prefix(@tail) else return
    if chunk.is_empty() { return }
    @offset += chunk.size
    @tail = concat([@tail, chunk.last_items(tail_size)]).last_items(tail_size)
    lines = @take_lines(chunk)
    passages.push(Passage { reader: @reader(), opening: @opening, lines })
    bytes.clear()
  }
}

fn Log.take_lines(edit self, chunk: [u8]) -> List<Line> {
  var lines = List<Line>(), rest = chunk
  while rest.cut('\n') is (line_end, some(after)) {
    @unfinished.extend(line_end)
    if @finish_line() is some(line) { lines.push(line) }
    @unfinished.clear()
    @line += 1
    rest = after
  }

  @unfinished.extend(rest)
  lines
}

// Returns none for a line that's ignored.
fn Log.finish_line(edit self) -> Line? {
  text = @unfinished.strip_prefix("\u{feff}") else @unfinished
  entry = try (event.parse(text) catch problem { return @line_with(text, :unreadable(problem)) })
  if @opening is none { @opening = copies.opening_of(text) }
  content: Content = if @ledger.note_line(text, entry.time) { :entry(entry) } else { :reread }
  @line_with(text, content)
}

fn Log.line_with(self, text: [u8], take content: Content) -> Line {
  Line { number: @line, fingerprint: copies.fingerprint(text, @line, @opening), content }
}
