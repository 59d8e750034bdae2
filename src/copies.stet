// Tells when a log's file is one that another log has had, as after a rotation. Renamed or copied,
// a file is known by its opening, which is the hash of its first event's line. A line that one log
// reads twice is left to ledger.stet.
import xxh

// `is_from_start` is whether it has had this file, with an event in it, since the panel started.
pub data Reader { log: Size, is_from_start: Bool }

pub type Copies {
  first_readers: Map<u64, Reader> = Map(),  // by fingerprint
  origins: Map<u64, Size> = Map(),          // the first log to have each opening, the oldest first
  owners: Map<(Size, u64), Size> = Map(),   // by the log that's reading, and the opening
}

pub fn Copies.new() -> Copies { Copies {} }

pub fn opening_of(line: [u8]) -> u64 { xxh.xxh64(line.trim()) }

// This is the same for a line and its copy. The line's number tells apart two that read the same.
pub fn fingerprint(line: [u8], number: Size, opening: u64?) -> u64 {
  xxh.xxh64(line.trim(), seed: (opening else 0) +% u64(number))
}

// Notes that a log has read this line, and returns whether it's new, or was first this log's. Files
// that were both there from the start are taken for separate logs, whatever they say.
pub fn Copies.note_line(edit self, fingerprint: u64, reader: Reader) -> Bool {
  first = @first_readers.get_or_insert(fingerprint, reader)
  first.log == reader.log or (first.is_from_start and reader.is_from_start)
}

pub fn Copies.note_file(edit self, log: Size, opening: u64) {
  if not @origins.has(opening) { @origins[opening] = log }
}

// Sorts a file before the one that replaced it, and before any copy of it. `arrival` counts the
// files that were seen before it was.
pub data Seniority is Ordered { arrival: Size, is_copy: Bool }

pub fn Copies.seniority(self, log: Size, opening: u64?) -> Seniority {
  if opening is some(known) and @origins.position(known) is some(arrival) {
    Seniority { arrival, is_copy: @origins.value_at(arrival) != log }
  } else {
    Seniority { arrival: @origins.size, is_copy: false }
  }
}

// The log that a file's new events belong to, which is the first that had it. But if that log still
// has it when this one's goes further, they're two files that only begin alike.
pub fn Copies.owner(edit self, log: Size, opening: u64, still_has_it: fn(Size) -> Bool) -> Size {
  origin = @origins[opening]
  @owners.get_or_insert((log, opening), if still_has_it(origin) { log } else { origin })
}
