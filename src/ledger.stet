// Tells a log's new lines from those that were read before its file was edited, trimmed or copied
// over. A line is known by its hash. This knows nothing of other logs, which copies.stet compares.
// It's only given the lines that are events.
import xxh

// Each line that has been read is counted in just one of `in_file` and `elsewhere`.
pub type Ledger {
  in_file: List<u64> = [],
  elsewhere: Map<u64, Int> = Map(),
  latest: Moment? = none,
  is_rewrite: Bool = false,  // whether this file has had a line of the log's earlier files
}

pub fn Ledger.new() -> Ledger { Ledger {} }

pub fn Ledger.start_file(edit self) {
  for hash in @in_file { @elsewhere.increment(hash) }
  @in_file.clear()
  @is_rewrite = false
}

// Notes the file's next line, and returns whether it's new.
pub fn Ledger.note_line(edit self, line: [u8], time: Moment) -> Bool {
  hash = xxh.xxh64(line.trim())
  @in_file.push(hash)

  // A log may be rotated between two events of one instant that read the same.
  may_be_old = @is_rewrite or @latest != time
  if may_be_old and edit @elsewhere.get(hash) is some(count) and count > 0 {
    count -= 1
    @is_rewrite = true
    return false
  }

  @latest = max(@latest else time, time)
  true
}
