// Tells a log's new lines from those that were read before its file was edited, trimmed or copied
// over. A line is known by its hash.
import xxh

// Each line that has been read is counted in just one of `in_file` and `elsewhere`.
pub type Ledger {
  in_file: List<u64> = [],
  elsewhere: Map<u64, Int> = Map(),
  latest: Moment? = none,
  is_copy: Bool = false,  // whether this file has repeated an earlier one
}

pub fn Ledger.new() -> Ledger { Ledger {} }

pub fn Ledger.start_file(edit self) {
  for hash in @in_file { @elsewhere.increment(hash) }
  @in_file.clear()
  @is_copy = false
}

// Notes the file's next line, and returns whether it's new.
pub fn Ledger.note(edit self, line: [u8], time: Moment) -> Bool {
  hash = xxh.xxh64(line.trim())
  @in_file.push(hash)

  // A log may be rotated between two events of one instant that read the same.
  may_be_old = @is_copy or @latest != time
  if may_be_old and edit @elsewhere.get(hash) is some(count) and count > 0 {
    count -= 1
    @is_copy = true
    return false
  }

  @latest = max(@latest else time, time)
  true
}
