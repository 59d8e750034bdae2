// What testers keep between runs, in a folder that several panels may share.
import file_changes
import file_details
import io
import json { Json }
import ./home { Pattern }
import ./report
import ./sightings { Length }

// How long a key may hold up the screen while another panel is writing.
const longest_wait = 2s

data Dismissals { dismissed: List<Pattern> }

Dismissals is Json { is_saved = true }

// A file that can't be understood is never written over.
pub type Damaged { file: Text }

Damaged is Shown {
  fn text(self) -> LogLine { "{@file} in the notes folder isn't as the panel wrote it" }
}

const dismissals_file = "dismissed.json"

fn decode(contents: [u8]?) -> List<Pattern> {
  saved = contents else return []
  json.decode_saved<Dismissals>(saved).dismissed catch _ { fail Damaged { file: dismissals_file } }
}

pub fn dismissed(folder: Path) -> List<Pattern> {
  decode(io.read("{folder}/{dismissals_file}") catch io.Error { reason: :missing, .. } {
    return []
  })
}

fn with_choice(patterns: [Pattern], chosen: Pattern, is_dismissed: Bool) -> List<Pattern> {
  claim result.has(chosen) == is_dismissed
  claim every other: Pattern { other == chosen or result.has(other) == patterns.has(other) }

  var kept = patterns.filter(pattern => pattern != chosen)
  if is_dismissed { kept.push(chosen) }
  kept
}

// Returns all that are now dismissed, which includes what other panels have chosen.
pub fn set_dismissed(folder: Path, pattern: Pattern, is_dismissed: Bool) -> List<Pattern> {
  io.make_folders(folder)
  var patterns = List<Pattern>()
  io.update("{folder}/{dismissals_file}", wait: longest_wait, contents => {
    patterns = with_choice(decode(contents), pattern, is_dismissed)
    concat([json.pretty(json.encode(Dismissals { dismissed: patterns })), "\n"])
  })

  patterns
}

// Returns what an example's file should hold, given what it holds now, or none if that's not a
// report.
fn shorter_report(saved: [u8]?, offered: [u8], length: Length) -> List<u8>? {
  claim if saved is none { result == offered }
  claim if saved is some(existing) and result is some(kept) and kept != existing {
    kept == offered and report.length_in(existing) is some(had) and length < had
  }

  existing = saved else return offered
  if length < try report.length_in(existing) { offered } else { existing }
}

// `replaced` has the name that the old file was kept under.
pub type Outcome = saved | replaced(kept_as: Text) | not_shorter

pub fn save_example(folder: Path, file: Str, text: Str, length: Length) -> Outcome {
  io.make_folders(folder)

  // On a disk that has no locks, one of two panels that save at once may fail.
  turn = (some(io.lock("{folder}/", longest_wait))) catch io.Error { reason: :unsupported, .. } {
    none
  }

  path: Path = "{folder}/{file}"
  saved = file_changes.snapshot(path).bytes
  wanted = shorter_report(saved, text, length) else fail Damaged { file }
  if saved is some(existing) and wanted != existing {
    kept_as = free_old_name(folder, file)
    replace_and_keep(path, existing, wanted, "{folder}/{kept_as}", has_turn: turn is not none)
    return :replaced(kept_as)
  }

  save_if_unchanged(path, saved, wanted)
  if wanted == text { :saved } else { :not_shorter }
}

fn free_old_name(folder: Path, file: Str) -> Text {
  var number = 1
  loop {
    name = "{file.trim_suffix(".txt")}.old{number}.txt"
    if io.stat_no_follow("{folder}/{name}") is none { return name }
    number += 1
  }
}

// The old file is copied and not moved, so that a crash can't leave the finding without an example.
fn replace_and_keep(path: Path, existing: [u8], text: [u8], kept: Path, has_turn: Bool) {
  // What was written to it next would be in neither file.
  if io.is_open_for_writing(path) == true { fail io.error(path, :busy) }

  var is_copied = false
  {
    file_details.copy_new(path, kept)
    is_copied = true
    if io.read(kept) != existing { fail io.error(path, :changed) }
    save_if_unchanged(path, existing, text)
  } catch e {
    // A call that fails may still have done its work. So the copy is only taken back if it can't be
    // another panel's, and this one has certainly replaced nothing.
    if is_copied or (has_turn and e.reason is not :exists) {
      is_spare = e.reason is :changed or ((io.read(path) == existing) catch _ { false })
      if is_spare {
        io.remove(kept) catch _ {}
      }
    }

    fail e
  }
}

// A tester's editor doesn't wait for its turn.
fn save_if_unchanged(path: Path, expected: [u8]?, contents: [u8]) {
  io.update(path, wait: longest_wait, now => {
    if now != expected { fail io.error(path, :changed) }
    copy contents
  })
}
