// What testers keep between runs, in a folder that several panels may share.
import io
import json { Json }
import ./home { Pattern }
import ./report
import ./sightings { Length }

// How long a key may hold up the screen while another panel is writing.
const longest_wait = 2s

data Dismissals { dismissed: List<Pattern> }

Dismissals is Json { is_saved = true }

// A file that can't be understood is never written over.
pub type Damaged { file: Text }

Damaged is Shown {
  fn text(self) -> LogLine { "{@file} in the notes folder isn't as the panel wrote it" }
}

const dismissals_file = "dismissed.json"

fn decode(contents: [u8]?) -> List<Pattern> {
  saved = contents else return []
  json.decode_saved<Dismissals>(saved).dismissed catch _ { fail Damaged { file: dismissals_file } }
}

pub fn dismissed(folder: Path) -> List<Pattern> {
  decode(io.read("{folder}/{dismissals_file}") catch io.Error { reason: :missing, .. } {
    return []
  })
}

fn with_choice(patterns: [Pattern], chosen: Pattern, is_dismissed: Bool) -> List<Pattern> {
  claim result.has(chosen) == is_dismissed
  claim every other: Pattern { other == chosen or result.has(other) == patterns.has(other) }

  var kept = patterns.filter(pattern => pattern != chosen)
  if is_dismissed { kept.push(chosen) }
  kept
}

// Returns all that are now dismissed, which includes what other panels have chosen.
pub fn set_dismissed(folder: Path, pattern: Pattern, is_dismissed: Bool) -> List<Pattern> {
  io.make_folders(folder)
  var patterns = List<Pattern>()
  io.update("{folder}/{dismissals_file}", wait: longest_wait, contents => {
    patterns = with_choice(decode(contents), pattern, is_dismissed)
    concat([json.pretty(json.encode(Dismissals { dismissed: patterns })), "\n"])
  })

  patterns
}

// Returns what an example's file should hold, given what it holds now, or none if that's not a
// report.
fn shorter_report(saved: [u8]?, offered: [u8], length: Length) -> List<u8>? {
  claim if saved is none { result == offered }
  claim if saved is some(existing) and result is some(kept) and kept != existing {
    kept == offered and report.length_in(existing) is some(had) and length < had
  }

  existing = saved else return offered
  if length < try report.length_in(existing) { offered } else { existing }
}

// Returns false if the file already had an example that's as short, and so was left as it was.
pub fn save_example(folder: Path, file: Str, text: Str, length: Length) -> Bool {
  io.make_folders(folder)
  var is_saved = false
  io.update("{folder}/{file}", wait: longest_wait, saved => {
    kept = shorter_report(saved, text, length) else fail Damaged { file }
    is_saved = kept == text
    kept
  })

  is_saved
}
