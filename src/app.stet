// The state of the panel, and what a tester can do to it.
import ./event { Place }
import ./excerpt { Excerpt }
import ./logs { Batch, SkippedLine }
import ./home { Home }
import ./wording

// An excerpt that a tester has opened.
pub data Page { excerpt: Excerpt, selected: Size }

pub data App {
  log_names: List<Text>,
  home: Home = Home.new(),
  skipped: List<SkippedLine> = [],
  warnings: List<Text> = [],
  selected_event: Place? = none,  // If it's none, the selection follows the newest.
  page: Page? = none,
}

pub fn App.add(edit self, take batch: Batch) {
  @home.add(take batch.events)
  @skipped.append(take batch.skipped)
  @warnings = take batch.warnings
}

pub fn App.event_row(self) -> Size {
  place = @selected_event else return max(@home.timeline.steps.size - 1, 0)
  @home.timeline.count_before(place)
}

pub fn App.select_event(edit self, row: Size) {
  steps = @home.timeline.steps
  @selected_event = if row + 1 < steps.size { steps[row].event.place() } else { none }
}

pub fn App.open_chain(edit self, last: Size) {
  title = "What led to: {wording.step_text(@home.timeline.steps[last])}"
  chain = @home.timeline.chain(last)
  @page = Page { excerpt: Excerpt.of(title, @home.timeline, chain), selected: chain.size - 1 }
}
