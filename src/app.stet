// The state of the panel, and what a tester can do to it.
import ./event { Place }
import ./excerpt { Excerpt }
import ./logs { Batch, SkippedLine }
import ./timeline { Timeline }
import ./wording

// An excerpt that a tester has opened.
pub data Page { excerpt: Excerpt, selected: Size }

pub data App {
  log_names: List<Text>,
  timeline: Timeline = Timeline.new(),
  skipped: List<SkippedLine> = [],
  selected_event: Place? = none,  // If it's none, the selection follows the newest.
  page: Page? = none,
}

pub fn App.add(edit self, take batch: Batch) {
  var events = take batch.events
  events.sort_by(event => event.place())
  for event in take events { @timeline.push(event) }
  @skipped.append(take batch.skipped)
}

pub fn App.event_row(self) -> Size {
  place = @selected_event else return max(@timeline.steps.size - 1, 0)
  @timeline.count_before(place)
}

pub fn App.select_event(edit self, row: Size) {
  steps = @timeline.steps
  @selected_event = if row + 1 < steps.size { steps[row].event.place() } else { none }
}

pub fn App.open_chain(edit self, last: Size) {
  title = "What led to: {wording.step_text(@timeline.steps[last])}"
  chain = @timeline.chain(last)
  @page = Page { excerpt: Excerpt.of(title, @timeline, chain), selected: chain.size - 1 }
}
