// The state of the panel, and what a tester can do to it.
import ./event { Event }
import ./logs { Batch, SkippedLine }

pub data App { log_names: List<Text>, events: List<Event> = [], skipped: List<SkippedLine> = [] }

pub fn App.add(edit self, take batch: Batch) {
  Batch { events, skipped } = take batch
  @events.append(events)
  @events.sort_by(event => event.place())
  @skipped.append(skipped)
}
