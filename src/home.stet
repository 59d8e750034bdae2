// All that the logs have said about the home.
import ./event { Event }
import ./timeline { Timeline }

pub type Home { pub readonly timeline: Timeline = Timeline.new() }

pub fn Home.new() -> Home { Home {} }

// Events may come in any order. If some belong before those that are already here, the history is
// taken back to that point and worked out again, so the result is as if they had come on time.
pub fn Home.add(edit self, take events: List<Event>) {
  earliest = events.min_by(event => event.place())?.place() else return
  events.append(@timeline.rewind(@timeline.count_before(earliest)))
  events.sort_by(event => event.place())
  for event in take events { @timeline.push(event) }
}
