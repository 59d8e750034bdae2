// Puts events that have the same time in order. Each log's own lines keep theirs, so this only
// chooses which log goes next.
import ./event { Event }
import ./timeline { Timeline }

// The part of one log that's left, as positions among the events.
data Queue { next: Size, end: Size, last_press: Size? }

// `events` are in the order of their logs and lines, and come just after the timeline's.
pub fn in_order(take events: List<Event>, timeline: Timeline) -> List<Event> {
  claim every event in result { (old events).has(event) }

  if events.first()?.source.log == events.last()?.source.log { return events }
  var queues = queues_of(events), ordered = List<Event>()

  // An id that was used before may well mean that earlier line, so nothing waits for it.
  var awaited = Set<Text>()
  for event in events {
    if event.id is some(id) and not timeline.has_id(id) { awaited.add(id) }
  }

  while queues.find_min_by(queue => queue.reluctance(events, awaited)) is some(chosen) {
    event = events[queues[chosen].next]
    if event.id is some(id) { awaited.swap_remove(id) }
    ordered.push(event)
    queues[chosen].next += 1
    if queues[chosen].next == queues[chosen].end { queues.remove(chosen) }
  }

  ordered
}

fn queues_of(events: [Event]) -> List<Queue> {
  var queues = List<Queue>()
  for at, event in events {
    if at == 0 or event.source.log != events[at - 1].source.log {
      queues.push(Queue { next: at, end: at, last_press: none })
    }

    edit queue = queues[queues.size - 1]
    queue.end = at + 1
    if event.kind is :press { queue.last_press = at }
  }

  queues
}

// A line waits for the cause whose id it gives. Apart from that, presses come as early as they can,
// so that the rules that they set off aren't blamed.
fn Queue.reluctance(self, events: [Event], awaited: Set<Text>) -> (Bool, Bool) {
  event = events[@next]
  is_waiting = event.kind is not :press and event.hint is :id(id) and awaited.has(id)
  has_press = @last_press is some(press) and press >= @next
  (is_waiting, not has_press)
}
