// Puts events that have the same time in order. Each log's own lines keep theirs, so this only
// chooses which log goes next.
part ties/presses

import ./event { Event }
import ./timeline { Timeline }

// The events of one time. The numbers in this module are positions among them.
type Tie {
  events: [Event],
  timeline: read Timeline,
  ids: Map<Str, Id>,
  reuses_an_id: Bool,  // If not, every id is waited for anyway, and presses needn't be traced.
  has_gone: List<Bool>,
}

// An id that some of the events have.
data Id {
  lines: List<Size> = [],
  is_new: Bool,          // whether no line that has gone so far had it
  leads_to_press: Bool,  // whether the latest that had it is from a press
}

// The part of one log that's left.
data Queue { next: Size, end: Size, last_press: Size?, search: PressSearch = PressSearch {} }

// `events` are in the order of their logs and lines, and come just after the timeline's.
pub fn in_order(take events: List<Event>, timeline: Timeline) -> List<Event> {
  claim every event in result { (old events).has(event) }

  if events.first()?.source.log == events.last()?.source.log { return events }
  var tie = Tie.new(events, timeline), queues = queues_of(events), ordered = List<Event>()
  for edit queue in queues { queue.search.find_awaited(queue.next, tie) }

  while queues.find_min_by(queue => queue.reluctance(tie)) is some(chosen) {
    edit queue = queues[chosen]
    ordered.push(events[queue.next])
    tie.let_go(queue.next)
    queue.search.note_gone(queue.next, edit tie)
    queue.next += 1
    if queue.next < queue.end {
      queue.search.find_awaited(queue.next, tie)
    } else {
      queues.remove(chosen)
    }
  }

  ordered
}

fn Tie.new(events: [Event], timeline: Timeline) -> Tie {
  var ids = Map<Str, Id>()
  for at, event in events {
    id = event.id else continue
    edit known = ids.get_or_insert_by(id, () => {
      last = timeline.latest_with_id(id) else return Id { is_new: true, leads_to_press: false }
      Id { is_new: false, leads_to_press: timeline.steps[last].is_from_press }
    })

    known.lines.push(at)
  }

  reuses_an_id = ids.any((_, known) => not known.is_new or known.lines.size > 1)
  Tie { events, timeline, ids, reuses_an_id, has_gone: List.filled(events.size, false) }
}

fn Tie.let_go(edit self, at: Size) {
  @has_gone[at] = true
  if @events[at].id is some(id) { @ids[id].is_new = false }
}

fn queues_of(events: [Event]) -> List<Queue> {
  var queues = List<Queue>()
  for at, event in events {
    if at == 0 or event.source.log != events[at - 1].source.log {
      queues.push(Queue { next: at, end: at, last_press: none })
    }

    edit queue = queues[queues.size - 1]
    queue.end = at + 1
    if event.kind is :press { queue.last_press = at }
  }

  queues
}

// What a log's next line is waiting for, which is the cause whose id it gives. An id that was used
// before may well mean that earlier line, so it's only waited for if it comes from a press.
type Wait = nothing | reused_id | new_id

// Presses come as early as they can, so that the rules that they set off aren't blamed.
type Hurry = press_to_come | no_hurry

// The least reluctant log goes next. Both lists of cases above go from least to most, so if every
// log is waiting, a wait for a reused id gives way first.
fn Queue.reluctance(self, tie: Tie) -> (Int, Int) { (Int(@wait(tie)), Int(@hurry())) }

fn Queue.wait(self, tie: Tie) -> Wait {
  if tie.events[@next].cause_id() is some(id) and tie.ids.get(id)?.is_new == true { return :new_id }
  if @search.awaited.any(at => not tie.has_gone[at]) { :reused_id } else { :nothing }
}

fn Queue.hurry(self) -> Hurry {
  if @last_press is some(press) and press >= @next { :press_to_come } else { :no_hurry }
}
