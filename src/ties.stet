// Puts events that have the same time in order. Each log's own lines keep theirs, so this only
// chooses which log goes next.
import ./event { Event }
import ./timeline { Timeline }

// The part of one log that's left. The numbers are positions among the events.
data Queue {
  next: Size,
  end: Size,
  last_press: Size?,
  awaited: List<Size> = [],      // the lines from a press whose id the next line gives
  dead_ends: Set<Lead> = Set(),  // what needn't be searched for a press again
}

// Where a search for a press may go next: to one line, or to those with an id in all logs but one.
type Lead = line(Size) | lines_with(id: Text, outside: Size)

// An id that some of the events have.
data Id {
  lines: List<Size> = [],
  is_new: Bool,         // whether no line that has gone so far had it
  is_from_press: Bool,  // whether the latest that had it is a press, or ids link it to one
}

// The events of one time, which come just after the timeline's.
type Tie {
  events: [Event],
  timeline: read Timeline,
  ids: Map<Str, Id>,
  reuses_an_id: Bool,  // If not, every id is waited for anyway, and presses needn't be traced.
  has_gone: List<Bool>,
}

// `events` are in the order of their logs and lines, and come just after the timeline's.
pub fn in_order(take events: List<Event>, timeline: Timeline) -> List<Event> {
  claim every event in result { (old events).has(event) }

  if events.first()?.source.log == events.last()?.source.log { return events }
  var tie = Tie.new(events, timeline), queues = queues_of(events), ordered = List<Event>()
  if tie.reuses_an_id {
    for edit queue in queues { queue.find_awaited(tie) }
  }

  while queues.find_min_by(queue => queue.reluctance(tie)) is some(chosen) {
    edit queue = queues[chosen]
    ordered.push(events[queue.next])
    queue.advance(edit tie)
    if queue.next == queue.end { queues.remove(chosen) }
  }

  ordered
}

fn Tie.new(events: [Event], timeline: Timeline) -> Tie {
  var ids = Map<Str, Id>()
  for at, event in events {
    id = event.id else continue
    edit known = ids.get_or_insert_by(id, () => {
      is_new = not timeline.has_id(id)
      Id { is_new, is_from_press: not is_new and timeline.is_from_press(id) }
    })

    known.lines.push(at)
  }

  reuses_an_id = ids.any((_, known) => not known.is_new or known.lines.size > 1)
  Tie { events, timeline, ids, reuses_an_id, has_gone: List.filled(events.size, false) }
}

fn queues_of(events: [Event]) -> List<Queue> {
  var queues = List<Queue>()
  for at, event in events {
    if at == 0 or event.source.log != events[at - 1].source.log {
      queues.push(Queue { next: at, end: at, last_press: none })
    }

    edit queue = queues[queues.size - 1]
    queue.end = at + 1
    if event.kind is :press { queue.last_press = at }
  }

  queues
}

// A line waits for the cause whose id it gives. An id that was used before may well mean that
// earlier line, so it's only waited for if it comes from a press, and gives way if every log is
// waiting. Apart from that, presses come as early as they can, so that the rules that they set off
// aren't blamed.
fn Queue.reluctance(self, tie: Tie) -> (Int, Bool) {
  wait = if tie.events[@next].cause_id() is some(id) and tie.ids.get(id)?.is_new == true {
    2
  } else if @awaited.any(at => not tie.has_gone[at]) {
    1
  } else {
    0
  }

  has_press = @last_press is some(press) and press >= @next
  (wait, not has_press)
}

fn Queue.advance(edit self, edit tie: Tie) {
  event = tie.events[@next]
  tie.has_gone[@next] = true
  @next += 1
  if event.id is some(id) { tie.ids[id].is_new = false }
  if not tie.reuses_an_id { return }

  if event.id is some(id) {
    is_from_press =
      event.kind is :press or (event.cause_id() is some(cause) and tie.is_from_press(cause))
    was_from_press = replace(edit tie.ids[id].is_from_press, is_from_press)

    // A dead end may now lead to a press through this line.
    if is_from_press and not was_from_press { @dead_ends = Set() }
  }

  if @next < @end { @find_awaited(tie) }
}

// Each log's lines go in order. So this looks through each from its end, and moves on to the log
// before at the first line that has gone or is worth waiting for.
fn Queue.find_awaited(edit self, tie: Tie) {
  @awaited.clear()
  id = tie.events[@next].cause_id() else return
  log = tie.log_of(@next)
  var lines = (tie.ids.get(id) else return).lines[..]
  if @dead_ends.has(:lines_with(id, log)) { return }

  while copy lines.last() is some(at) {
    if not tie.has_gone[at] and tie.log_of(at) != log {
      lines = lines[..lines.size - 1]
      if not @finds_press_behind(at, tie) { continue }
      @awaited.push(at)
    }

    lines = lines[..lines.partition_point(other => tie.log_of(other) < tie.log_of(at))]
  }

  if @awaited.is_empty() { @dead_ends.add(:lines_with(id, log)) }
}

// Whether ids lead from this line to a press, without going through what's left of this log.
fn Queue.finds_press_behind(edit self, start: Size, tie: Tie) -> Bool {
  var leads: List<Lead> = [:line(start)], searched = Set<Lead>()
  while leads.pop() is some(lead) {
    if @dead_ends.has(lead) or not searched.add(lead) { continue }
    match lead {
      :lines_with(id, outside) => leads.append(tie.left_with(id, outside).map(at => Lead.line(at)))
      :line(at) => {
        if @next <= at < @end { continue }
        if tie.events[at].kind is :press { return true }
        id = tie.events[at].cause_id() else continue
        leads.push(:lines_with(id, tie.log_of(at)))

        // An earlier line of its own log would take the id from those that have gone.
        if tie.last_left_above(at, id) is some(own) {
          leads.push(:line(own))
        } else if tie.is_from_press(id) {
          return true
        }
      }
    }
  }

  @dead_ends.add_all(searched)
  false
}

// The lines with this id that have yet to go, in all logs but one.
fn Tie.left_with(self, id: Str, outside: Size) -> List<Size> {
  known = @ids.get(id) else return []
  known.lines.filter(at => not @has_gone[at] and @log_of(at) != outside)
}

// The last line with this id that's above another in its log, unless it has gone.
fn Tie.last_left_above(self, below: Size, id: Str) -> Size? {
  lines = (try @ids.get(id)).lines
  at = try lines[..lines.partition_point(other => other < below)].last()
  if @log_of(at) == @log_of(below) and not @has_gone[at] { at } else { none }
}

fn Tie.log_of(self, at: Size) -> Size { @events[at].source.log }

// This is about the latest line with the id that has gone so far.
fn Tie.is_from_press(self, id: Str) -> Bool {
  @ids.get(id)?.is_from_press else @timeline.is_from_press(id)
}
