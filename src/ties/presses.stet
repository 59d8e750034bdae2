// Finds the lines that are worth waiting for though their id was used before, because ids link them
// to a press.
part of ties

type PressSearch {
  timeline: read Timeline,
  retaken: Map<Text, Bool> = Map(),         // `leads_to_press`, where this tie has changed it
  dead_ends: Map<Size, Set<Lead>> = Map(),  // for each log, what needn't be searched again
}

// Where a search may go next: to one line, or to those with an id in all logs but one.
type Lead = line(Size) | lines_with(id: Text, outside: Size)

// Whether the latest line with this id, of those that have gone so far, is from a press.
fn PressSearch.leads_to_press(self, id: Str) -> Bool {
  if @retaken.get(id) is some(verdict) { return verdict }
  @timeline.latest_with_id(id) is some(at) and @timeline.steps[at].is_from_press
}

// A line that has gone takes over its id.
fn PressSearch.note_gone(edit self, at: Size, tie: Tie) {
  if not tie.reuses_an_id { return }
  id = tie.events[at].id else return
  verdict = tie.events[at].is_from_press(cause => @leads_to_press(cause))
  if verdict == @leads_to_press(id) { return }
  @retaken[id] = verdict

  // Its own log's searches couldn't go through it, so a dead end may now lead to a press.
  if verdict { @dead_ends.swap_remove(tie.log_of(at)) }
}

// The lines that a log's next one waits for. From each other log, that's the last that has the id
// which it gives, and is from a press.
fn PressSearch.awaited_by(edit self, next: Size, tie: Tie) -> List<Size> {
  if not tie.reuses_an_id { return [] }
  id = tie.events[next].cause_id() else return []
  log = tie.log_of(next)
  if not tie.ids.has(id) or @is_dead_end(:lines_with(id, log), log) { return [] }

  var awaited = List<Size>()
  for lines in tie.left_with(id, log) {
    if lines.last_where(at => @finds_press(at, log, tie)) is some(last) { awaited.push(last) }
  }

  if awaited.is_empty() {
    @dead_ends.get_or_insert(log, Set()).add(:lines_with(id, log))
  }

  awaited
}

fn PressSearch.is_dead_end(self, lead: Lead, log: Size) -> Bool {
  @dead_ends.get(log) is some(leads) and leads.has(lead)
}

// Whether ids lead from this line to a press, without going through what's left of the waiting log.
fn PressSearch.finds_press(edit self, start: Size, waiting_log: Size, tie: Tie) -> Bool {
  var leads: List<Lead> = [:line(start)], searched = Set<Lead>()
  while leads.pop() is some(lead) {
    if @is_dead_end(lead, waiting_log) or not searched.add(lead) { continue }
    match lead {
      :lines_with(id, outside) => for lines in tie.left_with(id, outside) {
        for at in lines { leads.push(:line(at)) }
      }
      :line(at) => {
        if tie.log_of(at) == waiting_log { continue }
        if tie.events[at].kind is :press { return true }
        id = tie.events[at].cause_id() else continue
        leads.push(:lines_with(id, tie.log_of(at)))

        // An earlier line of its own log would take the id from those that have gone.
        if tie.last_left_above(at, id) is some(own) {
          leads.push(:line(own))
        } else if @leads_to_press(id) {
          return true
        }
      }
    }
  }

  @dead_ends.get_or_insert(waiting_log, Set()).add_all(searched)
  false
}

// The lines with this id that have yet to go, log by log, in all logs but one.
fn Tie.left_with(self, id: Str, outside: Size) -> List<[Size]> {
  var by_log = List<[Size]>(), rest = (@ids.get(id) else return []).lines[..]
  while rest is [first, ..] {
    log = @log_of(first)
    lines = rest[..rest.partition_point(at => @log_of(at) == log)]
    if log != outside {
      by_log.push(lines[lines.partition_point(at => @has_gone[at])..])
    }

    rest = rest[lines.size..]
  }

  by_log
}

// The last line with this id that's above another in its log, unless it has gone.
fn Tie.last_left_above(self, below: Size, id: Str) -> Size? {
  lines = (try @ids.get(id)).lines
  at = try lines[..lines.partition_point(other => other < below)].last()
  if @log_of(at) == @log_of(below) and not @has_gone[at] { at } else { none }
}

fn Tie.log_of(self, at: Size) -> Size { @events[at].source.log }
