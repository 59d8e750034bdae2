// Finds the lines that are worth waiting for though their id was used before, because ids link them
// to a press.
part of ties

// Each log has its own.
data PressSearch {
  awaited: List<Size> = [],      // the lines from a press whose id the log's next line gives
  dead_ends: Set<Lead> = Set(),  // what needn't be searched again
}

// Where a search may go next: to one line, or to those with an id in all logs but one.
type Lead = line(Size) | lines_with(id: Text, outside: Size)

// A line of this log has gone, and takes over its id.
fn PressSearch.note_gone(edit self, at: Size, edit tie: Tie) {
  if not tie.reuses_an_id { return }
  event = tie.events[at]
  id = event.id else return
  leads_now = event.is_from_press(cause => tie.leads_to_press(cause))
  led_before = replace(edit tie.ids[id].leads_to_press, leads_now)

  // The search couldn't go through this line, so a dead end may now lead to a press.
  if leads_now and not led_before { @dead_ends = Set() }
}

// Settles what the log's next line waits for. From each other log, that's the last line that has
// the id which it gives, and is from a press.
fn PressSearch.find_awaited(edit self, next: Size, tie: Tie) {
  if not tie.reuses_an_id { return }
  @awaited.clear()
  id = tie.events[next].cause_id() else return
  log = tie.log_of(next)
  if not tie.ids.has(id) or @dead_ends.has(:lines_with(id, log)) { return }

  tie.each_log_with(id, log, lines => {
    if lines.last_where(at => @finds_press(at, log, tie)) is some(last) { @awaited.push(last) }
  })

  if @awaited.is_empty() { @dead_ends.add(:lines_with(id, log)) }
}

// Whether ids lead from this line to a press, without going through what's left of the waiting log.
fn PressSearch.finds_press(edit self, start: Size, waiting_log: Size, tie: Tie) -> Bool {
  var leads: List<Lead> = [:line(start)], searched = Set<Lead>()
  while leads.pop() is some(lead) {
    if @dead_ends.has(lead) or not searched.add(lead) { continue }
    match lead {
      :lines_with(id, outside) => tie.each_log_with(id, outside, lines => {
        for at in lines { leads.push(:line(at)) }
      })
      :line(at) => {
        if tie.log_of(at) == waiting_log { continue }
        if tie.events[at].kind is :press { return true }
        id = tie.events[at].cause_id() else continue
        leads.push(:lines_with(id, tie.log_of(at)))

        // An earlier line of its own log would take the id from those that have gone.
        if tie.last_left_above(at, id) is some(own) {
          leads.push(:line(own))
        } else if tie.leads_to_press(id) {
          return true
        }
      }
    }
  }

  @dead_ends.add_all(searched)
  false
}

// Whether the latest line with this id, of those that have gone so far, is from a press.
fn Tie.leads_to_press(self, id: Str) -> Bool {
  if @ids.get(id) is some(known) { return known.leads_to_press }
  @timeline.latest_with_id(id) is some(at) and @timeline.steps[at].is_from_press
}

// Visits the lines with this id that have yet to go, a log at a time, in all logs but one.
fn Tie.each_log_with(self, id: Str, outside: Size, visit: fn([Size])) {
  var rest = (@ids.get(id) else return).lines[..]
  while rest is [first, ..] {
    log = @log_of(first)
    lines = rest[..rest.partition_point(at => @log_of(at) == log)]
    if log != outside { visit(lines[lines.partition_point(at => @has_gone[at])..]) }
    rest = rest[lines.size..]
  }
}

// The last line with this id that's above another in its log, unless it has gone.
fn Tie.last_left_above(self, below: Size, id: Str) -> Size? {
  lines = (try @ids.get(id)).lines
  at = try lines[..lines.partition_point(other => other < below)].last()
  if @log_of(at) == @log_of(below) and not @has_gone[at] { at } else { none }
}

fn Tie.log_of(self, at: Size) -> Size { @events[at].source.log }
