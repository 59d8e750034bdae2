// A few steps, copied out of the timeline so that they stay as they are while a tester reads them.
import ./timeline { Step, Timeline }

// `cause_row` is none if the step has no cause, or if that isn't in the excerpt.
pub data Row { step: Step, cause_row: Size? }

pub data Excerpt { title: Text, rows: List<Row> }

// `positions` are steps of the timeline, in order.
pub fn Excerpt.of(title: Str, timeline: Timeline, positions: [Size]) -> Excerpt {
  var rows = List<Row>(), row_of = Map<Size, Size>()
  for row, at in positions {
    step = timeline.steps[at]
    cause_row: Size? = if step.link is some(link) { row_of.get(link.cause) } else { none }
    rows.push(Row { step, cause_row })
    row_of[at] = row
  }

  Excerpt { title, rows }
}
