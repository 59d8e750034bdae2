// A few steps, copied out of the timeline so that they stay as they are while a tester reads them.
import ./timeline { Step, Timeline }

// `cause_row` is none if the step has no cause, or if that isn't in the excerpt.
pub data Row { step: Step, cause_row: Size? }

// If it has a shifted step, the logged times alone could make a cause seem to follow its effect.
pub data Excerpt { title: Text, rows: List<Row>, has_shifted_step: Bool }

// Whether the rows are these steps, and each row that's given as a cause is that cause, and is
// above.
pub spec fn shows(rows: [Row], steps: [Step], positions: [Size]) -> Bool {
  rows.size == positions.size and every at, row in rows {
    steps.get(positions[at]) == row.step
      and if row.cause_row is some(above) {
        above < at and row.step.link?.cause == positions[above]
      }
  }
}

// `positions` are steps of the timeline, in order.
pub fn Excerpt.of(title: Str, timeline: Timeline, positions: [Size]) -> Excerpt {
  claim shows(result.rows, timeline.steps, positions)

  var rows = List<Row>(), row_of = Map<Size, Size>()
  for row, at in positions {
    invariant every step, above in row_of { above < row and positions[above] == step }

    step = timeline.steps[at]
    cause_row: Size? = if step.link is some(link) { row_of.get(link.cause) } else { none }
    rows.push(Row { step, cause_row })
    row_of[at] = row
  }

  has_shifted_step = rows.any(row => row.step.event.shift != 0s)
  Excerpt { title, rows, has_shifted_step }
}
