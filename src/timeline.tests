// Helpers for the tests in timeline/, which has those of each part.
import ./samples

fn timeline_of(script: Str, devices: Str = "") -> Timeline {
  var timeline = Timeline.new(samples.profiles_of(devices))
  for event in take samples.events(script) { timeline.push(event) }
  timeline
}

// Each step's cause, with ? if it's uncertain, or - if it has none. A repeat begins with =, and a
// marked report with its mark.
fn causes(script: Str, devices: Str = "") -> Text {
  words = timeline_of(script, devices).steps.map(step => {
    prefix = if step.is_repeat { "=" } else { step.mark?.name else "" }
    link = step.link else return "{prefix}-"
    "{prefix}{link.cause}{if link.is_certain { "" } else { "?" }}"
  })

  words.join(" ")
}
