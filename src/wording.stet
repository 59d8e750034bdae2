// How events, links and findings are put into words.
import time
import ./chains { certainly_leads_to, first_trigger, nearest_rule }
import ./devices { Device, Wait }
import ./event { Event, Source }
import ./excerpt { Row }
import ./home { Finding, Pattern }
import ./timeline { Link, Step, Timeline }

// The time of day in UTC, to the millisecond.
pub fn clock(moment: Moment) -> Text { time.format_ms(moment)[11..23] }

// In a form that --shift takes, or blank if there's none.
pub fn shift(amount: Duration) -> Text {
  if amount == 0s { return "" }
  sign = if amount < 0s { "-" } else { "+" }
  "{sign}{time.format_duration(amount.abs())}"
}

pub fn source(at: Source, log_names: [Text]) -> Text { "{log_names[at.log]}:{at.line}" }

fn action(event: Event) -> Text {
  match event.kind {
    :sensor => "{event.name} senses {event.value}"
    :rule => "rule {event.name} fires"
    :command => "{event.name} is told {event.value}"
    :state => "{event.name} reports {event.value}"
    :press => "a person presses {event.name} {event.value}"
  }
}

pub fn step_text(step: Step) -> Text {
  if step.mark is some(mark) { return "{action(step.event)} ({mark.name})" }
  if step.is_repeat { "{action(step.event)} (no change)" } else { action(step.event) }
}

// Every link is worded here. The mark comes first, so that a narrow screen doesn't cut it off.
fn linked(link: Link, cause: Str) -> Text {
  claim result.starts_with("?") == not link.is_certain

  if link.is_certain { "← {cause}" } else { "?← {cause}" }
}

fn unlinked(event: Event) -> Text {
  if event.kind is :press { return "" }
  match event.hint {
    :nothing => ""
    :id(named) | :name(named) => "no earlier {named}"
  }
}

pub fn cause_in_timeline(step: Step, timeline: Timeline) -> Text {
  claim result.starts_with("?") == (step.link?.is_certain == false)

  link = step.link else return unlinked(step.event)
  linked(link, action(timeline.steps[link.cause].event))
}

pub fn cause_in_excerpt(row: Row) -> Text {
  claim result.starts_with("?") == (row.step.link?.is_certain == false)

  link = row.step.link else return unlinked(row.step.event)
  linked(link, if row.cause_row is some(cause) { "step {cause + 1}" } else { "further back" })
}

pub fn state(device: Device, timeline: Timeline) -> Text {
  steps = timeline.steps
  settled: Str = if device.change is some(at) { steps[at].event.value } else { "unknown" }
  if device.interim is some(at) { "{settled} ({steps[at].event.value})" } else { settled }
}

// What a device hasn't obeyed, with a mark if the wait is uncertain.
pub fn unobeyed(wait: Wait, timeline: Timeline) -> Text {
  wanted = timeline.steps[wait.command].event.value
  if wait.is_certain { wanted } else { "? {wanted}" }
}

// Who changed a device, with a mark if that rests on an uncertain link.
pub fn author(at: Size, timeline: Timeline) -> Text {
  spec steps = timeline.steps
  claim if steps[at].is_by_person {
    result
      == if certainly_leads_to(steps, first_trigger(steps, at), at) {
        "a person"
      } else {
        "? a person"
      }
  } else if nearest_rule(steps, at) is some(rule) {
    result == (if certainly_leads_to(steps, rule, at) { "" } else { "? " }) + steps[rule].event.name
  } else {
    result == ""
  }

  change = timeline.steps[at]
  proof chains.notes_are_right(steps, at)
  origin = if change.is_by_person { change.root } else { change.firing else return "" }
  source = timeline.steps[origin]
  who = if change.is_by_person { "a person" } else { source.event.name }
  proof chains.guesses_tell(steps, origin, at)
  if change.guesses == source.guesses { who } else { "? {who}" }
}

table Label    | word: Str {
  fight        | "Fight"
  self_trigger | "Loop"
  waiting      | "Waiting"
}

table label_of(pattern: Pattern) -> Label {
  :fight(_)        => :fight
  :self_trigger(_) => :self_trigger
  :waiting(_)      => :waiting
}

pub fn label(finding: Finding) -> Text {
  claim result.ends_with("?") == not finding.is_certain

  word = label_of(finding.pattern).word
  if finding.is_certain { word } else { "{word}?" }
}

// Room for any label's word, so that the list seldom shifts, and for the ? of any of these.
pub fn label_width(findings: [Finding]) -> Size {
  var width: Size = 0
  for kind in Label.all {
    has_mark = findings.any(each => label_of(each.pattern) == kind and not each.is_certain)
    width = max(width, kind.word.char_count() + if has_mark { 1 } else { 0 })
  }

  width
}

pub fn summary(pattern: Pattern) -> Text {
  match pattern {
    :fight(found) => "{found.device}: {found.rules.0} ⇄ {found.rules.1}"
    :self_trigger(found) => "{found.rules.join(" → ")} → {found.rules[0]}"
    :waiting(device) => "{device}: hasn't obeyed yet"
  }
}

pub const legend = "← is a cause that the log states, and ?← is uncertain. Times are in UTC."
