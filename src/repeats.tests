// Repeated reports are added to generated histories, and have to change nothing.
import ./event { Event, Kind, Source }
import ./histories { Hint, Scene, Stray, dimmer_history, history, home_of, in_one_log, written }
import ./home { Home, Pattern }
import ./model { every_habit }
import ./wording

// What a tester is told, without the positions of steps.
fn verdicts(home: Home) -> List<Text> {
  var told = home.findings().map(finding => {
    "{finding.pattern} {finding.count} {finding.is_certain} {finding.shortest.length}"
  })

  for at, step in home.timeline.steps {
    if not step.is_change() { continue }
    told.push("{step.event.time} {wording.step_text(step)} by {wording.author(at, home.timeline)}")
  }

  told
}

// The fields of a repeated report. It may have the id of any line that no later one gives as its
// cause, since a line that gives a repeat's id does mean the repeat.
data Echo { id: EchoId, hint: Hint }
type EchoId = nothing | own | original

// After each event, every sensor and device says again what it last said.
fn with_echoes(plain: [Event], echoes: [Echo]) -> List<Event> {
  var chatty = List<Event>(), reported = Map<(Kind, Text), Event>()
  for at, event in plain {
    if event.kind is :sensor | :state { reported[(event.kind, event.name)] = event }
    chatty.push(event)
    for _, last in reported {
      echo = echoes[chatty.size % echoes.size]
      is_named = plain[at + 1..].any(later => later.hint is :id(id) and last.id == id)
      chatty.push(Event {
        ..last,
        time: event.time,
        id: match echo.id {
          :nothing => none
          :original if not is_named => last.id
          :own | :original => "echo{chatty.size}"
        },
        hint: written(echo.hint, previous_id: chatty[chatty.size - 1].id else "none"),
        source: event.source,
      })
    }
  }

  in_one_log(chatty)
}

test "repeated reports change no finding" (scenes: List<Scene>) {
  plain = in_one_log(history(scenes))
  chatty = with_echoes(plain, [Echo { id: :nothing, hint: :nothing }])
  expect verdicts(home_of(chatty)) == verdicts(home_of(plain))
}

test "repeated reports with ids and causes change no finding" (
  scenes: List<Scene>,
  echoes: [Echo; 7],
) {
  plain = in_one_log(history(scenes))
  expect verdicts(home_of(with_echoes(plain, echoes))) == verdicts(home_of(plain))
}

test "with a devices file, repeats still change nothing" (
  scenes: List<Scene>,
  strays: List<Stray>,
  echoes: [Echo; 7],
) {
  plain = dimmer_history(scenes, strays)
  chatty = with_echoes(plain, echoes)
  expect verdicts(home_of(chatty, every_habit)) == verdicts(home_of(plain, every_habit))
}

// An example may show both copies of a line, so this leaves out its length.
fn counts(home: Home) -> List<(Pattern, Size, Bool)> {
  home.findings().map(finding => (finding.pattern, finding.count, finding.is_certain))
}

// Here later lines do give the repeat's id, so their chains go through it.
test "a report that gives its cause's id may be delivered twice" (scenes: List<Scene>) {
  plain = in_one_log(history(scenes))
  var doubled = List<Event>()
  for event in plain {
    doubled.push(event)
    if event.kind is :sensor | :state and event.hint is :id(id) and event.id != id {
      doubled.push(event)
    }
  }

  expect counts(home_of(in_one_log(doubled))) == counts(home_of(plain))
}

const copy_source = Source { log: 0, line: 999, serial: 0 }

// After each event, each sensor's and device's last line comes again, with its id but no cause.
fn with_copies(plain: [Event]) -> List<Event> {
  var chatty = List<Event>(), reported = Map<(Kind, Text), Event>()
  for event in plain {
    // An id that has gone on to another line no longer means this one.
    reported.retain((_, last) => last.id != event.id)
    if event.kind is :sensor | :state { reported[(event.kind, event.name)] = event }
    chatty.push(event)
    for _, last in reported {
      chatty.push(Event { ..last, time: event.time, hint: :nothing, source: copy_source })
    }
  }

  in_one_log(chatty)
}

// A copy that comes just after a press can't be told from the switch's own report.
test "a copy of a report cuts no chain, unless it hands it to a press" (scenes: List<Scene>) {
  plain = home_of(history(scenes)).timeline.steps
  steps = home_of(with_copies(history(scenes))).timeline.steps
  for at, step in steps.filter(step => step.event.source.line != copy_source.line) {
    trigger = steps[step.root].event
    expect trigger.kind is :press or trigger.source.line == plain[plain[at].root].event.source.line
  }
}
