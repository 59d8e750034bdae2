import ./samples

fn timeline_of(script: Str, devices: Str = "") -> Timeline {
  var timeline = Timeline.new(samples.profiles_of(devices))
  for event in take samples.events(script) { timeline.push(event) }
  timeline
}

// Each step's cause, with ? if it's uncertain, or - if it has none. A repeat begins with =, and a
// marked report with its mark.
fn causes(script: Str, devices: Str = "") -> Text {
  words = timeline_of(script, devices).steps.map(step => {
    prefix = if step.is_repeat { "=" } else { step.mark?.name else "" }
    link = step.link else return "{prefix}-"
    "{prefix}{link.cause}{if link.is_certain { "" } else { "?" }}"
  })

  words.join(" ")
}

test "causes that the log gives by id are certain, however long ago they were" {
  script = """
    0 sensor motion seen id=a
    1 sensor door open
    900 rule light id=b cause=a
    901 command lamp on id=c cause=b
    999 state lamp on cause=c
    """
  expect causes(script) == "- - 0 2 3"
  expect timeline_of(script).chain(4) == [0, 2, 3, 4]
}

test "causes that are guessed from the timing are uncertain" {
  expect causes("0 sensor motion seen\n2 rule light\n4 command lamp on\n64 state lamp on")
    == "- 0? 1? 2?"
  expect causes("0 sensor motion seen\n2.001 rule light\n4.002 command lamp on\n65 state lamp on")
    == "- - - -"
}

test "a cause that's given by name is the latest of that name, and is uncertain" {
  expect causes("0 sensor lux dark\n1 sensor lux dim\n2 sensor door open\n99 rule dusk by=lux")
    == "- - - 1?"
}

test "a cause that comes later, or is the event itself, is no cause, and nothing is guessed" {
  expect causes("0 rule other\n0 command lamp on cause=r\n1 rule light id=r") == "- - -"
  expect causes("0 sensor motion seen\n0 rule light id=r cause=r") == "- -"
  expect causes("0 sensor motion seen\n0 rule light by=timer") == "- -"
}

test "an id that's used again means its latest use" {
  expect causes("0 rule a id=1\n1 rule b id=1\n2 command lamp on cause=1") == "- - 1"
}

test "a report is only matched to a request for that state of that device, and only once" {
  expect causes("0 command lamp on\n1 state fan on\n2 state lamp dim\n3 state lamp on")
    == "- - - 0?"
  expect causes("0 command lamp on\n1 state lamp on\n2 state lamp off\n3 state lamp on")
    == "- 0? - -"
}

test "a press has no cause, and is preferred to a command for the same state" {
  expect causes("0 rule a id=r\n1 press lamp on cause=r") == "- -"
  expect causes("0 press lamp on\n3 command lamp on\n4 state lamp on") == "- - 0?"
}

test "a press that toggles accounts for the next change, even if a rule asked for it too" {
  expect causes("0 command lamp on\n1 press lamp toggle\n2 state lamp on\n4 state lamp off")
    == "- - 1? -"
}

test "only the later of two toggles is linked, and only to a change" {
  expect causes("0 command lamp toggle\n1 command lamp toggle\n2 state lamp on\n3 state lamp off")
    == "- - 1? -"
  expect causes("0 state lamp on\n1 command lamp toggle\n2 state lamp on\n3 state lamp off")
    == "- - =- 1?"
}

test "a press comes before a toggle command, if it's unanswered or was just made" {
  expect causes("0 press lamp {each("on", "toggle")}\n3 command lamp toggle\n4 state lamp on")
    == "- - 0?"
  expect causes("0 command lamp toggle\n1 press lamp up\n3 state lamp on") == "- - 1?"
  expect causes("0 command lamp toggle\n1 press lamp up\n3.001 state lamp on") == "- - 0?"
}

test "a report or a reading with no other cause is put down to its own switch's latest press" {
  kind = each("state", "sensor")
  expect causes("0 press wall up\n1 press wall up\n2 {kind} wall on\n3 {kind} wall on")
    == "- - 1? =1?"
  expect causes("0 press wall up\n2.001 {kind} wall on") == "- -"
  expect causes("0 press door up\n1 {kind} wall on") == "- -"
  expect causes("0 press wall up\n1 {kind} wall on by=timer\n1 {kind} wall off cause=x") == "- - -"
}

test "a repeat that tells of a press is still only a cause by its id" {
  start = "0 state wall on\n5 press wall on\n7 state wall on id=w\n"
  expect causes("{start}8 rule a\n8 rule b by=wall\n8 rule c cause=w") == "- - =1? - 1? 2"
}

test "a repeat is never guessed to be a cause or an effect" {
  expect causes("0 state lamp on\n8 command lamp on\n9 state lamp ON\n9 rule a\n9 rule b by=lamp")
    == "- - =- - 0?"
  expect causes("0 sensor lux dark\n1 sensor lux dark\n1 rule dusk") == "- =- 0?"
}

test "a repeat keeps the links that the log states" {
  expect causes("0 state lamp on\n1 rule a id=r\n2 state lamp on id=s cause=r\n3 rule b cause=s")
    == "- 0? =1 2"
}

test "a repeat that has the same id as its original takes that id over, and leads back to it" {
  expect causes("0 command lamp on\n1 state lamp on id=s\n2 state lamp on id=s\n3 rule a cause=s")
    == "- 0? =1? 2"

  other = each("state lamp off", "state fan on", "sensor lamp on")
  expect causes("0 {other} id=s\n1 state lamp on\n2 state lamp on id=s") == "- - =-"
}

fn marks(script: Str) -> Text { causes(script, samples.devices) }

test "a report is a repeat, offline, passing, back or a change, whichever fits first" {
  values = "opening opening open unavailable unavailable closing open open unavailable closed"
  script = values.words().map(value => "0 state blinds {value}").join("\n")
  expect marks(script) == "passing- =- - offline- =- passing- back- =- offline- -"
  expect marks(script.replace("state", "sensor")) == "- =- - - =- - - =- - -"
}

test "a passing report is linked to the latest request, for a minute or until a change" {
  request = "0 {each("command", "press")} blinds closed\n1 {each("command", "press")} blinds up\n"
  expect marks("{request}61 state blinds opening").ends_with(" passing1?")
  expect marks("{request}61.001 state blinds opening").ends_with(" passing-")
  expect marks("{request}5 state blinds half\n6 state blinds opening").ends_with(" passing-")
  expect marks("{request}5 state blinds opening by=timer").ends_with(" passing-")
}

test "only a report that's back in the requested state is linked to it, and none that's offline" {
  (told, link) = each(("on", "1?"), ("off", "-"), ("toggle", "-"))
  script = "0 state lamp on\n1 command lamp {told}\n2 state lamp unavailable\n3 state lamp on"
  expect marks(script) == "- - offline- back{link}"
}

test "any marked report is put down to a press of that name in the last 2 s" {
  start = "0 state blinds open\n5 press blinds up\n6 command blinds open by=timer\n"
  reports = "7 state blinds unavailable\n7 state blinds opening\n7 state blinds open"
  expect marks(start + reports) == "- - - offline1? passing1? back1?"
  expect marks(start + reports.replace("7", "7.001")) == "- - - offline- passing2? back2?"
}

test "a marked report is a cause by timing, name or id" {
  expect marks("0 state lamp unavailable id=u\n1 rule a\n9 rule b by=lamp\n9 rule c cause=u")
    == "offline- 0? 0? 0"
}

test "a marked report leaves a request for the change that answers it" {
  (told, links) = each(("on", "back2? - 2?"), ("toggle", "back- 2? -"))
  start = "0 state lamp on\n1 state lamp unavailable\n2 {each("command", "press")} lamp {told}\n"
  expect marks("{start}5 state lamp on\n6 state lamp off\n7 state lamp on")
    == "- offline- - {links}"
}

test "a ramp's number is passing just between the request and its state or its previous report" {
  start = "0 state dimmer 10\n1 {each("command", "press")} dimmer 100\n"
  expect marks("{start}5 state dimmer 70\n6 state dimmer 40") == "- - passing1? passing1?"
  expect marks("{start}5 state dimmer unavailable\n6 state dimmer 40") == "- - offline- passing1?"
  expect marks("{start}5 state dimmer {each("9", "101", "half")}") == "- - -"
  expect marks("{start}5 state dimmer 100\n6 state dimmer 70") == "- - 1? -"

  turned = "{start}5 state dimmer 70\n6 command dimmer 0\n7 state dimmer 40\n8 state dimmer 10"
  expect marks(turned) == "- - passing1? - passing3? passing3?"
}

test "a ramp needs a number to start from and one to go to" {
  expect marks("1 command dimmer 100\n2 state dimmer 55") == "- -"
  expect marks("0 state dimmer off\n1 command dimmer 100\n2 state dimmer 55") == "- - -"
  expect marks("0 state dimmer 10\n1 command dimmer toggle\n2 state dimmer 55") == "- - 1?"
}
