import ../screens { whole_screen }

test "causes that are guessed from the timing are uncertain" {
  expect causes("0 sensor motion seen\n2 rule light\n4 command lamp on\n64 state lamp on")
    == "- 0? 1? 2?"
  expect causes("0 sensor motion seen\n2.001 rule light\n4.002 command lamp on\n65 state lamp on")
    == "- - - -"
}

test "a report is only matched to a request for that state of that device, and only once" {
  expect causes("0 command lamp on\n1 state fan on\n2 state lamp dim\n3 state lamp on")
    == "- - - 0?"
  expect causes("0 command lamp on\n1 state lamp on\n2 state lamp off\n3 state lamp on")
    == "- 0? - -"
}

test "a press has no cause, and is preferred to a command for the same state" {
  expect causes("0 rule a id=r\n1 press lamp on cause=r") == "- -"
  expect causes("0 press lamp on\n3 command lamp on\n4 state lamp on") == "- - 0?"
}

test "a press that toggles accounts for the next change, even if a rule asked for it too" {
  expect causes("0 command lamp on\n1 press lamp toggle\n2 state lamp on\n4 state lamp off")
    == "- - 1? -"
}

test "only the later of two toggles is linked, and only to a change" {
  expect causes("0 command lamp toggle\n1 command lamp toggle\n2 state lamp on\n3 state lamp off")
    == "- - 1? -"
  expect causes("0 state lamp on\n1 command lamp toggle\n2 state lamp on\n3 state lamp off")
    == "- - =- 1?"
}

test "of a toggle and a command for that very state, the later is the cause" {
  (first, second) = each(("on", "toggle"), ("toggle", "on"))
  screen = whole_screen(
    "0 state lamp off\n1 command lamp {first}\n2 command lamp {second}\n3 state lamp on"
  )
  expect screen.contains("lamp reports on ?← lamp is told {second}")
  expect screen.contains("Findings (0)")
}

test "a press comes before a toggle command, if it's unanswered or was just made" {
  expect causes("0 press lamp {each("on", "toggle")}\n3 command lamp toggle\n4 state lamp on")
    == "- - 0?"
  expect causes("0 command lamp toggle\n1 press lamp up\n3 state lamp on") == "- - 1?"
  expect causes("0 command lamp toggle\n1 press lamp up\n3.001 state lamp on") == "- - 0?"
}

test "a report or a reading with no other cause is put down to its own switch's latest press" {
  kind = each("state", "sensor")
  expect causes("0 press wall up\n1 press wall up\n2 {kind} wall on\n3 {kind} wall on")
    == "- - 1? =1?"
  expect causes("0 press wall up\n2.001 {kind} wall on") == "- -"
  expect causes("0 press door up\n1 {kind} wall on") == "- -"
  expect causes("0 press wall up\n1 {kind} wall on by=timer\n1 {kind} wall off cause=x") == "- - -"
}

test "a repeat that tells of a press is still only a cause by its id" {
  start = "0 state wall on\n5 press wall on\n7 state wall on id=w\n"
  expect causes("{start}8 rule a\n8 rule b by=wall\n8 rule c cause=w") == "- - =1? - 1? 2"
}

test "a repeat is never guessed to be a cause or an effect" {
  expect causes("0 state lamp on\n8 command lamp on\n9 state lamp ON\n9 rule a\n9 rule b by=lamp")
    == "- - =- - 0?"
  expect causes("0 sensor lux dark\n1 sensor lux dark\n1 rule dusk") == "- =- 0?"
}

test "a repeat that has the same id as its original takes that id over, and leads back to it" {
  expect causes("0 command lamp on\n1 state lamp on id=s\n2 state lamp on id=s\n3 rule a cause=s")
    == "- 0? =1? 2"

  other = each("state lamp off", "state fan on", "sensor lamp on")
  expect causes("0 {other} id=s\n1 state lamp on\n2 state lamp on id=s") == "- - =-"
}
