import ./home { Home }
import ./samples

// The state that the lamp has yet to go to after these events, which are a second apart.
fn awaited(events: Str) -> Text? {
  var script = "", home = Home.new(longest_gap: 5m)
  for second, event in events.split(',').list() {
    script.add("{second} {event.trim().replace(" ", " lamp ")}\n")
  }

  home.add(samples.events(script))
  home.timeline.steps[try home.devices()[0].unobeyed].event.value
}

test "a device is waited for until it reports what it was told" {
  expect awaited("command on") == "on"
  expect awaited("state off, command on, state off") == "on"
  expect awaited("state off, command on, state dim") == "on"
  expect awaited("state off, command on, state on") is none
}

test "a device that's already in that state has obeyed" {
  expect awaited("state on, command on") is none
}

test "a device that has obeyed may change again" {
  expect awaited("command on, state on, state off") is none
  expect awaited("state on, command on, state off") is none
}

test "a command replaces the one before it" {
  expect awaited("command on, command off, state on") == "off"
  expect awaited("state on, command off, command on") is none
  expect awaited("state on, command off, command on, state off") == "on"
}

test "a person who asks for something else ends the wait" {
  expect awaited("state off, command on, press off") is none
  expect awaited("state off, command on, press on") == "on"
  expect awaited("state off, press off, command on") == "on"
}

test "devices are listed by name, and sensors and switches aren't among them" {
  var home = Home.new(longest_gap: 5m)
  home.add(samples.events("0 state lamp on\n0 command fan on\n0 sensor lux 3\n0 press wall on"))
  expect home.devices().map(device => device.name) == ["fan", "lamp"]
}
