const here = Source { log: 0, line: 1, serial: 1 }

fn read(line: Str) -> Event { Event.of(parse(line) else panic("the line is blank"), here) }

test "a line has a time, a kind, a name, a value and its fields in any order" {
  expect read("1970-01-01T01:00:01.5+01:00  command\tLamp ON cause=r1 id=c1\r") == Event {
    time: Moment.from_ms(1500),
    kind: :command,
    name: "Lamp",
    value: "on",
    id: "c1",
    hint: :id("r1"),
    source: here,
  }
}

test "a rule has no value" {
  event = read("2027-01-07T19:00:00Z rule dusk by=lux")
  expect event.name == "dusk" and event.value == "" and event.hint == :name("lux")
}

test "blank lines and comments aren't events" {
  expect parse(each("", " \t\r", "# state lamp on", "  #")) is none
}

test "a line that can't be read says why" {
  expect read("19:00 state lamp on") fails Problem.bad_time
  expect read("2027-01-07T19:00:00Z") fails Problem.bad_kind
  expect read("2027-01-07T19:00:00Z report lamp on") fails Problem.bad_kind
  expect read("2027-01-07T19:00:00Z rule id=r1") fails Problem.no_name
  expect read("2027-01-07T19:00:00Z state lamp id=s1") fails Problem.no_value
  expect read("2027-01-07T19:00:00Z rule dusk on") fails Problem.bad_field
  expect read("2027-01-07T19:00:00Z rule dusk cuase=s1") fails Problem.bad_field
  expect read("2027-01-07T19:00:00Z rule dusk id=") fails Problem.bad_field
  expect read("2027-01-07T19:00:00Z rule dusk cause=s1 by=lux") fails Problem.repeated_field
  expect read("2027-01-07T19:00:00Z state \x1b[2J on") fails Problem.not_text
  expect parse([0xff]) fails Problem.not_text
}

test "no bytes make the reader panic" (start: Bool, rest: List<u8>) {
  _ = parse(concat([if start { "2027-01-07T19:00:00Z state " } else { "" }, rest])) catch _ {}
}
