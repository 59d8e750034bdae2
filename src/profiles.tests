import ./samples
import ./screens { whole_screen }

test "lines add up in any order, and * covers every device" {
  var lines = [
    "blinds passing opening",
    "* offline GONE",
    "blinds passing Closing",
    "* offline lost",
  ]
  if each(false, true) { lines.reverse() }
  profiles = parse(lines.join("\n"))
  offline = Set<Text>.of(["gone", "lost"])
  expect profiles.of("blinds") == Profile { passing: Set.of(["opening", "closing"]), offline }
  expect profiles.of(each("lamp", "Blinds")) == Profile { offline }
}

test "a word is compared as its device's values are" {
  habit = each("numeric", "ramps")
  profiles = parse(each("* offline -01.0\nheat {habit}", "heat {habit}\n* offline -01.0"))
  expect profiles.of("heat").offline.keys() == ["-1"]
  expect profiles.of("heat").ramps == (habit == "ramps")
  expect profiles.of("lamp").offline.keys() == ["-01.0"]
}

test "blank lines, comments and an editor's own bytes are ignored" {
  expect parse(each("", "\n \t\n", " # lamp fades")) == Profiles.new()
  expect parse("\u{feff}heat\tnumeric\r\n\r\n") == parse("heat numeric")
}

test "any other line is refused, by its number" {
  (line, problem) = each(
    ("lamp fades", Problem.bad_habit),
    ("lamp", :bad_habit),
    ("blinds passing", :no_words),
    ("* offline", :no_words),
    ("heat numeric 1", :extra_words),
    ("dimmer ramps # slowly", :extra_words),
    ("lamp offline \x1b[2J", :not_text),
  )
  expect refusal("# ours\n\n{line}\nlamp") == BadLine { line: 3, problem }
}

fn refusal(file: [u8]) -> BadLine? {
  _ = parse(file) catch bad { return bad }
  none
}

test "a word can't be both passing and offline for one device" {
  file = each(
    "* offline gone\nlamp passing GONE",
    "lamp passing gone\n* offline gone",
    "* passing gone\n* offline gone",
    "heat numeric\nheat passing 1.0\nheat offline 01",
    "* passing 1.0\n* offline 01\nheat ramps",
    "heat passing 1.0\nheat offline 01\n* numeric",
  )
  expect refusal("{file}\nfan numeric") == BadLine { line: file.lines().size, problem: :clash }
}

test "words only clash for the same device, and as it compares them" {
  expect refusal("lamp passing gone\nfan offline gone") is none
  expect refusal("lamp passing 1.0\nlamp offline 1\nheat numeric") is none
}

fn heating(told: Str) -> Text {
  "0 state heat 18\n1 command heat {told}\n2 state heat 21.0\n3 state heat 021.00"
}

test "a numeric device obeys in any spelling, and is shown in the shortest" {
  screen = whole_screen(heating(each("21", "021.000")), samples.devices)
  expect screen.contains("Findings (0)") and screen.contains("heat 21 00:00:02.000")
  expect screen.contains("00:00:02.000 heat reports 21 ?← heat is told 21 ")
  expect screen.contains("00:00:03.000 heat reports 21 (no change)")
}

test "another number or a text isn't obeyed, and nor is a spelling unless the device is numeric" {
  (told, devices) =
    each(("21.000000000000000000001", samples.devices), ("21.", samples.devices), ("21", ""))
  expect whole_screen(heating(told), devices).contains("Waiting heat")
}

test "a press in another spelling overrides nothing, and a sensor's numbers stay as they are" {
  script = "0 command heat 21\n1 press heat 21.0\n5 sensor heat 21.0\n6 sensor heat 21"
  screen = whole_screen(script, each("heat numeric", "* ramps"))
  expect screen.contains("Waiting heat") and screen.contains("a person presses heat 21 ")
  expect screen.contains("heat senses 21.0") and not screen.contains("no change")
}
