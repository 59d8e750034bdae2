const logs: List<Text> = ["hub.log", "dev.log", "a=b.log"]

test "each log has its own shift, or none, and LOG is all before the last =" {
  expect parse([], logs) == [0s, 0s, 0s]
  expect parse(["dev.log=+24h", "hub.log=-24h"], logs) == [-24h, 24h, 0s]
  expect parse(["a=b.log=+1s"], logs) == [0s, 0s, 1s]
}

test "TIME is written as for --within, and the sign covers all of it" {
  (text, length) = each(("0", 0s), ("1700ms", 1.7s), ("1h30m", 90m), ("1h 30m", 90m), ("1d", 24h))
  expect parse(["hub.log=+{text}", "dev.log=-{text}"], logs) == [length, -length, 0s]
}

test "a shift needs an = and just one sign" {
  given = each("", "dev.log", "dev.log=", "dev.log=2s", "dev.log=+-2s", "dev.log=-+2s", "a=b.log")
  expect parse([given], logs) fails BadShift { problem: :bad_form, .. }
}

test "a shift needs a time of at most 24 hours" {
  given = "dev.log={each("+", "-")}{each("", "2", "soon", "1500ns", "25h", "24h1us")}"
  expect parse([given], logs) fails BadShift { problem: :bad_time, .. }
}

test "a shift names a log as the command line spells it" {
  log = each("", "nope.log", "./dev.log", "DEV.log", "b.log")
  expect parse(["{log}=+2s"], logs) fails BadShift { problem: :unknown_log, .. }
}

test "a log can't have two shifts, even if they agree or one is 0" {
  first = each("dev.log=+2s", "dev.log=+0s")
  expect parse([first, "hub.log=+1s", "dev.log=+2s"], logs) fails BadShift {
    problem: :repeated,
    ..,
  }
}
