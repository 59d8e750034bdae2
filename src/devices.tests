// The list of devices. Whether a device is waiting is tested in waits.tests.
import ./samples { hallway }
import ./screens { Bench, escape }

test "devices are listed by name, and sensors and switches aren't among them" {
  home = samples.home_of("0 state lamp on\n0 command fan on\n0 sensor lux 3\n0 press wall on")
  expect home.devices().map(device => device.name) == ["fan", "lamp"]
}

test "a device shows its state, who set it, and what it hasn't obeyed yet" {
  var bench = Bench.new("{hallway}\n20 rule eco id=e\n21 command lamp off cause=e")
  screen = bench.screen()
  expect screen.contains("lamp on 00:00:03.000 ? light off")
  expect bench.selection() == "Waiting lamp: hasn't obeyed yet 1× 00:00:21.000"
  expect bench.screen("\r").contains("2 00:00:21.000 lamp is told off ← step 1")
  _ = bench.screen(escape)
  expect bench.screen("\t\r").contains("What led to: lamp reports on")

  bench.add("22 press lamp off id=p\n23 state lamp off cause=p")
  expect bench.screen(escape).contains("lamp off 00:00:23.000 a person")
  expect not bench.screen().contains("Waiting")
}

test "a device stays selected when another is listed above it, and Enter opens what it was told" {
  var bench = Bench.new("0 rule a id=r by=timer\n1 command lamp on cause=r")
  expect bench.selection("\t") == "lamp unknown on"
  bench.add("5 state fan off")
  expect bench.screen().contains("│fan off 00:00:05.000 │\n│lamp unknown on │")
  expect bench.selection() == "lamp unknown on"
  page = bench.screen("\r")
  expect page.contains("What led to: lamp is told on")
  expect page.contains("1 00:00:00.000 rule a fires no earlier timer")
  expect page.contains("2 00:00:01.000 lamp is told on ← step 1") and not page.contains("3 00:")
}

test "an offline lamp shows both values, and is waiting until it's back" {
  told = each("on", "toggle")
  script = "0 state lamp on\n10 state lamp unavailable\n20 command lamp {told}"
  var bench = Bench.new(script, devices: samples.devices)
  away = bench.screen()
  expect away.contains("lamp on (unavailable) 00:00:00.000") and away.contains("Waiting lamp")

  bench.add("30 state lamp on")
  back = bench.screen()
  expect back.contains("lamp on 00:00:00.000")
  expect back.contains(if told == "on" { "Findings (0)" } else { "Waiting lamp" })
}

test "both values fit whole at 80 columns, beside the latest change's time and author" {
  var bench =
    Bench.new("0 rule shade id=r\n1 state blinds closed cause=r", devices: samples.devices)
  _ = bench.screen()
  bench.add("9 command blinds open\n9 state blinds opening\n9 state lamp unavailable")
  screen = bench.screen()
  expect screen.contains("blinds closed (opening) 00:00:01.000 shade open")
  expect screen.contains("lamp unknown (unavailable) │") and screen.contains("Hasn't obeyed")

  state = each("heat_cool", "21.000000000000000000001", "暖房と冷房の自動")
  bench.add("20 state heat {state}\n21 state heat unavailable")
  expect bench.screen().contains("heat {state} (unavailable) 00:00:20.000")
}

test "Enter opens the report of a device that has only been offline" {
  var bench = Bench.new("0 state lamp unavailable", devices: samples.devices)
  expect bench.screen("\t\r").contains("What led to: lamp reports unavailable (offline)")
}
