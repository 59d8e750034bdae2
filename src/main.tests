// These tests run the real main on a simulated machine, where waiting takes no time.
import extra/tui
import server/scenarios { HostProcess, becomes_true, run_command, start_command, write_file }
import ./samples

fn screen(panel: HostProcess) -> Text {
  var pane = tui.Pane.new(80, 24, 0)
  _ = pane.push(panel.terminal_output().bytes)
  pane.frame(0).text()
}

fn shows(panel: HostProcess, text: Str) -> Bool {
  becomes_true(2s, () => screen(panel).contains(text))
}

test "the events of every log are shown, and q quits" with scenarios {
  scenarios.run(main, autostart: false, () => {
    write_file("hub.log", "2027-01-07T19:00:00Z command lamp on\nnonsense\n")
    write_file("lamp.log", "2027-01-07T19:00:01Z state lamp on\n")
    panel = start_command("lamp.log hub.log", has_terminal: true)
    expect shows(panel, "lamp is told on") and shows(panel, "lamp reports on")
    expect shows(panel, "1 line skipped")
    panel.type_text("l")
    expect shows(panel, "hub.log:2: it doesn't begin with a time")
    panel.type_text("q")
    expect panel.wait_for_exit(1s) == 0
  })
}

test "lines are shown as they're added" with scenarios {
  scenarios.run(main, autostart: false, () => {
    first = "2027-01-07T19:00:00Z command lamp on\n"
    write_file("hub.log", first)
    panel = start_command("hub.log", has_terminal: true)
    expect shows(panel, "1 event")
    write_file("hub.log", "{first}2027-01-07T19:00:01Z state lamp on\n")
    expect shows(panel, "lamp reports on") and shows(panel, "2 events")
  })
}

test "a log whose bad line is taken out isn't counted twice" with scenarios {
  scenarios.run(main, autostart: false, () => {
    lines = samples.log_text("1 rule a by=lamp\n1 state lamp on by=a\n2 sensor door open")
    write_file("hub.log", "nonsense\n{lines}")
    panel = start_command("hub.log", has_terminal: true)
    expect shows(panel, "3 events")
    write_file("hub.log", lines + samples.log_text("3 sensor door shut"))
    expect shows(panel, "door senses shut")
    expect shows(panel, "Findings (0)") and shows(panel, "4 events")
  })
}

test "a dismissal outlasts a power cut" with scenarios {
  scenarios.run(main, autostart: false, () => {
    write_file("hub.log", "2027-01-07T19:00:00Z command lamp on\n")
    first = start_command("hub.log", has_terminal: true)
    expect shows(first, "Findings (1)")
    first.type_text("d")
    expect shows(first, "You dismissed")
    scenarios.power_loss()
    expect shows(start_command("hub.log", has_terminal: true), "Findings (0, and 1 dismissed)")
    expect shows(start_command("hub.log --notes mine", has_terminal: true), "Findings (1)")
  })
}

test "two panels that share their notes keep each other's dismissals" with scenarios {
  scenarios.run(main, autostart: false, () => {
    write_file("hub.log", samples.log_text("0 command fan on\n0 command lamp on"))
    panels = [
      start_command("hub.log", has_terminal: true),
      start_command("hub.log", has_terminal: true),
    ]
    for panel in panels { expect shows(panel, "Findings (2)") }
    panels[0].type_text("d")
    panels[1].type_text("\x1b[Bd")
    expect shows(panels[0], "You dismissed fan") and shows(panels[1], "You dismissed lamp")
    expect shows(start_command("hub.log", has_terminal: true), "Findings (0, and 2 dismissed)")
  })
}

test "--within sets how slow a fight may be" with scenarios {
  scenarios.run(main, autostart: false, () => {
    var script = ""
    for turn in 0..4 {
      script.add(
        "{turn * 600} rule r{turn % 2}\n{turn * 600} state heater {turn % 2} by=r{turn % 2}\n"
      )
    }

    write_file("hub.log", samples.log_text(script))
    expect shows(start_command("hub.log", has_terminal: true), "Findings (0)")
    expect shows(start_command("hub.log --within 10m", has_terminal: true), "heater: r0 ⇄ r1")
    expect run_command("hub.log --within 0s").exit_code == 2
  })
}

test "--devices says how devices report, and an empty file says nothing" with scenarios {
  scenarios.run(main, autostart: false, () => {
    write_file("hub.log", samples.log_text("1 command heat 21\n2 state heat 21.0"))
    write_file("home.txt", samples.devices)
    write_file("empty.txt", "")
    expect shows(start_command("hub.log --devices home.txt", has_terminal: true), "Findings (0)")
    expect shows(start_command("hub.log --devices empty.txt", has_terminal: true), "Findings (1)")
    expect shows(start_command("hub.log", has_terminal: true), "Findings (1)")
  })
}

test "a dismissal and an example from a run without --devices still count with it" with scenarios {
  scenarios.run(main, autostart: false, () => {
    write_file("hub.log", samples.log_text("1 command heat 21.0"))
    write_file("home.txt", samples.devices)
    before = start_command("hub.log", has_terminal: true)
    expect shows(before, "Findings (1)")
    before.type_text("sd")
    expect shows(before, "You dismissed")

    after = start_command("hub.log --devices home.txt", has_terminal: true)
    expect shows(after, "Findings (0, and 1 dismissed)")
    after.type_text("hs")
    expect shows(after, "One at least as short is already in")
  })
}

test "it doesn't start with a bad devices file, and names the line" with scenarios {
  scenarios.run(main, autostart: false, () => {
    write_file("hub.log", "")
    missing = run_command("hub.log --devices home.txt")
    expect missing.exit_code == 1 and missing.stderr.contains("home.txt")

    for file in [
      "# ours\nlamp fades\n",
      "# ours\nlamp\n",
      "# ours\nblinds passing\n",
      "# ours\nheat numeric 1\n",
      "* offline gone\nlamp passing GONE\n",
    ] {
      write_file("home.txt", file)
      refused = run_command("hub.log --devices home.txt")
      expect refused.exit_code == 1 and refused.stderr.starts_with("fightfinder: home.txt:2: ")
    }
  })
}

test "Ctrl-C isn't a success" with scenarios {
  scenarios.run(main, autostart: false, () => {
    write_file("hub.log", "")
    panel = start_command("hub.log", has_terminal: true)
    expect shows(panel, "0 events")
    panel.type_text("\x03")
    expect panel.wait_for_exit(1s) == 130
  })
}

test "it says why it can't start" with scenarios {
  scenarios.run(main, autostart: false, () => {
    write_file("hub.log", "")
    expect run_command("").exit_code == 2

    missing = run_command("hob.log", has_terminal: false)
    expect missing.exit_code == 1 and missing.stderr.contains("no such file")

    twice = run_command("hub.log ./hub.log")
    expect twice.exit_code == 1 and twice.stderr.contains("given twice")

    folder = run_command(".")
    expect folder.exit_code == 1 and folder.stderr.contains("folder")

    write_file("mine/dismissed.json", "[oops")
    damaged = run_command("hub.log --notes mine")
    expect damaged.exit_code == 1 and damaged.stderr.contains("dismissed.json")

    piped = run_command("hub.log", has_terminal: false)
    expect piped.exit_code == 1 and piped.stderr.contains("can't use the terminal")
  })
}
