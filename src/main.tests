// These tests run the real main on a simulated machine, where waiting takes no time.
import io
import extra/tui
import server/scenarios { HostProcess, becomes_true, run_command, start_command, write_file }
import ./duels { Telling }
import ./fights { Fight }
import ./report
import ./samples { ten_o_clock }
import ./screens { squeezed }

fn screen(panel: HostProcess) -> Text {
  var pane = tui.Pane.new(80, 24, 0)
  _ = pane.push(panel.terminal_output().bytes)
  pane.frame(0).text()
}

fn shows(panel: HostProcess, text: Str) -> Bool {
  becomes_true(2s, () => screen(panel).contains(text))
}

// Whether one row has these words, however they're spaced.
fn shows_row(panel: HostProcess, words: Str) -> Bool {
  becomes_true(2s, () => squeezed(screen(panel)).contains(words))
}

fn write_log(path: Str, script: Str) { write_file(path, samples.log_text(script, ten_o_clock)) }

// Renames hub.log to hub.log.1, and begins a new one with this script.
fn rotate_hub_log(script: Str) {
  scenarios.main_host().run_function(() => io.rename("hub.log", "hub.log.1"))
  write_log("hub.log", script)
}

test "the events of every log are shown, and q quits" with scenarios {
  scenarios.run(main, autostart: false, () => {
    write_file("hub.log", "2027-01-07T19:00:00Z command lamp on\nnonsense\n")
    write_file("lamp.log", "2027-01-07T19:00:01Z state lamp on\n")
    panel = start_command("lamp.log hub.log", has_terminal: true)
    expect shows(panel, "lamp is told on") and shows(panel, "lamp reports on")
    expect shows(panel, "1 line skipped")
    panel.type_text("l")
    expect shows(panel, "hub.log:2: it doesn't begin with a time")
    panel.type_text("q")
    expect panel.wait_for_exit(1s) == 0
  })
}

test "lines are shown as they're added" with scenarios {
  scenarios.run(main, autostart: false, () => {
    first = "2027-01-07T19:00:00Z command lamp on\n"
    write_file("hub.log", first)
    panel = start_command("hub.log", has_terminal: true)
    expect shows(panel, "1 event")
    write_file("hub.log", "{first}2027-01-07T19:00:01Z state lamp on\n")
    expect shows(panel, "lamp reports on") and shows(panel, "2 events")
  })
}

test "a log whose bad line is taken out isn't counted twice" with scenarios {
  scenarios.run(main, autostart: false, () => {
    lines = samples.log_text("1 rule a by=lamp\n1 state lamp on by=a\n2 sensor door open")
    write_file("hub.log", "nonsense\n{lines}")
    panel = start_command("hub.log", has_terminal: true)
    expect shows(panel, "3 events")
    write_file("hub.log", lines + samples.log_text("3 sensor door shut"))
    expect shows(panel, "door senses shut")
    expect shows(panel, "Findings (0)") and shows(panel, "4 events")
  })
}

test "a log that's removed is warned of, until another is rotated into its name" with scenarios {
  scenarios.run(main, autostart: false, () => {
    write_log("hub.log.1", "0 sensor door open")
    write_log("hub.log", "10 sensor door shut")
    panel = start_command("hub.log.1 hub.log", has_terminal: true)
    expect shows(panel, "2 events")
    scenarios.remove_file("hub.log.1")
    expect shows(panel, "Can't follow hub.log.1: no such file or folder")
    expect shows(panel, "2 events")

    rotate_hub_log("20 sensor door open")
    scenarios.wait(1s)
    expect shows(panel, "3 events") and not screen(panel).contains("Can't follow")
  })
}

test "a dismissal outlasts a power cut" with scenarios {
  scenarios.run(main, autostart: false, () => {
    write_file("hub.log", "2027-01-07T19:00:00Z command lamp on\n")
    first = start_command("hub.log", has_terminal: true)
    expect shows(first, "Findings (1)")
    first.type_text("d")
    expect shows(first, "You dismissed")
    scenarios.power_loss()
    expect shows(start_command("hub.log", has_terminal: true), "Findings (0, and 1 dismissed)")
    expect shows(start_command("hub.log --notes mine", has_terminal: true), "Findings (1)")
  })
}

test "two panels that share their notes keep each other's dismissals" with scenarios {
  scenarios.run(main, autostart: false, () => {
    write_log("hub.log", "0 command fan on\n0 command lamp on")
    panels = [
      start_command("hub.log", has_terminal: true),
      start_command("hub.log", has_terminal: true),
    ]
    for panel in panels { expect shows(panel, "Findings (2)") }
    panels[0].type_text("d")
    panels[1].type_text("\x1b[Bd")
    expect shows(panels[0], "You dismissed fan") and shows(panels[1], "You dismissed lamp")
    expect shows(start_command("hub.log", has_terminal: true), "Findings (0, and 2 dismissed)")
  })
}

test "a panel picks up another's dismissals when it dismisses or restores one" with scenarios {
  scenarios.run(main, autostart: false, () => {
    write_log("hub.log", "0 command fan on\n0 command lamp on")
    first = start_command("hub.log", has_terminal: true)
    second = start_command("hub.log", has_terminal: true)
    expect shows(first, "Findings (2)") and shows(second, "Findings (2)")
    first.type_text("d")
    expect shows(first, "You dismissed fan")
    scenarios.wait(1s)
    expect shows(second, "Findings (2)")

    second.type_text("\x1b[Bd")
    expect shows(second, "Findings (0, and 2 dismissed)")
    first.type_text("hrh")
    expect shows(first, "Findings (1, and 1 dismissed)") and shows(first, "fan: hasn't obeyed yet")
  })
}

test "--within sets how slow a fight may be" with scenarios {
  scenarios.run(main, autostart: false, () => {
    turns = duels.each_turn("r0:0 r1:1 r0:0 r1:1", gap: 600.0).map(turn => {
      "{turn.at} rule {turn.who}\n{turn.at} state heater {turn.value} by={turn.who}"
    })

    write_log("hub.log", turns.join("\n"))
    expect shows(start_command("hub.log", has_terminal: true), "Findings (0)")
    expect shows(start_command("hub.log --within 10m", has_terminal: true), "heater: r0 ⇄ r1")
    expect run_command("hub.log --within 0s").exit_code == 2
  })
}

test "--devices says how devices report, and an empty file says nothing" with scenarios {
  scenarios.run(main, autostart: false, () => {
    write_log("hub.log", "1 command heat 21\n2 state heat 21.0")
    write_file("home.txt", samples.devices)
    write_file("empty.txt", "")
    expect shows(start_command("hub.log --devices home.txt", has_terminal: true), "Findings (0)")
    expect shows(start_command("hub.log --devices empty.txt", has_terminal: true), "Findings (1)")
    expect shows(start_command("hub.log", has_terminal: true), "Findings (1)")
  })
}

test "a dismissal and an example from a run without --devices still count with it" with scenarios {
  scenarios.run(main, autostart: false, () => {
    write_log("hub.log", "1 command heat 21.0")
    write_file("home.txt", samples.devices)
    before = start_command("hub.log", has_terminal: true)
    expect shows(before, "Findings (1)")
    before.type_text("sd")
    expect shows(before, "You dismissed")

    after = start_command("hub.log --devices home.txt", has_terminal: true)
    expect shows(after, "Findings (0, and 1 dismissed)")
    after.type_text("hs")
    expect shows(after, "One at least as short is already in")
  })
}

test "it doesn't start with a bad devices file, and names the line" with scenarios {
  scenarios.run(main, autostart: false, () => {
    write_file("hub.log", "")
    missing = run_command("hub.log --devices home.txt")
    expect missing.exit_code == 1 and missing.stderr.contains("home.txt")

    for file in [
      "# ours\nlamp fades\n",
      "# ours\nlamp\n",
      "# ours\nblinds passing\n",
      "# ours\nheat numeric 1\n",
      "* offline gone\nlamp passing GONE\n",
    ] {
      write_file("home.txt", file)
      refused = run_command("hub.log --devices home.txt")
      expect refused.exit_code == 1 and refused.stderr.starts_with("fightfinder: home.txt:2: ")
    }
  })
}

// Writes a fight whose turns begin at 10, 20 and so on. Its reports are in dev.log, `lag` seconds
// after each turn begins, and the rest is in hub.log.
fn write_fight(lag: F64, words: Str = duels.four_turns, reports_dropped: Size = 0) {
  script = duels.turns(words, start: 10.0, telling: Telling { command_lag: 0.1, report_lag: lag })
  reports = script.lines().filter(line => line.contains(" state "))
  write_log("dev.log", reports[reports_dropped..].join("\n"))
  write_log("hub.log", script.lines().filter(line => not reports.has(line)).join("\n"))
}

test "--shift finds a fight that a slow clock hid, and the lists show shifted times"
    with scenarios {
  (arguments, latest) = each(
    ("hub.log dev.log --shift dev.log=+2s", "10:00:40.400"),
    ("hub.log dev.log --shift hub.log=-2s", "10:00:38.400"),
    ("hub.log dev.log --shift dev.log=+1700ms", "10:00:40.100"),
    ("dev.log hub.log --shift dev.log=+1700ms", "10:00:40.100"),
  )
  scenarios.run(main, autostart: false, () => {
    write_fight(lag: -1.6)
    panel = start_command(arguments, has_terminal: true)
    expect shows(panel, "Findings (1)") and shows_row(panel, "Fight lamp: a ⇄ b 1× {latest}")
    expect shows_row(panel, "lamp off {latest} b ")
    expect shows_row(panel, "{latest} lamp reports off ← lamp is told off")
  })
}

test "without enough of a shift, a report still comes before its command" with scenarios {
  (option, first) = each(
    ("", "10:00:08.400"),
    (" --shift dev.log=+0s", "10:00:08.400"),
    (" --shift dev.log=+1699ms", "10:00:10.099"),
  )
  scenarios.run(main, autostart: false, () => {
    write_fight(lag: -1.6)
    panel = start_command("hub.log dev.log{option}", has_terminal: true)
    expect shows(panel, "Findings (0)")
    panel.type_text("\t\t\x1b[H")
    expect shows_row(panel, "{first} lamp reports on no earlier c1")
  })
}

test "a log is still shifted after it's rotated" with scenarios {
  scenarios.run(main, autostart: false, () => {
    write_fight(lag: -1.6)
    panel = start_command("hub.log dev.log --shift dev.log=+2s", has_terminal: true)
    expect shows(panel, "1× 10:00:40.400")
    write_fight(lag: -1.6, words: "{duels.four_turns} a:on", reports_dropped: 4)
    expect shows_row(panel, "Fight lamp: a ⇄ b 2× 10:00:50.400") and shows(panel, "15 events")
  })
}

test "a rotated file's new event is its first log's, but a bad line goes by its new name"
    with scenarios {
  scenarios.run(main, autostart: false, () => {
    write_log("hub.log.1", "")
    write_log("hub.log", "10 command lamp on id=c")
    panel = start_command("hub.log.1 hub.log --shift hub.log=+2s", has_terminal: true)
    expect shows(panel, "1 event")
    rotate_hub_log("30 sensor door open")
    scenarios.wait(1s)
    gained = "junk\n" + samples.log_text("11 state lamp on cause=c", ten_o_clock)
    scenarios.main_host().run_function(() => io.append_lines("hub.log.1", gained))
    expect shows(panel, "3 events") and shows(panel, "1 line skipped")
    expect shows(panel, "Findings (0)") and shows_row(panel, "lamp on 10:00:13.000")

    panel.type_text("\t\r")
    expect shows_row(panel, "2 10:00:11.000 +2s lamp reports on ← step 1")
    expect shows(panel, "at hub.log:3")
    panel.type_text("\x1b")
    expect shows(panel, "Findings (0)")
    panel.type_text("l")
    expect shows(panel, "hub.log.1:2: it doesn't begin with a time")
  })
}

test "the 2 s after a press go by its shifted time" with scenarios {
  (pressed, author) = each(("3608", "? a person"), ("3607.999", "? follow"))
  scenarios.run(main, autostart: false, () => {
    hub = "10 rule follow\n10.1 command lamp on\n10.4 state lamp on"
    write_log("hub.log", hub)
    write_log("dev.log", "{pressed} press wall up")
    panel = start_command("hub.log dev.log --shift dev.log=-1h", has_terminal: true)
    expect shows_row(panel, "lamp on 10:00:10.400 {author}")
  })
}

test "an example's steps have their logged times, and its length is shifted" with scenarios {
  scenarios.run(main, autostart: false, () => {
    write_fight(lag: 5.4)
    panel = start_command("hub.log dev.log --shift dev.log=-5s", has_terminal: true)
    expect shows(panel, "1× 10:00:40.400")
    panel.type_text("\rs")
    expect shows_row(panel, "12 10:00:45.400 -5s lamp reports off ← step 11")
    expect shows(panel, "Saved")

    file = report.file_name(:fight(Fight { device: "lamp", rules: ("a", "b") }))
    saved = scenarios.read_file("fight-notes/{file}") else panic("it wasn't saved")
    expect saved.contains("Length: 12 events in 30.400000 seconds")
    expect saved.lines().any(row => {
      row.starts_with("12  2027-01-06T10:00:45.400Z") and row.ends_with("dev.log:4")
    })
  })
}

test "a dismissal and an example from a run without --shift still count with it" with scenarios {
  (shift, outcome) = each(("+1s", "One at least as short is already in"), ("-5s", ".old1.txt"))
  scenarios.run(main, autostart: false, () => {
    write_fight(lag: 5.4)
    before = start_command("hub.log dev.log", has_terminal: true)
    expect shows(before, "Findings (1)")
    before.type_text("sd")
    expect shows(before, "You dismissed")

    after = start_command("hub.log dev.log --shift dev.log={shift}", has_terminal: true)
    expect shows(after, "Findings (0, and 1 dismissed)")
    after.type_text("hs")
    expect shows(after, outcome)
  })
}

test "it doesn't start with a bad shift, and names the option" with scenarios {
  scenarios.run(main, autostart: false, () => {
    write_fight(lag: -1.6)
    for shift in [
      "nope.log=+2s",
      "dev.log",
      "dev.log=2s",
      "dev.log=+soon",
      "dev.log=-25h",
      "dev.log=+2s --shift dev.log=+2s",
      "dev.log=2s missing.log --devices missing.txt",
      "",
    ] {
      refused = run_command("hub.log dev.log --shift {shift}")
      expect refused.exit_code == 2 and refused.stderr.contains("--shift")
    }
  })
}

test "it starts with shifts of a whole day, or of a log with = in its name" with scenarios {
  rest = each("--shift hub.log=-24h --shift dev.log=+24h", "a=b.log --shift a=b.log=+1s")
  scenarios.run(main, autostart: false, () => {
    write_fight(lag: -1.6)
    write_file("a=b.log", "")
    expect shows(start_command("hub.log dev.log {rest}", has_terminal: true), "12 events")
  })
}

test "l lists a line that's shifted out of the years 0000 to 9999" with scenarios {
  scenarios.run(main, autostart: false, () => {
    write_file("hub.log", "9999-12-31T23:59:59Z rule a\n")
    panel = start_command("hub.log --shift hub.log=+1s", has_terminal: true)
    expect shows(panel, "0 events") and shows(panel, "1 line skipped")
    panel.type_text("l")
    expect shows(panel, "hub.log:1: --shift takes it out of the years 0000 to 9999")
  })
}

test "Ctrl-C isn't a success" with scenarios {
  scenarios.run(main, autostart: false, () => {
    write_file("hub.log", "")
    panel = start_command("hub.log", has_terminal: true)
    expect shows(panel, "0 events")
    panel.type_text("\x03")
    expect panel.wait_for_exit(1s) == 130
  })
}

test "it says why it can't start" with scenarios {
  scenarios.run(main, autostart: false, () => {
    write_file("hub.log", "")
    expect run_command("").exit_code == 2

    missing = run_command("hob.log", has_terminal: false)
    expect missing.exit_code == 1 and missing.stderr.contains("no such file")

    twice = run_command("hub.log ./hub.log")
    expect twice.exit_code == 1 and twice.stderr.contains("given twice")

    folder = run_command(".")
    expect folder.exit_code == 1 and folder.stderr.contains("folder")

    write_file("mine/dismissed.json", "[oops")
    damaged = run_command("hub.log --notes mine")
    expect damaged.exit_code == 1 and damaged.stderr.contains("dismissed.json")

    piped = run_command("hub.log", has_terminal: false)
    expect piped.exit_code == 1 and piped.stderr.contains("can't use the terminal")
  })
}
