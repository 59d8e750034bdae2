// What the screen shows, and what each key does.
import unicode
import extra/term_ui as ui
import extra/tui { Run, Style }
import ./app { App, Page }
import ./devices { Device }
import ./home { Finding, Pattern }
import ./timeline { Step, Timeline }
import ./wording

const alarm = Style { color: :red, bold: true }
const doubtful = Style { color: :yellow }
const quiet = Style { dim: true }

// This runs again after every key or timer, so it changes the state only inside a handler.
pub fn show(edit app: App) {
  // A notice stays until the next key, which goes on to do its usual work.
  ui.intercept_keys(_ => {
    app.notice = none
    false
  })

  header(app)
  for warning in app.warnings { ui.label(warning, style: alarm) }
  finding_panel(edit app)
  device_panel(edit app)
  event_panel(edit app)
  notice(app)
  if not app.skipped.is_empty() and ui.is_pressed(:char('l'), help: "skipped") {
    app.shows_skipped = true
  }

  if ui.is_pressed(:char('q'), help: "quit") { ui.quit() }
  ui.row(gap: 2, () => {
    ui.styled_text(
      [Run { text: "tab", style: Style { bold: true } }, Run { text: " next panel", style: quiet }],
      wraps: false,
    )
    ui.key_help()
  })

  if app.shows_skipped { skipped_dialog(edit app) }

  // This isn't a `for`, since a key may open or close a page on the way.
  var at = 0
  while at < app.pages.size {
    page_dialog(edit app, at)
    at += 1
  }
}

fn header(app: App) {
  ui.row(gap: 2, () => {
    ui.label("Fight Finder", style: Style { bold: true })
    ui.label(app.home.timeline.steps.size.with_noun("event", "events"))
    if not app.skipped.is_empty() {
      ui.label("{app.skipped.size.with_noun("line", "lines")} skipped", style: alarm)
    }
  })
}

fn notice(app: App) {
  shown = app.notice else return
  ui.text(shown.text, style: if shown.is_failure { alarm } else { Style { color: :green } })
}

fn step_style(step: Step) -> Style {
  if step.event.kind is :press { return Style { color: :cyan } }
  Style { dim: step.is_repeat or step.mark is not none }
}

fn link_style(step: Step) -> Style {
  if step.link is some(link) and link.is_certain { Style {} } else { doubtful }
}

fn finding_columns(findings: [Finding]) -> [ui.TableColumn; 4] {
  [
    ui.TableColumn { title: "Kind", width: :fixed(wording.label_width(findings)) },
    ui.TableColumn { title: "What" },
    ui.TableColumn { title: "Seen", width: :fit, align: :right },
    ui.TableColumn { title: "Latest", width: :fixed(12) },
  ]
}

table finding_style(pattern: Pattern) -> Style {
  :fight(_)        => alarm
  :self_trigger(_) => Style { color: :magenta, bold: true }
  :waiting(_)      => doubtful
}

fn finding_panel(edit app: App) {
  (findings, others) = app.listed_findings()
  title = match (app.shows_dismissed, others) {
    (true, _) => "Dismissed findings ({findings.size})"
    (false, 0) => "Findings ({findings.size})"
    (false, _) => "Findings ({findings.size}, and {others} dismissed)"
  }

  ui.panel(title, () => {
    row = app.row_among(findings)
    columns = finding_columns(findings)
    selected = ui.table_list("findings", columns, findings.size, row, (at, column) => {
      finding = findings[at]
      match column {
        0 => ui.label(wording.label(finding), style: finding_style(finding.pattern))
        1 => ui.label(wording.summary(finding.pattern))
        2 => ui.label("{finding.count}×", align: :right)
        else => ui.label(wording.clock(finding.latest), style: quiet)
      }
    })

    app.select_finding(findings, selected)
    if findings.get(selected) is some(finding) { finding_keys(edit app, finding) }
    if ui.is_pressed(:char('h'), help: if app.shows_dismissed { "active" } else { "hidden" }) {
      app.switch_list()
    }
  })
}

fn finding_keys(edit app: App, finding: Finding) {
  if ui.is_pressed(:enter, help: "open") { app.open_example(finding) }
  if ui.is_pressed(:char('s'), help: "save") { app.save_example(finding.pattern) }
  if app.shows_dismissed {
    if ui.is_pressed(:char('r'), help: "restore") { app.set_dismissed(finding.pattern, false) }
  } else if ui.is_pressed(:char('d'), help: "dismiss") {
    app.set_dismissed(finding.pattern, true)
  }
}

const usual_state_width = 11

// On a screen of 80 columns, any more would leave too little of the devices' names.
const widest_state = 44

// The column grows while a device shows a second value.
fn state_width(devices: [Device], timeline: Timeline) -> Size {
  var width: Size = usual_state_width
  for device in devices {
    if device.interim is not none {
      width = max(width, unicode.display_width(wording.state(device, timeline)))
    }
  }

  min(width, widest_state)
}

fn device_panel(edit app: App) {
  devices = app.home.devices()
  columns = [
    ui.TableColumn { title: "Device" },
    ui.TableColumn { title: "State", width: :at_most(state_width(devices, app.home.timeline)) },
    ui.TableColumn { title: "Since", width: :fixed(12) },
    ui.TableColumn { title: "Changed by" },
    ui.TableColumn { title: "Hasn't obeyed" },
  ]

  ui.panel("Devices ({devices.size})", () => {
    row = app.device_row(devices)
    selected = ui.table_list("devices", columns, devices.size, row, (at, column) => {
      device_cell(devices[at], column, app.home.timeline)
    })

    device = devices.get(selected) else return
    app.selected_device = device.name
    if ui.is_pressed(:enter, help: "open chain") {
      app.open_chain(device.change else device.unobeyed?.command else device.interim else return)
    }
  })
}

fn device_cell(device: Device, column: Size, timeline: Timeline) {
  steps = timeline.steps
  match (column, device.change, device.unobeyed) {
    (0, _, _) => ui.label(device.name)
    (1, some(_), _) => ui.label(wording.state(device, timeline), style: Style { bold: true })
    (1, none, _) => ui.label(wording.state(device, timeline), style: quiet)
    (2, some(change), _) => ui.label(wording.clock(steps[change].event.time), style: quiet)
    (3, some(change), _) => ui.label(wording.author(change, timeline))
    (4, _, some(wait)) => ui.label(wording.unobeyed(wait, timeline), style: doubtful)
    else => ui.label("")
  }
}

const event_columns = [
  ui.TableColumn { title: "Time (UTC)", width: :fixed(12) },
  ui.TableColumn { title: "Event" },
  ui.TableColumn { title: "Cause" },
]

fn event_panel(edit app: App) {
  count = app.home.timeline.steps.size
  title = if app.selected_event is none { "Events" } else { "Events (End follows the newest)" }
  ui.panel(title, () => {
    selected = ui.table_list("events", event_columns, count, app.event_row(), (row, column) => {
      step = app.home.timeline.steps[row]
      match column {
        0 => ui.label(wording.clock(step.event.time), style: quiet)
        1 => ui.label(wording.step_text(step), style: step_style(step))
        else =>
          ui.label(wording.cause_in_timeline(step, app.home.timeline), style: link_style(step))
      }
    })

    app.select_event(selected)
    if count > 0 and ui.is_pressed(:enter, help: "open chain") { app.open_chain(selected) }
  })
}

fn skipped_dialog(edit app: App) {
  ui.dialog("skipped", "Lines that were skipped", width: :fill, height: :fill, () => {
    ui.scroll_list("lines", app.skipped.size, at => {
      line = app.skipped[at]
      ui.text("{wording.source(line.source, app.log_names)}: {line.problem.message}")
    })

    if ui.is_pressed(:escape, help: "back") { app.shows_skipped = false }
    if ui.is_pressed(:char('q'), help: "quit") { ui.quit() }
    ui.key_help()
  })
}

// These go by name and not by number, since only a page that has a shifted step has `shift`.
type PageColumn = number | time | shift | event | cause

table page_heading(column: PageColumn, is_shifted: Bool) -> ui.TableColumn {
  :number | _     => ui.TableColumn { title: "#", width: :fit, align: :right }
  :time   | false => ui.TableColumn { title: "Time", width: :fixed(12) }
  :time   | true  => ui.TableColumn { title: "Logged", width: :fixed(12) }
  :shift  | _     => ui.TableColumn { title: "Shift", width: :fit }
  :event  | false => ui.TableColumn { title: "Event", width: :weighted(5) }
  :event  | true  => ui.TableColumn { title: "Event" }
  :cause  | false => ui.TableColumn { title: "Cause", width: :weighted(2) }
  :cause  | true  => ui.TableColumn { title: "Cause", width: :at_most(16) }
}

// A dialog leaves the panels behind it with their focus and their scroll positions.
fn page_dialog(edit app: App, at: Size) {
  ui.dialog("page {at}", copy app.pages[at].excerpt.title, width: :fill, height: :fill, () => {
    page_steps(edit app.pages[at], app.log_names)
    notice(app)
    if copy app.pages[at].example_of is some(pattern) {
      if ui.is_pressed(:enter, help: "trace this step back") { app.trace_selected_step() }
      if ui.is_pressed(:char('s'), help: "save") { app.save_example(pattern) }
    }

    if ui.is_pressed(:escape, help: "back") { app.pages.truncate(at) }
    if ui.is_pressed(:char('q'), help: "quit") { ui.quit() }
    ui.key_help()
  })
}

fn page_steps(edit page: Page, log_names: [Text]) {
  rows = page.excerpt.rows
  is_shifted = page.excerpt.has_shifted_step
  columns = PageColumn.all.filter(column => is_shifted or column is not :shift)
  headings = columns.map(column => page_heading(column, is_shifted))
  page.selected = ui.table_list("steps", headings, rows.size, page.selected, (at, column) => {
    row = rows[at]
    match columns[column] {
      :number => ui.label("{at + 1}", align: :right)
      :time => ui.label(wording.clock(row.step.event.logged_time()), style: quiet)
      :shift => ui.label(wording.shift(row.step.event.shift), style: quiet)
      :event => ui.label(wording.step_text(row.step), style: step_style(row.step))
      :cause => ui.label(wording.cause_in_excerpt(row), style: link_style(row.step))
    }
  })

  event = rows[page.selected].step.event
  ui.label("Logged for {event.logged_time()} at {wording.source(event.source, log_names)}")
  if is_shifted { ui.label("Counts as  {event.time}") }
  ui.label(wording.legend, style: quiet)
}
