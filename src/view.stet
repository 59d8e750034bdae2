// What the screen shows, and what each key does.
import extra/term_ui as ui
import extra/tui { Style }
import ./app { App }
import ./wording

const alarm = Style { color: :red, bold: true }

// This runs again after every key or timer, so it changes the state only inside a handler.
pub fn show(app: App) {
  header(app)
  ui.panel("Events (UTC)", () => {
    ui.scroll_list("events", app.events.size, follows_end: true, row => {
      event = app.events[row]
      ui.label("{wording.clock(event.time)}  {wording.action(event)}")
    })
  })

  if ui.is_pressed(:char('q'), help: "quit") { ui.quit() }
  ui.key_help()
}

fn header(app: App) {
  ui.row(gap: 2, () => {
    ui.label("Fight Finder", style: Style { bold: true })
    ui.label(app.events.size.with_noun("event", "events"))
    if not app.skipped.is_empty() {
      ui.label("{app.skipped.size.with_noun("line", "lines")} skipped", style: alarm)
    }
  })
}
