// What the screen shows, and what each key does.
import extra/term_ui as ui
import ./app { App }

// This runs again after every key, so it changes the state only inside a handler.
pub fn show(edit app: App) {
  ui.label(app.meeting.title)
  app.selected = ui.list("outline", app.meeting.segments.size, app.selected, index => {
    segment = app.meeting.segments[index]
    ui.label("{segment.title} ({segment.kind.name}, {segment.minutes} min)")
  })

  if ui.is_pressed(:char('q'), help: "quit") { ui.quit() }
  ui.key_help()
}
