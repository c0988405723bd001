// What the screen shows, and what each key does.
import extra/term_ui as ui
import ./app { App }
import ./clock
import ./timeline

// This runs again after every key, so it changes the state only inside a handler.
pub fn show(edit app: App) {
  ui.label(app.meeting.title)
  slots = timeline.slots_of(app.meeting)
  app.selected = ui.list("outline", app.meeting.segments.size, app.selected, index => {
    segment = app.meeting.segments[index]
    slot = slots[index]
    if slot.opens < slot.starts {
      ui.label("{clock.time_of_day(app.meeting.start, slot.opens)}  Looking time")
    }

    starts = clock.time_of_day(app.meeting.start, slot.starts)
    ui.label("{starts}  {segment.title} ({segment.kind.name}, {segment.minutes} min)")
  })

  if ui.is_pressed(:char('q'), help: "quit") { ui.quit() }
  ui.key_help()
}
