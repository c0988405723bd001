// What each key does, and how the screen and any form over it are put together.
import extra/term_ui as ui
import ./app { App }
import ./forms
import ./layout

// What the user has asked for, if it reaches outside the screen.
pub type Request = nothing | print

// This runs again after every key, so it changes the state only inside a handler.
pub fn show(edit app: App) -> Request {
  ui.intercept_keys(_ => {
    app.notice.clear()
    false
  })

  ui.column(
    padding: (1, 0),
    () => ui.with_size((columns, rows) => layout.show(edit app, columns, rows)),
  )
  if app.page is :outline { outline_keys(edit app) }
  if ui.is_pressed(:char('q')) { ui.quit() }
  forms.show(edit app)
  if ui.is_pressed(:char('p')) { :print } else { :nothing }
}

fn outline_keys(edit app: App) {
  if ui.is_pressed(:char('a')) { app.begin_new_segment() }
  if ui.is_pressed(:char('e')) or ui.is_pressed(:enter) { app.begin_editing_segment() }
  if ui.is_pressed(:char('s')) { app.begin_pause() }
  if ui.is_pressed(:char('j')) { app.join() }
  if ui.is_pressed(:char('[')) { app.move(-1) }
  if ui.is_pressed(:char(']')) { app.move(1) }
  if ui.is_pressed(:char('+')) or ui.is_pressed(:char('=')) { app.lengthen(1) }
  if ui.is_pressed(:char('-')) { app.lengthen(-1) }
  if ui.is_pressed(:char('b')) { app.toggle_unbroken() }
  if ui.is_pressed(:char('1')) { app.toggle_prepared(:first) }
  if ui.is_pressed(:char('2')) { app.toggle_prepared(:second) }
  if ui.is_pressed(:char('d')) { app.delete() }
  if ui.is_pressed(:char('i')) { app.begin_editing_team() }
  if ui.is_pressed(:char('m')) { app.begin_editing_meeting() }
  if ui.is_pressed(:char('u')) { app.undo() }
}
