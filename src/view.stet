// What the screen shows, and what each key does.
import extra/term_ui as ui
import extra/tui { Run, Style }
import ./app { App }
import ./meeting { Who }
import ./outline
import ./plan { Plan }
import ./wording

// This runs again after every key, so it changes the state only inside a handler.
pub fn show(edit app: App) {
  ui.intercept_keys(_ => {
    app.notice.clear()
    false
  })

  ui.column(padding: (1, 0), () => {
    heading(app.plan.value)
    ui.separator()
    app.selected = outline.show(app.plan.value, app.selected)
    ui.separator()
    verdict(app.plan.value)
    if not app.notice.is_empty() { ui.text(app.notice, style: Style { bold: true }) }
    if app.save_warning is some(warning) { ui.text(warning, style: outline.alarm) }
    hints(outline_hints)
  })

  outline_keys(edit app)
  if ui.is_pressed(:char('q')) { ui.quit() }
}

const outline_hints = [
  ("[ ]", "move"),
  ("+ -", "minutes"),
  ("b", "unbroken"),
  ("1 2", "prepared"),
  ("d", "delete"),
  ("u", "undo"),
  ("q", "quit"),
]

fn outline_keys(edit app: App) {
  if ui.is_pressed(:char('[')) { app.move(-1) }
  if ui.is_pressed(:char(']')) { app.move(1) }
  if ui.is_pressed(:char('+')) or ui.is_pressed(:char('=')) { app.lengthen(1) }
  if ui.is_pressed(:char('-')) { app.lengthen(-1) }
  if ui.is_pressed(:char('b')) { app.toggle_unbroken() }
  if ui.is_pressed(:char('1')) { app.toggle_prepared(:first) }
  if ui.is_pressed(:char('2')) { app.toggle_prepared(:second) }
  if ui.is_pressed(:char('d')) { app.delete() }
  if ui.is_pressed(:char('u')) { app.undo() }
}

// Lists keys and what they do. Unlike `ui.key_help`, it wraps, so that every key can be seen.
fn hints(keys: [(Str, Str)]) {
  var runs = List<Run>()
  for (key, action) in keys {
    runs.push(Run { text: "{key} ".replace(" ", no_break_space), style: Style { bold: true } })
    runs.push(Run { text: "{action.replace(" ", no_break_space)}  ", style: outline.muted })
  }

  ui.styled_text(runs)
}

const no_break_space = "\u{a0}"

fn heading(plan: Plan) {
  ui.row(gap: 2, () => {
    ui.label(plan.meeting.title, style: Style { bold: true }, width: :fill)
    ui.label(wording.span(plan))
  })

  for who in Who.all {
    ui.label("{Int(who) + 1} {wording.workload(plan, who)}", style: outline.style_of(who))
  }
}

fn verdict(plan: Plan) {
  if plan.failure() is some(failure) {
    ui.text("✗ {wording.failure(plan, failure)}", style: outline.alarm)
  } else {
    ui.label("✓ {wording.success(plan)}", style: Style { color: :green })
  }
}
