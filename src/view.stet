// What the screen shows, and what each key does.
import extra/term_ui as ui
import extra/tui { Style }
import ./app { App, Page }
import ./forms
import ./meeting { Who }
import ./outline
import ./plan { Plan }
import ./sheets { Sheet }
import ./styles
import ./wording

// What the user has asked for, if it reaches outside the screen.
pub type Request = nothing | print

// This runs again after every key, so it changes the state only inside a handler.
pub fn show(edit app: App) -> Request {
  ui.intercept_keys(_ => {
    app.notice.clear()
    false
  })

  ui.column(padding: (1, 0), () => {
    heading(edit app)
    ui.separator()
    match app.page {
      :outline => outline_page(edit app)
      :agenda => sheet_page(:agenda, app.plan.value)
      :turns => sheet_page(:turns, app.plan.value)
    }

    ui.separator()
    verdict(app.plan.value)
    if not app.notice.is_empty() { ui.text(app.notice, style: Style { bold: true }) }
    if app.save_warning is some(warning) { ui.text(warning, style: styles.alarm) }
    if app.page is :outline { styles.hints(outline_hints) }
    styles.hints(page_hints)
  })

  if app.page is :outline { outline_keys(edit app) }
  if ui.is_pressed(:char('q')) { ui.quit() }
  forms.show(edit app)
  if ui.is_pressed(:char('p')) { :print } else { :nothing }
}

fn outline_page(edit app: App) {
  for who in Who.all {
    ui.label("{Int(who) + 1} {wording.workload(app.plan.value, who)}", style: styles.style_of(who))
  }

  ui.separator()
  if app.plan.slots.is_empty() {
    ui.text(first_steps)
    ui.spacer()
  } else {
    app.selected = outline.show(app.plan.value, app.selected, edit app.scrolled_to)
  }
}

fn sheet_page(sheet: Sheet, plan: Plan) {
  text = sheets.text(sheet, plan)
  lines = text.lines()
  ui.scroll_list(sheet.name, lines.size, index => ui.text(lines[index]))
}

const first_steps = """
  The outline is empty.

  Press m to name the meeting and say when it starts.
  Press i to name the interpreters and enter their limits.
  Press a to add a talk, a discussion, a demonstration or silent reading.
  """

const outline_hints = [
  ("a", "add"),
  ("e", "edit"),
  ("s", "mark a pause"),
  ("j", "join parts"),
  ("[ ]", "move"),
  ("+ -", "minutes"),
  ("b", "unbroken"),
  ("1 2", "prepared"),
  ("d", "delete"),
  ("u", "undo"),
  ("i", "interpreters"),
  ("m", "meeting"),
]

const page_hints = [
  ("↑ ↓", "up and down"),
  ("← →", "page"),
  ("p", "print both sheets"),
  ("q", "quit"),
]

fn outline_keys(edit app: App) {
  if ui.is_pressed(:char('a')) { app.begin_new_segment() }
  if ui.is_pressed(:char('e')) or ui.is_pressed(:enter) { app.begin_editing_segment() }
  if ui.is_pressed(:char('s')) { app.begin_pause() }
  if ui.is_pressed(:char('j')) { app.join() }
  if ui.is_pressed(:char('[')) { app.move(-1) }
  if ui.is_pressed(:char(']')) { app.move(1) }
  if ui.is_pressed(:char('+')) or ui.is_pressed(:char('=')) { app.lengthen(1) }
  if ui.is_pressed(:char('-')) { app.lengthen(-1) }
  if ui.is_pressed(:char('b')) { app.toggle_unbroken() }
  if ui.is_pressed(:char('1')) { app.toggle_prepared(:first) }
  if ui.is_pressed(:char('2')) { app.toggle_prepared(:second) }
  if ui.is_pressed(:char('d')) { app.delete() }
  if ui.is_pressed(:char('i')) { app.begin_editing_team() }
  if ui.is_pressed(:char('m')) { app.begin_editing_meeting() }
  if ui.is_pressed(:char('u')) { app.undo() }
}

fn heading(edit app: App) {
  ui.row(gap: 2, () => {
    ui.label(app.plan.meeting.title, style: Style { bold: true }, width: :fill)
    ui.label(wording.span(app.plan.value))

    var position: Size = Int(app.page)
    ui.tabs("page", Page.all.map(page => page.title), edit position, takes_focus: false)
    app.page = Page.all[position]
  })
}

fn verdict(plan: Plan) {
  if plan.failure() is some(failure) {
    ui.text("✗ {wording.failure(plan, failure)}", style: styles.alarm)
  } else {
    ui.text("✓ {wording.success(plan)}", style: Style { color: :green })
    if wording.short_turns(plan) is some(words) { ui.text("! {words}", style: styles.alarm) }
  }
}
