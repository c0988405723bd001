// What the screen shows, and what each key does.
import extra/term_ui as ui
import extra/tui { Run, Style }
import ./app { App, Page }
import ./forms
import ./meeting { Who }
import ./outline
import ./plan { Plan }
import ./room { Needs }
import ./sheets { Sheet }
import ./styles
import ./wording

// What the user has asked for, if it reaches outside the screen.
pub type Request = nothing | print

// This runs again after every key, so it changes the state only inside a handler.
pub fn show(edit app: App) -> Request {
  ui.intercept_keys(_ => {
    app.notice.clear()
    false
  })

  ui.column(padding: (1, 0), () => ui.with_size((columns, rows) => draw(edit app, columns, rows)))
  if app.page is :outline { outline_keys(edit app) }
  if ui.is_pressed(:char('q')) { ui.quit() }
  forms.show(edit app)
  if ui.is_pressed(:char('p')) { :print } else { :nothing }
}

fn draw(edit app: App, columns: Size, rows: Size) {
  heading(edit app)
  ui.separator()
  messages = messages_for(app)
  shown = room.share(rows, needs_of(app, messages, columns))
  match app.page {
    :outline => {
      if shown.has_totals { totals(app.plan.value) }
      outline_page(edit app)
    }
    :agenda => sheet_page(:agenda, app.plan.value)
    :turns => sheet_page(:turns, app.plan.value)
  }

  ui.separator()
  for index, message in messages {
    ui.column(
      height: :at_most(shown.message_rows[index]),
      () => ui.text(message.text, style: message.style),
    )
  }

  if app.page is :outline and shown.has_outline_hints { styles.hints(outline_hints) }
  if shown.has_page_hints { styles.hints(page_hints) }
}

// This has to count all that `draw` draws.
fn needs_of(app: App, messages: [Run], columns: Size) -> Needs {
  var needs = Needs {
    fixed: 4,  // the heading, two rules and a row of the page
    messages: messages.map(message => tui.wrap([message], columns).size),
    page_hints: tui.wrap(styles.hint_runs(page_hints), columns).size,
  }

  if app.page is not :outline { return needs }
  needs.outline_hints = tui.wrap(styles.hint_runs(outline_hints), columns).size
  needs.totals = Who.all.size + 1
  if app.plan.slots.is_empty() {
    needs.page = tui.wrap([Run { text: first_steps }], columns).size - 1
  } else {
    needs.fixed += 1  // the outline's column headings
  }

  needs
}

fn totals(plan: Plan) {
  for who in Who.all {
    ui.label("{Int(who) + 1} {wording.workload(plan, who)}", style: styles.style_of(who))
  }

  ui.separator()
}

fn outline_page(edit app: App) {
  if app.plan.slots.is_empty() {
    ui.column(height: :fill, () => ui.text(first_steps))
  } else {
    app.selected = outline.show(app.plan.value, app.selected, edit app.scrolled_to)
  }
}

fn sheet_page(sheet: Sheet, plan: Plan) {
  text = sheets.text(sheet, plan)
  lines = text.lines()
  ui.scroll_list(sheet.name, lines.size, index => ui.text(lines[index]))
}

const first_steps = """
  The outline is empty.

  Press m to name the meeting and say when it starts.
  Press i to name the interpreters and enter their limits.
  Press a to add a talk, a discussion, a demonstration or silent reading.
  """

const outline_hints = [
  ("a", "add"),
  ("e", "edit"),
  ("s", "mark a pause"),
  ("j", "join parts"),
  ("[ ]", "move"),
  ("+ -", "minutes"),
  ("b", "unbroken"),
  ("1 2", "prepared"),
  ("d", "delete"),
  ("u", "undo"),
  ("i", "interpreters"),
  ("m", "meeting"),
]

const page_hints = [
  ("↑ ↓", "up and down"),
  ("← →", "page"),
  ("p", "print both sheets"),
  ("q", "quit"),
]

fn outline_keys(edit app: App) {
  if ui.is_pressed(:char('a')) { app.begin_new_segment() }
  if ui.is_pressed(:char('e')) or ui.is_pressed(:enter) { app.begin_editing_segment() }
  if ui.is_pressed(:char('s')) { app.begin_pause() }
  if ui.is_pressed(:char('j')) { app.join() }
  if ui.is_pressed(:char('[')) { app.move(-1) }
  if ui.is_pressed(:char(']')) { app.move(1) }
  if ui.is_pressed(:char('+')) or ui.is_pressed(:char('=')) { app.lengthen(1) }
  if ui.is_pressed(:char('-')) { app.lengthen(-1) }
  if ui.is_pressed(:char('b')) { app.toggle_unbroken() }
  if ui.is_pressed(:char('1')) { app.toggle_prepared(:first) }
  if ui.is_pressed(:char('2')) { app.toggle_prepared(:second) }
  if ui.is_pressed(:char('d')) { app.delete() }
  if ui.is_pressed(:char('i')) { app.begin_editing_team() }
  if ui.is_pressed(:char('m')) { app.begin_editing_meeting() }
  if ui.is_pressed(:char('u')) { app.undo() }
}

fn heading(edit app: App) {
  ui.row(gap: 2, () => {
    ui.label(app.plan.meeting.title, style: Style { bold: true }, width: :fill)
    ui.label(wording.span(app.plan.value))

    var position: Size = Int(app.page)
    ui.tabs("page", Page.all.map(page => page.title), edit position, takes_focus: false)
    app.page = Page.all[position]
  })
}

// What's said below the page.
fn messages_for(app: App) -> List<Run> {
  var messages = verdict(app.plan.value)
  if not app.notice.is_empty() {
    messages.push(Run { text: app.notice, style: Style { bold: true } })
  }

  if app.save_warning is some(warning) { messages.push(alarm(warning)) }
  messages
}

fn verdict(plan: Plan) -> List<Run> {
  if plan.failure() is some(failure) { return [alarm("✗ {wording.failure(plan, failure)}")] }
  success = Run { text: "✓ {wording.success(plan)}", style: Style { color: :green } }
  if wording.short_turns(plan) is some(words) { [success, alarm("! {words}")] } else { [success] }
}

fn alarm(text: Str) -> Run { Run { text, style: styles.alarm } }
