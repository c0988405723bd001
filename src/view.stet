// What the screen shows, and what each key does.
import extra/term_ui as ui
import extra/tui { Style }
import ./app { App }
import ./meeting { Who }
import ./outline
import ./plan { Plan }
import ./wording

// This runs again after every key, so it changes the state only inside a handler.
pub fn show(edit app: App) {
  ui.column(padding: (1, 0), () => {
    heading(app.plan.value)
    ui.separator()
    app.selected = outline.show(app.plan.value, app.selected)
    ui.separator()
    verdict(app.plan.value)
    ui.key_help()
  })

  if ui.is_pressed(:char('q'), help: "quit") { ui.quit() }
}

fn heading(plan: Plan) {
  ui.row(gap: 2, () => {
    ui.label(plan.meeting.title, style: Style { bold: true }, width: :fill)
    ui.label(wording.span(plan))
  })

  for who in Who.all {
    ui.label("{Int(who) + 1} {wording.workload(plan, who)}", style: outline.style_of(who))
  }
}

fn verdict(plan: Plan) {
  if plan.failure() is some(failure) {
    ui.text("✗ {wording.failure(plan, failure)}", style: outline.alarm)
  } else {
    ui.label("✓ {wording.success(plan)}", style: Style { color: :green })
  }
}
