// What's on the screen, from top to bottom. It's measured and drawn from the same list of bands, so
// whatever is added to that list has its rows counted.
import extra/term_ui as ui
import extra/tui { Run, Style }
import ./app { App, Page }
import ./meeting { Who }
import ./outline
import ./plan { Plan }
import ./room { Need, Role }
import ./sheets { Sheet }
import ./styles
import ./wording

// Rows of the screen that stay or give way together.
data Band { role: Role, items: List<Item> }

type Item = heading | rule | workload(Who) | body(Body) | message(Run) | hints(List<Run>)

// The part of the screen that shows the chosen page.
type Body = first_steps | outline | sheet(Sheet)

pub fn show(edit app: App, columns: Size, rows: Size) {
  bands = bands_for(app)
  shares = room.share(rows, bands.map(band => band.need(columns)))
  for index, band in bands {
    if shares[index] == 0 { continue }
    for item in band.items { draw(item, shares[index], edit app) }
  }
}

fn bands_for(app: App) -> List<Band> {
  var bands: List<Band> = [Band { role: :frame, items: [:heading, :rule] }]
  if app.page is :outline {
    bands.push(Band { role: :totals, items: Who.all.map(who => Item.workload(who)) + [:rule] })
  }

  bands.push(Band { role: :body, items: [:body(body_of(app))] })
  bands.push(Band { role: :frame, items: [:rule] })
  bands.append(messages_for(app))
  if app.page is :outline { bands.push(hints(:outline_hints, outline_hints)) }
  bands.push(hints(:common_hints, common_hints))
  bands
}

fn body_of(app: App) -> Body {
  match app.page {
    :outline => if app.plan.slots.is_empty() { :first_steps } else { :outline }
    :agenda => :sheet(:agenda)
    :turns => :sheet(:turns)
  }
}

fn messages_for(app: App) -> List<Band> {
  var messages: List<Band> = [verdict(app.plan.value)]
  if wording.short_turns(app.plan.value) is some(words) {
    messages.push(message(:short_turns, "! {words}", styles.alarm))
  }

  if not app.notice.is_empty() {
    messages.push(message(:notice, app.notice, Style { bold: true }))
  }

  if app.save_warning is some(warning) {
    messages.push(message(:save_warning, warning, styles.alarm))
  }

  messages
}

fn verdict(plan: Plan) -> Band {
  if plan.failure() is some(failure) {
    message(:verdict, "✗ {wording.failure(plan, failure)}", styles.alarm)
  } else {
    message(:verdict, "✓ {wording.success(plan)}", Style { color: :green })
  }
}

fn message(role: Role, text: Str, style: Style) -> Band {
  Band { role, items: [:message(Run { text, style })] }
}

fn hints(role: Role, keys: [(Str, Str)]) -> Band {
  Band { role, items: [:hints(styles.hint_runs(keys))] }
}

fn Band.need(self, columns: Size) -> Need {
  Need {
    role: @role,
    least: @items.sum(item => Int(item.least_rows())),
    full: @items.sum(item => Int(item.full_rows(columns))),
  }
}

// Anything that's shown at all has its first row.
fn Item.least_rows(self) -> Size {
  if self is :body(:outline) { outline.heading_rows + 1 } else { 1 }
}

fn Item.full_rows(self, columns: Size) -> Size {
  match self {
    :heading | :rule | :workload(_) => 1
    :body(:outline | :sheet(_)) => @least_rows()  // These scroll, so they need no more.
    :body(:first_steps) => tui.wrap([Run { text: first_steps }], columns).size
    :message(run) => tui.wrap([run], columns).size
    :hints(runs) => tui.wrap(runs, columns).size
  }
}

// `rows` is the share of the item's band.
fn draw(item: Item, rows: Size, edit app: App) {
  match item {
    :heading => draw_heading(edit app)
    :rule => ui.separator()
    :workload(who) => ui.label(
      "{Int(who) + 1} {wording.workload(app.plan.value, who)}",
      style: styles.style_of(who),
    )
    :body(_) => draw_body(edit app)
    :message(run) => ui.column(height: :at_most(rows), () => ui.text(run.text, style: run.style))
    :hints(runs) => ui.styled_text(runs)
  }
}

fn draw_heading(edit app: App) {
  ui.row(gap: 2, () => {
    ui.label(app.plan.meeting.title, style: Style { bold: true }, width: :fill)
    ui.label(wording.span(app.plan.value))

    var tab: Size = Int(app.page)
    ui.tabs("page", Page.all.map(page => page.title), edit tab, takes_focus: false)
    app.page = Page.all[tab]
  })
}

// The heading may just have turned the page, and the old one can take a while to build.
fn draw_body(edit app: App) {
  match body_of(app) {
    :first_steps => ui.column(height: :fill, () => ui.text(first_steps))
    :outline => app.selected = outline.show(app.plan.value, app.selected, edit app.scrolled_to)
    :sheet(sheet) => draw_sheet(sheet, app.plan.value)
  }
}

fn draw_sheet(sheet: Sheet, plan: Plan) {
  text = sheets.text(sheet, plan)
  lines = text.lines()
  ui.scroll_list(sheet.name, lines.size, index => ui.text(lines[index]))
}

const first_steps = """
  The outline is empty.

  Press m to name the meeting and say when it starts.
  Press i to name the interpreters and enter their limits.
  Press a to add a talk, a discussion, a demonstration or silent reading.
  """

const outline_hints = [
  ("a", "add"),
  ("e", "edit"),
  ("s", "mark a pause"),
  ("j", "join parts"),
  ("[ ]", "move"),
  ("+ -", "minutes"),
  ("b", "unbroken"),
  ("1 2", "prepared"),
  ("d", "delete"),
  ("u", "undo"),
  ("i", "interpreters"),
  ("m", "meeting"),
]

// These keys work on every page.
const common_hints = [
  ("↑ ↓", "up and down"),
  ("← →", "page"),
  ("p", "print both sheets"),
  ("q", "quit"),
]
