// Draws the outline: a table of the segments, with their looking time and who signs them. Color is
// never the only sign of anything.
import extra/term_ui as ui
import extra/tui { Style }
import ./app { Place }
import ./meeting { Segment }
import ./plan { Plan }
import ./stretches { Stretch }
import ./styles { alarm, muted, style_of }
import ./wording

data Row {
  time: Text = "",
  minutes: Text = "",
  title: Text,
  kind: Text = "",
  prepared: Text = "",
  signer: Text = "",
  style: Style = Style {},
  signer_style: Style = Style {},
}

const headings = Row {
  time: "Time",
  minutes: "Min",
  title: "Segment",
  kind: "Kind",
  prepared: "Prepared",
  signer: "Signed by",
  style: muted,
  signer_style: muted,
}

// The headings stay above the list as it scrolls.
pub const heading_rows = 1

data Layout { time_width: Size, minutes_width: Size, is_wide: Bool }

// A narrower table leaves out the kind and who has prepared, so that the titles can be read.
const wide_columns = 68

// Returns the index of the slot that's selected now.
pub fn show(plan: Plan, selected: Size, edit scrolled_to: Place) -> Size {
  var now_selected = selected
  ui.with_size((columns, rows) => {
    layout = Layout {
      time_width: wording.time_width(plan),
      // Looking time can run to more digits than a segment can.
      minutes_width: max("{plan.length()}".size, 4),
      is_wide: columns >= wide_columns,
    }

    // The list keeps its last column for a scrollbar.
    ui.row(() => {
      draw(headings, layout)
      ui.label("", width: :fixed(1))
    })

    pieces = pieces_of(plan, max(rows - heading_rows, 1))
    current = piece_index(selected, scrolled_to, pieces)
    chosen = ui.list("outline", pieces.size, current, index => {
      for line in pieces[index].lines { draw(row_for(line, plan), layout) }
    })

    if chosen != current { scrolled_to = pieces[chosen].place }
    now_selected = pieces[chosen].place.slot_index
  })

  now_selected
}

// A divided segment has a line for its title, above its first part.
type Line = title(slot_index: Size) | stretch(Stretch)

// A list can't scroll inside an item, so a part that's taller than the list is cut into several.
data Piece { place: Place, lines: List<Line> }

fn pieces_of(plan: Plan, max_rows: Int) -> List<Piece> {
  var pieces = List<Piece>()
  for slot_index in 0..plan.slots.size {
    for piece, chunk in lines_of(plan, slot_index).chunks(max_rows) {
      pieces.push(Piece { place: Place { slot_index, piece }, lines: chunk })
    }
  }

  pieces
}

fn lines_of(plan: Plan, slot_index: Size) -> List<Line> {
  var lines = stretches.of_slot(plan, slot_index).map(stretch => Line.stretch(stretch))
  if plan.slots[slot_index].part == 0 and plan.segment_in(slot_index).is_divided() {
    lines.insert(0, :title(slot_index))
  }

  lines
}

// Finds the piece of the selected slot that was last scrolled to, or else its first. It may have
// fewer pieces by now.
fn piece_index(selected: Size, last: Place, pieces: [Piece]) -> Size {
  wanted = if last.slot_index == selected { last.piece } else { 0 }
  pieces.find_last_where(
    found => found.place.slot_index == selected and found.place.piece <= wanted
  ) else panic("every slot has a first piece")
}

fn draw(row: Row, layout: Layout) {
  ui.row(gap: 1, () => {
    ui.label(row.time, style: row.style, width: :fixed(layout.time_width))
    ui.label(row.minutes, style: row.style, align: :right, width: :fixed(layout.minutes_width))
    ui.label(row.title, style: row.style, width: :fill)

    // A row with no kind lends these columns to its title.
    if layout.is_wide and not row.kind.is_empty() {
      ui.label(row.kind, style: row.style, width: :fixed(13))
      ui.label(row.prepared, style: row.style, width: :fixed(8))
    }

    ui.label(row.signer, style: row.signer_style, width: :fixed(11))
  })
}

fn row_for(line: Line, plan: Plan) -> Row {
  match line {
    :title(slot_index) => title_row(plan.segment_in(slot_index), plan)
    :stretch(stretch) => stretch_row(stretch, plan)
  }
}

fn title_row(segment: Segment, plan: Plan) -> Row {
  Row {
    title: if segment.is_unbroken { "[unbroken] {segment.title}" } else { segment.title },
    kind: segment.kind.name,
    prepared: prepared_for(segment.topic, plan),
  }
}

fn stretch_row(stretch: Stretch, plan: Plan) -> Row {
  segment = plan.segment_in(stretch.slot_index)
  indent = if segment.is_divided() { "  " } else { "" }
  var row = if stretch.activity is :looking {
    Row {
      title: "{indent}Looking time, {wording.slides(plan, stretch.slot_index)}",
      style: Style { italic: true },
    }
  } else if stretch.is_continuation(plan) {
    Row { title: "{indent}  continues" }
  } else if segment.is_divided() {
    Row { title: "{indent}Part {wording.numbered_heading(plan, stretch.slot_index)}" }
  } else {
    title_row(segment, plan)
  }

  row.time = wording.time(plan, stretch.at)
  row.minutes = "{stretch.minutes}"
  match stretch.activity {
    :looking | :reading => {}
    :signed(signing) => {
      mark = if signing.begins_turn { "▸" } else { " " }
      row.signer = "{mark} {wording.numbered_name(plan, signing.who)}"
      row.signer_style = style_of(signing.who)
    }
    :uncovered => {
      is_first = plan.failure()?.at == stretch.at
      row.signer = if is_first { "✗ FAILS" } else { "  ?" }
      row.signer_style = alarm
    }
  }

  row
}

fn prepared_for(topic: Str, plan: Plan) -> Text {
  team = plan.meeting.team
  match (team.first.has_prepared(topic), team.second.has_prepared(topic)) {
    (true, true) => "both"
    (true, false) => wording.numbered_name(plan, :first)
    (false, true) => wording.numbered_name(plan, :second)
    (false, false) => ""
  }
}
