// Draws the outline: a table of the segments, with their looking time and who signs them. Color is
// never the only sign of anything.
import extra/term_ui as ui
import extra/tui { Style }
import ./app { Place }
import ./plan { Plan }
import ./stretches { Stretch }
import ./styles { alarm, muted, style_of }
import ./wording

data Row {
  time: Text,
  minutes: Text,
  title: Text,
  kind: Text = "",
  prepared: Text = "",
  signer: Text = "",
  style: Style = Style {},
  signer_style: Style = Style {},
}

const headings = Row {
  time: "Time",
  minutes: "Min",
  title: "Segment",
  kind: "Kind",
  prepared: "Prepared",
  signer: "Signed by",
  style: muted,
  signer_style: muted,
}

data Layout { time_width: Size, minutes_width: Size, is_wide: Bool }

// A narrower table leaves out the kind and who has prepared, so that the titles can be read.
const wide_columns = 68

// Returns the segment that's selected now.
pub fn show(plan: Plan, selected: Size, edit scrolled_to: Place) -> Size {
  var now_selected = selected
  ui.with_size((columns, rows) => {
    layout = Layout {
      time_width: wording.time_width(plan),
      // Looking time can run to more digits than a segment can.
      minutes_width: max("{plan.length()}".size, 4),
      is_wide: columns >= wide_columns,
    }

    // The list keeps its last column for a scrollbar.
    ui.row(() => {
      draw(headings, layout)
      ui.label("", width: :fixed(1))
    })

    pieces = pieces_of(plan, max(rows - 1, 1))
    current = position_of(selected, scrolled_to, pieces)
    chosen = ui.list("outline", pieces.size, current, position => {
      for stretch in pieces[position].stretches { draw(row_for(stretch, plan), layout) }
    })

    if chosen != current { scrolled_to = pieces[chosen].place }
    now_selected = pieces[chosen].place.segment
  })

  now_selected
}

// A list can't scroll inside an item, so a segment that's taller than the list is cut into several.
data Piece { place: Place, stretches: List<Stretch> }

fn pieces_of(plan: Plan, max_rows: Int) -> List<Piece> {
  var pieces = List<Piece>()
  for segment in 0..plan.slots.size {
    for piece, chunk in stretches.of_segment(plan, segment).chunks(max_rows) {
      pieces.push(Piece { place: Place { segment, piece }, stretches: chunk })
    }
  }

  pieces
}

// Finds the piece of the selected segment that was last scrolled to, or else its first. It may have
// fewer pieces by now.
fn position_of(selected: Size, last: Place, pieces: [Piece]) -> Size {
  wanted = if last.segment == selected { last.piece } else { 0 }
  pieces.find_last_where(found => found.place.segment == selected and found.place.piece <= wanted)
    else panic("every segment has a first piece")
}

fn draw(row: Row, layout: Layout) {
  ui.row(gap: 1, () => {
    ui.label(row.time, style: row.style, width: :fixed(layout.time_width))
    ui.label(row.minutes, style: row.style, align: :right, width: :fixed(layout.minutes_width))
    ui.label(row.title, style: row.style, width: :fill)
    if layout.is_wide {
      ui.label(row.kind, style: row.style, width: :fixed(13))
      ui.label(row.prepared, style: row.style, width: :fixed(8))
    }

    ui.label(row.signer, style: row.signer_style, width: :fixed(11))
  })
}

fn row_for(stretch: Stretch, plan: Plan) -> Row {
  segment = plan.meeting.segments[stretch.segment]
  var row = Row {
    time: wording.time(plan, stretch.at),
    minutes: "{stretch.minutes}",
    title: "  continues",
  }

  if stretch.at == plan.slots[stretch.segment].starts {
    row.title = if segment.is_unbroken { "[unbroken] {segment.title}" } else { segment.title }
    row.kind = segment.kind.name
    row.prepared = prepared_for(segment.topic, plan)
  }

  match stretch.activity {
    :looking => {
      row.title = "Looking time, {segment.slides().with_noun("slide", "slides")}"
      row.style = Style { italic: true }
    }
    :reading => {}
    :signed(signing) => {
      mark = if signing.begins_turn { "▸" } else { " " }
      row.signer = "{mark} {wording.numbered_name(plan, signing.who)}"
      row.signer_style = style_of(signing.who)
    }
    :uncovered => {
      is_first = plan.failure()?.at == stretch.at
      row.signer = if is_first { "✗ FAILS" } else { "  ?" }
      row.signer_style = alarm
    }
  }

  row
}

fn prepared_for(topic: Str, plan: Plan) -> Text {
  team = plan.meeting.team
  match (team.first.has_prepared(topic), team.second.has_prepared(topic)) {
    (true, true) => "both"
    (true, false) => wording.numbered_name(plan, :first)
    (false, true) => wording.numbered_name(plan, :second)
    (false, false) => ""
  }
}
