// Draws the outline: a table of the segments, with their looking time and who signs them. Color is
// never the only sign of anything.
import extra/term_ui as ui
import extra/tui { Style }
import ./plan { Plan }
import ./stretches { Stretch }
import ./styles { alarm, muted, style_of }
import ./wording

data Row {
  time: Text,
  minutes: Text,
  title: Text,
  kind: Text = "",
  prepared: Text = "",
  signer: Text = "",
  style: Style = Style {},
  signer_style: Style = Style {},
}

const headings = Row {
  time: "Time",
  minutes: "Min",
  title: "Segment",
  kind: "Kind",
  prepared: "Prepared",
  signer: "Signed by",
  style: muted,
  signer_style: muted,
}

data Layout { time_width: Size, minutes_width: Size, is_wide: Bool }

// A narrower table leaves out the kind and who has prepared, so that the titles can be read.
const wide_columns = 68

// Returns the segment that's selected now.
pub fn show(plan: Plan, selected: Size) -> Size {
  var now_selected = selected
  ui.with_size((columns, _) => {
    layout = Layout {
      time_width: wording.time_width(plan),
      // Looking time can run to more digits than a segment can.
      minutes_width: max("{plan.length()}".size, 4),
      is_wide: columns >= wide_columns,
    }

    // The list keeps its last column for a scrollbar.
    ui.row(() => {
      draw(headings, layout)
      ui.label("", width: :fixed(1))
    })

    now_selected = ui.list("outline", plan.slots.size, selected, segment => {
      for stretch in stretches.of_segment(plan, segment) { draw(row_for(stretch, plan), layout) }
    })
  })

  now_selected
}

fn draw(row: Row, layout: Layout) {
  ui.row(gap: 1, () => {
    ui.label(row.time, style: row.style, width: :fixed(layout.time_width))
    ui.label(row.minutes, style: row.style, align: :right, width: :fixed(layout.minutes_width))
    ui.label(row.title, style: row.style, width: :fill)
    if layout.is_wide {
      ui.label(row.kind, style: row.style, width: :fixed(13))
      ui.label(row.prepared, style: row.style, width: :fixed(8))
    }

    ui.label(row.signer, style: row.signer_style, width: :fixed(11))
  })
}

fn row_for(stretch: Stretch, plan: Plan) -> Row {
  segment = plan.meeting.segments[stretch.segment]
  var row = Row {
    time: wording.time(plan, stretch.at),
    minutes: "{stretch.minutes}",
    title: "  continues",
  }

  if stretch.at == plan.slots[stretch.segment].starts {
    row.title = if segment.is_unbroken { "[unbroken] {segment.title}" } else { segment.title }
    row.kind = segment.kind.name
    row.prepared = prepared_for(segment.topic, plan)
  }

  match stretch.activity {
    :looking => {
      row.title = "Looking time, {segment.slides.with_noun("slide", "slides")}"
      row.style = Style { italic: true }
    }
    :reading => {}
    :signed(signing) => {
      mark = if signing.begins_turn { "▸" } else { " " }
      row.signer = "{mark} {wording.numbered_name(plan, signing.who)}"
      row.signer_style = style_of(signing.who)
    }
    :uncovered => {
      is_first = plan.failure()?.at == stretch.at
      row.signer = if is_first { "✗ FAILS" } else { "  ?" }
      row.signer_style = alarm
    }
  }

  row
}

fn prepared_for(topic: Str, plan: Plan) -> Text {
  team = plan.meeting.team
  match (team.first.has_prepared(topic), team.second.has_prepared(topic)) {
    (true, true) => "both"
    (true, false) => wording.numbered_name(plan, :first)
    (false, true) => wording.numbered_name(plan, :second)
    (false, false) => ""
  }
}
