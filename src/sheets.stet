// The two printed sheets, as plain text.
import unicode
import unicode/wrapping
import ./meeting { Who }
import ./plan { Plan }
import ./stretches { Stretch }
import ./wording

pub table Sheet | file_name: Str {
  agenda        | "agenda.txt"
  turns         | "turns.txt"
}

pub fn text(sheet: Sheet, plan: Plan) -> Text {
  lines = match sheet {
    :agenda => agenda(plan)
    :turns => turn_sheet(plan)
  }

  lines.join("\n") + "\n"
}

// This fits beside the margins and the scrollbar of an 80-column screen.
const page_width = 76

// For the team: what happens when, and when to keep quiet.
fn agenda(plan: Plan) -> List<Text> {
  team = plan.meeting.team
  var lines: List<Text> = [
    "{plan.meeting.title}: agenda",
    "{wording.span(plan)}, interpreted by {team.first.name} and {team.second.name}",
  ]
  lines.append(warning(plan))
  lines.push("")

  for stretch in stretches.of_plan(plan) {
    if stretch.activity is :signed(signing) and signing.is_handover {
      name = team.member(signing.who).name
      lines.push(line(plan, stretch.at, none, "Handover: pause while {name} takes over"))
    }

    lines.push(line(plan, stretch.at, stretch.minutes, describe(stretch, plan)))
  }

  for reminder in reminders(plan) { lines.append(paragraph(reminder)) }
  lines
}

// How the team can avoid asking anyone to watch two things at once.
fn reminders(plan: Plan) -> List<Text> {
  var found = List<Text>()
  if plan.slots.any(slot => slot.opens < slot.starts) {
    found.push(
      "In looking time, show the slides and say nothing. Nobody can study a slide while "
        + "watching an interpreter."
    )
  }

  if plan.meeting.segments.any(segment => segment.kind is :demonstration) {
    found.push("In a demonstration, explain each step first, and then show it without talking.")
  }

  found
}

// For the interpreters: each turn, and what's in it.
fn turn_sheet(plan: Plan) -> List<Text> {
  var lines: List<Text> = ["{plan.meeting.title}: turn sheet", wording.span(plan)]
  for who in Who.all { lines.push(wording.workload(plan, who)) }
  shortest_turn = plan.meeting.shortest_turn
  if shortest_turn > 1 { lines.push("Shortest turn: {shortest_turn} min") }
  lines.append(warning(plan))
  if wording.short_turns(plan) is some(words) { lines.append(paragraph(words)) }

  // A new section is headed at the first stretch after the last section has ended.
  var section_ends = 0
  for stretch in stretches.of_plan(plan) {
    if stretch.at == section_ends {
      (heading, ends) = section_at(stretch, plan)
      lines.append(["", heading])
      section_ends = ends
    }

    note = preparation(stretch, plan)
    lines.push("  {line(plan, stretch.at, stretch.minutes, describe(stretch, plan))}{note}")
  }

  lines
}

// Returns the heading of the section that begins with this stretch, and when that section ends.
fn section_at(stretch: Stretch, plan: Plan) -> (Text, Int) {
  if stretch.activity is :uncovered { return ("No interpreter from here on", plan.length()) }
  if stretch.activity is :signed(signing) {
    turn = plan.turns[signing.turn]
    name = plan.meeting.team.member(turn.who).name
    span = "{wording.time(plan, plan.starts(turn))} to {wording.time(plan, plan.ends(turn))}"
    heading = "Turn {signing.turn + 1}: {name}, {span}, {turn.length()} min of interpreting"
    return (heading, plan.ends(turn))
  }

  next_spoken = plan.spoken.get(plan.spoken.partition_point(minute => minute.at < stretch.at))
  ("Both rest", next_spoken?.at else plan.length())
}

// This is empty if neither interpreter has prepared, since there's then nothing to choose.
fn preparation(stretch: Stretch, plan: Plan) -> Text {
  :signed(signing) = stretch.activity else return ""
  topic = plan.segment_in(stretch.slot_index).topic
  other = plan.meeting.team.member(signing.who.other())
  if plan.meeting.team.member(signing.who).has_prepared(topic) { return " [prepared: {topic}]" }
  if other.has_prepared(topic) { " [only {other.name} prepared: {topic}]" } else { "" }
}

fn describe(stretch: Stretch, plan: Plan) -> Text {
  segment = plan.segment_in(stretch.slot_index)
  title = wording.title(plan, stretch.slot_index)
  if stretch.activity is :looking {
    return "Looking time: {wording.slides(plan, stretch.slot_index)} for “{title}”"
  }

  if stretch.is_continuation(plan) { return "{title}, continued" }
  if segment.kind is :reading { return "Silent reading: {title}" }
  "{title} ({segment.kind.name}{if segment.is_unbroken { ", unbroken" } else { "" }})"
}

fn line(plan: Plan, at: Int, minutes: Int?, what: Str) -> Text {
  time = wording.time(plan, at).pad_end(wording.time_width(plan))
  length = if minutes is some(count) { "{count} min" } else { "" }
  "{time} {length.pad_start(8)}  {what}"
}

fn warning(plan: Plan) -> List<Text> {
  failure = plan.failure() else return []
  paragraph("THIS ORDER DOESN'T WORK. {wording.failure(plan, failure)}")
}

// Begins with a blank line.
fn paragraph(words: Str) -> List<Text> {
  [""] + wrapping.at_spaces(words, F64(page_width), word => F64(unicode.display_width(word)))
}
