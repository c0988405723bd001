// What the outline should say, worked out from the model in story.tests.
import ./meeting { Meeting, Segment, Who }
import ./plain { clock_time, knows }
import ./spacing { squeezed }
import ./story { Entry }

pub fn title_for(whole: Segment, meeting: Meeting) -> Text {
  prepared = match (
    knows(meeting.team.first, whole.topic),
    knows(meeting.team.second, whole.topic),
  ) {
    (true, true) => "both"
    (true, false) => "1 Ana"
    (false, true) => "2 Ben"
    (false, false) => ""
  }

  squeezed(
    "{if whole.is_unbroken { "[unbroken]" } else { "" }} {whole.title} {whole.kind.name} {prepared}"
  )
}

// The first entry of a divided segment has the segment's title above it.
pub fn rows_for(entry: Entry, story: [Entry], meeting: Meeting) -> List<Text> {
  is_first = entry.part == 1
    and not entry.is_continued
    and (entry.doing is :looking or entry.slides.is_empty())
  row = row_for(entry, story, meeting)
  if entry.is_in_parts() and is_first { [title_for(entry.segment, meeting), row] } else { [row] }
}

fn row_for(entry: Entry, story: [Entry], meeting: Meeting) -> Text {
  what = if entry.doing is :looking {
    "Looking time, {entry.slides_to_show()}"
  } else if entry.is_continued {
    "continues"
  } else if entry.is_in_parts() {
    "Part {entry.number_and_heading()}"
  } else {
    title_for(entry.segment, meeting)
  }

  signer = match entry.doing {
    :looking | :reading => ""
    :signed(:first, _) => "1 Ana"
    :signed(:second, _) => "2 Ben"
    :uncovered if story.any(gap => gap.doing is :uncovered and gap.at < entry.at) => "?"
    :uncovered => "✗ FAILS"
  }

  mark = if entry.begins_turn { "▸" } else { "" }
  squeezed("{clock_time(meeting, entry.at)} {entry.minutes} {what} {mark} {signer}")
}

pub fn verdict_for(story: [Entry], meeting: Meeting) -> Text {
  if story.first_where(entry => entry.doing is :uncovered) is some(gap) {
    return "✗ The turns fail at {clock_time(meeting, gap.at)}, in “{gap.title()}”."
  }

  if not story.any(entry => entry.begins_turn) { return "✓ There's nothing to interpret yet." }
  var in_mid_flow = 0, at_pauses = 0, signing: Who? = none
  for entry in story {
    who = entry.signer() else continue
    if signing == who.other() {
      if entry.is_continued { in_mid_flow += 1 } else if entry.part > 1 { at_pauses += 1 }
    }

    signing = who
  }

  first = if in_mid_flow == 0 {
    "no handover"
  } else {
    in_mid_flow.with_noun("handover", "handovers")
  }

  second = if at_pauses == 0 {
    "none at a pause"
  } else {
    at_pauses.with_noun("at a pause", "at pauses")
  }

  "✓ The turns fit the limits, with {first} in mid-flow and {second}."
}
