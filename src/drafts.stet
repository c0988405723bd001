// What's typed into a form, and the checks that turn it into part of a meeting.
import unicode
import ./clock
import ./meeting {
  Interpreter, Kind, Meeting, Minutes, Name, Part, Pause, Segment, Team, Who, max_seconds_per_slide,
  max_slides, minutes_per_day, total_minutes, total_slides,
}

// `field` is the name of the input that needs correcting.
pub data Mistake { field: Text, message: Text }

// The heading, the minutes and the slides are those of one part.
pub data SegmentDraft {
  title: Text = "",
  // A position in `Kind.all`.
  kind: Size = 0,
  heading: Text = "",
  minutes: Text = "",
  topic: Text = "",
  slides: Text = "",
  is_unbroken: Bool = false,
  // The form leaves the other parts as they are.
  earlier_parts: List<Part> = [],
  later_parts: List<Part> = [],
}

pub fn SegmentDraft.of(segment: Segment, index: Size) -> SegmentDraft {
  part = segment.parts[index]
  SegmentDraft {
    title: segment.title,
    kind: Int(segment.kind),
    heading: part.heading else "",
    minutes: "{part.minutes}",
    topic: segment.topic,
    slides: if part.slides == 0 { "" } else { "{part.slides}" },
    is_unbroken: segment.is_unbroken,
    earlier_parts: segment.parts[..index],
    later_parts: segment.parts[index + 1..],
  }
}

pub fn SegmentDraft.is_divided(self) -> Bool { @earlier_parts.size + @later_parts.size > 0 }

pub fn SegmentDraft.finish(self) -> Segment {
  title = read_name(@title, "title")
  kind = Kind.all[@kind]
  if kind is :reading and @is_divided() {
    fail Mistake { field: "kind", message: "Silent reading has no parts. Join them first, with j." }
  }

  heading = read_heading(@heading)
  minutes = read_minutes(@minutes, "minutes")
  topic = if is_blank(@topic) { title } else { read_name(@topic, "topic") }
  slides = if is_blank(@slides) { 0 } else { read_number(@slides, "slides", 0, max_slides) }
  parts = @earlier_parts + [Part { heading, minutes, slides }] + @later_parts
  check_total(total_minutes(parts), minutes_per_day, "minutes")
  check_total(total_slides(parts), max_slides, "slides")
  Segment { title, kind, topic, is_unbroken: @is_unbroken, parts }
}

// The field's name is also its unit.
fn check_total(total: Int, most: Int, field: Str) {
  if total > most {
    fail Mistake { field, message: "That makes {total} {field}, and a segment can have {most}." }
  }
}

// `part` is the one that the pause divides.
pub data PauseDraft { part: Part, minutes: Text = "", slides: Text = "", heading: Text = "" }

pub fn PauseDraft.finish(self) -> Pause {
  Pause {
    minutes: read_number(@minutes, "minutes", 1, @part.minutes - 1, "Each side needs a minute. "),
    slides: if is_blank(@slides) {
      0
    } else {
      read_number(
        @slides,
        "slides",
        0,
        @part.slides,
        "It has {@part.slides.with_noun("slide", "slides")}. ",
      )
    },
    heading: read_heading(@heading),
  }
}

pub data MeetingDraft { title: Text, start: Text, seconds_per_slide: Text, shortest_turn: Text }

pub fn MeetingDraft.of(meeting: Meeting) -> MeetingDraft {
  MeetingDraft {
    title: meeting.title,
    start: clock.time_of_day(meeting.start, 0),
    seconds_per_slide: "{meeting.seconds_per_slide}",
    shortest_turn: "{meeting.shortest_turn}",
  }
}

pub fn MeetingDraft.finish(self, before: Meeting) -> Meeting {
  Meeting {
    ..before,
    title: read_name(@title, "title"),
    start: clock.read(unicode.trim(@start))
      else fail Mistake { field: "start", message: "Type a time such as 9:30 or 14:00." },
    seconds_per_slide: read_number(@seconds_per_slide, "seconds", 1, max_seconds_per_slide),
    shortest_turn: read_minutes(@shortest_turn, "shortest turn"),
  }
}

pub data TeamDraft { first: InterpreterDraft, second: InterpreterDraft }
pub data InterpreterDraft { name: Text, longest_turn: Text, shortest_rest: Text }

pub fn TeamDraft.of(team: Team) -> TeamDraft {
  TeamDraft { first: InterpreterDraft.of(team.first), second: InterpreterDraft.of(team.second) }
}

pub fn TeamDraft.finish(self, before: Team) -> Team {
  Team {
    first: @first.finish(before.first, :first),
    second: @second.finish(before.second, :second),
  }
}

fn InterpreterDraft.of(interpreter: Interpreter) -> InterpreterDraft {
  InterpreterDraft {
    name: interpreter.name,
    longest_turn: "{interpreter.longest_turn}",
    shortest_rest: "{interpreter.shortest_rest}",
  }
}

fn InterpreterDraft.finish(self, before: Interpreter, who: Who) -> Interpreter {
  Interpreter {
    ..before,
    name: read_name(@name, "{who.name} name"),
    longest_turn: read_minutes(@longest_turn, "{who.name} turn"),
    shortest_rest: read_minutes(@shortest_rest, "{who.name} rest"),
  }
}

fn is_blank(text: Str) -> Bool { unicode.trim(text).is_empty() }

fn read_name(text: Str, field: Str) -> Name {
  if is_blank(text) { fail Mistake { field, message: "This can't be blank." } }
  Name.of(unicode.trim(text))
    else fail Mistake { field, message: "This can't hold control characters." }
}

fn read_heading(text: Str) -> Name? {
  if is_blank(text) { none } else { read_name(text, "heading") }
}

fn read_minutes(text: Str, field: Str) -> Minutes { read_number(text, field, 1, minutes_per_day) }

fn read_number(text: Str, field: Str, low: Int, high: Int, reason: Str = "") -> Int {
  claim if succeeds { low <= result <= high }

  if unicode.trim(text).to_int() is some(number) and low <= number <= high { return number }
  fail Mistake { field, message: "{reason}Type a whole number from {low} to {high}." }
}
