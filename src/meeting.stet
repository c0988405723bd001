// A meeting as its organizer describes it. This is all that's saved, and the rest is worked out
// from it.
import json { Json }
import unicode

pub const minutes_per_day = 24 * 60
pub const max_slides = 999
pub const max_seconds_per_slide = 3600

pub type Minutes = Int where 1 <= it <= minutes_per_day
pub type SlideCount = Int where 0 <= it <= max_slides
pub type SecondsPerSlide = Int where 1 <= it <= max_seconds_per_slide
pub type Hour = Int where 0 <= it < 24
pub type MinuteOfHour = Int where 0 <= it < 60

// Names are printed as they are, so they can't hold anything that would disturb a terminal.
pub type Name = Text where is_name(it), "must be one line of text, and not blank"

fn is_name(text: Str) -> Bool {
  not text.is_blank() and not text.chars.any(char => char.is_unsafe_to_print())
}

pub table Kind  | is_spoken: Bool {
  talk          | true
  discussion    | true
  demonstration | true
  reading       | false
}

// What comes between two of a segment's pauses, or all of a segment that has none.
pub data Part {
  heading: Name? = none,
  // This doesn't include looking time, which the planner adds.
  minutes: Minutes,
  slides: SlideCount = 0,
}

pub type Parts = List<Part>
  where it.size > 0, "can't be empty",
    total_minutes(it) <= minutes_per_day, "can't have over 1440 minutes in all",
    total_slides(it) <= max_slides, "can't have over 999 slides in all",
    it.size != 1 or it[0].heading is none, "can't have a heading if there's only one"

pub fn total_minutes(parts: [Part]) -> Int { parts.sum(part => Int(part.minutes)) }

pub fn total_slides(parts: [Part]) -> Int { parts.sum(part => Int(part.slides)) }

pub data Segment { title: Name, kind: Kind, topic: Name, is_unbroken: Bool = false, parts: Parts }
  where kind is not :reading or parts.size == 1, "silent reading can't be divided"

pub Segment is Json {
  version = 2

  fn upgrade(take old: SegmentV1) -> Segment {
    Segment {
      title: old.title,
      kind: old.kind,
      topic: old.topic,
      is_unbroken: old.is_unbroken,
      parts: [Part { minutes: old.minutes, slides: old.slides }],
    }
  }
}

// A segment as it was saved before there were parts.
data SegmentV1 {
  title: Name,
  kind: Kind,
  minutes: Minutes,
  topic: Name,
  slides: SlideCount = 0,
  is_unbroken: Bool = false,
}

pub SegmentV1 is Json

pub fn Segment.minutes(self) -> Int { total_minutes(@parts) }

pub fn Segment.slides(self) -> Int { total_slides(@parts) }

pub fn Segment.is_divided(self) -> Bool { @parts.size > 1 }

// The segment with `replacement` in place of the parts at `from..until`. If that leaves it
// undivided, it has only its title.
fn Segment.spliced(self, from: Size, until: Size, replacement: [Part]) -> Segment {
  var parts = @parts[..from] + replacement + @parts[until..]
  if parts.size == 1 { parts[0].heading = none }
  Segment { ..self, parts }
}

// The minutes and slides of a part that come before a pause, and the heading of what follows.
pub data Pause { minutes: Minutes, slides: SlideCount, heading: Name? }

pub fn Segment.with_pause(self, index: Size, pause: Pause) -> Segment {
  require @kind is not :reading, index < @parts.size
  require pause.minutes < @parts[index].minutes, pause.slides <= @parts[index].slides
  claim never panics
  claim result.minutes() == @minutes() and result.slides() == @slides()

  part = @parts[index]
  before = Part { ..part, minutes: pause.minutes, slides: pause.slides }
  after = Part {
    heading: pause.heading,
    minutes: part.minutes - pause.minutes,
    slides: part.slides - pause.slides,
  }

  @spliced(index, index + 1, [before, after])
}

// Joins this part to the one before it.
pub fn Segment.without_pause_before(self, index: Size) -> Segment {
  require 0 < index < @parts.size
  claim never panics
  claim result.minutes() == @minutes() and result.slides() == @slides()

  (before, after) = (@parts[index - 1], @parts[index])
  joined = Part {
    ..before,
    minutes: before.minutes + after.minutes,
    slides: before.slides + after.slides,
  }

  @spliced(index - 1, index + 1, [joined])
}

pub fn Segment.without_part(self, index: Size) -> Segment {
  require @is_divided()

  @spliced(index, index + 1, [])
}

pub data Interpreter {
  name: Name,
  // This counts only the minutes that are signed.
  longest_turn: Minutes = 20,
  // This is by the clock, from the end of one of their turns to the start of their next.
  shortest_rest: Minutes = 10,
  prepared_topics: List<Name> = [],
}

pub fn Interpreter.has_prepared(self, topic: Str) -> Bool {
  key = topic_key(topic)
  @prepared_topics.any(prepared => topic_key(prepared) == key)
}

pub fn Interpreter.toggle_prepared(edit self, topic: Name) {
  if @has_prepared(topic) {
    @prepared_topics.retain(prepared => topic_key(prepared) != topic_key(topic))
  } else {
    @prepared_topics.push(topic)
  }
}

const dot_above = '\u{307}'

// Topics are the same if their keys are. Turkish pairs i with İ and ı with I, and a topic doesn't
// say what language it's in, so all four count as one letter: an i, with no regard to its dot.
fn topic_key(topic: Str) -> Text {
  folded = unicode.name_key(topic)
  if folded.is_ascii() { return folded }

  // This puts each accent after its letter, so the dot of an İ may come after another accent.
  var key = "", letter = ' '
  for char in unicode.nfd(folded).chars {
    plain = if char == 'ı' { 'i' } else { char }
    if unicode.category(plain) is not :nonspacing_mark { letter = plain }
    if not (letter == 'i' and plain == dot_above) { key.push_char(plain) }
  }

  key
}

// One of the two interpreters.
pub type Who = first | second

pub fn Who.other(self) -> Who {
  if self is :first { :second } else { :first }
}

pub data Team {
  first: Interpreter = Interpreter { name: "First" },
  second: Interpreter = Interpreter { name: "Second" },
}

pub fn Team.member(self, who: Who) -> edit Interpreter {
  match who {
    :first => @first
    :second => @second
  }
}

pub data StartTime { hour: Hour, minute: MinuteOfHour }

pub data Meeting {
  title: Name = "Meeting",
  start: StartTime = StartTime { hour: 10, minute: 0 },
  seconds_per_slide: SecondsPerSlide = 30,
  // This is for both interpreters, and counts only the minutes that are signed.
  shortest_turn: Minutes = 1,
  team: Team = Team {},
  segments: List<Segment> = [],
}

pub Meeting is Json { is_saved = true }
