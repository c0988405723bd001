// Meetings for the other tests to use.
import json
import unicode
import ./meeting {
  Interpreter, Kind, Meeting, Minutes, Part, Segment, SlideCount, StartTime, Team, Who,
}

pub const review_json: Str = embed "../example/meeting.json"

pub fn review() -> Meeting {
  json.try_decode<Meeting>(review_json) else panic("it's valid")
}

// The segment's title and topic are the name of its kind.
pub fn segment(
  kind: Kind,
  minutes: Minutes,
  is_unbroken: Bool = false,
  slides: SlideCount = 0,
) -> Segment {
  divided(kind, [(minutes, slides)], is_unbroken)
}

// Each part is given as its minutes and its slides.
pub fn divided(kind: Kind, sizes: [(Int, Int)], is_unbroken: Bool = false) -> Segment {
  parts = sizes.map(((minutes, slides)) => Part { minutes, slides })
  Segment { title: kind.name, kind, topic: kind.name, is_unbroken, parts }
}

// Ana and Ben can each sign for 20 minutes, and then need 10 minutes' rest.
pub fn meeting_of(segments: [Segment]) -> Meeting {
  team = Team { first: Interpreter { name: "Ana" }, second: Interpreter { name: "Ben" } }
  Meeting { team, segments }
}

// The turns fail between two segments, which generated meetings seldom do.
pub fn nobody_for_the_third_talk() -> Meeting {
  talk = segment(:talk, 20)
  var meeting = meeting_of([talk, talk, segment(:talk, 20, slides: 2)])
  for who in Who.all { meeting.team.member(who).shortest_rest = 60 }
  meeting
}

// A generated meeting that's small enough to try every set of turns, with limits that often bind.
pub data SmallMeeting {
  start: StartTime,
  seconds_per_slide: FewSeconds,
  segments: List<SmallSegment>,
  first: SmallInterpreter,
  second: SmallInterpreter,
}

pub data SmallSegment {
  kind: Kind,
  minutes: FewMinutes,
  topic: Topic,
  slides: FewSlides,
  is_unbroken: Bool,
}

pub data SmallInterpreter {
  longest_turn: FewMinutes,
  shortest_rest: FewMinutes,
  prepared: List<Topic>,
}

pub type FewMinutes = Int where 1 <= it <= 4
pub type FewSlides = Int where 0 <= it <= 3

// Looking time then falls on both sides of a rest.
pub type FewSeconds = Int where 1 <= it <= 130

// There are three topics, and two of them have two spellings.
pub table Topic       | spelling: Str {
  caching             | "Caching"
  caching_in_capitals | "CACHING"
  cafe                | "The café"
  cafe_in_capitals    | "THE CAFÉ"
  rollout             | "Rollout"
}

// The segments are titled "Part 1", "Part 2" and so on.
pub fn SmallMeeting.meeting(self) -> Meeting {
  var segments = List<Segment>()
  for index, small in @segments.first_items(5) {
    segments.push(Segment {
      title: "Part {index + 1}",
      kind: small.kind,
      topic: small.topic.spelling,
      is_unbroken: small.is_unbroken,
      parts: [Part { minutes: small.minutes, slides: small.slides }],
    })
  }

  Meeting {
    start: @start,
    seconds_per_slide: @seconds_per_slide,
    team: Team { first: @first.interpreter("Ana"), second: @second.interpreter("Ben") },
    segments,
  }
}

fn SmallInterpreter.interpreter(self, name: Str) -> Interpreter {
  Interpreter {
    name,
    longest_turn: @longest_turn,
    shortest_rest: @shortest_rest,
    prepared_topics: @prepared.first_items(2).map(topic => topic.spelling),
  }
}

// A plain version of `Interpreter.has_prepared`, for the models.
pub fn knows(interpreter: Interpreter, topic: Str) -> Bool {
  interpreter.prepared_topics.any(prepared => unicode.lower(prepared) == unicode.lower(topic))
}

// A plain version of `wording.time`, for the models.
pub fn clock_time(meeting: Meeting, elapsed: Int) -> Text {
  var days = 0, hour: Int = meeting.start.hour, minute = meeting.start.minute + elapsed
  while minute >= 60 { (hour, minute) = (hour + 1, minute - 60) }
  while hour >= 24 { (days, hour) = (days + 1, hour - 24) }
  "{hour.zero_pad(2)}:{minute.zero_pad(2)}{if days > 0 { "+{days}" } else { "" }}"
}
