// Meetings for the other tests to use.
import json
import ./meeting {
  Interpreter, Kind, Meeting, Minutes, Part, Segment, SlideCount, StartTime, Team, Who,
}

pub const review_json: Str = embed "../example/meeting.json"

pub fn review() -> Meeting {
  json.try_decode<Meeting>(review_json) else panic("it's valid")
}

// The example after a press of +, which gives "Welcome" a fifth minute.
pub fn review_with_longer_welcome() -> Meeting {
  var meeting = review()
  meeting.segments[0].parts[0].minutes = 5
  meeting
}

// The segment's title and topic are the name of its kind.
pub fn segment(
  kind: Kind,
  minutes: Minutes,
  is_unbroken: Bool = false,
  slides: SlideCount = 0,
) -> Segment {
  divided(kind, [(minutes, slides)], is_unbroken)
}

// Each part is given as its minutes and its slides.
pub fn divided(kind: Kind, sizes: [(Int, Int)], is_unbroken: Bool = false) -> Segment {
  parts = sizes.map(((minutes, slides)) => Part { minutes, slides })
  Segment { title: kind.name, kind, topic: kind.name, is_unbroken, parts }
}

// Ana and Ben can each sign for 20 minutes, and then need 10 minutes' rest.
pub fn with_equal_limits(segments: [Segment]) -> Meeting {
  team = Team { first: Interpreter { name: "Ana" }, second: Interpreter { name: "Ben" } }
  Meeting { team, segments }
}

// As in the example, Ben can sign for 25 minutes, and then needs 15. Nothing is prepared.
pub fn with_example_limits(segments: [Segment]) -> Meeting {
  var meeting = with_equal_limits(segments)
  meeting.team.second = Interpreter { name: "Ben", longest_turn: 25, shortest_rest: 15 }
  meeting
}

// A talk of 40 minutes and 18 slides, whose second part has a heading.
pub fn talk_in_three_parts() -> Meeting {
  var talk = divided(:talk, [(14, 5), (10, 7), (16, 6)])
  talk.parts[1].heading = "Eviction"
  with_example_limits([talk])
}

// The limits are the example's. Only Ben has prepared for a talk, and only Ana for a discussion.
pub fn with_prepared_topics(segments: [Segment], shortest_turn: Minutes) -> Meeting {
  var meeting = Meeting { ..with_example_limits(segments), shortest_turn }
  meeting.team.first.prepared_topics = ["discussion"]
  meeting.team.second.prepared_topics = ["talk"]
  meeting
}

pub fn talk_and_wrap_up(shortest_turn: Minutes) -> Meeting {
  with_prepared_topics([segment(:talk, 25), segment(:discussion, 2)], shortest_turn)
}

// The turns fail between two segments, which generated meetings seldom do.
pub fn nobody_for_the_third_talk() -> Meeting {
  talk = segment(:talk, 20)
  var meeting = with_equal_limits([talk, talk, segment(:talk, 20, slides: 2)])
  for who in Who.all { meeting.team.member(who).shortest_rest = 60 }
  meeting
}

// A generated meeting that's small enough to try every set of turns, with limits that often bind.
pub data SmallMeeting {
  start: StartTime,
  seconds_per_slide: FewSeconds,
  shortest_turn: FewMinutes,
  segments: List<SmallSegment>,
  first: SmallInterpreter,
  second: SmallInterpreter,
  more_parts: List<SmallPart>,
}

// A part to add to the end of a segment. `segment` counts round those that aren't reading.
pub data SmallPart { segment: u8, minutes: FewMinutes, slides: FewSlides, has_heading: Bool }

pub data SmallSegment {
  kind: Kind,
  minutes: FewMinutes,
  topic: Topic,
  slides: FewSlides,
  is_unbroken: Bool,
}

pub data SmallInterpreter {
  longest_turn: FewMinutes,
  shortest_rest: FewMinutes,
  prepared: List<Topic>,
}

pub type FewMinutes = Int where 1 <= it <= 4
pub type FewSlides = Int where 0 <= it <= 3

// Looking time then falls on both sides of a rest.
pub type FewSeconds = Int where 1 <= it <= 130

// There are four topics, and three of them have two spellings.
pub table Topic       | spelling: Str {
  caching             | "Caching"
  caching_in_capitals | "CACHING"
  cafe                | "The café"
  cafe_in_capitals    | "THE CAFÉ"
  light               | "İlk ışık"
  light_in_capitals   | "ILK IŞIK"
  rollout             | "Rollout"
}

// The segments are titled "Item 1", "Item 2" and so on.
pub fn SmallMeeting.meeting(self) -> Meeting {
  var segments = List<Segment>()
  for index, small in @segments.first_items(5) {
    segments.push(Segment {
      title: "Item {index + 1}",
      kind: small.kind,
      topic: small.topic.spelling,
      is_unbroken: small.is_unbroken,
      parts: [Part { minutes: small.minutes, slides: small.slides }],
    })
  }

  spoken = List
    .filled_by(segments.size, index => index)
    .filter(index => segments[index].kind is not :reading)
  for small in @more_parts.first_items(if spoken.is_empty() { 0 } else { 3 }) {
    edit parts = segments[spoken[small.segment % spoken.size]].parts
    parts.push(Part { minutes: small.minutes, slides: small.slides })
    if small.has_heading {
      parts[small.segment % parts.size].heading = "Aspect {parts.size}"
    }
  }

  Meeting {
    start: @start,
    seconds_per_slide: @seconds_per_slide,
    shortest_turn: @shortest_turn,
    team: Team { first: @first.interpreter("Ana"), second: @second.interpreter("Ben") },
    segments,
  }
}

fn SmallInterpreter.interpreter(self, name: Str) -> Interpreter {
  Interpreter {
    name,
    longest_turn: @longest_turn,
    shortest_rest: @shortest_rest,
    prepared_topics: @prepared.first_items(2).map(topic => topic.spelling),
  }
}
