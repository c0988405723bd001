// Meetings for the other tests to use.
import json
import ./meeting { Interpreter, Kind, Meeting, Minutes, Segment, Team }

pub const review_json: Str = embed "../example/meeting.json"

pub fn review() -> Meeting {
  json.try_decode<Meeting>(review_json) else panic("it's valid")
}

// The segment's title and topic are the name of its kind.
pub fn segment(kind: Kind, minutes: Minutes, is_unbroken: Bool = false) -> Segment {
  Segment { title: kind.name, kind, minutes, topic: kind.name, is_unbroken }
}

// Ana and Ben can each sign for 20 minutes, and then need 10 minutes' rest.
pub fn meeting_of(segments: [Segment]) -> Meeting {
  team = Team { first: Interpreter { name: "Ana" }, second: Interpreter { name: "Ben" } }
  Meeting { team, segments }
}

// A generated meeting that's small enough to try every set of turns, with limits that often bind.
pub data SmallMeeting {
  segments: List<SmallSegment>,
  first: SmallInterpreter,
  second: SmallInterpreter,
}

pub data SmallSegment { kind: Kind, minutes: FewMinutes, slides: FewSlides, is_unbroken: Bool }

pub data SmallInterpreter {
  longest_turn: FewMinutes,
  shortest_rest: FewMinutes,
  prepared: List<Kind>,
}

pub type FewMinutes = Int where 1 <= it <= 4
pub type FewSlides = Int where 0 <= it <= 3

pub fn SmallMeeting.meeting(self) -> Meeting {
  Meeting {
    team: Team { first: @first.interpreter("Ana"), second: @second.interpreter("Ben") },
    segments: @segments.first_items(5).map(small => Segment {
      ..segment(small.kind, small.minutes, small.is_unbroken),
      slides: small.slides,
    }),
  }
}

fn SmallInterpreter.interpreter(self, name: Str) -> Interpreter {
  Interpreter {
    name,
    longest_turn: @longest_turn,
    shortest_rest: @shortest_rest,
    prepared_topics: @prepared.map(kind => kind.name),
  }
}
