// A slow model of the running order, which goes through a meeting a minute at a time. It takes the
// plan's turns as given, and shares no code with the timeline or the stretches.
import ./meeting { Meeting, Segment, Who }
import ./turns { Turn }

// A run of minutes in one segment, in which the same thing goes on.
pub data Entry {
  at: Int,
  minutes: Int,
  part: Segment,
  doing: Doing,
  // The segment was already under way, apart from its looking time.
  is_continued: Bool = false,
  begins_turn: Bool = false,
}

// A signed minute holds the index of its turn.
pub type Doing = looking | reading | signed(Who, Size) | uncovered

pub fn story_of(meeting: Meeting, turns: [Turn]) -> List<Entry> {
  var story = List<Entry>(), now = 0, spoken = 0
  for part in meeting.segments {
    var seconds_to_look = if part.kind is :reading {
      0
    } else {
      part.slides() * meeting.seconds_per_slide
    }

    if seconds_to_look > 0 {
      story.push(Entry { at: now, minutes: 0, part, doing: :looking })
    }

    while seconds_to_look > 0 {
      seconds_to_look -= 60
      story[story.size - 1].minutes += 1
      now += 1
    }

    for offset in 0..part.minutes() {
      doing = if part.kind is :reading { Doing.reading } else { cover_for(spoken, turns) }
      if offset == 0 or story[story.size - 1].doing != doing {
        begins_turn = doing is :signed(_, index) and turns[index].start == spoken
        story.push(Entry {
          at: now,
          minutes: 0,
          part,
          doing,
          is_continued: offset > 0,
          begins_turn,
        })
      }

      story[story.size - 1].minutes += 1
      now += 1
      if part.kind is not :reading { spoken += 1 }
    }
  }

  story
}

fn cover_for(position: Int, turns: [Turn]) -> Doing {
  index = turns.find_where(turn => turn.start <= position < turn.end) else return :uncovered
  :signed(turns[index].who, index)
}

pub fn Entry.ends(self) -> Int { @at + @minutes }

pub fn Entry.signer(self) -> Who? {
  if @doing is :signed(who, _) { who } else { none }
}

pub fn Entry.turn(self) -> Size? {
  if @doing is :signed(_, index) { index } else { none }
}

// What the screen and the turn sheet should say of an interpreter's work.
pub fn totals_for(who: Who, story: [Entry], meeting: Meeting) -> Text {
  one = meeting.team.member(who)
  signed = story.filter(entry => entry.signer() == who)
  turns = signed.count(entry => entry.begins_turn)
  "{one.name} signs {signed.sum(entry => entry.minutes)} min in {turns.with_noun("turn", "turns")} "
    + "(limits: {one.longest_turn} min a turn, {one.shortest_rest} min of rest)"
}

// Returns the text with a single space between its words.
pub fn squeezed(text: Str) -> Text { text.words().list().join(" ") }
