// A slow model of the running order, which goes through a meeting a minute at a time. It takes the
// plan's turns as given, and shares no code with the timeline or the stretches.
import ./meeting { Meeting, Segment, Who }
import ./plain { clock_time }
import ./turns { Turn }

// A run of minutes in one part, in which the same thing goes on.
pub data Entry {
  at: Int,
  minutes: Int,
  segment: Segment,
  // This counts from 1, as the numbers of the part's slides do.
  part: Int,
  slides: List<Int>,
  doing: Doing,
  // The part was already under way, apart from its looking time.
  is_continued: Bool = false,
  begins_turn: Bool = false,
}

// A signed minute holds the index of its turn.
pub type Doing = looking | reading | signed(Who, Size) | uncovered

pub fn story_of(meeting: Meeting, turns: [Turn]) -> List<Entry> {
  var story = List<Entry>(), now = 0, spoken = 0
  for segment in meeting.segments {
    var unseen = List.filled_by(segment.parts.sum(part => Int(part.slides)), index => index + 1)
    is_reading = segment.kind is :reading
    for part_index, part in segment.parts {
      slides = List.filled_by(part.slides, _ => unseen.remove(0))
      looking = Entry {
        at: now,
        minutes: 0,
        segment,
        part: part_index + 1,
        slides,
        doing: :looking,
      }

      var seconds_to_look = if is_reading { 0 } else { part.slides * meeting.seconds_per_slide }
      if seconds_to_look > 0 { story.push(looking) }
      while seconds_to_look > 0 {
        seconds_to_look -= 60
        story[story.size - 1].minutes += 1
        now += 1
      }

      for offset in 0..part.minutes {
        doing = if is_reading { Doing.reading } else { cover_for(spoken, turns) }
        if offset == 0 or story[story.size - 1].doing != doing {
          begins_turn = doing is :signed(_, index) and turns[index].start == spoken
          story.push(Entry { ..looking, at: now, doing, is_continued: offset > 0, begins_turn })
        }

        story[story.size - 1].minutes += 1
        now += 1
        if not is_reading { spoken += 1 }
      }
    }
  }

  story
}

fn cover_for(position: Int, turns: [Turn]) -> Doing {
  index = turns.find_where(turn => turn.start <= position < turn.end) else return :uncovered
  :signed(turns[index].who, index)
}

pub fn Entry.ends(self) -> Int { @at + @minutes }

pub fn Entry.is_in_parts(self) -> Bool { @segment.parts.size > 1 }

pub fn Entry.number_and_heading(self) -> Text {
  heading = @segment.parts[@part - 1].heading else return "{@part}"
  "{@part}: {heading}"
}

pub fn Entry.title(self) -> Text {
  if @is_in_parts() { "{@segment.title}, part {@number_and_heading()}" } else { @segment.title }
}

pub fn Entry.slides_to_show(self) -> Text {
  if not @is_in_parts() { return @slides.size.with_noun("slide", "slides") }
  if @slides is [only] {
    "slide {only}"
  } else {
    "slides {@slides[0]} to {@slides[@slides.size - 1]}"
  }
}

pub fn Entry.signer(self) -> Who? {
  if @doing is :signed(who, _) { who } else { none }
}

pub fn Entry.turn(self) -> Size? {
  if @doing is :signed(_, index) { index } else { none }
}

// What the screen and the turn sheet should say of an interpreter's work.
pub fn totals_for(who: Who, story: [Entry], meeting: Meeting) -> Text {
  one = meeting.team.member(who)
  signed = story.filter(entry => entry.signer() == who)
  turns = signed.count(entry => entry.begins_turn)
  "{one.name} signs {signed.sum(entry => entry.minutes)} min in {turns.with_noun("turn", "turns")} "
    + "(limits: {one.longest_turn} min a turn, {one.shortest_rest} min of rest)"
}

// What the screen and the turn sheet should say of short turns, if anything.
pub fn short_turns_in(story: [Entry], meeting: Meeting) -> Text? {
  if story.any(entry => entry.doing is :uncovered) { return none }
  short = story.filter(first => {
    signed = story.filter(entry => entry.turn() == first.turn()).sum(entry => entry.minutes)
    first.begins_turn and signed < meeting.shortest_turn
  })

  at = clock_time(meeting, (try short.first()).at)
  under = "under {meeting.shortest_turn} min"
  match short.size {
    1 => "The turn at {at} is {under}. No choice of turns can avoid a short one."
    else => "{short.size} turns are {under}, the first at {at}. No choice of turns has fewer."
  }
}
