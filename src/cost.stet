// What makes one set of turns better than another, when both keep the limits.
import ./meeting { Interpreter, Meeting, Minutes, Who }
import ./timeline { Boundary, SpokenMinute }
import ./turns { Turn }

// Less is better. Each field only breaks ties in the ones above it.
pub data Cost {
  // The shortest turn is a cost and not a limit, so that it never leaves a meeting without turns.
  short_turns: Int = 0,
  // How many minutes those turns lack, in all.
  shortfall: Int = 0,
  handovers_in_mid_flow: Int = 0,
  unprepared_minutes: Int = 0,
  turns: Int = 0,
  turns_begun_at_pauses: Int = 0,
  // Turns that follow one of the same interpreter's, after a long silence.
  repeats: Int = 0,
  // The sum of the squares of the turns' lengths, which is least when they're equal.
  unevenness: Int = 0,
}

pub Cost is Ordered

// Gives the cost of any turn in one meeting, in constant time.
pub type Scorer {
  pub readonly shortest_turn: Minutes,
  boundaries: List<Boundary>,
  // For each position, how many of the minutes before it that interpreter hasn't prepared for.
  first_unprepared: List<Int>,
  second_unprepared: List<Int>,
}

pub fn Scorer.new(meeting: Meeting, spoken: [SpokenMinute]) -> Scorer {
  claim result.shortest_turn == meeting.shortest_turn

  Scorer {
    shortest_turn: meeting.shortest_turn,
    boundaries: spoken.map(minute => minute.boundary),
    first_unprepared: unprepared_totals(meeting.team.first, meeting, spoken),
    second_unprepared: unprepared_totals(meeting.team.second, meeting, spoken),
  }
}

fn unprepared_totals(
  interpreter: Interpreter,
  meeting: Meeting,
  spoken: [SpokenMinute],
) -> List<Int> {
  is_prepared = meeting.segments.map(segment => interpreter.has_prepared(segment.topic))
  var totals: List<Int> = [0]
  for position, minute in spoken {
    totals.push(totals[position] + Int(not is_prepared[minute.segment]))
  }

  totals
}

// Adds a turn to the cost of those before it. `next` has the turn after it, if there is one.
pub fn Scorer.add_turn(self, before: Cost, turn: Turn, next: Who?) -> Cost {
  claim result.short_turns == before.short_turns + Int(turn.end - turn.start < @shortest_turn)

  unprepared = if turn.who is :first { @first_unprepared[..] } else { @second_unprepared[..] }
  boundary = @boundaries[turn.start]
  shortfall = max(@shortest_turn - turn.length(), 0)
  Cost {
    short_turns: before.short_turns + Int(shortfall > 0),
    shortfall: before.shortfall + shortfall,
    handovers_in_mid_flow: before.handovers_in_mid_flow + Int(boundary is :mid_flow),
    unprepared_minutes: before.unprepared_minutes + unprepared[turn.end] - unprepared[turn.start],
    turns: before.turns + 1,
    turns_begun_at_pauses: before.turns_begun_at_pauses + Int(boundary is :pause | :unbroken_pause),
    repeats: before.repeats + Int(next == turn.who),
    unevenness: before.unevenness + turn.length() * turn.length(),
  }
}
