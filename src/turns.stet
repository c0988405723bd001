// Turns, and the limits that they have to keep.
import ./meeting { Team, Who }
import ./timeline { SpokenMinute }

// One interpreter signs the spoken minutes at positions `start..end`. Silence has no positions, so
// it can't add to a turn's length.
pub data Turn { who: Who, start: Size, end: Size }

pub fn Turn.length(self) -> Int { @end - @start }

// How many of the spoken minutes have an interpreter.
pub spec fn covered(turns: [Turn]) -> Int {
  if turns.size == 0 { 0 } else { turns[turns.size - 1].end }
}

// The turns cover the beginning of the meeting, with no gap or overlap, and within the limits.
pub spec fn keep_limits(turns: [Turn], spoken: [SpokenMinute], team: Team) -> Bool {
  (turns.size == 0 or turns[0].start == 0) and are_allowed(turns, spoken, team)
}

pub spec fn are_allowed(turns: [Turn], spoken: [SpokenMinute], team: Team) -> Bool {
  (every turn in turns { is_allowed(turn, spoken, team) })
    and (every index in 1..turns.size { may_follow(turns[index - 1], turns[index], spoken) })
    and every later in 0..turns.size {
      every earlier in 0..later {
        if turns[earlier].who == turns[later].who {
          rested_at(turns[earlier], spoken, team) <= time_at(turns[later].start, spoken)
        }
      }
    }
}

pub spec fn is_allowed(turn: Turn, spoken: [SpokenMinute], team: Team) -> Bool {
  turn.start < turn.end <= spoken.size
    and turn.end - turn.start <= longest_turn(turn.who, team)
    and spoken[turn.start].boundary is not :inside_unbroken
}

// At a pause in an unbroken segment, only the interpreter who was signing may begin a turn.
pub spec fn may_follow(earlier: Turn, later: Turn, spoken: [SpokenMinute]) -> Bool {
  later.start == earlier.end
    and (later.who == earlier.who or spoken.get(later.start)?.boundary != :unbroken_pause)
}

pub spec fn longest_turn(who: Who, team: Team) -> Int {
  if who is :first { team.first.longest_turn } else { team.second.longest_turn }
}

pub spec fn shortest_rest(who: Who, team: Team) -> Int {
  if who is :first { team.first.shortest_rest } else { team.second.shortest_rest }
}

// When this turn's interpreter has had their rest after it.
pub spec fn rested_at(turn: Turn, spoken: [SpokenMinute], team: Team) -> Int {
  time_at(turn.end - 1, spoken) + 1 + shortest_rest(turn.who, team)
}

pub spec fn time_at(position: Int, spoken: [SpokenMinute]) -> Int {
  spoken.get(position)?.at else 0
}

// No turns that keep the limits get further than these.
pub spec fn get_furthest(turns: [Turn], spoken: [SpokenMinute], team: Team) -> Bool {
  every rival: List<Turn> {
    if keep_limits(rival, spoken, team) { covered(rival) <= covered(turns) }
  }
}

pub spec fn short_count(turns: [Turn], shortest_turn: Int) -> Int {
  turns.count(turn => turn.end - turn.start < shortest_turn)
}

// No turns that keep the limits, and get as far as these, have fewer short ones.
pub spec fn have_fewest_short(
  turns: [Turn],
  shortest_turn: Int,
  spoken: [SpokenMinute],
  team: Team,
) -> Bool {
  every rival: List<Turn> {
    if keep_limits(rival, spoken, team) and covered(rival) == covered(turns) {
      short_count(turns, shortest_turn) <= short_count(rival, shortest_turn)
    }
  }
}
