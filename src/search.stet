// Finds the best turns, by dynamic programming over the spoken minutes.
//
// When a turn begins, all that matters about the past is when the other interpreter will be rested.
// So for each minute, the search keeps the cheapest way to get there for each interpreter and each
// such time. There are usually just two.
import ./cost { Cost }
import ./meeting { Team, Who }
import ./timeline { SpokenMinute }
import ./turns { Turn }

// A way to cover everything before some position, after which `who` may begin a turn.
data Opening {
  who: Who,
  // This is never earlier than the position's own time, so that equal prospects compare as equal.
  other_rested_at: Int,
  cost: Cost,
  // Where the turn before it began. This is none at the start of the meeting.
  previous: Link?,
}

// The opening at `openings[position][index]`.
data Link { position: Size, index: Size }

// Returns the best turns that keep the limits. If none can cover the whole meeting, they cover as
// much of its beginning as any can.
pub fn best_turns(spoken: [SpokenMinute], team: Team) -> List<Turn> {
  var openings = List<List<Opening>>()
  for _ in spoken { openings.push(next_openings(openings, spoken, team)) }

  last = best_last_turn(openings, spoken, team) else return []
  trace_back(
    openings,
    last,
    reach(last.position, openings[last.position][last.index].who, spoken, team),
  )
}

// Returns the openings at the position that follows those in `openings`.
fn next_openings(openings: [List<Opening>], spoken: [SpokenMinute], team: Team) -> List<Opening> {
  end = openings.size
  if spoken[end].boundary is :inside_unbroken { return [] }
  if end == 0 {
    return Who.all.map(who => Opening {
      who,
      other_rested_at: spoken[0].at,
      cost: Cost {},
      previous: none,
    })
  }

  var found = List<Opening>()
  longest_turn = max(team.first.longest_turn, team.second.longest_turn)
  for start in max(end - longest_turn, 0)..end {
    for index, opening in openings[start] {
      turn = Turn { who: opening.who, start, end }
      for who in Who.all {
        other_rested_at = hand_over(opening, turn, who, spoken, team) else continue
        cost = opening.cost.with_turn(turn, spoken)
        previous = Link { position: start, index }
        keep_cheapest(edit found, Opening { who, other_rested_at, cost, previous })
      }
    }
  }

  found
}

// If `turn` can be taken from `opening` and be followed by a turn of `next`, this returns when the
// interpreter who isn't `next` will be rested.
fn hand_over(opening: Opening, turn: Turn, next: Who, spoken: [SpokenMinute], team: Team) -> Int? {
  signer = team.member(turn.who)
  if turn.length() > signer.longest_turn { return none }

  now = spoken[turn.end].at
  signer_rested_at = spoken[turn.end - 1].at + 1 + signer.shortest_rest
  (next_rested_at, other_rested_at) = if next == turn.who {
    (signer_rested_at, opening.other_rested_at)
  } else {
    (opening.other_rested_at, signer_rested_at)
  }

  if next_rested_at <= now { max(other_rested_at, now) } else { none }
}

fn keep_cheapest(edit found: List<Opening>, opening: Opening) {
  index = found.find_where(rival => {
    rival.who == opening.who and rival.other_rested_at == opening.other_rested_at
  }) else return found.push(opening)

  if opening.cost < found[index].cost { found[index] = opening }
}

// Where a turn that begins at `start` has to end, at the latest.
fn reach(start: Size, who: Who, spoken: [SpokenMinute], team: Team) -> Size {
  min(start + team.member(who).longest_turn, spoken.size)
}

// Returns the opening from which one more turn gets furthest, and of those the cheapest.
fn best_last_turn(openings: [List<Opening>], spoken: [SpokenMinute], team: Team) -> Link? {
  var best: Link? = none, best_end = 0, best_cost = Cost {}
  for start, here in openings {
    for index, opening in here {
      end = reach(start, opening.who, spoken, team)
      cost = opening.cost.with_turn(Turn { who: opening.who, start, end }, spoken)
      if end > best_end or (end == best_end and cost < best_cost) {
        (best, best_end, best_cost) = (Link { position: start, index }, end, cost)
      }
    }
  }

  best
}

// Returns the turns that lead to the opening at `last`, and then the one from there to `end`.
fn trace_back(openings: [List<Opening>], last: Link, end: Size) -> List<Turn> {
  var link = last
  var turns: List<Turn> = [
    Turn { who: openings[last.position][last.index].who, start: last.position, end },
  ]
  while openings[link.position][link.index].previous is some(previous) {
    who = openings[previous.position][previous.index].who
    turns.insert(0, Turn { who, start: previous.position, end: link.position })
    link = previous
  }

  turns
}
