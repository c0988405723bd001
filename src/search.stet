// Finds the best turns, by dynamic programming over the spoken minutes.
//
// When a turn begins, all that matters about the past is when the other interpreter will be rested.
// So for each minute, the search keeps a way to get there unless another is as cheap and has them
// rested as soon. That usually leaves one for each interpreter.
import ./cost { Cost, Scorer }
import ./meeting { Team, Who }
import ./timeline { SpokenMinute, is_in_order }
import ./turns {
  Turn, are_allowed, covered, get_furthest, have_fewest_short, keep_limits, longest_turn, rested_at,
  short_count, time_at,
}

part proofs/search

// A way to cover everything before some position, after which `who` may begin a turn.
data Opening {
  who: Who,
  // This is never earlier than the position's own time, so that equal prospects compare as equal.
  other_rested_at: Int,
  cost: Cost,
  // Where the turn before it began. This is none at the start of the meeting.
  previous: Link?,
}

// The opening at `openings[position][index]`.
data Link { position: Size, index: Size }

// Returns the best turns that keep the limits. If none can cover the whole meeting, they cover as
// much of its beginning as any can.
pub fn best_turns(spoken: [SpokenMinute], team: Team, scorer: Scorer) -> List<Turn> {
  proved require is_in_order(spoken)
  claim keep_limits(result, spoken, team)
  claim get_furthest(result, spoken, team)
  claim have_fewest_short(result, scorer.shortest_turn, spoken, team)
  claim terminates

  var openings = List<List<Opening>>()
  while openings.size < spoken.size {
    // Each opening that's kept can be reached, and none that's needed is missing.
    invariant are_reached(openings, spoken, team) and are_complete(openings, spoken, team, scorer)

    openings.push(next_openings(openings, spoken, team, scorer))
  }

  (last, end) = best_last_turn(openings, spoken, team, scorer)
  proof no_turns_pass(end, openings, spoken, team, scorer)
  link = last else return []
  proof no_turns_have_fewer_short(link, end, openings, spoken, team, scorer)
  trace_back(openings, link, end, spoken, team, scorer)
}

// Returns the openings at the position that follows those in `openings`.
fn next_openings(
  openings: [List<Opening>],
  spoken: [SpokenMinute],
  team: Team,
  scorer: Scorer,
) -> List<Opening> {
  proved require openings.size < spoken.size
  claim every opening in result { is_reached(opening, openings.size, openings, spoken, team) }
  claim every opening in result { is_counted(opening, openings.size, openings, scorer) }
  claim misses_none(result, openings.size, openings, spoken, team, scorer)

  end = openings.size
  if spoken[end].boundary is :inside_unbroken { return [] }
  if end == 0 {
    return Who.all.map(who => Opening {
      who,
      other_rested_at: spoken[0].at,
      cost: Cost {},
      previous: none,
    })
  }

  var found = List<Opening>()
  longest = max(team.first.longest_turn, team.second.longest_turn)
  for start in max(end - longest, 0)..end {
    invariant every done in 0..start {
      every opening in openings[done] {
        follows_up(found, opening, done, end, :first, spoken, team, scorer)
          and follows_up(found, opening, done, end, :second, spoken, team, scorer)
      }
    }

    spec found_before = found
    for index, opening in openings[start] {
      invariant offers_as_much(found, found_before)

      turn = Turn { who: opening.who, start, end }
      for who in Who.all {
        other_rested_at = hand_over(opening, turn, who, spoken, team) else continue
        cost = scorer.add_turn(opening.cost, turn, who)
        previous = Link { position: start, index }
        keep_unbeaten(edit found, Opening { who, other_rested_at, cost, previous })
      }
    }
  }

  found
}

// If `turn` can be taken from `opening` and be followed by a turn of `next`, this returns when the
// interpreter who isn't `next` will be rested.
fn hand_over(opening: Opening, turn: Turn, next: Who, spoken: [SpokenMinute], team: Team) -> Int? {
  signer = team.member(turn.who)
  if turn.length() > signer.longest_turn { return none }
  if next != turn.who and spoken[turn.end].boundary is :unbroken_pause { return none }

  now = spoken[turn.end].at
  signer_rested_at = spoken[turn.end - 1].at + 1 + signer.shortest_rest
  (next_rested_at, other_rested_at) = if next == turn.who {
    (signer_rested_at, opening.other_rested_at)
  } else {
    (opening.other_rested_at, signer_rested_at)
  }

  if next_rested_at <= now { max(other_rested_at, now) } else { none }
}

fn keep_unbeaten(edit found: List<Opening>, opening: Opening) {
  claim every kept in found { kept == opening or (old found).has(kept) }
  claim offers(found, opening.who, opening.other_rested_at, opening.cost.short_turns)
  claim offers_as_much(found, old found)

  if found.any(rival => is_as_good(rival, opening)) { return }
  found.retain(rival => not is_as_good(opening, rival))
  found.push(opening)
}

fn is_as_good(a: Opening, b: Opening) -> Bool {
  a.who == b.who and a.other_rested_at <= b.other_rested_at and a.cost <= b.cost
}

// Returns the opening from which one more turn gets furthest, and where that turn ends. Of several,
// it returns the cheapest.
fn best_last_turn(
  openings: [List<Opening>],
  spoken: [SpokenMinute],
  team: Team,
  scorer: Scorer,
) -> (Link?, Size) {
  proved require openings.size == spoken.size
  claim none_pass(result.1, openings, spoken, team)
  claim is_last_turn(result.0, result.1, openings, spoken, team)
  claim if result.0 is some(last) {
    none_have_fewer(
      short_through(last, result.1, openings, scorer),
      result.1,
      openings,
      spoken,
      team,
      scorer,
    )
  }

  var best: Link? = none, best_end: Size = 0, best_cost = Cost {}
  for start, here in openings {
    invariant every done in 0..start {
      every earlier in openings[done] {
        is_no_better(earlier, done, best_end, best_cost.short_turns, spoken, team, scorer)
      }
    }

    for index, opening in here {
      invariant if best is some(last) {
        best_cost.short_turns == short_through(last, best_end, openings, scorer)
      }

      end = min(start + team.member(opening.who).longest_turn, spoken.size)
      cost = scorer.add_turn(opening.cost, Turn { who: opening.who, start, end }, none)
      if end > best_end or (end == best_end and cost < best_cost) {
        (best, best_end, best_cost) = (Link { position: start, index }, end, cost)
      }
    }
  }

  (best, best_end)
}

// Returns the turns that lead to the opening at `last`, and then the one from there to `end`.
fn trace_back(
  openings: [List<Opening>],
  last: Link,
  end: Size,
  spoken: [SpokenMinute],
  team: Team,
  scorer: Scorer,
) -> List<Turn> {
  proved require is_in_order(spoken) and are_reached(openings, spoken, team)
  proved require is_last_turn(last, end, openings, spoken, team)
  proved require are_counted(openings, scorer)
  claim keep_limits(result, spoken, team) and covered(result) == end
  claim short_count(result, scorer.shortest_turn) == short_through(last, end, openings, scorer)

  var link = last
  var turns: List<Turn> = [Turn { who: opening_at(link, openings).who, start: link.position, end }]
  while opening_at(link, openings).previous is some(previous) {
    invariant has_link(openings, link)
      and covered(turns) == end
      and are_allowed(turns, spoken, team)
    invariant can_follow(turns, openings[link.position][link.index], link.position, spoken)
    invariant openings[link.position][link.index].cost.short_turns
        + short_count(turns, scorer.shortest_turn)
      == short_through(last, end, openings, scorer)

    who = opening_at(previous, openings).who
    turns.insert(0, Turn { who, start: previous.position, end: link.position })
    link = previous
  }

  turns
}

fn opening_at(link: Link, openings: [List<Opening>]) -> Opening {
  openings[link.position][link.index]
}
