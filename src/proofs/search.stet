// Why the search is right. Each opening that it keeps can be reached within the limits, and each
// way to go on from an opening leads to one that it keeps, or to a better one.
part of search

// A turn from `opening` at `start` to `end` is within the limits, and `next` can begin one there.
spec fn can_hand_over(
  opening: Opening,
  start: Size,
  end: Size,
  next: Who,
  spoken: [SpokenMinute],
  team: Team,
) -> Bool {
  turn = Turn { who: opening.who, start, end }
  ready = if next == opening.who { rested_at(turn, spoken, team) } else { opening.other_rested_at }
  start < end
    and end - start <= longest_turn(opening.who, team)
    and ready <= time_at(end, spoken)
    and (next == opening.who or spoken.get(end)?.boundary != :unbroken_pause)
}

// When the one who isn't `next` is rested, after such a turn.
spec fn other_rested_after(
  opening: Opening,
  start: Size,
  end: Size,
  next: Who,
  spoken: [SpokenMinute],
  team: Team,
) -> Int {
  turn = Turn { who: opening.who, start, end }
  ready = if next == opening.who { opening.other_rested_at } else { rested_at(turn, spoken, team) }
  max(ready, time_at(end, spoken))
}

spec fn has_link(openings: [List<Opening>], link: Link) -> Bool {
  link.position < openings.size and link.index < openings[link.position].size
}

// The opening is at the start of the meeting, or follows by one turn from the one that it links to.
spec fn is_reached(
  opening: Opening,
  position: Size,
  openings: [List<Opening>],
  spoken: [SpokenMinute],
  team: Team,
) -> Bool {
  if position >= spoken.size or spoken[position].boundary is :inside_unbroken { return false }
  link = opening.previous else return position == 0
  if not has_link(openings, link) { return false }
  before = openings[link.position][link.index]
  can_hand_over(before, link.position, position, opening.who, spoken, team)
    and opening.other_rested_at
      == other_rested_after(before, link.position, position, opening.who, spoken, team)
}

// How many turns are short, after one more from `opening` at `start` to `end`.
spec fn short_after(opening: Opening, start: Int, end: Int, scorer: Scorer) -> Int {
  opening.cost.short_turns + Int(end - start < scorer.shortest_turn)
}

// The same, for the opening at `link`.
spec fn short_through(link: Link, end: Int, openings: [List<Opening>], scorer: Scorer) -> Int {
  if not has_link(openings, link) { return 0 }
  short_after(openings[link.position][link.index], link.position, end, scorer)
}

// The opening's cost counts the short turns that lead to it.
spec fn is_counted(
  opening: Opening,
  position: Size,
  openings: [List<Opening>],
  scorer: Scorer,
) -> Bool {
  link = opening.previous else return opening.cost.short_turns == 0
  has_link(openings, link)
    and opening.cost.short_turns == short_through(link, position, openings, scorer)
}

spec fn offers(found: [Opening], who: Who, other_rested_at: Int, short_turns: Int) -> Bool {
  any opening in found {
    opening.who == who
      and opening.other_rested_at <= other_rested_at
      and opening.cost.short_turns <= short_turns
  }
}

spec fn offers_as_much(found: [Opening], before: [Opening]) -> Bool {
  every kept in before {
    offers(found, kept.who, kept.other_rested_at, kept.cost.short_turns)
  }
}

// If `next` can follow a turn from `opening`, then `found` has an opening for that.
spec fn follows_up(
  found: [Opening],
  opening: Opening,
  start: Size,
  end: Size,
  next: Who,
  spoken: [SpokenMinute],
  team: Team,
  scorer: Scorer,
) -> Bool {
  not can_hand_over(opening, start, end, next, spoken, team)
    or offers(
      found,
      next,
      other_rested_after(opening, start, end, next, spoken, team),
      short_after(opening, start, end, scorer),
    )
}

// `found` has every opening that there is at `end`.
spec fn misses_none(
  found: [Opening],
  end: Size,
  openings: [List<Opening>],
  spoken: [SpokenMinute],
  team: Team,
  scorer: Scorer,
) -> Bool {
  if end >= spoken.size or end > openings.size { return false }
  if spoken[end].boundary is :inside_unbroken { return true }
  if end == 0 {
    return offers(found, :first, spoken[0].at, 0) and offers(found, :second, spoken[0].at, 0)
  }

  every start in 0..end {
    every opening in openings[start] {
      follows_up(found, opening, start, end, :first, spoken, team, scorer)
        and follows_up(found, opening, start, end, :second, spoken, team, scorer)
    }
  }
}

spec fn are_reached(openings: [List<Opening>], spoken: [SpokenMinute], team: Team) -> Bool {
  every position, here in openings {
    every opening in here { is_reached(opening, position, openings, spoken, team) }
  }
}

spec fn are_counted(openings: [List<Opening>], scorer: Scorer) -> Bool {
  every position, here in openings {
    every opening in here { is_counted(opening, position, openings, scorer) }
  }
}

spec fn are_complete(
  openings: [List<Opening>],
  spoken: [SpokenMinute],
  team: Team,
  scorer: Scorer,
) -> Bool {
  every position, here in openings { misses_none(here, position, openings, spoken, team, scorer) }
}

// The opening lets the turn at `index` begin, and keeps the other interpreter waiting no longer
// than the turns before it do.
spec fn matches(
  opening: Opening,
  turns: [Turn],
  index: Int,
  spoken: [SpokenMinute],
  team: Team,
) -> Bool {
  turn = turns.get(index) else return false
  opening.who == turn.who
    and (opening.other_rested_at <= time_at(turn.start, spoken) or any earlier in 0..index {
      turns[earlier].who != turn.who
        and opening.other_rested_at <= rested_at(turns[earlier], spoken, team)
    })
}

// Whatever turns keep the limits, the search has an opening for each of them, with no more
// short turns before it.
proof fn has_opening_for(
  turns: [Turn],
  index: Int,
  openings: [List<Opening>],
  spoken: [SpokenMinute],
  team: Team,
  scorer: Scorer,
) {
  require is_in_order(spoken),
    openings.size == spoken.size,
    are_complete(openings, spoken, team, scorer)
  require keep_limits(turns, spoken, team), 0 <= index < turns.size
  claim any opening in openings[turns[index].start] {
    matches(opening, turns, index, spoken, team)
      and opening.cost.short_turns <= short_count(turns[..index], scorer.shortest_turn)
  }

  decreases index

  turn = turns[index]
  prove misses_none(openings[turn.start], turn.start, openings, spoken, team, scorer)
  if index > 0 {
    has_opening_for(turns, index - 1, openings, spoken, team, scorer)
  }
}

// No turn from any opening gets past `end`.
spec fn none_pass(end: Int, openings: [List<Opening>], spoken: [SpokenMinute], team: Team) -> Bool {
  every start, here in openings {
    every opening in here {
      min(start + longest_turn(opening.who, team), spoken.size) <= end
    }
  }
}

proof fn no_turns_pass(
  end: Int,
  openings: [List<Opening>],
  spoken: [SpokenMinute],
  team: Team,
  scorer: Scorer,
) {
  require is_in_order(spoken),
    openings.size == spoken.size,
    are_complete(openings, spoken, team, scorer)
  require end >= 0, none_pass(end, openings, spoken, team)
  claim every rival: List<Turn> {
    if keep_limits(rival, spoken, team) { covered(rival) <= end }
  } by {
    if rival.size > 0 and keep_limits(rival, spoken, team) {
      has_opening_for(rival, rival.size - 1, openings, spoken, team, scorer)
    }
  }
}

// A last turn from `opening` stops before `end`, or gets there with no fewer short turns in all.
spec fn is_no_better(
  opening: Opening,
  start: Int,
  end: Int,
  short_turns: Int,
  spoken: [SpokenMinute],
  team: Team,
  scorer: Scorer,
) -> Bool {
  reach = min(start + longest_turn(opening.who, team), spoken.size)
  reach < end or (reach == end and short_turns <= short_after(opening, start, end, scorer))
}

// No turn from any opening gets to `end` with fewer short turns in all.
spec fn none_have_fewer(
  short_turns: Int,
  end: Int,
  openings: [List<Opening>],
  spoken: [SpokenMinute],
  team: Team,
  scorer: Scorer,
) -> Bool {
  every start, here in openings {
    every opening in here {
      is_no_better(opening, start, end, short_turns, spoken, team, scorer)
    }
  }
}

proof fn no_turns_have_fewer_short(
  last: Link,
  end: Int,
  openings: [List<Opening>],
  spoken: [SpokenMinute],
  team: Team,
  scorer: Scorer,
) {
  require is_in_order(spoken),
    openings.size == spoken.size,
    are_complete(openings, spoken, team, scorer)

  spec fewest = short_through(last, end, openings, scorer)

  require end > 0, none_pass(end, openings, spoken, team)
  require none_have_fewer(fewest, end, openings, spoken, team, scorer)

  claim every rival: List<Turn> {
    if keep_limits(rival, spoken, team) and covered(rival) == end {
      fewest <= short_count(rival, scorer.shortest_turn)
    }
  } by {
    if rival.size > 0 and keep_limits(rival, spoken, team) {
      has_opening_for(rival, rival.size - 1, openings, spoken, team, scorer)
    }
  }
}

// A turn from the opening at `last` may end at `end`. With no opening, nothing is covered.
spec fn is_last_turn(
  last: Link?,
  end: Size,
  openings: [List<Opening>],
  spoken: [SpokenMinute],
  team: Team,
) -> Bool {
  link = last else return end == 0
  has_link(openings, link)
    and link.position < end <= spoken.size
    and end - link.position <= longest_turn(openings[link.position][link.index].who, team)
}

// The turns begin at this opening, and don't call on the other interpreter too soon.
spec fn can_follow(
  turns: [Turn],
  opening: Opening,
  position: Size,
  spoken: [SpokenMinute],
) -> Bool {
  turns.size > 0
    and turns[0].start == position
    and turns[0].who == opening.who
    and every turn in turns {
      turn.start >= position
        and (turn.who == opening.who or opening.other_rested_at <= time_at(turn.start, spoken))
    }
}
