// Words that the screen and the printed sheets share.
import ./clock
import ./meeting { Who }
import ./plan { Cause, Failure, Plan, turn_needed }
import ./stretches
import ./timeline { Boundary }

pub fn time(plan: Plan, elapsed: Int) -> Text { clock.time_of_day(plan.meeting.start, elapsed) }

// The most columns that any of the plan's times takes.
pub fn time_width(plan: Plan) -> Size { time(plan, plan.length()).size }

// The number is the key for their preparation, and tells them apart if their names are cut short.
pub fn numbered_name(plan: Plan, who: Who) -> Text {
  "{Int(who) + 1} {plan.meeting.team.member(who).name}"
}

// Such as "2: Eviction". Parts are numbered from 1.
pub fn numbered_heading(plan: Plan, slot_index: Size) -> Text {
  number = plan.slots[slot_index].part + 1
  if plan.part_in(slot_index).heading is some(heading) { "{number}: {heading}" } else { "{number}" }
}

// The segment's title, and which part this is if it's divided.
pub fn title(plan: Plan, slot_index: Size) -> Text {
  segment = plan.segment_in(slot_index)
  if not segment.is_divided() { return segment.title }
  "{segment.title}, part {numbered_heading(plan, slot_index)}"
}

// What to show in a slot's looking time. An undivided segment's slides are only counted.
pub fn slides(plan: Plan, slot_index: Size) -> Text {
  count = plan.part_in(slot_index).slides
  if not plan.segment_in(slot_index).is_divided() { return count.with_noun("slide", "slides") }
  before = plan.slots[slot_index].slides_before
  if count == 1 { "slide {before + 1}" } else { "slides {before + 1} to {before + count}" }
}

pub fn span(plan: Plan) -> Text { "{time(plan, 0)} to {time(plan, plan.length())}" }

// An interpreter's limits, and how much the plan asks of them.
pub fn workload(plan: Plan, who: Who) -> Text {
  interpreter = plan.meeting.team.member(who)
  turns = plan.turns.filter(turn => turn.who == who)
  "{interpreter.name} signs {turns.sum(turn => turn.length())} min in {turns.size.with_noun("turn", "turns")} "
    + "(limits: {interpreter.longest_turn} min a turn, {interpreter.shortest_rest} min of rest)"
}

pub fn success(plan: Plan) -> Text {
  if plan.turns.is_empty() { return "There's nothing to interpret yet." }
  in_mid_flow = handovers_at(:mid_flow, plan)
  at_pauses = handovers_at(:pause, plan)
  "The turns fit the limits, with "
    + (if in_mid_flow == 0 {
      "no handover"
    } else {
      in_mid_flow.with_noun("handover", "handovers")
    })
    + " in mid-flow and "
    + match at_pauses {
      0 => "none at a pause."
      1 => "1 at a pause."
      else => "{at_pauses} at pauses."
    }
}

fn handovers_at(boundary: Boundary, plan: Plan) -> Int {
  var count = 0
  for index, turn in plan.turns {
    is_there = plan.spoken[turn.start].boundary == boundary
    if is_there and stretches.begins_with_handover(plan, index) { count += 1 }
  }

  count
}

// Returns none if every turn is long enough, or if there's a failure to show instead.
pub fn short_turns(plan: Plan) -> Text? {
  if plan.failure() is not none { return none }
  shortest = plan.meeting.shortest_turn
  short = plan.turns.filter(turn => turn.length() < shortest)
  at = time(plan, plan.starts(try short.first()))
  if short.size == 1 {
    "The turn at {at} is under {shortest} min. No choice of turns can avoid a short one."
  } else {
    "{short.size} turns are under {shortest} min, the first at {at}. No choice of turns has fewer."
  }
}

// Says where the turns fail, why, and what would help.
pub fn failure(plan: Plan, failure: Failure) -> Text {
  terms = terms_for(plan.segment_in(failure.slot_index).is_divided())
  is_partway = failure.at > plan.segment_starts(failure.slot_index)
  "The turns fail at {time(plan, failure.at)}, in “{title(plan, failure.slot_index)}”. "
    + "{reason(plan, failure, terms)} {advice(failure.cause, is_partway, terms)}"
}

// How a failure's sentences speak of its segment.
data Terms { it: Str, it_is: Str, split_it: Str }

// Once a part has been named, "it" would be taken for that part, and "split" for marking a pause.
table terms_for(is_divided: Bool) -> Terms {
  false => Terms { it: "it", it_is: "It's", split_it: "split it" }
  true  => Terms { it: "the segment", it_is: "The segment is", split_it: "make two segments of it" }
}

fn reason(plan: Plan, failure: Failure, terms: Terms) -> Text {
  segment = plan.segment_in(failure.slot_index)
  tired = plan.meeting.team.member(failure.tired)
  other = plan.meeting.team.member(failure.tired.other())
  match failure.cause {
    :too_long => {
      limits = "{tired.name} can sign for {tired.longest_turn} min and "
        + "{other.name} for {other.longest_turn}."
      if not segment.is_divided() {
        return "{terms.it_is} {segment.minutes()} min and unbroken, but {limits}"
      }

      // Its pauses may be rests, so its length doesn't say how long a turn it needs.
      tired_needs = turn_needed(failure.tired, segment, plan.meeting)
      other_needs = turn_needed(failure.tired.other(), segment, plan.meeting)
      "{terms.it_is} unbroken, so {tired.name} would have to sign {tired_needs} min without a "
        + "rest, or {other.name} {other_needs}. But {limits}"
    }
    :nobody_fresh => "{terms.it_is} unbroken, and nobody who could sign all {segment.minutes()} "
      + "min can be rested by {time(plan, plan.segment_starts(failure.slot_index))}."
    :still_resting => "{tired.name} has signed for {tired.longest_turn} min, and {other.name} "
      + "hasn't had {other.shortest_rest} min of rest."
  }
}

// Reading can only go between segments, and a shorter segment still needs someone to begin it. So
// what helps depends on whether the turns get partway through the segment, even if only to a pause.
fn advice(cause: Cause, is_partway: Bool, terms: Terms) -> Text {
  match cause {
    :too_long => {
      shorten = "Shorten {terms.it}, or allow a handover inside it."
      if is_partway { return shorten }
      "{shorten} It also needs silent reading before it, since neither is rested by then."
    }
    :nobody_fresh => "Move {terms.it}, or put silent reading before it."
    :still_resting if is_partway =>
      "Shorten {terms.it}, or {terms.split_it} at that time with silent reading in between."
    :still_resting => "Put silent reading before that time."
  }
}
