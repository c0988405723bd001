// Why the reason for a failure is true: if it weren't, some other turns would get further than the
// plan's, and none do.
part of plan

// No turn that can begin at all could be kept up through the minute at which the plan fails.
proof fn falls_short(plan: Plan, rival: [Turn], index: Int) {
  require covered(plan.turns) < plan.spoken.size
  require keep_limits(rival, plan.spoken, plan.meeting.team), 0 <= index < rival.size
  claim rival[index].start + longest_turn(rival[index].who, plan.meeting.team)
    <= covered(plan.turns)

  turn = rival[index]
  end = min(turn.start + longest_turn(turn.who, plan.meeting.team), plan.spoken.size)
  longer = rival[..index] + [Turn { who: turn.who, start: turn.start, end }]
  prove keep_limits(longer, plan.spoken, plan.meeting.team)
}

// Only silence comes before the first spoken minute, so it isn't inside a segment.
proof fn has_a_first_turn(plan: Plan) {
  require plan.spoken.size > 0
  claim plan.turns.size > 0

  prove keep_limits([Turn { who: :first, start: 0, end: 1 }], plan.spoken, plan.meeting.team)
}

// Where a handover is allowed, only a lack of rest can stop the other interpreter taking over.
proof fn other_is_resting(plan: Plan) {
  require plan.turns.size > 0, covered(plan.turns) < plan.spoken.size

  spec last = plan.turns[plan.turns.size - 1]
  claim plan.spoken[last.end].boundary is :unbroken_pause | :inside_unbroken
    or any turn in plan.turns {
      turn.who != last.who
        and plan.spoken[last.end].at < rested_at(turn, plan.spoken, plan.meeting.team)
    }

  more = plan.turns + [Turn { who: last.who.other(), start: last.end, end: last.end + 1 }]
  turns_take_time(plan, plan.turns, plan.turns.size - 1)
  prove not keep_limits(more, plan.spoken, plan.meeting.team)
}

// There are no more turns than minutes, so a list has room for another.
proof fn turns_take_time(plan: Plan, turns: [Turn], index: Int) {
  require keep_limits(turns, plan.spoken, plan.meeting.team), 0 <= index < turns.size
  claim index < turns[index].end
  decreases index

  if index > 0 { turns_take_time(plan, turns, index - 1) }
}

proof fn nobody_can_begin_the_failing_segment(plan: Plan) {
  require covered(plan.turns) < plan.spoken.size

  spec failing = plan.spoken[covered(plan.turns)].slot_index

  require plan.slots[failing].part <= failing

  claim nobody_can_begin(
    plan.slots[failing - plan.slots[failing].part].starts,
    plan.meeting.segments[plan.slots[failing].segment],
    plan,
  )

  spec starts = plan.slots[failing - plan.slots[failing].part].starts
  spec segment = plan.meeting.segments[plan.slots[failing].segment]
  prove every rival: List<Turn> {
    if keep_limits(rival, plan.spoken, plan.meeting.team) {
      every turn in rival {
        time_at(turn.start, plan.spoken) != starts
          or not could_sign_alone(turn.who, segment, plan.meeting)
      }
    }
  } by {
    if keep_limits(rival, plan.spoken, plan.meeting.team) {
      prove every index in 0..rival.size {
        time_at(rival[index].start, plan.spoken) != starts
          or not could_sign_alone(rival[index].who, segment, plan.meeting)
      } by {
        if time_at(rival[index].start, plan.spoken) == starts { cannot_begin(plan, rival, index) }
      }
    }
  }
}

// Whoever can begin a turn at the start of the failing segment couldn't sign all of it.
proof fn cannot_begin(plan: Plan, rival: [Turn], index: Int) {
  require covered(plan.turns) < plan.spoken.size
  require keep_limits(rival, plan.spoken, plan.meeting.team), 0 <= index < rival.size

  spec failing = plan.spoken[covered(plan.turns)].slot_index

  require plan.slots[failing].part <= failing
  require time_at(rival[index].start, plan.spoken)
    == plan.slots[failing - plan.slots[failing].part].starts

  claim not could_sign_alone(
    rival[index].who,
    plan.meeting.segments[plan.slots[failing].segment],
    plan.meeting,
  )

  timeline.has_first_slot(plan.slots, plan.meeting, failing)
  turn = rival[index]
  prove plan.spoken[turn.start].slot_index == failing - plan.slots[failing].part
  begun = rival[..index] + [Turn { ..turn, end: turn.start + 1 }]
  cannot_go_on(plan, begun)
}

// The turn ends in this segment, and is no longer than what's been spoken of it since a rest.
spec fn is_signing_alone(turn: Turn, segment: Size, plan: Plan) -> Bool {
  minute = plan.spoken.get(turn.end - 1) else return false
  slot = plan.slots.get(minute.slot_index) else return false
  whole = plan.meeting.segments.get(segment) else return false
  rest = shortest_rest(turn.who, plan.meeting.team)
  minute.segment == segment
    and turn.end - turn.start + (slot.ends - minute.at - 1)
      <= spoken_since_rest(whole, slot.part, rest, plan.meeting.seconds_per_slide)
}

// If they could sign all of the failing segment, they'd go on a minute at a time to pass the plan.
proof fn cannot_go_on(plan: Plan, rival: List<Turn>) {
  require covered(plan.turns) < plan.spoken.size

  spec failing = plan.spoken[covered(plan.turns)].segment

  require keep_limits(rival, plan.spoken, plan.meeting.team), rival.size > 0
  require is_signing_alone(rival[rival.size - 1], failing, plan)

  claim not could_sign_alone(
    rival[rival.size - 1].who,
    plan.meeting.segments[failing],
    plan.meeting,
  )

  decreases covered(plan.turns) - covered(rival)

  last = rival[rival.size - 1]
  turns_take_time(plan, rival, rival.size - 1)
  if could_sign_alone(last.who, plan.meeting.segments[failing], plan.meeting) {
    stays_alone(plan, last, covered(plan.turns))
    if rested_at(last, plan.spoken, plan.meeting.team) <= time_at(last.end, plan.spoken) {
      cannot_go_on(plan, rival + [Turn { who: last.who, start: last.end, end: last.end + 1 }])
    } else {
      cannot_go_on(plan, rival[..rival.size - 1] + [Turn { ..last, end: last.end + 1 }])
    }
  }
}

// Someone who could sign a segment alone is either rested before its next minute, or has room for
// it.
proof fn stays_alone(plan: Plan, turn: Turn, later: Int) {
  require turn.end <= later < plan.spoken.size

  spec segment = plan.spoken[later].segment

  require is_signing_alone(turn, segment, plan),
    could_sign_alone(turn.who, plan.meeting.segments[segment], plan.meeting)

  claim if rested_at(turn, plan.spoken, plan.meeting.team) <= time_at(turn.end, plan.spoken) {
    plan.spoken[turn.end].boundary is not :inside_unbroken
      and is_signing_alone(
        Turn { who: turn.who, start: turn.end, end: turn.end + 1 },
        segment,
        plan,
      )
  } else {
    is_signing_alone(Turn { ..turn, end: turn.end + 1 }, segment, plan)
      and turn.end - turn.start < longest_turn(turn.who, plan.meeting.team)
  }

  comes_next(plan, turn.end, later)
  spec part = plan.slots[plan.spoken[turn.end].slot_index].part
  spec rest = shortest_rest(turn.who, plan.meeting.team)
  prove spoken_since_rest(
    plan.meeting.segments[segment],
    part,
    rest,
    plan.meeting.seconds_per_slide,
  ) <= longest_turn(turn.who, plan.meeting.team)
}

// Until a segment is over, each spoken minute follows on in the same part, or begins the next.
proof fn comes_next(plan: Plan, position: Int, later: Int) {
  require 0 < position <= later < plan.spoken.size

  spec before = plan.spoken[position - 1]
  spec minute = plan.spoken[position]

  require before.segment == plan.spoken[later].segment

  claim minute.segment == before.segment
  claim if minute.slot_index == before.slot_index {
    minute.at == before.at + 1
  } else {
    plan.slots[minute.slot_index].part == plan.slots[before.slot_index].part + 1
      and plan.slots[before.slot_index].ends == before.at + 1
      and plan.slots[minute.slot_index].opens == before.at + 1
      and plan.slots[minute.slot_index].starts == minute.at
  }

  timeline.parts_are_together(plan.slots, plan.meeting, before.slot_index, minute.slot_index)
  timeline.parts_are_together(
    plan.slots,
    plan.meeting,
    minute.slot_index,
    plan.spoken[later].slot_index,
  )
  prove is_silent(before.at + 1, minute.at, plan.meeting.segments, plan.slots)
}
