// Why the reason for a failure is true. If it weren't, some other turns would get further than the
// plan's, and none do.
part of plan

// No turn that can begin at all could be kept up through the minute at which the plan fails.
proof fn falls_short(plan: Plan, rival: [Turn], index: Int) {
  require covered(plan.turns) < plan.spoken.size
  require keep_limits(rival, plan.spoken, plan.meeting.team), 0 <= index < rival.size
  claim rival[index].start + longest_turn(rival[index].who, plan.meeting.team)
    <= covered(plan.turns)

  turn = rival[index]
  end = min(turn.start + longest_turn(turn.who, plan.meeting.team), plan.spoken.size)
  longer = rival[..index] + [Turn { who: turn.who, start: turn.start, end }]
  prove keep_limits(longer, plan.spoken, plan.meeting.team)
}

// Only silence comes before the first spoken minute, so it isn't inside a segment.
proof fn has_a_first_turn(plan: Plan) {
  require plan.spoken.size > 0
  claim plan.turns.size > 0

  prove keep_limits([Turn { who: :first, start: 0, end: 1 }], plan.spoken, plan.meeting.team)
}

// Where a handover is allowed, only a lack of rest can stop the other interpreter taking over.
proof fn other_is_resting(plan: Plan) {
  require plan.turns.size > 0, covered(plan.turns) < plan.spoken.size

  spec last = plan.turns[plan.turns.size - 1]
  claim plan.spoken[last.end].boundary is :unbroken_pause | :inside_unbroken
    or any turn in plan.turns {
      turn.who != last.who
        and plan.spoken[last.end].at < rested_at(turn, plan.spoken, plan.meeting.team)
    }

  more = plan.turns + [Turn { who: last.who.other(), start: last.end, end: last.end + 1 }]
  turns_take_time(plan, plan.turns.size - 1)
  prove not keep_limits(more, plan.spoken, plan.meeting.team)
}

// There are no more turns than minutes, so a list has room for another.
proof fn turns_take_time(plan: Plan, index: Int) {
  require 0 <= index < plan.turns.size
  claim index < plan.turns[index].end
  decreases index

  if index > 0 { turns_take_time(plan, index - 1) }
}

proof fn nobody_can_begin_the_failing_segment(plan: Plan) {
  require covered(plan.turns) < plan.spoken.size

  spec failing = plan.spoken[covered(plan.turns)].slot
  claim nobody_can_begin(plan.segment_starts(failing), plan.segment_in(failing), plan)

  prove every rival: List<Turn> {
    if keep_limits(rival, plan.spoken, plan.meeting.team) {
      every turn in rival {
        time_at(turn.start, plan.spoken) != plan.segment_starts(failing)
          or not could_sign_alone(turn.who, plan.segment_in(failing), plan.meeting)
      }
    }
  } by {
    if keep_limits(rival, plan.spoken, plan.meeting.team) {
      prove every index in 0..rival.size {
        time_at(rival[index].start, plan.spoken) + longest_turn(rival[index].who, plan.meeting.team)
          <= plan.spoken[covered(plan.turns)].at
      } by {
        falls_short(plan, rival, index)
        clock_keeps_up(plan.spoken, rival[index].start, covered(plan.turns))
      }
    }
  }
}

// At least as much time passes as is spoken.
proof fn clock_keeps_up(spoken: [SpokenMinute], from: Int, to: Int) {
  require is_in_order(spoken), 0 <= from <= to < spoken.size
  claim spoken[to].at - spoken[from].at >= to - from
  decreases to

  if from < to { clock_keeps_up(spoken, from, to - 1) }
}
