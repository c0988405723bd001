// Words that the screen and the printed sheets share.
import ./clock
import ./plan { Failure, Plan }

pub fn time(plan: Plan, elapsed: Int) -> Text { clock.time_of_day(plan.meeting.start, elapsed) }

// Says where the turns fail, why, and what would help.
pub fn failure(plan: Plan, failure: Failure) -> Text {
  segment = plan.meeting.segments[failure.segment]
  tired = plan.meeting.team.member(failure.tired)
  other = plan.meeting.team.member(failure.tired.other())
  reason = match failure.cause {
    :too_long => "It's {segment.minutes} min and unbroken, but {tired.name} can sign for "
      + "{tired.longest_turn} min and {other.name} for {other.longest_turn}. "
      + "Shorten it, or allow a handover inside it."
    :nobody_fresh => "It's unbroken, and nobody who could sign all {segment.minutes} min can be "
      + "rested by {time(plan, plan.slots[failure.segment].starts)}. "
      + "Move it, or put silent reading before it."
    :still_resting => "{tired.name} has signed for {tired.longest_turn} min, and {other.name} "
      + "hasn't had {other.shortest_rest} min of rest. Put silent reading before that time."
  }

  "The turns fail at {time(plan, failure.at)}, in “{segment.title}”. {reason}"
}
