// Cuts a plan into the lines of a running order. The screen and both sheets are made from these, so
// that they agree.
import ./meeting { Who }
import ./plan { Plan }

// Part of a segment, in which one thing happens.
pub data Stretch { at: Int, minutes: Int, segment: Size, activity: Activity }

pub type Activity = looking | reading | signed(Signing) | uncovered

// `turn` is an index into the plan's turns.
pub data Signing { who: Who, turn: Size, begins_turn: Bool, is_handover: Bool }

// Returns one segment's stretches in order, beginning with its looking time.
pub fn of_segment(plan: Plan, segment: Size) -> List<Stretch> {
  slot = plan.slots[segment]
  if not plan.meeting.segments[segment].kind.is_spoken {
    return [between(slot.starts, slot.ends, segment, :reading)]
  }

  var stretches = List<Stretch>(), now = slot.starts
  if slot.opens < now { stretches.push(between(slot.opens, now, segment, :looking)) }

  first_turn = plan.turns.partition_point(turn => plan.ends(turn) <= slot.starts)
  for index in first_turn..plan.turns.size {
    if now == slot.ends { break }
    turn = plan.turns[index]
    begins_turn = plan.starts(turn) == now
    is_handover = begins_turn and index > 0 and plan.turns[index - 1].who != turn.who
    signing = Signing { who: turn.who, turn: index, begins_turn, is_handover }
    until = min(plan.ends(turn), slot.ends)
    stretches.push(between(now, until, segment, :signed(signing)))
    now = until
  }

  if now < slot.ends { stretches.push(between(now, slot.ends, segment, :uncovered)) }
  stretches
}

pub fn of_plan(plan: Plan) -> List<Stretch> {
  var stretches = List<Stretch>()
  for segment in 0..plan.slots.size { stretches.append(of_segment(plan, segment)) }
  stretches
}

fn between(from: Int, until: Int, segment: Size, activity: Activity) -> Stretch {
  Stretch { at: from, minutes: until - from, segment, activity }
}

// Whether this goes on with a segment that's already under way.
pub fn Stretch.is_continuation(self, plan: Plan) -> Bool { @at > plan.slots[@segment].starts }
