// Cuts a plan into the lines of a running order. The screen and both sheets are made from these, so
// that they agree.
import ./meeting { Who }
import ./plan { Plan }
import ./timeline { Slot, end_before, is_silent }
import ./turns { covered, time_at }

part proofs/stretches

// Some or all of a slot, in which one thing happens.
pub data Stretch { at: Int, minutes: Int, slot_index: Size, activity: Activity }

pub type Activity = looking | reading | signed(Signing) | uncovered

// `turn` is an index into the plan's turns.
pub data Signing { who: Who, turn: Size, begins_turn: Bool, is_handover: Bool }

// What the stretch says is what the plan has for those minutes.
pub spec fn is_true_to(stretch: Stretch, plan: Plan) -> Bool {
  slot = plan.slots.get(stretch.slot_index) else return false
  segment = plan.meeting.segments.get(slot.segment) else return false
  (from, until) = (stretch.at, stretch.at + stretch.minutes)
  from < until and match stretch.activity {
    :looking => from == slot.opens and until == slot.starts
    :reading => segment.kind is :reading and from == slot.starts and until == slot.ends
    :signed(signing) =>
      segment.kind is not :reading and is_signed_so(signing, from, until, slot, plan)
    :uncovered => segment.kind is not :reading
      and from == max(slot.starts, end_before(covered(plan.turns), plan.spoken))
      and until == slot.ends
  }
}

// The time from `from` to `until` is all that the turn has of this slot.
pub spec fn is_signed_so(signing: Signing, from: Int, until: Int, slot: Slot, plan: Plan) -> Bool {
  turn = plan.turns.get(signing.turn) else return false
  starts = time_at(turn.start, plan.spoken)
  signing.who == turn.who
    and from == max(slot.starts, starts)
    and until == min(slot.ends, end_before(turn.end, plan.spoken))
    and signing.begins_turn == (from == starts)
    and signing.is_handover
      == (from == starts and signing.turn > 0 and plan.turns[signing.turn - 1].who != turn.who)
}

// The stretches follow each other from `from` to `until`, with no gap or overlap.
pub spec fn fill(stretches: [Stretch], from: Int, until: Int) -> Bool {
  if stretches.size == 0 { return from == until }
  last = stretches[stretches.size - 1]
  stretches[0].at == from and last.at + last.minutes == until and every index in 1..stretches.size {
    stretches[index].at == stretches[index - 1].at + stretches[index - 1].minutes
  }
}

// Returns one slot's stretches in order, beginning with its looking time.
pub fn of_slot(plan: Plan, slot_index: Size) -> List<Stretch> {
  claim fill(result, plan.slots[slot_index].opens, plan.slots[slot_index].ends)
  claim every stretch in result {
    stretch.slot_index == slot_index and is_true_to(stretch, plan)
  }

  slot = plan.slots[slot_index]
  if not plan.segment_in(slot_index).kind.is_spoken {
    return [between(slot.starts, slot.ends, slot_index, :reading)]
  }

  var stretches = List<Stretch>(), now = slot.starts
  if slot.opens < now {
    stretches.push(between(slot.opens, now, slot_index, :looking))
  }

  first_turn = plan.turns.partition_point(turn => plan.ends(turn) <= slot.starts)
  for index in first_turn..plan.turns.size {
    invariant slot.starts <= now <= slot.ends and fill(stretches, slot.opens, now)
    invariant now == min(slot.ends, max(slot.starts, signed_until(plan, index)))
    invariant index == first_turn or slot.starts < signed_until(plan, index)

    if now == slot.ends { break }
    proof follows_on(plan, index, slot_index)
    turn = plan.turns[index]
    begins_turn = plan.starts(turn) == now
    is_handover = begins_turn and begins_with_handover(plan, index)
    signing = Signing { who: turn.who, turn: index, begins_turn, is_handover }
    until = min(plan.ends(turn), slot.ends)
    stretches.push(between(now, until, slot_index, :signed(signing)))
    now = until
  }

  if now < slot.ends {
    stretches.push(between(now, slot.ends, slot_index, :uncovered))
  }

  stretches
}

pub fn of_plan(plan: Plan) -> List<Stretch> {
  claim fill(result, 0, plan.length())
  claim every stretch in result { is_true_to(stretch, plan) }

  var stretches = List<Stretch>()
  for slot_index in 0..plan.slots.size { stretches.append(of_slot(plan, slot_index)) }
  stretches
}

// A new turn isn't a handover if the same interpreter had the one before.
pub fn begins_with_handover(plan: Plan, turn_index: Size) -> Bool {
  turn_index > 0 and plan.turns[turn_index - 1].who != plan.turns[turn_index].who
}

fn between(from: Int, until: Int, slot_index: Size, activity: Activity) -> Stretch {
  Stretch { at: from, minutes: until - from, slot_index, activity }
}

// Whether this goes on with a part that's already under way.
pub fn Stretch.is_continuation(self, plan: Plan) -> Bool { @at > plan.slots[@slot_index].starts }

// These say what a running order must never show.

pub proof fn no_silence_is_shown_as_signed(plan: Plan, stretch: Stretch, index: Size, at: Int) {
  require is_true_to(stretch, plan), stretch.activity is :signed(_), index < plan.slots.size
  require stretch.at <= at < stretch.at + stretch.minutes

  spec slot = plan.slots[index]
  claim not slot.opens <= at < slot.starts
  claim not (plan.segment_in(index).kind is :reading and slot.opens <= at < slot.ends)
}

pub proof fn nobody_is_shown_joining_an_unbroken_segment(plan: Plan, stretch: Stretch) {
  require is_true_to(stretch, plan), stretch.activity is :signed(_)
  require plan.segment_in(stretch.slot_index).is_unbroken
  claim not stretch.is_continuation(plan)
  claim if stretch.activity is :signed(signing) and signing.is_handover {
    plan.slots[stretch.slot_index].part == 0
  }
}

pub proof fn nothing_is_uncovered_before_the_failure(plan: Plan, stretch: Stretch) {
  require is_true_to(stretch, plan), stretch.activity is :uncovered
  claim plan.failure() is some(failure) and failure.at <= stretch.at
}

pub proof fn nothing_is_signed_after_the_failure(plan: Plan, stretch: Stretch) {
  require is_true_to(stretch, plan), stretch.activity is :signed(_)
  claim if plan.failure() is some(failure) { stretch.at + stretch.minutes <= failure.at }
}
