// Why a slot's stretches are true to the plan.
part of stretches

// When the turns before this one are over.
spec fn signed_until(plan: Plan, index: Int) -> Int {
  if 0 < index <= plan.turns.size { end_before(plan.turns[index - 1].end, plan.spoken) } else { 0 }
}

// A turn begins as the one before it ends, or else after a silence.
proof fn follows_on(plan: Plan, index: Int, slot_index: Size) {
  require 0 <= index < plan.turns.size, slot_index < plan.slots.size
  require plan.segment_in(slot_index).kind is not :reading

  spec starts = time_at(plan.turns[index].start, plan.spoken)
  claim signed_until(plan, index) <= starts < signed_until(plan, index + 1)
  claim starts == signed_until(plan, index)
    or starts <= plan.slots[slot_index].starts
    or plan.slots[slot_index].ends <= signed_until(plan, index)
}
