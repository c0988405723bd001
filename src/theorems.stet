// The rules that every plan keeps. They say by the clock what must never happen, without the marks
// that the search goes by.
part of plan

pub proof fn no_turn_begins_inside_an_unbroken_part(plan: Plan, turn: Turn, index: Size) {
  require plan.turns.has(turn), index < plan.slots.size, plan.segment_in(index).is_unbroken
  claim not plan.slots[index].starts < plan.starts(turn) < plan.slots[index].ends
}

// `first` and `last` are any two parts of the segment.
pub proof fn nobody_swaps_inside_an_unbroken_segment(
  plan: Plan,
  index: Size,
  first: Size,
  last: Size,
) {
  require 0 < index < plan.turns.size, first <= last < plan.slots.size
  require plan.slots[first].segment == plan.slots[last].segment, plan.segment_in(first).is_unbroken
  require plan.slots[first].starts < plan.starts(plan.turns[index]) < plan.slots[last].ends
  claim plan.turns[index].who == plan.turns[index - 1].who

  spec slot_index = plan.spoken[plan.turns[index].start].slot_index
  timeline.parts_are_together(plan.slots, plan.meeting, first, slot_index)
  timeline.parts_are_together(plan.slots, plan.meeting, slot_index, last)
}

pub proof fn looking_time_is_never_interpreted(plan: Plan, minute: SpokenMinute, slot: Slot) {
  require plan.spoken.has(minute), plan.slots.has(slot)
  claim not slot.opens <= minute.at < slot.starts
}

// Nobody is called up for a short turn if the whole meeting could be signed without one.
pub proof fn no_turn_is_short_without_need(plan: Plan, rival: List<Turn>, turn: Turn) {
  require keep_limits(rival, plan.spoken, plan.meeting.team), covered(rival) == plan.spoken.size
  require every other in rival { other.end - other.start >= plan.meeting.shortest_turn }
  require plan.turns.has(turn)
  claim turn.end - turn.start >= plan.meeting.shortest_turn
}

// Slides are numbered from 1 through their segment.
pub spec fn shows_slide(slot: Slot, segment: Int, slide: Int, meeting: Meeting) -> Bool {
  whole = meeting.segments.get(slot.segment) else return false
  part = whole.parts.get(slot.part) else return false
  slot.segment == segment
    and slot.slides_before < slide <= slot.slides_before + part.slides
    and (slot.starts - slot.opens) * 60 >= part.slides * meeting.seconds_per_slide
}

pub proof fn every_slide_is_looked_at(plan: Plan, segment: Size, slide: Int) {
  require segment < plan.meeting.segments.size, plan.meeting.segments[segment].kind is not :reading
  require 1 <= slide <= plan.meeting.segments[segment].slides()
  claim any slot in plan.slots { shows_slide(slot, segment, slide, plan.meeting) }

  is_shown_before(plan, plan.slots.size, segment, slide)
}

pub proof fn no_slide_is_looked_at_twice(
  plan: Plan,
  earlier: Size,
  later: Size,
  segment: Int,
  slide: Int,
) {
  require earlier < later < plan.slots.size,
    shows_slide(plan.slots[earlier], segment, slide, plan.meeting)
  claim not shows_slide(plan.slots[later], segment, slide, plan.meeting)

  timeline.parts_are_together(plan.slots, plan.meeting, earlier, later)
  if plan.slots[later].segment == segment {
    timeline.slides_add_up(
      plan.meeting.segments[segment].parts,
      plan.slots[earlier].part,
      plan.slots[later].part,
    )
  }
}
