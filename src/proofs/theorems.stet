// Why every slide is looked at.
part of plan

// The first `count` slots show every slide up to the end of the last one's part.
proof fn is_shown_before(plan: Plan, count: Int, segment: Size, slide: Int) {
  require 0 < count <= plan.slots.size, segment < plan.meeting.segments.size

  spec whole = plan.meeting.segments[segment]
  spec last = plan.slots[count - 1]

  require whole.kind is not :reading, 1 <= slide <= whole.parts.sum(part => Int(part.slides))
  require segment < last.segment
    or (segment == last.segment and slide <= last.slides_before + whole.parts[last.part].slides)

  claim any slot in plan.slots { shows_slide(slot, segment, slide, plan.meeting) }

  decreases count

  if not shows_slide(last, segment, slide, plan.meeting) {
    is_shown_before(plan, count - 1, segment, slide)
  }
}
