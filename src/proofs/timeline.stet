// What follows from each part having one slot, in order.
part of timeline

// A segment's slots are next to each other, in the order of its parts.
pub proof fn parts_are_together(slots: [Slot], meeting: Meeting, earlier: Int, later: Int) {
  require are_slots_of(slots, meeting), 0 <= earlier <= later < slots.size
  claim slots[earlier].segment <= slots[later].segment
  claim (slots[earlier].segment == slots[later].segment) == (later - earlier <= slots[later].part)
  claim if slots[earlier].segment == slots[later].segment {
    slots[later].part - slots[earlier].part == later - earlier
  }

  decreases later

  if earlier < later { parts_are_together(slots, meeting, earlier, later - 1) }
}

// Counting back by a slot's part leads to the first slot of its segment.
pub proof fn has_first_slot(slots: [Slot], meeting: Meeting, index: Int) {
  require are_slots_of(slots, meeting), 0 <= index < slots.size
  claim slots[index].part <= index
  claim slots[index - slots[index].part].segment == slots[index].segment
  claim slots[index - slots[index].part].part == 0
  decreases index

  if index > 0 { has_first_slot(slots, meeting, index - 1) }
}

// How many minutes are spoken in the first `count` slots.
spec fn spoken_before(count: Int, slots: [Slot], segments: [Segment]) -> Int {
  last = slots.get(count - 1) else return 0
  segment = segments.get(last.segment) else return 0
  if last.part >= segment.parts.size { return 0 }
  spoken_in(segments[..last.segment])
    + if segment.kind is :reading {
      0
    } else {
      segment.parts[..last.part + 1].sum(part => Int(part.minutes))
    }
}

// A later part's slides are numbered after an earlier part's.
pub proof fn slides_add_up(parts: [Part], earlier: Int, later: Int) {
  require 0 <= earlier < later <= parts.size
  claim parts[..earlier].sum(part => Int(part.slides)) + parts[earlier].slides
    <= parts[..later].sum(part => Int(part.slides))
  decreases later

  if earlier < later - 1 { slides_add_up(parts, earlier, later - 1) }
}
