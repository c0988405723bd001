// Lays a meeting out on the clock. Times here are minutes since the meeting began.
import ./meeting { Kind, Meeting, Part, SecondsPerSlide, Segment }

part proofs/timeline

// When one part of a segment happens. Its looking time runs from `opens` to `starts`.
pub data Slot {
  segment: Size,
  part: Size,
  // How many slides the segment's earlier parts have.
  slides_before: Int,
  opens: Int,
  starts: Int,
  ends: Int,
}

// Where a turn that began just before some minute would begin.
pub type Boundary = between_segments | pause | mid_flow | unbroken_pause | inside_unbroken

// A minute that someone has to interpret.
pub data SpokenMinute { at: Int, segment: Size, slot_index: Size, boundary: Boundary }

// The whole minutes of silence in which to study a part's slides.
pub fn looking_minutes(kind: Kind, part: Part, seconds_per_slide: SecondsPerSlide) -> Int {
  claim if kind is :reading { result == 0 }
  claim if kind is not :reading { 0 <= result * 60 - part.slides * seconds_per_slide < 60 }

  if kind.is_spoken { (part.slides * seconds_per_slide).ceil_div(60) } else { 0 }
}

// The slot has its part's looking time, and then the part itself.
pub spec fn is_slot_of(slot: Slot, meeting: Meeting) -> Bool {
  segment = meeting.segments.get(slot.segment) else return false
  part = segment.parts.get(slot.part) else return false
  slot.slides_before == segment.parts[..slot.part].sum(earlier => Int(earlier.slides))
    and slot.starts == slot.opens + looking_minutes(segment.kind, part, meeting.seconds_per_slide)
    and slot.ends == slot.starts + part.minutes
}

// This part of this segment is the next after the first `count` slots.
pub spec fn is_next(
  segment: Int,
  part: Int,
  count: Int,
  slots: [Slot],
  segments: [Segment],
) -> Bool {
  last = slots.get(count - 1) else return segment == 0 and part == 0
  if last.part + 1 == segments.get(last.segment)?.parts.size {
    segment == last.segment + 1 and part == 0
  } else {
    segment == last.segment and part == last.part + 1
  }
}

// Each part has one slot, which follows the one before it.
pub spec fn are_slots_of(slots: [Slot], meeting: Meeting) -> Bool {
  begin_meeting(slots, meeting)
    and is_next(meeting.segments.size, 0, slots.size, slots, meeting.segments)
}

pub spec fn begin_meeting(slots: [Slot], meeting: Meeting) -> Bool {
  every index, slot in slots {
    is_slot_of(slot, meeting)
      and is_next(slot.segment, slot.part, index, slots, meeting.segments)
      and slot.opens == (if index == 0 { 0 } else { slots[index - 1].ends })
  }
}

pub spec fn never_overlap(slots: [Slot]) -> Bool {
  (every slot in slots { 0 <= slot.opens <= slot.starts < slot.ends })
    and every later in 0..slots.size {
      every earlier in 0..later { slots[earlier].ends <= slots[later].opens }
    }
}

pub fn slots_of(meeting: Meeting) -> List<Slot> {
  claim are_slots_of(result, meeting)
  claim never_overlap(result)

  var slots = List<Slot>()
  for segment_index, segment in meeting.segments {
    invariant begin_meeting(slots, meeting) and never_overlap(slots)

    var slides_before = 0
    for part_index, part in segment.parts {
      invariant begin_meeting(slots, meeting) and never_overlap(slots)
      invariant slides_before == segment.parts[..part_index].sum(earlier => Int(earlier.slides))
      invariant if part_index < segment.parts.size {
        is_next(segment_index, part_index, slots.size, slots, meeting.segments)
      } else {
        is_next(segment_index + 1, 0, slots.size, slots, meeting.segments)
      }

      opens = slots.last()?.ends else 0
      starts = opens + looking_minutes(segment.kind, part, meeting.seconds_per_slide)
      ends = starts + part.minutes
      slots.push(Slot {
        segment: segment_index,
        part: part_index,
        slides_before,
        opens,
        starts,
        ends,
      })

      slides_before += part.slides
    }
  }

  slots
}

pub spec fn is_in_order(spoken: [SpokenMinute]) -> Bool {
  (every minute in spoken { minute.at >= 0 }) and every later in 0..spoken.size {
    every earlier in 0..later { spoken[earlier].at < spoken[later].at }
  }
}

// The minute is in a part in which people speak, and is marked as its place in the segment is.
pub spec fn is_spoken_in(minute: SpokenMinute, segments: [Segment], slots: [Slot]) -> Bool {
  segment = segments.get(minute.segment) else return false
  slot = slots.get(minute.slot_index) else return false
  slot.segment == minute.segment
    and segment.kind is not :reading
    and slot.starts <= minute.at < slot.ends
    and match minute.boundary {
      :between_segments => minute.at == slot.starts and slot.part == 0
      :pause => minute.at == slot.starts and slot.part > 0 and not segment.is_unbroken
      :mid_flow => minute.at > slot.starts and not segment.is_unbroken
      :unbroken_pause => minute.at == slot.starts and slot.part > 0 and segment.is_unbroken
      :inside_unbroken => minute.at > slot.starts and segment.is_unbroken
    }
}

// Nobody speaks from `from` up to `until`.
pub spec fn is_silent(from: Int, until: Int, segments: [Segment], slots: [Slot]) -> Bool {
  from >= until or every slot in slots {
    segments.get(slot.segment)?.kind == :reading or slot.ends <= from or until <= slot.starts
  }
}

// When the minute before this position is over.
pub spec fn end_before(position: Int, spoken: [SpokenMinute]) -> Int {
  if 0 < position <= spoken.size { spoken[position - 1].at + 1 } else { 0 }
}

// There's only silence before each of these minutes, back to the one before it.
pub spec fn skip_only_silence(spoken: [SpokenMinute], segments: [Segment], slots: [Slot]) -> Bool {
  every position, minute in spoken {
    is_silent(end_before(position, spoken), minute.at, segments, slots)
  }
}

// These are all of the minutes in which people speak, and no others.
pub spec fn are_spoken_minutes(spoken: [SpokenMinute], segments: [Segment], slots: [Slot]) -> Bool {
  is_in_order(spoken)
    and (every minute in spoken { is_spoken_in(minute, segments, slots) })
    and skip_only_silence(spoken, segments, slots)
    and is_silent(end_before(spoken.size, spoken), slots.last()?.ends else 0, segments, slots)
    and spoken.size == spoken_in(segments)
}

pub spec fn spoken_in(segments: [Segment]) -> Int {
  segments.sum(segment => if segment.kind is :reading {
    0
  } else {
    segment.parts.sum(part => Int(part.minutes))
  })
}

pub fn spoken_minutes(meeting: Meeting, slots: [Slot]) -> List<SpokenMinute> {
  proved require are_slots_of(slots, meeting) and never_overlap(slots)
  claim are_spoken_minutes(result, meeting.segments, slots)

  var spoken = List<SpokenMinute>()
  for index, slot in slots {
    invariant spoken.size == spoken_before(index, slots, meeting.segments)
    invariant is_in_order(spoken) and skip_only_silence(spoken, meeting.segments, slots)
    invariant every minute in spoken {
      minute.slot_index < index and is_spoken_in(minute, meeting.segments, slots)
    }

    segment = meeting.segments[slot.segment]
    if not segment.kind.is_spoken { continue }
    starts = slot.starts
    for offset in 0..segment.parts[slot.part].minutes {
      invariant every minute in spoken {
        minute.slot_index <= index
          and minute.at < starts + offset
          and is_spoken_in(minute, meeting.segments, slots)
      }

      invariant every done in 0..index {
        meeting.segments[slots[done].segment].kind is :reading
          or slots[done].ends <= end_before(spoken.size, spoken)
      }

      invariant offset == 0 or end_before(spoken.size, spoken) == starts + offset

      boundary = boundary_at(slot.part, offset, segment.is_unbroken)
      spoken.push(SpokenMinute {
        at: starts + offset,
        segment: slot.segment,
        slot_index: index,
        boundary,
      })
    }
  }

  spoken
}

table boundary_at(part: Int, offset: Int, is_unbroken: Bool) -> Boundary {
  0 | 0 | _     => :between_segments
  _ | 0 | false => :pause
  _ | _ | false => :mid_flow
  _ | 0 | true  => :unbroken_pause
  _ | _ | true  => :inside_unbroken
}
