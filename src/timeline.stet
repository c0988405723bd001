// Lays a meeting out on the clock. Times here are minutes since the meeting began.
import ./meeting { Meeting, SecondsPerSlide, Segment }

// When a segment happens. Its looking time runs from `opens` to `starts`.
pub data Slot { opens: Int, starts: Int, ends: Int }

// Where a handover just before some minute would fall.
pub type Boundary = between_segments | inside_segment | inside_unbroken

// A minute that someone has to interpret.
pub data SpokenMinute { at: Int, segment: Size, boundary: Boundary }

// The whole minutes of silence in which to study a segment's slides.
pub fn looking_minutes(segment: Segment, seconds_per_slide: SecondsPerSlide) -> Int {
  claim if segment.kind is :reading { result == 0 }
  claim if segment.kind is not :reading {
    0 <= result * 60 - segment.slides() * seconds_per_slide < 60
  }

  if segment.kind.is_spoken { (segment.slides() * seconds_per_slide).ceil_div(60) } else { 0 }
}

// Each segment follows the one before it, after its looking time.
pub spec fn are_slots_of(slots: [Slot], meeting: Meeting) -> Bool {
  slots.size == meeting.segments.size and every index, slot in slots {
    slot.opens == (if index == 0 { 0 } else { slots[index - 1].ends })
      and slot.starts
        == slot.opens + looking_minutes(meeting.segments[index], meeting.seconds_per_slide)
      and slot.ends == slot.starts + meeting.segments[index].minutes()
  }
}

pub spec fn never_overlap(slots: [Slot]) -> Bool {
  (every slot in slots { 0 <= slot.opens <= slot.starts < slot.ends })
    and every later in 0..slots.size {
      every earlier in 0..later { slots[earlier].ends <= slots[later].opens }
    }
}

pub fn slots_of(meeting: Meeting) -> List<Slot> {
  claim are_slots_of(result, meeting)
  claim never_overlap(result)

  var slots = List<Slot>()
  for segment in meeting.segments {
    opens = slots.last()?.ends else 0
    starts = opens + looking_minutes(segment, meeting.seconds_per_slide)
    slots.push(Slot { opens, starts, ends: starts + segment.minutes() })
  }

  slots
}

pub spec fn is_in_order(spoken: [SpokenMinute]) -> Bool {
  (every minute in spoken { minute.at >= 0 }) and every later in 0..spoken.size {
    every earlier in 0..later { spoken[earlier].at < spoken[later].at }
  }
}

// The minute is part of a segment in which people speak, and is marked as that segment is.
pub spec fn is_spoken_in(minute: SpokenMinute, segments: [Segment], slots: [Slot]) -> Bool {
  segment = segments.get(minute.segment) else return false
  slot = slots.get(minute.segment) else return false
  segment.kind is not :reading
    and slot.starts <= minute.at < slot.ends
    and (minute.boundary is :between_segments) == (minute.at == slot.starts)
    and (minute.boundary is :inside_unbroken) == (segment.is_unbroken and minute.at > slot.starts)
}

// Nobody speaks from `from` up to `until`.
pub spec fn is_silent(from: Int, until: Int, segments: [Segment], slots: [Slot]) -> Bool {
  from >= until or every index, slot in slots {
    segments.get(index)?.kind == :reading or slot.ends <= from or until <= slot.starts
  }
}

// When the minute before this position is over.
pub spec fn end_before(position: Int, spoken: [SpokenMinute]) -> Int {
  if 0 < position <= spoken.size { spoken[position - 1].at + 1 } else { 0 }
}

// There's only silence before each of these minutes, back to the one before it.
pub spec fn skip_only_silence(spoken: [SpokenMinute], segments: [Segment], slots: [Slot]) -> Bool {
  every position, minute in spoken {
    is_silent(end_before(position, spoken), minute.at, segments, slots)
  }
}

// These are all of the minutes in which people speak, and no others.
pub spec fn are_spoken_minutes(spoken: [SpokenMinute], segments: [Segment], slots: [Slot]) -> Bool {
  is_in_order(spoken)
    and (every minute in spoken { is_spoken_in(minute, segments, slots) })
    and skip_only_silence(spoken, segments, slots)
    and is_silent(end_before(spoken.size, spoken), slots.last()?.ends else 0, segments, slots)
    and spoken.size
      == segments.sum(segment => if segment.kind is :reading { 0 } else { segment.minutes() })
}

pub fn spoken_minutes(meeting: Meeting, slots: [Slot]) -> List<SpokenMinute> {
  proved require are_slots_of(slots, meeting) and never_overlap(slots)
  claim are_spoken_minutes(result, meeting.segments, slots)

  var spoken = List<SpokenMinute>()
  for index, segment in meeting.segments {
    invariant is_in_order(spoken) and skip_only_silence(spoken, meeting.segments, slots)
    invariant every minute in spoken {
      minute.segment < index and is_spoken_in(minute, meeting.segments, slots)
    }

    if not segment.kind.is_spoken { continue }
    starts = slots[index].starts
    for offset in 0..segment.minutes() {
      invariant every minute in spoken {
        minute.segment <= index
          and minute.at < starts + offset
          and is_spoken_in(minute, meeting.segments, slots)
      }

      invariant every done in 0..index {
        meeting.segments[done].kind is :reading
          or slots[done].ends <= end_before(spoken.size, spoken)
      }

      invariant offset == 0 or end_before(spoken.size, spoken) == starts + offset

      boundary = boundary_at(offset, segment.is_unbroken)
      spoken.push(SpokenMinute { at: starts + offset, segment: index, boundary })
    }
  }

  spoken
}

table boundary_at(offset: Int, is_unbroken: Bool) -> Boundary {
  0 | _     => :between_segments
  _ | false => :inside_segment
  _ | true  => :inside_unbroken
}
