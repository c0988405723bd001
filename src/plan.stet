// A meeting with its times and turns worked out. A Plan holds its own meeting and can't be edited,
// so it's never out of date.
import ./cost { Scorer }
import ./meeting { Meeting, Part, SecondsPerSlide, Segment, Who }
import ./search
import ./timeline {
  Slot, SpokenMinute, are_slots_of, are_spoken_minutes, is_in_order, is_silent, looking_minutes,
  never_overlap,
}
import ./turns {
  Turn, covered, get_furthest, have_fewest_short, keep_limits, longest_turn, rested_at,
  shortest_rest, time_at,
}

part failures, theorems, proofs/failures, proofs/theorems

pub type Plan {
  pub readonly meeting: Meeting,
  pub readonly slots: List<Slot>,
  pub readonly spoken: List<SpokenMinute>,
  pub readonly turns: List<Turn>,
}
  claim are_slots_of(@slots, @meeting) and never_overlap(@slots)
  claim are_spoken_minutes(@spoken, @meeting.segments, @slots)
  claim keep_limits(@turns, @spoken, @meeting.team)
  claim get_furthest(@turns, @spoken, @meeting.team)
  claim have_fewest_short(@turns, @meeting.shortest_turn, @spoken, @meeting.team)

pub fn Plan.new(take meeting: Meeting) -> Plan {
  claim result.meeting == old meeting

  slots = timeline.slots_of(meeting)
  spoken = timeline.spoken_minutes(meeting, slots)
  turns = search.best_turns(spoken, meeting.team, Scorer.new(meeting, spoken))
  Plan { meeting, slots, spoken, turns }
}

// The whole meeting's length, in minutes.
pub fn Plan.length(self) -> Int { @slots.last()?.ends else 0 }

pub fn Plan.segment_in(self, slot_index: Size) -> read Segment {
  @meeting.segments[@slots[slot_index].segment]
}

pub fn Plan.part_in(self, slot_index: Size) -> read Part {
  @segment_in(slot_index).parts[@slots[slot_index].part]
}

pub fn Plan.slot_index_of(self, segment_index: Size, part_index: Size) -> Size {
  @slots.partition_point(slot => slot.segment < segment_index) + part_index
}

// When the first part of this slot's segment begins, after its looking time.
pub fn Plan.segment_starts(self, slot_index: Size) -> Int {
  @slots[slot_index - @slots[slot_index].part].starts
}

pub fn Plan.starts(self, turn: Turn) -> Int { @spoken[turn.start].at }

pub fn Plan.ends(self, turn: Turn) -> Int { @spoken[turn.end - 1].at + 1 }
