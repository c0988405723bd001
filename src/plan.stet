// A meeting with its times and turns worked out. A Plan holds its own meeting and can't be edited,
// so it's never out of date.
import ./cost { Scorer }
import ./meeting { Meeting, Part, SecondsPerSlide, Segment, Who }
import ./search
import ./timeline {
  Slot, SpokenMinute, are_slots_of, are_spoken_minutes, is_in_order, is_silent, looking_minutes,
  never_overlap,
}
import ./turns {
  Turn, covered, get_furthest, have_fewest_short, keep_limits, longest_turn, rested_at,
  shortest_rest, time_at,
}

part proofs/plan

pub type Plan {
  pub readonly meeting: Meeting,
  pub readonly slots: List<Slot>,
  pub readonly spoken: List<SpokenMinute>,
  pub readonly turns: List<Turn>,
}
  claim are_slots_of(@slots, @meeting) and never_overlap(@slots)
  claim are_spoken_minutes(@spoken, @meeting.segments, @slots)
  claim keep_limits(@turns, @spoken, @meeting.team)
  claim get_furthest(@turns, @spoken, @meeting.team)
  claim have_fewest_short(@turns, @meeting.shortest_turn, @spoken, @meeting.team)

pub fn Plan.new(take meeting: Meeting) -> Plan {
  claim result.meeting == old meeting

  slots = timeline.slots_of(meeting)
  spoken = timeline.spoken_minutes(meeting, slots)
  turns = search.best_turns(spoken, meeting.team, Scorer.new(meeting, spoken))
  Plan { meeting, slots, spoken, turns }
}

// The whole meeting's length, in minutes.
pub fn Plan.length(self) -> Int { @slots.last()?.ends else 0 }

pub fn Plan.segment_in(self, slot: Size) -> read Segment { @meeting.segments[@slots[slot].segment] }

pub fn Plan.part_in(self, slot: Size) -> read Part { @segment_in(slot).parts[@slots[slot].part] }

// The slot of a segment's first part.
pub fn Plan.first_slot(self, segment: Size) -> Size {
  @slots.partition_point(slot => slot.segment < segment)
}

// When the first part of this slot's segment begins, after its looking time.
pub fn Plan.segment_starts(self, slot: Size) -> Int { @slots[slot - @slots[slot].part].starts }

pub fn Plan.starts(self, turn: Turn) -> Int { @spoken[turn.start].at }

pub fn Plan.ends(self, turn: Turn) -> Int { @spoken[turn.end - 1].at + 1 }

// The first minute that no choice of turns can cover. `tired` has just signed their longest turn.
pub data Failure { at: Int, slot: Size, tired: Who, cause: Cause }

pub type Cause =
  // The segment is unbroken, and neither could sign all of it, even with rests at its pauses.
  | too_long
  // The segment is unbroken, and whoever could sign all of it can't be rested when it starts.
  | nobody_fresh
  // A handover is allowed here, but the other interpreter hasn't had their rest.
  | still_resting

// How much of a segment is spoken from the last silence of `rest` minutes to the end of this part.
pub spec fn spoken_since_rest(
  segment: Segment,
  index: Int,
  rest: Int,
  seconds: SecondsPerSlide,
) -> Int {
  part = segment.parts.get(index) else return 0
  if looking_minutes(segment.kind, part, seconds) >= rest { return part.minutes }
  part.minutes + spoken_since_rest(segment, index - 1, rest, seconds)
}

pub spec fn could_sign_alone(who: Who, segment: Segment, meeting: Meeting) -> Bool {
  every index in 0..segment.parts.size {
    spoken_since_rest(segment, index, shortest_rest(who, meeting.team), meeting.seconds_per_slide)
      <= longest_turn(who, meeting.team)
  }
}

// The longest turn that this interpreter would need, to sign all of a segment alone.
pub fn turn_needed(who: Who, segment: Segment, meeting: Meeting) -> Int {
  claim (result <= longest_turn(who, meeting.team)) == could_sign_alone(who, segment, meeting)

  rest = meeting.team.member(who).shortest_rest
  var longest = 0, since_rest = 0
  for index, part in segment.parts {
    invariant since_rest == spoken_since_rest(segment, index - 1, rest, meeting.seconds_per_slide)

    if looking_minutes(segment.kind, part, meeting.seconds_per_slide) >= rest { since_rest = 0 }
    since_rest += part.minutes
    longest = max(longest, since_rest)
  }

  longest
}

// What's said about the interpreters and the segment is so.
pub spec fn is_explained(failure: Failure, plan: Plan) -> Bool {
  team = plan.meeting.team
  slot = plan.slots.get(failure.slot) else return false
  segment = plan.meeting.segments.get(slot.segment) else return false
  first = plan.slots.get(failure.slot - slot.part) else return false
  last = plan.turns.last() else return false
  fits_someone = could_sign_alone(:first, segment, plan.meeting)
    or could_sign_alone(:second, segment, plan.meeting)

  last.who == failure.tired
    and last.end - last.start == longest_turn(failure.tired, team)
    and match failure.cause {
      :too_long => segment.is_unbroken and not fits_someone
      :nobody_fresh =>
        segment.is_unbroken and fits_someone and nobody_can_begin(first.starts, segment, plan)
      :still_resting => (not segment.is_unbroken or (fits_someone and failure.at == first.starts))
        and any turn in plan.turns {
          turn.who != failure.tired and failure.at < rested_at(turn, plan.spoken, team)
        }
    }
}

// Whatever turns come before it, nobody who could sign this segment alone can begin a turn at this
// time.
pub spec fn nobody_can_begin(at: Int, segment: Segment, plan: Plan) -> Bool {
  every rival: List<Turn> {
    if keep_limits(rival, plan.spoken, plan.meeting.team) {
      every turn in rival {
        time_at(turn.start, plan.spoken) != at
          or not could_sign_alone(turn.who, segment, plan.meeting)
      }
    }
  }
}

// Returns none if the turns cover the whole meeting.
pub fn Plan.failure(self) -> Failure? {
  claim never panics
  claim (result is none) == (covered(@turns) == @spoken.size)
  claim if result is some(failure) {
    minute = @spoken[covered(@turns)]
    failure.at == minute.at and failure.slot == minute.slot
  }

  claim if result is some(failure) { is_explained(failure, self) }

  // It only gives up if there really is no way.
  claim if result is not none {
    every rival: List<Turn> {
      if keep_limits(rival, @spoken, @meeting.team) { covered(rival) < @spoken.size }
    }
  }

  if @spoken.is_empty() { return none }
  proof has_a_first_turn(self)
  last = @turns.last() else panic("anyone can sign the first minute")
  minute = @spoken.get(last.end) else return none

  proof timeline.has_first_slot(@slots, @meeting, minute.slot)
  proof falls_short(self, @turns, @turns.size - 1)
  proof other_is_resting(self)
  proof nobody_can_begin_the_failing_segment(self)

  segment = @meeting.segments[minute.segment]
  is_long =
    Who.all.all(who => turn_needed(who, segment, @meeting) > @meeting.team.member(who).longest_turn)
  cause: Cause = if segment.is_unbroken and is_long {
    :too_long
  } else if minute.boundary is :unbroken_pause | :inside_unbroken {
    :nobody_fresh
  } else {
    :still_resting
  }

  Failure { at: minute.at, slot: minute.slot, tired: last.who, cause }
}

// These say by the clock what must never happen, without the marks that the search goes by.

pub proof fn no_turn_begins_inside_an_unbroken_part(plan: Plan, turn: Turn, index: Size) {
  require plan.turns.has(turn), index < plan.slots.size, plan.segment_in(index).is_unbroken
  claim not plan.slots[index].starts < plan.starts(turn) < plan.slots[index].ends
}

// `first` and `last` are any two parts of the segment.
pub proof fn nobody_swaps_inside_an_unbroken_segment(
  plan: Plan,
  index: Size,
  first: Size,
  last: Size,
) {
  require 0 < index < plan.turns.size, first <= last < plan.slots.size
  require plan.slots[first].segment == plan.slots[last].segment, plan.segment_in(first).is_unbroken
  require plan.slots[first].starts < plan.starts(plan.turns[index]) < plan.slots[last].ends
  claim plan.turns[index].who == plan.turns[index - 1].who

  spec slot = plan.spoken[plan.turns[index].start].slot
  timeline.parts_are_together(plan.slots, plan.meeting, first, slot)
  timeline.parts_are_together(plan.slots, plan.meeting, slot, last)
}

pub proof fn looking_time_is_never_interpreted(plan: Plan, minute: SpokenMinute, slot: Slot) {
  require plan.spoken.has(minute), plan.slots.has(slot)
  claim not slot.opens <= minute.at < slot.starts
}

// Nobody is called up for a short turn if the whole meeting could be signed without one.
pub proof fn no_turn_is_short_without_need(plan: Plan, rival: List<Turn>, turn: Turn) {
  require keep_limits(rival, plan.spoken, plan.meeting.team), covered(rival) == plan.spoken.size
  require every other in rival { other.end - other.start >= plan.meeting.shortest_turn }
  require plan.turns.has(turn)
  claim turn.end - turn.start >= plan.meeting.shortest_turn
}

// Slides are numbered from 1 through their segment.
pub spec fn shows_slide(slot: Slot, segment: Int, slide: Int, meeting: Meeting) -> Bool {
  whole = meeting.segments.get(slot.segment) else return false
  part = whole.parts.get(slot.part) else return false
  slot.segment == segment
    and slot.slides_before < slide <= slot.slides_before + part.slides
    and (slot.starts - slot.opens) * 60 >= part.slides * meeting.seconds_per_slide
}

pub proof fn every_slide_is_looked_at(plan: Plan, segment: Size, slide: Int) {
  require segment < plan.meeting.segments.size, plan.meeting.segments[segment].kind is not :reading
  require 1 <= slide <= plan.meeting.segments[segment].slides()
  claim any slot in plan.slots { shows_slide(slot, segment, slide, plan.meeting) }

  is_shown_before(plan, plan.slots.size, segment, slide)
}

pub proof fn no_slide_is_looked_at_twice(
  plan: Plan,
  earlier: Size,
  later: Size,
  segment: Int,
  slide: Int,
) {
  require earlier < later < plan.slots.size,
    shows_slide(plan.slots[earlier], segment, slide, plan.meeting)
  claim not shows_slide(plan.slots[later], segment, slide, plan.meeting)

  timeline.parts_are_together(plan.slots, plan.meeting, earlier, later)
  if plan.slots[later].segment == segment {
    timeline.slides_add_up(
      plan.meeting.segments[segment].parts,
      plan.slots[earlier].part,
      plan.slots[later].part,
    )
  }
}
