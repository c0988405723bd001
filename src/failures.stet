// Where a plan's turns fail, and why. `wording.failure` puts this into words.
part of plan

// The first minute that no choice of turns can cover. `tired` has just signed their longest turn.
pub data Failure { at: Int, slot_index: Size, tired: Who, cause: Cause }

pub type Cause =
  // The segment is unbroken, and neither could sign all of it, even with rests at its pauses.
  | too_long
  // The segment is unbroken, and whoever could sign all of it can't be rested when it starts.
  | nobody_fresh
  // A handover is allowed here, but the other interpreter hasn't had their rest.
  | still_resting

// How much of a segment is spoken from the last silence of `rest` minutes to the end of this part.
pub spec fn spoken_since_rest(
  segment: Segment,
  index: Int,
  rest: Int,
  seconds: SecondsPerSlide,
) -> Int {
  part = segment.parts.get(index) else return 0
  if looking_minutes(segment.kind, part, seconds) >= rest { return part.minutes }
  part.minutes + spoken_since_rest(segment, index - 1, rest, seconds)
}

pub spec fn could_sign_alone(who: Who, segment: Segment, meeting: Meeting) -> Bool {
  every index in 0..segment.parts.size {
    spoken_since_rest(segment, index, shortest_rest(who, meeting.team), meeting.seconds_per_slide)
      <= longest_turn(who, meeting.team)
  }
}

// The longest turn that this interpreter would need, to sign all of a segment alone.
pub fn turn_needed(who: Who, segment: Segment, meeting: Meeting) -> Int {
  claim (result <= longest_turn(who, meeting.team)) == could_sign_alone(who, segment, meeting)

  rest = meeting.team.member(who).shortest_rest
  var longest = 0, since_rest = 0
  for index, part in segment.parts {
    invariant since_rest == spoken_since_rest(segment, index - 1, rest, meeting.seconds_per_slide)

    if looking_minutes(segment.kind, part, meeting.seconds_per_slide) >= rest { since_rest = 0 }
    since_rest += part.minutes
    longest = max(longest, since_rest)
  }

  longest
}

// What's said about the interpreters and the segment is so.
pub spec fn is_explained(failure: Failure, plan: Plan) -> Bool {
  team = plan.meeting.team
  slot = plan.slots.get(failure.slot_index) else return false
  segment = plan.meeting.segments.get(slot.segment) else return false
  first = plan.slots.get(failure.slot_index - slot.part) else return false
  last = plan.turns.last() else return false
  fits_someone = could_sign_alone(:first, segment, plan.meeting)
    or could_sign_alone(:second, segment, plan.meeting)

  last.who == failure.tired
    and last.end - last.start == longest_turn(failure.tired, team)
    and match failure.cause {
      :too_long => segment.is_unbroken and not fits_someone
      :nobody_fresh =>
        segment.is_unbroken and fits_someone and nobody_can_begin(first.starts, segment, plan)
      :still_resting => (not segment.is_unbroken or (fits_someone and failure.at == first.starts))
        and any turn in plan.turns {
          turn.who != failure.tired and failure.at < rested_at(turn, plan.spoken, team)
        }
    }
}

// Whatever turns come before it, nobody who could sign this segment alone can begin a turn at this
// time.
pub spec fn nobody_can_begin(at: Int, segment: Segment, plan: Plan) -> Bool {
  every rival: List<Turn> {
    if keep_limits(rival, plan.spoken, plan.meeting.team) {
      every turn in rival {
        time_at(turn.start, plan.spoken) != at
          or not could_sign_alone(turn.who, segment, plan.meeting)
      }
    }
  }
}

// Returns none if the turns cover the whole meeting.
pub fn Plan.failure(self) -> Failure? {
  claim never panics
  claim (result is none) == (covered(@turns) == @spoken.size)
  claim if result is some(failure) {
    minute = @spoken[covered(@turns)]
    failure.at == minute.at and failure.slot_index == minute.slot_index
  }

  claim if result is some(failure) { is_explained(failure, self) }

  // It only gives up if there really is no way.
  claim if result is not none {
    every rival: List<Turn> {
      if keep_limits(rival, @spoken, @meeting.team) { covered(rival) < @spoken.size }
    }
  }

  if @spoken.is_empty() { return none }
  proof has_a_first_turn(self)
  last = @turns.last() else panic("anyone can sign the first minute")
  minute = @spoken.get(last.end) else return none

  proof timeline.has_first_slot(@slots, @meeting, minute.slot_index)
  proof falls_short(self, @turns, @turns.size - 1)
  proof other_is_resting(self)
  proof nobody_can_begin_the_failing_segment(self)

  segment = @meeting.segments[minute.segment]
  is_long =
    Who.all.all(who => turn_needed(who, segment, @meeting) > @meeting.team.member(who).longest_turn)
  cause: Cause = if segment.is_unbroken and is_long {
    :too_long
  } else if minute.boundary is :unbroken_pause | :inside_unbroken {
    :nobody_fresh
  } else {
    :still_resting
  }

  Failure { at: minute.at, slot_index: minute.slot_index, tired: last.who, cause }
}
