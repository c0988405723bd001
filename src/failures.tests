// Where the turns fail, the words that explain it, and whether their advice helps.
import ./meeting { Interpreter, Team }
import ./plain { clock_time }
import ./samples {
  FewMinutes, FewSlides, SmallMeeting, divided, nobody_for_the_third_talk, review, segment,
  with_equal_limits, with_example_limits,
}
import ./story { story_of }
import ./wording

fn explanation(meeting: Meeting) -> Text? {
  plan = Plan.new(meeting)
  wording.failure(plan, try plan.failure())
}

test "a meeting that can be interpreted has no failure" {
  expect explanation(review()) is none
  expect explanation(with_equal_limits([])) is none
  expect explanation(with_equal_limits([segment(:talk, 20, is_unbroken: true)])) is none
}

test "an unbroken segment that's too long for both" {
  var meeting = review()
  meeting.segments[2].parts[0].minutes = 26
  expect explanation(meeting)
    == "The turns fail at 10:48, in “Failover, live”. It's 26 min and "
      + "unbroken, but Ben can sign for 25 min and Ana for 20. Shorten it, or allow a handover inside it."
}

test "an unbroken segment that's too long for only one of them isn't called too long" {
  long = segment(:demonstration, 30, is_unbroken: true)
  var meeting = with_equal_limits([long, long])
  meeting.team.member(each(Who.all)).longest_turn = 30
  expect Plan.new(meeting).failure()?.cause == :nobody_fresh
}

test "two long unbroken segments that need the same interpreter" {
  long = segment(:demonstration, 30, is_unbroken: true)
  var meeting = with_equal_limits([long, long])
  meeting.team.first.longest_turn = 30
  expect explanation(meeting)
    == "The turns fail at 10:50, in “demonstration”. It's unbroken, and "
      + "nobody who could sign all 30 min can be rested by 10:30. Move it, or put silent reading before it."

  meeting.segments.insert(1, segment(:reading, 10))
  expect explanation(meeting) is none
}

test "a rest that's longer than the other's turn" {
  var meeting = with_equal_limits([segment(:discussion, 90)])
  meeting.team.first.shortest_rest = 25
  expect explanation(meeting)
    == "The turns fail at 11:00, in “discussion”. Ben has signed for 20 min, "
      + "and Ana hasn't had 25 min of rest. "
      + "Shorten it, or split it at that time with silent reading in between."
}

test "a rest that isn't over when a segment starts" {
  expect explanation(nobody_for_the_third_talk())
    == "The turns fail at 10:41, in “talk”. Ben has signed for 20 min, "
      + "and Ana hasn't had 60 min of rest. Put silent reading before that time."
}

test "an unbroken segment that's too long, and that nobody is rested for" {
  var meeting = nobody_for_the_third_talk()
  meeting.segments[2] = segment(:demonstration, 30, is_unbroken: true)
  expect explanation(meeting)
    == "The turns fail at 10:40, in “demonstration”. It's 30 min and unbroken, but Ben can sign "
      + "for 20 min and Ana for 20. Shorten it, or allow a handover inside it. "
      + "It also needs silent reading before it, since neither is rested by then."
}

test "an unbroken segment whose looking time is just too short for a rest" {
  meeting = with_example_limits([divided(:demonstration, [(18, 0), (18, 18)], is_unbroken: true)])
  expect explanation(meeting)
    == "The turns fail at 10:34, in “demonstration, part 2”. The segment is unbroken, so Ben would "
      + "have to sign 36 min without a rest, or Ana 36. But Ben can sign for 25 min and Ana for 20. "
      + "Shorten the segment, or allow a handover inside it."
}

test "a pause can be a rest for one interpreter and not for the other" {
  meeting = with_example_limits([divided(:demonstration, [(21, 0), (18, 20)], is_unbroken: true)])
  words = explanation(meeting) else ""
  expect words.contains("Ben would have to sign 39 min without a rest, or Ana 21.")
}

test "an unbroken segment isn't called too long if rests at its pauses would do" {
  long = divided(:demonstration, [(18, 0), (18, 20)], is_unbroken: true)
  var meeting = with_example_limits([segment(:talk, 20, is_unbroken: true), long])
  meeting.team.second.longest_turn = 10
  expect explanation(meeting)
    == "The turns fail at 10:30, in “demonstration, part 1”. The segment is unbroken, and nobody "
      + "who could sign all 36 min can be rested by 10:20. "
      + "Move the segment, or put silent reading before it."

  meeting.segments.insert(1, segment(:reading, 10))
  expect explanation(meeting) is none
}

test "a failure at a pause doesn't ask for silent reading between two parts" {
  var meeting = nobody_for_the_third_talk()
  meeting.segments = [divided(:talk, [(20, 0), (20, 0), (20, 2)])]
  meeting.segments[0].parts[2].heading = "Costs"
  expect explanation(meeting)
    == "The turns fail at 10:41, in “talk, part 3: Costs”. Ben has signed for 20 min, and Ana "
      + "hasn't had 60 min of rest. Shorten the segment, or make two segments of it at that time "
      + "with silent reading in between."
}

test "what a failure says about the interpreters is true" (small: SmallMeeting) {
  plan = Plan.new(small.meeting())
  failure = plan.failure() else return
  last = plan.turns[plan.turns.size - 1]
  expect last.length() == plan.meeting.team.member(failure.tired).longest_turn
  if failure.cause is :still_resting {
    rest = plan.meeting.team.member(failure.tired.other()).shortest_rest
    expect plan.turns.any(turn => turn.who != failure.tired and failure.at - plan.ends(turn) < rest)
  }
}

test "the shortest turn never causes a failure, or moves one" (small: SmallMeeting) {
  meeting = Meeting { ..small.meeting(), shortest_turn: each(Int(small.shortest_turn), 1440) }
  without = Meeting { ..meeting, shortest_turn: 1 }
  expect Plan.new(meeting).failure()?.at == Plan.new(without).failure()?.at
}

// The least longest turn with which this interpreter gets through the segment, as a whole meeting.
fn least_turn_for(one: Interpreter, whole: Segment, meeting: Meeting) -> Int {
  for longest_turn in 1..whole.minutes() {
    twin = Interpreter { ..one, longest_turn }
    alone = Meeting { ..meeting, team: Team { first: twin, second: twin }, segments: [whole] }
    if minutes_signed(Plan.new(alone)) == whole.minutes() { return longest_turn }
  }

  whole.minutes()
}

// The claims are about the Failure, and this is about the words that it's put into.
fn expect_right_words(meeting: Meeting) {
  plan = Plan.new(meeting)
  failure = plan.failure() else return
  whole = plan.segment_in(failure.slot_index)
  Team { first, second } = meeting.team
  (tired, other) = if failure.tired is :first { (first, second) } else { (second, first) }
  starts = plan.segment_starts(failure.slot_index)

  gap = story_of(meeting, plan.turns).first_where(entry => entry.doing is :uncovered)
    else panic("it fails")
  (tired_needs, other_needs) =
    (least_turn_for(tired, whole, meeting), least_turn_for(other, whole, meeting))
  is_too_long =
    whole.is_unbroken and tired.longest_turn < tired_needs and other.longest_turn < other_needs
  limits =
    "{tired.name} can sign for {tired.longest_turn} min and {other.name} for {other.longest_turn}."
  reason = if is_too_long and gap.is_in_parts() {
    "The segment is unbroken, so {tired.name} would have to sign {tired_needs} min without a rest, "
      + "or {other.name} {other_needs}. But {limits}"
  } else if is_too_long {
    "It's {whole.minutes()} min and unbroken, but {limits}"
  } else if whole.is_unbroken and failure.at > starts {
    "{if gap.is_in_parts() { "The segment is" } else { "It's" }} unbroken, and nobody who could "
      + "sign all {whole.minutes()} min can be rested by {clock_time(meeting, starts)}."
  } else {
    "{tired.name} has signed for {tired.longest_turn} min, and {other.name} hasn't had "
      + "{other.shortest_rest} min of rest."
  }

  expect wording.failure(plan, failure).starts_with(
    "The turns fail at {clock_time(meeting, failure.at)}, in “{gap.title()}”. {reason}"
  )
}

test "a failure is explained with the right names, limits and times" (small: SmallMeeting) {
  expect_right_words(small.meeting())
}

// The rest of this file does what a failure's words advise, and plans the meeting again.

// This is as long as any rest in a SmallMeeting.
fn long_reading() -> Segment { segment(:reading, 4) }

// The segment up to the failure and the rest of it. The failure has to be partway through it.
fn halves(failure: Failure, plan: Plan) -> (Segment, Segment) {
  whole = plan.segment_in(failure.slot_index)
  slot = plan.slots[failure.slot_index]
  var before = copy whole.parts[..slot.part], after = copy whole.parts[slot.part..]
  done = failure.at - slot.starts
  if done > 0 {
    before.push(Part { ..after[0], minutes: done })
    after[0] = Part { minutes: after[0].minutes - done }
  }

  (with_parts(whole, before), with_parts(whole, after))
}

fn with_parts(whole: Segment, parts: [Part]) -> Segment {
  Segment { ..whole, parts: parts.map(part => Part { ..part, heading: none }) }
}

// Returns the meeting with these in place of the failing segment and all that follow it.
fn ending_with(segments: [Segment], failure: Failure, plan: Plan) -> Meeting {
  Meeting {
    ..plan.meeting,
    segments: plan.meeting.segments[..plan.slots[failure.slot_index].segment] + segments,
  }
}

// What would replace the failing segment, for each remedy that the words offer. Moving it and
// allowing a handover are left out, since they're only worth trying.
fn remedies(failure: Failure, plan: Plan) -> List<List<Segment>> {
  words = wording.failure(plan, failure).lower_ascii()
  failing = plan.segment_in(failure.slot_index)
  var found = List<List<Segment>>()
  if words.contains("shorten it") or words.contains("shorten the segment") {
    first = if words.contains("also needs silent reading before it") {
      [long_reading()][..]
    } else {
      []
    }

    shortened = if failure.at > plan.segment_starts(failure.slot_index) {
      halves(failure, plan).0
    } else {
      with_parts(failing, [Part { ..failing.parts[0], minutes: 1 }])
    }

    found.push(first + [shortened])
  }

  if words.contains("put silent reading before") { found.push([long_reading(), failing]) }
  if words.contains("it at that time with silent reading in between") {
    (before, after) = halves(failure, plan)
    found.push([before, long_reading(), after])
  }

  found
}

fn expect_advice_helps(meeting: Meeting) {
  plan = Plan.new(meeting)
  failure = plan.failure() else return
  expect not remedies(failure, plan).is_empty()
  for segments in remedies(failure, plan) {
    mended = Plan.new(ending_with(segments, failure, plan))
    expect mended.failure() is none or minutes_signed(mended) > minutes_signed(plan)
  }
}

fn minutes_signed(plan: Plan) -> Int { plan.turns.sum(turn => turn.length()) }

test "doing what a failure advises gets the turns past it" (small: SmallMeeting) {
  expect_advice_helps(small.meeting())
}

// Generated meetings seldom fail between two segments, so this starts a new one where they do fail.
test "the advice also helps at a segment's first minute" (small: SmallMeeting, is_unbroken: Bool) {
  plan = Plan.new(small.meeting())
  failure = plan.failure() else return
  if failure.at == plan.segment_starts(failure.slot_index) { return }
  (before, _) = halves(failure, plan)
  for minutes in 1..=5 {
    expect_advice_helps(ending_with([before, segment(:talk, minutes, is_unbroken)], failure, plan))
  }
}

test "the words and the advice are right for a divided segment, wherever it fails" (
  small: SmallMeeting,
  sizes: [(FewMinutes, FewSlides); 3],
) {
  last =
    divided(:talk, sizes.map(((minutes, slides)) => (Int(minutes), Int(slides))), each(true, false))
  var meeting = small.meeting()
  plan = Plan.new(meeting)
  if plan.failure() is some(failure) {
    // It then comes just when neither interpreter can go on.
    is_partway = failure.at > plan.segment_starts(failure.slot_index)
    meeting =
      ending_with(if is_partway { [halves(failure, plan).0][..] } else { [] }, failure, plan)
  }

  meeting.segments.push(last)
  expect_right_words(meeting)
  expect_advice_helps(meeting)
}
