import ./meeting { Meeting }
import ./plain { knows }
import ./samples {
  SmallMeeting, divided, segment, talk_and_wrap_up, talk_in_three_parts, with_equal_limits,
  with_example_limits, with_prepared_topics,
}
import ./timeline

fn turns_for(meeting: Meeting) -> List<Turn> {
  spoken = timeline.spoken_minutes(meeting, timeline.slots_of(meeting))
  best_turns(spoken, meeting.team, Scorer.new(meeting, spoken))
}

fn lengths(meeting: Meeting) -> List<Int> { turns_for(meeting).map(turn => turn.length()) }

test "a meeting in which nobody speaks has no turns" {
  expect lengths(with_equal_limits([])) == []
  expect lengths(with_equal_limits([segment(:reading, 30)])) == []
}

test "a handover comes early, so that it falls between segments" {
  expect lengths(with_equal_limits([segment(:talk, 5), segment(:talk, 20)])) == [5, 20]
}

test "a segment is split only if it has to be, and isn't unbroken" {
  expect lengths(with_equal_limits([segment(:talk, 40)])) == [20, 20]
  expect lengths(with_equal_limits([segment(:talk, 40, is_unbroken: true)])) == [20]
}

test "looking time doesn't count toward a turn" {
  var meeting = with_equal_limits([segment(:talk, 10), segment(:talk, 10)])
  meeting.segments[1].parts[0].slides = 8
  expect lengths(meeting) == [20]
}

test "the first turn goes to whoever leaves the other fresh for a long demonstration" {
  var meeting =
    with_equal_limits([segment(:talk, 10), segment(:demonstration, 30, is_unbroken: true)])
  meeting.team.first.longest_turn = 30
  expect turns_for(meeting).map(turn => turn.who) == [:second, :first]
}

test "after a long enough silence, the same interpreter can take another turn" {
  talk = segment(:talk, 20, is_unbroken: true)
  var meeting = with_equal_limits([talk, segment(:reading, 10), talk])
  meeting.team.second.longest_turn = 5
  expect turns_for(meeting).map(turn => turn.who) == [:first, :first]

  meeting.segments[1].parts[0].minutes = 9
  expect lengths(meeting).sum() < 40
}

test "one interpreter's rest can span two turns of the other" {
  long = segment(:talk, 20, is_unbroken: true)
  short = segment(:talk, 10, is_unbroken: true)
  var meeting = with_equal_limits([long, short, segment(:reading, 10), short, long])
  meeting.team.first.shortest_rest = 30
  meeting.team.second.longest_turn = 10
  expect turns_for(meeting).map(turn => turn.who) == [:first, :second, :second, :first]
}

test "a topic goes to the interpreter who has prepared for it, however it's capitalized" {
  var meeting = with_equal_limits([segment(:talk, 5), segment(:discussion, 5)])
  meeting.team.first.prepared_topics = ["Discussion"]
  meeting.team.second.prepared_topics = ["TALK"]
  expect turns_for(meeting).map(turn => turn.who) == [:second, :first]
}

test "preparation doesn't cause a handover inside a segment" {
  var meeting = with_equal_limits([segment(:talk, 25)])
  meeting.team.first.prepared_topics = ["talk"]
  meeting.team.second.longest_turn = 25
  expect turns_for(meeting) == [Turn { who: :second, start: 0, end: 25 }]
}

test "a long talk is shared evenly" {
  expect lengths(with_equal_limits([segment(:talk, 45)])) == [15, 15, 15]
}

// Each turn as who signs it, and for how long.
fn shares(meeting: Meeting) -> List<(Who, Int)> {
  turns_for(meeting).map(turn => (turn.who, turn.length()))
}

test "a handover goes to a pause rather than into mid-flow" {
  expect shares(talk_in_three_parts()) == [(:second, 24), (:first, 16)]
}

test "a handover goes between segments rather than to a pause" {
  meeting = with_example_limits([divided(:talk, [(15, 0), (5, 0)]), segment(:discussion, 10)])
  expect lengths(meeting) == [20, 10]
}

test "preparation can move a handover to a pause" {
  var meeting = with_example_limits([divided(:talk, [(5, 0), (15, 0)]), segment(:discussion, 10)])
  meeting.team.second.prepared_topics = ["talk", "discussion"]
  expect shares(meeting) == [(:first, 5), (:second, 25)]
}

test "a part that's too long for both has a handover in mid-flow" {
  var meeting = with_example_limits([divided(:discussion, [(30, 0), (15, 0)])])
  meeting.team.first.prepared_topics = ["discussion"]
  expect shares(meeting) == [(:first, 20), (:second, 10), (:first, 15)]
}

test "the interpreters don't swap at a pause in an unbroken segment, whoever has prepared" {
  var meeting =
    with_example_limits([divided(:demonstration, [(12, 0), (12, 8)], is_unbroken: true)])
  meeting.team.first.prepared_topics = ["demonstration"]
  expect shares(meeting) == [(:second, 24)]
}

test "a rest at a pause lets one interpreter sign a long unbroken segment" {
  meeting = with_example_limits([divided(:demonstration, [(18, 0), (18, 20)], is_unbroken: true)])
  expect shares(meeting) == [(:first, 18), (:first, 18)]
}

test "of two ways with as many turns, a new turn begins between segments, not at an unbroken pause" {
  var meeting = with_example_limits([
    divided(:talk, [(10, 0), (5, 20)], is_unbroken: true),
    segment(:talk, 10, slides: 20),
  ])
  meeting.team.first.prepared_topics = ["talk"]
  expect shares(meeting) == [(:first, 15), (:first, 10)]
}

test "a handover goes into mid-flow rather than leave a short last turn" {
  expect shares(talk_and_wrap_up(each(1, 2))) == [(:second, 25), (:first, 2)]
  expect shares(talk_and_wrap_up(3)) == [(:second, 24), (:first, 3)]
  expect shares(talk_and_wrap_up(5)) == [(:second, 22), (:first, 5)]
}

test "a short turn is avoided at a pause rather than in mid-flow" {
  meeting = with_prepared_topics([divided(:talk, [(18, 0), (7, 0)]), segment(:discussion, 2)], 5)
  expect shares(meeting) == [(:second, 18), (:first, 9)]
}

test "minutes are signed unprepared rather than in a short first turn" {
  segments = [segment(:discussion, 2), segment(:talk, 15)]
  expect shares(with_prepared_topics(segments, 1)) == [(:first, 2), (:second, 15)]
  expect shares(with_prepared_topics(segments, 5)) == [(:second, 17)]
}

test "looking time doesn't help a turn to reach the shortest length" {
  segments = [divided(:discussion, [(2, 0), (2, 8)]), segment(:talk, 15)]
  expect shares(with_prepared_topics(segments, 4)) == [(:first, 4), (:second, 15)]
  expect shares(with_prepared_topics(segments, 5)) == [(:second, 19)]
}

test "silent reading doesn't help a turn to reach the shortest length" {
  welcome = segment(:discussion, 2)
  segments = [welcome, segment(:reading, 4), welcome, segment(:talk, 15)]
  expect shares(with_prepared_topics(segments, 4)) == [(:first, 4), (:second, 15)]
  expect shares(with_prepared_topics(segments, 5)) == [(:second, 19)]
}

test "a meeting that can't do without a short turn still gets turns" {
  expect shares(with_prepared_topics([segment(:talk, 3)], each(5, 1440))) == [(:second, 3)]

  var meeting = talk_and_wrap_up(5)
  meeting.segments[0].is_unbroken = true
  expect shares(meeting) == [(:second, 25), (:first, 2)]
}

test "short turns that can't be avoided are as few as possible, and then as long" {
  expect shares(talk_and_wrap_up(15)) == [(:second, 15), (:first, 12)]
}

test "a shortest turn that's over one interpreter's longest leaves the signing to the other" {
  expect shares(with_prepared_topics([segment(:discussion, 22)], 21)) == [(:second, 22)]
}

// The rest of this file is a slow model, which tries every set of turns. It shares no code with the
// timeline or the search.

data ModelMinute { at: Int, is_first: Bool, begins_part: Bool, is_unbroken: Bool, topic: Text }

fn model_minutes(meeting: Meeting) -> List<ModelMinute> {
  var minutes = List<ModelMinute>(), now = 0
  for whole in meeting.segments {
    for index, part in whole.parts {
      if whole.kind is :reading {
        now += part.minutes
        continue
      }

      now += (part.slides * meeting.seconds_per_slide + 59) / 60
      for offset in 0..part.minutes {
        minutes.push(ModelMinute {
          at: now,
          is_first: index == 0 and offset == 0,
          begins_part: offset == 0,
          is_unbroken: whole.is_unbroken,
          topic: whole.topic,
        })

        now += 1
      }
    }
  }

  minutes
}

fn is_next_turn(turns: [Turn], turn: Turn, minutes: [ModelMinute], team: Team) -> Bool {
  limits = if turn.who is :first { team.first } else { team.second }
  first = minutes[turn.start]
  turn.start == (turns.last()?.end else 0)
    and 1 <= turn.end - turn.start <= limits.longest_turn
    and (first.is_first
      or not first.is_unbroken
      or (first.begins_part and turns.last()?.who == turn.who))
    and turns.all(earlier => {
      earlier.who != turn.who or first.at - minutes[earlier.end - 1].at > limits.shortest_rest
    })
}

// Less is better.
fn score(turns: [Turn], minutes: [ModelMinute], meeting: Meeting) -> List<Int> {
  team = meeting.team
  short = turns.map(turn => turn.end - turn.start).filter(length => length < meeting.shortest_turn)
  [
    minutes.size - (turns.last()?.end else 0),
    short.size,
    short.size * meeting.shortest_turn - short.sum(),
    turns.count(turn => not minutes[turn.start].begins_part),
    turns.sum(turn => {
      signer = if turn.who is :first { team.first } else { team.second }
      minutes[turn.start..turn.end].count(minute => not knows(signer, minute.topic))
    }),
    turns.size,
    turns.count(turn => minutes[turn.start].begins_part and not minutes[turn.start].is_first),
    turns.count(turn => turns.any(next => next.start == turn.end and next.who == turn.who)),
    turns.sum(turn => (turn.end - turn.start).pow(2)),
  ]
}

// What can follow some turns depends only on where each interpreter's last one ended. This has the
// best score that's been tried for each such pair of ends.
type Tried = Map<List<Int>, List<Int>>

// Lowers `best` to the score of the best turns that begin with these.
fn try_all(
  turns: [Turn],
  edit best: List<Int>,
  edit tried: Tried,
  minutes: [ModelMinute],
  meeting: Meeting,
) {
  so_far = score(turns, minutes, meeting)
  if so_far < best { best = so_far }

  // More turns can only add to the rest of the score.
  if best[0] == 0 and so_far[1..] >= best[1..] { return }

  ends = Who.all.map(who => Int(turns.last_where(turn => turn.who == who)?.end else 0))
  if tried.get(ends) is some(earlier) and earlier <= so_far { return }
  tried[ends] = so_far

  start = turns.last()?.end else 0
  for end in reverse start + 1..minutes.size + 1 {
    for who in Who.all {
      turn = Turn { who, start, end }
      if is_next_turn(turns, turn, minutes, meeting.team) {
        try_all(turns + [turn], edit best, edit tried, minutes, meeting)
      }
    }
  }
}

fn expect_best_turns(meeting: Meeting) {
  turns = turns_for(meeting)
  minutes = model_minutes(meeting)
  for index, turn in turns {
    expect is_next_turn(turns[..index], turn, minutes, meeting.team)
  }

  var best = score([], minutes, meeting), tried: Tried = Map()
  try_all([], edit best, edit tried, minutes, meeting)
  expect score(turns, minutes, meeting) == best
}

test "the turns keep the limits, and no others get further or are better" (small: SmallMeeting) {
  expect_best_turns(Meeting { ..small.meeting(), shortest_turn: each(1, Int(small.shortest_turn)) })
}

test "the turns are the best when there are many, and all of them are short" {
  var meeting = with_equal_limits([
    divided(:demonstration, [(4, 3), (4, 2)]),
    segment(:talk, 4, slides: 2),
    segment(:demonstration, 4, slides: 2),
    divided(:talk, [(4, 0), (4, 2), (4, 2)]),
    segment(:demonstration, 4, is_unbroken: true, slides: 2),
  ])
  (meeting.shortest_turn, meeting.seconds_per_slide) = (4, 2)
  (meeting.team.first.longest_turn, meeting.team.second.longest_turn) = (3, 2)
  for who in Who.all { meeting.team.member(who).shortest_rest = 1 }
  expect_best_turns(meeting)
}
