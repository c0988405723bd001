import ./meeting { Meeting }
import ./plain { clock_time, knows }
import ./samples {
  SmallMeeting, divided, nobody_for_the_third_talk, review, segment, talk_and_wrap_up,
  talk_in_three_parts, with_equal_limits, with_example_limits, with_prepared_topics,
}
import ./spacing { shows, squeezed }
import ./story { Entry, short_turns_in, story_of, totals_for }

test "the example's agenda" {
  expected = """
    Storage design review: agenda
    10:00 to 11:26, interpreted by Ana and Ben

    10:00    4 min  Welcome (discussion)
    10:04    3 min  Looking time: 5 slides for “The new cache”
    10:07   15 min  The new cache (talk)
    10:22    1 min  Looking time: 2 slides for “Failover, live”
    10:23           Handover: pause while Ben takes over
    10:23   22 min  Failover, live (demonstration, unbroken)
    10:45    6 min  Silent reading: Rollout proposal
    10:51           Handover: pause while Ana takes over
    10:51    9 min  Rollout questions (discussion)
    11:00           Handover: pause while Ben takes over
    11:00   21 min  Rollout questions, continued
    11:21           Handover: pause while Ana takes over
    11:21    5 min  Next steps (discussion)

    In looking time, show the slides and say nothing. Nobody can study a slide
    while watching an interpreter.

    In a demonstration, explain each step first, and then show it without
    talking.
    """
  expect text(:agenda, Plan.new(review())) == "{expected}\n"
}

test "the example's turn sheet" {
  expected = """
    Storage design review: turn sheet
    10:00 to 11:26
    Ana signs 33 min in 3 turns (limits: 20 min a turn, 10 min of rest)
    Ben signs 43 min in 2 turns (limits: 25 min a turn, 15 min of rest)

    Turn 1: Ana, 10:00 to 10:22, 19 min of interpreting
      10:00    4 min  Welcome (discussion)
      10:04    3 min  Looking time: 5 slides for “The new cache”
      10:07   15 min  The new cache (talk) [prepared: Caching]

    Both rest
      10:22    1 min  Looking time: 2 slides for “Failover, live”

    Turn 2: Ben, 10:23 to 10:45, 22 min of interpreting
      10:23   22 min  Failover, live (demonstration, unbroken) [prepared: Failover]

    Both rest
      10:45    6 min  Silent reading: Rollout proposal

    Turn 3: Ana, 10:51 to 11:00, 9 min of interpreting
      10:51    9 min  Rollout questions (discussion) [only Ben prepared: Rollout]

    Turn 4: Ben, 11:00 to 11:21, 21 min of interpreting
      11:00   21 min  Rollout questions, continued [prepared: Rollout]

    Turn 5: Ana, 11:21 to 11:26, 5 min of interpreting
      11:21    5 min  Next steps (discussion)
    """
  expect text(:turns, Plan.new(review())) == "{expected}\n"
}

test "the agenda of a talk in parts" {
  expected = """
    Meeting: agenda
    10:00 to 10:50, interpreted by Ana and Ben

    10:00    3 min  Looking time: slides 1 to 5 for “talk, part 1”
    10:03   14 min  talk, part 1 (talk)
    10:17    4 min  Looking time: slides 6 to 12 for “talk, part 2: Eviction”
    10:21   10 min  talk, part 2: Eviction (talk)
    10:31    3 min  Looking time: slides 13 to 18 for “talk, part 3”
    10:34           Handover: pause while Ana takes over
    10:34   16 min  talk, part 3 (talk)

    In looking time, show the slides and say nothing. Nobody can study a slide
    while watching an interpreter.
    """
  expect text(:agenda, Plan.new(talk_in_three_parts())) == "{expected}\n"
}

test "the turn sheet of a talk in parts" {
  expected = """
    Meeting: turn sheet
    10:00 to 10:50
    Ana signs 16 min in 1 turn (limits: 20 min a turn, 10 min of rest)
    Ben signs 24 min in 1 turn (limits: 25 min a turn, 15 min of rest)

    Both rest
      10:00    3 min  Looking time: slides 1 to 5 for “talk, part 1”

    Turn 1: Ben, 10:03 to 10:31, 24 min of interpreting
      10:03   14 min  talk, part 1 (talk)
      10:17    4 min  Looking time: slides 6 to 12 for “talk, part 2: Eviction”
      10:21   10 min  talk, part 2: Eviction (talk)

    Both rest
      10:31    3 min  Looking time: slides 13 to 18 for “talk, part 3”

    Turn 2: Ana, 10:34 to 10:50, 16 min of interpreting
      10:34   16 min  talk, part 3 (talk)
    """
  expect text(:turns, Plan.new(talk_in_three_parts())) == "{expected}\n"
}

test "looking time inside a turn isn't counted as interpreting" {
  var meeting =
    with_example_limits([divided(:demonstration, [(12, 0), (12, 8)], is_unbroken: true)])
  meeting.team.first.prepared_topics = ["demonstration"]
  expect text(:turns, Plan.new(meeting))
    .contains("Turn 1: Ben, 10:00 to 10:28, 24 min of interpreting")
}

test "the turn sheet gives the shortest turn under the limits, if it's over 1" {
  expected = """
    Meeting: turn sheet
    10:00 to 10:27
    Ana signs 5 min in 1 turn (limits: 20 min a turn, 10 min of rest)
    Ben signs 22 min in 1 turn (limits: 25 min a turn, 15 min of rest)
    Shortest turn: 5 min

    Turn 1: Ben, 10:00 to 10:22, 22 min of interpreting
      10:00   22 min  talk (talk) [prepared: talk]

    Turn 2: Ana, 10:22 to 10:27, 5 min of interpreting
      10:22    3 min  talk, continued [only Ben prepared: talk]
      10:25    2 min  discussion (discussion) [prepared: discussion]
    """
  expect text(:turns, Plan.new(talk_and_wrap_up(5))) == "{expected}\n"
  expect not text(:turns, Plan.new(talk_and_wrap_up(1))).contains("Shortest")
}

test "a turn is measured against the shortest without the looking time inside it" {
  segments = [divided(:discussion, [(2, 0), (2, 8)]), segment(:talk, 15)]
  expect text(:turns, Plan.new(with_prepared_topics(segments, 4)))
    .contains("Turn 1: Ana, 10:00 to 10:08, 4 min of interpreting")
  expect text(:turns, Plan.new(with_prepared_topics(segments, 5)))
    .contains("Turn 1: Ben, 10:00 to 10:23, 19 min of interpreting")
}

test "the turn sheet says so if short turns can't be avoided" {
  expect shows(
    text(:turns, Plan.new(talk_and_wrap_up(26))),
    "Shortest turn: 26 min 2 turns are under 26 min, the first at 10:00. "
      + "No choice of turns has fewer. Turn 1:",
  )
}

test "the turn sheet shows where the interpreters run out" {
  var meeting = review()
  meeting.segments[2].parts[0].minutes = 28
  sheet = text(:turns, Plan.new(meeting))
  expect sheet.contains("The turns fail at 10:48")
  expect sheet.contains("No interpreter from here on\n  10:48    3 min  Failover, live, continued")
}

test "looking time just before a failure is still a rest" {
  sheet = squeezed(text(:turns, Plan.new(nobody_for_the_third_talk())))
  expect sheet.ends_with(
    "Both rest 10:40 1 min Looking time: 2 slides for “talk” "
      + "No interpreter from here on 10:41 20 min talk (talk)"
  )
}

test "an empty meeting has just its heading" {
  expect text(:agenda, Plan.new(with_equal_limits([])))
    == "Meeting: agenda\n10:00 to 10:00, interpreted by Ana and Ben\n\n"
}

// The tests below set every line of a sheet beside the model in story.tests.

// Returns a sheet's paragraphs, each as its lines, without the padding that lines them up.
fn paragraphs(sheet: Sheet, plan: Plan) -> List<List<Text>> {
  text(sheet, plan).trim_end().split_text("\n\n").map(block => block.lines().map(squeezed))
}

// Returns the paragraphs after a sheet's heading and its warning, which it has to have just when a
// minute has no interpreter, or else when it's the turn sheet and a turn is short.
fn body(sheet: Sheet, plan: Plan, story: [Entry]) -> List<List<Text>> {
  all = paragraphs(sheet, plan)
  if sheet is :turns and short_turns_in(story, plan.meeting) is some(words) {
    expect all[1].join(" ") == words
    return all[2..]
  }

  gap = story.first_where(entry => entry.doing is :uncovered) else return all[1..]
  expect all[1].join(" ").starts_with(
    "THIS ORDER DOESN'T WORK. The turns fail at {clock_time(plan.meeting, gap.at)}, "
      + "in “{gap.title()}”."
  )
  all[2..]
}

fn span_of(entries: [Entry], meeting: Meeting) -> Text {
  from = clock_time(meeting, entries.first()?.at else 0)
  "{from} to {clock_time(meeting, entries.last()?.ends() else 0)}"
}

fn line_for(entry: Entry, meeting: Meeting) -> Text {
  (title, kind) = (entry.title(), entry.segment.kind.name)
  what = match entry.doing {
    :looking => "Looking time: {entry.slides_to_show()} for “{title}”"
    :reading => "Silent reading: {title}"
    _ if entry.is_continued => "{title}, continued"
    _ if entry.segment.is_unbroken => "{title} ({kind}, unbroken)"
    else => "{title} ({kind})"
  }

  "{clock_time(meeting, entry.at)} {entry.minutes} min {what}"
}

fn reminders_for(story: [Entry]) -> List<Text> {
  var expected = List<Text>()
  if story.any(entry => entry.doing is :looking) {
    expected.push(
      "In looking time, show the slides and say nothing. Nobody can study a slide while watching "
        + "an interpreter."
    )
  }

  if story.any(entry => entry.segment.kind is :demonstration) {
    expected.push("In a demonstration, explain each step first, and then show it without talking.")
  }

  expected
}

test "the agenda has each looking time, reading, talk and handover" (small: SmallMeeting) {
  meeting = small.meeting()
  plan = Plan.new(meeting)
  story = story_of(meeting, plan.turns)
  expect paragraphs(:agenda, plan)[0]
    == ["Meeting: agenda", "{span_of(story, meeting)}, interpreted by Ana and Ben"]

  var expected = List<Text>(), signing: Who? = none
  for entry in story {
    if entry.signer() is some(who) {
      if signing == who.other() {
        name = meeting.team.member(who).name
        expected.push("{clock_time(meeting, entry.at)} Handover: pause while {name} takes over")
      }

      signing = who
    }

    expected.push(line_for(entry, meeting))
  }

  // An empty meeting has no running order, and nothing after it.
  var found = body(:agenda, plan, story)
  if not story.is_empty() { expect found.remove(0) == expected }
  expect found.map(lines => lines.join(" ")) == reminders_for(story)
}

test "the turn sheet counts only the minutes that are signed" (small: SmallMeeting) {
  meeting = small.meeting()
  plan = Plan.new(meeting)
  story = story_of(meeting, plan.turns)
  var expected: List<Text> = [
    "Meeting: turn sheet",
    span_of(story, meeting),
    totals_for(:first, story, meeting),
    totals_for(:second, story, meeting),
  ]
  if meeting.shortest_turn != 1 { expected.push("Shortest turn: {meeting.shortest_turn} min") }
  expect paragraphs(:turns, plan)[0] == expected
}

// An entry comes under a turn if it's between that turn's first and last signed minutes.
fn heading_for(entry: Entry, story: [Entry], meeting: Meeting) -> Text {
  if story.any(gap => gap.doing is :uncovered and gap.at <= entry.at) {
    return "No interpreter from here on"
  }

  for first in story {
    :signed(who, turn) = first.doing else continue
    signed = story.filter(other => other.turn() == turn)
    if signed[0].at <= entry.at <= signed[signed.size - 1].at {
      return "Turn {turn + 1}: {meeting.team.member(who).name}, {span_of(signed, meeting)}, "
        + "{signed.sum(other => other.minutes)} min of interpreting"
    }
  }

  "Both rest"
}

fn note_for(entry: Entry, meeting: Meeting) -> Text {
  who = entry.signer() else return ""
  (topic, other) = (entry.segment.topic, meeting.team.member(who.other()))
  if knows(meeting.team.member(who), topic) { return " [prepared: {topic}]" }
  if knows(other, topic) { " [only {other.name} prepared: {topic}]" } else { "" }
}

test "the turn sheet puts each minute under its turn, or under a rest" (small: SmallMeeting) {
  meeting = small.meeting()
  plan = Plan.new(meeting)
  story = story_of(meeting, plan.turns)

  var expected = List<List<Text>>()
  for entry in story {
    heading = heading_for(entry, story, meeting)
    if expected.last()?.first() != heading { expected.push([heading]) }
    expected[expected.size - 1].push(line_for(entry, meeting) + note_for(entry, meeting))
  }

  expect body(:turns, plan, story) == expected
}
