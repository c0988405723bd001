// What the keys do to the meeting and the selection. What is typed in a form is in forms.tests.
import ./meeting { Part }
import ./samples {
  FewMinutes, FewSlides, SmallMeeting, divided, review, review_with_longer_welcome, segment,
  talk_in_three_parts, with_equal_limits, with_example_limits,
}
import ./session {
  Terminal, down, erase_line, escape, expect_refused, meeting_after, open, right, up,
}
import ./spacing { shows }

fn titles_after(keys: Str) -> List<Text> { meeting_after(keys).segments.map(whole => whole.title) }

// The minutes of each part of each segment.
fn Terminal.minutes(self) -> List<List<Int>> {
  @app.plan.meeting.segments.map(whole => whole.parts.map(part => Int(part.minutes)))
}

fn talk_and_discussion() -> Meeting {
  with_example_limits([divided(:talk, [(5, 0), (6, 0), (7, 0)]), segment(:discussion, 10)])
}

test "the plan follows each change" {
  var terminal = open(review())
  expect shows(terminal.press("{down}{down}+++"), "The turns fit")
  expect shows(terminal.press("+"), "The turns fail at 10:48")
  expect shows(terminal.press("b"), "The turns fit")
}

test "no key does anything to an empty outline" {
  var terminal = open(with_equal_limits([]))
  expect shows(terminal.press("[]+-b12esjdu"), "There's nothing to undo.")
  expect terminal.app.revision == 0
}

test "whatever is pressed or clicked, a segment stays selected and undo leads back" (
  choices: List<u8>,
) {
  meeting = each(review(), talk_in_three_parts())
  var terminal = open(meeting)
  _ = terminal.press("")
  for choice in choices.first_items(60) {
    events = terminal.session.active_events()
    terminal.session.send_event(events[choice % events.size])
    _ = terminal.press("")
    expect terminal.app.selected < max(terminal.app.plan.slots.size, 1)
  }

  for _ in 0..terminal.app.revision { terminal.app.undo() }
  expect terminal.app.plan.meeting == meeting
}

// Moving, lengthening and deleting.

test "a segment stays selected as it's moved, and stops at each end" {
  expect titles_after("]]")[..3] == ["The new cache", "Failover, live", "Welcome"]
  expect titles_after("]]]]]]]]")[5] == "Welcome"
  expect meeting_after("]][[[") == review()
}

test "undoing a move selects the segment that was moved" {
  var terminal = open(review())
  screen = terminal.press("{down}]]{down}u+")
  expect terminal.minutes() == [[4], [22], [16], [6], [30], [5]]
  expect shows(screen, "10:30 16 The new cache")
}

test "= does what + does, and Enter what e does" {
  var terminal = open(review())
  expect shows(terminal.press("="), "10:00 to 11:27")
  expect terminal.app.plan.meeting == review_with_longer_welcome()

  var other = open(review())
  expect terminal.press("\r") == other.press("+e") and terminal.app.form is some(:segment(_))
}

test "a segment can't be shortened to nothing, and the notice goes at the next key" {
  var terminal = open(review())
  expect shows(terminal.press("----"), "A segment lasts from 1 to 1440 minutes.")
  expect terminal.app.plan.meeting.segments[0].parts[0].minutes == 1
  expect not shows(terminal.press(down), "A segment lasts")
}

test "deleting goes on up from the last segment, and undo brings them all back" {
  expect titles_after("{down.repeat(5)}dddd") == ["Welcome", "The new cache"]
  expect titles_after("ddddddd").is_empty()
  expect meeting_after("ddddddduuuuuu") == review()
}

test "a segment moves with all its parts, d deletes one, and a adds after them all" {
  var terminal = open(talk_and_discussion())
  _ = terminal.press("{down}]")
  expect terminal.minutes() == [[10], [5, 6, 7]]
  expect shows(terminal.press("d"), "Deleted “talk, part 2”")
  expect terminal.minutes() == [[10], [5, 7]]
  _ = terminal.press("{up}aPlans\t\t3\r+")
  expect terminal.minutes() == [[10], [5, 7], [4]]
  _ = terminal.press("[[+")
  expect terminal.minutes() == [[5], [10], [5, 7]]
}

test "+ and - change one part, and b, 1 and 2 the whole segment" {
  var terminal = open(talk_and_discussion())
  screen = terminal.press("{down}++{down}-b12")
  expect terminal.minutes() == [[5, 8, 6], [10]]
  expect shows(screen, "[unbroken] talk talk both 10:00 5 Part 1")
}

test "deleting stays in a segment, which shows only its title once it has one part" {
  var meeting = talk_and_discussion()
  meeting.segments[0].parts[0].heading = "Aims"
  var terminal = open(meeting)
  screen = terminal.press("{down}{down}dd")
  expect terminal.minutes() == [[5], [10]]
  expect shows(screen, "Signed by 10:00 5 talk talk ▸") and not shows(screen, "Aims")
  _ = terminal.press("uu")
  expect terminal.app.plan.meeting == meeting and terminal.app.selected == 2
}

test "a change that would take a part or its segment out of range is refused" {
  full = with_example_limits([divided(:talk, [(1000, 998), (440, 1)])])
  expect_refused(full, each("+", "\x1b[F+"), "A segment lasts from 1 to 1440 minutes.")
  expect_refused(
    full,
    "e\t\t\t{erase_line}1001\r",
    "That makes 1441 minutes, and a segment can have 1440.",
  )
  expect_refused(
    full,
    "e\t\t\t\t\t{erase_line}999\r",
    "That makes 1000 slides, and a segment can have 999.",
  )
  expect_refused(
    with_example_limits([divided(:talk, [(1, 0), (5, 0)])]),
    "-",
    "A part lasts at least a minute.",
  )
}

// Preparation.

test "preparation is noted for the topic, and so for each segment that has it" {
  var terminal = open(review())
  expect shows(terminal.press("{down.repeat(3)}1"), "Rollout questions discussion both")
  expect shows(terminal.press("2"), "Rollout questions discussion 1 Ana")
}

// A talk, some reading and another talk, with Second prepared for the first talk's topic.
fn prepared_for_first_of(earlier: Str, later: Str) -> Terminal {
  var terminal = open(Meeting {})
  _ = terminal.press("a{earlier}\t\t15\raNotes\t{right.repeat(3)}\t10\ra{later}\t\t15\r{up}{up}2")
  terminal
}

test "preparation covers a Turkish topic in other capitals, which is kept as it was typed" {
  (earlier, later) = each(("İzin", "izin"), ("Işık", "IŞIK"), ("sır", "sir"))
  var terminal = prepared_for_first_of(earlier, later)
  screen = terminal.press("")
  expect shows(screen, "10:00 15 {earlier} talk 2 Second ▸ 2 Second")
  expect shows(screen, "10:25 15 {later} talk 2 Second")
  expect terminal.app.plan.turns.all(turn => turn.who is :second)
  meeting = terminal.app.plan.meeting
  expect meeting.segments.map(whole => whole.topic) == [earlier, "Notes", later]
  expect meeting.team.second.prepared_topics == [earlier]

  _ = terminal.press("{down}{down}2")
  expect terminal.app.plan.meeting.team == Meeting {}.team
}

test "other accents make another topic" {
  var terminal = prepared_for_first_of("resume", "résumé")
  screen = terminal.press("")
  expect shows(screen, "10:00 15 resume talk 2 Second ▸ 2 Second")
  expect shows(screen, "10:25 15 résumé talk ▸ 1 First")
}

// Pauses.

const mark_two_pauses = "s14\t5\tEviction\rs10\t7\r"

fn undivided_talk() -> Meeting { with_example_limits([segment(:talk, 40, slides: 18)]) }

test "s marks a pause, and selects what follows it" {
  var terminal = open(undivided_talk())
  screen = terminal.press(mark_two_pauses)
  expect terminal.app.plan.meeting == talk_in_three_parts() and terminal.app.selected == 2
  expect shows(screen, "10:31 3 Looking time, slides 13 to 18 10:34 16 Part 3 ▸ 1 Ana")
  expect shows(screen, "with no handover in mid-flow and 1 at a pause.")
}

test "either side of a pause may have no slides" {
  var terminal = open(undivided_talk())
  _ = terminal.press("s1\rs38\t18\r")
  expect terminal.app.plan.meeting
    == with_example_limits([divided(:talk, [(1, 0), (38, 18), (1, 0)])])
}

test "j joins a part to the one before, whose heading stays, and u brings the pauses back" {
  var meeting = talk_in_three_parts()
  meeting.segments[0].parts[0].heading = "Aims"
  meeting.segments[0].parts[2].heading = "Costs"
  var terminal = open(meeting)
  _ = terminal.press("{down}{down}j")
  expect terminal.app.plan.meeting.segments[0].parts == [
    Part { heading: "Aims", minutes: 14, slides: 5 },
    Part { heading: "Eviction", minutes: 26, slides: 13 },
  ]

  screen = terminal.press("j")
  expect terminal.app.plan.meeting == undivided_talk()
  expect shows(screen, "10:00 to 10:49")
  expect shows(
    screen,
    "10:00 9 Looking time, 18 slides 10:09 20 talk talk ▸ 1 Ana 10:29 20 continues ▸ 2 Ben",
  )
  expect shows(screen, "with 1 handover in mid-flow and none at a pause.")

  _ = terminal.press("uu")
  expect terminal.app.plan.meeting == meeting
}

test "a pause that can't be marked or removed is refused" {
  expect_refused(with_example_limits([segment(:reading, 10)]), "s", "Silent reading has no parts.")
  meeting = with_example_limits([divided(:talk, [(10, 3), (1, 0)]), segment(:talk, 5)])
  expect_refused(meeting, "{down}s", "each side of a pause needs one.")
  expect_refused(
    meeting,
    "s{each("", "0", "10")}\r",
    "Each side needs a minute. Type a whole number from 1 to 9.",
  )
  expect_refused(meeting, "s5\t4\r", "It has 3 slides. Type a whole number from 0 to 3.")
  expect_refused(meeting, "{down.repeat(each(0, 2))}j", "There's no pause before this")
}

type PauseKey = up | down | join | mark(FewMinutes, FewSlides)

test "marking and removing pauses never changes a segment's minutes or slides" (
  small: SmallMeeting,
  keys: List<PauseKey>,
) {
  meeting = small.meeting()
  var terminal = open(meeting)
  for key in keys.first_items(12) {
    _ = terminal.press(match key {
      :up => up
      :down => down
      :join => "j"
      :mark(_, _) => "s"
    })

    if key is :mark(minutes, slides) and terminal.app.form is not none {
      _ = terminal.press("{minutes}\t{slides}\tNext\r")
      _ = terminal.press(escape)
    }

    expect undivided(terminal.app.plan.meeting) == undivided(meeting)
  }
}

fn undivided(meeting: Meeting) -> List<Segment> {
  meeting.segments.map(whole => Segment {
    ..whole,
    parts: [Part { minutes: whole.minutes(), slides: whole.slides() }],
  })
}
