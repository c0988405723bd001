// A Session runs the view with no terminal.
import ./meeting { Meeting, Part, Segment }
import ./plain { clock_time, knows }
import ./samples {
  FewMinutes, FewSlides, SmallMeeting, divided, nobody_for_the_third_talk, review, segment,
  talk_and_wrap_up, talk_in_three_parts, with_equal_limits, with_example_limits,
  with_prepared_topics,
}
import ./spacing { shows, squeezed, without_spaces }
import ./story { Entry, short_turns_in, story_of, totals_for }

const up = "\x1b[A"
const down = "\x1b[B"
const left = "\x1b[D"
const right = "\x1b[C"
const escape = "\x1b"
const erase_line = "\x15"

type Terminal { app: App, session: ui.Session }

fn open(meeting: Meeting, size: (Int, Int) = (80, 24)) -> Terminal {
  Terminal { app: App.new(meeting), session: ui.Session.new(size) }
}

// Types the keys, and returns the text on the screen.
fn Terminal.press(edit self, keys: Str) -> Text {
  @session.send_keys(keys)
  @render().text()
}

fn Terminal.render(edit self) -> tui.Frame {
  edit app = @app
  @session.render((edit provider) => with ui.View = edit provider { _ = show(edit app) })
}

test "the outline shows the looking time, and who signs what" {
  var terminal = open(review())
  screen = terminal.press("")
  expect shows(screen, "10:04 3 Looking time, 5 slides 10:07 15 The new cache talk 1 Ana 1 Ana")
  expect shows(screen, "10:23 22 [unbroken] Failover, live demonstration 2 Ben ▸ 2 Ben")
}

test "the outline shows each part under its segment's title, with the slides to look at" {
  var terminal = open(talk_in_three_parts(), (each(60, 68, 80), 24))
  screen = terminal.press("")
  expect shows(screen, "talk 10:00 3 Looking time, slides 1 to 5 10:03 14 Part 1 ▸ 2 Ben")
  expect shows(screen, "10:17 4 Looking time, slides 6 to 12 10:21 10 Part 2: Eviction 2 Ben")
}

test "handovers in mid-flow and at pauses are counted separately" {
  var meeting = with_example_limits([divided(:discussion, [(30, 0), (15, 0)])])
  meeting.team.first.prepared_topics = ["discussion"]
  var terminal = open(meeting, (each(50, 80), 24))
  expect shows(terminal.press(""), "with 1 handover in mid-flow and 1 at a pause.")
}

test "a handover that avoids a short turn is counted where it falls" {
  wrap_up = segment(:discussion, 2)
  var whole = open(with_prepared_topics([segment(:talk, 25), wrap_up], 5))
  expect shows(whole.press(""), "with 1 handover in mid-flow and none at a pause.")
  var in_parts = open(with_prepared_topics([divided(:talk, [(18, 0), (7, 0)]), wrap_up], 5))
  expect shows(in_parts.press(""), "with no handover in mid-flow and 1 at a pause.")
}

test "the screen says so while a short turn can't be avoided" {
  warning = "! The turn at 10:25 is under 5 min. No choice of turns can avoid a short one."
  var terminal = open(talk_and_wrap_up(5))
  screen = terminal.press("b")
  expect shows(screen, "✓ The turns fit the limits") and shows(screen, warning)
  expect not terminal.press("{down}+++").contains("under 5 min")
}

test "a new turn at a pause isn't counted as a handover if the interpreter is the same" {
  var meeting = with_example_limits([divided(:talk, [(18, 0), (18, 20)], each(false, true))])
  meeting.team.first.prepared_topics = ["talk"]
  var terminal = open(meeting)
  screen = terminal.press("")
  expect shows(screen, "10:28 18 Part 2 ▸ 1 Ana")
  expect shows(screen, "with no handover in mid-flow and none at a pause.")
}

test "the outline shows where the turns fail" {
  var meeting = review()
  meeting.segments[2].parts[0].minutes = 26
  var terminal = open(meeting)
  screen = terminal.press("")
  expect shows(screen, "10:48 1 continues ✗ FAILS")
  expect shows(screen, "The turns fail at 10:48, in “Failover, live”.")
}

test "the outline shows a failure at a segment's first minute, after its looking time" {
  var terminal = open(nobody_for_the_third_talk())
  expect shows(terminal.press(""), "10:40 1 Looking time, 2 slides 10:41 20 talk talk ✗ FAILS")
  expect_outline_of(nobody_for_the_third_talk())
}

test "a new turn is marked even when it follows the same interpreter's last" {
  talk = segment(:talk, 20, is_unbroken: true)
  var meeting = with_equal_limits([talk, segment(:reading, 10), talk])
  meeting.team.second.longest_turn = 5
  var terminal = open(meeting)
  expect shows(terminal.press(""), "10:30 20 [unbroken] talk talk ▸ 1 Ana")
}

fn meeting_after(keys: Str) -> Meeting {
  var terminal = open(review())
  _ = terminal.press(keys)
  terminal.app.plan.meeting
}

fn titles_after(keys: Str) -> List<Text> { meeting_after(keys).segments.map(whole => whole.title) }

test "a segment stays selected as it's moved, and stops at each end" {
  expect titles_after("]]")[..3] == ["The new cache", "Failover, live", "Welcome"]
  expect titles_after("]]]]]]]]")[5] == "Welcome"
  expect meeting_after("]][[[") == review()
}

test "the plan follows each change" {
  var terminal = open(review())
  expect shows(terminal.press("{down}{down}+++"), "The turns fit")
  expect shows(terminal.press("+"), "The turns fail at 10:48")
  expect shows(terminal.press("b"), "The turns fit")
}

test "a segment can't be shortened to nothing, and the notice goes at the next key" {
  var terminal = open(review())
  expect shows(terminal.press("----"), "A segment lasts from 1 to 1440 minutes.")
  expect terminal.app.plan.meeting.segments[0].parts[0].minutes == 1
  expect not shows(terminal.press(down), "A segment lasts")
}

test "preparation is noted for the topic, and so for each segment that has it" {
  var terminal = open(review())
  expect shows(terminal.press("{down.repeat(3)}1"), "Rollout questions discussion both")
  expect shows(terminal.press("2"), "Rollout questions discussion 1 Ana")
}

// A talk, some reading and another talk, with Second prepared for the first talk's topic.
fn prepared_for_first_of(earlier: Str, later: Str) -> Terminal {
  var terminal = open(Meeting {})
  _ = terminal.press("a{earlier}\t\t15\raNotes\t{right.repeat(3)}\t10\ra{later}\t\t15\r{up}{up}2")
  terminal
}

test "preparation covers a Turkish topic in other capitals, which is kept as it was typed" {
  (earlier, later) = each(("İzin", "izin"), ("Işık", "IŞIK"), ("sır", "sir"))
  var terminal = prepared_for_first_of(earlier, later)
  screen = terminal.press("")
  expect shows(screen, "10:00 15 {earlier} talk 2 Second ▸ 2 Second")
  expect shows(screen, "10:25 15 {later} talk 2 Second")
  expect terminal.app.plan.turns.all(turn => turn.who is :second)
  meeting = terminal.app.plan.meeting
  expect meeting.segments.map(whole => whole.topic) == [earlier, "Notes", later]
  expect meeting.team.second.prepared_topics == [earlier]

  _ = terminal.press("{down}{down}2")
  expect terminal.app.plan.meeting.team == Meeting {}.team
}

test "other accents make another topic" {
  var terminal = prepared_for_first_of("resume", "résumé")
  screen = terminal.press("")
  expect shows(screen, "10:00 15 resume talk 2 Second ▸ 2 Second")
  expect shows(screen, "10:25 15 résumé talk ▸ 1 First")
}

test "deleting goes on up from the last segment, and undo brings them all back" {
  expect titles_after("{down.repeat(5)}dddd") == ["Welcome", "The new cache"]
  expect titles_after("ddddddd").is_empty()
  expect meeting_after("ddddddduuuuuu") == review()
}

test "no key does anything to an empty outline" {
  var terminal = open(with_equal_limits([]))
  expect shows(terminal.press("[]+-b12esjdu"), "There's nothing to undo.")
  expect terminal.app.revision == 0
}

test "a new segment goes after the selected one, with all that was typed" {
  meeting = meeting_after("{down}a Café q12 \t{right}{right}\t12\tCaching\t3\t \r")
  expect meeting.segments[2] == Segment {
    title: "Café q12",
    kind: :demonstration,
    topic: "Caching",
    is_unbroken: true,
    parts: [Part { minutes: 12, slides: 3 }],
  }
}

test "a segment's topic starts as its title, and survives a new title" {
  var terminal = open(with_equal_limits([]))
  _ = terminal.press("aBudget\t\t5\r1")
  expect shows(terminal.press("e plans\r"), "10:00 5 Budget plans talk 1 Ana ▸ 1 Ana")
}

test "a mistake keeps the form open, at the field to correct" {
  var terminal = open(review())
  expect shows(terminal.press("a\r"), "This can't be blank.")
  _ = terminal.press("Plans\r")
  minutes = each("", "0", "-1", "1441", "1.5", "99999999999999999999")
  expect shows(terminal.press("{minutes}\r"), "Type a whole number from 1 to 1440.")
  expect terminal.app.revision == 0
  expect shows(terminal.press("{erase_line}7\r"), "10:04 7 Plans")
}

test "a form that's canceled or left as it was changes nothing" {
  expect meeting_after("eabc{escape}") == review()
  expect meeting_after("{down.repeat(each(0..6))}e\r") == review()
}

test "the meeting's start and time for each slide move the outline" {
  var terminal = open(review())
  expect shows(terminal.press("m\t{erase_line}25:00\r"), "Type a time such as 9:30")
  screen = terminal.press("{erase_line}23:55\t{erase_line}60\r")
  expect shows(screen, "23:59 5 Looking time, 5 slides 00:04+1 15 The new cache")
}

test "the shortest turn starts at 1, and can be set and undone" {
  var terminal = open(Meeting {})
  expect shows(terminal.press("m"), "Shortest turn 1 ")
  minutes = each(2, 1440)
  _ = terminal.press("\t\t\t{erase_line}{minutes}\r")
  expect terminal.app.plan.meeting == Meeting { shortest_turn: minutes }
  expect shows(terminal.press("um"), "Shortest turn 1 ")
  expect terminal.app.plan.meeting == Meeting {}
}

test "a shortest turn that's out of range is refused, at its field" {
  var terminal = open(review())
  typed = each("", "0", "1441", "five", "2.5")
  screen = terminal.press("m\t\t\t{erase_line}{typed}{up}\r")
  expect shows(screen, "Type a whole number from 1 to 1440.") and terminal.app.revision == 0
  _ = terminal.press("{erase_line}5\r")
  expect terminal.app.plan.meeting == Meeting { ..review(), shortest_turn: 5 }
}

test "new limits are planned for, and what's been prepared is kept" {
  var terminal = open(review())
  _ = terminal.press("i\t\t\tji\t{erase_line}0\t\r")
  screen = terminal.press("{erase_line}21\r")
  expect shows(screen, "Benji can sign for 21 min and Ana for 20")
  expect terminal.app.plan.meeting.team.second.prepared_topics == ["Failover", "Rollout"]
}

// The minutes of each part of each segment.
fn Terminal.minutes(self) -> List<List<Int>> {
  @app.plan.meeting.segments.map(whole => whole.parts.map(part => Int(part.minutes)))
}

fn talk_and_discussion() -> Meeting {
  with_example_limits([divided(:talk, [(5, 0), (6, 0), (7, 0)]), segment(:discussion, 10)])
}

test "a segment moves with all its parts, d deletes one, and a adds after them all" {
  var terminal = open(talk_and_discussion())
  _ = terminal.press("{down}]")
  expect terminal.minutes() == [[10], [5, 6, 7]]
  expect shows(terminal.press("d"), "Deleted “talk, part 2”")
  expect terminal.minutes() == [[10], [5, 7]]
  _ = terminal.press("{up}aPlans\t\t3\r+")
  expect terminal.minutes() == [[10], [5, 7], [4]]
  _ = terminal.press("[[+")
  expect terminal.minutes() == [[5], [10], [5, 7]]
}

test "+ and - change one part, and b, 1 and 2 the whole segment" {
  var terminal = open(talk_and_discussion())
  screen = terminal.press("{down}++{down}-b12")
  expect terminal.minutes() == [[5, 8, 6], [10]]
  expect shows(screen, "[unbroken] talk talk both 10:00 5 Part 1")
}

test "deleting stays in a segment, which shows only its title once it has one part" {
  var meeting = talk_and_discussion()
  meeting.segments[0].parts[0].heading = "Aims"
  var terminal = open(meeting)
  screen = terminal.press("{down}{down}dd")
  expect terminal.minutes() == [[5], [10]]
  expect shows(screen, "Signed by 10:00 5 talk talk ▸") and not shows(screen, "Aims")
  _ = terminal.press("uu")
  expect terminal.app.plan.meeting == meeting and terminal.app.selected == 2
}

test "e edits the selected part, along with its segment's other fields" {
  var terminal = open(talk_in_three_parts())
  expect shows(terminal.press("{down}e"), "Heading of part 2 Eviction")
  _ = terminal.press("s\t{right}\t rules\t{erase_line}9\t{erase_line}Caching\t{erase_line}\t \r")
  expect terminal.app.plan.meeting.segments == [
    Segment {
      title: "talks",
      kind: :discussion,
      topic: "Caching",
      is_unbroken: true,
      parts: [
        Part { minutes: 14, slides: 5 },
        Part { heading: "Eviction rules", minutes: 9 },
        Part { minutes: 16, slides: 6 },
      ],
    },
  ]
}

fn expect_refused(meeting: Meeting, keys: Str, reason: Str) {
  var terminal = open(meeting)
  expect shows(terminal.press(keys), reason)
  expect terminal.app.revision == 0 and terminal.app.plan.meeting == meeting
}

test "a change that would take a part or its segment out of range is refused" {
  full = with_example_limits([divided(:talk, [(1000, 998), (440, 1)])])
  expect_refused(full, each("+", "\x1b[F+"), "A segment lasts from 1 to 1440 minutes.")
  expect_refused(
    full,
    "e\t\t\t{erase_line}1001\r",
    "That makes 1441 minutes, and a segment can have 1440.",
  )
  expect_refused(
    full,
    "e\t\t\t\t\t{erase_line}999\r",
    "That makes 1000 slides, and a segment can have 999.",
  )
  expect_refused(
    with_example_limits([divided(:talk, [(1, 0), (5, 0)])]),
    "-",
    "A part lasts at least a minute.",
  )
}

test "a divided segment can't become reading" {
  expect_refused(talk_in_three_parts(), "e\t{right.repeat(3)}\r", "Silent reading has no parts.")
}

const mark_two_pauses = "s14\t5\tEviction\rs10\t7\r"

fn undivided_talk() -> Meeting { with_example_limits([segment(:talk, 40, slides: 18)]) }

test "s marks a pause, and selects what follows it" {
  var terminal = open(undivided_talk())
  screen = terminal.press(mark_two_pauses)
  expect terminal.app.plan.meeting == talk_in_three_parts() and terminal.app.selected == 2
  expect shows(screen, "10:31 3 Looking time, slides 13 to 18 10:34 16 Part 3 ▸ 1 Ana")
  expect shows(screen, "with no handover in mid-flow and 1 at a pause.")
}

test "either side of a pause may have no slides" {
  var terminal = open(undivided_talk())
  _ = terminal.press("s1\rs38\t18\r")
  expect terminal.app.plan.meeting
    == with_example_limits([divided(:talk, [(1, 0), (38, 18), (1, 0)])])
}

test "j joins a part to the one before, whose heading stays, and u brings the pauses back" {
  var meeting = talk_in_three_parts()
  meeting.segments[0].parts[0].heading = "Aims"
  meeting.segments[0].parts[2].heading = "Costs"
  var terminal = open(meeting)
  _ = terminal.press("{down}{down}j")
  expect terminal.app.plan.meeting.segments[0].parts == [
    Part { heading: "Aims", minutes: 14, slides: 5 },
    Part { heading: "Eviction", minutes: 26, slides: 13 },
  ]

  screen = terminal.press("j")
  expect terminal.app.plan.meeting == undivided_talk()
  expect shows(screen, "10:00 to 10:49")
  expect shows(
    screen,
    "10:00 9 Looking time, 18 slides 10:09 20 talk talk ▸ 1 Ana 10:29 20 continues ▸ 2 Ben",
  )
  expect shows(screen, "with 1 handover in mid-flow and none at a pause.")

  _ = terminal.press("uu")
  expect terminal.app.plan.meeting == meeting
}

test "a pause that can't be marked or removed is refused" {
  expect_refused(with_example_limits([segment(:reading, 10)]), "s", "Silent reading has no parts.")
  meeting = with_example_limits([divided(:talk, [(10, 3), (1, 0)]), segment(:talk, 5)])
  expect_refused(meeting, "{down}s", "each side of a pause needs one.")
  expect_refused(
    meeting,
    "s{each("", "0", "10")}\r",
    "Each side needs a minute. Type a whole number from 1 to 9.",
  )
  expect_refused(meeting, "s5\t4\r", "It has 3 slides. Type a whole number from 0 to 3.")
  expect_refused(meeting, "{down.repeat(each(0, 2))}j", "There's no pause before this")
}

type PauseKey = up | down | join | mark(FewMinutes, FewSlides)

test "marking and removing pauses never changes a segment's minutes or slides" (
  small: SmallMeeting,
  keys: List<PauseKey>,
) {
  meeting = small.meeting()
  var terminal = open(meeting)
  for key in keys.first_items(12) {
    _ = terminal.press(match key {
      :up => up
      :down => down
      :join => "j"
      :mark(_, _) => "s"
    })

    if key is :mark(minutes, slides) and terminal.app.form is not none {
      _ = terminal.press("{minutes}\t{slides}\tNext\r")
      _ = terminal.press(escape)
    }

    expect undivided(terminal.app.plan.meeting) == undivided(meeting)
  }
}

fn undivided(meeting: Meeting) -> List<Segment> {
  meeting.segments.map(whole => Segment {
    ..whole,
    parts: [Part { minutes: whole.minutes(), slides: whole.slides() }],
  })
}

test "the hints show every key in 80 columns, on two lines" {
  var terminal = open(review())
  [.., first, second, _] =
    terminal.press("").replace("\u{a0}", " ").lines() else panic("it has 24 lines")
  expect squeezed("{first} {second}")
    == "a add e edit s mark a pause j join parts [ ] move + - minutes b unbroken 1 2 prepared "
      + "d delete u undo i interpreters m meeting"
}

test "an empty outline says how to begin" {
  var terminal = open(Meeting {})
  expect shows(terminal.press(""), "Press a to add a talk")
}

test "the sheets can be read on the screen, where the outline's keys do nothing" {
  var terminal = open(review())
  expect shows(terminal.press("{down}{right}d"), "Handover: pause while Ben takes over")
  expect shows(terminal.press(right), "Turn 1: Ana")
  expect shows(terminal.press(down.repeat(10)), "Turn 5: Ana")
  expect shows(terminal.press("{left}{left}d"), "Deleted “The new cache”")
}

test "the end of a segment that's taller than the screen can be reached" {
  var terminal = open(with_equal_limits([segment(:discussion, 360)]))
  expect not shows(terminal.press(""), "15:40")
  expect shows(terminal.press(down), "15:40 20 continues ▸ 2 Ben")
}

test "the keys act on a tall segment from any part of it, even as it shrinks" {
  var terminal = open(with_equal_limits([segment(:discussion, 261), segment(:reading, 5)]))
  expect shows(terminal.press(down), "continues ▸ 2 Ben")
  expect shows(terminal.press("-"), "10:00 20 discussion")
  expect terminal.app.plan.meeting.segments.map(whole => whole.minutes()) == [260, 5]
  expect shows(terminal.press("{down}d"), "Deleted “reading”")
}

test "after a tall segment is deleted, the next is shown from its title" {
  var terminal = open(with_equal_limits([segment(:discussion, 360), segment(:talk, 360)]))
  expect shows(terminal.press("{down}d"), "10:00 20 talk talk")
}

test "a narrow screen keeps the titles and who signs" {
  var terminal = open(review(), (50, 24))
  expect shows(terminal.press(""), "10:00 4 Welcome ▸ 1 Ana")
}

test "a small window shows each segment as it's selected" {
  var terminal = open(review(), each((60, 12), (80, 10), (40, 10)))
  expect shows(terminal.press(""), "10:00 4 Welcome")
  for row in [
    "10:07 15 The new cache",
    "10:23 22 [unbroken] Fa",
    "10:45 6 Rollout prop",
    "10:51 9 Rollout ques",
    "11:21 5 Next steps",
  ] {
    expect shows(terminal.press(down), row)
  }
}

const disk_is_full = `Not saved: "review/meeting.json": there's no space left on the disk`

test "a small window shows the selected row, the start of a failure and of a warning" {
  welcome = Segment { ..segment(:discussion, 4), title: "Welcome" }
  meeting = Meeting { segments: [welcome, segment(:talk, 45, is_unbroken: true)] }
  var terminal = open(meeting, each((80, 12), (40, 10)))
  for warning in [none, some(disk_is_full)] {
    terminal.app.save_warning = warning
    screen = terminal.press("")
    expect shows(screen, "10:00 4 Welcome") and shows(screen, "The turns fail at 10:24")
    expect shows(screen, "Not saved") == (warning is not none)
  }
}

fn expect_hints_and_totals(screen: Str) {
  for words in ["1 Ana signs", "2 Ben signs", "a add", "m meeting", "q quit"] {
    expect shows(screen.replace("\u{a0}", " "), words)
  }
}

test "nothing gives way while there's room for a row of the outline" {
  var just_fits = open(review(), (80, 12))
  expect_hints_and_totals(just_fits.press(""))

  var crowded = open(nobody_for_the_third_talk())
  crowded.app.save_warning = disk_is_full
  screen = crowded.press("j")
  expect_hints_and_totals(screen)
  expect shows(screen, "before that time. There's no pause before this to remove. {disk_is_full}")
}

test "a small window says how to begin, and how to quit" {
  var terminal = open(Meeting {}, (60, 12))
  screen = terminal.press("")
  expect shows(screen, "a demonstration or silent reading.") and screen.contains("quit")
}

test "a screen of any size can be drawn" (columns: u8, rows: u8, page: Page, has_form: Bool) {
  var terminal = open(review(), (Int(columns), Int(rows)))
  terminal.app.page = page
  _ = terminal.press(if has_form { each("a", "s") } else { "" })
}

test "whatever is pressed or clicked, a segment stays selected and undo leads back" (
  choices: List<u8>,
) {
  meeting = each(review(), talk_in_three_parts())
  var terminal = open(meeting)
  _ = terminal.press("")
  for choice in choices.first_items(60) {
    events = terminal.session.active_events()
    terminal.session.send_event(events[choice % events.size])
    _ = terminal.press("")
    expect terminal.app.selected < max(terminal.app.plan.slots.size, 1)
  }

  for _ in 0..terminal.app.revision { terminal.app.undo() }
  expect terminal.app.plan.meeting == meeting
}

// This has room for all of a SmallMeeting, with no line wrapped. Its turn sheet can have 128 lines.
const large_screen = (200, 140)

// Returns the parts of a screen that are between its rules, each as its lines that aren't blank.
fn panes(screen: Str) -> List<List<Text>> {
  var found: List<List<Text>> = [[]]
  for line in screen.lines() {
    if line.contains("───") {
      found.push([])
    } else if not line.is_blank() {
      found[found.size - 1].push(squeezed(line))
    }
  }

  found
}

fn title_for(whole: Segment, meeting: Meeting) -> Text {
  prepared = match (
    knows(meeting.team.first, whole.topic),
    knows(meeting.team.second, whole.topic),
  ) {
    (true, true) => "both"
    (true, false) => "1 Ana"
    (false, true) => "2 Ben"
    (false, false) => ""
  }

  squeezed(
    "{if whole.is_unbroken { "[unbroken]" } else { "" }} {whole.title} {whole.kind.name} {prepared}"
  )
}

// The first entry of a divided segment has the segment's title above it.
fn rows_for(entry: Entry, story: [Entry], meeting: Meeting) -> List<Text> {
  is_first = entry.part == 1
    and not entry.is_continued
    and (entry.doing is :looking or entry.slides.is_empty())
  row = row_for(entry, story, meeting)
  if entry.is_in_parts() and is_first { [title_for(entry.segment, meeting), row] } else { [row] }
}

fn row_for(entry: Entry, story: [Entry], meeting: Meeting) -> Text {
  what = if entry.doing is :looking {
    "Looking time, {entry.slides_to_show()}"
  } else if entry.is_continued {
    "continues"
  } else if entry.is_in_parts() {
    "Part {entry.number_and_heading()}"
  } else {
    title_for(entry.segment, meeting)
  }

  signer = match entry.doing {
    :looking | :reading => ""
    :signed(:first, _) => "1 Ana"
    :signed(:second, _) => "2 Ben"
    :uncovered if story.any(gap => gap.doing is :uncovered and gap.at < entry.at) => "?"
    :uncovered => "✗ FAILS"
  }

  mark = if entry.begins_turn { "▸" } else { "" }
  squeezed("{clock_time(meeting, entry.at)} {entry.minutes} {what} {mark} {signer}")
}

fn verdict_for(story: [Entry], meeting: Meeting) -> Text {
  if story.first_where(entry => entry.doing is :uncovered) is some(gap) {
    return "✗ The turns fail at {clock_time(meeting, gap.at)}, in “{gap.title()}”."
  }

  if not story.any(entry => entry.begins_turn) { return "✓ There's nothing to interpret yet." }
  var in_mid_flow = 0, at_pauses = 0, signing: Who? = none
  for entry in story {
    who = entry.signer() else continue
    if signing == who.other() {
      if entry.is_continued { in_mid_flow += 1 } else if entry.part > 1 { at_pauses += 1 }
    }

    signing = who
  }

  first = if in_mid_flow == 0 {
    "no handover"
  } else {
    in_mid_flow.with_noun("handover", "handovers")
  }

  second = if at_pauses == 0 {
    "none at a pause"
  } else {
    at_pauses.with_noun("at a pause", "at pauses")
  }

  "✓ The turns fit the limits, with {first} in mid-flow and {second}."
}

fn expect_outline_of(meeting: Meeting) {
  var terminal = open(meeting, large_screen)
  story = story_of(meeting, terminal.app.plan.turns)
  [heading, totals, rows, foot] = panes(terminal.press("")) else panic("it has four panes")
  ends = story.last()?.ends() else 0
  expect heading[0].contains(" {clock_time(meeting, 0)} to {clock_time(meeting, ends)} ")
  expect totals
    == ["1 {totals_for(:first, story, meeting)}", "2 {totals_for(:second, story, meeting)}"]
  expect story.is_empty() or rows[1..] == story.flat_map(entry => rows_for(entry, story, meeting))
  expect foot[0].starts_with(verdict_for(story, meeting))
  expect foot.first_where(line => line.starts_with("!"))
    == short_turns_in(story, meeting).map(words => "! {words}")
}

test "the outline's rows, totals and verdict match the model" (small: SmallMeeting) {
  expect_outline_of(small.meeting())
}

// On a wide screen, this many rows leave room for 1 to 6 of the outline's.
type FewRows = Int where 12 <= it <= 16

test "the arrows reach every row of the outline, with the selected part in view" (
  small: SmallMeeting,
  height: FewRows,
) {
  // Longer segments and short rests make for many turns in one segment.
  var meeting = small.meeting()
  for edit whole in meeting.segments {
    for edit part in whole.parts { part.minutes *= 3 }
  }

  for who in Who.all { meeting.team.member(who).shortest_rest = 1 }
  var terminal = open(meeting, (large_screen.0, height))
  story = story_of(meeting, terminal.app.plan.turns)
  for arrow in [down, up] {
    var seen = Set<Text>()
    for step in 0..2 * story.size {
      rows = panes(terminal.press(if step == 0 { "" } else { arrow }).replace("┃", ""))[2][1..]
      seen.extend(rows)
      expect story.any(entry => {
        terminal.app.selected_segment() == entry.segment
          and terminal.app.plan.slots[terminal.app.selected].part + 1 == entry.part
          and rows_for(entry, story, meeting).any(row => rows.has(row))
      })
    }

    expect seen == Set.of(story.flat_map(entry => rows_for(entry, story, meeting)))
  }
}

type Columns = Int where 40 <= it <= 90
type Rows = Int where 10 <= it <= 26
type Words = Int where 0 <= it <= 150

type Action = up | down | delete | shorten | turn_page | resize(Columns, Rows) | warn(Words)

fn Terminal.act(edit self, action: Action) {
  match action {
    :up => @session.send_keys(up)
    :down => @session.send_keys(down)
    :delete => @session.send_keys("d")
    :shorten => @session.send_keys("-")
    :turn_page => @session.send_keys(if @app.page is :outline { right } else { left })
    :resize(columns, rows) => @session.resize((columns, rows))
    :warn(words) => @app.save_warning = "Not saved: {"a/folder ".repeat(words)}is full"
  }
}

// Whether this row of the outline is about the selected part, or is the title above it.
fn is_row_of_selected(row: Str, app: App) -> Bool {
  meeting = app.plan.meeting
  part = app.plan.slots[app.selected].part + 1
  story_of(meeting, app.plan.turns).any(entry => {
    app.selected_segment() == entry.segment
      and entry.part == part
      and (row.starts_with("{clock_time(meeting, entry.at)} {entry.minutes} ")
        or (entry.is_in_parts()
          and part == 1
          and title_for(entry.segment, meeting).starts_with(row.first_bytes(6))))
  })
}

fn Terminal.expect_essentials(edit self) {
  frame = @render()
  screen = frame.text()
  plan = @app.plan.value
  if @app.page is :outline and not plan.slots.is_empty() {
    expect ui.highlighted_text(frame).lines().any(row => is_row_of_selected(squeezed(row), @app))
  }

  failure = plan.failure().map(found => "✗ {wording.failure(plan, found)}")
  has_extras = ["a\u{a0}add", "q\u{a0}quit", "1 Ana signs"].any(words => screen.contains(words))
  for message in [failure, @app.save_warning, some(@app.notice)].filter_map(found => found) {
    start = message.words().list().first_items(if message.starts_with("✗") { 6 } else { 2 })
    expect shows(screen, start.join(" "))
    if has_extras {
      expect without_spaces(screen).contains(without_spaces(message))
    }
  }
}

test "from 40 by 10 up, the selected row and each message's start outlast the hints and totals" (
  small: SmallMeeting,
  title_words: Words,
  size: (Columns, Rows),
  actions: List<Action>,
) {
  var meeting = small.meeting()
  for edit whole in meeting.segments { whole.title += " long 会議".repeat(title_words) }
  var terminal = open(meeting, (size.0, size.1))
  terminal.expect_essentials()
  for action in actions.first_items(10) {
    terminal.act(action)
    terminal.expect_essentials()
  }
}

test "the outline shows the longest looking time in full" {
  talk = segment(:talk, 5, slides: 999)
  expect_outline_of(Meeting { ..with_equal_limits([talk, talk]), seconds_per_slide: 3600 })
}

// What a reader learns from a line of the outline or the turn sheet.
data Told { time: Text, minutes: Text, is_looking: Bool, signer: Text?, begins_turn: Bool }

// A row reads "10:23 22 Item 2 talk 1 Ana ▸ 2 Ben", where the first name is who has prepared.
fn read_outline(rows: [Text]) -> List<Told> {
  rows.filter(row => row[0].is_digit()).map(row => {
    words = row.words().list()
    last = words[words.size - 1]
    is_signed = (last == "Ana" or last == "Ben") and not words.has("reading")
    Told {
      time: words[0],
      minutes: words[1],
      is_looking: words.has("Looking"),
      signer: if is_signed { "{last}" } else { none },
      begins_turn: words.has("▸"),
    }
  })
}

// A heading reads "Turn 2: Ben, 10:23 to …", and a line below it "10:23 22 min Item 2 (talk)".
fn read_turn_sheet(lines: [Text]) -> List<Told> {
  var told = List<Told>(), signer: Text? = none, begins_turn = false
  for line in lines {
    words = line.words().list()
    if words[0] == "Turn" {
      (signer, begins_turn) = (words[2].trim_suffix(","), true)
    } else if line == "Both rest" or line == "No interpreter from here on" {
      signer = none
    } else if is_timed(line) {
      is_looking = words[3] == "Looking"
      told.push(Told {
        time: words[0],
        minutes: words[1],
        is_looking,
        signer: if is_looking or words[3] == "Silent" { none } else { signer },
        begins_turn,
      })

      begins_turn = false
    }
  }

  told
}

// Whether a sheet's line begins like "10:23 22 min".
fn is_timed(line: Str) -> Bool {
  words = line.words().list()
  words.size > 3 and words[0].has(':') and words[1].to_int() is not none and words[2] == "min"
}

fn expect_one_story(meeting: Meeting) {
  var terminal = open(meeting, large_screen)
  outline = read_outline(panes(terminal.press(""))[2])
  agenda = panes(terminal.press(right))[1]
  turn_sheet = panes(terminal.press(right))[1]
  expect read_turn_sheet(turn_sheet) == outline

  // The agenda names an interpreter only when one takes over from the other.
  var expected = List<Text>(), signing: Text? = none
  for told in outline {
    if told.signer is some(name) {
      if signing is some(before) and before != name {
        expected.push("{told.time} Handover: pause while {name} takes over")
      }

      signing = name
    }

    expected.push("{told.time} {told.minutes} min {if told.is_looking { "Looking" } else { "" }}")
  }

  timed = agenda.filter(line => is_timed(line) or line.contains("Handover"))
  expect timed.size == expected.size
  for index, line in timed { expect line.starts_with(expected[index]) }

  // What's printed is what was on the screen.
  for (sheet, shown) in [(Sheet.agenda, agenda), (Sheet.turns, turn_sheet)] {
    expect shown.join(" ") == squeezed(sheets.text(sheet, terminal.app.plan.value))
  }
}

test "the outline, the agenda and the turn sheet tell the same story" (small: SmallMeeting) {
  expect_one_story(small.meeting())
}

test "they tell the same story when every minute is a new turn" {
  talk = segment(:talk, 4, slides: 1)
  var meeting = with_equal_limits(List.filled(5, talk))
  for who in Who.all {
    meeting.team.member(who).longest_turn = 1
    meeting.team.member(who).shortest_rest = 1
  }

  expect_one_story(meeting)
}
