// The outline's rows, and scrolling through them.
import ./meeting { Meeting, Who }
import ./outline_model { rows_for, verdict_for }
import ./plain { clock_time }
import ./samples {
  SmallMeeting, nobody_for_the_third_talk, review, segment, talk_in_three_parts, with_equal_limits,
}
import ./session { down, large_screen, open, panes, up }
import ./spacing { shows }
import ./story { short_turns_in, story_of, totals_for }

test "the outline shows the looking time, and who signs what" {
  var terminal = open(review())
  screen = terminal.press("")
  expect shows(screen, "10:04 3 Looking time, 5 slides 10:07 15 The new cache talk 1 Ana 1 Ana")
  expect shows(screen, "10:23 22 [unbroken] Failover, live demonstration 2 Ben ▸ 2 Ben")
}

test "the outline shows each part under its segment's title, with the slides to look at" {
  var terminal = open(talk_in_three_parts(), (each(60, 68, 80), 24))
  screen = terminal.press("")
  expect shows(screen, "talk 10:00 3 Looking time, slides 1 to 5 10:03 14 Part 1 ▸ 2 Ben")
  expect shows(screen, "10:17 4 Looking time, slides 6 to 12 10:21 10 Part 2: Eviction 2 Ben")
}

test "the outline shows where the turns fail" {
  var meeting = review()
  meeting.segments[2].parts[0].minutes = 26
  var terminal = open(meeting)
  screen = terminal.press("")
  expect shows(screen, "10:48 1 continues ✗ FAILS")
  expect shows(screen, "The turns fail at 10:48, in “Failover, live”.")
}

test "a new turn is marked even when it follows the same interpreter's last" {
  talk = segment(:talk, 20, is_unbroken: true)
  var meeting = with_equal_limits([talk, segment(:reading, 10), talk])
  meeting.team.second.longest_turn = 5
  var terminal = open(meeting)
  expect shows(terminal.press(""), "10:30 20 [unbroken] talk talk ▸ 1 Ana")
}

test "a narrow screen keeps the titles and who signs" {
  var terminal = open(review(), (50, 24))
  expect shows(terminal.press(""), "10:00 4 Welcome ▸ 1 Ana")
}

// The whole page, beside the model in outline_model.tests.

fn expect_outline_of(meeting: Meeting) {
  var terminal = open(meeting, large_screen)
  story = story_of(meeting, terminal.app.plan.turns)
  [heading, totals, rows, foot] = panes(terminal.press("")) else panic("it has four panes")
  ends = story.last()?.ends() else 0
  expect heading[0].contains(" {clock_time(meeting, 0)} to {clock_time(meeting, ends)} ")
  expect totals
    == ["1 {totals_for(:first, story, meeting)}", "2 {totals_for(:second, story, meeting)}"]
  expect story.is_empty() or rows[1..] == story.flat_map(entry => rows_for(entry, story, meeting))
  expect foot[0].starts_with(verdict_for(story, meeting))
  expect foot.first_where(line => line.starts_with("!"))
    == short_turns_in(story, meeting).map(words => "! {words}")
}

test "the outline's rows, totals and verdict match the model" (small: SmallMeeting) {
  expect_outline_of(small.meeting())
}

test "the outline shows a failure at a segment's first minute, after its looking time" {
  var terminal = open(nobody_for_the_third_talk())
  expect shows(terminal.press(""), "10:40 1 Looking time, 2 slides 10:41 20 talk talk ✗ FAILS")
  expect_outline_of(nobody_for_the_third_talk())
}

test "the outline shows the longest looking time in full" {
  talk = segment(:talk, 5, slides: 999)
  expect_outline_of(Meeting { ..with_equal_limits([talk, talk]), seconds_per_slide: 3600 })
}

// Scrolling.

test "the end of a segment that's taller than the screen can be reached" {
  var terminal = open(with_equal_limits([segment(:discussion, 360)]))
  expect not shows(terminal.press(""), "15:40")
  expect shows(terminal.press(down), "15:40 20 continues ▸ 2 Ben")
}

test "the keys act on a tall segment from any part of it, even as it shrinks" {
  var terminal = open(with_equal_limits([segment(:discussion, 261), segment(:reading, 5)]))
  expect shows(terminal.press(down), "continues ▸ 2 Ben")
  expect shows(terminal.press("-"), "10:00 20 discussion")
  expect terminal.app.plan.meeting.segments.map(whole => whole.minutes()) == [260, 5]
  expect shows(terminal.press("{down}d"), "Deleted “reading”")
}

test "after a tall segment is deleted, the next is shown from its title" {
  var terminal = open(with_equal_limits([segment(:discussion, 360), segment(:talk, 360)]))
  expect shows(terminal.press("{down}d"), "10:00 20 talk talk")
}

// On a wide screen, this many rows leave room for 1 to 6 of the outline's.
type FewRows = Int where 12 <= it <= 16

test "the arrows reach every row of the outline, with the selected part in view" (
  small: SmallMeeting,
  height: FewRows,
) {
  // Longer segments and short rests make for many turns in one segment.
  var meeting = small.meeting()
  for edit whole in meeting.segments {
    for edit part in whole.parts { part.minutes *= 3 }
  }

  for who in Who.all { meeting.team.member(who).shortest_rest = 1 }
  var terminal = open(meeting, (large_screen.0, height))
  story = story_of(meeting, terminal.app.plan.turns)
  for arrow in [down, up] {
    var seen = Set<Text>()
    for step in 0..2 * story.size {
      rows = panes(terminal.press(if step == 0 { "" } else { arrow }).replace("┃", ""))[2][1..]
      seen.extend(rows)
      selection = terminal.app.selection() else panic("the outline isn't empty")
      expect story.any(entry => {
        selection.segment == entry.segment
          and selection.part_index + 1 == entry.part
          and rows_for(entry, story, meeting).any(row => rows.has(row))
      })
    }

    expect seen == Set.of(story.flat_map(entry => rows_for(entry, story, meeting)))
  }
}
