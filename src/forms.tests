// The forms for a segment, the meeting and the interpreters.
import ./meeting { Meeting, Part, Segment }
import ./samples { review, talk_in_three_parts, with_equal_limits }
import ./session { down, erase_line, escape, expect_refused, left, meeting_after, open, right, up }
import ./spacing { shows }

test "a mistake keeps the form open, at the field to correct" {
  var terminal = open(review())
  expect shows(terminal.press("a\r"), "This can't be blank.")
  _ = terminal.press("Plans\r")
  minutes = each("", "0", "-1", "1441", "1.5", "99999999999999999999")
  expect shows(terminal.press("{minutes}\r"), "Type a whole number from 1 to 1440.")
  expect terminal.app.revision == 0
  expect shows(terminal.press("{erase_line}7\r"), "10:04 7 Plans")
}

test "a form that's canceled or left as it was changes nothing" {
  expect meeting_after("eabc{escape}") == review()
  expect meeting_after("{down.repeat(each(0..6))}e\r") == review()
}

test "a new segment goes after the selected one, with all that was typed" {
  meeting = meeting_after("{down}a Café q12 \t{right}{right}\t12\tCaching\t3\t \r")
  expect meeting.segments[2] == Segment {
    title: "Café q12",
    kind: :demonstration,
    topic: "Caching",
    is_unbroken: true,
    parts: [Part { minutes: 12, slides: 3 }],
  }
}

test "a segment's topic starts as its title, and survives a new title" {
  var terminal = open(with_equal_limits([]))
  _ = terminal.press("aBudget\t\t5\r1")
  expect shows(terminal.press("e plans\r"), "10:00 5 Budget plans talk 1 Ana ▸ 1 Ana")
}

test "e edits the selected part, along with its segment's other fields" {
  var terminal = open(talk_in_three_parts())
  expect shows(terminal.press("{down}e"), "Heading of part 2 Eviction")
  _ = terminal.press("s\t{right}\t rules\t{erase_line}9\t{erase_line}Caching\t{erase_line}\t \r")
  expect terminal.app.plan.meeting.segments == [
    Segment {
      title: "talks",
      kind: :discussion,
      topic: "Caching",
      is_unbroken: true,
      parts: [
        Part { minutes: 14, slides: 5 },
        Part { heading: "Eviction rules", minutes: 9 },
        Part { minutes: 16, slides: 6 },
      ],
    },
  ]
}

test "a talk that becomes reading keeps its slides, for when it's a talk again" {
  var terminal = open(review())
  as_reading = terminal.press("{down}e\t{right.repeat(3)}\r")
  expect shows(as_reading, "10:00 to 11:23") and not shows(as_reading, "Looking time, 5 slides")
  as_talk = terminal.press("e\t{left.repeat(3)}\r")
  expect shows(as_talk, "10:00 to 11:26") and shows(as_talk, "10:04 3 Looking time, 5 slides")
}

test "a divided segment can't become reading" {
  expect_refused(talk_in_three_parts(), "e\t{right.repeat(3)}\r", "Silent reading has no parts.")
}

test "the meeting's start and time for each slide move the outline" {
  var terminal = open(review())
  expect shows(terminal.press("m\t{erase_line}25:00\r"), "Type a time such as 9:30")
  screen = terminal.press("{erase_line}23:55\t{erase_line}60\r")
  expect shows(screen, "23:59 5 Looking time, 5 slides 00:04+1 15 The new cache")
}

test "the shortest turn starts at 1, and can be set and undone" {
  var terminal = open(Meeting {})
  expect shows(terminal.press("m"), "Shortest turn 1 ")
  minutes = each(2, 1440)
  _ = terminal.press("\t\t\t{erase_line}{minutes}\r")
  expect terminal.app.plan.meeting == Meeting { shortest_turn: minutes }
  expect shows(terminal.press("um"), "Shortest turn 1 ")
  expect terminal.app.plan.meeting == Meeting {}
}

test "a shortest turn that's out of range is refused, at its field" {
  var terminal = open(review())
  typed = each("", "0", "1441", "five", "2.5")
  screen = terminal.press("m\t\t\t{erase_line}{typed}{up}\r")
  expect shows(screen, "Type a whole number from 1 to 1440.") and terminal.app.revision == 0
  _ = terminal.press("{erase_line}5\r")
  expect terminal.app.plan.meeting == Meeting { ..review(), shortest_turn: 5 }
}

test "new limits are planned for, and what's been prepared is kept" {
  var terminal = open(review())
  _ = terminal.press("i\t\t\tji\t{erase_line}0\t\r")
  screen = terminal.press("{erase_line}21\r")
  expect shows(screen, "Benji can sign for 21 min and Ana for 20")
  expect terminal.app.plan.meeting.team.second.prepared_topics == ["Failover", "Rollout"]
}
