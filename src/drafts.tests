import ./samples { SmallMeeting }

// A slip here could quietly clear a segment's unbroken mark, or swap an interpreter's limits.
test "a form that's opened and entered again keeps every field" (small: SmallMeeting) {
  meeting = small.meeting()
  for segment in meeting.segments {
    for index in 0..segment.parts.size {
      expect SegmentDraft.of(segment, index).finish() == segment
    }
  }

  expect MeetingDraft.of(meeting).finish(meeting) == meeting
  expect TeamDraft.of(meeting.team).finish(meeting.team) == meeting.team
}

test "a name that the file couldn't hold is refused" {
  draft = SegmentDraft { title: each("a\u{7}b", "a\u{202e}b", "a\nb"), minutes: "5" }
  expect draft.finish() fails Mistake { field: "title", .. }
}
