import system { FakeDisk }
import ./meeting { Part, Segment }

with Fs, Disk, FileInfo, FileControl = FakeDisk.new()

test "any meeting that's saved is loaded as it was" (meeting: Meeting) {
  _lock = reserve("review")
  expect load("review") is none
  save("review", meeting)
  expect load("review") == meeting
}

test "a segment that was saved before there were parts is undivided" {
  _lock = reserve("review")
  io.save(
    "review/meeting.json",
    `{"segments": [{"title": "Failover, live", "kind": "demonstration", "minutes": 1440,`
      + ` "topic": "Failover", "slides": 999, "is_unbroken": true}]}`,
  )
  expected = Segment {
    title: "Failover, live",
    kind: :demonstration,
    topic: "Failover",
    is_unbroken: true,
    parts: [Part { minutes: 1440, slides: 999 }],
  }

  expect load("review") == Meeting { segments: [expected] }
}
