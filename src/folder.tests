import system { FakeDisk }
import ./meeting { Part, Segment }
import ./samples { talk_in_three_parts }

with Fs, Disk, FileInfo, FileControl = FakeDisk.new()

test "any meeting that's saved is loaded as it was" (meeting: Meeting) {
  reserved = reserve("review")
  expect load(reserved) is none
  save(reserved, meeting)
  expect load(reserved) == meeting
}

test "a segment that was saved before there were parts is undivided" {
  reserved = reserve("review")
  io.save(
    "review/meeting.json",
    `{"segments": [{"title": "Failover, live", "kind": "demonstration", "minutes": 1440,`
      + ` "topic": "Failover", "slides": 999, "is_unbroken": true}]}`,
  )
  expected = Segment {
    title: "Failover, live",
    kind: :demonstration,
    topic: "Failover",
    is_unbroken: true,
    parts: [Part { minutes: 1440, slides: 999 }],
  }

  expect load(reserved) == Meeting { segments: [expected] }
}

test "parts are read with or without a heading" {
  reserved = reserve("review")
  io.save(
    "review/meeting.json",
    `{"segments": [{"stet_version": 2, "title": "talk", "kind": "talk", "topic": "talk",`
      + ` "is_unbroken": false, "parts": [{"minutes": 14, "slides": 5},`
      + ` {"heading": "Eviction", "minutes": 10, "slides": 7}, {"minutes": 16, "slides": 6}]}]}`,
  )
  expect load(reserved)?.segments == talk_in_three_parts().segments
}

test "the shortest turn is read, and is 1 if it's left out" {
  reserved = reserve("review")
  io.save("review/meeting.json", `{"title": "Standup", "shortest_turn": 5}`)
  expect load(reserved)?.shortest_turn == 5
  io.save("review/meeting.json", `{"title": "Standup"}`)
  expect load(reserved)?.shortest_turn == 1
}
