// A meeting.json that can't be used is refused, and left as it was.
import server/scenarios { read_file, run_command, write_file }
import ./main { meeting_file, with_review }
import ./samples { divided, review, review_json }

test "a file that isn't a meeting is left alone" with scenarios {
  with_review(() => {
    for contents in [
      "shopping list",
      `{"title": "Bell \u0007"}`,
      `{"segments": [{"title": "a", "kind": "talk", "minutes": 0, "topic": "a"}]}`,
      `{"shortest_turn": 0}`,
      `{"shortest_turn": 1441}`,
      `{"from_a_later_version": 1}`,
    ] {
      write_file(meeting_file, contents)
      result = run_command("review", has_terminal: true)
      expect result.exit_code == 1 and read_file(meeting_file) == contents
    }
  })
}

fn file_with(kind: Str, parts: Str) -> Text {
  `{"segments": [{"stet_version": 2, "title": "a", "topic": "a", "kind": "`
    + kind
    + `", "parts": [`
    + parts
    + `]}]}`
}

test "a file whose parts break a rule is refused with the reason, and left alone" with scenarios {
  with_review(() => {
    for (kind, parts, reason) in [
      ("talk", `{"minutes": 5}, {"minutes": 0}`, "must be 1 to 1440"),
      ("reading", `{"minutes": 5}, {"minutes": 5}`, "silent reading can't be divided"),
      ("talk", "", "can't be empty"),
      ("talk", `{"minutes": 1000}, {"minutes": 441}`, "over 1440 minutes"),
      ("talk", `{"minutes": 1, "slides": 999}, {"minutes": 1, "slides": 1}`, "over 999 slides"),
      ("talk", `{"minutes": 5, "heading": "Costs"}`, "can't have a heading"),
      ("talk", `{"minutes": 5}, {"minutes": 5, "heading": "Bell \u0007"}`, "one line of text"),
    ] {
      write_file(meeting_file, file_with(kind, parts))
      result = run_command("review", input: "+q", has_terminal: true)
      expect result.exit_code == 1 and result.stderr.contains(reason)
      expect read_file(meeting_file) == file_with(kind, parts)
    }

    write_file(
      meeting_file,
      file_with("talk", `{"minutes": 1000, "slides": 999}, {"minutes": 440}`),
    )
    expect run_command("review --print agenda").exit_code == 0
  })
}

test "a file that can't be read is left alone" with scenarios {
  with_review(() => {
    scenarios.main_host().edit_disk(disk => disk.denied = [meeting_file])
    result = run_command("review", input: "aPlans\t\t5\rq", has_terminal: true)
    expect result.exit_code == 1 and result.stderr.contains("can't read the meeting")

    scenarios.main_host().edit_disk(disk => disk.denied = [])
    expect read_file(meeting_file) == review_json
  })
}
