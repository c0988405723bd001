// These tests run the real main on a simulated machine.
import json
import extra/tui
import server/scenarios {
  CommandResult, HostProcess, becomes_true, read_file, run_command, start_command, write_file,
}
import ./samples { review, review_json }

const meeting_file = "review/meeting.json"

fn with_review(scene: fn()) {
  scenarios.run(main, autostart: false, files: [(meeting_file, review_json)], scene)
}

fn screen(process: HostProcess) -> Text {
  var pane = tui.Pane.new(80, 24, 0)
  _ = pane.push(process.terminal_output().bytes)
  pane.frame(0).text()
}

// Types the keys, and waits for the screen to show the text.
fn press(process: HostProcess, keys: Str, expected: Str) {
  process.type_text(keys)
  expect becomes_true(1s, () => screen(process).contains(expected))
}

fn open_review() -> HostProcess {
  process = start_command("review", has_terminal: true)
  expect becomes_true(1s, () => screen(process).contains("Storage design review"))
  process
}

test "q quits, and Ctrl-C isn't a success" with scenarios {
  with_review(() => {
    for (key, exit_code) in [("q", 0), ("\x03", 130)] {
      process = open_review()
      press(process, "", "The new cache")
      process.type_text(key)
      expect process.wait_for_exit(1s) == exit_code
    }
  })
}

test "a file that isn't a meeting is left alone" with scenarios {
  with_review(() => {
    for contents in [
      "shopping list",
      `{"title": "Bell \u0007"}`,
      `{"segments": [{"title": "a", "kind": "talk", "minutes": 0, "topic": "a"}]}`,
      `{"from_a_later_version": 1}`,
    ] {
      write_file(meeting_file, contents)
      result = run_command("review", has_terminal: true)
      expect result.exit_code == 1 and read_file(meeting_file) == contents
    }
  })
}

test "it says so if there's no terminal" with scenarios {
  with_review(() => {
    result = run_command("review")
    expect result.exit_code == 1 and result.stderr.contains("can't use the terminal")
  })
}

fn saved_meeting() -> Meeting? { json.try_decode<Meeting>(try read_file(meeting_file)) }

fn saved_segments() -> Int? { saved_meeting()?.segments.size }

test "a change is saved at once, and survives a power cut" with scenarios {
  with_review(() => {
    press(open_review(), "d", "Deleted")
    scenarios.power_loss()
    expect saved_segments() == 5
  })
}

test "an undo is saved too" with scenarios {
  with_review(() => {
    process = open_review()
    press(process, "d", "Deleted")
    process.type_text("uq")
    expect process.wait_for_exit(1s) == 0 and saved_meeting() == review()
  })
}

test "a save that fails is shown, and tried again" with scenarios {
  with_review(() => {
    process = open_review()
    scenarios.set_disk_fault(:full)
    press(process, "d", "Not saved")
    expect saved_meeting() == review()

    scenarios.set_disk_fault(:ok)
    expect becomes_true(3s, () => not screen(process).contains("Not saved"))
    expect saved_segments() == 5
  })
}

test "a meeting that still can't be saved is printed at the end" with scenarios {
  with_review(() => {
    process = open_review()
    scenarios.set_disk_fault(:full)
    process.type_text("dq")
    expect process.wait_for_exit(1s) == 1 and saved_meeting() == review()
    expect process.terminal_output().contains(`"title": "Next steps"`)
  })
}

test "a second planner can't open the meeting until the first has gone" with scenarios {
  with_review(() => {
    first = open_review()
    second = start_command("review", has_terminal: true)
    second.type_text("dd")
    press(first, "d", "Deleted")
    expect second.wait_for_exit(1s) == 1 and saved_segments() == 5

    first.signal(:term)
    expect first.wait_for_exit(1s) is not none
    press(open_review(), "d", "Deleted “The new cache”")
  })
}

test "--print prints a sheet, even while the meeting is open" with scenarios {
  with_review(() => {
    _ = open_review()
    expect run_command("review --print agenda")
      == CommandResult { stdout: sheets.text(:agenda, Plan.new(review())) }
    expect run_command("review --print turns").stdout.contains("Turn 1: Ana")
  })
}

test "--print exits with 3 if the turns fail, and with 1 if there's no meeting" with scenarios {
  with_review(() => {
    write_file(meeting_file, review_json.replace(`"minutes": 22`, `"minutes": 26`))
    result = run_command("review --print agenda")
    expect result.exit_code == 3 and result.stdout.contains("The turns fail at 10:48")
    expect run_command("elsewhere --print agenda")
      == CommandResult { exit_code: 1, stderr: "handover: that folder has no meeting.json\n" }
  })
}

test "p prints both sheets into the folder, as the meeting now stands" with scenarios {
  with_review(() => {
    press(open_review(), "dp", "Printed agenda.txt and turns.txt in review.")
    expect read_file("review/agenda.txt") == run_command("review --print agenda").stdout
    expect read_file("review/turns.txt") == run_command("review --print turns").stdout
  })
}

test "it says so if the sheets can't be printed" with scenarios {
  with_review(() => {
    process = open_review()
    scenarios.set_disk_fault(:full)
    press(process, "p", "Not printed")
  })
}
