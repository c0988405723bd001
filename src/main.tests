// These tests run the real main on a simulated machine.
import extra/tui
import server/scenarios {
  HostProcess, becomes_true, read_file, run_command, start_command, write_file,
}
import ./samples { review_json }

const meeting_file = "review/meeting.json"

fn with_review(scene: fn()) {
  scenarios.run(main, autostart: false, files: [(meeting_file, review_json)], scene)
}

fn screen(process: HostProcess) -> Text {
  var pane = tui.Pane.new(80, 24, 0)
  _ = pane.push(process.terminal_output().bytes)
  pane.frame(0).text()
}

// Types the keys, and waits for the screen to show the text.
fn press(process: HostProcess, keys: Str, expected: Str) {
  process.type_text(keys)
  expect becomes_true(1s, () => screen(process).contains(expected))
}

fn open_review() -> HostProcess {
  process = start_command("review", has_terminal: true)
  expect becomes_true(1s, () => screen(process).contains("Storage design review"))
  process
}

test "q quits, and Ctrl-C isn't a success" with scenarios {
  with_review(() => {
    for (key, exit_code) in [("q", 0), ("\x03", 130)] {
      process = open_review()
      press(process, "", "The new cache")
      process.type_text(key)
      expect process.wait_for_exit(1s) == exit_code
    }
  })
}

test "a file that isn't a meeting is left alone" with scenarios {
  with_review(() => {
    for contents in [
      "shopping list",
      `{"title": "Bell \u0007"}`,
      `{"segments": [{"title": "a", "kind": "talk", "minutes": 0, "topic": "a"}]}`,
      `{"from_a_later_version": 1}`,
    ] {
      write_file(meeting_file, contents)
      result = run_command("review", has_terminal: true)
      expect result.exit_code == 1 and read_file(meeting_file) == contents
    }
  })
}

test "it says so if there's no terminal" with scenarios {
  with_review(() => {
    result = run_command("review")
    expect result.exit_code == 1 and result.stderr.contains("can't use the terminal")
  })
}
