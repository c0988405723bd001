// Runs the real main on a simulated machine. The tests here are of starting and quitting, and the
// other tests of the whole program import these helpers.
import extra/tui
import server/scenarios { HostProcess, becomes_true, read_file, run_command, start_command }
import ./samples { review_json }

pub const meeting_file = "review/meeting.json"

pub fn with_machine(files: [(Str, [u8])], scene: fn()) {
  scenarios.run(main, autostart: false, files: files, scene)
}

pub fn with_review(scene: fn()) { with_machine([(meeting_file, review_json)], scene) }

pub fn screen(process: HostProcess) -> Text {
  var pane = tui.Pane.new(80, 24, 0)
  _ = pane.push(process.terminal_output().bytes)
  pane.frame(0).text()
}

// Types the keys, and waits for the screen to show the text.
pub fn press(process: HostProcess, keys: Str, expected: Str) {
  process.type_text(keys)
  expect becomes_true(1s, () => screen(process).contains(expected))
}

pub fn open_review() -> HostProcess {
  process = start_command("review", has_terminal: true)
  expect becomes_true(1s, () => screen(process).contains("Storage design review"))
  process
}

pub fn quit(process: HostProcess) {
  process.type_text("q")
  expect process.wait_for_exit(1s) == 0
}

pub fn sheets_in(name: Str) -> List<Text?> {
  Sheet.all.map(sheet => read_file("{name}/{sheet.file_name}"))
}

// The meeting's file, and then its sheets.
pub fn files_in(name: Str) -> List<Text?> { [read_file("{name}/meeting.json")] + sheets_in(name) }

// What `sheets_in` should find once this meeting has been printed.
pub fn sheets_of(meeting: Meeting) -> List<Text?> {
  Sheet.all.map(sheet => some(sheets.text(sheet, Plan.new(meeting))))
}

test "q quits, and Ctrl-C isn't a success" with scenarios {
  with_review(() => {
    for (key, exit_code) in [("q", 0), ("\x03", 130)] {
      process = open_review()
      press(process, "", "The new cache")
      process.type_text(key)
      expect process.wait_for_exit(1s) == exit_code
    }
  })
}

test "it says so if there's no terminal" with scenarios {
  with_review(() => {
    result = run_command("review")
    expect result.exit_code == 1 and result.stderr.contains("can't use the terminal")
  })
}

test "a wrong command line exits with 2, and says why" with scenarios {
  with_review(() => {
    (arguments, reason) = each(
      ("", "too few arguments for FOLDER"),
      ("review --print both", "--print has to be one of agenda, turns"),
    )
    result = run_command(arguments)
    expect result.exit_code == 2 and result.stderr.contains(reason)
  })
}

test "a plain file can't be a meeting's folder, and is left alone" with scenarios {
  with_machine([("list", "eggs")], () => {
    result = run_command("list", has_terminal: true)
    expect result.exit_code == 1 and result.stderr.contains("can't make the folder")
    expect read_file("list") == "eggs"
  })
}
