// These tests run the real main on a simulated machine.
import file_details
import json
import sim
import extra/tui
import server/scenarios {
  CommandResult, HostProcess, becomes_true, read_file, run_command, start_command, write_file,
}
import ./samples {
  divided, review, review_json, review_with_longer_welcome, segment, talk_in_three_parts,
  with_example_limits,
}
import ./spacing { shows }

const meeting_file = "review/meeting.json"

fn with_review(scene: fn()) {
  scenarios.run(main, autostart: false, files: [(meeting_file, review_json)], scene)
}

fn screen(process: HostProcess) -> Text {
  var pane = tui.Pane.new(80, 24, 0)
  _ = pane.push(process.terminal_output().bytes)
  pane.frame(0).text()
}

// Types the keys, and waits for the screen to show the text.
fn press(process: HostProcess, keys: Str, expected: Str) {
  process.type_text(keys)
  expect becomes_true(1s, () => screen(process).contains(expected))
}

fn open_review() -> HostProcess {
  process = start_command("review", has_terminal: true)
  expect becomes_true(1s, () => screen(process).contains("Storage design review"))
  process
}

fn quit(process: HostProcess) {
  process.type_text("q")
  expect process.wait_for_exit(1s) == 0
}

fn sheets_in(name: Str) -> List<Text?> {
  Sheet.all.map(sheet => read_file("{name}/{sheet.file_name}"))
}

// The meeting's file, and then its sheets.
fn files_in(name: Str) -> List<Text?> { [read_file("{name}/meeting.json")] + sheets_in(name) }

// What `sheets_in` should find once this meeting has been printed.
fn sheets_of(meeting: Meeting) -> List<Text?> {
  Sheet.all.map(sheet => some(sheets.text(sheet, Plan.new(meeting))))
}

test "q quits, and Ctrl-C isn't a success" with scenarios {
  with_review(() => {
    for (key, exit_code) in [("q", 0), ("\x03", 130)] {
      process = open_review()
      press(process, "", "The new cache")
      process.type_text(key)
      expect process.wait_for_exit(1s) == exit_code
    }
  })
}

test "a file that isn't a meeting is left alone" with scenarios {
  with_review(() => {
    for contents in [
      "shopping list",
      `{"title": "Bell \u0007"}`,
      `{"segments": [{"title": "a", "kind": "talk", "minutes": 0, "topic": "a"}]}`,
      `{"shortest_turn": 0}`,
      `{"shortest_turn": 1441}`,
      `{"from_a_later_version": 1}`,
    ] {
      write_file(meeting_file, contents)
      result = run_command("review", has_terminal: true)
      expect result.exit_code == 1 and read_file(meeting_file) == contents
    }
  })
}

fn file_with(kind: Str, parts: Str) -> Text {
  `{"segments": [{"stet_version": 2, "title": "a", "topic": "a", "kind": "`
    + kind
    + `", "parts": [`
    + parts
    + `]}]}`
}

test "a file whose parts break a rule is refused with the reason, and left alone" with scenarios {
  with_review(() => {
    for (kind, parts, reason) in [
      ("talk", `{"minutes": 5}, {"minutes": 0}`, "must be 1 to 1440"),
      ("reading", `{"minutes": 5}, {"minutes": 5}`, "silent reading can't be divided"),
      ("talk", "", "can't be empty"),
      ("talk", `{"minutes": 1000}, {"minutes": 441}`, "over 1440 minutes"),
      ("talk", `{"minutes": 1, "slides": 999}, {"minutes": 1, "slides": 1}`, "over 999 slides"),
      ("talk", `{"minutes": 5, "heading": "Costs"}`, "can't have a heading"),
      ("talk", `{"minutes": 5}, {"minutes": 5, "heading": "Bell \u0007"}`, "one line of text"),
    ] {
      write_file(meeting_file, file_with(kind, parts))
      result = run_command("review", input: "+q", has_terminal: true)
      expect result.exit_code == 1 and result.stderr.contains(reason)
      expect read_file(meeting_file) == file_with(kind, parts)
    }

    write_file(
      meeting_file,
      file_with("talk", `{"minutes": 1000, "slides": 999}, {"minutes": 440}`),
    )
    expect run_command("review --print agenda").exit_code == 0
  })
}

test "a file that can't be read is left alone" with scenarios {
  with_review(() => {
    scenarios.main_host().edit_disk(disk => disk.denied = [meeting_file])
    result = run_command("review", input: "aPlans\t\t5\rq", has_terminal: true)
    expect result.exit_code == 1 and result.stderr.contains("can't read the meeting")

    scenarios.main_host().edit_disk(disk => disk.denied = [])
    expect read_file(meeting_file) == review_json
  })
}

test "it says so if there's no terminal" with scenarios {
  with_review(() => {
    result = run_command("review")
    expect result.exit_code == 1 and result.stderr.contains("can't use the terminal")
  })
}

fn saved_meeting() -> Meeting? { json.try_decode<Meeting>(try read_file(meeting_file)) }

fn saved_welcome() -> Int? { (try saved_meeting()).segments[0].parts[0].minutes }

fn saved_segments() -> Int? { saved_meeting()?.segments.size }

test "a change is saved at once, and survives a power cut" with scenarios {
  with_review(() => {
    press(open_review(), "d", "Deleted")
    scenarios.power_loss()
    expect saved_segments() == 5
  })
}

test "a new folder gets a new meeting, which is there the next time" with scenarios {
  with_review(() => {
    process = start_command("team/standup", has_terminal: true)
    press(process, "", "The outline is empty.")
    press(process, "aBudget\t\t5\r", "Budget   ")
    scenarios.power_loss()
    expect run_command("team/standup --print agenda").stdout.contains("5 min  Budget (talk)")
  })
}

test "every kind of change is saved, so that the planner opens as it was left" with scenarios {
  with_review(() => {
    process = open_review()
    before = screen(process)
    process.type_text(
      each("]", "+", "-", "b", "1", "2", "es\r", "aPlans\t\t5\r", "ms\r", "is\r", "s1\r")
    )
    scenarios.wait(1s)
    left = screen(process)
    expect left != before

    scenarios.power_loss()
    expect screen(open_review()) == left
  })
}

test "pauses are saved as they're marked and removed" with scenarios {
  with_review(() => {
    write_file(meeting_file, folder.to_json(with_example_limits([segment(:talk, 40, slides: 18)])))
    process = start_command("review", has_terminal: true)
    press(process, "s14\t5\tEviction\rs10\t7\r", "Part 3")
    left = screen(process)
    quit(process)
    expect saved_meeting() == talk_in_three_parts()

    reopened = start_command("review", has_terminal: true)
    press(reopened, "", "Part 3")
    expect screen(reopened) == left
    press(reopened, "\x1b[Bj", "slides 1 to 12")
    scenarios.power_loss()
    expect saved_meeting() == with_example_limits([divided(:talk, [(24, 12), (16, 6)])])
  })
}

// This is how a planner from before there was a shortest turn saved it.
const talk_and_wrap_up_json = `{"title": "Meeting", "start": {"hour": 10, "minute": 0},`
  + ` "seconds_per_slide": 30, "team": {`
  + `"first": {"name": "Ana", "longest_turn": 20, "shortest_rest": 10, "prepared_topics": ["b"]},`
  + `"second": {"name": "Ben", "longest_turn": 25, "shortest_rest": 15, "prepared_topics": ["a"]}`
  + `}, "segments": [{"stet_version": 2, "title": "Talk", "kind": "talk", "topic": "a",`
  + ` "is_unbroken": false, "parts": [{"minutes": 25, "slides": 0}]},`
  + ` {"stet_version": 2, "title": "Wrap-up", "kind": "discussion", "topic": "b",`
  + ` "is_unbroken": false, "parts": [{"minutes": 2, "slides": 0}]}]}`

test "a shortest turn is set in an older file, undone, and saved" with scenarios {
  with_review(() => {
    write_file(meeting_file, talk_and_wrap_up_json)
    expect not run_command("review --print turns").stdout.contains("Shortest turn")
    process = start_command("review", has_terminal: true)
    press(process, "m", "Shortest turn")
    expect shows(screen(process), "Shortest turn 1 ")
    press(process, "\t\t\t\x15{each("0", "1441", "five")}\r", "a whole number from 1 to 1440.")
    expect read_file(meeting_file) == talk_and_wrap_up_json

    press(process, "\x155\r", "Ana signs 5 min")
    expect shows(screen(process), "10:22 3 continues ▸ 1 Ana")
    press(process, "u", "Ana signs 2 min")
    expect shows(screen(process), "10:25 2 Wrap-up discussion 1 Ana ▸ 1 Ana")
    expect saved_meeting()?.shortest_turn == 1

    process.type_text("m\t\t\t\x155\r")
    quit(process)
    turns = run_command("review --print turns")
    expect turns.exit_code == 0 and turns.stdout.contains("Turn 2: Ana, 10:22 to 10:27")
  })
}

test "whatever the disk does, each change is saved or the screen says not" with scenarios {
  with_review(() => {
    process = open_review()
    sim.set_max_delay(10ms)  // Otherwise a pause can outlast the wait in `press`.
    simulate(only: [:error, :cut_short], () => {
      for (minutes, ends) in [(5, "11:27"), (6, "11:28")] {
        press(process, "+", "10:00 to {ends}")
        expect saved_welcome() == minutes or screen(process).contains("Not saved")
      }
    })

    expect becomes_true(3s, () => not screen(process).contains("Not saved"))
    scenarios.power_loss()
    expect saved_welcome() == 6
  })
}

test "a kill or a power cut during a save leaves the old meeting or the new" with scenarios {
  with_review(() => {
    process = open_review()
    simulate(only: [:crash, :power_loss], () => {
      process.type_text("+")
      scenarios.wait(1s)
    })

    last = screen(process)
    looks_saved = last.contains("10:00 to 11:27") and not last.contains("Not saved")
    expect saved_meeting() == review_with_longer_welcome()
      or (saved_meeting() == review() and not looks_saved)
  })
}

test "a change that couldn't be saved is tried again if a signal stops the planner" with scenarios {
  with_review(() => {
    process = open_review()
    scenarios.set_disk_fault(:full)
    press(process, "d", "Not saved")
    scenarios.set_disk_fault(:ok)
    process.signal(each(:term, :hup))
    expect process.wait_for_exit(1s) is not none and saved_segments() == 5
  })
}

test "an undo is saved too" with scenarios {
  with_review(() => {
    process = open_review()
    press(process, "d", "Deleted")
    process.type_text("u")
    quit(process)
    expect saved_meeting() == review()
  })
}

test "a save that fails is shown, and tried again" with scenarios {
  with_review(() => {
    process = open_review()
    scenarios.set_disk_fault(:full)
    press(process, "d", "Not saved")
    expect saved_meeting() == review()

    scenarios.set_disk_fault(:ok)
    expect becomes_true(3s, () => not screen(process).contains("Not saved"))
    expect saved_segments() == 5
  })
}

test "a meeting that still can't be saved is printed at the end" with scenarios {
  with_review(() => {
    process = open_review()
    scenarios.set_disk_fault(:full)
    process.type_text("dq")
    expect process.wait_for_exit(1s) == 1 and saved_meeting() == review()
    expect process.terminal_output().contains(`"title": "Next steps"`)
  })
}

test "a second planner can't open the meeting until the first has gone" with scenarios {
  with_review(() => {
    first = open_review()
    second = start_command("review", has_terminal: true)
    second.type_text("dd")
    press(first, "d", "Deleted")
    expect second.wait_for_exit(1s) == 1 and saved_segments() == 5

    first.signal(:term)
    expect first.wait_for_exit(1s) is not none
    press(open_review(), "d", "Deleted “The new cache”")
  })
}

test "--print prints a sheet, even while the meeting is open" with scenarios {
  with_review(() => {
    _ = open_review()
    expect run_command("review --print agenda")
      == CommandResult { stdout: sheets.text(:agenda, Plan.new(review())) }
    expect run_command("review --print turns").stdout.contains("Turn 1: Ana")
  })
}

test "--print exits with 3 if the turns fail, and with 1 if there's no meeting" with scenarios {
  with_review(() => {
    write_file(meeting_file, review_json.replace(`"minutes": 22`, `"minutes": 26`))
    result = run_command("review --print agenda")
    expect result.exit_code == 3 and result.stdout.contains("The turns fail at 10:48")
    expect run_command("elsewhere --print agenda")
      == CommandResult { exit_code: 1, stderr: "handover: that folder has no meeting.json\n" }
  })
}

test "--print exits with 3 unless the looking time in an unbroken segment is a rest"
    with scenarios {
  with_review(() => {
    var meeting =
      with_example_limits([divided(:demonstration, [(18, 0), (18, 20)], is_unbroken: true)])
    write_file(meeting_file, folder.to_json(meeting))
    turns = run_command("review --print turns")
    expect turns.exit_code == 0
    expect turns.stdout.contains("Turn 1: Ana, 10:00 to 10:18")
    expect turns.stdout.contains("Turn 2: Ana, 10:28 to 10:46")
    expect not run_command("review --print agenda").stdout.contains("Handover")

    meeting.segments[0].parts[1].slides = 18
    write_file(meeting_file, folder.to_json(meeting))
    failed = run_command("review --print agenda")
    expect failed.exit_code == 3
    expect shows(failed.stdout, "The turns fail at 10:34, in “demonstration, part 2”.")
  })
}

test "p prints both sheets into the folder, as the meeting now stands" with scenarios {
  with_review(() => {
    press(open_review(), "dp", "Printed agenda.txt and turns.txt in review.")
    expect read_file("review/agenda.txt") == run_command("review --print agenda").stdout
    expect read_file("review/turns.txt") == run_command("review --print turns").stdout
  })
}

test "it says so if the sheets can't be printed" with scenarios {
  with_review(() => {
    process = open_review()
    scenarios.set_disk_fault(:full)
    press(process, "p", "Not printed")
  })
}

test "a print that's cut off never leaves the sheets of two different plans" with scenarios {
  with_review(() => {
    process = open_review()
    press(process, "p", "Printed")
    before = sheets_in("review")
    press(process, "+", "10:00 to 11:27")
    simulate(only: [:error, :cut_short, :crash, :power_loss], () => {
      process.type_text("p")
      scenarios.wait(1s)
    })

    (found, after) = (sheets_in("review"), sheets_of(review_with_longer_welcome()))
    if screen(process).contains("Printed") { expect found == after }
    expect found == before or found == after or found[1] == folder.unfinished_sheet
  })
}

// The user does these in another terminal.

fn rename(from: Path, to: Path) {
  scenarios.main_host().run_function(() => io.rename(from, to))
}

// As `ln -sfn` does.
fn link(target: Path, at: Path) {
  scenarios.main_host().run_function(() => {
    io.remove(at)
    file_details.make_symlink(target, at)
  })
}

// Puts another meeting and its sheets in a folder, and returns the three files.
fn write_budget(name: Str) -> List<Text?> {
  write_file("{name}/meeting.json", `{"title": "Budget"}`)
  for sheet in Sheet.all {
    write_file("{name}/{sheet.file_name}", "The budget's {sheet.name}")
  }

  files_in(name)
}

fn has_longer_welcome(name: Str) -> Bool {
  read_file("{name}/meeting.json") == folder.to_json(review_with_longer_welcome())
}

fn has_its_sheets(name: Str) -> Bool {
  sheets_in(name) == Sheet.all.map(sheet => some(run_command("{name} --print {sheet.name}").stdout))
}

test "a change follows a renamed folder, and spares a new meeting with its name" with scenarios {
  with_review(() => {
    first = open_review()
    rename("review", "last-week")
    second = start_command("review", has_terminal: true)
    press(second, "aBudget\t\t40\r", "Budget   ")
    quit(second)
    budget = files_in("review")

    press(first, "+", "10:00 to 11:27")
    quit(first)
    expect files_in("review") == budget
    expect has_longer_welcome("last-week")
  })
}

test "the sheets follow a renamed folder, and spare a meeting that takes its name" with scenarios {
  with_review(() => {
    budget = write_budget("budget")
    process = open_review()
    rename("review", "last-week")
    press(process, "+", "10:00 to 11:27")
    rename("budget", "review")
    scenarios.wait(5s)
    expect files_in("review") == budget

    press(process, "p", "Printed agenda.txt and turns.txt beside the meeting, which is no longer")
    quit(process)
    expect files_in("review") == budget
    expect has_longer_welcome("last-week") and has_its_sheets("last-week")
  })
}

test "a meeting that's opened through a link stays open if the link is repointed" with scenarios {
  with_review(() => {
    budget = write_budget("budget")
    link("review", "current")
    process = start_command("current", has_terminal: true)
    press(process, "", "Storage design review")
    is_repointed = each(false, true)
    if is_repointed { link("budget", "current") }
    press(process, "+p", "Printed")
    expect files_in("budget") == budget
    expect shows(
      screen(process),
      if is_repointed { "no longer in current." } else { "txt in current." },
    )
    quit(process)
    expect has_longer_welcome("review") and has_its_sheets("review")
  })
}

test "if its folder is deleted, a change is reported and spares the next meeting there"
    with scenarios {
  with_review(() => {
    process = open_review()
    scenarios.main_host().run_function(() => io.remove_tree("review"))
    press(process, "+", "Not saved")
    budget = write_budget("review")
    scenarios.wait(5s)
    expect files_in("review") == budget

    press(process, "p", "Not printed")
    process.type_text("q")
    expect process.wait_for_exit(1s) == 1 and files_in("review") == budget
    expect process.terminal_output().contains(`"title": "Next steps"`)
  })
}

// `team` stands for January's meeting, which is the example.
fn with_team(scene: fn()) {
  scenarios.run(main, autostart: false, files: [("team/jan/meeting.json", review_json)], () => {
    link("jan/meeting.json", "team/meeting.json")
    scene()
  })
}

test "a meeting can't be opened a second time through a link to its file" with scenarios {
  with_team(() => {
    is_link_first = each(false, true)
    first = start_command(if is_link_first { "team" } else { "team/jan" }, has_terminal: true)
    scenarios.wait(1s)
    second = start_command(if is_link_first { "team/jan" } else { "team" }, has_terminal: true)
    (linked, direct) = if is_link_first { (first, second) } else { (second, first) }
    linked.type_text("+")
    expect linked.wait_for_exit(1s) == 1
    expect linked.terminal_output().contains("meeting.json is a link")
    expect read_file("team/jan/meeting.json") == review_json

    press(direct, "", "Storage design review")
    for name in ["team", "team/jan"] {
      expect run_command("{name} --print agenda")
        == CommandResult { stdout: sheets.text(:agenda, Plan.new(review())) }
    }

    quit(direct)
  })
}

test "a hard link to a meeting's file is a copy, which gets just its own changes" with scenarios {
  with_review(() => {
    scenarios.main_host().run_function(() => {
      io.make_folders("copy")
      file_details.make_hard_link("review/meeting.json", "copy/meeting.json")
    })

    first = open_review()
    second = start_command("copy", has_terminal: true)
    press(second, "d", "Deleted")
    press(first, "+", "10:00 to 11:27")
    expect has_longer_welcome("review")
    expect not run_command("copy --print agenda").stdout.contains("Welcome")
  })
}

test "p doesn't print through a link to another meeting's sheet" with scenarios {
  with_review(() => {
    budget = write_budget("review/budget")
    if each(true, false) {
      link("budget/agenda.txt", "review/agenda.txt")
    } else {
      link("budget/turns.txt", "review/turns.txt")
    }

    press(open_review(), "p", "Not printed")
    expect files_in("review/budget") == budget
  })
}

test "a save doesn't follow a meeting.json that's pointed at another meeting" with scenarios {
  with_team(() => {
    february = write_budget("team/feb")
    is_link_at_start = each(true, false)
    if not is_link_at_start {
      scenarios.main_host().run_function(() => io.remove("team/meeting.json"))
      write_file("team/meeting.json", review_json)
    }

    process = start_command("team", has_terminal: true)
    scenarios.wait(1s)
    link("feb/meeting.json", "team/meeting.json")
    process.type_text("+q")
    exit_code = process.wait_for_exit(1s)
    expect files_in("team/feb") == february and exit_code == 1
    expect process.terminal_output()
      .contains(if is_link_at_start { "meeting.json is a link" } else { `"title": "Next steps"` })
  })
}

// Two meetings are kept in the three folders team/a, team/b and team/c. `current` links to one of
// those, and team/meeting.json to the file in one.
table Shelf | path: Path | file_in_team: Path {
  a         | "team/a"   | "a/meeting.json"
  b         | "team/b"   | "b/meeting.json"
  c         | "team/c"   | "c/meeting.json"
}

type Which = one | other
type Route = shelf(Shelf) | linked_folder | linked_file

type Step =
  | open(Route)
  | move_to_free_shelf(Which)
  | swap_shelves
  | repoint_folder(Shelf)
  | repoint_file(Shelf)
  | quit(Which)

// What should be true of one of the two meetings.
data Kept { meeting: Meeting, shelf: Shelf, is_printed: Bool = false, planner: HostProcess? = none }

data Office { kept: List<Kept>, folder_link: Shelf = :a, file_link: Shelf = :a }

fn Office.move(edit self, which: Which) {
  free = Shelf.all.first_where(shelf => not @kept.any(kept => kept.shelf == shelf))
    else panic("there are more shelves than meetings")
  rename(@kept[Int(which)].shelf.path, free.path)
  @kept[Int(which)].shelf = free
}

fn Office.open(edit self, route: Route) {
  (name, shelf) = match route {
    :shelf(named) => ("team/{named.name}", named)
    :linked_folder => ("current", @folder_link)
    :linked_file => ("team", @file_link)
  }

  edit kept = @kept.first_where(found => found.shelf == shelf) else return
  process = start_command(name, has_terminal: true)
  if process.wait_for_exit(1s) is some(exit_code) {
    expect exit_code == 1 and (kept.planner is not none or route is :linked_file)
  } else {
    expect kept.planner is none and screen(process).contains(kept.meeting.title)
    kept.planner = process
  }
}

fn Office.take_step(edit self, step: Step) {
  match step {
    :open(route) => @open(route)
    :move_to_free_shelf(which) => @move(which)
    :swap_shelves => for which in [Which.one, Which.other, Which.one] { @move(which) }
    :repoint_folder(shelf) => {
      link(shelf.path, "current")
      @folder_link = shelf
    }
    :repoint_file(shelf) => {
      link(shelf.file_in_team, "team/meeting.json")
      @file_link = shelf
    }
    :quit(which) => quit(@kept[Int(which)].planner.take() else return)
  }
}

fn Kept.change_and_print(edit self) {
  planner = @planner else return
  @meeting.segments[0].parts[0].minutes += 1
  @is_printed = true
  planner.type_text("+p")
}

fn Kept.files(self) -> List<Text?> {
  printed: List<Text?> = if @is_printed { sheets_of(@meeting) } else { [none, none] }
  [some(folder.to_json(@meeting))] + printed
}

test "however names change, each meeting has one planner, and just its own changes and sheets" (
  steps: [Step; 12],
) with scenarios {
  meeting = with_example_limits([segment(:talk, 1)])
  var office = Office {
    kept: [
      Kept { meeting: Meeting { ..meeting, title: "Hiring" }, shelf: :a },
      Kept { meeting: Meeting { ..meeting, title: "Budget" }, shelf: :b },
    ],
  }

  scenarios.run(main, autostart: false, () => {
    for kept in office.kept {
      write_file("team/{kept.shelf.name}/meeting.json", folder.to_json(kept.meeting))
    }

    office.take_step(:repoint_folder(:a))
    office.take_step(:repoint_file(:a))
    office.take_step(:open(each(Route.shelf(:a), Route.linked_folder, Route.linked_file)))
    for step in steps {
      office.take_step(step)
      for edit kept in office.kept { kept.change_and_print() }
      scenarios.wait(100ms)
      for kept in office.kept { expect files_in("team/{kept.shelf.name}") == kept.files() }
    }
  })
}
