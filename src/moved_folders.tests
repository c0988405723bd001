// Folders are renamed, deleted and linked to while planners have them open.
import file_details
import io
import server/scenarios {
  CommandResult, HostProcess, read_file, run_command, start_command, write_file,
}
import ./folder
import ./main {
  files_in, open_review, press, quit, screen, sheets_in, sheets_of, with_machine, with_review,
}
import ./meeting { Meeting }
import ./plan { Plan }
import ./samples { review, review_json, review_with_longer_welcome, segment, with_example_limits }
import ./sheets { Sheet }
import ./spacing { shows }

// The user does these in another terminal.

fn rename(from: Path, to: Path) {
  scenarios.main_host().run_function(() => io.rename(from, to))
}

// As `ln -sfn` does.
fn link(target: Path, at: Path) {
  scenarios.main_host().run_function(() => {
    io.remove(at)
    file_details.make_symlink(target, at)
  })
}

// Puts another meeting and its sheets in a folder, and returns the three files.
fn write_budget(name: Str) -> List<Text?> {
  write_file("{name}/meeting.json", `{"title": "Budget"}`)
  for sheet in Sheet.all {
    write_file("{name}/{sheet.file_name}", "The budget's {sheet.name}")
  }

  files_in(name)
}

fn has_longer_welcome(name: Str) -> Bool {
  read_file("{name}/meeting.json") == folder.to_json(review_with_longer_welcome())
}

fn has_its_sheets(name: Str) -> Bool {
  sheets_in(name) == Sheet.all.map(sheet => some(run_command("{name} --print {sheet.name}").stdout))
}

test "a change follows a renamed folder, and spares a new meeting with its name" with scenarios {
  with_review(() => {
    first = open_review()
    rename("review", "last-week")
    second = start_command("review", has_terminal: true)
    press(second, "aBudget\t\t40\r", "Budget   ")
    quit(second)
    budget = files_in("review")

    press(first, "+", "10:00 to 11:27")
    quit(first)
    expect files_in("review") == budget
    expect has_longer_welcome("last-week")
  })
}

test "the sheets follow a renamed folder, and spare a meeting that takes its name" with scenarios {
  with_review(() => {
    budget = write_budget("budget")
    process = open_review()
    rename("review", "last-week")
    press(process, "+", "10:00 to 11:27")
    rename("budget", "review")
    scenarios.wait(5s)
    expect files_in("review") == budget

    press(process, "p", "Printed agenda.txt and turns.txt beside the meeting, which is no longer")
    quit(process)
    expect files_in("review") == budget
    expect has_longer_welcome("last-week") and has_its_sheets("last-week")
  })
}

test "a meeting that's opened through a link stays open if the link is repointed" with scenarios {
  with_review(() => {
    budget = write_budget("budget")
    link("review", "current")
    process = start_command("current", has_terminal: true)
    press(process, "", "Storage design review")
    is_repointed = each(false, true)
    if is_repointed { link("budget", "current") }
    press(process, "+p", "Printed")
    expect files_in("budget") == budget
    expect shows(
      screen(process),
      if is_repointed { "no longer in current." } else { "txt in current." },
    )
    quit(process)
    expect has_longer_welcome("review") and has_its_sheets("review")
  })
}

test "if its folder is deleted, a change is reported and spares the next meeting there"
    with scenarios {
  with_review(() => {
    process = open_review()
    scenarios.main_host().run_function(() => io.remove_tree("review"))
    press(process, "+", "Not saved")
    budget = write_budget("review")
    scenarios.wait(5s)
    expect files_in("review") == budget

    press(process, "p", "Not printed")
    process.type_text("q")
    expect process.wait_for_exit(1s) == 1 and files_in("review") == budget
    expect process.terminal_output().contains(`"title": "Next steps"`)
  })
}

// `team` stands for January's meeting, which is the example.
fn with_team(scene: fn()) {
  with_machine([("team/jan/meeting.json", review_json)], () => {
    link("jan/meeting.json", "team/meeting.json")
    scene()
  })
}

test "a meeting can't be opened a second time through a link to its file" with scenarios {
  with_team(() => {
    is_link_first = each(false, true)
    first = start_command(if is_link_first { "team" } else { "team/jan" }, has_terminal: true)
    scenarios.wait(1s)
    second = start_command(if is_link_first { "team/jan" } else { "team" }, has_terminal: true)
    (linked, direct) = if is_link_first { (first, second) } else { (second, first) }
    linked.type_text("+")
    expect linked.wait_for_exit(1s) == 1
    expect linked.terminal_output().contains("meeting.json is a link")
    expect read_file("team/jan/meeting.json") == review_json

    press(direct, "", "Storage design review")
    for name in ["team", "team/jan"] {
      expect run_command("{name} --print agenda")
        == CommandResult { stdout: sheets.text(:agenda, Plan.new(review())) }
    }

    quit(direct)
  })
}

test "a hard link to a meeting's file is a copy, which gets just its own changes" with scenarios {
  with_review(() => {
    scenarios.main_host().run_function(() => {
      io.make_folders("copy")
      file_details.make_hard_link("review/meeting.json", "copy/meeting.json")
    })

    first = open_review()
    second = start_command("copy", has_terminal: true)
    press(second, "d", "Deleted")
    press(first, "+", "10:00 to 11:27")
    expect has_longer_welcome("review")
    expect not run_command("copy --print agenda").stdout.contains("Welcome")
  })
}

test "p doesn't print through a link to another meeting's sheet" with scenarios {
  with_review(() => {
    budget = write_budget("review/budget")
    if each(true, false) {
      link("budget/agenda.txt", "review/agenda.txt")
    } else {
      link("budget/turns.txt", "review/turns.txt")
    }

    press(open_review(), "p", "Not printed")
    expect files_in("review/budget") == budget
  })
}

test "a save doesn't follow a meeting.json that's pointed at another meeting" with scenarios {
  with_team(() => {
    february = write_budget("team/feb")
    is_link_at_start = each(true, false)
    if not is_link_at_start {
      scenarios.main_host().run_function(() => io.remove("team/meeting.json"))
      write_file("team/meeting.json", review_json)
    }

    process = start_command("team", has_terminal: true)
    scenarios.wait(1s)
    link("feb/meeting.json", "team/meeting.json")
    process.type_text("+q")
    exit_code = process.wait_for_exit(1s)
    expect files_in("team/feb") == february and exit_code == 1
    expect process.terminal_output()
      .contains(if is_link_at_start { "meeting.json is a link" } else { `"title": "Next steps"` })
  })
}

// Two meetings are kept in the three folders team/a, team/b and team/c. `current` links to one of
// those, and team/meeting.json to the file in one.
table Shelf | path: Path | file_in_team: Path {
  a         | "team/a"   | "a/meeting.json"
  b         | "team/b"   | "b/meeting.json"
  c         | "team/c"   | "c/meeting.json"
}

type Which = one | other
type Route = shelf(Shelf) | linked_folder | linked_file

type Step =
  | open(Route)
  | move_to_free_shelf(Which)
  | swap_shelves
  | repoint_folder(Shelf)
  | repoint_file(Shelf)
  | quit(Which)

// What should be true of one of the two meetings.
data Kept { meeting: Meeting, shelf: Shelf, is_printed: Bool = false, planner: HostProcess? = none }

data Office { kept: List<Kept>, folder_link: Shelf = :a, file_link: Shelf = :a }

fn Office.move(edit self, which: Which) {
  free = Shelf.all.first_where(shelf => not @kept.any(kept => kept.shelf == shelf))
    else panic("there are more shelves than meetings")
  rename(@kept[Int(which)].shelf.path, free.path)
  @kept[Int(which)].shelf = free
}

fn Office.open(edit self, route: Route) {
  (name, shelf) = match route {
    :shelf(named) => ("team/{named.name}", named)
    :linked_folder => ("current", @folder_link)
    :linked_file => ("team", @file_link)
  }

  edit kept = @kept.first_where(found => found.shelf == shelf) else return
  process = start_command(name, has_terminal: true)
  if process.wait_for_exit(1s) is some(exit_code) {
    expect exit_code == 1 and (kept.planner is not none or route is :linked_file)
  } else {
    expect kept.planner is none and screen(process).contains(kept.meeting.title)
    kept.planner = process
  }
}

fn Office.take_step(edit self, step: Step) {
  match step {
    :open(route) => @open(route)
    :move_to_free_shelf(which) => @move(which)
    :swap_shelves => for which in [Which.one, Which.other, Which.one] { @move(which) }
    :repoint_folder(shelf) => {
      link(shelf.path, "current")
      @folder_link = shelf
    }
    :repoint_file(shelf) => {
      link(shelf.file_in_team, "team/meeting.json")
      @file_link = shelf
    }
    :quit(which) => quit(@kept[Int(which)].planner.take() else return)
  }
}

fn Kept.change_and_print(edit self) {
  planner = @planner else return
  @meeting.segments[0].parts[0].minutes += 1
  @is_printed = true
  planner.type_text("+p")
}

fn Kept.files(self) -> List<Text?> {
  printed: List<Text?> = if @is_printed { sheets_of(@meeting) } else { [none, none] }
  [some(folder.to_json(@meeting))] + printed
}

test "however names change, each meeting has one planner, and just its own changes and sheets" (
  steps: [Step; 12],
) with scenarios {
  meeting = with_example_limits([segment(:talk, 1)])
  var office = Office {
    kept: [
      Kept { meeting: Meeting { ..meeting, title: "Hiring" }, shelf: :a },
      Kept { meeting: Meeting { ..meeting, title: "Budget" }, shelf: :b },
    ],
  }

  with_machine([], () => {
    for kept in office.kept {
      write_file("team/{kept.shelf.name}/meeting.json", folder.to_json(kept.meeting))
    }

    office.take_step(:repoint_folder(:a))
    office.take_step(:repoint_file(:a))
    office.take_step(:open(each(Route.shelf(:a), Route.linked_folder, Route.linked_file)))
    for step in steps {
      office.take_step(step)
      for edit kept in office.kept { kept.change_and_print() }
      scenarios.wait(100ms)
      for kept in office.kept { expect files_in("team/{kept.shelf.name}") == kept.files() }
    }
  })
}
