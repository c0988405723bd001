// Printing with --print and with p. What the sheets say is in sheets.tests.
import server/scenarios { CommandResult, read_file, run_command, write_file }
import ./folder
import ./main { meeting_file, open_review, press, screen, sheets_in, sheets_of, with_review }
import ./plan { Plan }
import ./samples {
  divided, review, review_json, review_with_longer_welcome, segment, with_example_limits,
}
import ./spacing { shows }
import ./sheets

test "--print prints a sheet, even while the meeting is open" with scenarios {
  with_review(() => {
    _ = open_review()
    expect run_command("review --print agenda")
      == CommandResult { stdout: sheets.text(:agenda, Plan.new(review())) }
    expect run_command("review --print turns").stdout.contains("Turn 1: Ana")
  })
}

test "--print exits with 3 if the turns fail, and with 1 if there's no meeting" with scenarios {
  with_review(() => {
    write_file(meeting_file, review_json.replace(`"minutes": 22`, `"minutes": 26`))
    result = run_command("review --print agenda")
    expect result.exit_code == 3 and result.stdout.contains("The turns fail at 10:48")
    expect run_command("elsewhere --print agenda")
      == CommandResult { exit_code: 1, stderr: "handover: that folder has no meeting.json\n" }
  })
}

test "--print exits with 3 unless the looking time in an unbroken segment is a rest"
    with scenarios {
  with_review(() => {
    var meeting =
      with_example_limits([divided(:demonstration, [(18, 0), (18, 20)], is_unbroken: true)])
    write_file(meeting_file, folder.to_json(meeting))
    turns = run_command("review --print turns")
    expect turns.exit_code == 0
    expect turns.stdout.contains("Turn 1: Ana, 10:00 to 10:18")
    expect turns.stdout.contains("Turn 2: Ana, 10:28 to 10:46")
    expect not run_command("review --print agenda").stdout.contains("Handover")

    meeting.segments[0].parts[1].slides = 18
    write_file(meeting_file, folder.to_json(meeting))
    failed = run_command("review --print agenda")
    expect failed.exit_code == 3
    expect shows(failed.stdout, "The turns fail at 10:34, in “demonstration, part 2”.")
  })
}

test "p prints both sheets into the folder, as the meeting now stands" with scenarios {
  with_review(() => {
    press(open_review(), "dp", "Printed agenda.txt and turns.txt in review.")
    expect read_file("review/agenda.txt") == run_command("review --print agenda").stdout
    expect read_file("review/turns.txt") == run_command("review --print turns").stdout
  })
}

test "it says so if the sheets can't be printed" with scenarios {
  with_review(() => {
    process = open_review()
    scenarios.set_disk_fault(:full)
    press(process, "p", "Not printed")
  })
}

test "a print that's cut off never leaves the sheets of two different plans" with scenarios {
  with_review(() => {
    process = open_review()
    press(process, "p", "Printed")
    before = sheets_in("review")
    press(process, "+", "10:00 to 11:27")
    simulate(only: [:error, :cut_short, :crash, :power_loss], () => {
      process.type_text("p")
      scenarios.wait(1s)
    })

    (found, after) = (sheets_in("review"), sheets_of(review_with_longer_welcome()))
    if screen(process).contains("Printed") { expect found == after }
    expect found == before or found == after or found[1] == folder.unfinished_sheet
  })
}
