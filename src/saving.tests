// Each change reaches meeting.json, or the user is told that it didn't.
import io
import json
import sim
import server/scenarios { becomes_true, read_file, run_command, start_command, write_file }
import ./folder
import ./main { meeting_file, open_review, press, quit, screen, with_review }
import ./meeting { Meeting }
import ./samples {
  divided, review, review_json, review_with_longer_welcome, segment, talk_in_three_parts,
  with_example_limits,
}
import ./spacing { shows }

fn saved_meeting() -> Meeting? { json.try_decode<Meeting>(try read_file(meeting_file)) }

fn saved_welcome() -> Int? { (try saved_meeting()).segments[0].parts[0].minutes }

fn saved_segments() -> Int? { saved_meeting()?.segments.size }

test "a change is saved at once, and survives a power cut" with scenarios {
  with_review(() => {
    press(open_review(), "d", "Deleted")
    scenarios.power_loss()
    expect saved_segments() == 5
  })
}

test "a new folder gets a new meeting, which is there the next time" with scenarios {
  with_review(() => {
    process = start_command("team/standup", has_terminal: true)
    press(process, "", "The outline is empty.")
    press(process, "aBudget\t\t5\r", "Budget   ")
    scenarios.power_loss()
    expect run_command("team/standup --print agenda").stdout.contains("5 min  Budget (talk)")
  })
}

test "every kind of change is saved, so that the planner opens as it was left" with scenarios {
  with_review(() => {
    process = open_review()
    before = screen(process)
    process.type_text(
      each("]", "+", "-", "b", "1", "2", "es\r", "aPlans\t\t5\r", "ms\r", "is\r", "s1\r")
    )
    scenarios.wait(1s)
    left = screen(process)
    expect left != before

    scenarios.power_loss()
    expect screen(open_review()) == left
  })
}

test "an undo is saved too" with scenarios {
  with_review(() => {
    process = open_review()
    press(process, "d", "Deleted")
    process.type_text("u")
    quit(process)
    expect saved_meeting() == review()
  })
}

test "nothing is saved if nothing has changed" with scenarios {
  with_review(() => {
    process = open_review()
    for (key, label) in [("e", "Unbroken"), ("m", "Starts at"), ("i", "Longest turn")] {
      press(process, key, label)
      process.type_text("\r")
    }

    quit(process)
    expect read_file(meeting_file) == review_json

    quit(start_command("standup", has_terminal: true))
    scenarios.main_host().run_function(() => expect io.list_names("standup").is_empty())
  })
}

test "preparation is saved even when no segment has its topic" with scenarios {
  with_review(() => {
    first = open_review()
    press(first, "\x1b[Bd", "Deleted “The new cache”")
    quit(first)

    second = open_review()
    press(second, "aCache sizes\t\t10\tCACHING\r", "Cache sizes   ")
    expect shows(screen(second), "10:04 10 Cache sizes talk 1 Ana")
    expect run_command("review --print turns").stdout
      .contains("10:04   10 min  Cache sizes (talk) [prepared: CACHING]")
  })
}

test "pauses are saved as they're marked and removed" with scenarios {
  with_review(() => {
    write_file(meeting_file, folder.to_json(with_example_limits([segment(:talk, 40, slides: 18)])))
    process = start_command("review", has_terminal: true)
    press(process, "s14\t5\tEviction\rs10\t7\r", "Part 3")
    left = screen(process)
    quit(process)
    expect saved_meeting() == talk_in_three_parts()

    reopened = start_command("review", has_terminal: true)
    press(reopened, "", "Part 3")
    expect screen(reopened) == left
    press(reopened, "\x1b[Bj", "slides 1 to 12")
    scenarios.power_loss()
    expect saved_meeting() == with_example_limits([divided(:talk, [(24, 12), (16, 6)])])
  })
}

// This is how a planner from before there was a shortest turn saved it.
const talk_and_wrap_up_json = `{"title": "Meeting", "start": {"hour": 10, "minute": 0},`
  + ` "seconds_per_slide": 30, "team": {`
  + `"first": {"name": "Ana", "longest_turn": 20, "shortest_rest": 10, "prepared_topics": ["b"]},`
  + `"second": {"name": "Ben", "longest_turn": 25, "shortest_rest": 15, "prepared_topics": ["a"]}`
  + `}, "segments": [{"stet_version": 2, "title": "Talk", "kind": "talk", "topic": "a",`
  + ` "is_unbroken": false, "parts": [{"minutes": 25, "slides": 0}]},`
  + ` {"stet_version": 2, "title": "Wrap-up", "kind": "discussion", "topic": "b",`
  + ` "is_unbroken": false, "parts": [{"minutes": 2, "slides": 0}]}]}`

test "a shortest turn is set in an older file, undone, and saved" with scenarios {
  with_review(() => {
    write_file(meeting_file, talk_and_wrap_up_json)
    expect not run_command("review --print turns").stdout.contains("Shortest turn")
    process = start_command("review", has_terminal: true)
    press(process, "m", "Shortest turn")
    expect shows(screen(process), "Shortest turn 1 ")
    press(process, "\t\t\t\x15{each("0", "1441", "five")}\r", "a whole number from 1 to 1440.")
    expect read_file(meeting_file) == talk_and_wrap_up_json

    press(process, "\x155\r", "Ana signs 5 min")
    expect shows(screen(process), "10:22 3 continues ▸ 1 Ana")
    press(process, "u", "Ana signs 2 min")
    expect shows(screen(process), "10:25 2 Wrap-up discussion 1 Ana ▸ 1 Ana")
    expect saved_meeting()?.shortest_turn == 1

    process.type_text("m\t\t\t\x155\r")
    quit(process)
    turns = run_command("review --print turns")
    expect turns.exit_code == 0 and turns.stdout.contains("Turn 2: Ana, 10:22 to 10:27")
  })
}

test "a second planner can't open the meeting until the first has gone" with scenarios {
  with_review(() => {
    first = open_review()
    second = start_command("review", has_terminal: true)
    second.type_text("dd")
    press(first, "d", "Deleted")
    expect second.wait_for_exit(1s) == 1 and saved_segments() == 5

    first.signal(:term)
    expect first.wait_for_exit(1s) is not none
    press(open_review(), "d", "Deleted “The new cache”")
  })
}

// The disk fails, or the planner is stopped.

test "a save that fails is shown, and tried again" with scenarios {
  with_review(() => {
    process = open_review()
    scenarios.set_disk_fault(:full)
    press(process, "d", "Not saved")
    expect saved_meeting() == review()

    scenarios.set_disk_fault(:ok)
    expect becomes_true(3s, () => not screen(process).contains("Not saved"))
    expect saved_segments() == 5
  })
}

test "a change that couldn't be saved is tried again if a signal stops the planner" with scenarios {
  with_review(() => {
    process = open_review()
    scenarios.set_disk_fault(:full)
    press(process, "d", "Not saved")
    scenarios.set_disk_fault(:ok)
    process.signal(each(:term, :hup))
    expect process.wait_for_exit(1s) is not none and saved_segments() == 5
  })
}

test "a meeting that still can't be saved is printed at the end" with scenarios {
  with_review(() => {
    process = open_review()
    scenarios.set_disk_fault(:full)
    process.type_text("dq")
    expect process.wait_for_exit(1s) == 1 and saved_meeting() == review()
    expect process.terminal_output().contains(`"title": "Next steps"`)
  })
}

test "whatever the disk does, each change is saved or the screen says not" with scenarios {
  with_review(() => {
    process = open_review()
    sim.set_max_delay(10ms)  // Otherwise a pause can outlast the wait in `press`.
    simulate(only: [:error, :cut_short], () => {
      for (minutes, ends) in [(5, "11:27"), (6, "11:28")] {
        press(process, "+", "10:00 to {ends}")
        expect saved_welcome() == minutes or screen(process).contains("Not saved")
      }
    })

    expect becomes_true(3s, () => not screen(process).contains("Not saved"))
    scenarios.power_loss()
    expect saved_welcome() == 6
  })
}

test "a kill or a power cut during a save leaves the old meeting or the new" with scenarios {
  with_review(() => {
    process = open_review()
    simulate(only: [:crash, :power_loss], () => {
      process.type_text("+")
      scenarios.wait(1s)
    })

    last = screen(process)
    looks_saved = last.contains("10:00 to 11:27") and not last.contains("Not saved")
    expect saved_meeting() == review_with_longer_welcome()
      or (saved_meeting() == review() and not looks_saved)
  })
}
