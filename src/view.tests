// A Session runs the view with no terminal.
import ./meeting { Meeting, Segment }
import ./samples { meeting_of, review }

const down = "\x1b[B"
const left = "\x1b[D"
const right = "\x1b[C"
const escape = "\x1b"
const erase_line = "\x15"

type Terminal { app: App, session: ui.Session }

fn open(meeting: Meeting, size: (Int, Int) = (80, 24)) -> Terminal {
  Terminal { app: App.new(meeting), session: ui.Session.new(size) }
}

// Types the keys, and returns the text on the screen.
fn Terminal.press(edit self, keys: Str) -> Text {
  @session.send_keys(keys)
  edit app = @app
  frame = @session.render((edit provider) => with ui.View = edit provider { _ = show(edit app) })
  frame.text()
}

// Whether the screen has these words in this order, however they're spaced.
fn shows(screen: Str, words: Str) -> Bool { screen.words().list().join(" ").contains(words) }

test "the outline shows the looking time, and who signs what" {
  var terminal = open(review())
  screen = terminal.press("")
  expect shows(screen, "10:04 3 Looking time, 5 slides 10:07 15 The new cache talk 1 Ana 1 Ana")
  expect shows(screen, "10:23 22 [unbroken] Failover, live demonstration 2 Ben ▸ 2 Ben")
}

test "the outline shows where the turns fail" {
  var meeting = review()
  meeting.segments[2].minutes = 26
  var terminal = open(meeting)
  screen = terminal.press("")
  expect shows(screen, "10:48 1 continues ✗ FAILS")
  expect shows(screen, "The turns fail at 10:48, in “Failover, live”.")
}

fn meeting_after(keys: Str) -> Meeting {
  var terminal = open(review())
  _ = terminal.press(keys)
  terminal.app.plan.meeting
}

fn titles_after(keys: Str) -> List<Text> { meeting_after(keys).segments.map(part => part.title) }

test "a segment stays selected as it's moved, and stops at each end" {
  expect titles_after("]]")[..3] == ["The new cache", "Failover, live", "Welcome"]
  expect titles_after("]]]]]]]]")[5] == "Welcome"
  expect meeting_after("]][[[") == review()
}

test "the plan follows each change" {
  var terminal = open(review())
  expect shows(terminal.press("{down}{down}+++"), "The turns fit")
  expect shows(terminal.press("+"), "The turns fail at 10:48")
  expect shows(terminal.press("b"), "The turns fit")
}

test "a segment can't be shortened to nothing, and the notice goes at the next key" {
  var terminal = open(review())
  expect shows(terminal.press("----"), "A segment lasts from 1 to 1440 minutes.")
  expect terminal.app.plan.meeting.segments[0].minutes == 1
  expect not shows(terminal.press(down), "A segment lasts")
}

test "preparation is noted for the topic, and so for each segment that has it" {
  var terminal = open(review())
  expect shows(terminal.press("{down.repeat(3)}1"), "Rollout questions discussion both")
  expect shows(terminal.press("2"), "Rollout questions discussion 1 Ana")
}

test "deleting goes on up from the last segment, and undo brings them all back" {
  expect titles_after("{down.repeat(5)}dddd") == ["Welcome", "The new cache"]
  expect titles_after("ddddddd").is_empty()
  expect meeting_after("ddddddduuuuuu") == review()
}

test "no key does anything to an empty outline" {
  var terminal = open(meeting_of([]))
  expect shows(terminal.press("[]+-b12edu"), "There's nothing to undo.")
  expect terminal.app.revision == 0
}

test "a new segment goes after the selected one, with all that was typed" {
  meeting = meeting_after("{down}a Café q12 \t{right}{right}\t12\tCaching\t3\t \r")
  expect meeting.segments[2] == Segment {
    title: "Café q12",
    kind: :demonstration,
    minutes: 12,
    topic: "Caching",
    slides: 3,
    is_unbroken: true,
  }
}

test "a segment's topic starts as its title, and survives a new title" {
  var terminal = open(meeting_of([]))
  _ = terminal.press("aBudget\t\t5\r1")
  expect shows(terminal.press("e plans\r"), "10:00 5 Budget plans talk 1 Ana ▸ 1 Ana")
}

test "a mistake keeps the form open, at the field to correct" {
  var terminal = open(review())
  expect shows(terminal.press("a\r"), "This can't be blank.")
  _ = terminal.press("Plans\r")
  minutes = each("", "0", "-1", "1441", "1.5", "99999999999999999999")
  expect shows(terminal.press("{minutes}\r"), "Type a whole number from 1 to 1440.")
  expect terminal.app.revision == 0
  expect shows(terminal.press("{erase_line}7\r"), "10:04 7 Plans")
}

test "a form that's canceled or left as it was changes nothing" {
  expect meeting_after("eabc{escape}") == review()
  expect meeting_after("{down.repeat(each(0..6))}e\r") == review()
}

test "the meeting's start and time for each slide move the outline" {
  var terminal = open(review())
  expect shows(terminal.press("m\t{erase_line}25:00\r"), "Type a time such as 9:30")
  screen = terminal.press("{erase_line}23:55\t{erase_line}60\r")
  expect shows(screen, "23:59 5 Looking time, 5 slides 00:04+1 15 The new cache")
}

test "new limits are planned for, and what's been prepared is kept" {
  var terminal = open(review())
  _ = terminal.press("i\t\t\tji\t{erase_line}0\t\r")
  screen = terminal.press("{erase_line}21\r")
  expect shows(screen, "Benji can sign for 21 min and Ana for 20")
  expect terminal.app.plan.meeting.team.second.prepared_topics == ["Failover", "Rollout"]
}

test "an empty outline says how to begin" {
  var terminal = open(Meeting {})
  expect shows(terminal.press(""), "Press a to add a talk")
}

test "the sheets can be read on the screen, where the outline's keys do nothing" {
  var terminal = open(review())
  expect shows(terminal.press("{down}{right}d"), "Handover: pause while Ben takes over")
  expect shows(terminal.press(right), "Turn 1: Ana")
  expect shows(terminal.press(down.repeat(10)), "Turn 5: Ana")
  expect shows(terminal.press("{left}{left}d"), "Deleted “The new cache”")
}

test "a narrow screen keeps the titles and who signs" {
  var terminal = open(review(), (50, 24))
  expect shows(terminal.press(""), "10:00 4 Welcome ▸ 1 Ana")
}

test "a screen of any size can be drawn" (columns: u8, rows: u8, page: Page, has_form: Bool) {
  var terminal = open(review(), (Int(columns), Int(rows)))
  terminal.app.page = page
  _ = terminal.press(if has_form { "a" } else { "" })
}

test "whatever is pressed or clicked, a segment stays selected and undo leads back" (
  choices: List<u8>,
) {
  var terminal = open(review())
  _ = terminal.press("")
  for choice in choices.first_items(60) {
    events = terminal.session.active_events()
    terminal.session.send_event(events[choice % events.size])
    _ = terminal.press("")
    expect terminal.app.selected < max(terminal.app.plan.slots.size, 1)
  }

  for _ in 0..terminal.app.revision { terminal.app.undo() }
  expect terminal.app.plan.meeting == review()
}
