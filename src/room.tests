// What stays in sight in a small window, and what gives way.
import extra/term_ui as ui
import ./app { App, Page }
import ./meeting { Meeting, Segment }
import ./outline_model { title_for }
import ./plain { clock_time }
import ./samples { SmallMeeting, nobody_for_the_third_talk, review, segment }
import ./session { Terminal, down, left, open, panes, right, up }
import ./spacing { shows, squeezed, without_spaces }
import ./story { story_of }
import ./wording

test "a small window shows each segment as it's selected" {
  var terminal = open(review(), each((60, 12), (80, 10), (40, 10)))
  expect shows(terminal.press(""), "10:00 4 Welcome")
  for row in [
    "10:07 15 The new cache",
    "10:23 22 [unbroken] Fa",
    "10:45 6 Rollout prop",
    "10:51 9 Rollout ques",
    "11:21 5 Next steps",
  ] {
    expect shows(terminal.press(down), row)
  }
}

const disk_is_full = `Not saved: "review/meeting.json": there's no space left on the disk`

// The turns fail at 10:24.
fn welcome_and_long_talk() -> Meeting {
  welcome = Segment { ..segment(:discussion, 4), title: "Welcome" }
  Meeting { segments: [welcome, segment(:talk, 45, is_unbroken: true)] }
}

test "a small window shows the selected row, the start of a failure and of a warning" {
  var terminal = open(welcome_and_long_talk(), each((80, 12), (40, 10)))
  for warning in [none, some(disk_is_full)] {
    terminal.app.save_warning = warning
    screen = terminal.press("")
    expect shows(screen, "10:00 4 Welcome") and shows(screen, "The turns fail at 10:24")
    expect shows(screen, "Not saved") == (warning is not none)
  }
}

test "a failure is cut before a notice or a warning is" {
  warning = `Not saved: "n/meeting.json": no such file or folder`
  var terminal = open(welcome_and_long_talk(), (40, 10))
  terminal.app.save_warning = warning
  [_, rows, messages] = panes(terminal.press("j")) else panic("it has three panes")
  expect rows[1].starts_with("10:00 4 Welcome")
  expect messages[0].starts_with("✗ The turns fail at 10:24")
  expect messages[1..].join(" ") == "There's no pause before this to remove. {warning}"
}

test "a notice is cut before a warning is" {
  var terminal = open(welcome_and_long_talk(), (40, 10))
  terminal.app.save_warning = "{disk_is_full}, or on any other"
  screen = terminal.press("j")
  expect shows(screen, "on any other") and shows(screen, "There's no pause")
  expect not shows(screen, "to remove.")
}

fn expect_hints_and_totals(screen: Str) {
  for words in ["1 Ana signs", "2 Ben signs", "a add", "m meeting", "q quit"] {
    expect shows(screen.replace("\u{a0}", " "), words)
  }
}

test "nothing gives way while there's room for a row of the outline" {
  var just_fits = open(review(), (80, 12))
  expect_hints_and_totals(just_fits.press(""))

  var crowded = open(nobody_for_the_third_talk())
  crowded.app.save_warning = disk_is_full
  screen = crowded.press("j")
  expect_hints_and_totals(screen)
  expect shows(screen, "before that time. There's no pause before this to remove. {disk_is_full}")
}

test "a small window says how to begin, and how to quit" {
  var terminal = open(Meeting {}, (60, 12))
  screen = terminal.press("")
  expect shows(screen, "a demonstration or silent reading.") and screen.contains("quit")
}

test "a screen of any size can be drawn" (columns: u8, rows: u8, page: Page, has_form: Bool) {
  var terminal = open(review(), (Int(columns), Int(rows)))
  terminal.app.page = page
  _ = terminal.press(if has_form { each("a", "s") } else { "" })
}

type Columns = Int where 40 <= it <= 90
type Rows = Int where 10 <= it <= 26
type Words = Int where 0 <= it <= 150

type Action = up | down | delete | shorten | turn_page | resize(Columns, Rows) | warn(Words)

fn Terminal.act(edit self, action: Action) {
  match action {
    :up => @session.send_keys(up)
    :down => @session.send_keys(down)
    :delete => @session.send_keys("d")
    :shorten => @session.send_keys("-")
    :turn_page => @session.send_keys(if @app.page is :outline { right } else { left })
    :resize(columns, rows) => @session.resize((columns, rows))
    :warn(words) => @app.save_warning = "Not saved: {"a/folder ".repeat(words)}is full"
  }
}

// Whether this row of the outline is about the selected part, or is the title above it.
fn is_row_of_selected(row: Str, app: App) -> Bool {
  meeting = app.plan.meeting
  selection = app.selection() else return false
  part = selection.part_index + 1
  story_of(meeting, app.plan.turns).any(entry => {
    selection.segment == entry.segment
      and entry.part == part
      and (row.starts_with("{clock_time(meeting, entry.at)} {entry.minutes} ")
        or (entry.is_in_parts()
          and part == 1
          and title_for(entry.segment, meeting).starts_with(row.first_bytes(6))))
  })
}

fn Terminal.expect_essentials(edit self) {
  frame = @render()
  screen = frame.text()
  plan = @app.plan.value
  if @app.page is :outline and not plan.slots.is_empty() {
    expect ui.highlighted_text(frame).lines().any(row => is_row_of_selected(squeezed(row), @app))
  }

  failure = plan.failure().map(found => "✗ {wording.failure(plan, found)}")
  has_extras = ["a\u{a0}add", "q\u{a0}quit", "1 Ana signs"].any(words => screen.contains(words))
  for message in [failure, @app.save_warning, some(@app.notice)].filter_map(found => found) {
    start = message.words().list().first_items(if message.starts_with("✗") { 6 } else { 2 })
    expect shows(screen, start.join(" "))
    if has_extras {
      expect without_spaces(screen).contains(without_spaces(message))
    }
  }
}

test "from 40 by 10 up, the selected row and each message's start outlast the hints and totals" (
  small: SmallMeeting,
  title_words: Words,
  size: (Columns, Rows),
  actions: List<Action>,
) {
  var meeting = small.meeting()
  for edit whole in meeting.segments { whole.title += " long 会議".repeat(title_words) }
  var terminal = open(meeting, (size.0, size.1))
  terminal.expect_essentials()
  for action in actions.first_items(10) {
    terminal.act(action)
    terminal.expect_essentials()
  }
}
