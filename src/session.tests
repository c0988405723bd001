// Runs the view with no terminal, for the tests of the screen and the keys.
import extra/term_ui as ui
import extra/tui
import ./app { App }
import ./meeting { Meeting }
import ./samples { review }
import ./spacing { shows, squeezed }
import ./view

pub const up = "\x1b[A"
pub const down = "\x1b[B"
pub const left = "\x1b[D"
pub const right = "\x1b[C"
pub const escape = "\x1b"
pub const erase_line = "\x15"

pub data Terminal { app: App, session: ui.Session }

pub fn open(meeting: Meeting, size: (Int, Int) = (80, 24)) -> Terminal {
  Terminal { app: App.new(meeting), session: ui.Session.new(size) }
}

// Types the keys, and returns the text on the screen.
pub fn Terminal.press(edit self, keys: Str) -> Text {
  @session.send_keys(keys)
  @render().text()
}

pub fn Terminal.render(edit self) -> tui.Frame {
  edit app = @app
  @session.render((edit provider) => with ui.View = edit provider { _ = view.show(edit app) })
}

// The example, once these keys have been pressed.
pub fn meeting_after(keys: Str) -> Meeting {
  var terminal = open(review())
  _ = terminal.press(keys)
  terminal.app.plan.meeting
}

pub fn expect_refused(meeting: Meeting, keys: Str, reason: Str) {
  var terminal = open(meeting)
  expect shows(terminal.press(keys), reason)
  expect terminal.app.revision == 0 and terminal.app.plan.meeting == meeting
}

// This has room for all of a SmallMeeting, with no line wrapped. Its turn sheet can have 128 lines.
pub const large_screen = (200, 140)

// Returns the parts of a screen that are between its rules, each as its lines that aren't blank.
pub fn panes(screen: Str) -> List<List<Text>> {
  var found: List<List<Text>> = [[]]
  for line in screen.lines() {
    if line.contains("───") {
      found.push([])
    } else if not line.is_blank() {
      found[found.size - 1].push(squeezed(line))
    }
  }

  found
}
