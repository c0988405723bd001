// A Session runs the view with no terminal.
import ./meeting { Meeting }
import ./samples { review }

type Terminal { app: App, session: ui.Session }

fn open(meeting: Meeting, size: (Int, Int) = (80, 24)) -> Terminal {
  Terminal { app: App.new(meeting), session: ui.Session.new(size) }
}

// Types the keys, and returns the text on the screen.
fn Terminal.press(edit self, keys: Str) -> Text {
  @session.send_keys(keys)
  edit app = @app
  frame = @session.render((edit provider) => with ui.View = edit provider { show(edit app) })
  frame.text()
}

// Whether the screen has these words in this order, however they're spaced.
fn shows(screen: Str, words: Str) -> Bool { screen.words().list().join(" ").contains(words) }

test "the outline shows the looking time, and who signs what" {
  var terminal = open(review())
  screen = terminal.press("")
  expect shows(screen, "10:04 3 Looking time, 5 slides 10:07 15 The new cache talk Ana Ana")
  expect shows(screen, "10:23 22 [unbroken] Failover, live demonstration Ben ▸ Ben")
}

test "the outline shows where the turns fail" {
  var meeting = review()
  meeting.segments[2].minutes = 26
  var terminal = open(meeting)
  screen = terminal.press("")
  expect shows(screen, "10:48 1 continues ✗ FAILS")
  expect shows(screen, "The turns fail at 10:48, in “Failover, live”.")
}
