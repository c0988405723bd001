// A Session runs the view with no terminal.
import ./samples { review }

// Returns the text on the screen after these keys are typed.
fn screen_after(keys: Str) -> Text {
  var app = App.new(review()), session = ui.Session.new((80, 24))
  session.send_keys(keys)
  frame = session.render((edit provider) => with ui.View = edit provider { show(edit app) })
  frame.text()
}

test "the screen lists the segments, with their looking time" {
  expect screen_after("").contains("10:04  Looking time")
  expect screen_after("").contains("10:07  The new cache (talk, 15 min)")
}
