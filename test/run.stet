// Types into the built program, PROGRAM, on a terminal of its own, and checks what it draws.
//
// This is for what only the built program shows: that it works on a real terminal, and that its
// limits in package.stet let it save and print in a renamed folder. The tests in src/ do the rest.
import exec
import io
import net
import settings
import tasks
import extra/tui

// Plays the program's output on `screen`, which is a terminal emulator, until that shows `text`.
fn wait_for(terminal: net.Conn, edit screen: tui.Pane, text: Str) {
  while not screen.frame(0).text().contains(text) {
    output = tasks.limit_waits(10s, () => terminal.next()) catch _ { none }
    _ = screen.push(output else panic("it didn't show {text}, but {screen.frame(0).text()}"))
  }
}

fn main() {
  program = settings.program("PROGRAM") else panic("PROGRAM isn't set")
  options = exec.Start {
    input: :terminal,
    output: :terminal,
    rows: 24,
    columns: 80,
    input_permit: exec.any_input(),
  }

  :started(child) = exec.start("{program} review", options) else panic("it didn't start")
  terminal = Exec.stream(child, :input) else panic("it has no terminal")
  var screen = tui.Pane.new(80, 24, 0)
  wait_for(terminal, edit screen, "The outline is empty.")
  terminal.add("aBudget\t\t40\t\t2\r".bytes)
  wait_for(terminal, edit screen, "Looking time, 2 slides")

  // Only the built program runs under the limits in package.stet, which name the folder.
  io.rename("review", "last-week")
  io.make_folders("review")
  terminal.add("e plans\rp".bytes)
  wait_for(terminal, edit screen, "Printed")
  terminal.add("q".bytes)

  // Read to the end, since it can't end while the terminal's buffer is full.
  while tasks.limit_waits(10s, () => terminal.next()) is not none {}
  if not exec.wait_for_end(child) is :exited(0) { panic("it didn't end cleanly") }

  if not io.read_text("last-week/meeting.json").contains("Budget plans") {
    panic("it wasn't saved")
  }

  if not io.read_text("last-week/agenda.txt").contains("10:21           Handover") {
    panic("the agenda has no handover")
  }

  if not io.list_names("review").is_empty() { panic("it wrote in the folder that took the name") }
}
