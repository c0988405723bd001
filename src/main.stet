// handover FOLDER [--print agenda|turns]
//
// Plans a meeting's handovers between two sign language interpreters.
import cli
import io
import screen_io { ScreenIo }
import terminal
import extra/term_ui as ui
import ./app { App }
import ./folder { Reserved, Unusable }
import ./meeting { Meeting }
import ./plan { Plan }
import ./sheets { Sheet }
import ./view

// Plans the handovers between two sign language interpreters, for the meeting that's kept in
// FOLDER. If there's none yet, it starts a new one.
data Options {
  folder: cli.File,
  print: Sheet?,  // print the agenda or the turn sheet, and exit
}

Options is cli.Cli { folder as "FOLDER", print as "--print" }

// Nothing is saved until the folder is reserved, and no meeting until the old one has been read.
claim before folder.save(_, _) { folder.reserve returned _ and folder.load returned _ }
claim before folder.save_sheets(_, _) { folder.reserve returned _ }

claim never uses files except [
  folder.is_at,
  folder.load,
  folder.peek,
  folder.reserve,
  folder.save,
  folder.save_sheets,
]

// Only one folder is ever opened for changes, so the one that's saved in is the one that was read.
claim before io.Folder.open_to_edit(_) { io.Folder.open_to_edit never called }

// How long the program has to finish after a signal such as SIGTERM.
const time_to_stop = 5s
const retry_interval = 2s
const turns_fail_code: u8 = 3

// `saved` is the revision of the meeting that the folder holds, and `tried` is the last that a save
// was tried for.
data State { app: App, saved: Int = 0, tried: Int = 0 }

fn save_changes(reserved: Reserved, edit state: State) {
  claim if succeeds { state.saved == state.app.revision }

  // A change only counts as saved once the meeting as it stands has been written.
  claim state.saved == old state.saved
    or any folder.save(_, meeting) returned _ { meeting == state.app.plan.meeting }

  if state.saved == state.app.revision { return }
  state.tried = state.app.revision
  folder.save(reserved, state.app.plan.meeting)
  state.saved = state.app.revision
}

// After a failure, the warning stays on the screen until a later try works.
fn autosave(reserved: Reserved, edit state: State) {
  // A new change is saved or warned of, and a warning is never dropped while a change is unsaved.
  claim if old state.tried != old state.app.revision or old state.app.save_warning is not none {
    state.saved == state.app.revision or state.app.save_warning is not none
  }

  if state.saved == state.app.revision { return }
  if state.tried != state.app.revision or ui.every("retry", retry_interval) {
    state.app.save_warning = none
    save_changes(reserved, edit state) catch e { state.app.save_warning = "Not saved: {e}" }
  }
}

fn print_to_folder(reserved: Reserved, path: Path, edit app: App) {
  folder.save_sheets(reserved, app.plan.value) catch e { return app.notify("Not printed: {e}") }
  place = if folder.is_at(reserved, path) {
    "in"
  } else {
    "beside the meeting, which is no longer in"
  }

  files = Sheet.all.map(sheet => sheet.file_name).join(" and ")
  app.notify("Printed {files} {place} {path.display()}.")
}

fn edit_meeting(path: Path) -> ui.Ending {
  // Otherwise another planner could save and quit in between, and its changes would be overwritten.
  claim before folder.load(_) { folder.reserve returned _ }

  reserved = folder.reserve(path)
  var state = State { app: App.new(folder.load(reserved) else Meeting {}) }
  (ending, received) = terminal.full_screen(time_to_stop, screen => with ScreenIo = screen.io() {
    ui.run(edit state, (edit draft, edit provider) => with ui.View = edit provider {
      if view.show(edit draft.app) is :print { print_to_folder(reserved, path, edit draft.app) }
      autosave(reserved, edit draft)
    })
  }) catch e {
    fail Unusable { message: "can't use the terminal: {e}" }
  }

  // If a signal stopped the program, it exits by that signal once main has returned.
  if received is some(signal) { Signals.exit_with_signal(signal) }

  save_changes(reserved, edit state) catch e {
    Console.print(folder.to_json(state.app.plan.meeting))
    fail Unusable { message: "can't save the meeting, so it's printed above: {e}" }
  }

  ending
}

// The sheet is printed even if the turns fail, since it says where.
fn print_sheet(path: Path, sheet: Sheet) -> u8 {
  claim never uses files except [files.read]

  plan = Plan.new(folder.peek(path))
  io.write_stdout(sheets.text(sheet, plan)) catch e {
    fail Unusable { message: "can't print the sheet: {e}" }
  }

  if plan.failure() is none { 0 } else { turns_fail_code }
}

fn run(options: Options) -> u8 {
  claim if options.print is not none {
    folder.reserve never called and folder.save never called and folder.save_sheets never called
  }

  path = options.folder.path()
  if options.print is some(sheet) { return print_sheet(path, sheet) }
  match edit_meeting(path) {
    :quit => 0
    :interrupted => 130  // as a shell reports Ctrl-C
  }
}

fn main() -> u8 {
  options = cli.read<Options>("handover") catch e { return cli.report(e) }
  run(options) catch e { io.report(1, "handover: {e.message}") }
}
