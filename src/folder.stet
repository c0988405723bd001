// The folder that a meeting is kept in.
import io
import json
import ./meeting { Meeting }
import ./plan { Plan }
import ./sheets { Sheet }

pub data Unusable { message: LogLine }

// Returns none if the folder has no meeting yet.
pub fn load(folder: Path) -> Meeting? {
  claim never uses files except [files.read]

  // A file that's there is never taken for a new meeting, which would be saved over it.
  claim if succeeds and result is none {
    any io.read(_, _) failed e { e.reason is :missing }
  }

  claim if succeeds and result is some(meeting) {
    any json.decode_saved<Meeting>(_) returned read { read == meeting }
  }

  bytes = io.read("{folder}/meeting.json") catch e {
    if e.reason is :missing { return none }
    fail Unusable { message: "can't read the meeting: {e}" }
  }

  json.decode_saved<Meeting>(bytes) catch e {
    fail Unusable { message: "meeting.json doesn't hold a valid meeting: {e}" }
  }
}

pub fn save(folder: Path, meeting: Meeting) {
  claim never uses files except [io.save]
  claim if succeeds { io.save returned _ }

  io.save("{folder}/meeting.json", to_json(meeting))
}

pub fn to_json(meeting: Meeting) -> Text { json.pretty(json.encode(meeting)) + "\n" }

pub const unfinished_sheet = "Printing didn't finish. Open the planner, and press p again.\n"

// The old turn sheet is withdrawn first. Otherwise a failure or a power cut halfway would leave it
// beside a new agenda, with different handovers.
pub fn save_sheets(folder: Path, plan: Plan) {
  save_sheet(folder, :turns, unfinished_sheet)
  save_sheet(folder, :agenda, sheets.text(:agenda, plan))
  save_sheet(folder, :turns, sheets.text(:turns, plan))
}

fn save_sheet(folder: Path, sheet: Sheet, text: Str) { io.save("{folder}/{sheet.file_name}", text) }

// Makes the folder if it's new, and keeps other planners out of it until the result is dropped.
// Otherwise each would save over the other's changes.
pub fn reserve(folder: Path) -> io.Lock {
  claim never uses files except [io.make_folders, io.lock]
  claim if succeeds { io.lock returned _ }

  io.make_folders(folder) catch e { fail Unusable { message: "can't make the folder: {e}" } }
  io.lock("{folder}/", 0s) catch e {
    if e.reason is :busy {
      fail Unusable { message: "that meeting is open in another planner" }
    }

    fail Unusable { message: "can't use the folder: {e}" }
  }
}
