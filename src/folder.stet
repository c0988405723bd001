// The folder that a meeting is kept in.
import io
import json
import ./meeting { Meeting }
import ./plan { Plan }
import ./sheets { Sheet }

pub data Unusable { message: LogLine }

// Returns none if the folder has no meeting yet.
pub fn load(folder: Path) -> Meeting? {
  bytes = io.read("{folder}/meeting.json") catch e {
    if e.reason is :missing { return none }
    fail Unusable { message: "can't read the meeting: {e}" }
  }

  json.decode_saved<Meeting>(bytes) catch e {
    fail Unusable { message: "meeting.json doesn't hold a valid meeting: {e}" }
  }
}

pub fn save(folder: Path, meeting: Meeting) { io.save("{folder}/meeting.json", to_json(meeting)) }

pub fn to_json(meeting: Meeting) -> Text { json.pretty(json.encode(meeting)) + "\n" }

pub fn save_sheets(folder: Path, plan: Plan) {
  for sheet in Sheet.all {
    io.save("{folder}/{sheet.file_name}", sheets.text(sheet, plan))
  }
}

// Makes the folder if it's new, and keeps other planners out of it until the result is dropped.
// Otherwise each would save over the other's changes.
pub fn reserve(folder: Path) -> io.Lock {
  io.make_folders(folder) catch e { fail Unusable { message: "can't make the folder: {e}" } }
  io.lock("{folder}/", 0s) catch e {
    if e.reason is :busy {
      fail Unusable { message: "that meeting is open in another planner" }
    }

    fail Unusable { message: "can't use the folder: {e}" }
  }
}
