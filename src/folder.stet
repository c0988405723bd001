// The folder that a meeting is kept in.
import io
import json
import ./meeting { Meeting }
import ./plan { Plan }
import ./sheets { Sheet }

pub data Unusable { message: LogLine }

// A folder that one planner holds open, and keeps the others out of. It stays the same folder
// whatever becomes of its name, and no link inside it is followed. So all that changes a file takes
// one of these, and never a Path, which may lead to another meeting by then.
pub type Reserved { folder: io.Folder, lock: io.Lock }

// Makes the folder if it's new, and keeps other planners out of it until the result is dropped.
// Otherwise each would save over the other's changes.
pub fn reserve(path: Path) -> Reserved {
  claim never uses files except [io.make_folders, io.Folder.open_to_edit, io.Folder.lock]
  claim if succeeds { io.Folder.lock returned _ }

  io.make_folders(path) catch e { fail Unusable { message: "can't make the folder: {e}" } }
  {
    folder = io.Folder.open_to_edit(path)
    lock = folder.lock(0s)
    Reserved { folder, lock }
  } catch e {
    if e.reason is :busy {
      fail Unusable { message: "that meeting is open in another planner" }
    }

    fail Unusable { message: "can't use the folder: {e}" }
  }
}

// Whether `path` is known to lead to this folder still.
pub fn is_at(reserved: Reserved, path: Path) -> Bool {
  claim never uses files except [files.read]

  found = (reserved.folder.stat(), io.stat(path)) catch _ { return false }
  found is (some(held), some(named)) and held.is_same_file(named)
}

// Returns none if the folder has no meeting yet.
pub fn load(reserved: Reserved) -> Meeting? {
  claim never uses files except [io.Folder.read]

  // A file that's there is never taken for a new meeting, which would be saved over it.
  claim if succeeds and result is none {
    any io.Folder.read(_, _, _) failed e { e.reason is :missing }
  }

  claim if succeeds and result is some(meeting) {
    any json.decode_saved<Meeting>(_) returned read { read == meeting }
  }

  bytes = reserved.folder.read("meeting.json") catch e {
    if e.reason is :missing { return none }

    // The file is in some other folder, which this planner hasn't reserved.
    if e.reason is :link {
      fail Unusable { message: "meeting.json is a link, so open the folder that it leads to" }
    }

    fail unreadable(e)
  }

  from_json(bytes)
}

// Reads a meeting that won't be changed, so it may be open in a planner, or be behind a link.
pub fn peek(path: Path) -> Meeting {
  claim never uses files except [files.read]

  bytes = io.read("{path}/meeting.json") catch e {
    if e.reason is :missing { fail Unusable { message: "that folder has no meeting.json" } }
    fail unreadable(e)
  }

  from_json(bytes)
}

fn unreadable(cause: io.Error) -> Unusable {
  Unusable { message: "can't read the meeting: {cause}" }
}

fn from_json(bytes: [u8]) -> Meeting {
  claim if succeeds {
    any json.decode_saved<Meeting>(_) returned read { read == result }
  }

  json.decode_saved<Meeting>(bytes) catch e {
    fail Unusable { message: "meeting.json doesn't hold a valid meeting: {e}" }
  }
}

pub fn save(reserved: Reserved, meeting: Meeting) {
  claim never uses files except [io.Folder.save]
  claim if succeeds { io.Folder.save returned _ }

  reserved.folder.save("meeting.json", to_json(meeting))
}

pub fn to_json(meeting: Meeting) -> Text { json.pretty(json.encode(meeting)) + "\n" }

pub const unfinished_sheet = "Printing didn't finish. Open the planner, and press p again.\n"

// The old turn sheet is withdrawn first. Otherwise a failure or a power cut halfway would leave it
// beside a new agenda, with different handovers.
pub fn save_sheets(reserved: Reserved, plan: Plan) {
  claim never uses files except [io.Folder.save]

  save_sheet(reserved, :turns, unfinished_sheet)
  save_sheet(reserved, :agenda, sheets.text(:agenda, plan))
  save_sheet(reserved, :turns, sheets.text(:turns, plan))
}

fn save_sheet(reserved: Reserved, sheet: Sheet, text: Str) {
  reserved.folder.save(sheet.file_name, text)
}
