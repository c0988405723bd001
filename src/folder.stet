// The folder that a meeting is kept in.
import io
import json
import ./meeting { Meeting }

pub data Unreadable { message: LogLine }

// Returns none if the folder has no meeting yet.
pub fn load(folder: Path) -> Meeting? {
  bytes = io.read("{folder}/meeting.json") catch e {
    if e.reason is :missing { return none }
    fail Unreadable { message: "can't read the meeting: {e}" }
  }

  json.decode_saved<Meeting>(bytes) catch e {
    fail Unreadable { message: "meeting.json doesn't hold a valid meeting: {e}" }
  }
}
