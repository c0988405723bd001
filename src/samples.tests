// Meetings for the other tests to use.
import json
import ./meeting { Meeting }

pub const review_json: Str = embed "../example/meeting.json"

pub fn review() -> Meeting {
  json.try_decode<Meeting>(review_json) else panic("it's valid")
}
