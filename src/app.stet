// The state of the interface, and what the user can do to it.
import ./meeting { Meeting }

pub data App { meeting: Meeting, selected: Size = 0 }

pub fn App.new(take meeting: Meeting) -> App { App { meeting } }
