// The state of the interface, and what the user can do to it.
import ./meeting { Meeting }
import ./plan { Plan }

// The whole App is copied at each key, so what's large in it is frozen.
pub data App { plan: Frozen<Plan>, selected: Size = 0 }

pub fn App.new(take meeting: Meeting) -> App { App { plan: Frozen.of(Plan.new(meeting)) } }
