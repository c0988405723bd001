// What makes one set of turns better than another, when both keep the limits.
import ./timeline { SpokenMinute }
import ./turns { Turn }

// Less is better. Each field only breaks ties in the ones above it.
pub data Cost { handovers_inside_segments: Int = 0, turns: Int = 0 }

pub Cost is Ordered

pub fn Cost.with_turn(self, turn: Turn, spoken: [SpokenMinute]) -> Cost {
  is_inside = spoken[turn.start].boundary is not :between_segments
  Cost { handovers_inside_segments: @handovers_inside_segments + Int(is_inside), turns: @turns + 1 }
}
