// Turns, and the limits that they have to keep.
import ./meeting { Who }

// One interpreter signs the spoken minutes at positions `start..end`. Silence has no positions, so
// it can't add to a turn's length.
pub data Turn { who: Who, start: Size, end: Size }

pub fn Turn.length(self) -> Int { @end - @start }
