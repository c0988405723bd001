// Times of day, as people read them.
import ./meeting { StartTime, minutes_per_day }

// The time that's `elapsed` minutes after the start. On the next day it's written as "00:15+1".
pub fn time_of_day(start: StartTime, elapsed: Int) -> Text {
  minutes = start.hour * 60 + start.minute + elapsed
  days = minutes / minutes_per_day
  time = "{(minutes / 60 % 24).zero_pad(2)}:{(minutes % 60).zero_pad(2)}"
  if days == 0 { time } else { "{time}+{days}" }
}

expect time_of_day(StartTime { hour: 9, minute: 55 }, 10) == "10:05"
expect time_of_day(StartTime { hour: 23, minute: 30 }, 29) == "23:59"
expect time_of_day(StartTime { hour: 23, minute: 30 }, 45) == "00:15+1"
