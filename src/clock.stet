// Times of day, as people read them.
import ./meeting { Hour, MinuteOfHour, StartTime, minutes_per_day }

// The time that's `elapsed` minutes after the start. On the next day it's written as "00:15+1".
pub fn time_of_day(start: StartTime, elapsed: Int) -> Text {
  minutes = start.hour * 60 + start.minute + elapsed
  days = minutes / minutes_per_day
  time = "{(minutes / 60 % 24).zero_pad(2)}:{(minutes % 60).zero_pad(2)}"
  if days == 0 { time } else { "{time}+{days}" }
}

expect time_of_day(StartTime { hour: 9, minute: 55 }, 10) == "10:05"
expect time_of_day(StartTime { hour: 23, minute: 30 }, 29) == "23:59"
expect time_of_day(StartTime { hour: 23, minute: 30 }, 45) == "00:15+1"

// Reads a time on the 24-hour clock, such as "9:30".
pub fn read(text: Str) -> StartTime? {
  (hour, some(minute)) = text.cut(':') else return none
  if minute.size != 2 { return none }
  StartTime {
    hour: try Hour.of(try hour.parse_digits(10)),
    minute: try MinuteOfHour.of(try minute.parse_digits(10)),
  }
}

expect read("9:30") == StartTime { hour: 9, minute: 30 }
expect ["", "9", "9:3", "24:00", "9:60", "-1:00", "9:30pm"].all(text => read(text) is none)

test "a start time reads back" (start: StartTime) { expect read(time_of_day(start, 0)) == start }
