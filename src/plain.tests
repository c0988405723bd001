// Plain versions of the program's helpers. The models use these, so that a slip in one of the
// program's can't change a model's answer too.
import unicode
import ./meeting { Interpreter, Meeting }

// This stands for `Interpreter.has_prepared`.
pub fn knows(interpreter: Interpreter, topic: Str) -> Bool {
  interpreter.prepared_topics.any(prepared => plain_topic(prepared) == plain_topic(topic))
}

fn plain_topic(topic: Str) -> Text { unicode.lower(topic.replace("İ", "i").replace("ı", "i")) }

// This stands for `wording.time`.
pub fn clock_time(meeting: Meeting, elapsed: Int) -> Text {
  var days = 0, hour: Int = meeting.start.hour, minute = meeting.start.minute + elapsed
  while minute >= 60 { (hour, minute) = (hour + 1, minute - 60) }
  while hour >= 24 { (days, hour) = (days + 1, hour - 24) }
  "{hour.zero_pad(2)}:{minute.zero_pad(2)}{if days > 0 { "+{days}" } else { "" }}"
}
