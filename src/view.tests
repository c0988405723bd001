// What's around the outline: the verdict on the turns, the hints and the other pages.
import ./meeting { Meeting }
import ./samples {
  divided, review, segment, talk_and_wrap_up, with_example_limits, with_prepared_topics,
}
import ./session { down, left, open, right }
import ./spacing { shows, squeezed }

test "handovers in mid-flow and at pauses are counted separately" {
  var meeting = with_example_limits([divided(:discussion, [(30, 0), (15, 0)])])
  meeting.team.first.prepared_topics = ["discussion"]
  var terminal = open(meeting, (each(50, 80), 24))
  expect shows(terminal.press(""), "with 1 handover in mid-flow and 1 at a pause.")
}

test "a handover that avoids a short turn is counted where it falls" {
  wrap_up = segment(:discussion, 2)
  var whole = open(with_prepared_topics([segment(:talk, 25), wrap_up], 5))
  expect shows(whole.press(""), "with 1 handover in mid-flow and none at a pause.")
  var in_parts = open(with_prepared_topics([divided(:talk, [(18, 0), (7, 0)]), wrap_up], 5))
  expect shows(in_parts.press(""), "with no handover in mid-flow and 1 at a pause.")
}

test "the screen says so while a short turn can't be avoided" {
  warning = "! The turn at 10:25 is under 5 min. No choice of turns can avoid a short one."
  var terminal = open(talk_and_wrap_up(5))
  screen = terminal.press("b")
  expect shows(screen, "✓ The turns fit the limits") and shows(screen, warning)
  expect not terminal.press("{down}+++").contains("under 5 min")
}

test "a new turn at a pause isn't counted as a handover if the interpreter is the same" {
  var meeting = with_example_limits([divided(:talk, [(18, 0), (18, 20)], each(false, true))])
  meeting.team.first.prepared_topics = ["talk"]
  var terminal = open(meeting)
  screen = terminal.press("")
  expect shows(screen, "10:28 18 Part 2 ▸ 1 Ana")
  expect shows(screen, "with no handover in mid-flow and none at a pause.")
}

test "the hints show every key in 80 columns, on two lines" {
  var terminal = open(review())
  [.., first, second, _] =
    terminal.press("").replace("\u{a0}", " ").lines() else panic("it has 24 lines")
  expect squeezed("{first} {second}")
    == "a add e edit s mark a pause j join parts [ ] move + - minutes b unbroken 1 2 prepared "
      + "d delete u undo i interpreters m meeting"
}

test "an empty outline says how to begin" {
  var terminal = open(Meeting {})
  expect shows(terminal.press(""), "Press a to add a talk")
}

test "the sheets can be read on the screen, where the outline's keys do nothing" {
  var terminal = open(review())
  expect shows(terminal.press("{down}{right}d"), "Handover: pause while Ben takes over")
  expect shows(terminal.press(right), "Turn 1: Ana")
  expect shows(terminal.press(down.repeat(10)), "Turn 5: Ana")
  expect shows(terminal.press("{left}{left}d"), "Deleted “The new cache”")
}
