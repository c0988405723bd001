import ./samples { SmallMeeting, meeting_of, review }

test "the example's agenda" {
  expected = """
    Storage design review: agenda
    10:00 to 11:26, interpreted by Ana and Ben

    10:00    4 min  Welcome (discussion)
    10:04    3 min  Looking time: 5 slides for “The new cache”
    10:07   15 min  The new cache (talk)
    10:22    1 min  Looking time: 2 slides for “Failover, live”
    10:23           Handover: pause while Ben takes over
    10:23   22 min  Failover, live (demonstration, unbroken)
    10:45    6 min  Silent reading: Rollout proposal
    10:51           Handover: pause while Ana takes over
    10:51    9 min  Rollout questions (discussion)
    11:00           Handover: pause while Ben takes over
    11:00   21 min  Rollout questions, continued
    11:21           Handover: pause while Ana takes over
    11:21    5 min  Next steps (discussion)

    In looking time, show the slides and say nothing. Nobody can study a slide
    while watching an interpreter.

    In a demonstration, explain each step first, and then show it without
    talking.
    """
  expect text(:agenda, Plan.new(review())) == "{expected}\n"
}

test "the example's turn sheet" {
  expected = """
    Storage design review: turn sheet
    10:00 to 11:26
    Ana signs 33 min in 3 turns (limits: 20 min a turn, 10 min of rest)
    Ben signs 43 min in 2 turns (limits: 25 min a turn, 15 min of rest)

    Turn 1: Ana, 10:00 to 10:22, 19 min of interpreting
      10:00    4 min  Welcome (discussion)
      10:04    3 min  Looking time: 5 slides for “The new cache”
      10:07   15 min  The new cache (talk) [prepared: Caching]

    Both rest
      10:22    1 min  Looking time: 2 slides for “Failover, live”

    Turn 2: Ben, 10:23 to 10:45, 22 min of interpreting
      10:23   22 min  Failover, live (demonstration, unbroken) [prepared: Failover]

    Both rest
      10:45    6 min  Silent reading: Rollout proposal

    Turn 3: Ana, 10:51 to 11:00, 9 min of interpreting
      10:51    9 min  Rollout questions (discussion) [only Ben prepared: Rollout]

    Turn 4: Ben, 11:00 to 11:21, 21 min of interpreting
      11:00   21 min  Rollout questions, continued [prepared: Rollout]

    Turn 5: Ana, 11:21 to 11:26, 5 min of interpreting
      11:21    5 min  Next steps (discussion)
    """
  expect text(:turns, Plan.new(review())) == "{expected}\n"
}

test "the turn sheet shows where the interpreters run out" {
  var meeting = review()
  meeting.segments[2].minutes = 28
  sheet = text(:turns, Plan.new(meeting))
  expect sheet.contains("The turns fail at 10:48")
  expect sheet.contains("No interpreter from here on\n  10:48    3 min  Failover, live, continued")
}

test "an empty meeting has just its heading" {
  expect text(:agenda, Plan.new(meeting_of([])))
    == "Meeting: agenda\n10:00 to 10:00, interpreted by Ana and Ben\n\n"
}

// Returns the words of each line that has `marker` in it.
fn lines_with(marker: Str, sheet: Str) -> List<List<Text>> {
  sheet.lines()
    .filter(line => line.contains(marker))
    .map(line => line.words().map(word => "{word}"))
}

test "the two sheets agree on each handover, and on whether the order works" (small: SmallMeeting) {
  plan = Plan.new(small.meeting())
  (for_team, for_interpreters) = (text(:agenda, plan), text(:turns, plan))

  // A heading reads "Turn 2: Ben, 10:23 to 10:45, 22 min of interpreting".
  headings = lines_with("Turn ", for_interpreters)
  expect headings.map(words => words[6]) == plan.turns.map(turn => "{turn.length()}")

  var swaps = List<(Text, Text)>()
  for index in 1..headings.size {
    name = headings[index][2]
    if name != headings[index - 1][2] { swaps.push((headings[index][3], name.trim_suffix(","))) }
  }

  // A handover reads "10:23 Handover: pause while Ben takes over".
  expect lines_with("Handover", for_team).map(words => (words[0], words[4])) == swaps
  for sheet in [for_team, for_interpreters] {
    expect sheet.contains("DOESN'T WORK") == (plan.failure() is not none)
  }
}
