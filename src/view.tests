import ./meeting { Meeting, Part, Segment }
import ./plain { clock_time, knows }
import ./samples {
  SmallMeeting, divided, nobody_for_the_third_talk, review, segment, talk_and_wrap_up,
  talk_in_three_parts, with_equal_limits, with_example_limits, with_prepared_topics,
}
import ./session { Terminal, down, large_screen, left, open, panes, right, up }
import ./spacing { shows, squeezed, without_spaces }
import ./story { Entry, short_turns_in, story_of, totals_for }

test "the outline shows the looking time, and who signs what" {
  var terminal = open(review())
  screen = terminal.press("")
  expect shows(screen, "10:04 3 Looking time, 5 slides 10:07 15 The new cache talk 1 Ana 1 Ana")
  expect shows(screen, "10:23 22 [unbroken] Failover, live demonstration 2 Ben ▸ 2 Ben")
}

test "the outline shows each part under its segment's title, with the slides to look at" {
  var terminal = open(talk_in_three_parts(), (each(60, 68, 80), 24))
  screen = terminal.press("")
  expect shows(screen, "talk 10:00 3 Looking time, slides 1 to 5 10:03 14 Part 1 ▸ 2 Ben")
  expect shows(screen, "10:17 4 Looking time, slides 6 to 12 10:21 10 Part 2: Eviction 2 Ben")
}

test "handovers in mid-flow and at pauses are counted separately" {
  var meeting = with_example_limits([divided(:discussion, [(30, 0), (15, 0)])])
  meeting.team.first.prepared_topics = ["discussion"]
  var terminal = open(meeting, (each(50, 80), 24))
  expect shows(terminal.press(""), "with 1 handover in mid-flow and 1 at a pause.")
}

test "a handover that avoids a short turn is counted where it falls" {
  wrap_up = segment(:discussion, 2)
  var whole = open(with_prepared_topics([segment(:talk, 25), wrap_up], 5))
  expect shows(whole.press(""), "with 1 handover in mid-flow and none at a pause.")
  var in_parts = open(with_prepared_topics([divided(:talk, [(18, 0), (7, 0)]), wrap_up], 5))
  expect shows(in_parts.press(""), "with no handover in mid-flow and 1 at a pause.")
}

test "the screen says so while a short turn can't be avoided" {
  warning = "! The turn at 10:25 is under 5 min. No choice of turns can avoid a short one."
  var terminal = open(talk_and_wrap_up(5))
  screen = terminal.press("b")
  expect shows(screen, "✓ The turns fit the limits") and shows(screen, warning)
  expect not terminal.press("{down}+++").contains("under 5 min")
}

test "a new turn at a pause isn't counted as a handover if the interpreter is the same" {
  var meeting = with_example_limits([divided(:talk, [(18, 0), (18, 20)], each(false, true))])
  meeting.team.first.prepared_topics = ["talk"]
  var terminal = open(meeting)
  screen = terminal.press("")
  expect shows(screen, "10:28 18 Part 2 ▸ 1 Ana")
  expect shows(screen, "with no handover in mid-flow and none at a pause.")
}

test "the outline shows where the turns fail" {
  var meeting = review()
  meeting.segments[2].parts[0].minutes = 26
  var terminal = open(meeting)
  screen = terminal.press("")
  expect shows(screen, "10:48 1 continues ✗ FAILS")
  expect shows(screen, "The turns fail at 10:48, in “Failover, live”.")
}

test "the outline shows a failure at a segment's first minute, after its looking time" {
  var terminal = open(nobody_for_the_third_talk())
  expect shows(terminal.press(""), "10:40 1 Looking time, 2 slides 10:41 20 talk talk ✗ FAILS")
  expect_outline_of(nobody_for_the_third_talk())
}

test "a new turn is marked even when it follows the same interpreter's last" {
  talk = segment(:talk, 20, is_unbroken: true)
  var meeting = with_equal_limits([talk, segment(:reading, 10), talk])
  meeting.team.second.longest_turn = 5
  var terminal = open(meeting)
  expect shows(terminal.press(""), "10:30 20 [unbroken] talk talk ▸ 1 Ana")
}

test "the hints show every key in 80 columns, on two lines" {
  var terminal = open(review())
  [.., first, second, _] =
    terminal.press("").replace("\u{a0}", " ").lines() else panic("it has 24 lines")
  expect squeezed("{first} {second}")
    == "a add e edit s mark a pause j join parts [ ] move + - minutes b unbroken 1 2 prepared "
      + "d delete u undo i interpreters m meeting"
}

test "an empty outline says how to begin" {
  var terminal = open(Meeting {})
  expect shows(terminal.press(""), "Press a to add a talk")
}

test "the sheets can be read on the screen, where the outline's keys do nothing" {
  var terminal = open(review())
  expect shows(terminal.press("{down}{right}d"), "Handover: pause while Ben takes over")
  expect shows(terminal.press(right), "Turn 1: Ana")
  expect shows(terminal.press(down.repeat(10)), "Turn 5: Ana")
  expect shows(terminal.press("{left}{left}d"), "Deleted “The new cache”")
}

test "the end of a segment that's taller than the screen can be reached" {
  var terminal = open(with_equal_limits([segment(:discussion, 360)]))
  expect not shows(terminal.press(""), "15:40")
  expect shows(terminal.press(down), "15:40 20 continues ▸ 2 Ben")
}

test "the keys act on a tall segment from any part of it, even as it shrinks" {
  var terminal = open(with_equal_limits([segment(:discussion, 261), segment(:reading, 5)]))
  expect shows(terminal.press(down), "continues ▸ 2 Ben")
  expect shows(terminal.press("-"), "10:00 20 discussion")
  expect terminal.app.plan.meeting.segments.map(whole => whole.minutes()) == [260, 5]
  expect shows(terminal.press("{down}d"), "Deleted “reading”")
}

test "after a tall segment is deleted, the next is shown from its title" {
  var terminal = open(with_equal_limits([segment(:discussion, 360), segment(:talk, 360)]))
  expect shows(terminal.press("{down}d"), "10:00 20 talk talk")
}

test "a narrow screen keeps the titles and who signs" {
  var terminal = open(review(), (50, 24))
  expect shows(terminal.press(""), "10:00 4 Welcome ▸ 1 Ana")
}

test "a small window shows each segment as it's selected" {
  var terminal = open(review(), each((60, 12), (80, 10), (40, 10)))
  expect shows(terminal.press(""), "10:00 4 Welcome")
  for row in [
    "10:07 15 The new cache",
    "10:23 22 [unbroken] Fa",
    "10:45 6 Rollout prop",
    "10:51 9 Rollout ques",
    "11:21 5 Next steps",
  ] {
    expect shows(terminal.press(down), row)
  }
}

const disk_is_full = `Not saved: "review/meeting.json": there's no space left on the disk`

test "a small window shows the selected row, the start of a failure and of a warning" {
  welcome = Segment { ..segment(:discussion, 4), title: "Welcome" }
  meeting = Meeting { segments: [welcome, segment(:talk, 45, is_unbroken: true)] }
  var terminal = open(meeting, each((80, 12), (40, 10)))
  for warning in [none, some(disk_is_full)] {
    terminal.app.save_warning = warning
    screen = terminal.press("")
    expect shows(screen, "10:00 4 Welcome") and shows(screen, "The turns fail at 10:24")
    expect shows(screen, "Not saved") == (warning is not none)
  }
}

fn expect_hints_and_totals(screen: Str) {
  for words in ["1 Ana signs", "2 Ben signs", "a add", "m meeting", "q quit"] {
    expect shows(screen.replace("\u{a0}", " "), words)
  }
}

test "nothing gives way while there's room for a row of the outline" {
  var just_fits = open(review(), (80, 12))
  expect_hints_and_totals(just_fits.press(""))

  var crowded = open(nobody_for_the_third_talk())
  crowded.app.save_warning = disk_is_full
  screen = crowded.press("j")
  expect_hints_and_totals(screen)
  expect shows(screen, "before that time. There's no pause before this to remove. {disk_is_full}")
}

test "a small window says how to begin, and how to quit" {
  var terminal = open(Meeting {}, (60, 12))
  screen = terminal.press("")
  expect shows(screen, "a demonstration or silent reading.") and screen.contains("quit")
}

test "a screen of any size can be drawn" (columns: u8, rows: u8, page: Page, has_form: Bool) {
  var terminal = open(review(), (Int(columns), Int(rows)))
  terminal.app.page = page
  _ = terminal.press(if has_form { each("a", "s") } else { "" })
}

fn title_for(whole: Segment, meeting: Meeting) -> Text {
  prepared = match (
    knows(meeting.team.first, whole.topic),
    knows(meeting.team.second, whole.topic),
  ) {
    (true, true) => "both"
    (true, false) => "1 Ana"
    (false, true) => "2 Ben"
    (false, false) => ""
  }

  squeezed(
    "{if whole.is_unbroken { "[unbroken]" } else { "" }} {whole.title} {whole.kind.name} {prepared}"
  )
}

// The first entry of a divided segment has the segment's title above it.
fn rows_for(entry: Entry, story: [Entry], meeting: Meeting) -> List<Text> {
  is_first = entry.part == 1
    and not entry.is_continued
    and (entry.doing is :looking or entry.slides.is_empty())
  row = row_for(entry, story, meeting)
  if entry.is_in_parts() and is_first { [title_for(entry.segment, meeting), row] } else { [row] }
}

fn row_for(entry: Entry, story: [Entry], meeting: Meeting) -> Text {
  what = if entry.doing is :looking {
    "Looking time, {entry.slides_to_show()}"
  } else if entry.is_continued {
    "continues"
  } else if entry.is_in_parts() {
    "Part {entry.number_and_heading()}"
  } else {
    title_for(entry.segment, meeting)
  }

  signer = match entry.doing {
    :looking | :reading => ""
    :signed(:first, _) => "1 Ana"
    :signed(:second, _) => "2 Ben"
    :uncovered if story.any(gap => gap.doing is :uncovered and gap.at < entry.at) => "?"
    :uncovered => "✗ FAILS"
  }

  mark = if entry.begins_turn { "▸" } else { "" }
  squeezed("{clock_time(meeting, entry.at)} {entry.minutes} {what} {mark} {signer}")
}

fn verdict_for(story: [Entry], meeting: Meeting) -> Text {
  if story.first_where(entry => entry.doing is :uncovered) is some(gap) {
    return "✗ The turns fail at {clock_time(meeting, gap.at)}, in “{gap.title()}”."
  }

  if not story.any(entry => entry.begins_turn) { return "✓ There's nothing to interpret yet." }
  var in_mid_flow = 0, at_pauses = 0, signing: Who? = none
  for entry in story {
    who = entry.signer() else continue
    if signing == who.other() {
      if entry.is_continued { in_mid_flow += 1 } else if entry.part > 1 { at_pauses += 1 }
    }

    signing = who
  }

  first = if in_mid_flow == 0 {
    "no handover"
  } else {
    in_mid_flow.with_noun("handover", "handovers")
  }

  second = if at_pauses == 0 {
    "none at a pause"
  } else {
    at_pauses.with_noun("at a pause", "at pauses")
  }

  "✓ The turns fit the limits, with {first} in mid-flow and {second}."
}

fn expect_outline_of(meeting: Meeting) {
  var terminal = open(meeting, large_screen)
  story = story_of(meeting, terminal.app.plan.turns)
  [heading, totals, rows, foot] = panes(terminal.press("")) else panic("it has four panes")
  ends = story.last()?.ends() else 0
  expect heading[0].contains(" {clock_time(meeting, 0)} to {clock_time(meeting, ends)} ")
  expect totals
    == ["1 {totals_for(:first, story, meeting)}", "2 {totals_for(:second, story, meeting)}"]
  expect story.is_empty() or rows[1..] == story.flat_map(entry => rows_for(entry, story, meeting))
  expect foot[0].starts_with(verdict_for(story, meeting))
  expect foot.first_where(line => line.starts_with("!"))
    == short_turns_in(story, meeting).map(words => "! {words}")
}

test "the outline's rows, totals and verdict match the model" (small: SmallMeeting) {
  expect_outline_of(small.meeting())
}

// On a wide screen, this many rows leave room for 1 to 6 of the outline's.
type FewRows = Int where 12 <= it <= 16

test "the arrows reach every row of the outline, with the selected part in view" (
  small: SmallMeeting,
  height: FewRows,
) {
  // Longer segments and short rests make for many turns in one segment.
  var meeting = small.meeting()
  for edit whole in meeting.segments {
    for edit part in whole.parts { part.minutes *= 3 }
  }

  for who in Who.all { meeting.team.member(who).shortest_rest = 1 }
  var terminal = open(meeting, (large_screen.0, height))
  story = story_of(meeting, terminal.app.plan.turns)
  for arrow in [down, up] {
    var seen = Set<Text>()
    for step in 0..2 * story.size {
      rows = panes(terminal.press(if step == 0 { "" } else { arrow }).replace("┃", ""))[2][1..]
      seen.extend(rows)
      expect story.any(entry => {
        terminal.app.selected_segment() == entry.segment
          and terminal.app.plan.slots[terminal.app.selected].part + 1 == entry.part
          and rows_for(entry, story, meeting).any(row => rows.has(row))
      })
    }

    expect seen == Set.of(story.flat_map(entry => rows_for(entry, story, meeting)))
  }
}

type Columns = Int where 40 <= it <= 90
type Rows = Int where 10 <= it <= 26
type Words = Int where 0 <= it <= 150

type Action = up | down | delete | shorten | turn_page | resize(Columns, Rows) | warn(Words)

fn Terminal.act(edit self, action: Action) {
  match action {
    :up => @session.send_keys(up)
    :down => @session.send_keys(down)
    :delete => @session.send_keys("d")
    :shorten => @session.send_keys("-")
    :turn_page => @session.send_keys(if @app.page is :outline { right } else { left })
    :resize(columns, rows) => @session.resize((columns, rows))
    :warn(words) => @app.save_warning = "Not saved: {"a/folder ".repeat(words)}is full"
  }
}

// Whether this row of the outline is about the selected part, or is the title above it.
fn is_row_of_selected(row: Str, app: App) -> Bool {
  meeting = app.plan.meeting
  part = app.plan.slots[app.selected].part + 1
  story_of(meeting, app.plan.turns).any(entry => {
    app.selected_segment() == entry.segment
      and entry.part == part
      and (row.starts_with("{clock_time(meeting, entry.at)} {entry.minutes} ")
        or (entry.is_in_parts()
          and part == 1
          and title_for(entry.segment, meeting).starts_with(row.first_bytes(6))))
  })
}

fn Terminal.expect_essentials(edit self) {
  frame = @render()
  screen = frame.text()
  plan = @app.plan.value
  if @app.page is :outline and not plan.slots.is_empty() {
    expect ui.highlighted_text(frame).lines().any(row => is_row_of_selected(squeezed(row), @app))
  }

  failure = plan.failure().map(found => "✗ {wording.failure(plan, found)}")
  has_extras = ["a\u{a0}add", "q\u{a0}quit", "1 Ana signs"].any(words => screen.contains(words))
  for message in [failure, @app.save_warning, some(@app.notice)].filter_map(found => found) {
    start = message.words().list().first_items(if message.starts_with("✗") { 6 } else { 2 })
    expect shows(screen, start.join(" "))
    if has_extras {
      expect without_spaces(screen).contains(without_spaces(message))
    }
  }
}

test "from 40 by 10 up, the selected row and each message's start outlast the hints and totals" (
  small: SmallMeeting,
  title_words: Words,
  size: (Columns, Rows),
  actions: List<Action>,
) {
  var meeting = small.meeting()
  for edit whole in meeting.segments { whole.title += " long 会議".repeat(title_words) }
  var terminal = open(meeting, (size.0, size.1))
  terminal.expect_essentials()
  for action in actions.first_items(10) {
    terminal.act(action)
    terminal.expect_essentials()
  }
}

test "the outline shows the longest looking time in full" {
  talk = segment(:talk, 5, slides: 999)
  expect_outline_of(Meeting { ..with_equal_limits([talk, talk]), seconds_per_slide: 3600 })
}

// What a reader learns from a line of the outline or the turn sheet.
data Told { time: Text, minutes: Text, is_looking: Bool, signer: Text?, begins_turn: Bool }

// A row reads "10:23 22 Item 2 talk 1 Ana ▸ 2 Ben", where the first name is who has prepared.
fn read_outline(rows: [Text]) -> List<Told> {
  rows.filter(row => row[0].is_digit()).map(row => {
    words = row.words().list()
    last = words[words.size - 1]
    is_signed = (last == "Ana" or last == "Ben") and not words.has("reading")
    Told {
      time: words[0],
      minutes: words[1],
      is_looking: words.has("Looking"),
      signer: if is_signed { "{last}" } else { none },
      begins_turn: words.has("▸"),
    }
  })
}

// A heading reads "Turn 2: Ben, 10:23 to …", and a line below it "10:23 22 min Item 2 (talk)".
fn read_turn_sheet(lines: [Text]) -> List<Told> {
  var told = List<Told>(), signer: Text? = none, begins_turn = false
  for line in lines {
    words = line.words().list()
    if words[0] == "Turn" {
      (signer, begins_turn) = (words[2].trim_suffix(","), true)
    } else if line == "Both rest" or line == "No interpreter from here on" {
      signer = none
    } else if is_timed(line) {
      is_looking = words[3] == "Looking"
      told.push(Told {
        time: words[0],
        minutes: words[1],
        is_looking,
        signer: if is_looking or words[3] == "Silent" { none } else { signer },
        begins_turn,
      })

      begins_turn = false
    }
  }

  told
}

// Whether a sheet's line begins like "10:23 22 min".
fn is_timed(line: Str) -> Bool {
  words = line.words().list()
  words.size > 3 and words[0].has(':') and words[1].to_int() is not none and words[2] == "min"
}

fn expect_one_story(meeting: Meeting) {
  var terminal = open(meeting, large_screen)
  outline = read_outline(panes(terminal.press(""))[2])
  agenda = panes(terminal.press(right))[1]
  turn_sheet = panes(terminal.press(right))[1]
  expect read_turn_sheet(turn_sheet) == outline

  // The agenda names an interpreter only when one takes over from the other.
  var expected = List<Text>(), signing: Text? = none
  for told in outline {
    if told.signer is some(name) {
      if signing is some(before) and before != name {
        expected.push("{told.time} Handover: pause while {name} takes over")
      }

      signing = name
    }

    expected.push("{told.time} {told.minutes} min {if told.is_looking { "Looking" } else { "" }}")
  }

  timed = agenda.filter(line => is_timed(line) or line.contains("Handover"))
  expect timed.size == expected.size
  for index, line in timed { expect line.starts_with(expected[index]) }

  // What's printed is what was on the screen.
  for (sheet, shown) in [(Sheet.agenda, agenda), (Sheet.turns, turn_sheet)] {
    expect shown.join(" ") == squeezed(sheets.text(sheet, terminal.app.plan.value))
  }
}

test "the outline, the agenda and the turn sheet tell the same story" (small: SmallMeeting) {
  expect_one_story(small.meeting())
}

test "they tell the same story when every minute is a new turn" {
  talk = segment(:talk, 4, slides: 1)
  var meeting = with_equal_limits(List.filled(5, talk))
  for who in Who.all {
    meeting.team.member(who).longest_turn = 1
    meeting.team.member(who).shortest_rest = 1
  }

  expect_one_story(meeting)
}
