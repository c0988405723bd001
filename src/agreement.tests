// Reads the outline, the agenda and the turn sheet from the screen, and compares them with each
// other.
import ./meeting { Meeting, Who }
import ./samples { SmallMeeting, segment, with_equal_limits }
import ./session { large_screen, open, panes, right }
import ./sheets { Sheet }
import ./spacing { squeezed }

// What a reader learns from a line of the outline or the turn sheet.
data Told { time: Text, minutes: Text, is_looking: Bool, signer: Text?, begins_turn: Bool }

// A row reads "10:23 22 Item 2 talk 1 Ana ▸ 2 Ben", where the first name is who has prepared.
fn read_outline(rows: [Text]) -> List<Told> {
  rows.filter(row => row[0].is_digit()).map(row => {
    words = row.words().list()
    last = words[words.size - 1]
    is_signed = (last == "Ana" or last == "Ben") and not words.has("reading")
    Told {
      time: words[0],
      minutes: words[1],
      is_looking: words.has("Looking"),
      signer: if is_signed { "{last}" } else { none },
      begins_turn: words.has("▸"),
    }
  })
}

// A heading reads "Turn 2: Ben, 10:23 to …", and a line below it "10:23 22 min Item 2 (talk)".
fn read_turn_sheet(lines: [Text]) -> List<Told> {
  var told = List<Told>(), signer: Text? = none, begins_turn = false
  for line in lines {
    words = line.words().list()
    if words[0] == "Turn" {
      (signer, begins_turn) = (words[2].trim_suffix(","), true)
    } else if line == "Both rest" or line == "No interpreter from here on" {
      signer = none
    } else if is_timed(line) {
      is_looking = words[3] == "Looking"
      told.push(Told {
        time: words[0],
        minutes: words[1],
        is_looking,
        signer: if is_looking or words[3] == "Silent" { none } else { signer },
        begins_turn,
      })

      begins_turn = false
    }
  }

  told
}

// Whether a sheet's line begins like "10:23 22 min".
fn is_timed(line: Str) -> Bool {
  words = line.words().list()
  words.size > 3 and words[0].has(':') and words[1].to_int() is not none and words[2] == "min"
}

fn expect_one_story(meeting: Meeting) {
  var terminal = open(meeting, large_screen)
  outline = read_outline(panes(terminal.press(""))[2])
  agenda = panes(terminal.press(right))[1]
  turn_sheet = panes(terminal.press(right))[1]
  expect read_turn_sheet(turn_sheet) == outline

  // The agenda names an interpreter only when one takes over from the other.
  var expected = List<Text>(), signing: Text? = none
  for told in outline {
    if told.signer is some(name) {
      if signing is some(before) and before != name {
        expected.push("{told.time} Handover: pause while {name} takes over")
      }

      signing = name
    }

    expected.push("{told.time} {told.minutes} min {if told.is_looking { "Looking" } else { "" }}")
  }

  timed = agenda.filter(line => is_timed(line) or line.contains("Handover"))
  expect timed.size == expected.size
  for index, line in timed { expect line.starts_with(expected[index]) }

  // What's printed is what was on the screen.
  for (sheet, shown) in [(Sheet.agenda, agenda), (Sheet.turns, turn_sheet)] {
    expect shown.join(" ") == squeezed(sheets.text(sheet, terminal.app.plan.value))
  }
}

test "the outline, the agenda and the turn sheet tell the same story" (small: SmallMeeting) {
  expect_one_story(small.meeting())
}

test "they tell the same story when every minute is a new turn" {
  talk = segment(:talk, 4, slides: 1)
  var meeting = with_equal_limits(List.filled(5, talk))
  for who in Who.all {
    meeting.team.member(who).longest_turn = 1
    meeting.team.member(who).shortest_rest = 1
  }

  expect_one_story(meeting)
}
