// The examples in README.md are what the program really prints and reads.
import server/scenarios { run_command }
import ./main { meeting_file, with_machine, with_review }
import ./spacing { shows }

const readme: Str = embed "../README.md"

fn first_block_in(language: Str) -> Text {
  (_, some(rest)) = readme.cut_text("```{language}\n") else panic("README.md has no such block")
  rest.cut_text("```").0
}

test "the first run prints what README.md shows" with scenarios {
  with_review(() => expect run_command("review --print agenda").stdout == first_block_in("text"))
}

test "the whole file in README.md holds the talk in three parts" with scenarios {
  with_machine([(meeting_file, first_block_in("json"))], () => {
    sheet = run_command("review --print turns").stdout
    expect shows(sheet, "Shortest turn: 5 min") and shows(sheet, "Turn 2: Ana, 10:34 to 10:50")
    expect shows(sheet, "slides 6 to 12 for “The new cache, part 2: Eviction”")
  })
}
