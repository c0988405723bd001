// The ways to write one letter, or one letter and its accent. No two rows are the same letter.
const letters: List<List<Text>> = [
  ["i", "I", "İ", "ı", "I\u{307}", "i\u{307}"],
  ["í", "Í", "i\u{301}", "İ\u{301}", "ı\u{301}"],
  ["ị", "Ị", "İ\u{323}", "Ị\u{307}", "ı\u{323}"],
  ["î", "Î"],
  ["e", "E"],
  ["é", "É", "e\u{301}"],
  ["ė", "Ė", "e\u{307}"],
  ["s", "S"],
  ["ş", "Ş", "s\u{327}"],
  ["σ", "ς", "Σ"],
]

data Written { letter: u8, spelling: u8 }

fn Written.row(self) -> Int { @letter % letters.size }

fn Written.text(self) -> Text { letters[@row()][@spelling % letters[@row()].size] }

fn spell(word: [Written]) -> Text { word.map(written => written.text()).join("") }

test "preparation covers just the topics that have the same letters, however they're written" (
  word: [Written; 4],
  respellings: [u8; 4],
  position: u8,
  replacement: Written,
) {
  var other = List.filled_by(4, index => Written { ..word[index], spelling: respellings[index] })
  var ana = Interpreter { name: "Ana" }
  ana.toggle_prepared(spell(word))
  expect ana.prepared_topics == [spell(word)] and ana.has_prepared(spell(other))

  other[position % 4] = replacement
  is_same = replacement.row() == word[position % 4].row()
  expect ana.has_prepared(spell(other)) == is_same
  ana.toggle_prepared(spell(other))
  expect ana.prepared_topics.size == if is_same { 0 } else { 2 }
}
