// Generated texts for tests. They have few words, so that words repeat and edits collide.

pub table Word | text: Str {
  a            | "a"
  ok           | "ok"
  og           | "og"
  konungr      | "konungr"
  konungur     | "konungur"
  tha          | "þá"
}

pub table Gap | text: Str {
  space       | " "
  comma       | ", "
  line_break  | "\n"
}

pub data Phrase { first: Word, rest: List<(Gap, Word)> }

pub fn Phrase.text(self) -> Text {
  "{@first.text}{@rest.map(((gap, word)) => "{gap.text}{word.text}").join("")}"
}
