// Generated texts for tests. They have few words, so that words repeat and edits collide.
import ./span { Span }

pub table Word | text: Str {
  a            | "a"
  ok           | "ok"
  og           | "og"
  konungr      | "konungr"
  konungur     | "konungur"
  tha          | "þá"
}

pub table Gap | text: Str {
  space       | " "
  comma       | ", "
  line_break  | "\n"
}

pub data Phrase { first: Word, rest: List<(Gap, Word)> }

pub fn Phrase.text(self) -> Text {
  "{@first.text}{@rest.map(((gap, word)) => "{gap.text}{word.text}").join("")}"
}

// The makings of a transcription, and of what's typed in its rows.
pub table Scrap | written: Str          | typed: Str {
  letter        | "a"                   | "a"
  reference     | "&#254;"              | "þ"
  space         | " "                   | " "
  hyphen        | "-"                   | "-"
  bracket       | "]<!---->]"           | "]]"
  angle         | "&gt;b>"              | ">"
  tagged_word   | "<w>ok</w>"           | "ok"
  inner_tag     | "<hi>c</hi>"          | "c"
  line          | "<lb/>"               | "¦"
  division      | "-\n<lb break='no'/>" | "↵"
  bare_division | "<pb break='no'/>"    | ""
  alternatives  | "<choice><reg>d</reg><orig>e</orig></choice>" | "d"
}

pub fn transcription(scraps: [Scrap]) -> Text {
  "<p>{scraps.map(each => each.written).join("")}z</p>\n"
}

// A row by its first word and its size, in which a few characters are replaced.
pub data Retyping { from: u8, size: u8, at: u8, removed: u8, added: [Scrap?; 2] }

// `all` has the text's words. Returns the row's excerpt, and how it should read.
pub fn Retyping.row(self, text: [Char], all: [Span]) -> (Span, List<Char>) {
  first = Int(@from) % all.size
  excerpt = all[first].hull(all[min(first + @size % 3, all.size - 1)])
  start = excerpt.start + Int(@at) % (excerpt.size() + 1)
  end = min(start + @removed % 4, excerpt.end)
  added = @added.map(each => each?.typed else "").join("").char_list()
  (excerpt, text[excerpt.start..start] + added + text[end..excerpt.end])
}
