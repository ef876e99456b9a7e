// Rows and generated texts for tests.
import ./plan { Proposal }
import ./reading
import ./span { Span }
import ./words

// An edited row, by the first and last words of its excerpt, and how it should read.
pub type Row = (Size, Size, Text)

// If there are several sheets, `sheets` says which each row is in.
pub fn proposals_for(text: [Char], rows: [Row], sheets: [Size] = []) -> List<Proposal> {
  all = words.find(text)
  var proposals = rows.map(((first, last, typed)) => Proposal {
    excerpt: all[first].hull(all[last]),
    wanted: typed.char_list().map(each => reading.shown(each)),
  })

  for row, sheet_index in sheets { proposals[row].sheet_index = sheet_index }
  proposals
}

// There are few, so that words repeat and edits collide.
pub table Word | text: Str {
  a            | "a"
  ok           | "ok"
  og           | "og"
  konungr      | "konungr"
  konungur     | "konungur"
  tha          | "þá"
}

pub table Gap | text: Str {
  space       | " "
  comma       | ", "
  line_break  | "\n"
}

pub data Phrase { first: Word, rest: List<(Gap, Word)> }

pub fn Phrase.text(self) -> Text {
  "{@first.text}{@rest.map(((gap, word)) => "{gap.text}{word.text}").join("")}"
}

// A row of up to four words, by the first of them and its size, that's replaced by a phrase.
pub data Rephrasing { from: u8, size: u8, typed: Phrase }

pub fn Rephrasing.row(self, text: Phrase) -> Row {
  first = Int(@from) % (text.rest.size + 1)
  (first, min(first + @size % 4, text.rest.size), @typed.text())
}

// The makings of a transcription, and of what's typed in its rows.
pub table Scrap | written: Str          | typed: Str {
  letter        | "a"                   | "a"
  reference     | "&#254;"              | "þ"
  space         | " "                   | " "
  hyphen        | "-"                   | "-"
  bracket       | "]<!---->]"           | "]]"
  angle         | "&gt;b>"              | ">"
  tagged_word   | "<w>ok</w>"           | "ok"
  inner_tag     | "<hi>c</hi>"          | "c"
  line          | "<lb/>"               | "¦"
  division      | "-\n<lb break='no'/>" | "↵"
  bare_division | "<pb break='no'/>"    | ""
  alternatives  | "<choice><reg>d</reg><orig>e</orig></choice>" | "d"
}

pub fn transcription(scraps: [Scrap]) -> Text {
  "<p>{scraps.map(each => each.written).join("")}z</p>\n"
}

// A row by its first word and its size, in which a few characters are replaced.
pub data Retyping { from: u8, size: u8, at: u8, removed: u8, added: [Scrap?; 2] }

// `all` has the text's words. Returns the row's excerpt, and how it should read.
pub fn Retyping.row(self, text: [Char], all: [Span]) -> (Span, List<Char>) {
  first = Int(@from) % all.size
  excerpt = all[first].hull(all[min(first + @size % 3, all.size - 1)])
  start = excerpt.start + Int(@at) % (excerpt.size() + 1)
  end = min(start + @removed % 4, excerpt.end)
  added = @added.map(each => each?.typed else "").join("").char_list()
  (excerpt, text[excerpt.start..start] + added + text[end..excerpt.end])
}
