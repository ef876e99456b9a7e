// A row's passage is what it's known by once its text has changed.
import ./span { Span }
import ./words { is_word_at }

pub const least_words = 7

// Returns the passage of the row with this excerpt.
pub fn around(text: [Char], excerpt: Span) -> Span {
  var passage = excerpt
  while words.find(text[passage.start..passage.end]).size < least_words {
    wider = words.with_neighbors(text, passage)
    if wider == passage { break }
    passage = wider
  }

  passage
}

// Whether `wanted` stands at this position, and neither begins nor ends inside a word.
pub fn occurs_at(text: [Char], wanted: [Char], at: Int) -> Bool {
  text.slice(at, at + wanted.size) == wanted
    and not is_inside_word(text, at)
    and not is_inside_word(text, at + wanted.size)
}

fn is_inside_word(text: [Char], at: Int) -> Bool { is_word_at(text, at - 1) and is_word_at(text, at) }

pub spec fn occurs_only_at(text: [Char], wanted: [Char], start: Int) -> Bool {
  0 <= start <= text.size and every at in 0..=text.size { occurs_at(text, wanted, at) == (at == start) }
}
