// A row's passage is what it's known by once its text has changed.
import ./span { Span }
import ./words { is_word_at }

pub const least_words = 7

// Returns the passage of the row with this excerpt.
pub fn around(text: [Char], excerpt: Span) -> Span {
  var passage = excerpt
  while words.find(text[passage.start..passage.end]).size < least_words {
    wider = words.with_neighbors(text, passage)
    if wider == passage { break }
    passage = wider
  }

  passage
}

// Whether `wanted` stands at this position, and neither begins nor ends inside a word.
pub fn occurs_at(text: [Char], wanted: [Char], at: Int) -> Bool {
  text.slice(at, at + wanted.size) == wanted
    and not is_inside_word(text, at)
    and not is_inside_word(text, at + wanted.size)
}

fn is_inside_word(text: [Char], at: Int) -> Bool {
  is_word_at(text, at - 1) and is_word_at(text, at)
}

pub spec fn occurs_only_at(text: [Char], wanted: [Char], start: Int) -> Bool {
  0 <= start <= text.size
    and every at in 0..=text.size { occurs_at(text, wanted, at) == (at == start) }
}

fn starts_word(text: [Char], at: Int) -> Bool {
  is_word_at(text, at) and not is_word_at(text, at - 1)
}

fn word_starts(text: [Char]) -> List<Size> {
  claim every at in result { at < text.size and starts_word(text, at) }
  claim every at in 0..text.size { result.has(at) or not starts_word(text, at) }

  var found = List<Size>()
  for at in 0..text.size {
    if starts_word(text, at) { found.push(at) }
  }

  found
}

fn word_from(text: [Char], start: Size) -> [Char] {
  claim text.slice(start, start + result.size) == result
  claim every at in start..start + result.size { is_word_at(text, at) }
  claim not is_word_at(text, start + result.size)

  rest = text[start..]
  rest[..rest.find_where(each => not words.is_word_char(each)) else rest.size]
}

// Wherever `wanted` occurs, each of its words is a whole word of the text.
proof fn has_its_words(text: [Char], wanted: [Char], at: Int, offset: Size) {
  require 0 <= at <= text.size and occurs_at(text, wanted, at)
  require offset < wanted.size and starts_word(wanted, offset)
  claim at + offset < text.size and starts_word(text, at + offset)
  claim word_from(text, at + offset) == word_from(wanted, offset)

  spec ours = word_from(wanted, offset)
  spec theirs = word_from(text, at + offset)
  prove every i in 0..wanted.size { is_word_at(text, at + i) == is_word_at(wanted, i) }
  prove not is_word_at(text, at + offset + ours.size)
  prove theirs.size <= ours.size
  prove theirs.size == ours.size
}

// A text, and where each of its words is, so that a search needn't read all of it.
pub type Index { pub readonly chars: [Char], starts: Map<List<Char>, List<Size>> }
  claim every at in 0..@chars.size {
    if starts_word(@chars, at) {
      @starts.get(word_from(@chars, at)) is some(found) and found.has(at)
    }
  }

pub fn Index.new(chars: [Char]) -> Index {
  claim result.chars == chars

  var starts = Map<List<Char>, List<Size>>()
  for at in word_starts(chars) { starts.get_or_insert(word_from(chars, at), []).push(at) }
  Index { chars, starts }
}

fn Index.starts_of(self, word: [Char]) -> [Size] { @starts.get(word) else return [] }

pub type Occurs = nowhere | once(Size) | often

spec fn is_true_of(answer: Occurs, text: [Char], wanted: [Char]) -> Bool {
  match answer {
    :nowhere => every at in 0..=text.size { not occurs_at(text, wanted, at) }
    :once(start) => occurs_only_at(text, wanted, start)
    :often => any one in 0..=text.size {
      any other in 0..=text.size {
        one != other and occurs_at(text, wanted, one) and occurs_at(text, wanted, other)
      }
    }
  }
}

// Only tries the places that would put `wanted[offset]` at one of the `positions`.
fn search_among(text: [Char], wanted: [Char], offset: Size, positions: [Size]) -> Occurs {
  proved require every at in 0..=text.size {
    if occurs_at(text, wanted, at) { positions.has(at + offset) }
  }

  claim is_true_of(result, text, wanted)

  first = positions.first_where(at => occurs_at(text, wanted, at - offset)) else return :nowhere
  if positions.any(at => at != first and occurs_at(text, wanted, at - offset)) { return :often }
  :once(first - offset)
}

pub fn Index.search(self, wanted: [Char]) -> Occurs {
  claim is_true_of(result, @chars, wanted)

  rarest = word_starts(wanted).min_by(at => @starts_of(word_from(wanted, at)).size)
    else return search_among(@chars, wanted, 0, List.filled_by(@chars.size + 1, at => at))

  positions = @starts_of(word_from(wanted, rarest))
  prove every at in 0..=@chars.size {
    if occurs_at(@chars, wanted, at) { positions.has(at + rarest) }
  } by {
    has_its_words(@chars, wanted, at, rarest)
  }

  search_among(@chars, wanted, rarest, positions)
}
