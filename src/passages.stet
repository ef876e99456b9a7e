// A row's passage is what it's known by once its text has changed.
import ./span { Span }
import ./words { is_inside_word, is_word_at }

const least_words = 7

pub fn is_long_enough(stretch: [Char]) -> Bool { words.find(stretch).size >= least_words }

// Returns the passage of the row with this excerpt.
pub fn around(text: [Char], excerpt: Span) -> Span {
  claim result.covers(excerpt)

  var passage = excerpt
  while not is_long_enough(text[passage.start..passage.end]) {
    wider = words.with_neighbors(text, passage)
    if wider == passage { break }
    passage = wider
  }

  passage
}

// Whether `wanted` stands at this position, and neither begins nor ends inside a word.
pub fn occurs_at(text: [Char], wanted: [Char], at: Int) -> Bool {
  text.slice(at, at + wanted.size) == wanted
    and not is_inside_word(text, at)
    and not is_inside_word(text, at + wanted.size)
}

pub spec fn occurs_only_at(text: [Char], wanted: [Char], start: Int) -> Bool {
  0 <= start <= text.size
    and every at in 0..=text.size { occurs_at(text, wanted, at) == (at == start) }
}

fn starts_word(text: [Char], at: Int) -> Bool {
  is_word_at(text, at) and not is_word_at(text, at - 1)
}

fn word_starts(text: [Char]) -> List<Size> {
  claim every at in result { at < text.size and starts_word(text, at) }
  claim every at in 0..text.size { result.has(at) or not starts_word(text, at) }

  var found = List<Size>()
  for at in 0..text.size {
    if starts_word(text, at) { found.push(at) }
  }

  found
}

// Every whole passage has this many characters, even if its words are single letters.
const key_size = 2 * least_words - 1

// Returns a hash of the characters that begin here, or none if too few are left.
fn key_at(text: [Char], start: Size) -> u64? { hash_of(try text.slice(start, start + key_size)) }

fn hash_of(chars: [Char]) -> u64 {
  var hash: u64 = 0
  for each in chars { hash = hash *% 65_599 +% u64(Int(each)) }
  hash
}

// A text, with the start of each word filed under its key, so that a search needn't read all of it.
pub type Index { pub readonly chars: [Char], starts: Map<u64, List<Size>> }
  claim every at in 0..@chars.size {
    if starts_word(@chars, at) and key_at(@chars, at) is some(key) {
      @starts.get(key) is some(found) and found.has(at)
    }
  }

pub fn Index.new(chars: [Char]) -> Index {
  claim result.chars == chars

  var starts = Map<u64, List<Size>>()
  for at in word_starts(chars) {
    if key_at(chars, at) is some(key) { starts.get_or_insert(key, []).push(at) }
  }

  Index { chars, starts }
}

fn Index.starts_for(self, key: u64) -> [Size] { @starts.get(key) else return [] }

pub type Occurs = nowhere | once(Size) | often

spec fn is_true_of(answer: Occurs, text: [Char], wanted: [Char]) -> Bool {
  match answer {
    :nowhere => every at in 0..=text.size { not occurs_at(text, wanted, at) }
    :once(start) => occurs_only_at(text, wanted, start)
    :often => any one in 0..=text.size {
      any other in 0..=text.size {
        one != other and occurs_at(text, wanted, one) and occurs_at(text, wanted, other)
      }
    }
  }
}

// Only tries the places that would put `wanted[offset]` at one of the `positions`.
fn search_among(text: [Char], wanted: [Char], offset: Size, positions: [Size]) -> Occurs {
  proved require every at in 0..=text.size {
    if occurs_at(text, wanted, at) { positions.has(at + offset) }
  }

  claim is_true_of(result, text, wanted)

  first = positions.first_where(at => occurs_at(text, wanted, at - offset)) else return :nowhere
  if positions.any(at => at != first and occurs_at(text, wanted, at - offset)) { return :often }
  :once(first - offset)
}

pub fn Index.search(self, wanted: [Char]) -> Occurs {
  claim is_true_of(result, @chars, wanted)

  keys = word_starts(wanted).filter_map(at => (at, try key_at(wanted, at)))
  (offset, rarest) = keys.min_by(((_, key)) => @starts_for(key).size)
    else return search_among(@chars, wanted, 0, List.filled_by(@chars.size + 1, at => at))

  search_among(@chars, wanted, offset, @starts_for(rarest))
}
