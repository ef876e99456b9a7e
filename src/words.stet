// What a word is, and which words a search asks for.
import unicode
import ./reading { text_of }
import ./span { Span }

// Unicode calls this punctuation, but scribes wrote it for the word "ok".
const tironian_et: Char = '⁊'

// An accent or another mark, which belongs to the letter before it.
pub fn is_mark(found: Char) -> Bool {
  unicode.category(found) is :nonspacing_mark | :spacing_mark | :enclosing_mark
}

// Private-use characters count, since medieval fonts keep their special letters there.
pub fn is_word_char(found: Char) -> Bool {
  if Int(found) < 128 { return found is 'a'..='z' | 'A'..='Z' | '0'..='9' }
  unicode.is_letter(found)
    or unicode.is_digit(found)
    or is_mark(found)
    or found == tironian_et
    or unicode.category(found) is :private_use
}

pub fn is_word(token: [Char]) -> Bool { is_word_char(token[0]) }

// Cuts a text into tokens, each of which is a whole word or one other character.
pub fn tokens(text: [Char]) -> List<[Char]> {
  claim every token in result { token.size > 0 }
  claim result.sum(token => token.size) == text.size

  var found = List<[Char]>(), start = 0
  while start < text.size {
    var end = start + 1
    if is_word_char(text[start]) {
      while end < text.size and is_word_char(text[end]) { end += 1 }
    }

    found.push(text[start..end])
    start = end
  }

  found
}

pub fn find(text: [Char]) -> List<Span> {
  var found = List<Span>(), start = 0
  for token in tokens(text) {
    if is_word(token) { found.push(Span { start, end: start + token.size }) }
    start += token.size
  }

  found
}

// The same, in just one part of a text.
pub fn find_within(text: [Char], part: Span) -> List<Span> {
  find(text[part.start..part.end]).map(word => word.shifted(part.start))
}

// A word to search for, in which `*` stands for any letters and `?` for one.
pub type Pattern = Text where is_pattern(it), "has to be one word, which may have * and ? in it"

fn is_pattern(text: Str) -> Bool {
  not text.is_empty() and text.char_list().all(each => each is '*' | '?' or is_word_char(each))
}

// A word or a pattern, in which each letter has its accents with it.
type SearchKey = List<Text>

pub type Query {
  keys: List<SearchKey>,
  matches_case: Bool,
  answers: Map<List<Char>, Bool> = Map(),  // A corpus repeats its words, and normalizing is slow.
}

// An accented letter is the same whether it's stored as one character or as two.
fn search_key(word: Str, matches_case: Bool) -> SearchKey {
  folded = if matches_case { copy word } else { unicode.fold_simple(unicode.nfd(word)) }
  var letters = List<Text>()
  for each in unicode.nfc(folded).chars {
    if letters.is_empty() or not is_mark(each) { letters.push("") }
    letters[letters.size - 1].push_char(each)
  }

  letters
}

fn fits(pattern: SearchKey, word: SearchKey) -> Bool {
  // For each size, whether the pattern so far matches that many of the word's letters.
  var matched = List.filled_by(word.size + 1, size => size == 0)
  for part in pattern {
    if part == "*" {
      for size in 1..=word.size { matched[size] = matched[size] or matched[size - 1] }
    } else {
      for size in reverse 0..=word.size {
        matched[size] = size > 0 and matched[size - 1] and (part == "?" or part == word[size - 1])
      }
    }
  }

  matched[word.size]
}

pub fn Query.new(patterns: [Pattern], matches_case: Bool) -> Query {
  Query { keys: patterns.map(pattern => search_key(pattern, matches_case)), matches_case }
}

fn Query.matches(edit self, word: [Char]) -> Bool {
  if @answers.get(word) is some(answer) { return answer }
  key = search_key(text_of(word), @matches_case)
  answer = @keys.any(pattern => fits(pattern, key))
  @answers[copy word] = answer
  answer
}

// A word that was searched for, and the excerpt around it.
pub data Occurrence { word: Span, excerpt: Span }

// Returns each occurrence in `text`, with up to `context` words on either side.
pub fn Query.occurrences(edit self, text: [Char], context: Size) -> List<Occurrence> {
  all = find(text)
  var found = List<Occurrence>()
  for at, word in all {
    if not @matches(text[word.start..word.end]) { continue }
    first = all[max(at - context, 0)]
    last = all[min(at + context, all.size - 1)]
    found.push(Occurrence { word, excerpt: Span { start: first.start, end: last.end } })
  }

  found
}

// Widens a span until it begins and ends with whole words, as an excerpt does, or else reaches
// the ends of the text.
pub fn widen(text: [Char], span: Span) -> Span {
  var start = span.start, end = span.end
  while start > 0 and (not is_word_at(text, start) or is_word_at(text, start - 1)) { start -= 1 }
  while end < text.size and (not is_word_at(text, end - 1) or is_word_at(text, end)) { end += 1 }
  Span { start, end }
}

// Widens a span of whole tokens by a word on each side that has one.
pub fn with_neighbors(text: [Char], span: Span) -> Span {
  claim result.covers(span)

  before = text[..span.start].find_last_where(each => is_word_char(each))
  after = text[span.end..].find_where(each => is_word_char(each))
  widen(text, Span {
    start: before else span.start,
    end: span.end + (after.map(at => at + 1) else 0),
  })
}

// Widens a span of whole tokens until it meets a word that isn't one of `over`, or else reaches the
// ends of the text.
pub fn spread(text: [Char], span: Span, over: [[Char]]) -> Span {
  var start = span.start, end = span.end
  for at in reverse 0..span.start {
    if is_word_at(text, at) and is_word_at(text, at - 1) { continue }
    if is_word_at(text, at) and not over.has(text[at..start]) { break }
    start = at
  }

  for at in span.end..text.size {
    if is_word_at(text, at) and is_word_at(text, at + 1) { continue }
    if is_word_at(text, at) and not over.has(text[end..at + 1]) { break }
    end = at + 1
  }

  Span { start, end }
}

// The same, but it stops at the ends of `part`.
pub fn spread_within(text: [Char], part: Span, span: Span, over: [[Char]]) -> Span {
  spread(text[part.start..part.end], span.shifted(-part.start), over).shifted(part.start)
}

pub fn is_word_at(text: [Char], at: Int) -> Bool {
  text.get(at) is some(found) and is_word_char(found)
}

pub fn is_inside_word(text: [Char], at: Int) -> Bool {
  is_word_at(text, at - 1) and is_word_at(text, at)
}
