import ./reading { text_of }
import ./samples { Phrase, Word }
import ./words

table sign(step: Step) -> Str {
  :kept     => "="
  :replaced => "~"
  :removed  => "-"
  :added    => "+"
}

fn signs(before: Str, after: Str) -> Text {
  old_chars = before.char_list()
  new_chars = after.char_list()
  steps(words.tokens(old_chars), words.tokens(new_chars)).map(step => sign(step)).join("")
}

test "like words are paired" {
  expect signs("ok en", "en ok") == "~=~"
  expect signs("á meðal ok", "ámeðal og") == "--~=~"
  expect signs("hǫnd hönd hǫnd hönd hǫnd", "hönd hǫnd hönd hǫnd hönd") == "~=~=~=~=~"
}

test "the steps turn one list into the other" (
  before: List<List<Char>>,
  after: List<List<Char>>,
  is_large: Bool,
) {
  pair_limit = if is_large { 0 } else { most_pairs }
  var i = 0, j = 0
  for step in steps(before.map(token => token[..]), after.map(token => token[..]), pair_limit) {
    if step is :kept { expect before[i] == after[j] }
    i += step.old_tokens
    j += step.new_tokens
  }

  expect (i, j) == (before.size, after.size)
}

// A small limit stands for an excerpt that's too long to line up in one piece.
fn by_word(before: Str, after: Str, pair_limit: Int) -> List<(Step, Text, Text)> {
  (old_chars, new_chars) = (before.char_list(), after.char_list())
  (old_tokens, new_tokens) = (words.tokens(old_chars), words.tokens(new_chars))
  var found = List<(Step, Text, Text)>(), i = 0, j = 0
  for step in steps_by_word(old_tokens, new_tokens, pair_limit) {
    taken = old_tokens[i..i + step.old_tokens].map(token => text_of(token)).join("")
    given = new_tokens[j..j + step.new_tokens].map(token => text_of(token)).join("")
    found.push((step, taken, given))
    (i, j) = (i + step.old_tokens, j + step.new_tokens)
  }

  found
}

test "a rewording keeps its words, and not the spaces between them" {
  found = by_word("a kom konungr Haraldr heim", "A kom Haraldr hárfagri heim", each(1, most_pairs))
  expect found.map(each => sign(each.0)).join("") == "~===--==++="
}

test "the steps by word turn one phrase into the other" (before: Phrase, after: Phrase) {
  found = by_word(before.text(), after.text(), each(0, 20, most_pairs))
  expect found.map(each => each.1).join("") == before.text()
  expect found.map(each => each.2).join("") == after.text()
  for (step, taken, given) in found { expect (step is :kept) == (taken == given) }
}

test "a long excerpt keeps as many words as a short one" (before: Phrase, after: Phrase) {
  counts = [0, most_pairs].map(pair_limit => {
    by_word(before.text(), after.text(), pair_limit)
      .count(((step, taken, _)) => { step is :kept and Word.all.any(word => word.text == taken) })
  })

  expect counts[0] == counts[1]
}
