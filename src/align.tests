import ./words

table sign(step: Step) -> Str {
  :kept     => "="
  :replaced => "~"
  :removed  => "-"
  :added    => "+"
}

fn signs(before: Str, after: Str) -> Text {
  old_chars = before.char_list()
  new_chars = after.char_list()
  steps(words.tokens(old_chars), words.tokens(new_chars)).map(step => sign(step)).join("")
}

test "like words are paired" {
  expect signs("ok en", "en ok") == "~=~"
  expect signs("á meðal ok", "ámeðal og") == "--~=~"
  expect signs("hǫnd hönd hǫnd hönd hǫnd", "hönd hǫnd hönd hǫnd hönd") == "~=~=~=~=~"
}

test "the steps turn one list into the other" (
  before: List<List<Char>>,
  after: List<List<Char>>,
  is_large: Bool,
) {
  pair_limit = if is_large { 0 } else { most_pairs }
  var i = 0, j = 0
  for step in steps(before.map(token => token[..]), after.map(token => token[..]), pair_limit) {
    if step is :kept { expect before[i] == after[j] }
    i += step.old_tokens
    j += step.new_tokens
  }

  expect (i, j) == (before.size, after.size)
}
