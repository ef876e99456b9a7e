fn excerpts(text: Str, pattern: Pattern, context: Size = 0, matches_case: Bool = false) -> Text {
  chars = text.char_list()
  var query = Query([pattern], matches_case)
  found = query.occurrences(chars, context)
  found.map(each => text_of(chars[each.excerpt.start..each.excerpt.end])).join("/")
}

test "only whole words are found" {
  expect excerpts("konungr, konungriki; (konungr)", "konungr") == "konungr/konungr"
  expect excerpts("a\u{f20e}b a ⁊ a", "a") == "a/a"
  expect excerpts("a ⁊ b", "⁊") == "⁊"
  expect excerpts("", "a") == ""
}

test "case is ignored unless it's asked for" {
  expect excerpts("Þórr þórr", "þórr") == "Þórr/þórr"
  expect excerpts("Þórr þórr", "þórr", matches_case: true) == "þórr"
}

test "accents count, however they're stored" {
  expect excerpts("hǫnd ho\u{328}nd hond", "hǫnd") == "hǫnd/ho\u{328}nd"
}

test "wildcards" {
  expect excerpts("konungr konungs kona", "konung*") == "konungr/konungs"
  expect excerpts("hǫnd hönd hnd", "h?nd") == "hǫnd/hönd"
  expect Pattern.of(each("", "two words", "a-b")) is none
}

test "a wildcard takes a letter together with its accents" {
  // Unicode has no single character for ǫ with an acute.
  expect excerpts("hǫ\u{301}num hǫnum", "h?num") == "hǫ\u{301}num/hǫnum"
  expect excerpts("hǫ\u{301}num hǫnum", "hǫ*") == "hǫnum"
}

// Each letter can be stored in two ways.
table Letter     | composed: Str | decomposed: Str {
  o              | "o"           | "o"
  o_acute        | "ó"           | "o\u{301}"
  o_ogonek       | "ǫ"           | "o\u{328}"
  o_ogonek_acute | "ǫ\u{301}"    | "o\u{301}\u{328}"
  g              | "g"           | "g"
  g_abbreviated  | "g\u{1dd1}"   | "g\u{1dd1}"
}

type Part = letter(Letter) | one | several
type Parts = List<Part> where 1 <= it.size <= 4
type Letters = List<Letter> where 1 <= it.size <= 4

fn is_match(parts: [Part], word: [Letter]) -> Bool {
  part = parts.first() else return word.is_empty()
  match part {
    :letter(wanted) => word.first() == wanted and is_match(parts[1..], word[1..])
    :one => word.size > 0 and is_match(parts[1..], word[1..])
    :several => any taken in 0..=word.size { is_match(parts[1..], word[taken..]) }
  }
}

test "a pattern matches by whole letters, however they're stored" (parts: Parts, word: Letters) {
  pattern = parts.map(part => match part {
    :letter(wanted) => wanted.composed
    :one => "?"
    :several => "*"
  })

  is_composed = each(true, false)
  text = word.map(letter => if is_composed { letter.composed } else { letter.decomposed }).join("")
  expect excerpts(text, pattern.join("")) == if is_match(parts, word) { text } else { "" }
}

test "an excerpt stops at the ends of its text" {
  expect excerpts("x a b, c x d e f x.", "x", context: 2) == "x a b/b, c x d e/e f x"
}

test "tokens leave nothing out" (text: Text) {
  chars = text.char_list()
  expect tokens(chars).map(token => text_of(token)).join("") == text
}
