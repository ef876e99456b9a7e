fn excerpts(text: Str, pattern: Pattern, context: Size = 0, matches_case: Bool = false) -> Text {
  chars = text.char_list()
  var query = Query([pattern], matches_case)
  found = query.occurrences(chars, context)
  found.map(each => text_of(chars[each.excerpt.start..each.excerpt.end])).join("/")
}

test "only whole words are found" {
  expect excerpts("konungr, konungriki; (konungr)", "konungr") == "konungr/konungr"
  expect excerpts("a\u{f20e}b a ⁊ a", "a") == "a/a"
  expect excerpts("a ⁊ b", "⁊") == "⁊"
  expect excerpts("", "a") == ""
}

test "case is ignored unless it's asked for" {
  expect excerpts("Þórr þórr", "þórr") == "Þórr/þórr"
  expect excerpts("Þórr þórr", "þórr", matches_case: true) == "þórr"
}

test "accents count, however they're stored" {
  expect excerpts("hǫnd ho\u{328}nd hond", "hǫnd") == "hǫnd/ho\u{328}nd"
}

test "wildcards" {
  expect excerpts("konungr konungs kona", "konung*") == "konungr/konungs"
  expect excerpts("hǫnd hönd hnd", "h?nd") == "hǫnd/hönd"
  expect Pattern.of(each("", "two words", "a-b")) is none
}

test "a wildcard takes a letter together with its accents" {
  // Unicode has no single character for ǫ with an acute.
  expect excerpts("hǫ\u{301}num hǫnum", "h?num") == "hǫ\u{301}num/hǫnum"
  expect excerpts("hǫ\u{301}num hǫnum", "hǫ*") == "hǫnum"
}

test "an excerpt stops at the ends of its text" {
  expect excerpts("x a b, c x d e f x.", "x", context: 2) == "x a b/b, c x d e/e f x"
}

test "tokens leave nothing out" (text: Text) {
  chars = text.char_list()
  expect tokens(chars).map(token => text_of(token)).join("") == text
}
