import ./reading { text_of }
import ./samples { Phrase }

// Writes each edit as its reach, what it removes and what it adds.
fn described(before: Str, after: Str) -> List<Text> {
  text = before.char_list()
  between(text, all_of(text), after.char_list()).map(change => {
    reach = text_of(text[change.reach.start..change.reach.end])
    "{reach}|{text_of(text[change.span.start..change.span.end])}|{text_of(change.text)}"
  })
}

test "an edit covers whole words" {
  expect described("ok konungr kom", "og konungur kom") == ["ok|ok|og", "konungr|konungr|konungur"]
  expect described("á meðal", "ámeðal") == ["á meðal|á meðal|ámeðal"]
  expect described("kom", "kom") == []
}

test "an edit reaches over whatever repeats it" {
  expect described("hann ok ok hon", "hann ok hon") == [" ok ok |ok |"]
  expect described("hann ok hon", "hann ok ok hon") == [" ok ||ok "]
  expect described("ok ok hon", "ok hann") == ["ok ok hon|ok hon|hann"]
}

test "the edits give the wanted text" (before: Phrase, after: Phrase) {
  text = before.text().char_list()
  wanted = after.text().char_list()
  expect applied(text, all_of(text), between(text, all_of(text), wanted)) == wanted
}

test "the edits give the wanted text, whatever its characters" (text: [Char], wanted: [Char]) {
  expect applied(text, all_of(text), between(text, all_of(text), wanted)) == wanted
}

test "a passage is followed through a patch" (before: Phrase, after: Phrase, from: u8, size: u8) {
  text = before.text().char_list()
  wanted = after.text().char_list()
  patch = Patch(between(text, all_of(text), wanted))
  start = Int(from) % text.size
  passage = patch.follow(Span { start, end: min(start + size, text.size) })
  expect applied(text, passage.before, passage.changes)
    == wanted[passage.after.start..passage.after.end]
}

// A part of a text, in the middle of which a row drops a phrase or adds one.
data Part { left: Phrase, middle: Phrase, right: Phrase, is_dropped: Bool }

type Parts = List<Part> where it.size <= 3

// A part's words repeat each other, but none of another part's.
fn Part.text(self, number: Int, is_changed: Bool) -> Text {
  middle = if @is_dropped == is_changed { "" } else { " {@middle.text()}" }
  text = "{@left.text()}{middle}{if number == 1 { "," } else { "" }} {@right.text()}".char_list()
  words.tokens(text)
    .map(token => text_of(token) + if words.is_word(token) { "{number}" } else { "" })
    .join("")
}

// A word lies between the parts, or two changes side by side might be one.
fn edits_to(parts: Parts, is_changed: fn(Int) -> Bool) -> List<(Span, Text)> {
  before = List.filled_by(parts.size, at => parts[at].text(at, false)).join(" x ").char_list()
  after = List.filled_by(parts.size, at => parts[at].text(at, is_changed(at))).join(" x ")
  between(before, all_of(before), after.char_list()).map(each => (each.span, text_of(each.text)))
}

test "a row's drops and additions are those that each would be alone" (parts: Parts) {
  alone = List.filled_by(parts.size, one => edits_to(parts, at => at == one))
  expect edits_to(parts, _ => true) == alone.flat_map(each => copy each)
}
