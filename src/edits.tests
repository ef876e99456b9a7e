import ./reading { text_of }
import ./samples { Phrase }

// Writes each edit as its reach, what it removes and what it adds.
fn described(before: Str, after: Str) -> List<Text> {
  text = before.char_list()
  between(text, all_of(text), after.char_list()).map(change => {
    reach = text_of(text[change.reach.start..change.reach.end])
    "{reach}|{text_of(text[change.span.start..change.span.end])}|{text_of(change.text)}"
  })
}

test "an edit covers whole words" {
  expect described("ok konungr kom", "og konungur kom") == ["ok|ok|og", "konungr|konungr|konungur"]
  expect described("á meðal", "ámeðal") == ["á meðal|á meðal|ámeðal"]
  expect described("kom", "kom") == []
}

test "an edit reaches over whatever repeats it" {
  expect described("hann ok ok hon", "hann ok hon") == [" ok ok |ok |"]
  expect described("hann ok hon", "hann ok ok hon") == [" ok ||ok "]
  expect described("ok ok hon", "ok hann") == ["ok ok hon|ok hon|hann"]
}

test "the edits give the wanted text" (before: Phrase, after: Phrase) {
  text = before.text().char_list()
  wanted = after.text().char_list()
  expect applied(text, all_of(text), between(text, all_of(text), wanted)) == wanted
}

test "the edits give the wanted text, whatever its characters" (text: [Char], wanted: [Char]) {
  expect applied(text, all_of(text), between(text, all_of(text), wanted)) == wanted
}

test "a passage is followed through a patch" (before: Phrase, after: Phrase, from: u8, size: u8) {
  text = before.text().char_list()
  wanted = after.text().char_list()
  patch = Patch(between(text, all_of(text), wanted))
  start = Int(from) % text.size
  passage = patch.follow(Span { start, end: min(start + size, text.size) })
  expect applied(text, passage.before, passage.changes)
    == wanted[passage.after.start..passage.after.end]
}
