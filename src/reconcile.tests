import ./plan
import ./reading { Reading, stored, text_of }
import ./samples { Phrase, Row, Word, proposals_for }
import ./words

fn requests_in(source: Str, rows: [Row], sheets: [Size] = []) -> (List<Char>, List<Request>) {
  shown = Reading(source, :markers([]))
  proposals = proposals_for(shown.chars, rows, sheets)
  (shown.chars, plan.requests_for(shown, proposals, proposals.map(each => each.held)))
}

// Returns the new text, and the rows that are contested.
fn outcome(source: Str, rows: [Row], sheets: [Size] = []) -> (Text, List<Int>) {
  (text, requests) = requests_in(source, rows, sheets)
  verdict = reconcile(text, requests)
  var contested = List<Int>()
  for row, is_contested in verdict.is_contested {
    if is_contested { contested.push(row) }
  }

  made = edits.applied(text, edits.all_of(text), verdict.accepted)
  (text_of(made.map(each => stored(each))), contested)
}

test "the same edit in overlapping rows is made once" {
  expect outcome("a b c d", [(0, 2, "a bb c"), (1, 3, "bb c d")]) == ("a bb c d", [])
  expect outcome("a b c d", [(0, 2, "a b x c"), (1, 3, "b x c d")]) == ("a b x c d", [])
  expect outcome("a b c d", [(0, 1, "a b x"), (1, 3, "b x c d")]) == ("a b x c d", [])
  expect outcome("a b c d", [(0, 1, "a"), (1, 3, "c d")]) == ("a c d", [])
  expect outcome("a ok ok b", [(0, 1, "a"), (1, 3, "ok b")]) == ("a ok b", [])
}

test "different edits that don't meet are all made" {
  expect outcome("a b c d", [(0, 2, "a B c"), (1, 3, "b C d")]) == ("a B C d", [])
  expect outcome("a b c d", [(0, 2, "a c"), (1, 3, "b C d")]) == ("a C d", [])
  expect outcome("a b c d", [(0, 1, "a b x"), (2, 3, "x c d")]) == ("a b x x c d", [])
  expect outcome("a b, c", [(0, 1, "a B"), (1, 2, "b; c")]) == ("a B; c", [])
  expect outcome("a b c d", [(0, 2, "a B c"), (1, 3, "b c d")]) == ("a B c d", [])
}

test "neither of two contradictory rows wins" {
  expect outcome("a b c", [(0, 1, "a x"), (1, 2, "y c")]) == ("a b c", [0, 1])
  expect outcome("a b c", [(0, 1, "a x"), (1, 2, "c")]) == ("a b c", [0, 1])
  expect outcome("a b", [(0, 1, "a x b"), (0, 1, "a y b")]) == ("a b", [0, 1])
  expect outcome("a b", [(0, 1, "a x"), (0, 1, "a x"), (0, 1, "a y")]) == ("a b", [0, 1, 2])
}

test "two edits never add up to a word that nobody wrote" {
  expect outcome("konungr", [(0, 0, "Konungr"), (0, 0, "konungur")]) == ("konungr", [0, 1])
  expect outcome("a, b", [(0, 1, "a,b"), (0, 1, "a b")]) == ("a, b", [0, 1])
}

test "a word that two rows add isn't added twice because one of them edits beside it too" {
  expect outcome("hans var jarl", [(0, 1, "hans, þá var"), (1, 2, "þá var jarl")])
    == ("hans var jarl", [0, 1])
  expect outcome("á konungr hans ok", [(0, 2, "á en hans"), (2, 3, "en hans ok")])
    == ("á konungr hans ok", [0, 1])
}

test "a word is written twice if that's plainly what was asked for" {
  expect outcome("a b c", [(0, 1, "a, x x b"), (1, 2, "b c")]) == ("a, x x b c", [])
  expect outcome("a b c", [(0, 2, "x x c"), (1, 2, "x c")]) == ("x x c", [])
  expect outcome("ok ok", [(0, 1, "og ok"), (0, 1, "ok og")]) == ("og og", [])
  expect outcome("a b c", [(0, 2, "x b c"), (0, 2, "a b x")]) == ("x b x", [])
}

test "a word that two sheets add isn't added twice" {
  expect outcome("á konungr hans ok", [(0, 2, "á en hans"), (2, 3, "en hans ok")], [0, 1])
    == ("á konungr hans ok", [0, 1])
  expect outcome("a b c", [(0, 2, "x y c"), (0, 2, "a b x")], [0, 1]) == ("a b c", [0, 1])
}

test "a word that only another sheet edits still keeps two like edits apart" {
  rows: List<Row> = [(0, 2, "konungr ok kongr"), (0, 2, "kgr ok konungr"), (1, 1, "og")]
  expect outcome("kgr ok kongr", rows, [0, each(0, 1), 2]) == ("konungr og konungr", [])
  expect outcome("kgr ok kongr", rows, [0, 0, 0]) == ("kgr og kongr", [0, 1])
}

test "a sheet that makes two like edits is judged alone" {
  expect outcome("a b", [(0, 0, "x"), (1, 1, "x"), (0, 1, "x b")], [0, 0, 1]) == ("x x", [])
  expect outcome("a b", [(0, 1, "x b"), (1, 1, "x"), (0, 0, "x")], [0, 0, 1]) == ("a b", [0, 1, 2])
}

test "a contested row is held whole, and other rows go ahead" {
  expect outcome("a b c d", [(0, 1, "A x"), (1, 2, "y c"), (2, 3, "c D")]) == ("a b c D", [0, 1])
}

test "deletions along a repetition aren't taken for one" {
  expect outcome("a a a a", [(0, 1, "a"), (1, 2, "a"), (2, 3, "a")]) == ("a a a a", [0, 1, 2])
}

test "an edit among words that seem to have moved isn't placed by guessing" {
  expect outcome("a b a b a b a", [(0, 4, "b a b a b"), (2, 6, "b a b a b")])
    == ("a b a b a b a", [0, 1])
}

test "a row that drops and adds words, and an edit between those, both come back" {
  source = "at konungr mælti til jarlsins"
  moved: Row = (0, 4, "konungr mælti til jarlsins þá")
  expect outcome(source, [moved, (2, 2, "sagði")]) == (source, [0, 1])
  expect outcome(source, [moved]) == ("konungr mælti til jarlsins þá", [])
}

test "a contested row keeps all of its edits to try again" {
  (text, requests) = requests_in("a b c", [(0, 2, "A b C"), (0, 2, "x")])
  expect reconcile(text, requests).unmade == requests.map(each => each.changes)
}

test "a held row is never accepted, and still contradicts" {
  (text, requests) = requests_in("a", [(0, 0, "x"), (0, 0, "y")])
  (held, rival) = (Request { ..requests[0], is_held: true }, requests[1])
  expect reconcile(text, [held]).accepted == []
  expect reconcile(text, [held, rival]).is_contested == [true, true]
}

type Context = Int where 0 <= it <= 5

// Returns the words from `first` to `last`, and the gaps between them.
fn part(phrase: Phrase, first: Size, last: Size) -> Text {
  opening = if first == 0 { phrase.first } else { phrase.rest[first - 1].1 }
  Phrase { first: opening, rest: copy phrase.rest[first..last] }.text()
}

// Makes a row around each word, which reads as the same words of `after` do.
fn rows_for(after: Phrase, context: Context) -> List<Row> {
  List.filled_by(after.rest.size + 1, at => {
    (first, last) = (max(at - context, 0), min(at + context, after.rest.size))
    (first, last, part(after, first, last))
  })
}

fn respelled(phrase: Phrase, respell: fn(Word) -> Word) -> Phrase {
  Phrase {
    first: respell(phrase.first),
    rest: phrase.rest.map(((gap, word)) => (gap, respell(word))),
  }
}

test "replacing a word throughout the sheet replaces it throughout the text" (
  before: Phrase,
  from: Word,
  to: Word,
  context: Context,
) {
  after = respelled(before, word => if word == from { to } else { word })
  expect outcome(before.text(), rows_for(after, context)) == (after.text(), [])
}

test "exchanging two words throughout is done right, or else reported" (
  before: Phrase,
  one: Word,
  other: Word,
  context: Context,
) {
  after =
    respelled(before, word => if word == one { other } else if word == other { one } else { word })
  (made, contested) = outcome(before.text(), rows_for(after, context))
  expect made == after.text() or not contested.is_empty()
}

test "any one edit is made once, whichever rows show it" (
  far_left: Phrase,
  left: Phrase,
  before: Phrase,
  after: Phrase,
  right: Phrase,
  far_right: Phrase,
) {
  source = [far_left, left, before, right, far_right].map(each => each.text()).join(" ")
  wanted = [far_left, left, after, right, far_right].map(each => each.text())
  sizes = [far_left, left, before, right, far_right].map(each => each.rest.size + 1)
  rows: List<Row> = [
    (0, sizes[..4].sum() - 1, wanted[..4].join(" ")),
    (sizes[0], sizes.sum() - 1, wanted[1..].join(" ")),
    (sizes[0], sizes[..4].sum() - 1, wanted[1..4].join(" ")),
  ]

  expect outcome(source, rows) == (wanted.join(" "), [])
}

// What the scholar does at one word of a text. What's added is a word that the text doesn't have.
type Act = keep | respell | replace | drop | add_comma | add_before | add_after

type Acts = List<Act> where 2 <= it.size <= 8

const distinct: List<Text> = ["á", "konungr", "hans", "var", "jarl", "ok", "Haraldr", "þeir"]

fn reworded(at: Int, act: Act) -> List<Text> {
  word = distinct[at]
  match act {
    :keep => [word]
    :respell => ["{word}u"]
    :replace => ["new{at}"]
    :drop => []
    :add_comma => ["{word},"]
    :add_before => ["new{at}", word]
    :add_after => [word, "new{at}"]
  }
}

test "rows that all show one new text never put a word in it twice" (acts: Acts, starts: [u8; 3]) {
  size = each(2..=4)
  pieces = List.filled_by(acts.size, at => reworded(at, acts[at]))
  rows: List<Row> = starts.map(start => {
    first = Int(start) % acts.size
    end = min(first + size, acts.size)
    (first, end - 1, pieces[first..end].flat_map(piece => copy piece).join(" "))
  })

  made = outcome(distinct[..acts.size].join(" "), rows).0.replace(",", "").words().list()
  expect Set.of(made.map(word => copy word)).size == made.size
}

// Which of two rows make a change, if they show its word.
table Makers | rows: [Bool; 2] {
  nobody     | [false, false]
  first      | [true, false]
  second     | [false, true]
  both       | [true, true]
}

type Fate = dropped | doubled | respelled

// A word of a text, which may repeat the one before it, and what the scholar does to it. Each of
// those changes is one edit, however many rows make it.
data Slot { is_repeat: Bool, fate: Fate, changers: Makers, adders: Makers, markers: Makers }

type Slots = List<Slot> where 2 <= it.size <= 6

// Leaves one of each run of like words to be dropped, doubled or respelled. With two, the rows may
// read just as a respelling throughout does, or one change may hide the other.
fn one_fate_per_word(take slots: Slots) -> Slots {
  var is_taken = false
  for edit slot in slots {
    is_taken = is_taken and slot.is_repeat
    if is_taken { slot.changers = :nobody }
    is_taken = is_taken or slot.changers != :nobody
  }

  slots
}

// For each slot, its word, the one that's added after it, and the mark that's put before it.
const makings: List<(Text, Text, Text)> = [
  ("konungr", "þá", "["),
  ("ok", "fé", "("),
  ("við", "hárfagri", "*"),
  ("því", "mjǫk", "†"),
  ("Haraldr", "slembir", "«"),
  ("en", "út", "?"),
]

fn word_at(slots: Slots, at: Size) -> Text {
  makings[slots[..at + 1].find_last_where(slot => not slot.is_repeat) else 0].0
}

fn Slot.meets(self, fate: Fate) -> Bool { @fate == fate and @changers != :nobody }

fn typed_at(slots: Slots, at: Size, row: Size) -> List<Text> {
  (slot, word, (_, addition, mark)) = (slots[at], word_at(slots, at), makings[at])
  lead = if slot.markers.rows[row] and not slot.meets(:dropped) { mark } else { "" }
  var typed: List<Text> = match slot.fate {
    _ if not slot.changers.rows[row] => [lead + word]
    :dropped => []
    :doubled => [lead + word, word]
    :respelled => ["{lead}{word}u"]
  }

  if slot.adders.rows[row] { typed.push(addition) }
  typed
}

// Returns the text that two overlapping rows give. Each may leave out the text's far end.
fn after_two_rows(slots: Slots) -> Text {
  last = slots.size - 1
  shown = [(0, last - each(0, 1)), (each(0..min(3, last)), last)]
  rows: List<Row> = List.filled_by(2, row => {
    (from, to) = shown[row]
    typed = List.filled_by(to - from + 1, at => typed_at(slots, from + at, row))
    (from, to, typed.flat_map(each => copy each).join(" "))
  })

  outcome(List.filled_by(slots.size, at => word_at(slots, at)).join(" "), rows).0
}

test "whatever else two rows change, no word is dropped or added twice" (drawn: Slots) {
  slots = one_fate_per_word(drawn)
  made = after_two_rows(slots).char_list()
  found = words.find(made).map(word => text_of(made[word.start..word.end]))
  for (word, addition, _) in makings {
    own = List.filled_by(slots.size, at => at).filter(at => word_at(slots, at) == word)
    least = own.size - own.count(at => slots[at].meets(:dropped))
    most = own.size + own.count(at => slots[at].meets(:doubled))
    expect least <= found.count(each => each == word or each == "{word}u") <= most
    expect found.count(each => each == "{word}u") <= own.count(at => slots[at].meets(:respelled))
    expect found.count(each => each == addition) <= 1
  }
}

test "whatever else two rows change, a mark is put once at most, and on its own word" (
  drawn: Slots,
) {
  slots = one_fate_per_word(drawn)
  made = after_two_rows(slots)
  for at in 0..slots.size {
    mark = makings[at].2
    expect made.count(mark) == made.count(mark + word_at(slots, at)) <= 1
  }
}

test "rows that may each drop one of two like words, and add another there, both come back" {
  source = "tók við við því"
  rival: Row = each((0, 3, "tók við fé því"), (2, 3, "fé því"), (2, 3, "því"))
  expect outcome(source, [(0, 3, "tók þá við því"), rival]) == (source, [0, 1])
  expect outcome("a a a", [(0, 1, "x a"), (1, 2, "a y")]) == ("a a a", [0, 1])
  expect outcome("a b a b", [(0, 3, "x y a b"), (0, 3, "a b z w")]) == ("a b a b", [0, 1])
}

test "rows that may each double a word, and drop another there, both come back" {
  expect outcome("ok við því", [(0, 1, "við við"), (1, 2, "við við")]) == ("ok við því", [0, 1])
}

test "an edit to a word isn't given to the one that another row may have put in its place" {
  (source, reworded) = each(
    ("konungr Olafr kom", "Óláfur helgi kom"),
    ("konungr ok Olafr", "Olafr ok konungr"),
    ("Olafr ok Olafs", "Olafs ok Olafr"),
    ("Olafr Olafr kom", "helgi Olafr kom"),
  )

  marked = source.cut_text("Olafr").0 + "[Olafr]" + (source.cut_text("Olafr").1 else "")
  expect outcome(source, [(0, 2, reworded), (0, 2, marked)]) == (source, [0, 1])
  expect outcome(source, [(0, 2, reworded)]) == (reworded, [])
}

test "like words side by side can still be respelled, or all replaced by one, a row at a time" {
  expect outcome("við við", [(0, 1, "viðr við"), (0, 1, "við vit")]) == ("viðr vit", [])
  expect outcome("ok ok jarl", [(0, 2, "en ok jarl"), (0, 2, "ok en jarl"), (2, 2, "hersir")])
    == ("en en hersir", [])
  expect outcome("kgr kgr", [(0, 1, "konungr konungr"), (0, 1, "kgr, kgr")])
    == ("konungr, konungr", [])
  expect outcome("hn kgr kom", [(0, 1, "hon konungr"), (1, 2, "konungr fór")])
    == ("hon konungr fór", [])
}

test "a word can be split a row at a time, even beside one of its halves" {
  expect outcome("þvíat, at, þvíat", [(0, 1, "því at, at"), (1, 2, "at, því at")])
    == ("því at, at, því at", [])
}

test "a word isn't in doubt because its like is dropped somewhere else" {
  rows: List<Row> = [(0, 3, "konungr inn kom heim"), (0, 0, "gramr")]
  expect outcome("konungr kom konungr heim", rows) == ("gramr inn kom heim", [])
}
