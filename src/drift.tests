import ./reading { Notation, text_of }
import ./samples {
  Gap, Phrase, Rephrasing, Retyping, Row, Scrap, Word, proposals_for, transcription,
}

const bar = Notation.markers(["|"])

// Returns the new text, and the rows that come back.
fn outcome(
  gathered: Str,
  current: Str,
  rows: [Row],
  notation: Notation = bar,
  sheets: [Size] = [],
) -> (Text, List<Text>) {
  source = Reading(gathered, notation)
  proposals = proposals_for(source.chars, rows, sheets)
  settled = settle(source, Reading(current, notation), proposals)
  returned = settled.conflicts.filter_map(each => {
    conflict = try each
    "{conflict.reason}: {text_of(conflict.offered)}"
  })

  (settled.made.source, returned)
}

test "a row follows its passage" {
  expect outcome("a b c d", "new words a b c d", [(2, 3, "C d")]) == ("new words a b C d", [])
  expect outcome("a b c", "x a b c y", [(0, 2, "A b C")]) == ("x A b C y", [])
  expect outcome("a b", "a b y", [(0, 1, "a b z")]) == ("a b y", ["source_changed: a b y"])
  expect outcome("a bb c", "a b|b c", [(1, 1, "BB")]) == ("a B|B c", [])
}

test "a row whose passage has changed comes back as it reads now" {
  expect outcome("a b c d e f g h i", "a bee c d e f g h i", [(0, 1, "A b"), (8, 8, "I")])
    == ("a bee c d e f g h I", ["source_changed: a bee"])
  expect outcome("a b c d", "a bee c d", [(0, 1, "A b"), (3, 3, "D")])
    == ("a bee c d", ["source_changed: a bee", "source_changed: d"])
  expect outcome("a b", "", [(0, 1, "A b")]) == ("", ["source_changed: "])
}

test "a row isn't placed in one of two copies of its passage by guessing" {
  expect outcome("x a b y", "x a b a b y", [(1, 2, "A b")]).0 == "x a b a b y"
}

test "a row doesn't win because its rival's passage has changed" {
  expect outcome("a b c", "A b c", [(0, 1, "a x"), (1, 2, "y c")])
    == ("A b c", ["contested: A b", "contested: b c"])
  expect outcome("a b c d e f g h", "A b c d e f g h", [(0, 4, "a b c d x"), (4, 4, "y")])
    == ("A b c d e f g h", ["contested: A b c d e", "contested: y"])
}

test "a row comes back if it can't be told whether its edit has been made" {
  expect outcome("og\nkonungr", "ok konungr\njarl", [(1, 1, "jarl")])
    == ("ok konungr\njarl", ["source_changed: konungr↵jarl"])
  expect outcome("konungr, a", "jarl", [(0, 0, "jarl")]) == ("jarl", ["source_changed: jarl"])
}

test "a row whose passage has gone comes back showing a word beside it" {
  expect outcome("a b c", "a c", [(1, 1, "B")]) == ("a c", ["source_changed: c"])
}

test "rows that are applied again bring back only their conflicts" {
  rows: List<Row> = [(0, 0, "A"), (0, 1, "a x"), (1, 1, "y")]
  expect outcome("a b", "A b", rows) == ("A b", ["contested: A x", "contested: y"])
}

test "an edit that has been made isn't made again" {
  expect outcome("a b c d", "a b x c d", [(0, 1, "a b x")]) == ("a b x c d", [])
  expect outcome("a b c d", "a b x c D", [(0, 1, "a b x")]) == ("a b x c D", [])
}

test "a row follows a passage that has been moved, and is seen to have been made there" {
  (mine, other) = ("a b c d e f g h", "p q r s t u v w x y z")
  (shown, typed) = each(((3, 3), "D"), ((3, 3), "d d"), ((2, 4), "c e"))
  rows: List<Row> = [(shown.0, shown.1, typed)]
  made = "{other}. {outcome(mine, mine, rows).0}."
  expect outcome("{mine}. {other}.", "{other}. {mine}.", rows) == (made, [])
  expect outcome("{mine}. {other}.", made, rows) == (made, [])
}

test "a row that has been made stays so when a word near it changes" {
  current = "A b c d E f g h i j k l M"
  expect outcome("a b c d e f g h i j k l m", current, [(4, 4, "E")]) == (current, [])
  beside = "A b c x E f g h i j k l M"
  expect outcome("a b c d e f g h i j k l m", beside, [(4, 4, "E")]) == (beside, [])
}

test "a second apply doesn't bring back a row because the next one came back" {
  rows: List<Row> = [(3, 3, "D"), (5, 5, "F")]
  once = outcome("a b c d e f g h i", "a b c d e f g x i", rows)
  expect once == ("a b c D e f g x i", ["source_changed: f"])
  expect outcome("a b c d e f g h i", once.0, rows) == once
}

test "a second apply doesn't edit a passage that the first one made" {
  (gathered, once) = ("a b c d e f g. a b c x e f g.", "So a b c x e f g. a b c d e f g.")
  rows: List<Row> = [(3, 3, "x"), (10, 10, "d")]
  expect outcome(gathered, "So {gathered}", rows) == (once, [])
  expect outcome(gathered, once, rows).0 == once
}

test "a second apply doesn't take a copy for a passage that the first one edited" {
  gathered = "a b c d e f g h i j k l"
  rows: List<Row> = [(3, 3, "D"), (each(4..=6), 6, "G")]
  once = outcome(gathered, "{gathered}. b c d e f g h i j k", rows)
  expect (once.0, once.1.size) == ("a b c D e f g h i j k l. b c d e f g h i j k", 1)
  again = outcome(gathered, once.0, rows)
  expect (again.0, again.1.size) == (once.0, 1)
}

test "an edit in two rows isn't made twice if the words that they share have been doubled" {
  rows: List<Row> = [(0, 6, "a b c d e F g"), (4, 10, "e F g h i j k")]
  current = "a b c d e f g, ok e f g h i j k"
  (made, returned) = outcome("a b c d e f g h i j k", current, rows)
  expect (made, returned.size) == (current, 2)

  half_made = "a b c d e F g, ok e f g h i j k"
  expect outcome("a b c d e f g h i j k", half_made, rows).0 == half_made
}

test "a word that was added beside an excerpt isn't added again once the lines are rewrapped" {
  expect outcome("konungr til", "konungr Haraldr\ntil", [(0, 0, "konungr Haraldr")])
    == ("konungr Haraldr\ntil", ["source_changed: konungr"])
}

test "a row that drops its last word isn't forgotten once the lines are rewrapped" {
  expect outcome("konungr svá til", "konungr svá\ntil", [(0, 1, "konungr")])
    == ("konungr svá\ntil", ["source_changed: konungr svá"])
}

test "applying a row again changes nothing, whatever has happened elsewhere" (
  left: Phrase,
  before: Phrase,
  after: Phrase,
  right: Phrase,
  addition: Phrase,
) {
  gathered = "{left.text()} {before.text()} {right.text()} end"
  first = left.rest.size + 1
  rows: List<Row> = [(first, first + before.rest.size, after.text())]
  current = "{outcome(gathered, gathered, rows).0} {addition.text()}"
  expect outcome(gathered, current, rows).0 == current
}

type Words = List<Word> where 1 <= it.size <= 3

// Puts the gaps after the words in turn.
fn spaced(all: [Word], gaps: [Gap] = [:space]) -> Text {
  List.filled_by(all.size, at => all[at].text + gaps[at % gaps.size].text).join("")
}

test "however a text is respaced, a row's words are added or dropped once, or it comes back" (
  left: Words,
  kept: Words,
  extra: Words,
  right: Words,
  gaps: [Gap; 5],
) {
  longer = if each(true, false) { kept + extra } else { extra + kept }
  (shown, typed) = if each(true, false) { (kept, longer) } else { (longer, kept) }
  (gathered, wanted) = (left + shown + right, left + typed + right)
  was_applied = each(true, false)
  current = spaced(if was_applied { wanted } else { gathered }, gaps)

  rows: List<Row> = [(left.size, left.size + shown.size - 1, spaced(typed).trim())]
  (made, returned) = outcome(spaced(gathered), current, rows)
  expect if returned.is_empty() {
    made.replace(",", "").replace("\n", " ") == spaced(wanted)
  } else {
    made == current
  }
}

test "what somebody else wrote is kept, and the row is made or comes back" (
  left: Phrase,
  their_left: Phrase,
  right: Phrase,
  their_right: Phrase,
) {
  gathered = "{left.text()} jarl {right.text()}"
  current = "{their_left.text()} jarl {their_right.text()}"
  at = left.rest.size + 1
  (made, returned) = outcome(gathered, current, [(at, at, "iarl")])
  expect made == if returned.is_empty() { current.replace("jarl", "iarl") } else { current }
}

test "whatever has become of the text, any one row that comes back is accepted when tried alone" (
  gathered: Phrase,
  current: Phrase,
  has_spaces: Bool,
  rephrasings: List<Rephrasing>,
) {
  source = Reading(gathered.text(), bar)
  proposals = proposals_for(source.chars, rephrasings.map(each => each.row(gathered)))
  text = if has_spaces { " {current.text()} " } else { current.text() }
  settled = settle(source, Reading(text, bar), proposals)
  for returned in settled.conflicts {
    conflict = returned else continue

    // A sheet drops the spaces at an excerpt's ends, and that mustn't be taken for an edit.
    shown = text_of(settled.made.chars[conflict.excerpt.start..conflict.excerpt.end])
    expect shown == shown.trim()

    wanted = text_of(conflict.offered).trim().char_list()
    again = plan.settle(settled.made, [Proposal { excerpt: conflict.excerpt, wanted }])
    expect again.conflicts == [none]
    expect text_of(again.made.chars).contains(text_of(wanted))
  }
}

// A word of a text, and what follows it. There are so few that passages often read alike.
table Term | word: Str | gap: Str {
  ok       | "ok"      | " "
  ok_comma | "ok"      | ", "
  tok      | "tok"     | " "
  okkr     | "okkr"    | "\n"
}

type Terms = List<Term> where 1 <= it.size <= 9
type Order = List<u8> where 1 <= it.size <= 5

// Puts a text together from some of the pieces, which may be used again.
fn arranged(pieces: [Terms; 3], order: Order) -> List<Term> {
  order.flat_map(choice => copy pieces[choice % 3])
}

// Writes out the terms, with "jarl" for the word at `respelled`.
fn written(terms: [Term], respelled: Int? = none) -> Text {
  List
    .filled_by(terms.size, at => {
      "{if at == respelled { "jarl" } else { terms[at].word }}{terms[at].gap}"
    })
    .join("")
}

fn without_last_gap(terms: [Term], respelled: Int? = none) -> Text {
  written(terms, respelled).trim_chars(ascii_set(", \n"))
}

fn places_of(passage: [Term], text: [Term]) -> List<Int> {
  List.filled_by(text.size, at => at).filter(at => {
    text.slice(at, at + passage.size) is some(found)
      and without_last_gap(found) == without_last_gap(passage)
  })
}

// The model here counts in words and not characters, and shares no code with the program.
test "in a changed text, a row is made at the one place that reads as its passage, or comes back" (
  pieces: [Terms; 3],
  order_then: Order,
  order_now: Order,
  choice: u8,
) {
  (gathered, current) = (arranged(pieces, order_then), arranged(pieces, order_now))
  at = Int(choice) % gathered.size
  context = each(0, 1, 4)
  (first, last) = (max(at - context, 0), min(at + context, gathered.size - 1))
  var start = first, end = last + 1
  while end - start < min(7, gathered.size) {
    (start, end) = (max(start - 1, 0), min(end + 1, gathered.size))
  }

  then = places_of(gathered[start..end], gathered)
  now = places_of(gathered[start..end], current)
  typed = without_last_gap(gathered[first..last + 1], at - first)
  (made, returned) = outcome(written(gathered), "|{written(current)}", [(first, last, typed)])
  reasons = returned.map(each => copy each.cut(':').0)
  if current == gathered {
    expect (made, reasons) == ("|{written(current, at)}", [])
  } else if then.size == 1 and now is [place] {
    expect (made, reasons) == ("|{written(current, place + at - start)}", [])
  } else {
    expect made == "|{written(current)}"
    expect reasons == [if then.size > 1 or now.size > 1 { "look_alike" } else { "source_changed" }]
  }
}

// A clause of a law. Only its two labels are sure to tell it from the others.
data Clause { is_kings: Bool, is_raised: Bool, rank: u8, is_repealed: Bool }

type Clauses = List<Clause> where 1 <= it.size <= 4

fn Clause.text(self, number: Int) -> Text {
  payee = if @is_kings { "konungi" } else { "jarli" }
  fine = if @is_raised { "tólf" } else { "þrjár" }
  "Um{number} skal hann gjalda {payee} {fine} merkr silfrs at lögum fyrir{number}.\n"
}

// The law once its clauses have been sorted by rank, and some of them dropped.
fn revised(law: [Clause]) -> Text {
  order = List.filled_by(law.size, at => at).sorted_by(at => law[at].rank)
  order.filter(at => not law[at].is_repealed).map(at => law[at].text(at)).join("")
}

test "however clauses are moved, an edit is made once in its own clause, or its row comes back" (
  law: Clauses,
  choice: u8,
) {
  mine = Int(choice) % law.size
  var amended = law
  amended[mine].is_raised = not law[mine].is_raised
  gathered = List.filled_by(law.size, at => law[at].text(at)).join("")
  context = each(0, 4)
  typed = amended[mine].text(mine).words().list()[5 - context..6 + context].join(" ")
  row = (11 * mine + 5 - context, 11 * mine + 5 + context, typed)

  was_applied = each(true, false)
  current = revised(if was_applied { amended } else { law })
  (made, returned) = outcome(gathered, current, [row])
  expect made == if returned.is_empty() { revised(amended) } else { current }
  if law[mine].is_repealed { expect returned.size == 1 }
}

test "if only a transcription's markup has changed, the edits are made and the new markup stays" {
  current = "<p><w>a</w> <w>k<ex>&#254;</ex>r<note>n</note></w> <w>a</w> k-\n<lb break='no'/>þr</p>"
  expect outcome("<p>a kþr a kþr</p>", current, [(1, 1, "kþur"), (3, 3, "Kþr")], :tei).0
    == current.replace("4;<", "4;u<").replace("k-", "K-")
}

test "a row is judged by the markup that its text has now" {
  (marked, plain) = ("<p>a <lb/>b c d e f g h i", "<p>a b c d e f g h i")
  ending = each("</p>", " j</p>")
  expect outcome("{marked}</p>", plain + ending, [(0, 1, "ab")], :tei)
    == (plain.replace("a b", "ab") + ending, [])
  expect outcome("{plain}</p>", marked + ending, [(0, 1, "ab"), (2, 2, "C")], :tei)
    == (marked.replace(" c", " C") + ending, ["misread: ab"])
}

test "new markup doesn't let a contradicted row win" {
  current = "<p>a b c</p>"
  expect outcome("<p>a <lb/>b c</p>", current, [(0, 1, "ab"), (1, 1, "x")], :tei)
    == (current, ["contested: ab", "contested: x"])
}

test "a row whose divider lapsed is seen to have been made" {
  current = "<p>a<lb/>b,<lb/>c d e f g h i {each("j", "x")}</p>"
  expect outcome("<p>a<lb/>b<lb/>c d e f g h i j</p>", current, [(1, 1, "b,")], :tei)
    == (current, [])
}

test "whatever rows do to a transcription, and whatever has become of it, its markup stays" (
  gathered: List<Scrap>,
  added: Scrap?,
  added_at: u8,
  retypings: List<Retyping>,
) {
  source = Reading(transcription(gathered), :tei)
  proposals = retypings.map(each => {
    (excerpt, wanted) = each.row(source.chars, words.find(source.chars))
    Proposal { excerpt, wanted }
  })

  var scraps = copy gathered
  if added is some(scrap) { scraps.insert(Int(added_at) % (scraps.size + 1), scrap) }
  current = Reading(transcription(scraps), :tei)
  settled = settle(source, current, proposals)
  afresh = Reading(settled.made.source, :tei)
  expect afresh.flaw is none and afresh.marker_texts() == current.marker_texts()
  expect not afresh.source.contains("¦")

  // The rows that come back can be applied in their turn.
  returned = settled.conflicts.filter_map(each => {
    conflict = try each
    Proposal { excerpt: conflict.excerpt, wanted: conflict.offered }
  })

  expect plan.settle(afresh, returned).made.marker_texts() == current.marker_texts()
}

test "several sheets follow their passages together, and are then seen to have been made" {
  rows: List<Row> = [(2, 4, "c D e"), (3, 5, "d E f")]
  for current in ["x a b c d e f g h i", "x a b c D E f g h i"] {
    expect outcome("a b c d e f g h i", current, rows, sheets: [0, 1])
      == ("x a b c D E f g h i", [])
  }
}

test "a sheet that was applied before doesn't come back for another's edits nearby" {
  rows: List<Row> = [(2, 4, "c D e"), (3, 5, "d E f"), (11, 11, "L")]
  current = "{each("", "x ")}a b c D e f g h i j k l m n o"
  expect outcome("a b c d e f g h i j k l m n o", current, rows, sheets: [0, 1, 1])
    == (current.replace("l", "L"), ["source_changed: D e f"])
}

test "a sheet that was applied before isn't repeated in a copy" {
  rows: List<Row> = [(0, 6, "a b c D e f g"), (4, 4, "E")]
  current = "a b c D {each("e", "E")} f g h i j k l m n o, a b c d e f g"
  expect outcome("a b c d e f g h i j k l m n o", current, rows, sheets: [0, 1]).0 == current
}

test "a sheet doesn't win because its rival's passage has changed, or has been edited" {
  rows: List<Row> = [(0, 4, "a b c d x"), (4, 4, "y")]
  current = each("A b c d e f g h", "a b c d x f g h")
  (made, returned) = outcome("a b c d e f g h", current, rows, sheets: [0, 1])
  expect made == current and returned.count(each => each.starts_with("contested")) == 2
}

test "an edit in two sheets isn't made twice if the words that they share have been doubled" {
  rows: List<Row> = [(0, 6, "a b c d e F g"), (4, 10, "e F g h i j k")]
  current = "a b c d e {each("f", "F")} g, ok e f g h i j k"
  expect outcome("a b c d e f g h i j k", current, rows, sheets: [0, 1]).0 == current
}

test "a row stays in its sheet when it follows its passage" {
  rows: List<Row> = [(0, 2, "konungr ok kongr"), (2, 2, "konungr"), (1, 1, "og")]
  expect outcome("kgr ok kongr", "Þá kgr ok kongr", rows, sheets: [0, 0, 1])
    == ("Þá konungr og konungr", [])
}

test "a row doesn't come back because another sheet has dropped a doubled word at its edge" {
  rows: List<Row> = [(0, 3, "a ok b"), (5, 5, "D")]
  expect outcome("a ok ok b c d e f g h", "a ok b c d e f g h", rows, sheets: [0, 1])
    == ("a ok b c D e f g h", [])
}
