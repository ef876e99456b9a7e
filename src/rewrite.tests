import ./markers
import ./reading { Notation }
import ./samples { Phrase }

const bar = Notation.markers(["|"])

fn rewritten(text: Str, wanted: Str, notation: Notation = bar) -> Text? {
  source = Reading(text, notation)
  typed = wanted.char_list().map(each => reading.shown(each))
  rewrite(source, edits.between(source.chars, edits.all_of(source.chars), typed))?.source
}

test "a marker stays between the same letters" {
  expect rewritten("kon|ungr", "konungur") == "kon|ungur"
  expect rewritten("kon|ungr", "Kónungr") == "Kón|ungr"
  expect rewritten("ko|nun|gr", "kóngur") == "kó|n|gur"
  expect rewritten("á |meðal", "ámeðal") == "á|meðal"
  expect rewritten("því|at", "því at") == "því |at"
}

test "a marker at a word's edge stays there" {
  expect rewritten("a |lutr| b", "a hlutrinn b") == "a |hlutrinn| b"
  expect rewritten("a\n|b", "a\nx b") == "a\n|x b"
  expect rewritten("a,|\nb", "a, x\nb") == "a, x|\nb"
  expect rewritten("|a|", "x a y") == "|x a y|"
}

test "deleting a word leaves its markers" {
  expect rewritten("a kon|ungr b", "a b") == "a |b"
  expect rewritten("|a|", "") == "||"
}

test "an accent stays with its letter" {
  expect rewritten("ha|und", "ho\u{328}nd") == "ho\u{328}|nd"
}

test "line endings and look-alikes that weren't edited keep their bytes" {
  expect rewritten("\u{feff}a\r\nb\nc↵\t┆", "\u{feff}A\nB\nC↵\t┆") == "\u{feff}A\r\nB\nC↵\t┆"
}

test "an edit can't make or spoil a marker" {
  expect rewritten("a b", "a | b") is none
  expect rewritten("a b/>", "<lb b/>", :markers(markers.default_forms)) is none
  expect rewritten("a <lb<pb/>/>", "A <lb/>", :markers(markers.default_forms)) == "A <lb<pb/>/>"
}

test "an edit is refused if the text wouldn't read as it was typed" {
  // A CR that meets an LF would be read as part of the line break. The markers are the same.
  expect rewritten("a\nb", "a\r\nb") is none
  expect rewritten("a\rx\nb", "a\r\nb") is none
}

// Puts a marker before some of the characters.
fn marked(text: Str, positions: [u8]) -> Text {
  var made = ""
  for at, each in text.char_list() {
    if positions.any(position => Int(position) % 32 == at % 32) { made.add("|") }
    made.push_char(each)
  }

  made
}

test "any edit keeps every marker, and the bytes on either side of it" (
  left: Phrase,
  before: Phrase,
  after: Phrase,
  right: Phrase,
  positions: [u8],
) {
  head = marked("{left.text()} (", positions)
  tail = marked(") {right.text()}", positions)
  source = head + marked(before.text(), positions) + tail
  wanted = "{left.text()} ({after.text()}) {right.text()}"
  made = rewritten(source, wanted) else panic("the edit was refused")
  expect made.replace("|", "") == wanted
  expect made.count("|") == source.count("|")
  expect made.starts_with(head) and made.ends_with(tail)
}

fn rewritten_tei(contents: Str, wanted: Str) -> Text? {
  made = try rewritten("<p>{contents}</p>", wanted, :tei)
  copy made.trim_prefix("<p>").trim_suffix("</p>")
}

test "markup keeps its place in an edit, and an emptied element stays" {
  expect rewritten_tei("k<ex>onung</ex>r", "konungur") == "k<ex>onungu</ex>r"
  expect rewritten_tei("kon-\n  <lb break='no'/>ungr", "konungur")
    == "kon-\n  <lb break='no'/>ungur"
  expect rewritten_tei("<w>a</w> <w>b<note>b</note></w> <w>c</w>", "a c")
    == "<w>a</w> <w><note>b</note></w><w>c</w>"
  expect rewritten_tei("<w>a</w> <w>b</w>", "a, x b") == "<w>a, x</w> <w>b</w>"
}

test "a divider can be replaced, or deleted with a word" {
  expect rewritten_tei("a<lb/>b", "a b") == "a <lb/>b"
  expect rewritten_tei("a<lb/>b", "a x¦y b") == "a x<lb/>y b"
  expect rewritten_tei("ok<lb/>lutr", "ok hlutr") == "ok <lb/>hlutr"
  expect rewritten_tei("<w>konungr</w><w>ok</w>", "jarl en") == "<w>jarl </w><w>en</w>"
  expect rewritten_tei("a<lb/>b<lb/>c", "a¦c") == "a<lb/><lb/>c"
}

test "a reference stays as it's written, unless its character is changed" {
  expect rewritten_tei("a&#254;a", "eþe") == "e&#254;e"
  expect rewritten_tei("&#xFE;at &#254;at", "alþingi Þat") == "al&#xFE;ingi Þat"
  expect rewritten_tei("&#254;<hi>&#97;</hi>&#254;", "þaþþ") == "&#254;<hi>&#97;</hi>&#254;þ"
  expect rewritten_tei("a &lt; > ¦ b", "A < > ¦ B") == "A &lt; > ¦ B"
}

test "what's typed is written so that XML reads it" {
  expect rewritten_tei("a b", "a &amp; > 'b'") == "a &amp;amp; &gt; 'b'"
  expect rewritten_tei("a<!--\r\n--> b", "a\nb") == "a<!--\r\n-->\r\nb"
  declaration = "<?xml version='1.0' encoding='US-ASCII'?>"
  expect rewritten("{declaration}<p>a</p>", "þa", :tei) == "{declaration}<p>&#254;a</p>"
}

test "an edit is refused if the transcription wouldn't be well-formed, or read as it was typed" {
  expect rewritten_tei("a<lb/>b", "ab") is none
  expect rewritten_tei("a <lb/>b", "ab") is none
  expect rewritten_tei("a b", each("a¦b", "a\u{1}b")) is none
  expect rewritten_tei("a<lb break='no'/>b", each("a b", "a-b")) is none
  expect rewritten_tei("a ]] >", "a ]]>") is none
  expect rewritten_tei("]] >", "") == ""
}

// A word of a text, and what a row does to it and after it.
data Item { size: u8, is_dropped: Bool, added_size: u8?, has_comma: Bool }

type Items = List<Item> where it.size <= 6

// Each number gives a different word. They're short or long, and all are spelled much alike.
fn word_for(number: Int, size: u8) -> Text { "þ{number}{"a".repeat(size % 12)}" }

test "a word that a row leaves as it was keeps its markup, whatever is dropped or added" (
  items: Items,
) {
  var written = List<Text>(), typed = List<Text>(), kept = List<Text>()
  for at, item in items {
    word = word_for(at, item.size)
    marked = "&#254;<c n='{at}'/>{word.trim_prefix("þ")}"
    comma = if item.has_comma { "," } else { "" }
    written.push(marked + comma)
    if not item.is_dropped {
      typed.push(word + comma)
      kept.push(marked)
    }

    if item.added_size is some(size) { typed.push(word_for(10 + at, size)) }
  }

  made = rewritten_tei("x {written.join(" ")} x", "x {typed.join(" ")} x")
    else panic("the edit was refused")
  for each in kept { expect made.contains(each) }
}
