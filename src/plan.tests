import ./reading { Notation }
import ./samples { Phrase, Rephrasing, Row, proposals_for }

const bar = Notation.markers(["|"])

fn planned(text: Str, rows: [Row], notation: Notation = bar, sheets: [Size] = []) -> Plan {
  source = Reading(text, notation)
  settle(source, proposals_for(source.chars, rows, sheets))
}

fn Plan.returned(self) -> List<Text> {
  @conflicts.filter_map(each => {
    conflict = try each
    now = text_of(@made.chars[conflict.excerpt.start..conflict.excerpt.end])
    "{conflict.reason}: {now} > {text_of(conflict.offered)}"
  })
}

test "conflicts come back in the new text, with the accepted edits showing" {
  plan = planned("a b|b c d", [(0, 1, "aaa bb"), (0, 2, "a bb x"), (2, 3, "y d")])
  expect plan.made.source == "aaa b|b c d"
  expect plan.returned() == ["contested: aaa bb c > aaa bb x", "contested: c d > y d"]
}

test "an excerpt grows when its first word is joined to the one before" {
  plan = planned("a b c", [(0, 1, "ab"), (1, 2, "b x"), (2, 2, "y")])
  expect plan.returned() == ["contested: ab c > ab x", "contested: c > y"]
}

test "a row that types a marker comes back alone" {
  plan = planned("a b c", [(0, 0, "a|"), (2, 2, "C")])
  expect plan.made.source == "a b C"
  expect plan.returned() == ["makes_marker: a > a|"]
}

test "rows that make a marker between them both come back" {
  plan = planned("a b c", [(0, 0, "[a"), (2, 2, "c]")], :markers(["[*]"]))
  expect plan.made.source == "a b c"
  expect plan.returned() == ["makes_marker: a > [a", "makes_marker: c > c]"]
}

test "any one row that comes back is accepted when it's tried alone" (
  text: Phrase,
  rephrasings: List<Rephrasing>,
) {
  plan = planned(text.text(), rephrasings.map(each => each.row(text)))
  for returned in plan.conflicts {
    conflict = returned else continue
    alone = Proposal { excerpt: conflict.excerpt, wanted: conflict.offered }
    again = settle(plan.made, [alone])
    expect again.returned() == []
    expect text_of(again.made.chars).contains(text_of(conflict.offered))
  }
}

// Returns the root's new contents, and the rows that come back.
fn planned_tei(contents: Str, rows: [Row]) -> (Text, List<Text>) {
  plan = planned("<p>{contents}</p>", rows, :tei)
  (copy plan.made.source.trim_prefix("<p>").trim_suffix("</p>"), plan.returned())
}

test "a row that adds what XML or a sheet can't have comes back alone" {
  typed = each("b<", "<lb/>b", "b¦x", "b␁", "b\u{ffff}")
  expect planned_tei("a b c", [(1, 1, typed), (2, 2, "C")]) == ("a b C", ["forbidden: b > {typed}"])
}

test "a row may keep or delete those that the text has" {
  expect planned_tei("a &lt; b¦c␁d", [(0, 3, "A < B¦C␁D")]) == ("A &lt; B¦C␁D", [])
  expect planned_tei("a &lt; b¦c␁d", [(0, 3, "a b c d")]) == ("a b c d", [])
}

test "a row that wouldn't read as it was typed comes back alone, wherever it is" {
  (before, after) = (each("", "x <w>"), each("", " y"))
  first = before.count("x")
  text = "{before}a{if first > 0 { "</w>" } else { "" }}<lb/>b c-\n<lb break='no'/>d e"
  rows: List<Row> = [
    (first, first + 1, "ab"),
    (first + 2, first + 2, "c d"),
    (first + 3, first + 3, "E"),
  ]

  expect planned_tei(text + after, rows)
    == (text.replace(" e", " E") + after, ["misread: a¦b > ab", "misread: cd > c d"])
}

test "a divided word can't be split there, and can only be deleted if that joins no others" {
  text = "a b{each("", "-", "<pc>-</pc>")}\n<lb break='no'/>c d"
  typed = each("b c", "b,↵c")
  expect planned_tei(text, [(1, 1, typed)]) == (text, ["misread: bc > {typed}"])
  expect planned_tei(text, [(0, 2, "a d")])
    == if text.has('-') {
      (text.replace("a b", "a ").replace("c d", "d"), [])
    } else {
      (text, ["misread: a bc d > a d"])
    }
}

test "a row comes back alone if it would leave the file ill-formed" {
  expect planned_tei("a b> c", [(1, 1, "b]]"), (2, 2, "C")]) == ("a b> C", ["ill_formed: b > b]]"])

  // A row that has come back may show what's beyond the root.
  source = Reading("<p>a b</p>\n", :tei)
  outside = Proposal { excerpt: Span { start: 2, end: 4 }, wanted: "b↵c".char_list() }
  plan = settle(source, [outside, Proposal { excerpt: Span { start: 0, end: 1 }, wanted: ['A'] }])
  expect plan.made.source == "<p>A b</p>\n" and plan.conflicts[0]?.reason == :ill_formed
}

test "if edits only fail together, all of the text's rows come back" {
  text = "a b]c> d e"
  rows: List<Row> = [(1, 1, "b]"), (2, 2, ""), (3, 3, "D"), (4, 4, "<")]
  expect planned_tei(text, rows)
    == (text, ["clash: b > b]", "clash: c > ", "clash: d > D", "forbidden: e > <"])
}

test "a divider beside a row lapses with the word that it followed or led to" {
  text = "<w>a</w><w>b</w><w>c</w>"
  expect planned_tei(text, [(1, 1, "")]) == ("<w>a</w><w></w><w>c</w>", [])
  expect planned_tei(text, [(1, 1, "(b)")]) == ("<w>a</w><w>(b)</w><w>c</w>", [])
  expect planned_tei(text, [(0, 0, ""), (1, 1, ""), (2, 2, "C")]) == ("<w></w><w></w><w>C</w>", [])
  expect planned_tei(text, [(0, 0, "a,"), (1, 1, "(b")]) == ("<w>a,</w><w>(b</w><w>c</w>", [])
  expect planned_tei(text, [(0, 0, ""), (2, 2, "x"), (2, 2, "y")])
    == ("<w></w><w>b</w><w>c</w>", ["contested: c > x", "contested: c > y"])
}

test "a divider that a row shows has to read as it was typed" {
  typed = each("a,¦b", "a¦ b", "a¦")
  expect planned_tei("a<lb/>b c", [(0, 1, typed), (2, 2, "C")])
    == ("a<lb/>b C", ["misread: a¦b > {typed}"])
}

test "a row isn't made if it would join a word to one that it doesn't show" {
  text = "a<lb/>b<lb break='no'/>c"
  expect planned_tei(text, [(1, 1, "c")]) == (text, ["misread: bc > c"])
}

test "a sheet whose edits fail together doesn't hold back another" {
  marking: List<Row> = [(0, 0, "[a"), (2, 2, "c]"), (1, 1, "B")]
  marked = planned("a b c", marking, :markers(["[*]"]), sheets: [0, 0, 1])
  expect marked.made.source == "a B c"
  expect marked.returned() == ["makes_marker: a > [a", "makes_marker: c > c]"]

  breaking: List<Row> = [(4, 4, "E"), (1, 1, "b]"), (2, 2, "")]
  broken = planned("<p>a b]c> d e</p>", breaking, :tei, sheets: [0, 1, 1])
  expect broken.made.source == "<p>a b]c> d E</p>"
  expect broken.returned() == ["clash: b > b]", "clash: c > "]
}

test "sheets whose edits only fail together all come back" {
  rows: List<Row> = [(0, 0, "[a"), (2, 2, "c]"), (3, 3, "[d"), (4, 4, "e]")]
  sheets: List<Size> = [0, 1, 2, 2]
  count = each(2, 4)
  plan = planned("a b c d e", rows[..count], :markers(["[*]"]), sheets[..count])
  expect plan.made.source == "a b c d e"
  expect plan.conflicts.all(conflict => conflict?.reason == :makes_marker)
}
