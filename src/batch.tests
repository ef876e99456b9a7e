import ./markers
import ./span { Span }

const default_markers = Notation.markers(markers.default_forms)

// A sheet with one row for each text, which is given by its name and contents.
fn sheet_of(
  name: Str,
  texts: [(Text, Text)],
  notation: Notation = default_markers,
  typed: Str = "og",
) -> Sheet {
  sources = texts.map(((text_name, text)) => Source {
    name: text_name,
    text,
    excerpts: [Span { start: 0, end: 2 }],
  })

  made_from = Origin { notation, sources }
  rows = List.filled_by(texts.size, at => EditedRow { number: at + 1, excerpt: typed.char_list() })
  Sheet(name, Edited { id: made_from.encode().1, rows }, made_from)
}

// Lists each text, with the sheet and the number of each of its rows.
fn listing(sheets: [Sheet]) -> List<Text> {
  Batch(sheets).texts.map(parts => {
    rows = parts.flat_map(part => {
      part.rows.map(row => "{sheets[part.sheet_index].name}{row.number}")
    })

    "{parts[0].source.name}: {rows.join(" ")}"
  })
}

test "a row that the sheet was made without is refused" {
  made = sheet_of("s", [("a", "ok")])
  rows: List<EditedRow> = [EditedRow { number: each(0, 2), excerpt: "og".char_list() }]
  expect Sheet("s", Edited { ..made.edited, rows }, made.made_from) fails UnknownRow { .. }
}

test "rows are sorted out by text, in one order however the sheets are given" {
  texts: List<(Text, Text)> = [("a.txt", "ok"), ("b", "ok")]
  all: List<Sheet> = [
    sheet_of("s", texts),
    sheet_of("t", texts, typed: "en"),
    sheet_of("u", [("a/x", "ok"), ("c", "ok")]),
  ]

  var sheets = copy all
  sheets.swap(0, each(0..3))
  sheets.swap(1, each(1..3))
  expect listing(sheets) == ["a.txt: t1 s1", "a/x: u1", "b: t2 s2", "c: u2"]
}

test "a sheet that's given twice counts once" {
  texts: List<(Text, Text)> = [("a", "ok")]
  expect listing([sheet_of("s", texts), sheet_of("t", texts, typed: "en"), sheet_of("s", texts)])
    == ["a: t1 s1"]
}

test "sheets have to hide the same things, even if they share no text" {
  (notation, difference) = each(
    (Notation.tei, Difference.tei),
    (Notation.markers(["<lb*/>"]), Difference.markers),
    (Notation.markers(markers.default_forms + ["|"]), Difference.markers),
  )

  sheets: List<Sheet> = [sheet_of("s", [("a", "ok")]), sheet_of("t", [("b", "ok")], notation)]
  _ = listing(sheets) catch e {
    expect e.difference == difference and [e.one, e.other].sorted() == ["s", "t"]
    return
  }

  expect false
}

test "markers may be given in any order, or twice" {
  notation = Notation.markers(["<pb*/>", "<lb*/>", "<cb*/>", "<pb*/>"])
  expect listing([sheet_of("s", [("a", "ok")]), sheet_of("t", [("b", "ok")], notation)])
    == ["a: s1", "b: t1"]
}

test "sheets have to be made from one version of a text that they share" {
  sheets: List<Sheet> = [
    sheet_of("s", [("a", "ok")]),
    sheet_of("t", [("a", "ok"), ("b", "ok\n")]),
    sheet_of("u", [("b", each("og\n", "ok\r\n", "ok<lb/>\n"))]),
  ]

  _ = listing(sheets) catch e {
    expect e.difference == :version("b") and [e.one, e.other].sorted() == ["t", "u"]
    return
  }

  expect false
}
