import ./markers

test "a row that the sheet was made without is refused" {
  source = Source { name: "a", text: "ok", excerpts: [Span { start: 0, end: 2 }] }
  number = each(0, 2)
  rows: List<EditedRow> = [EditedRow { number, excerpt: "og".char_list() }]
  expect Review(
    Origin { notation: :markers(markers.tei), sources: [source] },
    rows,
    _ => :text("ok"),
  ) fails UnknownRow { .. }
}
