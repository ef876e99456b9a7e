fn visible(source: Str) -> Text { text_of(Reading(source, markers.tei).chars) }

test "markers are hidden, even inside a word" {
  expect visible("<lb/>Þá kon<lb n='2'/><pb/>ungr<lb/>") == "Þá konungr"
}

test "nothing that's shown can break a row" {
  expect visible("a\nb\r\nc\td\re│▸◂") == "a↵b↵c␉d␍e┆▹◃"
}

test "a typed line break is written as the source writes its own" {
  expect Reading("a\n", markers.tei).encode("x↵␉┆".char_list()) == "x\n\t│"
  expect Reading("a\r\n", markers.tei).encode("x↵".char_list()) == "x\r\n"
}

test "lines are counted from 1" {
  reading = Reading("a\n<lb/>b\r\nc", markers.tei)
  expect [0, 1, 2, 4].map(at => reading.line_at(at)) == [1, 1, 2, 3]
  expect Reading("a<lb\n/>b", markers.tei).line_at(1) == 2
}

test "each byte belongs to one character or one marker" (pieces: List<Text>) {
  reading = Reading(pieces.join("|\r"), ["|"])
  var at = 0
  for span in (reading.places + reading.markers).sorted_by(span => span.start) {
    expect span.start == at
    at = span.end
  }

  expect at == reading.source.size
}
