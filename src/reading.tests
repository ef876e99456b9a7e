const milestones = Notation.markers(markers.default_forms)

fn visible(source: Str) -> Text { text_of(Reading(source, milestones).chars) }

test "markers are hidden, even inside a word" {
  expect visible("<lb/>Þá kon<lb n='2'/><pb/>ungr<lb/>") == "Þá konungr"
}

test "nothing that's shown can break a row" {
  expect visible("a\nb\r\nc\td\re│▸◂") == "a↵b↵c␉d␍e┆▹◃"
}

test "a typed line break is written as the source writes its own" {
  expect Reading("a\n", milestones).encode("x↵␉┆".char_list()) == "x\n\t│"
  expect Reading("a\r\n", milestones).encode("x↵".char_list()) == "x\r\n"
}

test "lines are counted from 1" {
  reading = Reading("a\n<lb/>b\r\nc", milestones)
  expect [0, 1, 2, 4].map(at => reading.line_at(at)) == [1, 1, 2, 3]
  expect Reading("a<lb\n/>b", milestones).line_at(1) == 2
}

test "each byte belongs to one character or one marker" (pieces: List<Text>) {
  reading = Reading(pieces.join("|\r"), :markers(["|"]))
  var at = 0
  for span in (reading.places + reading.markers).sorted_by(span => span.start) {
    expect span.start == at
    at = span.end
  }

  expect at == reading.source.size
}

fn visible_tei(contents: Str) -> Text { text_of(Reading("<p>{contents}</p>", :tei).chars) }

test "one divider is shown where only markup separates two words" {
  expect visible_tei("Haraldr<lb/>konungr") == "Haraldr¦konungr"
  expect visible_tei("<w>a</w><note>n</note><w><hi>&#254;</hi>á</w>") == "a¦þá"
  expect visible_tei("<w>a</w> <w>b</w><pc>,</pc><w>c</w>¦<w>d</w>") == "a b,c¦d"
  expect visible_tei("k<ex>onung</ex>r <w>kon-</w>\n <lb break='no'/><w>ungr</w>")
    == "konungr konungr"
}

test "a reference is shown as its character" {
  expect visible_tei("&lt;&#xDE;&amp;amp;&#10;&#9;&#x2502;") == "<Þ&amp;↵␉┆"
  expect visible("&amp;") == "&amp;"
}

test "a transcription's lines are those of its file" {
  reading = Reading("<p>a&#10;b<lb\n/>c-\n<lb break='no'/>d<!--\n-->\r\ne</p>", :tei)
  expect "abcde".char_list().map(letter => reading.line_at(reading.chars.find(letter) else 0))
    == [1, 1, 2, 3, 5]
}

test "a transcription that has a flaw shows nothing" {
  reading = Reading(each("", "<p>a & b</p>", "<!DOCTYPE p><p>a&e;</p>"), :tei)
  expect reading.chars.is_empty() and reading.flaw?.line == 1
}
