const id: Id = "000000000007"

fn sample() -> Text {
  render(
    id,
    ["Notes"],
    [
      Row { label: "a:1", lead: "Þá ", rest: "▸kom◂ hann" },
      Row { label: "b│\n:10", lead: "", rest: "▸kom◂", comments: ["Look"] },
    ],
  )
}

fn excerpts(text: Str) -> Text { parse(text).rows.map(row => text_of(row.excerpt)).join("/") }

test "rows line up at their words" {
  expect sample() == """
    #: 000000000007
    # Notes
    {tag(id, 1)} │ a:1    │ Þá ▸kom◂ hann │ 1

    # Look
    {tag(id, 2)} │ b┆↵:10 │    ▸kom◂ │ 2

    """
}

test "what editors do to a file changes no excerpt" {
  expect excerpts(sample()) == "Þá kom hann/kom"
  expect excerpts("\u{feff}" + sample().replace("\n", " \r\n")) == "Þá kom hann/kom"
  expect excerpts(sample().lines().reversed().join("\n")) == "Þá kom hann/kom"
  expect excerpts(sample().replace("a", "á")) == "Þá kom hánn/kom"
}

test "blanking an excerpt drops its row, and deleting its word doesn't" {
  expect parse(sample().replace("Þá ▸kom◂ hann", "")).rows.map(row => row.number) == [2]
  expect excerpts(sample().replace("kom", "")) == "Þá  hann/"
}

test "spaces at an excerpt's ends are dropped, and a typed tab is read as a text's is" {
  expect excerpts(sample().replace("Þá ▸kom", "▸")) == "hann/kom"
  expect excerpts(sample().replace(" hann", "\thann")) == "Þá kom␉hann/kom"
}

test "rows that were cut, wrapped or run together are refused" {
  expect parse(sample().replace(" hann │ 1", "")) fails :not_a_row(3)
  expect parse(sample().replace(" hann", "\nhann")) fails :not_a_row(3)
  expect parse(sample().replace("\n\n# Look\n", " ")) fails :not_a_row(3)
  expect parse(sample().replace("hann │ 1", "hann │ 2")) fails :wrong_tag(3)
}

test "rows from another sheet are refused" {
  expect parse(sample().replace(id, "000000000008")) fails :wrong_tag(3)
  expect parse(sample() + "#: 000000000008") fails :two_headings
  expect parse(sample().replace("#:", "#")) fails :no_heading
}

test "a sheet that was cut short gives only whole rows" {
  text = sample().first_bytes(each(0..130))
  expect (excerpts(text) catch _ { "" }) is "" | "Þá kom hann" | "Þá kom hann/kom"
}

test "a damaged sheet is still a sheet, and a text that quotes one isn't" {
  expect is_sheet(sample() + "stray words")
  expect not is_sheet("It looks like this:\n" + sample())
}
