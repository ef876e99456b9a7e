// Builds a concordance, one text at a time.
import ./origin { Origin, Source }
import ./reading { Notation, Reading, text_of, word_end, word_start }
import ./sheet
import ./words

pub type Concordance {
  pub readonly made_from: Origin,
  rows: List<sheet.Row> = [],
  query: words.Query,
  context: Size,
}

pub fn Concordance.new(take query: words.Query, context: Size, notation: Notation) -> Concordance {
  Concordance { made_from: Origin { notation, sources: [] }, query, context }
}

pub fn Concordance.add(edit self, name: Str, source: Reading) {
  found = @query.occurrences(source.chars, @context)
  if found.is_empty() { return }

  excerpts = found.map(each => each.excerpt)
  @made_from.sources.push(Source { name, text: source.source, excerpts })
  for each in found {
    word = text_of(source.chars[each.word.start..each.word.end])
    after = text_of(source.chars[each.word.end..each.excerpt.end])
    @rows.push(sheet.Row {
      label: "{name}:{source.line_at(each.word.start)}",
      lead: text_of(source.chars[each.excerpt.start..each.word.start]),
      rest: "{word_start}{word}{word_end}{after}",
    })
  }
}

const instructions: List<Text> = [
  "Edit any part of an excerpt, and then pass this sheet to `concord apply`.",
  "Deleting a row changes nothing. ↵ is a line break, and ▸ ◂ aren't part of the text.",
]

pub fn Concordance.render(self, id: sheet.Id) -> Text { sheet.render(id, instructions, @rows) }
