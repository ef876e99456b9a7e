import ./samples { Retyping, Scrap, transcription }

test "a row fares in a part of its text as it does in the whole" (
  scraps: List<Scrap>,
  retypings: List<Retyping>,
) {
  source = Reading(transcription(scraps), :tei)
  for retyping in retypings {
    (excerpt, wanted) = retyping.row(source.chars, words.find(source.chars))
    changes = edits.between(source.chars, excerpt, wanted)
    if changes.is_empty() { continue }
    splices = changes.flat_map(change => rewrite.splices_for(source, change))
    (part, tried) = try_out(source, changes, splices)
    whole = Reading(rewrite.spliced(source.source, splices), :tei)
    expect (tried.flaw is none) == (whole.flaw is none)
    if whole.flaw is none {
      expect whole.chars == source.chars[..part.start] + tried.chars + source.chars[part.end..]
    }

    if objection(source, excerpt, wanted) is none {
      made = rewrite.rewrite(source, changes) else panic("the row was refused after all")
      expect reading.text_of(made.chars).contains(reading.text_of(wanted))
    }
  }
}
