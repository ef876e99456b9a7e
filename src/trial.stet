// Tries one row's edits to a TEI transcription by themselves, so that a row that can't be made
// doesn't hold back the others. `rewrite` still checks the whole of the new text.
import ./dividers
import ./edits { Edit }
import ./reading { Reading, divider }
import ./rewrite
import ./span { Span, joint }
import ./splice { Splice }
import ./words
import ./xml

pub type Objection = forbidden | ill_formed | misread

fn adds_forbidden(text: [Char], change: Edit) -> Bool {
  removed = text[change.span.start..change.span.end]
  change.text.any(typed => {
    (typed == '<' or typed == divider or not xml.is_allowed(reading.stored(typed)))
      and change.text.count(each => each == typed) > removed.count(each => each == typed)
  })
}

// Whether a space is put where a word is divided. A hyphen there would leave it showing, though the
// markup says that the word goes on.
fn splits_at_break(source: Reading, made: Splice) -> Bool {
  if made.bytes.last()?.is_space() != true { return false }
  next = source.places.get(source.places.partition_point(place => place.start < made.span.end))
  stretch = Span { start: made.span.end, end: next?.start else source.source.size }
  source.markup_in(stretch).any(each => each.effect is :joins)
}

// Returns a document that has just this part of the source, spliced, and with plain markup in place
// of tags that may have lost their partners.
fn as_document(source: Reading, part: Span, splices: [Splice]) -> Text {
  bytes = source.places[part.start].hull(source.places[part.end - 1])
  plain = source.markup_in(bytes).filter_map(each => Splice {
    span: each.span,
    bytes: (try each.effect.plain_form).into_bytes(),
  })

  all = (splices + plain)
    .sorted_by(each => (each.span.start, each.span.end))
    .map(each => Splice { span: each.span.shifted(-bytes.start), bytes: each.bytes })

  "<p>{rewrite.spliced(source.source[bytes.start..bytes.end], all)}</p>"
}

// Returns a part of the source that has the edits in it, and how that reads afresh once they're
// made. What markup does never reaches past an unedited word, so a word on each side is enough.
fn try_out(source: Reading, changes: [Edit], splices: [Splice]) -> (Span, Reading) {
  edited = joint(changes.map(change => change.span))
  sides = [source.chars[..edited.start], source.chars[edited.end..]]
  if sides.all(side => side.any(each => words.is_word_char(each))) {
    part = words.with_neighbors(source.chars, edited)
    (part, Reading(as_document(source, part, splices), :tei))
  } else {
    // An edit at either end might land outside the root.
    (edits.all_of(source.chars), Reading(rewrite.spliced(source.source, splices), :tei))
  }
}

// Returns why the excerpt can't be made to read as `wanted`, if it can't.
pub fn objection(source: Reading, excerpt: Span, wanted: [Char]) -> Objection? {
  changes = edits.between(source.chars, excerpt, wanted)
  if changes.is_empty() { return none }
  if changes.any(change => adds_forbidden(source.chars, change)) { return :forbidden }
  splices = changes.flat_map(change => rewrite.splices_for(source, change))
  if splices.any(each => splits_at_break(source, each)) { return :misread }
  (part, made) = try_out(source, changes, splices)
  if made.flaw is not none { return :ill_formed }

  // A divider that the row shows has to read as it was left, but one beside the row may lapse.
  effects = dividers.with_lapses(source, changes).filter(each => {
    changes.has(each) or each.span.end <= excerpt.start or excerpt.end <= each.span.start
  })

  if made.chars != edits.applied(source.chars, part, effects) { return :misread }
  none
}
