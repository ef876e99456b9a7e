// A divider is only shown between two words, so one lapses if an edit beside it takes a word away.
import ./edits { Edit }
import ./reading { Reading }
import ./span { Span }
import ./words { is_word_at, is_word_char }

// Whether a word ends at this position, once the edits that come before it are made.
fn word_ends_at(text: [Char], position: Size, earlier: [Edit]) -> Bool {
  var at = position
  for change in reverse earlier {
    if change.span.end < at { break }
    if change.text.last() is some(last) { return is_word_char(last) }
    at = change.span.start
  }

  is_word_at(text, at - 1)
}

// Whether a word starts at this position, once the edits that come after it are made.
fn word_starts_at(text: [Char], position: Size, later: [Edit]) -> Bool {
  var at = position
  for change in later {
    if change.span.start > at { break }
    if change.text.first() is some(first) { return is_word_char(first) }
    at = change.span.end
  }

  is_word_at(text, at)
}

// Deletes the divider at this position, unless it'll still be between two words.
fn lapse_at(source: Reading, position: Size, earlier: [Edit], later: [Edit]) -> Edit? {
  claim if result is some(lapse) { is_lapse(source, lapse) }

  if not source.has_divider(position) { return none }
  if word_ends_at(source.chars, position, earlier)
      and word_starts_at(source.chars, position + 1, later) {
    return none
  }

  span = Span { start: position, end: position + 1 }
  Edit { span, text: [], reach: span, words_gained: 0, is_respelling: false }
}

spec fn is_lapse(source: Reading, change: Edit) -> Bool {
  change.text.is_empty() and change.span.size() == 1 and source.has_divider(change.span.start)
}

// Returns all that changes in how the source reads, if these edits are made. They're in order.
pub fn with_lapses(source: Reading, changes: [Edit]) -> List<Edit> {
  // All that's added is the deletion of dividers, and only TEI has those.
  claim every change in changes { result.has(change) }
  claim every each in result { changes.has(each) or is_lapse(source, each) }
  claim if source.notation is not :tei or changes.is_empty() { result == changes }

  var all = List<Edit>()
  for at, change in changes {
    free_start = changes.get(at - 1)?.span.end else 0
    free_end = changes.get(at + 1)?.span.start else source.chars.size

    // A divider that's all that lies between two edits is left to the second.
    if change.span.start > free_start
        and lapse_at(source, change.span.start - 1, all, changes[at..]) is some(lapse) {
      all.push(lapse)
    }

    all.push(change)
    if change.span.end + 1 < free_end
        and lapse_at(source, change.span.end, all, changes[at + 1..]) is some(lapse) {
      all.push(lapse)
    }
  }

  all
}
