// Makes edits in a source, around its hidden markers.
import ./align
import ./dividers { with_lapses }
import ./edits { Edit, edited }
import ./reading { Reading, divider, line_break }
import ./span { Span }
import ./splice { Splice, is_spliced }
import ./words

// Whether these bytes lie between the characters on either side of `span`, and off every marker.
spec fn stays_inside(source: Reading, bytes: Span, span: Span) -> Bool {
  (every at, place in source.places {
    (at >= span.start or place.end <= bytes.start) and (at < span.end or bytes.end <= place.start)
  }) and every marker in source.markers { bytes.avoids(marker) }
}

// Whether `made` has all of the source's bytes, in order, but those of the edited characters, and
// has new bytes only in their places. So each marker is whole, and between the same unedited bytes.
pub spec fn keeps_the_rest(source: Reading, changes: [Edit], made: [u8]) -> Bool {
  any splices: List<Splice> {
    is_spliced(made, source.source, splices) and every each in splices {
      any change in changes { stays_inside(source, each.span, change.span) }
    }
  }
}

// Whether the new text, when it's read afresh, has no new flaw, has the same markers, and reads as
// the edits say.
pub spec fn reads_back(source: Reading, changes: [Edit], made: Text) -> Bool {
  afresh = Reading(made, source.notation)
  afresh.flaw == source.flaw
    and afresh.marker_texts() == source.marker_texts()
    and afresh.chars == edited(source.chars, 0, source.chars.size, with_lapses(source, changes))
}

// Returns the byte where text goes that's added before the character at `position`. If there's a
// marker there, the text goes with the word or the line that it ends, and otherwise after it.
fn insertion_point(source: Reading, position: Size) -> Size {
  claim stays_inside(
    source,
    Span { start: result, end: result },
    Span { start: position, end: position },
  )

  next = source.places.get(position)
  if position == 0 { return next?.start else source.source.size }
  previous = source.places[position - 1]
  ends_something =
    words.is_word_char(source.chars[position - 1]) or source.chars.get(position) == line_break
  if ends_something { previous.end } else { next?.start else previous.end }
}

// Lines up an edit's old characters with its new ones. A divider pairs with a space.
fn line_up(source: Reading, change: Edit) -> List<align.Step> {
  before = spaced(source, source.chars[change.span.start..change.span.end])
  after = spaced(source, change.text)
  align.steps(before.chunks(1).list(), after.chunks(1).list())
}

fn spaced(source: Reading, text: [Char]) -> List<Char> {
  text.map(each => if each == divider and source.notation is :tei { ' ' } else { each })
}

// For each of the old characters, returns how many of the new ones belong with it or before it.
fn new_ends(source: Reading, change: Edit, steps: [align.Step]) -> List<Size> {
  after = change.text
  var ends = List<Size>(), passed = 0
  for step in steps {
    passed += step.new_tokens
    if step is not :added {
      ends.push(passed)
    } else if edit ends.last() is some(end) {
      end = passed
    }
  }

  // A marker mustn't come between a letter and its accent.
  for edit end in ends {
    while end < after.size and words.is_mark(after[end]) { end += 1 }
  }

  // Letters that are added at the start of a word go with it, and not with a divider before it.
  for at in 0..ends.size {
    if not source.has_divider(change.span.start + at) { continue }
    least = if at == 0 { 0 } else { ends[at - 1] }
    while ends[at] > least and words.is_inside_word(after, ends[at]) { ends[at] -= 1 }
  }

  ends
}

// Returns what to write for each of the new characters. With TEI, one that's kept stays as it was
// written, since that may be as a reference.
fn spellings(source: Reading, change: Edit, steps: [align.Step]) -> List<Text> {
  var found = List<Text>(), position = change.span.start
  for step in steps {
    if step is not :removed {
      typed = change.text[found.size]
      if source.notation is :tei and step is :kept and source.chars[position] == typed {
        place = source.places[position]
        found.push(copy source.source[place.start..place.end])
      } else {
        found.push(source.encode([typed]))
      }
    }

    position += step.old_tokens
  }

  found
}

// Returns a splice for each part of the edit that has no marker in it.
pub fn splices_for(source: Reading, change: Edit) -> List<Splice> {
  claim every each in result { stays_inside(source, each.span, change.span) }

  places = source.places[change.span.start..change.span.end]
  if places.is_empty() {
    at = insertion_point(source, change.span.start)
    bytes = source.encode(change.text).into_bytes()
    return [Splice { span: Span { start: at, end: at }, bytes }]
  }

  steps = line_up(source, change)
  ends = new_ends(source, change, steps)
  spelled = spellings(source, change, steps)
  var found = List<Splice>(), start = places[0].start, written = 0
  for at, place in places {
    invariant at == places.size
      or (start <= places[at].start
        and stays_inside(source, Span { start, end: places[at].start }, change.span))

    next = places.get(at + 1)
    if next?.start == place.end { continue }
    bytes = spelled[written..ends[at]].join("").into_bytes()
    found.push(Splice { span: Span { start, end: place.end }, bytes })
    written = ends[at]
    if next is some(following) { start = following.start }
  }

  found
}

pub fn spliced(text: Str, splices: [Splice]) -> Text {
  splice.apply(text, splices).into_text() else panic("splices are whole characters")
}

// Returns the source with these edits, which are in order. Returns none if that wouldn't read as
// the edits say, or have the same markers, or if it would have a flaw.
pub fn rewrite(source: Reading, changes: [Edit]) -> Reading? {
  // Every byte outside the edits stays as it was, and so does every marker.
  claim if result is some(made) { keeps_the_rest(source, changes, made.source) }
  claim if result is some(made) and changes.is_empty() { made.source == source.source }

  // These are checked on every call, by reading the new text afresh.
  claim if result is some(made) { reads_back(source, changes, made.source) }
  claim if result is some(made) { made.marker_texts() == source.marker_texts() }
  claim if result is some(made) {
    made.chars == edited(source.chars, 0, source.chars.size, with_lapses(source, changes))
  }

  splices = changes.flat_map(change => splices_for(source, change))
  made = Reading(spliced(source.source, splices), source.notation)
  wanted = edits.applied(source.chars, edits.all_of(source.chars), with_lapses(source, changes))
  if made.flaw != source.flaw or made.chars != wanted { return none }
  if made.marker_texts() != source.marker_texts() { return none }
  made
}
