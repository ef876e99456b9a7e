// Finds the manuscript line markers in a source.
import ./span { Span, are_separate }

// How a marker is written: either exactly, as in `|`, or with a `*` for the part that varies, as in
// `<lb*/>`.
pub type Form = Text where is_form(it), "has to be text with at most one *, which isn't at an end"

fn is_form(text: Str) -> Bool {
  (opening, rest) = text.cut('*')
  closing = rest else return not opening.is_empty()
  not opening.is_empty() and not closing.is_empty() and not closing.has('*')
}

// What's hidden if gather is given neither --marker nor --tei: line, column and page beginnings.
pub const default_forms: List<Form> = ["<lb*/>", "<cb*/>", "<pb*/>"]

// Returns the size of the marker that `rest` begins with, if it begins with one.
fn size_at_start(rest: [u8], form: Form) -> Size? {
  claim if result is some(size) { 0 < size <= rest.size and not is_continuation_byte(rest, 0) }

  (opening, closing) = form.cut('*')
  if not rest.starts_with(opening) { return none }
  ending = closing else return opening.size
  first = opening.char_list()[0]
  for at in opening.size..rest.size {
    if rest[at..].starts_with(ending) { return at + ending.size }

    // Without this, an opening that's never closed would hide the text up to the next marker's end.
    if rest.decode_char(at) is some((found, _)) and found == first { return none }
  }

  none
}

// Returns the bytes that each marker takes up, in order. Where two forms fit, the longer wins.
pub fn find(source: Str, forms: [Form]) -> List<Span> {
  claim are_separate(result, source.size)
  claim every marker in result { not is_continuation_byte(source, marker.start) }

  var can_open = [false; 256]
  for form in forms { can_open[form[0]] = true }

  var found = List<Span>(), at = 0
  while at < source.size {
    invariant at <= source.size and are_separate(found, at)

    if can_open[source[at]]
        and forms.filter_map(form => size_at_start(source.bytes[at..], form)).max() is some(size) {
      found.push(Span { start: at, end: at + size })
      at += size
    } else {
      at += 1
    }
  }

  found
}
