// A source as the sheet shows it: without its markers, and with nothing that would break a row.
import ./markers
import ./span { Span, are_separate }

pub const line_break: Char = '↵'

// The characters that lay out a row.
pub const column_rule: Char = '│'
pub const word_start: Char = '▸'
pub const word_end: Char = '◂'

// Characters that can't appear in an excerpt, each with the one that's shown in its place.
const stand_ins: List<(Char, Char)> = [
  ('\n', line_break),
  (column_rule, '┆'),
  (word_start, '▹'),
  (word_end, '◃'),
]

// Unicode has a picture of each ASCII control character, such as ␉ for a tab, starting here.
const first_control_picture = 0x2400

// Returns the character that a sheet shows for one in a source.
pub fn shown(stored: Char) -> Char {
  if stand_ins.first_where(pair => pair.0 == stored) is some(pair) { return pair.1 }
  if stored >= ' ' { return stored }
  Char.of(u32(first_control_picture + Int(stored))) else panic("control pictures are characters")
}

// The reverse of `shown`.
fn stored(typed: Char) -> Char {
  if stand_ins.first_where(pair => pair.1 == typed) is some(pair) { return pair.0 }
  control = Int(typed) - first_control_picture
  if 0 <= control < 32 { Char(u8(control)) } else { typed }
}

pub type Reading {
  pub readonly source: Text,
  pub readonly forms: List<markers.Form>,
  pub readonly chars: List<Char>,
  pub readonly places: List<Span>,  // the bytes of the source that each of `chars` stands for
  pub readonly markers: List<Span>,
  line_starts: List<Size>,  // the position in `chars` of each line but the first
  has_crlf: Bool,
}
  // Each byte belongs to exactly one character or one marker.
  claim @places.size == @chars.size
  claim are_separate(@places, @source.size) and are_separate(@markers, @source.size)
  claim every place in @places {
    every marker in @markers { place.avoids(marker) }
  }
  claim every at in 0..@source.size { has_byte(@places, at) or has_byte(@markers, at) }

spec fn has_byte(spans: [Span], at: Int) -> Bool {
  any each in spans { each.start <= at < each.end }
}

pub fn Reading.new(take source: Text, forms: [markers.Form]) -> Reading {
  claim result.source == old source and result.markers == markers.find(old source, forms)
  claim result.forms == forms

  hidden = markers.find(source, forms)
  var chars = List<Char>(), places = List<Span>(), line_starts = List<Size>()
  var at = 0, passed = 0, has_crlf = false
  while at < source.size {
    invariant are_separate(places, at)
    invariant every index, marker in hidden {
      if index < passed { marker.end <= at } else { at <= marker.start }
    }

    next_marker = hidden.get(passed)?.start else source.size
    if at == next_marker {
      line_starts.grow_by(source[at..hidden[passed].end].count("\n"), chars.size)
      at = hidden[passed].end
      passed += 1
      continue
    }

    is_crlf = source[at] == '\r' and at + 1 < next_marker and source[at + 1] == '\n'
    (found, size) = source.bytes.decode_char(at) else panic("a marker is whole characters")
    end = if is_crlf { at + 2 } else { at + size }
    chars.push(if is_crlf { line_break } else { shown(found) })
    places.push(Span { start: at, end })
    if is_crlf or found == '\n' { line_starts.push(chars.size) }
    if is_crlf { has_crlf = true }
    at = end
  }

  Reading { source, forms: copy forms, chars, places, markers: hidden, line_starts, has_crlf }
}

// Returns the line, counted from 1, of the character at this position.
pub fn Reading.line_at(self, position: Size) -> Int {
  @line_starts.partition_point(start => start <= position) + 1
}

pub fn Reading.marker_texts(self) -> List<Text> {
  @markers.map(marker => copy @source[marker.start..marker.end])
}

// Returns what to write in this source for characters that were typed in a sheet.
pub fn Reading.encode(self, typed: [Char]) -> Text {
  var text = ""
  for each in typed {
    if each == line_break and @has_crlf { text.push('\r') }
    text.push_char(stored(each))
  }

  text
}

pub fn text_of(chars: [Char]) -> Text {
  var text = ""
  for each in chars { text.push_char(each) }
  text
}
