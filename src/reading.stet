// A source as the sheet shows it: without its markers, and with nothing that would break a row.
import scan
import ./markers
import ./span { Span, are_in_order, are_separate }
import ./tei { Markup, Transcription }
import ./words
import ./xml

// What's hidden in a source: line markers of these forms, or all of TEI's markup. Here and in the
// modules that edit a source, each piece of markup counts as a marker.
pub type Notation = markers(List<markers.Form>) | tei

pub const line_break: Char = '↵'

// With TEI, this is shown where only markup separates two words. It stands for no bytes.
pub const divider: Char = '¦'

// The characters that lay out a row.
pub const column_rule: Char = '│'
pub const word_start: Char = '▸'
pub const word_end: Char = '◂'

// Characters that can't appear in an excerpt, each with the one that's shown in its place.
const stand_ins: List<(Char, Char)> = [
  ('\n', line_break),
  (column_rule, '┆'),
  (word_start, '▹'),
  (word_end, '◃'),
]

// Unicode has a picture of each ASCII control character, such as ␉ for a tab, starting here.
const first_control_picture = 0x2400

// Returns the character that a sheet shows for one in a source.
pub fn shown(stored: Char) -> Char {
  if stand_ins.first_where(pair => pair.0 == stored) is some(pair) { return pair.1 }
  if stored >= ' ' { return stored }
  Char.of(u32(first_control_picture + Int(stored))) else panic("control pictures are characters")
}

// The reverse of `shown`.
pub fn stored(typed: Char) -> Char {
  if stand_ins.first_where(pair => pair.1 == typed) is some(pair) { return pair.0 }
  control = Int(typed) - first_control_picture
  if 0 <= control < 32 { Char(u8(control)) } else { typed }
}

pub type Reading {
  pub readonly source: Text,
  pub readonly notation: Notation,
  pub readonly chars: List<Char>,
  pub readonly places: List<Span>,  // the bytes of the source that each of `chars` stands for
  pub readonly markers: List<Span>,
  // why it can't be read as TEI, in which case it's all hidden
  pub readonly flaw: scan.ParseError?,
  transcription: Transcription,  // It's empty without TEI.
  line_starts: List<Size>,       // the position in `chars` of each line but the first
  has_crlf: Bool,
}
  // Each byte belongs to exactly one character or one marker.
  claim @places.size == @chars.size
  claim are_in_order(@places, @source.size) and are_separate(@markers, @source.size)
  claim every at, place in @places {
    place.start < place.end or (@notation is :tei and @chars[at] == divider)
  }

  claim every place in @places {
    every marker in @markers { place.avoids(marker) }
  }
  claim every at in 0..@source.size { has_byte(@places, at) or has_byte(@markers, at) }

spec fn has_byte(spans: [Span], at: Int) -> Bool {
  any each in spans { each.start <= at < each.end }
}

fn transcribe(source: Str) -> (Transcription, scan.ParseError?) {
  found = tei.read(source) catch flaw {
    all = Markup { span: Span { start: 0, end: source.size }, effect: :nothing }
    return (Transcription { markup: if source.is_empty() { [] } else { [all] } }, flaw)
  }

  (found, none)
}

pub fn Reading.new(take source: Text, notation: Notation) -> Reading {
  claim result.source == old source and result.notation == notation
  claim if notation is :markers(forms) { result.markers == markers.find(old source, forms) }

  is_tei = notation is :tei
  (transcription, flaw) = if is_tei { transcribe(source) } else { (Transcription {}, none) }
  hidden = match notation {
    :markers(forms) => markers.find(source, forms)
    :tei => transcription.spans(source.size)
  }

  var chars = List<Char>(), places = List<Span>(), line_starts = List<Size>()
  var at = 0, passed = 0, stretch_start = 0
  var has_crlf = is_tei and source.contains("\r\n")
  while at < source.size {
    invariant are_in_order(places, at)
    invariant every index, marker in hidden {
      if index < passed { marker.end <= at } else { at <= marker.start }
    }

    next_marker = hidden.get(passed)?.start else source.size
    if at == next_marker {
      line_starts.grow_by(source[at..hidden[passed].end].count("\n"), chars.size)
      at = hidden[passed].end
      passed += 1
      continue
    }

    is_crlf = source[at] == '\r' and at + 1 < next_marker and source[at + 1] == '\n'
    rest = source.bytes[at..next_marker]
    (found, size) = (if is_tei { xml.first_char(rest) } else { rest.decode_char(0) })
      else panic("a marker is whole characters, and TEI's references have been checked")

    if is_tei
        and tei.ends_word(transcription.markup[stretch_start..passed])
        and words.is_word_at(chars, chars.size - 1)
        and words.is_word_char(found) {
      gap = places[places.size - 1].end
      chars.push(divider)
      places.push(Span { start: gap, end: gap })
    }

    stretch_start = passed
    end = if is_crlf { at + 2 } else { at + size }
    chars.push(if is_crlf { line_break } else { shown(found) })
    places.push(Span { start: at, end })
    if is_crlf or source[at] == '\n' { line_starts.push(chars.size) }
    if is_crlf { has_crlf = true }
    at = end
  }

  Reading {
    source,
    notation,
    chars,
    places,
    markers: hidden,
    flaw,
    transcription,
    line_starts,
    has_crlf,
  }
}

// Returns the line, counted from 1, of the character at this position.
pub fn Reading.line_at(self, position: Size) -> Int {
  @line_starts.partition_point(start => start <= position) + 1
}

// Whether there's a divider at this position, and not just a character that looks like one.
pub fn Reading.has_divider(self, position: Int) -> Bool {
  @places.get(position) is some(place) and place.start == place.end
}

// Returns the TEI markup that begins among these bytes.
pub fn Reading.markup_in(self, bytes: Span) -> [Markup] {
  first = @transcription.markup.partition_point(each => each.span.start < bytes.start)
  end = @transcription.markup.partition_point(each => each.span.start < bytes.end)
  @transcription.markup[first..end]
}

pub fn Reading.marker_texts(self) -> List<Text> {
  @markers.map(marker => copy @source[marker.start..marker.end])
}

// Returns what to write in this source for characters that were typed in a sheet.
pub fn Reading.encode(self, typed: [Char]) -> Text {
  var text = ""
  for each in typed {
    if each == line_break and @has_crlf { text.push('\r') }
    if @notation is not :tei {
      text.push_char(stored(each))
    } else if each != divider {  // Only markup can make one of those.
      text.add(xml.escape(stored(each), @transcription.is_utf8))
    }
  }

  text
}

pub fn text_of(chars: [Char]) -> Text {
  var text = ""
  for each in chars { text.push_char(each) }
  text
}
