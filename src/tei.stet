// Finds the markup in a TEI transcription.
import ./span { Span, are_separate }
import ./xml { Attribute }

// What a piece of markup does to the letters on either side. `plain_form` is other markup that does
// the same wherever it's put. It's none for a character that's only hidden because of a break.
pub table Effect | plain_form: Text? {
  nothing        | "<hi/>"
  ends_word      | "<lb/>"
  joins          | "<lb break='no'/>"
  is_absorbed    | none
}

pub data Markup { span: Span, effect: Effect }

fn is_hidden_whole(name: Str, is_in_choice: Bool) -> Bool {
  name is "teiHeader" | "note" | "del" | "am" or (name is "abbr" | "sic" | "orig" and is_in_choice)
}

fn effect_of_tag(name: Str, attributes: [Attribute]) -> Effect {
  match name {
    "ex" | "hi" | "c" | "g" | "add" | "supplied" | "unclear" | "subst" => :nothing
    "choice" | "expan" | "corr" | "reg" => :nothing
    "lb" | "cb" | "pb" if attributes.any(each => each.name == "break" and each.has_value("no")) => {
      :joins
    }
    else => :ends_word
  }
}

fn without_prefix(name: Str) -> Str { name.cut_last(':').1 else name }

// Whether an unbroken stretch of markup ends a word.
pub fn ends_word(stretch: [Markup]) -> Bool {
  stretch.any(each => each.effect is :ends_word) and not stretch.any(each => each.effect is :joins)
}

pub data Transcription {
  markup: List<Markup> = [],  // in order
  is_utf8: Bool = true,       // false if it declares another encoding
}

fn Transcription.add(edit self, span: Span, effect: Effect) {
  @markup.push(Markup { span, effect })
}

// Returns the bytes that each piece of markup takes up, in a source of this size.
pub fn Transcription.spans(self, size: Size) -> List<Span> {
  claim are_separate(result, size)

  var found = List<Span>(), at = 0
  for each in @markup {
    if not (at <= each.span.start < each.span.end <= size) { panic("markup never overlaps") }
    found.push(each.span)
    at = each.span.end
  }

  found
}

// Fails if the source isn't well-formed, or would show an entity whose text isn't known.
pub fn read(source: Str) -> Transcription {
  var found = Transcription {}
  var is_choice = List<Bool>()  // for each open element that isn't hidden whole
  var hidden_depth = 0, hidden_start = 0

  // `loose` has what a break would hide if it came now: a hyphen, and white space after that.
  var loose = List<Span>(), is_joining = false
  xml.parse(source, (piece, span) => {
    if hidden_depth > 0 {
      if piece is :start(_, _) { hidden_depth += 1 }
      if piece is :end(_) { hidden_depth -= 1 }
      if hidden_depth == 0 {
        found.add(Span { start: hidden_start, end: span.end }, :nothing)
      }

      return
    }

    match piece {
      :char(shown) if xml.is_space(shown) => {
        if is_joining { found.add(span, :is_absorbed) } else { loose.push(span) }
      }
      :char(shown) => {
        is_joining = false
        loose.clear()
        if shown == '-' { loose.push(span) }
      }
      :entity(name) => fail xml.flaw_at(source, span.start, "&{name}; can't be shown")
      :start(full_name, attributes) => {
        name = without_prefix(full_name)
        if is_hidden_whole(name, is_choice.last() == true) {
          (hidden_depth, hidden_start) = (1, span.start)
          return
        }

        is_choice.push(name == "choice")
        effect = effect_of_tag(name, attributes)
        found.add(span, effect)
        if effect is :joins {
          for each in loose { found.add(each, :is_absorbed) }
          loose.clear()
          is_joining = true
        }
      }
      :end(name) => {
        _ = is_choice.pop()
        if span.size() > 0 { found.add(span, effect_of_tag(without_prefix(name), [])) }
      }
      :encoding(name) => {
        found.is_utf8 = name.equals_no_case_ascii("UTF-8")
        found.add(span, :nothing)
      }
      :other => found.add(span, :nothing)
    }
  })

  // What a break absorbs may lie before tags that were added earlier.
  found.markup.sort_by(each => each.span.start)
  found
}
