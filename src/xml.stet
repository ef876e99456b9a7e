// Cuts an XML 1.0 document into pieces, and checks that it's well-formed.
import scan { Scanner }
import ./span { Span }

pub data Attribute { name: Str, written: Str }

pub type Piece =
  | char(Char)         // text, which may be written as a reference
  | entity(name: Str)  // a named entity other than XML's five
  | start(name: Str, attributes: [Attribute])
  | end(name: Str)       // For an empty-element tag, this has no bytes.
  | encoding(name: Str)  // an XML declaration, with what it names
  | other                // a comment, an instruction, a CDATA or a DOCTYPE

const spaces = ascii_set(" \t\r\n")

pub fn is_space(found: Char) -> Bool { found is ' ' | '\t' | '\r' | '\n' }

pub fn is_allowed(found: Char) -> Bool {
  is_space(found) or (found >= ' ' and found is not '\u{fffe}' | '\u{ffff}')
}

fn can_begin_name(found: Char) -> Bool {
  if Int(found) < 128 { return found is 'a'..='z' | 'A'..='Z' | '_' | ':' }
  Int(found) is 0xc0..=0xd6 | 0xd8..=0xf6 | 0xf8..=0x2ff | 0x370..=0x37d | 0x37f..=0x1fff
    or Int(found) is 0x200c..=0x200d | 0x2070..=0x218f | 0x2c00..=0x2fef | 0x3001..=0xd7ff
    or Int(found) is 0xf900..=0xfdcf | 0xfdf0..=0xfffd | 0x10000..=0xeffff
}

fn can_be_in_name(found: Char) -> Bool {
  can_begin_name(found)
    or found is '0'..='9' | '-' | '.'
    or Int(found) is 0xb7 | 0x300..=0x36f | 0x203f..=0x2040
}

const entities: List<(Text, Char)> = [
  ("amp", '&'),
  ("lt", '<'),
  ("gt", '>'),
  ("apos", '\''),
  ("quot", '"'),
]

// Returns the character that's meant by what stands between a reference's & and its semicolon.
fn referent(name: Str) -> Char? {
  digits = name.strip_prefix("#") else return entities.first_where(pair => pair.0 == name)?.1
  number = if digits.strip_prefix("x") is some(hex) {
    hex.parse_digits(16)
  } else {
    digits.parse_digits(10)
  }

  found = try Char.of(try u32.of(try number))
  if is_allowed(found) { found } else { none }
}

// Returns the character that some text begins with, and how many bytes it's written with. Returns
// none for a reference that stands for no character.
pub fn first_char(text: [u8]) -> (Char, Size)? {
  claim if result is some((_, size)) { 0 < size <= text.size }

  if not text.starts_with("&") { return text.decode_char(0) }
  end = try text.find(';')
  (try referent(try text[1..end].utf8()), end + 1)
}

// Returns how to write a character in a document's text. If that isn't declared as UTF-8, only
// ASCII is sure to be read as it's meant.
pub fn escape(typed: Char, is_utf8: Bool) -> Text {
  match typed {
    '&' => "&amp;"
    '<' => "&lt;"
    '>' => "&gt;"
    else => if is_utf8 or Int(typed) < 128 { "{typed}" } else { "&#{Int(typed)};" }
  }
}

// Whether the value is `wanted`, however its characters are written.
pub fn Attribute.has_value(self, wanted: Str) -> Bool {
  var at = 0
  for each in wanted.chars {
    (found, size) = first_char(@written.bytes[at..]) else return false
    if found != each { return false }
    at += size
  }

  at == @written.size
}

fn read_name(edit input: Scanner) -> Str {
  if not (input.peek() is some(first) and can_begin_name(first)) {
    fail input.error("expected a name")
  }

  input.eat_chars_while(each => can_be_in_name(each))
}

// Consumes `ending`, and all that's before it.
fn read_through(edit input: Scanner, ending: Str) {
  start = input.offset()
  _ = input.eat_until_text(ending)
  if not input.eat(ending) { fail input.error_at(start, "no {ending} closes this") }
}

fn read_quote(edit input: Scanner) -> Text {
  if input.eat("'") { return "'" }
  if input.eat("\"") { return "\"" }
  fail input.error("expected a quotation mark")
}

// Reads a reference. Without a DOCTYPE, no entity can have been declared.
fn read_reference(edit input: Scanner, has_doctype: Bool) -> Piece {
  _ = input.eat("&")
  name = input.eat_chars_while(each => each == '#' or can_be_in_name(each))
  if not input.eat(";") { fail input.error("this & doesn't begin a reference") }
  if referent(name) is some(found) { return :char(found) }
  if name.has('#')
      or not (name.bytes.decode_char(0) is some((first, _)) and can_begin_name(first)) {
    fail input.error("&{name}; isn't a character that XML allows")
  }

  if not has_doctype { fail input.error("&{name}; isn't declared") }
  :entity(name)
}

const ends_of_value_text = ascii_set("<&'\"")

fn read_value(edit input: Scanner, has_doctype: Bool) -> Str {
  input.expect_token("=")
  input.skip_while(spaces)
  quote = read_quote(edit input)
  start = input.offset()
  loop {
    _ = input.eat_until_one_of(ends_of_value_text)
    end = input.offset()
    if input.eat(quote) { return input.text[start..end] }
    match input.peek_byte() {
      some('&') => _ = read_reference(edit input, has_doctype)
      some('\'' | '"') => _ = input.next()
      else => fail input.error("an attribute's value isn't closed, or has a <")
    }
  }
}

fn read_attributes(edit input: Scanner, has_doctype: Bool) -> List<Attribute> {
  var found = List<Attribute>()
  while not input.eat_while(spaces).is_empty() and input.peek_byte() is not some('>' | '/' | '?') {
    name = read_name(edit input)
    if found.any(each => each.name == name) { fail input.error("the tag has {name} twice") }
    found.push(Attribute { name, written: read_value(edit input, has_doctype) })
  }

  found
}

// Reads the rest of a comment or a processing instruction, if one begins here.
fn eat_aside(edit input: Scanner) -> Bool {
  if input.eat("<!--") {
    read_through(edit input, "--")
    if not input.eat(">") { fail input.error("a comment can't have -- in it") }
    return true
  }

  if not input.eat("<?") { return false }
  if read_name(edit input).equals_no_case_ascii("xml") {
    fail input.error("an XML declaration has to come first, and be in small letters")
  }

  if input.eat("?>") { return true }
  if input.eat_while(spaces).is_empty() { fail input.error("expected a space") }
  read_through(edit input, "?>")
  true
}

// Only finds where a DOCTYPE ends.
fn read_doctype(edit input: Scanner) {
  if input.eat_while(spaces).is_empty() { fail input.error("expected a space") }
  _ = read_name(edit input)
  var is_in_subset = false
  while is_in_subset or not input.eat(">") {
    if input.peek_byte() is some('\'' | '"') {
      quote = read_quote(edit input)
      read_through(edit input, quote)
    } else if not eat_aside(edit input) {
      found = input.next() else fail input.error("the DOCTYPE isn't closed")
      if found is '[' | ']' { is_in_subset = found == '[' }
    }
  }
}

const encoding_chars = ascii_set_where(c => c.is_letter() or c.is_digit() or c is '.' | '_' | '-')

fn Attribute.may_be_declared(self) -> Bool {
  if @name == "version" {
    @written.strip_prefix("1.") is some(minor) and minor.parse_digits(10) is not none
  } else if @name == "encoding" {
    @written.get(0)?.is_letter() == true and @written.skip(0, encoding_chars) == @written.size
  } else {
    @written == "yes" or @written == "no"
  }
}

const declarations: List<Text> = [
  "version",
  "version encoding",
  "version standalone",
  "version encoding standalone",
]

// Reads the rest of an XML declaration, and returns the encoding's name.
fn read_declaration(edit input: Scanner) -> Str {
  found = read_attributes(edit input, false)
  if not declarations.has(found.map(each => each.name).join(" "))
      or not found.all(each => each.may_be_declared())
      or not input.eat("?>") {
    fail input.error("the XML declaration is malformed")
  }

  found.first_where(each => each.name == "encoding")?.written else "UTF-8"
}

fn since(input: Scanner, start: Size) -> Span { Span { start, end: input.offset() } }

// Passes on each piece of the document in order, with its bytes. Fails at the first flaw it finds.
pub fn parse(source: Str, visit: fn(Piece, Span) fails scan.ParseError) {
  var input = scan.new(source)
  _ = input.eat_chars_while(each => is_allowed(each))
  if not input.is_at_end() { fail input.error("XML forbids a character here") }

  input = scan.new(source)
  _ = input.eat("\u{feff}")
  if input.rest.starts_with("<?xml") and input.rest.get(5) is some(next) and spaces.has(next) {
    start = input.offset()
    _ = input.eat("<?xml")
    name = read_declaration(edit input)
    visit(:encoding(name), since(input, start))
  }

  var open = List<Str>(), has_root = false, has_doctype = false
  while input.peek() is some(next) {
    start = input.offset()
    if next != '<' {
      if open.is_empty() and not is_space(next) { fail input.error("text is outside the root") }
      if next == ']' and input.rest.starts_with("]]>") { fail input.error("text can't have ]]>") }
      if next == '&' {
        piece = read_reference(edit input, has_doctype)
        visit(piece, since(input, start))
      } else {
        _ = input.next()
        visit(:char(next), since(input, start))
      }
    } else if input.eat("</") {
      name = read_name(edit input)
      expected = open.pop() else fail input.error("</{name}> closes nothing")
      if name != expected {
        fail input.error("expected </{expected}>, but found </{name}>")
      }

      input.expect_token(">")
      visit(:end(name), since(input, start))
    } else if eat_aside(edit input) {
      visit(:other, since(input, start))
    } else if not open.is_empty() and input.eat("<![CDATA[") {
      read_through(edit input, "]]>")
      visit(:other, since(input, start))
    } else if not has_root and not has_doctype and input.eat("<!DOCTYPE") {
      read_doctype(edit input)
      has_doctype = true
      visit(:other, since(input, start))
    } else {
      _ = input.eat("<")
      name = read_name(edit input)
      if has_root and open.is_empty() { fail input.error("<{name}> is outside the root") }
      has_root = true
      attributes = read_attributes(edit input, has_doctype)
      is_empty = input.eat("/>")
      if not is_empty and not input.eat(">") { fail input.error("<{name}> is malformed") }
      visit(:start(name, attributes), since(input, start))
      if is_empty { visit(:end(name), since(input, input.offset())) } else { open.push(name) }
    }
  }

  if open.last() is some(name) { fail input.error("<{name}> isn't closed") }
  if not has_root { fail input.error("there's no element") }
}

pub fn flaw_at(source: Str, at: Size, message: Str) -> scan.ParseError {
  scan.new(source).error_at(at, message)
}
