// The sheet that a scholar edits. A row looks like this:
//
//     2-4821 │ njala.txt:12 │ Haraldr ▸konungr◂ hárfagri │ 2
//
// What identifies a row has no letters in it, so that replacing a spelling throughout the sheet
// can't harm it. Its check digits and its repeated number catch other accidents.
import sha256
import unicode
import ./reading { column_rule, shown, text_of, word_end, word_start }

const heading = "#: "
const id_digits = 12
const check_digits = 4

pub type Id = Text where it.size == id_digits and it.bytes.all(byte => byte.is_digit())

// Returns a number of this many digits that depends on all of `contents`.
fn fingerprint(contents: [u8], digits: Int) -> Text {
  number = sha256.sha256(contents).be64(0) else panic("a hash has 32 bytes")
  Int(number % u64(10.pow(digits))).zero_pad(digits)
}

pub fn id_for(contents: [u8]) -> Id { fingerprint(contents, id_digits) }

fn tag(id: Id, number: Int) -> Text { "{number}-{fingerprint("{id} {number}", check_digits)}" }

// A row to write. Its excerpt is `lead` and then `rest`, and the rows line up where those meet.
pub data Row { label: Text, lead: Text, rest: Text, comments: List<Text> = [] }

// So that one long excerpt doesn't push all the others off the screen.
const widest_padded_lead = 60

pub fn one_line(text: Str) -> Text { text_of(text.char_list().map(each => shown(each))) }

// Rows are numbered from 1.
pub fn render(id: Id, comments: [Text], rows: [Row]) -> Text {
  tag_width = tag(id, rows.size).size
  label_width = rows.map(row => unicode.display_width(one_line(row.label))).max() else 0
  lead_width =
    min(rows.map(row => unicode.display_width(row.lead)).max() else 0, widest_padded_lead)

  var text = "{heading}{id}\n"
  for comment in comments { text.add("# {comment}\n") }
  for index, row in rows {
    if not row.comments.is_empty() { text.add("\n") }
    for comment in row.comments { text.add("# {comment}\n") }
    cells = [
      tag(id, index + 1).pad_start(tag_width),
      unicode.pad_end(one_line(row.label), label_width),
      unicode.pad_start(row.lead, lead_width) + row.rest,
      "{index + 1}\n",
    ]

    text.add(cells.join(" {column_rule} "))
  }

  text
}

// A row as the scholar left it.
pub data EditedRow { number: Int, excerpt: List<Char> }

pub data Edited { id: Id, rows: List<EditedRow> }

EditedRow is Ordered
pub Edited is Ordered

pub type Damage = no_heading | two_headings | not_a_row(line: Int) | wrong_tag(line: Int)

pub Damage is Shown {
  fn text(self) -> LogLine {
    match self {
      :no_heading => "that isn't a sheet, or it has lost its first line, which begins with #:"
      :two_headings => "the sheet has the first lines of two different sheets"
      :not_a_row(line) => "the sheet's line {line} isn't one whole row, or a comment"
      :wrong_tag(line) => "the sheet's line {line} has a wrong number, or is from another sheet"
    }
  }
}

fn heading_id(line: Str) -> Id? { Id.of(try line.trim().strip_prefix(heading)) }

// The heading may be on any line, since the sheet may have been sorted.
fn find_id(lines: [Str]) -> Id {
  ids = lines.filter_map(line => heading_id(line))
  id = ids.first() else fail Damage.no_heading
  if ids.any(other => other != id) { fail Damage.two_headings }
  id
}

// Returns none for a row whose excerpt was blanked, which counts as deleting the row.
fn parse_row(id: Id, line: Str, line_number: Int) -> EditedRow? {
  cells = line.split_text("{column_rule}").list()
  [opening, _, middle, closing] = cells else fail Damage.not_a_row(line_number)
  number = closing.trim().to_int() else fail Damage.not_a_row(line_number)
  if opening.trim() != tag(id, number) { fail Damage.wrong_tag(line_number) }
  if middle.is_blank() { return none }

  typed = middle.trim().char_list().filter(each => each != word_start and each != word_end)
  EditedRow { number, excerpt: text_of(typed).trim().char_list().map(each => shown(each)) }
}

// Returns the rows in the order of their numbers, however they were moved about.
pub fn parse(text: Str) -> Edited {
  lines = text.trim_prefix("\u{feff}").lines()
  id = find_id(lines)
  var rows = List<EditedRow>()
  for index, line in lines {
    if line.is_blank() or line.trim_start().starts_with("#") { continue }
    if parse_row(id, line, index + 1) is some(row) { rows.push(row) }
  }

  rows.sort_by(row => (row.number, row.excerpt[..]))
  Edited { id, rows }
}

// Whether the text begins as a sheet does, or is one whose lines have been moved. A text that only
// quotes a sheet is neither.
pub fn is_sheet(text: Str) -> Bool {
  if heading_id(text.trim_prefix("\u{feff}").cut('\n').0) is not none { return true }
  _ = parse(text) catch _ { return false }
  true
}
