// A model of editing a text through its sheet. It's written from SPEC.md and NOTES.md, and shares
// no code with the program.
//
// A text has a line for each occurrence of "konung", and one more. Every line begins with a long
// number of its own, so there's only one way to read an edit. A row shows three occurrences.

// What a row does to one occurrence.
pub table Act | word: Str   | addition: Str {
  keep        | " konung"   | ""
  respell     | " konungur" | ""
  misspell    | " konungs"  | ""
  drop        | ""          | ""
  add         | " konung"   | " ok"
  add_other   | " konung"   | " en"
}

// `row` is none if the occurrence's row is deleted. Otherwise it has an act for the occurrence
// before, this one and the one after. Where that's none, it does what's `usual` there.
pub data Occurrence { usual: Act, row: [Act?; 3]? }

// What somebody else does to the text while the sheet is out.
pub type Meddling = adds_heading | adds_markers | renumbers(line: u8)

pub data Saga {
  occurrences: List<Occurrence> where 1 <= it.size <= 8,
  meddlings: List<Meddling> where it.size <= 2,
  has_crlf: Bool,
}

fn Saga.size(self) -> Int { @occurrences.size }

fn Saga.act(self, row: Int, at: Int) -> Act {
  acts = @occurrences[row].row else return :keep
  if (at - row).abs() > 1 { return :keep }
  acts[at - row + 1] else @occurrences[at].usual
}

fn Act.adds(self) -> Bool { self is :add | :add_other }

// A word can be respelled by one row and added to by another. Any other two edits contradict.
fn contradict(one: Act, other: Act) -> Bool {
  if one == other or one is :keep or other is :keep { return false }
  one is :drop or other is :drop or one.adds() == other.adds()
}

// Puts edits in order. An addition comes after its word.
fn position(act: Act, at: Int) -> Int {
  2 * at + if act.adds() { 1 } else { 0 }
}

// Whether `row` drops and adds words, and `rival` has an edit in between that `row` doesn't.
fn Saga.is_crossed(self, row: Int, rival: Int) -> Bool {
  any dropped in 0..@size() {
    @act(row, dropped) is :drop and any added in 0..@size() {
      @act(row, added).adds() and any at in 0..@size() {
        theirs = @act(rival, at)
        (one, other) = (position(:drop, dropped), position(:add, added))
        theirs is not :keep
          and theirs != @act(row, at)
          and min(one, other) < position(theirs, at) < max(one, other)
      }
    }
  }
}

fn Saga.is_contradicted(self, row: Int) -> Bool {
  any rival in 0..@size() {
    @is_crossed(row, rival)
      or @is_crossed(rival, row)
      or any at in 0..@size() { contradict(@act(row, at), @act(rival, at)) }
  }
}

fn Saga.is_renumbered(self, line: Int) -> Bool {
  @meddlings.any(each => each is :renumbers(chosen) and Int(chosen) % (@size() + 1) == line)
}

// The first and last lines that a row's excerpt is on.
fn Saga.lines_of(self, row: Int) -> (Int, Int) { (max(row - 1, 0), min(row + 2, @size())) }

// Whether somebody else has changed the row's passage. The text's words are counted from 0, so the
// number of each line is an even one.
fn Saga.is_disturbed(self, row: Int) -> Bool {
  (first_line, last_line) = @lines_of(row)
  var first = 2 * first_line, last = 2 * last_line
  while last - first + 1 < min(7, 2 * @size() + 1) {
    (first, last) = (max(first - 1, 0), min(last + 1, 2 * @size()))
  }

  any line in 0..=@size() { first <= 2 * line <= last and @is_renumbered(line) }
}

fn Saga.edited_rows(self) -> List<Int> {
  List.filled_by(@size(), row => row).filter(row => any at in 0..@size() { @act(row, at) != :keep })
}

pub fn Saga.returned_rows(self) -> List<Int> {
  @edited_rows().filter(row => @is_contradicted(row) or @is_disturbed(row))
}

pub fn Saga.accepted_rows(self) -> List<Int> {
  @edited_rows().filter(row => not @returned_rows().has(row))
}

fn number(line: Int) -> Text { "{line}".repeat(16) }

// Returns how the scholar leaves a row's excerpt, or none if the row is deleted.
pub fn Saga.typed(self, row: Int) -> Text? {
  if @occurrences[row].row is none { return none }
  (first, last) = @lines_of(row)
  var typed = ""
  for line in first..last {
    typed += "{number(line)}{@act(row, line).word}{@act(row, line).addition}↵"
  }

  typed + number(last)
}

// Returns the file as it was gathered.
pub fn Saga.original(self) -> Text { Saga { ..self, meddlings: [] }.after([]) }

// Returns the file after the meddling, and the edits of these rows.
pub fn Saga.after(self, rows: [Int]) -> Text {
  ending = if @has_crlf { "\r\n" } else { "\n" }
  var text = if @meddlings.has(:adds_heading) { "Upphaf{ending}" } else { "" }
  for line in 0..=@size() {
    text += if @is_renumbered(line) { "x".repeat(16) } else { number(line) }
    if line < @size() {
      acts = rows.map(row => @act(row, line)).filter(act => act != :keep)
      word = (acts.first_where(act => not act.adds()) else Act.keep).word
      markers = "<lb n='{line}'/>{if @meddlings.has(:adds_markers) { "<pb/>" } else { "" }}"
      text += if word.is_empty() { markers } else { word.replace("kon", "kon{markers}") }
      text += (acts.first_where(act => act.adds()) else Act.keep).addition
    }

    text += ending
  }

  text
}

// Picks one of the rows that come back.
pub fn Saga.chosen_row(self, choice: u8) -> Int? {
  returned = @returned_rows()
  if returned.is_empty() { none } else { returned[Int(choice) % returned.size] }
}

// Returns the file once that row is applied too. A disturbed row has come back without its edits.
pub fn Saga.after_choosing(self, choice: u8) -> Text {
  var rows = @accepted_rows()
  if @chosen_row(choice) is some(row) and not @is_disturbed(row) { rows.push(row) }
  @after(rows)
}
