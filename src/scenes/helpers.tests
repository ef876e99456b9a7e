// The tests in this folder run the real main on a simulated machine. Each file has one subject.
// These helpers set that machine up, and read and edit its sheets.
import server/scenarios { read_file, write_file }
import ../main

// Runs a scene on a machine that has just these files, each a path and its contents.
pub fn with_files(files: [(Str, [u8])], scene: fn()) {
  scenarios.run(main.main, autostart: false, files: files, scene)
}

pub fn contents(path: Str) -> Text { read_file(path) else panic("{path} is missing") }

// Returns the label and the excerpt of each of a sheet's rows.
pub fn rows(path: Str) -> List<Text> {
  contents(path).lines().filter_map(line => {
    [_, label, excerpt, _] = line.split_text("│").list() else return none
    "{label.trim()} {excerpt.trim()}"
  })
}

pub fn replace_all(path: Str, from: Str, to: Str) {
  write_file(path, contents(path).replace(from, to))
}

pub fn edit_row(path: Str, number: Int, change: fn(Str) -> Text) {
  lines = contents(path).lines().map(line => {
    if line.ends_with("│ {number}") { change(line) } else { copy line }
  })

  write_file(path, lines.join("\n"))
}

pub fn replace_in_row(path: Str, number: Int, from: Str, to: Str) {
  edit_row(path, number, line => line.replace(from, to))
}

// Gives a row a new excerpt, or deletes it if that's none.
pub fn retype_row(path: Str, number: Int, excerpt: Text?) {
  edit_row(path, number, line => {
    if excerpt is some(typed) { "{line.cut_text("│").0}││{typed}│ {number}" } else { "" }
  })
}

pub fn respelled(text: Str) -> Text { text.replace("ungr", "ungur") }
