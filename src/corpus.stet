// A folder of texts, and the records that concord keeps inside it.
import io
import ./origin { Origin }
import ./sheet

const sheets = ".concord/sheets"

// Holds the folder's lock, so that commands take turns.
pub type Corpus { folder: io.Folder, lock: io.Lock }

pub fn Corpus.open(path: Path) -> Corpus {
  folder = io.Folder.open_to_edit(path)
  lock = folder.lock()
  Corpus { folder, lock }
}

fn is_hidden(name: Str) -> Bool { name.starts_with(".") or name.contains("/.") }

fn warn_skipped(name: Str, reason: Str) {
  io.print_error("concord: skipped {sheet.one_line(name)}: {reason}")
}

// Passes on each text and its name, in the order of their names.
pub fn Corpus.each_text(self, visit: fn(Str, Str)) {
  for entry in @folder.walk("", below => not is_hidden(below)) {
    if is_hidden(entry.name) or entry.stat.kind is :folder { continue }
    if entry.stat.kind is not :file {
      warn_skipped(entry.name, "it isn't a regular file")
      continue
    }

    text = @folder.read_text(entry.name) catch io.Error { reason: :not_utf8, .. } {
      warn_skipped(entry.name, "it isn't UTF-8 text")
      continue
    }

    if sheet.leading_id(text) is none { visit(entry.name, text) }
  }
}

// Returns the id for the origin's sheet.
pub fn Corpus.remember(self, made_from: Origin) -> sheet.Id {
  (saved, id) = made_from.encode()
  @folder.make_folders(sheets)
  @folder.save("{sheets}/{id}", saved, mode: 0o600)  // Some of its texts may be private.
  id
}
