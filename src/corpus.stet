// A folder of texts, and the records that concord keeps inside it.
import file_details
import io
import ./journal
import ./nesting
import ./origin { Origin }
import ./reading { Notation, Reading }
import ./regular_file
import ./review { Found }
import ./sheet

const sheets = ".concord/sheets"

// Holds the folder's lock, so that commands take turns.
pub type Corpus {
  folder: io.Folder,
  lock: io.Lock,
  locks_above: List<io.Lock>,
  pub readonly is_restored: Bool,  // false if opening it left part of a commit in place
}

// So that no command sees half of a commit, this fails if one was interrupted in a folder above or
// inside, and first rolls back any of the corpus's own.
pub fn Corpus.open(path: Path) -> Corpus {
  // It neither succeeds nor rolls anything back until those folders have been checked.
  claim if succeeds { recover returned _ }
  claim before recover(_) {
    nesting.hold_above(path) returned _ and nesting.check_inside(path) returned _
  }

  folder = io.Folder.open_to_edit(path)
  lock = folder.lock()
  locks_above = nesting.hold_above(path)
  nesting.check_inside(path)
  is_restored = recover(folder)
  Corpus { folder, lock, locks_above, is_restored }
}

// Rolls back this corpus's own commit, whatever state other folders are in. Returns false if a file
// couldn't be restored.
pub fn recover_at(path: Path) -> Bool {
  folder = io.Folder.open_to_edit(path)
  _lock = folder.lock()
  recover(folder)
}

// Returns false if a file couldn't be restored.
fn recover(folder: io.Folder) -> Bool {
  :rolled_back(stranded) = journal.recover(folder) else return true
  warn("rolled back a commit that didn't finish")
  warn_of(folder, stranded)
  stranded.is_empty()
}

fn warn_of(folder: io.Folder, stranded: [journal.Stranded]) {
  for each in stranded {
    other = folder.name_of(each.other_version)
    warn("{each.name} has been changed since, so it was left. Its other version is {other}")
  }
}

fn warn(message: Str) { io.print_error("concord: {sheet.one_line(message)}") }

fn is_hidden(name: Str) -> Bool { name.starts_with(".") or name.contains("/.") }

// Passes on each text and its name, in the order of their names. Returns false if a transcription
// was skipped because of a flaw.
pub fn Corpus.each_text(self, notation: Notation, visit: fn(Str, Reading)) -> Bool {
  var is_flawless = true
  for entry in @folder.walk("", below => not is_hidden(below)) {
    if is_hidden(entry.name) or entry.stat.kind is :folder { continue }
    if notation is :tei and not entry.name.ends_with(".xml") { continue }
    if entry.stat.kind is not :file {
      warn("skipped {entry.name}: it isn't a regular file")
      continue
    }

    text = @folder.read_text(entry.name) catch io.Error { reason: :not_utf8, .. } {
      if notation is :tei {
        line = utf8_line_count(@folder.read(entry.name)) + 1
        warn("skipped {entry.name}:{line}: it isn't UTF-8 text")
        is_flawless = false
      } else {
        warn("skipped {entry.name}: it isn't UTF-8 text")
      }

      continue
    }

    if sheet.is_sheet(text) { continue }
    source = Reading(text, notation)
    if source.flaw is some(flaw) {
      warn("skipped {entry.name}:{flaw.line}: {flaw.message}")
      is_flawless = false
    } else {
      visit(entry.name, source)
    }
  }

  is_flawless
}

// Returns how many lines come before the first that isn't UTF-8.
fn utf8_line_count(contents: [u8]) -> Size {
  lines = contents.split('\n').list()
  lines.find_where(line => line.utf8() is none) else lines.size
}

// A commit replaces a file and doesn't write to it, so the system wouldn't enforce its permissions.
fn Corpus.may_write(self, name: Str) -> Bool {
  file = @folder.open_to_write(name, create: false) catch io.Error { reason: :denied, .. } {
    return false
  }

  (file_details.metadata_of(file).mode & 0o222) != 0  // Even root leaves a read-only file alone.
}

// Reads a source that's about to be changed.
pub fn Corpus.examine(self, name: Str) -> Found {
  text = @folder.read_text(name) catch e {
    if regular_file.is_absent(e) or e.reason is :not_utf8 { return :unavailable(:missing) }
    if e.reason is :denied { return :unavailable(:protected) }
    fail e
  }

  if @folder.is_open_for_writing(name) == true { return :unavailable(:in_use) }
  if @may_write(name) { :text(text) } else { :unavailable(:protected) }
}

// Returns the id for the origin's sheet.
pub fn Corpus.remember(self, made_from: Origin) -> sheet.Id {
  (saved, id) = made_from.encode()
  @folder.make_folders(sheets)
  @folder.save("{sheets}/{id}", saved, mode: 0o600)  // Some of its texts may be private.
  id
}

pub type LostOrigin = missing | damaged

pub LostOrigin is Shown {
  fn text(self) -> LogLine {
    match self {
      :missing => "the sheet wasn't gathered from this corpus, or its record has been deleted"
      :damaged => "the corpus's record of the sheet is damaged"
    }
  }
}

pub fn Corpus.recall(self, id: sheet.Id) -> Origin {
  saved = @folder.read("{sheets}/{id}") catch io.Error { reason: :missing, .. } {
    fail LostOrigin.missing
  }

  origin.decode(saved, id) else fail LostOrigin.damaged
}

// Returns the commit's number.
pub fn Corpus.commit(self, changes: [journal.Change]) -> Int {
  journal.commit(@folder, changes) catch failure {
    _ = recover(@folder) catch e { warn("couldn't roll back: {e}. Run `concord recover`") }
    fail failure
  }
}

// Returns false if somebody changed one of the files while it was being restored.
pub fn Corpus.undo(self, number: Int) -> Bool {
  journal.reopen(@folder, number)
  :rolled_back(stranded) = journal.recover(@folder) else fail @folder.error(journal.home, :changed)
  warn_of(@folder, stranded)
  stranded.is_empty()
}
