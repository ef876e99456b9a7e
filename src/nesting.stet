// One corpus may lie inside another. They share texts, though each has its own lock and commits.
import io
import system
import ./journal { home, pending }

pub data Unfinished { folder: Text }

pub Unfinished is Shown {
  fn text(self) -> LogLine {
    "{system.unquoted_line(@folder)} has an unfinished commit. Run `concord recover` on it first"
  }
}

// Returns the corpora above this folder. Going up by `..` finds them however its path is written.
fn corpora_above(path: Path) -> List<Path> {
  var found = List<Path>(), folder = copy path
  loop {
    // A plain "{folder}/.." is invalid if the user's path ends in "/.".
    parent = system.any_path("{folder.display()}/..")
    if io.is_same_file(parent, folder) { return found }
    is_corpus = io.exists("{parent}/.concord") catch io.Error { reason: :denied, .. } {
      return found
    }

    if is_corpus { found.push(parent) }
    folder = parent
  }
}

// Returns none if this user may pass through the folder but not read it.
fn share_lock(path: Path) -> io.Lock? {
  io.Folder.open_to_read(path).lock(shared: true) catch io.Error { reason: :denied, .. } {
    return none
  }
}

// Fails if a folder above this one has an unfinished commit. Otherwise returns locks that keep
// those from beginning one. They're shared, so corpora that lie side by side needn't take turns.
pub fn hold_above(path: Path) -> List<io.Lock> {
  var locks = List<io.Lock>()
  for above in corpora_above(path) {
    if share_lock(above) is some(lock) { locks.push(lock) }
    if io.exists("{above}/.concord/pending") { fail Unfinished { folder: io.real_path(above) } }
  }

  locks
}

// What can't be looked up is out of a command's reach anyway. A link isn't followed.
fn is_folder(top: io.Folder, name: Str) -> Bool {
  found = top.stat(name) catch io.Error { reason: :denied, .. } { return false }
  found?.kind == :folder
}

// Fails if a folder inside this one has an unfinished commit. It doesn't use `walk`, which gives up
// on a whole folder for one name that it can't look up.
pub fn check_inside(path: Path) {
  top = io.Folder.open_to_read(path)
  var unsearched: List<Text> = [""]
  while unsearched.pop() is some(parent) {
    names = top.list_names(parent) catch io.Error { reason: :denied | :missing, .. } { continue }
    for name in names {
      below = if parent.is_empty() { copy name } else { "{parent}/{name}" }
      if name.starts_with(".") or not is_folder(top, below) { continue }
      if is_folder(top, "{below}/{home}") and top.exists("{below}/{pending}") {
        fail Unfinished { folder: "{io.real_path(path)}/{below}" }
      }

      unsearched.push(below)
    }
  }
}
