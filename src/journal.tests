import file_details
import sim
import system { FakeDisk }

fn disk_with_texts() -> FakeDisk {
  var disk = FakeDisk.new()
  disk.write_file("texts/a", "old a")
  disk.write_file("texts/sub/b", "old b")
  disk
}

with Fs, Disk, FileInfo, FileControl = disk_with_texts()

const changes: List<Change> = [
  Change { name: "a", before: "old a", after: "new a" },
  Change { name: "sub/b", before: "old b", after: "new b" },
]

fn texts() -> io.Folder { io.Folder.open_to_edit("texts") }

fn state() -> Text { "{io.read_text("texts/a")}, {io.read_text("texts/sub/b")}" }

// Leaves things as a crash would after the first file.
fn commit_half() {
  manifest = prepare(texts(), changes)
  install(texts(), "{pending}/0", manifest.entries[0])
}

test "a commit replaces every file" {
  expect commit(texts(), changes) == 1
  expect recover(texts()) == :not_needed
  expect state() == "new a, new b"
}

test "a commit's number is above those of all the others, though some were deleted" {
  for number in [2, 10] { Fs.write_file("texts/.concord/commit-{number}/manifest", "") }
  expect commit(texts(), changes) == 11
}

test "a file that has changed stops the whole commit" {
  io.save("texts/sub/b", "their b")
  expect commit(texts(), changes) fails io.Error { reason: :changed, .. }
  expect recover(texts()) == :rolled_back([])
  expect state() == "old a, their b"
}

test "a file that's open for writing stops the whole commit, and gets what's written later" {
  writer = io.open_to_write("texts/sub/b")
  expect commit(texts(), changes) fails io.Error { reason: :busy, .. }
  expect recover(texts()) == :rolled_back([])
  writer.add(" and theirs")
  expect state() == "old a, old b and theirs"
}

test "a file that's open for writing stops the whole undo, and gets what's written later" {
  expect commit(texts(), changes) == 1
  writer = io.open_to_write("texts/sub/b")
  expect reopen(texts(), 1) fails io.Error { reason: :busy, .. }
  expect recover(texts()) == :not_needed
  writer.add(" and theirs")
  expect state() == "new a, new b and theirs"
}

test "an undo doesn't publish a text that has been made private since" {
  expect commit(texts(), changes) == 1
  file_details.chmod("texts/sub/b", 0o600)
  reopen(texts(), 1) catch _ {}
  _ = recover(texts())
  expect file_details.metadata("texts/sub/b", follow: false)?.mode == 0o600
}

type Mode = Int where 0 <= it <= 0o7777

// A file's mode, owner and group. The fake disk has no ACLs, so those are in test/permissions.py.
fn access(path: Path) -> (Int, Int, Int)? {
  file_details.metadata(path, follow: false).map(found => (found.mode, found.user, found.group))
}

// Gives a text to one of two users and one of two groups, and has the commands run as root or else
// as the first of each.
fn set_up_access(path: Path, mode: Mode) {
  Disk.ignores_modes = true
  file_details.chown(path, each(1001, 1002), each(100, 200))
  file_details.chmod(path, mode)
  (Disk.user, Disk.group) = each((0, 0), (1001, 100))
}

test "a commit keeps all of a text's permissions that it can, and an undo brings back the rest" (
  mode: Mode,
) {
  set_up_access("texts/a", mode)
  (_, user, group) = access("texts/a") else panic("the text is missing")
  expect commit(texts(), changes) == 1
  (new_mode, new_user, new_group) = access("texts/a") else panic("the text is missing")
  expect (new_user, new_group) == if Disk.user == 0 { (user, group) } else { (1001, 100) }
  lost = (if new_user == user { 0 } else { 0o4000 }) | (if new_group == group { 0 } else { 0o2000 })

  // Another group may get fewer rights than the old one had, and everyone else then may too.
  compared = if new_group == group { 0o7777 } else { 0o7700 }
  expect (new_mode & compared) == (mode & compared & ~lost) and (new_mode & ~mode) == 0

  reopen(texts(), 1)
  expect recover(texts()) == :rolled_back([])
  expect (state(), access("texts/a")) == ("old a, old b", (mode, user, group))
}

type Adjustment = flip(bits: Mode) | give_away | regroup

// Changes a file's permissions as root, and returns them.
fn adjust(path: Path, how: Adjustment) -> (Int, Int, Int)? {
  (mode, _, _) = try access(path)
  user = replace(edit Disk.user, 0)
  match how {
    :flip(bits) => file_details.chmod(path, mode ^ bits)
    :give_away => file_details.chown(path, 77, none)
    :regroup => file_details.chown(path, none, 77)
  }

  Disk.user = user
  access(path)
}

test "an undo never changes who may use a text" (mode: Mode) {
  set_up_access("texts/sub/b", mode)
  before = access("texts/sub/b")
  expect commit(texts(), changes) == 1
  wanted = adjust("texts/sub/b", each(:flip(1 << each(0..12)), :give_away, :regroup))

  reopen(texts(), 1) catch _ {}
  _ = recover(texts())
  expect access("texts/sub/b") == wanted
  expect state() == if wanted == before { "old a, old b" } else { "new a, new b" }
}

type Damage = removed | emptied | lengthened | overwritten(Str) | made_a_link | made_a_folder

fn damage(path: Path, how: Damage) {
  contents = io.read(path)
  io.remove(path)
  match how {
    :removed => {}
    :emptied => io.save(path, "")
    :lengthened => io.save(path, concat([contents, "!"]))
    :overwritten(text) => io.save(path, text)
    :made_a_link => file_details.make_symlink("elsewhere", path)
    :made_a_folder => io.make_folders(path)
  }
}

test "whatever has become of a commit's files, an undo gives the old texts or changes nothing" {
  Disk.supports_swaps = each(true, false)
  expect commit(texts(), changes) == 1
  damage(
    "texts/.concord/commit-1/{each("0", "1", "manifest")}",
    each(
      :removed,
      :emptied,
      :lengthened,
      :overwritten(each("new a", "old b")),
      :made_a_link,
      :made_a_folder,
    ),
  )

  is_refused = {
    reopen(texts(), 1)
    false
  } catch _ {
    true
  }

  _ = recover(texts())
  expect state() == if is_refused { "new a, new b" } else { "old a, old b" }
}

test "a file that's edited after a crash is left alone, and its old version is kept" {
  commit_half()
  io.save("texts/a", "their a")
  kept = ".concord/rescued-1/0"
  expect recover(texts()) == :rolled_back([Stranded { name: "a", other_version: kept }])
  expect state() == "their a, old b"
  expect texts().read_text(kept) == "old a"
}

test "a file that's made unreadable before its turn doesn't stop a rollback" {
  commit_half()
  file_details.chmod("texts/sub/b", 0)
  expect recover(texts()) == :rolled_back([])
  expect (io.read_text("texts/a"), access("texts/sub/b")) == ("old a", (0, 0, 0))
}

test "a file that's restored by hand after a crash needs no rescue" {
  commit_half()
  io.save("texts/a", "old a")
  expect recover(texts()) == :rolled_back([])
}

test "a file that's made while an exchange is half done is left, and so is the old version" {
  _ = prepare(texts(), changes)
  texts().rename("a", aside_of("{pending}/0"))
  io.save("texts/a", "their a")
  kept = ".concord/rescued-1/0.aside"
  expect recover(texts()) == :rolled_back([Stranded { name: "a", other_version: kept }])
  expect state() == "their a, old b"
  expect texts().read_text(kept) == "old a"
}

test "a rollback lasts, even if an earlier run was killed before it could sync its part" {
  commit_half()
  expect texts().swap("{pending}/0", "a", durable: false)
  expect recover(texts()) == :rolled_back([])
  Disk.restart(each(0..10))
  _ = recover(texts())
  expect state() == "old a, old b"
}

test "a power cut at any point leaves all of a commit or none" {
  Disk.supports_swaps = each(true, false)
  Disk.supports_new_renames = Disk.supports_swaps or each(true, false)
  cut = each(0..=60)
  Disk.power_loss_after = cut
  is_done = (commit(texts(), changes) == 1) catch _ { false }
  if cut == 60 { expect is_done }  // So no point was left out.
  Disk.restart(each(0..10))
  expect recover(texts()) is :not_needed | :rolled_back([])
  expect state() == "new a, new b" or (not is_done and state() == "old a, old b")
}

type Job = commit | undo | recover

// Does a job as a command would, and calls `meddle` before one of its file operations. The test is
// run for each of those, on a local disk and on one that's like NFS.
fn meddle_during<T>(job: Job, meddle: concurrent fn() -> T fails io.Error) -> T? {
  Disk.supports_swaps = each(true, false)
  Disk.supports_new_renames = Disk.supports_swaps
  if job is :undo { _ = commit(texts(), changes) }
  if job is :recover { commit_half() }
  operation = each(1..=250)
  (_, meddled) = sim.pause_at_file_operation(
    operation,
    1m,
    () => sim.process(() => {
      if job is :commit {
        _ = commit(texts(), changes) catch _ { 0 }
      }

      if job is :undo {
        reopen(texts(), 1) catch _ {}
      }

      _ = recover(texts()) catch _ { return 1 }
      0
    }),
    _ => meddle() catch e { panic("{e}") },
  )

  if operation == 250 { expect meddled is none }  // So no operation was left out.
  meddled
}

// It's none at the moment when a disk like NFS has no file of that name.
fn open_first() -> io.File? {
  io.open_to_write("texts/a", create: false) catch io.Error { reason: :missing, .. } { none }
}

fn write_and_close(take writer: io.File) { writer.add(" and theirs") }

test "a program that opens a file at any moment, and writes to it later, loses nothing" {
  some(some(writer)) = meddle_during(each(Job.all), open_first) else return
  write_and_close(writer)
  if recover(texts()) is :rolled_back([stranded]) {
    expect state() == "new a and theirs, old b"
    expect texts().read_text(stranded.other_version) == "old a"
  } else {
    expect state() is "old a and theirs, old b" | "new a and theirs, new b"
  }
}

test "a file that's saved at any moment keeps what was saved" {
  if meddle_during(each(Job.all), () => io.save("texts/a", "their a")) is none { return }
  _ = recover(texts())
  expect io.read_text("texts/a") == "their a"
}

test "permissions that are changed at any moment stay so, and the commit is all or nothing" {
  set_time_limit(120s)
  how: Adjustment = each(:flip(0o2004), :give_away)
  some(some(wanted)) = meddle_during(each(Job.all), () => adjust("texts/a", how)) else return
  expect recover(texts()) == :not_needed
  expect access("texts/a") == wanted
  expect state() is "old a, old b" | "new a, new b"
}

test "permissions that are changed after a crash stay so, even if the rollback is cut short too" {
  Disk.supports_swaps = each(true, false)
  commit_half()
  wanted = adjust("texts/a", :flip(0o2004))
  io.sync("texts/a")
  cut = each(0..=50)
  Disk.power_loss_after = cut
  is_done = (recover(texts()) == :rolled_back([])) catch _ { false }
  if cut == 50 { expect is_done }  // So no point was left out.
  Disk.restart(each(0..10))
  expect recover(texts()) is :not_needed | :rolled_back([])
  expect (state(), access("texts/a")) == ("old a, old b", wanted)
}

// Returns the contents of the files below a folder that other users could reach and read.
fn open_to_others(folder: Path) -> List<Text> {
  var found = List<Text>()
  for name in io.list_names(folder) {
    path: Path = "{folder}/{name}"
    details = file_details.metadata(path, follow: false) else continue
    if details.kind is :folder {
      if (details.mode & 0o011) != 0 { found += open_to_others(path) }
    } else if (details.mode & 0o044) != 0 {
      found.push(io.read(path).utf8_lossy())
    }
  }

  found
}

test "others can't read a text from a private folder at any moment" {
  file_details.chmod("texts/sub", 0o700)
  io.make_folders("texts/.concord")  // as gathering does
  meanwhile = meddle_during(each(Job.all), () => open_to_others("texts")) else []
  seen = meanwhile + open_to_others("texts")
  expect not seen.has("old b") and not seen.has("new b")
}

test "an undo doesn't give a text back to its old owner" {
  file_details.chown("texts/sub/b", 1001, none)
  expect commit(texts(), changes) == 1
  file_details.chown("texts/sub/b", each(0, 1002), none)
  wanted = access("texts/sub/b")
  expect reopen(texts(), 1) fails CannotUndo.other_access("sub/b")
  expect recover(texts()) == :not_needed
  expect (state(), access("texts/sub/b")) == ("new a, new b", wanted)
}

test "a commit keeps a text's setgid bit, and can be undone" {
  file_details.chmod("texts/a", 0o2775)
  expect commit(texts(), changes) == 1
  expect access("texts/a") == (0o2775, 0, 0)
  reopen(texts(), 1)
  expect recover(texts()) == :rolled_back([])
  expect (state(), access("texts/a")) == ("old a, old b", (0o2775, 0, 0))
}

// What earlier releases saved.
data OldEntry { name: Text, before: Digest, after: Digest }
data OldManifest { entries: List<OldEntry> }

OldManifest is Bytes

test "a commit by an earlier release can be undone, unless permissions have changed since" {
  file_details.chown("texts/a", 1002, 100)
  file_details.chown("texts/sub/b", 1002, 100)
  file_details.chmod("texts/a", each(0o664, 0o2775))
  (Disk.user, Disk.group) = each((0, 0), (1001, 100), (1002, 100))
  before = access("texts/a")
  expect commit(texts(), changes) == 1
  (mode, _, _) = access("texts/a") else panic("the text is missing")
  file_details.chmod("texts/a", mode & 0o777)
  entries = read_manifest(texts(), ".concord/commit-1").entries.map(entry => {
    OldEntry { name: entry.name, before: entry.before, after: entry.after }
  })

  texts().save(".concord/commit-1/manifest", bytes.encode(OldManifest { entries }))
  if each(none, Adjustment.flip(0o020), :flip(0o1000), :give_away, :regroup) is some(how) {
    _ = adjust("texts/a", how)
    expect reopen(texts(), 1) fails CannotUndo.other_access("a")
  } else {
    reopen(texts(), 1)
    expect recover(texts()) == :rolled_back([])
    expect (state(), access("texts/a")) == ("old a, old b", before)
  }
}

test "if only the old version's permissions have changed, an undo is refused" {
  expect commit(texts(), changes) == 1
  file_details.chmod("texts/.concord/commit-1/0", 0o666)
  expect reopen(texts(), 1) fails CannotUndo.other_access("a")

  // If both have changed alike, as by chmod -R, there's nothing to reverse.
  file_details.chmod("texts/a", 0o666)
  reopen(texts(), 1)
  expect recover(texts()) == :rolled_back([])
  expect (state(), access("texts/a")) == ("old a, old b", (0o666, 0, 0))
}
