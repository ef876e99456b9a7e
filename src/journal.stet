// Replaces several files in one commit, which happens entirely or not at all.
//
// A commit is a folder with a manifest, and a slot for each file. Its name says how far it has got:
//
//   draft      The slots are being filled with the new versions, or the folder is being removed.
//   pending    The slots are being exchanged with the files. If it's found so, it's rolled back.
//   commit-N   It's done, and the slots hold the old versions.
//   rescued-N  It was rolled back, but for files that had changed. Their other versions are here.
//
// Files are exchanged and not overwritten, because other programs ignore our lock. If one saves a
// file at the last instant, its version ends up in the slot, where we see it and put it back.
import bytes { Bytes }
import file_changes
import file_details
import io
import sha256
import ./permissions { Permissions }
import ./regular_file

pub const home = ".concord"
const draft = ".concord/draft"
pub const pending = ".concord/pending"

// The other folders have one of these prefixes, and a number.
const done_prefix = "commit-"
const rescued_prefix = "rescued-"

fn numbered(prefix: Str, number: Int) -> Text { "{home}/{prefix}{number}" }

fn manifest_in(commit_folder: Str) -> Text { "{commit_folder}/manifest" }

fn slot_in(commit_folder: Str, index: Int) -> Text { "{commit_folder}/{index}" }

// Where a file waits during an exchange that takes several steps.
fn aside_of(slot: Str) -> Text { "{slot}.aside" }

// Where a copy is made that will take the slot's place.
fn spare_of(slot: Str) -> Text { "{slot}.spare" }

fn parent_of(name: Str) -> Text {
  (parent, last) = name.cut_last('/')
  if last is none { "" } else { parent }
}

// `before` and `after` differ.
pub data Change { name: Text, before: Text, after: Text }

type Digest = [u8; 32]

// The two versions' permissions differ if the user couldn't keep the owner or the group. Earlier
// releases saved neither, which only `as_committed` has to allow for.
data Entry {
  name: Text,
  before: Digest,
  after: Digest,
  old_permissions: Permissions? = none,
  new_permissions: Permissions? = none,
}

// This release always saves the new version's permissions, since it made that file itself.
fn Entry.is_from_earlier_release(self) -> Bool { @new_permissions is none }

data Manifest { entries: List<Entry> }

Manifest is Bytes { is_saved = true }

fn read_manifest(folder: io.Folder, commit_folder: Str) -> Manifest {
  name = manifest_in(commit_folder)
  bytes.try_decode<Manifest>(folder.read(name)) else fail folder.error(name, :invalid)
}

// Returns none unless there's a regular file with this name.
fn digest_of(folder: io.Folder, name: Str) -> Digest? {
  contents = folder.read(name) catch e {
    if regular_file.is_absent(e) { return none }
    fail e
  }

  sha256.sha256(contents)
}

// Returns a number that's above those of all the folders named `prefix` and a number.
fn next_number(folder: io.Folder, prefix: Str) -> Int {
  taken =
    folder.list_names(home).filter_map(name => u32.of(try (try name.strip_prefix(prefix)).to_int()))
  Int(taken.max() else 0) + 1
}

fn exchange(folder: io.Folder, slot: Str, name: Str) {
  if folder.swap(slot, name) { return }

  // Some disks, such as NFS, can't do it in one step. None of these three overwrites anything.
  folder.rename_new(name, aside_of(slot))
  folder.rename_new(slot, name)
  folder.rename_new(aside_of(slot), slot)
}

// Finishes or undoes an exchange that stopped between its steps. Returns false if it can do
// neither, because somebody has made a new file with that name.
fn mend_exchange(folder: io.Folder, slot: Str, name: Str) -> Bool {
  aside = aside_of(slot)
  if not folder.exists(aside) { return true }

  // On such a disk a move is a link and then a removal, so a file may have been left with two
  // names.
  if not folder.exists(slot) or digest_of(folder, slot) == digest_of(folder, name) {
    folder.rename(aside, slot)
  } else if not folder.exists(name) {
    folder.rename_new(aside, name)
  }

  in_aside = digest_of(folder, aside)
  if in_aside == digest_of(folder, name) or in_aside == digest_of(folder, slot) {
    folder.remove(aside)
  }

  not folder.exists(aside)
}

fn fill_slot(folder: io.Folder, slot: Str, change: Change) -> Entry {
  claim if succeeds {
    result.name == change.name and result.before == sha256.sha256(change.before)
  }

  old_permissions = permissions.of(folder, change.name)
  permissions.stage(folder, change.name, change.after, at: slot)
  Entry {
    name: change.name,
    before: sha256.sha256(change.before),
    after: sha256.sha256(change.after),
    old_permissions,
    new_permissions: permissions.of(folder, slot) else fail folder.error(slot, :missing),
  }
}

fn prepare(folder: io.Folder, changes: [Change]) -> Manifest {
  // A commit is only pending once all that it takes to roll it back is on the disk.
  claim before io.Folder.rename(_, _, _, _, _) { io.Folder.sync_tree returned _ }
  claim before io.Folder.sync_tree(_, _) { io.Folder.save returned _ }
  claim after io.Folder.sync_tree(_, _) returned _ { io.Folder.stage never called }
  claim if succeeds { io.Folder.rename returned _ }

  // It has an entry for each change.
  claim if succeeds {
    result.entries.size == changes.size and every at, entry in result.entries {
      entry.name == changes[at].name and entry.before == sha256.sha256(changes[at].before)
    }
  }

  folder.make_folders(draft, mode: 0o700)  // A text may be private only because its folder is.
  manifest = Manifest {
    entries: List.filled_by(changes.size, at => fill_slot(folder, slot_in(draft, at), changes[at])),
  }

  folder.save(manifest_in(draft), bytes.encode(manifest), durable: false)
  folder.sync_tree(draft)
  folder.rename(draft, pending)
  manifest
}

// What another program may have done to a file at the last instant before it was moved to its slot.
type Meddling = opened | saved | changed_permissions

fn find_meddling(
  folder: io.Folder,
  slot: Str,
  digest: Digest,
  expected: Permissions?,
) -> Meddling? {
  if folder.is_open_for_writing(slot) == true { return :opened }
  if digest_of(folder, slot) != digest { return :saved }
  if permissions.of(folder, slot) != expected { return :changed_permissions }
  none
}

fn install(folder: io.Folder, slot: Str, entry: Entry) {
  // The version that's taken out is the one that was read, has the permissions that were copied,
  // and isn't known to be open for writing.
  claim if succeeds { exchange returned _ }
  claim if succeeds {
    after exchange(_, _, _) returned _ {
      (any digest_of(_, name) returned found { name == slot and found == entry.before })
        and (any permissions.of(_, name) returned found {
          name == slot and found == entry.old_permissions
        })
        and any io.Folder.is_open_for_writing(_, name) returned is_open {
          name == slot and is_open != true
        }
    }
  }

  if digest_of(folder, entry.name) != entry.before { fail folder.error(entry.name, :changed) }
  exchange(folder, slot, entry.name)
  match find_meddling(folder, slot, entry.before, entry.old_permissions) {
    none => {}
    :opened => fail folder.error(entry.name, :busy)
    :saved | :changed_permissions => fail folder.error(entry.name, :changed)
  }
}

// Returns the commit's number. After a failure, call `recover`.
pub fn commit(folder: io.Folder, changes: [Change]) -> Int {
  // No file is touched until the commit is pending. It only succeeds if every file was put in
  // place, and was found to hold the text that its change was made from.
  claim before exchange(_, _, _) { prepare returned _ }
  claim if succeeds { install never failed }
  claim if succeeds {
    every change in changes {
      any install(_, _, entry) returned _ {
        entry.name == change.name and entry.before == sha256.sha256(change.before)
      }
    }
  }

  manifest = prepare(folder, changes)
  for index, entry in manifest.entries { install(folder, slot_in(pending, index), entry) }

  number = next_number(folder, done_prefix)
  folder.rename(pending, numbered(done_prefix, number))
  number
}

// Returns the entry with the permissions that the commit left on both versions. For an earlier
// release, they're worked out from the commit's files, if those are still there. It gave the new
// version the old one's, without any setuid, setgid or sticky bit, and only root kept the owner.
fn as_committed(folder: io.Folder, slot: Str, entry: Entry) -> Entry {
  if not entry.is_from_earlier_release() { return entry }
  old_version = permissions.of(folder, slot) else return entry
  manifest = permissions.of(folder, manifest_in(parent_of(slot))) else return entry
  user = if manifest.user == 0 { old_version.user } else { manifest.user }
  Entry {
    ..entry,
    old_permissions: old_version,
    new_permissions: Permissions { ..old_version, mode: old_version.mode & 0o777, user },
  }
}

// If the text's permissions have changed since it was installed, gives the old version the same.
// That takes a copy, since the old file may be another user's, or have other names.
fn pass_on_permissions(folder: io.Folder, slot: Str, entry: Entry) {
  old_version = permissions.of(folder, slot) else return
  now = permissions.of(folder, entry.name)
  if now == old_version or now == as_committed(folder, slot, entry).new_permissions { return }

  if folder.is_open_for_writing(slot) == true { fail folder.error(entry.name, :busy) }
  spare = spare_of(slot)
  folder.remove(spare)
  permissions.stage(folder, entry.name, folder.read(slot), at: spare)
  folder.sync(spare)
  folder.rename(spare, slot)
}

fn is_installed(folder: io.Folder, slot: Str, entry: Entry) -> Bool {
  digest_of(folder, slot) != entry.after and digest_of(folder, entry.name) == entry.after
}

// Exchanges the new version for the old. The slot is about to be removed, so if another program has
// meddled with the new version, that goes back in place.
fn uninstall(folder: io.Folder, slot: Str, entry: Entry) -> Meddling? {
  seen = permissions.of(folder, entry.name)
  pass_on_permissions(folder, slot, entry)
  exchange(folder, slot, entry.name)
  meddling = find_meddling(folder, slot, entry.after, seen)
  if meddling is not none { exchange(folder, slot, entry.name) }
  meddling
}

// Whether the slot holds only our own new version, or a copy of what's in place.
fn may_discard(folder: io.Folder, slot: Str, entry: Entry) -> Bool {
  in_slot = digest_of(folder, slot)
  in_slot == entry.after or in_slot == digest_of(folder, entry.name)
}

// Returns false if somebody has changed the new version, which is then left where it is.
fn restore(folder: io.Folder, slot: Str, entry: Entry) -> Bool {
  // Each round passes on the text's latest permissions. So there's only another if somebody changes
  // them yet again during this one, and it ends as soon as they stop.
  while is_installed(folder, slot, entry) {
    match uninstall(folder, slot, entry) {
      :changed_permissions => continue
      :opened => fail folder.error(entry.name, :busy)
      none | :saved => return may_discard(folder, slot, entry)
    }
  }

  if folder.is_open_for_writing(slot) == true { fail folder.error(entry.name, :busy) }
  may_discard(folder, slot, entry)
}

// A file that couldn't be rolled back, and where its other version is.
pub data Stranded { name: Text, other_version: Text }

fn roll_back(folder: io.Folder) -> List<Stranded> {
  // The commit stays pending until the restored files are on the disk.
  claim before io.Folder.rename(_, from, _, _, _) {
    from != pending or file_changes.sync_reachable returned _
  }

  manifest = read_manifest(folder, pending)
  rescued = numbered(rescued_prefix, next_number(folder, rescued_prefix))
  var stranded = List<Stranded>()
  for index, entry in manifest.entries {
    (slot, kept) = (slot_in(pending, index), slot_in(rescued, index))
    if not mend_exchange(folder, slot, entry.name) {
      stranded.push(Stranded { name: entry.name, other_version: aside_of(kept) })
    } else if not restore(folder, slot, entry) {
      stranded.push(Stranded { name: entry.name, other_version: kept })
    }
  }

  // An earlier run may have been killed between restoring a file and syncing its folder.
  parents = Set.of(manifest.entries.map(entry => parent_of(entry.name)))
  file_changes.sync_reachable(folder, parents.keys())
  folder.rename(pending, if stranded.is_empty() { draft } else { rescued })
  stranded
}

pub type CannotUndo =
  | no_commit(number: Int)
  | changed_since(name: Text)
  | damaged(name: Text)
  | other_access(name: Text)

pub CannotUndo is Shown {
  fn text(self) -> LogLine {
    match self {
      :no_commit(number) => "there's no commit {number}"
      :changed_since(name) => "{name} has changed since that commit, so nothing was undone"
      :damaged(name) => "the old version of {name} is gone or changed, so nothing was undone"
      :other_access(name) => {
        "{name} has another mode, owner, group or ACL now, so nothing was undone"
      }
    }
  }
}

// Whether to put the old version back would reverse no change to the text's permissions, and make
// none either. It's a file of its own, so it brings its permissions with it.
fn may_go_back(folder: io.Folder, slot: Str, entry: Entry) -> Bool {
  (old_version, now) = (permissions.of(folder, slot), permissions.of(folder, entry.name))
  if now == old_version { return true }
  committed = as_committed(folder, slot, entry)
  old_version == committed.old_permissions and now == committed.new_permissions
}

// Marks a commit as unfinished, so that `recover` rolls it back.
pub fn reopen(folder: io.Folder, number: Int) {
  done = numbered(done_prefix, number)
  if not folder.exists(done) { fail CannotUndo.no_commit(number) }
  for index, entry in read_manifest(folder, done).entries {
    slot = slot_in(done, index)
    if digest_of(folder, entry.name) != entry.after { fail CannotUndo.changed_since(entry.name) }
    if digest_of(folder, slot) != entry.before { fail CannotUndo.damaged(entry.name) }
    if folder.is_open_for_writing(entry.name) == true { fail folder.error(entry.name, :busy) }
    if not may_go_back(folder, slot, entry) { fail CannotUndo.other_access(entry.name) }
  }

  folder.rename(done, pending)
}

pub type Recovery = not_needed | rolled_back(List<Stranded>)

// Clears up after a commit that didn't finish. Call it, under the lock, before reading any file.
pub fn recover(folder: io.Folder) -> Recovery {
  if not folder.exists(home) { return :not_needed }

  // An earlier run may have renamed a commit, and not lived to make that last.
  folder.sync(home)
  recovery: Recovery = if folder.exists(pending) {
    :rolled_back(roll_back(folder))
  } else {
    :not_needed
  }

  if folder.exists(draft) { folder.remove_tree(draft) }
  recovery
}
