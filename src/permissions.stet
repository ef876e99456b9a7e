// Who may do what with a file.
import file_details
import io
import unix { FileInfo }
import ./regular_file

// `acl` is the POSIX ACL as Linux stores it, and is empty if the file has none.
pub data Permissions { mode: Int, user: Int, group: Int, acl: List<u8> }

fn acl_of(file: io.File) -> List<u8> {
  match FileInfo.get_attribute(file.handle, "system.posix_acl_access") {
    :ok(acl) => acl
    :failed(:missing | :unsupported) => []
    :failed(reason) => fail file.error(reason)
  }
}

// Returns none unless there's a regular file with this name.
pub fn of(folder: io.Folder, name: Str) -> Permissions? {
  file = folder.open(name) catch e {
    if regular_file.is_absent(e) { return none }
    fail e
  }

  found = file_details.metadata_of(file)
  Permissions { mode: found.mode, user: found.user, group: found.group, acl: acl_of(file) }
}

const setuid = 0o4000
const setgid = 0o2000
const sticky = 0o1000

// Writes a new file `at`, to take the place of `name`, with all of its permissions that this user
// can keep. It isn't synced.
pub fn stage(folder: io.Folder, name: Str, contents: [u8], at: Str) {
  folder.stage(name, contents, at: at, durable: false)

  // That leaves out three bits, two of which would lend another owner's or group's rights.
  original = of(folder, name) else return
  staged = of(folder, at) else fail folder.error(at, :missing)
  var allowed = sticky
  if staged.user == original.user { allowed |= setuid }
  if staged.group == original.group { allowed |= setgid }
  mode = staged.mode | (original.mode & allowed)
  if mode != staged.mode { file_details.set_metadata(folder, at, mode: mode) }
}
