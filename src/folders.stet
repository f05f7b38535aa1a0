// Makes the folder for histories, and decides whether a folder can be trusted. The library's own
// checks write remarks to standard error, which cron would mail after every run.
import codec
import file_details
import io
import system
import unix { Metadata }

const root_user = 0

// Bits of a mode.
const group_can_write = 0o020
const all_can_write = 0o002
const others_have_access = 0o077
const sticky = 0o1000

// Does what io.make_private_folders does, without its remark. A folder that exists keeps its mode.
// Fails with :denied if another user may have planted it.
pub fn prepare(folder: Path) fails io.Error {
  system.private_file_modes()
  io.make_folders(folder)

  path = ending_in_name(folder)
  entry = file_details.metadata(path, follow: false) else fail io.error(folder, :missing)
  target = file_details.metadata(path, follow: true) else fail io.error(folder, :missing)
  if may_be_planted(entry, target, parent_metadata(path), Process.user()) {
    fail io.error(folder, :denied)
  }
}

// Returns false on a disk that ignores modes and lets other users in, as FAT and SMB mounts often
// do. Ask before you create a private file, since the runtime would go ahead there, with a remark.
pub fn keeps_files_private(folder: Path) -> Bool fails io.Error {
  path: Path = "{folder}/.hush-{codec.hex(Random.bytes(16))}"
  probe = io.lock(path, 0s)  // This creates a file with mode 600, and makes no such remark.
  io.remove(path, durable: false)
  file_details.metadata_of(probe.file).mode & others_have_access == 0
}

// `entry` is what has the folder's name in `parent`: either `target` itself, or a link to it.
fn may_be_planted(entry: Metadata, target: Metadata, parent: Metadata, user: Int) -> Bool {
  // Anyone could have swapped the link for another.
  if entry.kind is :link and parent.mode & (all_can_write | sticky) == all_can_write { return true }

  if is_guarded(parent, user) { return false }
  trusted = [user, root_user, parent.user]
  not trusted.has(entry.user) or not trusted.has(target.user)
}

// Whether all that's in a folder is there by the will of `user` or root. A user's own folder may be
// open to its group, as a umask of 002 leaves it.
fn is_guarded(folder: Metadata, user: Int) -> Bool {
  if folder.user == root_user { return folder.mode & (group_can_write | all_can_write) == 0 }
  folder.user == user and folder.mode & all_can_write == 0
}

// The program's limits don't cover the folder above, so it can't be named by a path of its own.
fn parent_metadata(path: Path) -> Metadata fails io.Error {
  match FileInfo.open_parent(path, :read) {
    :ok(parent) => file_details.metadata_of(parent)
    :failed(reason) => fail io.error(path, reason)
  }
}

// Respells a path such as a/b/. or a/b/c/.. so that it ends in the folder's own name, since it
// would otherwise count as its own parent. A plain . does, so the working folder is always trusted.
fn ending_in_name(folder: Path) -> Path fails io.Error {
  if folder.name() is not none { return folder }
  var text = folder.display()
  while text.size > 1 and (text.ends_with("/") or text.ends_with("/.")) { _ = text.pop() }
  if text == ".." or text.ends_with("/..") { text = io.real_path(folder) }
  system.any_path(text)
}
