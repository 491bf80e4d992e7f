// Makes the folders that a program is moved to, so that they admit the same people as the ones that
// it came from.
import file_details
import io { Folder }
import unix { FileControl, FileInfo }
import ./names
import ./permissions { Id, Permissions }

const acl_attribute = "system.posix_acl_access"

// Setting a list that has only a version number removes it.
const no_acl: List<u8> = [2, 0, 0, 0]

// Makes `folder` like `model`, and each folder above it like the one as far above `model`, until
// either reaches the top. Those that exist already are left alone.
pub fn make(top: Folder, folder: Str, model: Str) {
  // Permissions are only set on a folder that's still in the holding folder, and nothing else is
  // moved or removed.
  claim before Folder.make_folders(_, path, mode) { path == names.new_folder and mode == 0o700 }
  claim before Folder.remove_folder_if_empty(_, path) { path == names.new_folder }
  claim before Folder.rename_new(_, from) { from == names.new_folder }
  claim never uses files except [
    files.read,
    Folder.sync,
    Folder.remove_folder_if_empty,
    Folder.make_folders,
    give_permissions,
    Folder.rename_new,
  ]

  // A run that was killed may have made it, and not synced that.
  if top.stat(folder) is some(stat) and stat.kind is :folder {
    return top.sync(names.folder_of(folder))
  }

  var gates = List<Permissions>()
  for (twin, original) in levels(folder, model).reversed() {
    wanted = permissions_at(top, original)
    if top.stat(twin) is none {
      make_one(top, twin, wanted, gates)
    } else {
      top.sync(names.folder_of(twin))
    }

    // Every twin is inside the drop folder, so that one needs nothing to keep people out for it.
    found = permissions_at(top, twin)
    if original != "" and not permissions.is_as_closed(found, wanted, Process.user()) {
      gates.push(wanted)
    }
  }
}

fn levels(folder: Str, model: Str) -> List<(Str, Str)> {
  var pairs = List<(Str, Str)>(), twin = folder, original = model
  while twin != "" {
    pairs.push((twin, original))
    if original == "" { break }
    (twin, original) = (names.folder_of(twin), names.folder_of(original))
  }

  pairs
}

// It's finished out of sight. If a crash left it half made in its place, it would stay that way.
fn make_one(top: Folder, folder: Str, wanted: Permissions, gates: [Permissions]) {
  _ = top.remove_folder_if_empty(names.new_folder, durable: false)
  top.make_folders(names.new_folder, mode: 0o700)
  give_permissions(top.subfolder(names.new_folder), wanted, gates)
  top.rename_new(names.new_folder, folder) catch io.Error { reason: :exists, .. } {}
}

// The owner comes last, since the watcher may not be able to change a folder that it has given
// away.
fn give_permissions(twin: Folder, wanted: Permissions, gates: [Permissions]) {
  unless_refused(() => file_details.set_metadata(twin, group: wanted.group))
  unless_refused(() => set_acl(twin, wanted.acl))
  found = permissions_of(twin)
  has_group = found.group == wanted.group and found.acl == wanted.acl
  mode = permissions.mode_for(wanted, gates, has_group)
  unless_refused(() => file_details.set_metadata(twin, mode: mode))
  if found.user == wanted.user or not permissions.may_give_owner(wanted, gates) { return }

  unless_refused(() => {
    file_details.set_metadata(twin, user: wanted.user)
    file_details.set_metadata(twin, mode: mode & (wanted.mode | ~0o700))
  })

  if FileControl.check_write_access_in(twin.handle, [], false) is :failed(_) {
    file_details.set_metadata(twin, mode: mode, user: found.user)
  }
}

// The watcher may not be allowed to make a change, and some disks have no owners or modes at all.
fn unless_refused(change: fn() fails io.Error) {
  change() catch io.Error { reason: :denied | :unsupported | :invalid, .. } {}
}

fn permissions_at(top: Folder, path: Str) -> Permissions {
  if path == "" { permissions_of(top) } else { permissions_of(top.subfolder(path)) }
}

fn permissions_of(folder: Folder) -> Permissions {
  metadata = file_details.metadata_of(folder)
  Permissions {
    user: metadata.user,
    group: metadata.group,
    mode: metadata.mode,
    acl: acl_of(folder),
  }
}

fn acl_of(folder: Folder) -> List<u8> {
  match FileInfo.get_attribute(folder.handle, acl_attribute) {
    :ok(acl) => acl
    :failed(:missing | :unsupported) => []
    :failed(reason) => fail folder.error("", reason)
  }
}

// A new folder may have inherited a list, which its model doesn't have.
fn set_acl(folder: Folder, acl: [u8]) {
  if acl_of(folder) == acl { return }
  stored = if acl.is_empty() { no_acl[..] } else { acl }
  if FileControl.set_attribute(folder.handle, acl_attribute, stored) is :failed(reason) {
    fail folder.error("", reason)
  }
}
