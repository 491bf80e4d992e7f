// Makes the folders that a program is moved to, so that they admit the same people as the ones that
// it came from. permissions.stet says what a twin, a model and a gate are, and what each twin gets.
import file_details
import io { Folder }
import unix { FileControl, FileInfo }
import ./names
import ./permissions { Id, Mode, Permissions }

const acl_attribute = "system.posix_acl_access"

// Setting a list that has only a version number removes it.
const no_acl: List<u8> = [2, 0, 0, 0]

// Makes a twin like its model, and each folder above it like the one as far above the model, until
// either reaches the top. Those that exist already are left alone.
pub fn make(top: Folder, twin_path: Str, model_path: Str) {
  // Permissions are only set on a folder that's still in the holding folder, and nothing else is
  // moved or removed.
  claim before Folder.make_folders(_, path, mode) { path == names.new_folder and mode == 0o700 }
  claim before Folder.remove_folder_if_empty(_, path) { path == names.new_folder }
  claim before Folder.rename_new(_, from) { from == names.new_folder }
  claim never uses files except [
    files.read,
    Folder.sync,
    Folder.remove_folder_if_empty,
    Folder.make_folders,
    give_permissions,
    Folder.rename_new,
  ]

  // A run that was killed may have made it, and not synced that.
  if top.stat(twin_path) is some(stat) and stat.kind is :folder {
    return top.sync(names.folder_of(twin_path))
  }

  // This goes from the top down, so that each twin is made knowing the gates above it.
  var gates = List<Permissions>()
  for level in levels(twin_path, model_path).reversed() {
    model = permissions_at(top, level.model_path)
    if top.stat(level.twin_path) is none {
      make_one(top, level.twin_path, model, gates)
    } else {
      top.sync(names.folder_of(level.twin_path))
    }

    // Every twin is inside the drop folder, so that one is never a gate.
    twin = permissions_at(top, level.twin_path)
    if level.model_path != "" and not permissions.is_as_closed(twin, model, Process.user()) {
      gates.push(model)
    }
  }
}

data Level { twin_path: Str, model_path: Str }

// Returns this twin and its model, and then each pair above them.
fn levels(twin_path: Str, model_path: Str) -> List<Level> {
  var all = List<Level>(), twin = twin_path, model = model_path
  while twin != "" {
    all.push(Level { twin_path: twin, model_path: model })
    if model == "" { break }
    (twin, model) = (names.folder_of(twin), names.folder_of(model))
  }

  all
}

// It's finished out of sight. If a crash left it half made in its place, it would stay that way.
fn make_one(top: Folder, twin_path: Str, model: Permissions, gates: [Permissions]) {
  _ = top.remove_folder_if_empty(names.new_folder, durable: false)
  top.make_folders(names.new_folder, mode: 0o700)
  give_permissions(top.subfolder(names.new_folder), model, gates)
  top.rename_new(names.new_folder, twin_path) catch io.Error { reason: :exists, .. } {}
}

fn give_permissions(twin: Folder, model: Permissions, gates: [Permissions]) {
  // The group and the list come first, since the mode that's safe depends on whether it got them.
  unless_refused(() => file_details.set_metadata(twin, group: model.group))
  unless_refused(() => set_acl(twin, model.acl))
  so_far = permissions_of(twin)
  has_group = so_far.group == model.group and so_far.acl == model.acl

  // This is its mode for as long as the watcher owns it, which may be for good.
  mode = permissions.mode_for(model, gates, has_group)
  unless_refused(() => file_details.set_metadata(twin, mode: mode))

  // The owner comes last, since the watcher may not be able to change a folder that it has given
  // away.
  if so_far.user != model.user and permissions.may_give_owner(model, gates) {
    give_owner(twin, model, mode, watcher: so_far.user)
  }
}

// `mode` is what the twin has now, with full access for the watcher as its owner.
fn give_owner(twin: Folder, model: Permissions, mode: Mode, watcher: Id) {
  // The mode only changes if the owner does, or the watcher would be cutting its own access.
  unless_refused(() => {
    file_details.set_metadata(twin, user: model.user)
    file_details.set_metadata(twin, mode: permissions.mode_once_given(mode, model))
  })

  // A watcher may be allowed to give a folder away, and not to write in other people's. It has to
  // move programs into this one, so then it takes it back, with the mode that it had.
  if FileControl.check_write_access_in(twin.handle, [], false) is :failed(_) {
    file_details.set_metadata(twin, mode: mode, user: watcher)
  }
}

// The watcher may not be allowed to make a change, and some disks have no owners or modes at all.
fn unless_refused(change: fn() fails io.Error) {
  change() catch io.Error { reason: :denied | :unsupported | :invalid, .. } {}
}

fn permissions_at(top: Folder, path: Str) -> Permissions {
  if path == "" { permissions_of(top) } else { permissions_of(top.subfolder(path)) }
}

fn permissions_of(folder: Folder) -> Permissions {
  metadata = file_details.metadata_of(folder)
  Permissions {
    user: metadata.user,
    group: metadata.group,
    mode: metadata.mode,
    acl: acl_of(folder),
  }
}

fn acl_of(folder: Folder) -> List<u8> {
  match FileInfo.get_attribute(folder.handle, acl_attribute) {
    :ok(acl) => acl
    :failed(:missing | :unsupported) => []
    :failed(reason) => fail folder.error("", reason)
  }
}

// A new folder may have inherited a list, which its model doesn't have.
fn set_acl(folder: Folder, acl: [u8]) {
  if acl_of(folder) == acl { return }
  stored = if acl.is_empty() { no_acl[..] } else { acl }
  if FileControl.set_attribute(folder.handle, acl_attribute, stored) is :failed(reason) {
    fail folder.error("", reason)
  }
}
