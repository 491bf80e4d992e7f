// Finds the folders whose programs this watcher mustn't check, where a name alone doesn't show it.
import error
import io { Folder }
import ./names

// A subfolder may have a watcher of its own, for another machine. That one holds its folder's lock,
// but so may any other process.
pub fn refuse_locked_folder(top: Folder, name: Str) {
  claim if fails { Folder.lock failed io.Error { reason: :busy, .. } }

  for at, byte in name.bytes {
    if byte == '/' and is_locked(top, name[..at]) {
      fail error.other("the folder {name[..at]} is locked, perhaps by another watcher")
    }
  }
}

// If the folder can't be opened, the check has to go ahead, and withdraw the crowning file.
fn is_locked(top: Folder, folder: Str) -> Bool {
  subfolder = top.subfolder(folder) catch _ { return false }
  _lock = subfolder.lock(0s, shared: true) catch e { return e.reason is :busy }
  false
}

// On a disk that ignores capitals, such as a Windows share, the rejected folder may be listed as
// `Rejected`. On any other disk, that's an ordinary folder.
pub fn is_among_the_rejected(top: Folder, name: Str) -> Bool {
  claim if succeeds and result { name.cut('/').0.equals_no_case_ascii("rejected") }

  folder = name.cut('/').0
  folder.equals_no_case_ascii(names.rejected_folder)
    and top.stat(folder) is some(named)
    and top.stat(names.rejected_folder) is some(rejected)
    and named.is_same_file(rejected)
}
