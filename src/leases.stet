// Another process, such as a file server, may hold a lease on a file. Opening it then asks for the
// lease back, and waits for up to 45 seconds. These calls ask too, but fail with `busy` at once.
import io { Folder }
import tasks

pub fn open(top: Folder, path: Str) -> io.File { tasks.limit_waits(0s, () => top.open(path)) }

pub fn read(top: Folder, path: Str, max_bytes: Int) -> List<u8> {
  claim before Folder.open(_, opened) { opened == path }
  claim before io.File.read_all(_, most) { most == max_bytes }
  claim if succeeds { io.File.read_all returned result }
  claim if fails { Folder.open failed _ or io.File.read_all failed _ }

  open(top, path).read_all(max_bytes)
}

pub fn is_leased(top: Folder, path: Str) -> Bool {
  _file = open(top, path) catch e { return e.reason is :busy }
  false
}

pub fn is_open_for_writing(top: Folder, path: Str) -> Bool? {
  tasks.limit_waits(0s, () => top.is_open_for_writing(path))
}

// A move opens its file, to sync it. The time limit doesn't cut the syncs short.
pub fn rename(top: Folder, from: Str, to: Str) {
  claim Folder.rename.calls.size <= 1
  claim before Folder.rename(_, source, target) { source == from and target == to }
  claim if succeeds { Folder.rename returned _ } else { Folder.rename failed _ }
  claim if fails io.Error { reason: :missing, .. } {
    Folder.rename failed io.Error { reason: :missing, .. }
  }

  claim never uses files except [Folder.rename]

  tasks.limit_waits(0s, () => top.rename(from, to))
}

pub fn rename_new(top: Folder, from: Str, to: Str) {
  claim Folder.rename_new.calls.size <= 1
  claim before Folder.rename_new(_, source, target) { source == from and target == to }
  claim if succeeds { Folder.rename_new returned _ } else { Folder.rename_new failed _ }

  tasks.limit_waits(0s, () => top.rename_new(from, to))
}
