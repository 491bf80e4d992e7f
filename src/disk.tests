// Helpers that set up the drop folder on a test's disk, and read it back. A program's name is its
// path below drop/.
import file_details
import io { Folder }

pub fn drop_in(name: Str, contents: [u8]) {
  top = Folder.open_or_create("drop")
  if name.cut_last('/') is (folder, some(_)) { top.make_folders(folder) }
  top.save(name, contents)
}

pub fn text_of(name: Str) -> Text { Folder.open_to_read("drop").read_text(name) }

// Every file below drop/, in order.
pub fn dropped_files() -> List<Text> {
  entries = io.walk("drop", _ => true)
  entries.filter(entry => entry.stat.kind is not :folder).map(entry => entry.name).sorted()
}

// Unless a test says otherwise, the folder is a programmer's, and has their team's group.
pub fn set_folder(path: Path, mode: Int, user: Int = 1234, group: Int = 4321) {
  io.make_folders(path)
  file_details.set_metadata(Folder.open_to_edit(path), mode: mode, user: user, group: group)
}

pub fn mode_owner_and_group(path: Path) -> (Int, Int, Int) {
  folder = file_details.metadata(path, false) else panic("it's missing")
  (folder.mode, folder.user, folder.group)
}

// A value for a FakeDisk's `failing_calls`, which lets this many more file calls through and fails
// all the rest. What that leaves on the disk is what a kill at that moment would.
pub fn all_calls_after(calls: Int) -> List<Int> { [calls] + List.filled(10_000, 0) }
