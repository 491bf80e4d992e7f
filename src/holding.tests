import file_details
import system { FakeDisk, FakeLog }
import unix
import ./disk { dropped_files }

with Fs, Disk, FileInfo, FileControl = FakeDisk.new(),
  Log = FakeLog.new(),
  Process = unix.FakeProcess.new()

fn strand(name: Str, contents: [u8], number: Int = 1) {
  Fs.files["drop/{names.in_holding(name, number)}"] = copy contents
}

fn run() -> List<Text> { bring_back_all(Folder.open_to_edit("drop")).sorted() }

test "stranded programs come back, even if their folder has gone, and nothing stays hidden" {
  programs = ["a.bend", "job/parts/b.BEND", "{"c".repeat(250)}.bend"]
  for name in programs { strand(name, name) }
  expect run() == programs.sorted() and dropped_files() == programs.sorted()
  for name in programs { expect Folder.open_to_read("drop").read_text(name) == name }
  expect not io.exists("drop/.crownwatch-holding") and run().is_empty()
}

test "one whose name is taken gets the next, and replaces nothing" {
  Fs.files["drop/a.bend"] = copy "latest".bytes
  strand("a.bend", "first", 1)
  strand("a.bend", "second", 2)
  expect run() == ["a.2.bend", "a.3.bend"]
  expect dropped_files().map(name => io.read_text("drop/{name}")) == ["second", "first", "latest"]
}

test "one doesn't come back to another version's crowning file" {
  Fs.files["drop/a.bend.crowning.json"] = []
  strand("a.bend", "")
  expect run() == ["a.bend"] and dropped_files() == ["a.bend"]
}

test "one whose folder is now a file or a link comes back at the top" {
  name = each("job/a.bend", "job/parts/a.bend")
  strand(name, "")
  if each(false, true) {
    io.save("drop/job", "")
  } else {
    file_details.make_symlink("..", "drop/job")
  }

  expect run() == ["a.bend"] and dropped_files() == ["a.bend", "job"]
  expect not io.exists("drop/.crownwatch-holding")
}

test "one that can't come back is logged and kept, and doesn't hold up the others" {
  for name in ["a.bend", "locked/b.bend", "z.bend"] { strand(name, "") }
  io.make_folders("drop/locked")
  top = Folder.open_to_edit("drop")
  file_details.set_metadata(top, "locked", mode: 0o555)
  expect run() == ["a.bend", "z.bend"]
  expect Log.lines.count(line => line.contains("can't bring back")) == 1

  file_details.set_metadata(top, "locked", mode: 0o755)
  expect run() == ["locked/b.bend"]
}

test "other files in the holding folder are left alone" {
  strand(each(".nfs0001", "Thumbs", "rejected/a.bend"), "")
  expect run().is_empty() and dropped_files().size == 1
}

test "a move that a kill or a failure left unsynced isn't lost when its holding folder is removed" {
  top = Folder.open_or_create("drop")
  held = names.in_holding("job/a.bend", 1)
  for folder in [held.cut_last('/').0, "job", "rejected/job"] { top.make_folders(folder) }
  top.save(held, "program")
  top.rename_new(held, each("job/a.bend", "rejected/job/a.bend", "a.bend"), durable: false)

  _ = run()
  if each(false, true) { top.sync() }
  Disk.restart(each(0..20))
  expect dropped_files().any(name => name.ends_with("a.bend"))
}
