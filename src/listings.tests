import file_details
import system { FakeDisk, FakeLog }

with Fs, Disk, FileInfo, FileControl = FakeDisk.new(), Log = FakeLog.new()

test "a listing reports what has come, changed, gone or been requested" {
  top = Folder.open_or_create("drop")
  programs = ["a.bend", "b.bend", "c.bend", "d.bend"]
  files = programs.flat_map(name => [copy name, names.crowning_file(name)])
  for name in files + ["other.txt"] { top.save(name, "") }
  var lister = Lister.new()
  expect lister.changes(top, _ => false) == files
  expect lister.changes(top, _ => false).is_empty()

  top.save("a.bend", "longer")
  top.remove("b.bend")
  lister.request("c.bend")
  expect lister.changes(top, _ => false).sorted()
    == ["a.bend", "b.bend", "c.bend", "c.bend.crowning.json"]
}

test "a request lasts for one listing, and a file that has gone by then isn't reported" {
  top = Folder.open_or_create("drop")
  for name in ["a.bend", "a.bend.crowning.json", "b.bend"] { top.save(name, "") }
  var lister = Lister.new()
  _ = lister.changes(top, _ => false)

  for name in ["a.bend", "b.bend"] { lister.request(name) }
  top.remove("b.bend")
  expect lister.changes(top, _ => false) == ["a.bend", "a.bend.crowning.json"]
  expect lister.changes(top, _ => false).is_empty()
}

test "a listing reports a program for as long as it has reasons beside it, or no crowning file" {
  top = Folder.open_or_create("drop")
  for name in [
    "a.bend", "a.bend.crowning.json", "a.bend.reasons.txt", "b.bend.reasons.txt", "c.bend",
    "link.bend.reasons.txt",
  ] {
    top.save(name, "")
  }

  file_details.make_symlink("a.bend", "drop/link.bend")
  var lister = Lister.new()
  _ = lister.changes(top, _ => false)
  expect lister.changes(top, _ => false) == ["a.bend", "c.bend"]
  expect lister.changes(top, name => name == "a.bend") == ["c.bend"]  // unless it's set aside
}

test "a folder that can't be read is logged once, and doesn't hide the others" {
  Fs.files["drop/private/a.bend"] = []
  Fs.files["drop/public/a.bend"] = []
  Fs.files["drop/public/a.bend.crowning.json"] = []
  top = Folder.open_to_edit("drop")
  file_details.set_metadata(top, "private", mode: 0)
  var lister = Lister.new()
  expect lister.changes(top, _ => false) == ["public/a.bend", "public/a.bend.crowning.json"]
  expect lister.changes(top, _ => false).is_empty() and Log.lines.size == 1
}
