import file_details
import system { FakeDisk, FakeLog }
import ./disk { dropped_files }
import ./samples { bracket, chute, example_shop }

with Fs, Disk, FileInfo, FileControl = FakeDisk.new(),
  Log = FakeLog.new(),
  Process = unix.FakeProcess.new()

fn new_watcher() -> Watcher {
  Watcher {
    path: "drop",
    top: Folder.open_or_create("drop"),
    in_shop: example_shop(),
    waiting: Pending.new(),
    lister: Lister.new(),
    next_retries: Clock.monotonic(),
  }
}

fn change(kind: unix.ChangeKind, name: Str) -> unix.Change {
  unix.Change { id: 0, kind, is_folder: false, move_id: 0, name: copy name.bytes }
}

fn Watcher.take_due(edit self) -> List<Text> {
  due = @waiting.due_at(Clock.monotonic() + 1s, batch_size)
  for name in due { @waiting.finish(name) }
  due.sorted()
}

fn Watcher.note_and_settle(edit self, name: Str) {
  @note_change(name)
  @settle(name)
}

test "when changes were missed, every program is checked again, even if it looks the same" {
  var watcher = new_watcher()
  watcher.top.save("seen.bend", bracket)
  watcher.note_and_settle("seen.bend")
  watcher.retry_and_list()
  expect watcher.take_due() == ["seen.bend"]

  watcher.top.save("missed.bend", bracket)
  watcher.handle(change(:events_lost, ""))
  expect watcher.take_due() == ["missed.bend", "seen.bend"]
}

test "a crowning file that can't be withdrawn is logged, and its program is still queued" {
  var watcher = new_watcher()
  Fs.files["drop/a.bend.crowning.json/x"] = []
  watcher.handle(change(:written, "a.bend"))
  expect Log.lines.size == 1
    and Log.lines[0].contains("can't remove the old crowning file of a.bend")
  expect watcher.take_due() == ["a.bend"]
}

test "the log tells of limited crowning, a link and a folder that can't be read" {
  var watcher = new_watcher()
  watcher.in_shop.machine.crowning.max_mm = 0.1
  watcher.top.save("a.bend", bracket)
  file_details.make_symlink("a.bend", "drop/link.bend")
  watcher.note_and_settle("a.bend")
  watcher.note_and_settle("link.bend")
  watcher.handle(change(:unreadable, "private"))

  expect dropped_files() == ["a.bend", "a.bend.crowning.json", "link.bend"]
  expect Log.lines == [
    "accepted a.bend, which needs crowning outside the range",
    "skipped link.bend, which isn't a regular file",
    "can't read the folder private",
  ]
}

// With no watch, only the listings find a change, as when another machine writes to a network
// share.
fn Watcher.list_and_settle(edit self) {
  @retry_and_list()
  _ = tasks.sleep(1s)
  for name in @waiting.due_at(Clock.monotonic(), batch_size) { @settle(name) }
}

test "a crowning file that's deleted before any listing has seen it is written again" {
  var watcher = new_watcher()
  watcher.top.save("a.bend", bracket)
  watcher.list_and_settle()
  watcher.top.remove("a.bend.crowning.json")
  watcher.list_and_settle()
  expect dropped_files() == ["a.bend", "a.bend.crowning.json"]
}

test "a program that's moved back before any listing has missed it is checked again" {
  var watcher = new_watcher()
  watcher.top.save("a.bend", chute)
  watcher.list_and_settle()
  watcher.top.rename("rejected/a.bend", "a.bend")
  watcher.list_and_settle()
  expect dropped_files() == ["rejected/a.bend", "rejected/a.bend.reasons.txt"]
}

fn overwrite(name: Path, contents: [u8]) {
  file = io.open_to_write(name)
  file.resize(0)
  file.add(contents)
}

// The same size as the bracket, and three times as thick.
fn overload() -> List<u8> { bracket.replace(`"thickness_mm": 3`, `"thickness_mm": 9`) }

test "an overload that's copied over a program with its size and time is rejected" {
  var watcher = new_watcher()
  overwrite("drop/a.bend", bracket)
  for _ in 0..2 { watcher.list_and_settle() }

  earlier = io.stat("drop/a.bend") else panic("it's accepted")
  overwrite("drop/a.bend", overload())
  file_details.set_metadata(watcher.top, "a.bend", modified: earlier.modified)
  watcher.list_and_settle()
  expect dropped_files() == ["rejected/a.bend", "rejected/a.bend.reasons.txt"]
}

type Step =
  | write_passing
  | write_failing
  | unpack_passing
  | unpack_failing
  | remove_program
  | move_back
  | remove_crowning
  | edit_crowning
  | add_reasons
  | list

// Writes a file as `cp -p` would, from an archive whose files all have the same time.
fn unpack(name: Path, contents: [u8]) {
  overwrite(name, contents)
  packed = system.FileTime.from_seconds(1_700_000_000)
  file_details.set_times(name, packed, packed)
}

fn Watcher.perform(edit self, step: Step) {
  _ = tasks.sleep(1s)
  match step {
    :write_passing => overwrite("drop/a.bend", bracket)
    :write_failing => overwrite("drop/a.bend", overload())
    :unpack_passing => unpack("drop/a.bend", bracket)
    :unpack_failing => unpack("drop/a.bend", overload())
    :remove_program => @top.remove("a.bend")
    :move_back => if @top.exists("rejected/a.bend") { @top.rename("rejected/a.bend", "a.bend") }
    :remove_crowning => @top.remove("a.bend.crowning.json")
    :edit_crowning => overwrite("drop/a.bend.crowning.json", "edited")
    :add_reasons => overwrite("drop/a.bend.reasons.txt", "old")
    :list => @list_and_settle()
  }
}

test "whatever the watch misses, each listing leaves the program accepted or rejected" (
  steps: List<Step>,
) {
  var watcher = new_watcher()
  start: List<Step> = each([], [:unpack_passing, :list, :list])
  for step in start + steps + [:list] {
    passes = watcher.top.exists("a.bend") and watcher.top.read("a.bend") == bracket
    watcher.perform(step)
    if step is not :list { continue }

    expect watcher.top.exists("a.bend") == passes
    expect watcher.top.exists("a.bend.crowning.json") == passes
    if passes {
      expect watcher.top.read_text("a.bend.crowning.json").contains(`"crowning_mm": 0.367`)
      expect not watcher.top.exists("a.bend.reasons.txt")
    }
  }
}
