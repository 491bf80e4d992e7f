import file_details
import sim
import system { FakeDisk, FakeLog }
import unix
import ./disk { all_calls_after, drop_in, dropped_files, set_folder, text_of }
import ./holding
import ./looks
import ./samples { bracket, chute, example_shop }

with Fs, Disk, FileInfo, FileControl = FakeDisk.new(),
  Log = FakeLog.new(),
  Process = unix.FakeProcess.new()

pub fn run(name: Str, in_shop: Shop = example_shop()) -> Outcome {
  top = Folder.open_to_edit("drop")
  settle(top, in_shop, name, versions.of(top, name), is_fresh: false)
}

// Some tests stop a check at every point, so they have to count past its last one. A rejection
// makes about 130 file calls, and 90 more for each folder that the program is in, which is two at
// most.
pub const most_calls = 320

// A power cut is counted in just the calls that change the disk. A rejection from one folder makes
// about 60 of those, and an acceptance about 10.
pub const most_rejection_changes = 80
const most_acceptance_changes = 20

// Each seed has the disk keep a different part of what wasn't synced.
pub fn restart_in_each_way() { Disk.restart(each(0..8)) }

test "the longest rejection in these tests is over before they stop counting its calls" {
  drop_in("job/parts/a.bend", chute)
  set_folder("drop/job", 0o2775)
  set_folder("drop/job/parts", 0o2775)
  Fs.failing_calls = all_calls_after(most_calls)
  expect run("job/parts/a.bend") == :rejected("rejected/job/parts/a.bend")
}

test "a program that passes gets a crowning file beside it, once" {
  drop_in("job/a.bend", bracket)
  expect run("job/a.bend") == :accepted(is_limited: false)
  expect dropped_files() == ["job/a.bend", "job/a.bend.crowning.json"]
  expect text_of("job/a.bend.crowning.json").contains(`"crowning_mm": 0.367`)
  expect run("job/a.bend") == :nothing_to_do
}

test "a program that fails is moved, and keeps its subfolder" {
  drop_in("job/a.bend", chute)
  expect run("job/a.bend") == :rejected("rejected/job/a.bend")
  expect dropped_files() == ["rejected/job/a.bend", "rejected/job/a.bend.reasons.txt"]
  expect text_of("rejected/job/a.bend").bytes == chute
  expect text_of("rejected/job/a.bend.reasons.txt").contains("2 of 3 bends failed")
}

// These are the calls to the system. A save opens a draft, and then publishes it under its name.
test "the reasons are on the disk, and the crowning is gone, before the program is moved" {
  Fs.files["drop/a.bend"] = copy chute
  Fs.files["drop/a.bend.crowning.json"] = copy "for an earlier version".bytes
  for folder in ["rejected", ".crownwatch-holding/1"] {
    Folder.open_to_edit("drop").make_folders(folder)
  }

  _ = run("a.bend")

  // The first move takes it out of sight, and the second puts it in the rejected folder.
  expect Fs.rename.calls.size == 1 and FileControl.rename_new_in.calls.size == 1
  expect before FileControl.rename_new_in(from: moved) {
    moved == "a.bend".bytes and Fs.rename returned :done
  }

  expect before Fs.rename {
    Disk.draft(name: "a.bend.reasons.txt".bytes) called
      and Disk.publish returned :done
      and after Disk.publish returned _ { Disk.sync_yielding returned :done }
  }

  expect before Disk.publish {
    FileControl.remove_in(name: "a.bend.crowning.json".bytes) returned :done
  }
}

test "a program that has changed since the earlier look waits, with no crowning file" {
  drop_in("a.bend", bracket)
  _ = run("a.bend")
  top = Folder.open_to_edit("drop")
  earlier = versions.of(top, "a.bend")
  drop_in("a.bend", each(bracket, chute))
  expect settle(top, example_shop(), "a.bend", earlier, is_fresh: true) == :not_ready
  expect dropped_files() == ["a.bend"]
}

test "an earlier rejected program of the same name is kept" {
  for contents in [chute, "second".bytes, "third".bytes] {
    drop_in("a.bend", contents)
    _ = run("a.bend")
  }

  expect text_of("rejected/a.bend").bytes == chute
  expect text_of("rejected/a.bend.reasons.txt").contains("Bend 3")
  expect text_of("rejected/a.2.bend") == "second" and text_of("rejected/a.3.bend") == "third"
  expect dropped_files().size == 6
}

test "a program isn't rejected to a name that has an old crowning file" {
  drop_in("job/a.bend", bracket)
  _ = run("job/a.bend")

  // Someone pulls the job by hand, and a programmer takes the program back to change it.
  io.make_folders("drop/rejected")
  io.rename("drop/job", "drop/rejected/job")
  io.remove("drop/rejected/job/a.bend")
  drop_in("job/a.bend", chute)

  :rejected(target) = run("job/a.bend") else panic("it should be rejected")
  expect dropped_files().has(target) and dropped_files().has("{target}.reasons.txt")
  expect not dropped_files().has("{target}.crowning.json")
}

test "a corrected program leaves the rejected version and its reasons alone" {
  drop_in("a.bend", chute)
  _ = run("a.bend")
  drop_in("a.bend", bracket)
  expect run("a.bend") == :accepted(is_limited: false)
  expect dropped_files()
    == ["a.bend", "a.bend.crowning.json", "rejected/a.bend", "rejected/a.bend.reasons.txt"]
}

test "a program that's moved back and passes loses its reasons" {
  var weak = example_shop()
  weak.machine.max_t_per_m = 1
  drop_in("a.bend", bracket)
  expect run("a.bend", weak) == :rejected("rejected/a.bend")
  io.rename("drop/rejected/a.bend", "drop/a.bend")
  expect run("a.bend") == :accepted(is_limited: false)
  expect dropped_files() == ["a.bend", "a.bend.crowning.json"]
}

test "a crowning file that's wrong is replaced, and one with no program is removed" {
  drop_in("a.bend", bracket)
  drop_in("a.bend.crowning.json", each("", "x".repeat(10_000)))
  expect run("a.bend") == :accepted(is_limited: false)
  io.remove("drop/a.bend")
  expect run("a.bend") == :nothing_to_do and dropped_files().is_empty()
}

test "a full disk leaves a program where it is, with no crowning file" {
  drop_in("a.bend", each(bracket, chute))
  drop_in("a.bend.crowning.json", "old")
  Fs.free_bytes = 0
  expect run("a.bend") fails io.Error { reason: :full, .. }
  expect dropped_files() == ["a.bend"]
}

test "old crowning values don't stay when the rejected folder can't be looked at" {
  drop_in("a.bend", each(bracket, chute))
  drop_in("a.bend.crowning.json", "old")
  file_details.make_symlink("../elsewhere", "drop/rejected")
  expect run("a.bend") fails io.Error { reason: :link, .. }
  expect dropped_files() == ["a.bend", "rejected"]
}

test "a program that can't be read loses its crowning file" {
  drop_in("a.bend", bracket)
  _ = run("a.bend")
  Fs.denied = ["drop/a.bend"]
  expect run("a.bend") fails io.Error { reason: :denied, .. }
  expect not Fs.files.has("drop/a.bend.crowning.json")
}

test "links are neither followed nor written through" {
  drop_in("a.bend", bracket)
  io.save("outside", bracket)
  file_details.make_symlink("../outside", "drop/a.bend.crowning.json")
  file_details.make_symlink("../outside", "drop/link.bend")
  expect run("a.bend") == :accepted(is_limited: false) and run("link.bend") == :not_a_file
  expect io.read("outside") == bracket
  expect dropped_files() == ["a.bend", "a.bend.crowning.json", "link.bend"]
}

test "a name with no room for a crowning file is rejected" {
  name = "{"a".repeat(250)}.bend"
  drop_in(name, bracket)
  :rejected(target) = run(name) else panic("it should be rejected")
  expect text_of(names.reasons_file(target)).contains("name is too long")
}

test "a name with room for reasons and none for a crowning file loses its old reasons" {
  name = "{"a".repeat(238)}.bend"
  drop_in(name, bracket)
  drop_in("{name}.reasons.txt", "old")
  :rejected(target) = run(name) else panic("it should be rejected")
  expect dropped_files() == [target, "{target}.reasons.txt"]
}

test "reasons beside a link or a folder are left alone" {
  drop_in("folder.bend/x", "")
  file_details.make_symlink("folder.bend/x", "drop/link.bend")
  name = each("folder.bend", "link.bend")
  drop_in("{name}.reasons.txt", "old")
  _ = run(name)
  expect text_of("{name}.reasons.txt") == "old"
}

test "an oversized file is rejected" {
  drop_in("a.bend", List.filled((looks.max_program_mib << 20) + 1, u8(' ')))
  expect run("a.bend") == :rejected("rejected/a.bend")
  expect text_of("rejected/a.bend.reasons.txt").contains("larger than 16 MiB")
}

test "an oversized file isn't moved while it's open for writing" {
  drop_in("a.bend", List.filled((looks.max_program_mib << 20) + 1, u8(' ')))
  _file = io.open_to_write("drop/a.bend")
  expect run("a.bend") == :not_ready and dropped_files() == ["a.bend"]
}

// Saves one correction just before the program is moved, which no look can see in time, and
// another just after.
type HastyProgrammer {}

fn correct(text: Str) { Fs.files["drop/a.bend"] = copy text.bytes }

HastyProgrammer is Fs {
  fn rename(self, from: system.At, to: system.At) -> Fs.rename {
    correct("first correction")
    moved = Fs.rename(from, to)
    correct("second correction")
    moved
  }

  forward begin, read, write, list, list_with_stat, stat_path, prefetch, mkdir, mkdir_above, remove
}

test "a correction that was moved by mistake goes back beside a later one, and neither is lost" {
  drop_in("a.bend", chute)
  with Fs = HastyProgrammer {} { expect run("a.bend") == :not_ready }
  expect dropped_files() == ["a.2.bend", "a.bend"]
  expect text_of("a.2.bend") == "first correction" and text_of("a.bend") == "second correction"
}

// Opens the program just before it's moved, and writes a correction into it. A quick one has closed
// it again just before the check asks whether it's open.
type InPlaceProgrammer { is_quick: Bool, file: io.File? = none }

fn InPlaceProgrammer.finish(edit self) {
  if @file.take() is some(file) {
    file.write_at(0, "correction") catch _ { panic("it's open") }
  }
}

InPlaceProgrammer is FileInfo {
  fn has_writer_in(edit self, folder: system.OpenFile, name: [u8]) -> FileInfo.has_writer_in {
    if @is_quick { @finish() }
    answer = FileInfo.has_writer_in(folder, name)
    is_last_look = Fs.files.has("drop/a.bend") and Fs.files.has("drop/rejected/a.bend.reasons.txt")
    if is_last_look {
      @file = Folder.open_to_edit("drop").open_to_write("a.bend", durable: false) catch _ {
        panic("it's there")
      }
    }

    answer
  }

  forward stat,
    stat_of,
    id_of,
    open_parent,
    read_folder,
    read_names,
    read_link_in,
    disk_space,
    get_attribute,
    read_attributes,
    check_access,
    real_path_of,
    take_cause,
    forget_causes,
    are_new_files_private
}

test "a correction that's written into the program as it's moved isn't rejected" {
  drop_in("a.bend", "old")
  var programmer = InPlaceProgrammer { is_quick: each(false, true) }
  with FileInfo = edit programmer { expect run("a.bend") == :not_ready }
  programmer.finish()
  expect dropped_files() == ["a.bend"] and text_of("a.bend") == "correction"
}

// Moves a file as NFS does, by a link and then a removal. An editor saves between the two.
type CorrectedMidMove {}

CorrectedMidMove is FileControl {
  fn rename_new_in(
    self,
    from_folder: system.OpenFile,
    from: [u8],
    to_folder: system.OpenFile,
    to: [u8],
  ) -> FileControl.rename_new_in {
    // A folder can't be linked.
    if not from.ends_with(".bend") {
      return FileControl.rename_new_in(from_folder, from, to_folder, to)
    }

    if FileControl.link_in(from_folder, from, to_folder, to) is :failed(e) { return :failed(e) }
    _ = Fs.rename(:path("drop/.draft"), :path("drop/a.bend"))
    if FileControl.remove_in(from_folder, from) is :failed(e) { :failed(e) } else { :done }
  }

  forward reopen,
    check_write_access_in,
    open_append,
    append,
    set_crash_log,
    set_crash_file,
    make_pipe_in,
    remove_in,
    remove_folder_in,
    swap_in,
    link_in,
    symlink_in,
    any_link_in,
    chmod_in,
    chown_in,
    set_times_in,
    flock,
    sync_filesystem,
    send_to_drive,
    set_attribute,
    clone_file
}

test "on NFS, a correction that's saved in the middle of a move is accepted" {
  drop_in("a.bend", chute)
  drop_in(".draft", bracket)
  with FileControl = CorrectedMidMove {} { _ = run("a.bend") }
  expect run("a.bend") == :accepted(is_limited: false)
  expect dropped_files()
    == ["a.bend", "a.bend.crowning.json", "rejected/a.bend", "rejected/a.bend.reasons.txt"]
  expect text_of("a.bend").bytes == bracket and text_of("rejected/a.bend").bytes == chute
  expect text_of("rejected/a.bend.reasons.txt").contains("2 of 3 bends failed")
  values = text_of("a.bend.crowning.json")
  expect values.contains(`"crowning_mm": 0.367`) and values.contains(`"crowning_mm": 0.059`)
}

fn file_at(name: Str) -> List<u8>? { Fs.files.get("drop/{name}") }

const held = ".crownwatch-holding/1/job/a.bend"

// The program isn't lost. Once it has left its place, it has its reasons and no crowning.
fn is_consistent(contents: [u8]) -> Bool {
  moved = file_at("rejected/job/a.bend") else file_at(held)
  if moved is none { return file_at("job/a.bend") == contents }
  moved == contents
    and file_at("job/a.bend.crowning.json") is none
    and file_at("rejected/job/a.bend.reasons.txt") is some(text)
    and text.ends_with("whose limit is 75.00 t\n")
}

// This is what the watcher does at its start.
pub fn start() {
  for name in ["job/a.bend"] + holding.bring_back_all(Folder.open_to_edit("drop")) { _ = run(name) }
}

fn visible_files() -> List<Text> { dropped_files().filter(name => not name.contains("/.")) }

// A move syncs its two folders in turn, so a power cut between them may leave the program in both.
// The one that's back in the drop folder is then rejected like any second copy.
fn expect_rejected_after_restart() {
  // `Fs.files` would show a file that has two links under only one of its names.
  top = Folder.open_to_read("drop")
  is_in_both = ["job/a.bend", held, "rejected/job/a.bend"].count(name => top.exists(name)) == 2
  start()

  var expected: List<Text> = ["rejected/job/a.bend", "rejected/job/a.bend.reasons.txt"]
  if is_in_both {
    expected += ["rejected/job/a.2.bend", "rejected/job/a.2.bend.reasons.txt"]
  }

  expect is_consistent(chute) and visible_files() == expected.sorted()
  expect not top.exists(held)
}

test "a rejection survives a power cut at any point" {
  Fs.supports_new_renames = each(true, false)  // On NFS, a move is a link and then a removal.
  drop_in("job/a.bend", chute)
  drop_in("job/a.bend.crowning.json", "for an earlier version")
  if each(false, true) {
    drop_in("job/a.bend.reasons.txt", "from an earlier rejection")
  }

  changes = each(0..=most_rejection_changes)
  Disk.power_loss_after = changes
  finished = (run("job/a.bend") catch _ { :nothing_to_do }) is :rejected(_)

  // The last count is past the end, so no point was left out.
  if changes == most_rejection_changes { expect finished }
  restart_in_each_way()
  expect is_consistent(chute)
  if finished { expect file_at("job/a.bend") is none }
  expect_rejected_after_restart()
}

test "a crowning file whose removal a kill left unsynced doesn't come back once its program has moved" {
  drop_in("job/a.bend", chute)
  drop_in("job/a.bend.crowning.json", "for an earlier version")
  io.remove("drop/job/a.bend.crowning.json", durable: false)
  Disk.power_loss_after = each(0..=most_rejection_changes)
  _ = run("job/a.bend") catch _ {}
  restart_in_each_way()
  expect is_consistent(chute)
}

test "an acceptance survives a power cut at any point" {
  drop_in("job/a.bend", bracket)
  drop_in("rejected/job/a.bend.reasons.txt", "from before it was moved back")
  if each(false, true) { drop_in("job/a.bend.reasons.txt", "moved back with it") }
  changes = each(0..=most_acceptance_changes)
  Disk.power_loss_after = changes
  finished = (run("job/a.bend") catch _ { :nothing_to_do }) is :accepted(_)

  // The last count is past the end, so no point was left out.
  if changes == most_acceptance_changes { expect finished }
  restart_in_each_way()
  expect file_at("job/a.bend.crowning.json") is none
    or (file_at("rejected/job/a.bend.reasons.txt") is none
      and file_at("job/a.bend.reasons.txt") is none)

  _ = run("job/a.bend")
  expect is_consistent(bracket)
  expect visible_files() == ["job/a.bend", "job/a.bend.crowning.json"]
  expect text_of("job/a.bend.crowning.json").contains(`"crowning_mm": 0.059`)
}

test "whatever fails, a rejected program has its reasons" {
  drop_in("job/a.bend", chute)
  drop_in("job/a.bend.crowning.json", "for an earlier version")
  always(
    () => is_consistent(chute),
    () => {
      simulate(() => sim.with_crashes(() => {
        start() catch _ {}  // It may fail, but the rule still has to hold.
      }))

      Disk.restart(Sim.below(9))
      expect_rejected_after_restart()
    },
  )
}

test "whichever call fails, old reasons aren't left beside a crowning file that can be removed" {
  Fs.files["drop/a.bend"] = copy bracket
  top = Folder.open_to_edit("drop")
  _ = run("a.bend")
  Fs.files["drop/a.bend"] = copy each(bracket, chute, bracket[..50])
  Fs.files["drop/a.bend.reasons.txt"] = copy "old".bytes
  version = versions.of(top, "a.bend")
  calls = each(0..=most_calls)
  Fs.failing_calls = [calls]

  _ = settle(top, example_shop(), "a.bend", version, is_fresh: true) catch io.Error(e) {
    if e.path == "drop/a.bend.crowning.json" { return }
  }

  if calls == most_calls { expect not Fs.failing_calls.is_empty() }  // So no call was left out.
  expect file_at("a.bend.crowning.json") is none or file_at("a.bend.reasons.txt") is none
}
