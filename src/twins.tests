// Who can use the folders that are made as a program is rejected, or brought back.
import system { FakeDisk, FakeLog }
import ./disk { all_calls_after, drop_in, dropped_files, mode_owner_and_group, set_folder }
import ./drop_folder { most_calls, most_rejection_changes, restart_in_each_way, run, start }
import ./holding
import ./samples { chute }

with Fs, Disk, FileInfo, FileControl = FakeDisk.new(),
  Log = FakeLog.new(),
  Process = unix.FakeProcess.new()

table Owner       | id: Int {
  watcher_or_root | 0
  programmer      | 1234
  colleague       | 1235
}

type DrawnMode = Int where 0 <= it <= 0o3777
data Settings { mode: DrawnMode, owner: Owner, is_teams: Bool }

fn Settings.apply_to(self, path: Path) {
  set_folder(path, @mode, @owner.id, if @is_teams { 4321 } else { 4322 })
}

// The people who can get at this file, as a user and its groups. A folder's owner always can, since
// they may change its mode.
fn people_who_reach(path: Str) -> List<(Int, List<Int>)> {
  var people = List<(Int, List<Int>)>()
  for user in [999, 1234, 1235] {
    for groups in [List<Int>(), [0], [4321], [4322], [0, 4321], [4321, 4322]] {
      people.push((user, groups))
    }
  }

  top = Folder.open_to_read("drop")
  for at, byte in path.bytes {
    if byte != '/' { continue }
    folder = file_details.metadata_in(top, path[..at]) else panic("it has a file in it")
    people.retain(((user, groups)) => {
      bit = if groups.has(folder.group) { 0o010 } else { 0o001 }
      user == folder.user or folder.mode & bit != 0
    })
  }

  people
}

type Calls = Int where 0 <= it <= most_calls

test "wherever a rejection stops, nobody can reach the program or its reasons who couldn't before" (
  outer: Settings,
  inner: Settings,
  in_rejected_already: Settings?,
  is_root: Bool,
  calls: Calls?,
  loses_its_folder: Bool,
) {
  Fs.ignores_modes = true
  drop_in("job/parts/a.bend", chute)
  outer.apply_to("drop/job")
  inner.apply_to("drop/job/parts")
  if in_rejected_already is some(settings) { settings.apply_to("drop/rejected/job") }
  allowed = people_who_reach("job/parts/a.bend")
  if not is_root {
    Fs.user = 1000
    Process.own_user = 1000
  }

  if calls is some(count) { Fs.failing_calls = all_calls_after(count) }
  _ = run("job/parts/a.bend") catch _ { :nothing_to_do }
  Fs.failing_calls.clear()
  for file in dropped_files() {
    expect people_who_reach(file).all(person => allowed.has(person))
  }

  if loses_its_folder and not io.exists("drop/job/parts/a.bend") { io.remove_tree("drop/job") }
  _ = holding.bring_back_all(Folder.open_to_edit("drop"))
  _ = run("job/parts/a.bend")
  expect dropped_files().has("rejected/job/parts/a.bend")
  for file in dropped_files() {
    expect people_who_reach(file).all(person => allowed.has(person))
  }
}

test "a private program that's stranded comes back to a folder as private, if its own has gone" {
  drop_in("private/a.bend", chute)
  set_folder("drop/private", 0o750)
  allowed = people_who_reach("private/a.bend")
  Fs.failing_calls = all_calls_after(each(0..=most_calls))
  _ = run("private/a.bend") catch _ { :nothing_to_do }
  Fs.failing_calls.clear()
  if not io.exists("drop/.crownwatch-holding/1/private/a.bend") { return }

  io.remove("drop/private")
  expect holding.bring_back_all(Folder.open_to_edit("drop")) == ["private/a.bend"]
  expect people_who_reach("private/a.bend") == allowed
}

test "a watcher that isn't root keeps its own access, and gives less if it can't keep the group" {
  (mode, group, expected) = each(
    (0o2775, 4321, (0o2775, 1000, 4321)),
    (0o570, 4321, (0o770, 1000, 4321)),
    (0o2775, 4322, (0o755, 1000, 4321)),
    (0o770, 4322, (0o700, 1000, 4321)),
    (0o1707, 4322, (0o1700, 1000, 4321)),
  )
  drop_in("job/a.bend", chute)
  set_folder("drop/job", mode, group: group)
  (Fs.user, Fs.group) = (1000, 4321)
  Process.own_user = 1000
  expect run("job/a.bend") == :rejected("rejected/job/a.bend")
  expect mode_owner_and_group("drop/rejected/job") == expected
}

test "a new folder only keeps more people out than its model if an old one above it lets them in" {
  (old_mode, expected) = each((0o750, 0o755), (0o755, 0o750))
  drop_in("job/parts/a.bend", chute)
  set_folder("drop/job", 0o750)
  set_folder("drop/job/parts", 0o755)
  set_folder("drop/rejected/job", old_mode)
  _ = run("job/parts/a.bend")
  expect mode_owner_and_group("drop/rejected/job/parts") == (expected, 1234, 4321)
}

test "wherever the power fails, a folder in the rejected one ends up with all its permissions" {
  drop_in("job/a.bend", chute)
  set_folder("drop/job", 0o2775)
  io.sync_tree("drop")
  changes = each(0..=most_rejection_changes)
  Disk.power_loss_after = changes
  finished = (run("job/a.bend") catch _ { :nothing_to_do }) is :rejected(_)

  // The last count is past the end, so no point was left out.
  if changes == most_rejection_changes { expect finished }
  restart_in_each_way()
  start()
  expect mode_owner_and_group("drop/rejected/job") == (0o2775, 1234, 4321)
}

test "on a disk that has no modes, a program is still rejected" {
  Fs.fixed_mode = 0o777
  drop_in("job/a.bend", chute)
  expect run("job/a.bend") == :rejected("rejected/job/a.bend")
}
