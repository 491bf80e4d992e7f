// A subfolder that another watcher, or any other process, has locked.
import codec
import file_details
import io { Folder }
import sha256
import tasks
import server/scenarios { HostProcess, start_command, wait, write_file }
import ../disk { dropped_files }
import ../main { arguments, in_shop }
import ../samples { bracket, chute, one_bend, shop_file }
import ./scene { as_programmer, drop_in, files, start_watcher, stop }

// This machine can't bend the bracket.
fn start_weak_watcher(folder: Str) -> HostProcess {
  write_file("weak.json", shop_file().replace(`"max_t_per_m": 120`, `"max_t_per_m": 10`))
  as_programmer(() => Folder.open_to_edit("drop").make_folders(folder))
  process = start_command("--shop weak.json drop/{folder}")
  wait(2s)
  process
}

test "a program that a subfolder's own watcher rejects isn't accepted by the one above"
    with scenarios {
  in_shop(() => {
    _ = start_watcher()
    _ = start_weak_watcher("small")
    drop_in("small/a.bend", bracket)
    wait(5s)
    expect files() == ["small/rejected/a.bend", "small/rejected/a.bend.reasons.txt"]
  })
}

test "wherever a second watcher is, each program is settled by the nearest one alone"
    with scenarios {
  in_shop(() => {
    inner = each("job", "job/small")
    is_outer_first = each(true, false)
    if is_outer_first { _ = start_watcher() }
    _ = start_weak_watcher(inner)
    if not is_outer_first { _ = start_watcher() }

    light = bracket.replace(`"thickness_mm": 3`, `"thickness_mm": 1`)
    for folder in [inner, "{inner}/parts", "{inner}2"] {
      drop_in("{folder}/heavy.bend", bracket)
      drop_in("{folder}/light.bend", light)
    }

    by_inner = [
      "light.bend", "light.bend.crowning.json", "parts/light.bend",
      "parts/light.bend.crowning.json", "rejected/heavy.bend", "rejected/heavy.bend.reasons.txt",
      "rejected/parts/heavy.bend", "rejected/parts/heavy.bend.reasons.txt",
    ]
    by_outer = ["heavy.bend", "heavy.bend.crowning.json", "light.bend", "light.bend.crowning.json"]
    wait(2m)
    expect files()
      == by_inner.map(name => "{inner}/{name}") + by_outer.map(name => "{inner}2/{name}")
  })
}

// Another process holds a lock on this folder for as long as `f` runs.
fn while_locked(folder: Str, f: fn() fails io.Error) {
  as_programmer(() => {
    _lock = Folder.open_to_edit("drop").subfolder(folder).lock()
    f()
  })
}

test "an overload in a locked folder loses its crowning file, and is rejected once the lock ends"
    with scenarios {
  in_shop(() => {
    for name in ["job/a.bend", "job/b.bend"] { drop_in(name, bracket) }
    stop(start_watcher())
    drop_in("job/a.bend", chute)
    process = start_command(arguments)
    while_locked("job", () => {
      crowning = io.stat("drop/job/b.bend.crowning.json")
      _ = tasks.sleep(5s)
      expect dropped_files() == ["job/a.bend", "job/b.bend", "job/b.bend.crowning.json"]
      expect io.stat("drop/job/b.bend.crowning.json") == crowning
    })

    expect process.stderr().contains("the folder job is locked, perhaps by another watcher")
    wait(1m)
    expect files() == [
      "job/b.bend", "job/b.bend.crowning.json", "rejected/job/a.bend",
      "rejected/job/a.bend.reasons.txt",
    ]
  })
}

// What may become of an accepted program while the watcher is off.
type Fate =
  | kept
  | overloaded
  | corrected
  | emptied
  | removed
  | linked
  | unreadable
  | crowning_garbled
  | crowning_reworded

fn befall(name: Str, fate: Fate) {
  top = Folder.open_to_edit("drop")
  crowning = "{name}.crowning.json"
  match fate {
    :kept => {}
    :overloaded => top.save(name, chute)
    :corrected => top.save(name, one_bend("V24"))
    :emptied => top.save(name, "")
    :removed => top.remove(name)
    :linked => {
      top.remove(name)
      file_details.make_symlink_below(top, name, "elsewhere")
    }
    :unreadable => {
      top.save(name, chute)
      file_details.set_metadata(top, name, mode: 0)
    }
    :crowning_garbled => top.save(crowning, top.read(crowning)[..30])
    :crowning_reworded => top.save(crowning, top.read_text(crowning).replace("\n", ""))
  }
}

fn file_stats() -> List<(Text, io.Stat?)> {
  dropped_files().map(name => (copy name, Folder.open_to_read("drop").stat(name)))
}

// An operator's own check, as README.md gives it.
fn has_its_own_crowning(name: Str) -> Bool {
  top = Folder.open_to_read("drop")
  program = top.read(name) catch _ { return false }
  crowning = top.read("{name}.crowning.json") catch _ { return false }
  crowning.contains(codec.hex(sha256.sha256(program)))
}

test "whatever became of a program, and whichever folder is locked, no old crowning file outlasts a start"
    with scenarios {
  in_shop(() => {
    name = "job/parts/a.bend"
    drop_in(name, bracket)
    as_programmer(() => io.make_folders("drop/other"))
    stop(start_watcher())
    fate = each(Fate.all)
    as_programmer(() => befall(name, fate))

    _ = start_command(arguments)
    locked = each("job", "job/parts", "other")
    while_locked(locked, () => {
      var expected = file_stats()
      if not has_its_own_crowning(name) { expected.retain(((file, _)) => file == name) }
      _ = tasks.sleep(5s)
      expect has_its_own_crowning(name) or not dropped_files().has("{name}.crowning.json")

      // In a locked folder, nothing else changes.
      if locked != "other" { expect file_stats() == expected }
    })
  })
}
