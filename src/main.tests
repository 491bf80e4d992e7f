// These tests run the real main on a simulated machine.
import codec
import file_details
import sha256
import sim
import server/scenarios {
  CommandResult, HostProcess, main_host, read_file, read_file_bytes, run_command, set_disk_fault,
  start_command, wait, write_file,
}
import ./disk { all_calls_after, dropped_files, mode_owner_and_group, set_folder }
import ./reports
import ./samples {
  air_shop_file, bottomed_channel, bracket, chute, example_shop, one_bend, shop_file,
  stepped_shop_file,
}

const arguments = "--shop shop.json drop"

fn in_shop(scene: fn()) {
  scenarios.run(main, autostart: false, files: [("shop.json", shop_file().bytes)], () => {
    as_programmer(() => io.make_folders("drop"))
    scene()
  })
}

// Runs file calls on the watcher's machine, where its watch sees them.
fn as_programmer<R, E>(f: fn() -> R fails E) -> R {
  main_host().run_function(() => f() catch _ { panic("a file call of the test's failed") })
}

fn drop_in(name: Str, contents: [u8]) { as_programmer(() => disk.drop_in(name, contents)) }
fn text_of(name: Str) -> Text { as_programmer(() => disk.text_of(name)) }

fn move(from: Str, to: Str) {
  as_programmer(() => Folder.open_to_edit("drop").rename(from, to))
}

fn files() -> List<Text> { as_programmer(() => dropped_files()) }

fn start_watcher() -> HostProcess {
  process = start_command(arguments)
  wait(2s)
  process
}

fn stop(process: HostProcess) {
  process.signal(:term)
  expect process.wait_for_exit(1m) == 143
}

test "a shop file that's missing or wrong stops the start, and so does a missing folder"
    with scenarios {
  in_shop(() => {
    expect run_command("--shop x drop")
      == CommandResult { exit_code: 2, stderr: "crownwatch: \"x\": no such file or folder\n" }
    expect run_command("--shop shop.json x")
      == CommandResult { exit_code: 2, stderr: "crownwatch: \"x\": no such file or folder\n" }

    write_file("bad.json", shop_file().replace("450", "0"))
    result = run_command("--shop bad.json drop")
    expect result.exit_code == 2 and result.stderr.contains("must be 1 to 10000")
  })
}

const factors = `{ "bottom": 4, "coin": 8, "hem": 0.9 }`
const flat_die = `"max_t_per_m": 80, "methods": ["hem"]`
const v24_methods = `["air", "bottom"]`

test "a mistake in the factors, the methods or an opening stops the start, and is named"
    with scenarios {
  in_shop(() => {
    no_opening = "opening_mm is needed, unless the die is made for hemming alone"
    (from, to, message) = each(
      (`"coin": 8`, `"coin": 0.99`, `"factors.coin": must be 1 to 20`),
      (`"bottom": 4`, `"bottom": 20.01`, `"factors.bottom": must be 1 to 20`),
      (`"hem": 0.9`, `"hem": 5.01`, `"factors.hem": must be 0.1 to 5`),
      (`"hem": 0.9`, `"hem": 0.09`, `"factors.hem": must be 0.1 to 5`),
      (`"hem": 0.9`, `"hem": 0.905`, `"factors.hem": must have at most 2 digits after the point`),
      (`"coin": 8`, `"coin": null`, `"factors.coin": is null`),
      (
        `"coin": 8`,
        `"coin": 8, "air": 1`,
        `"factors.air": line 10: the name at column 40 isn't allowed here`,
      ),
      (v24_methods, "[]", `"dies.V24.methods": must have at least one method`),
      (v24_methods, `["air", "air"]`, `"dies.V24.methods": must not repeat a method`),
      (v24_methods, `["emboss"]`, `"dies.V24.methods[0]": must be air, bottom, coin or hem`),
      (v24_methods, "null", `"dies.V24.methods": is null`),
      (
        `100, "methods": ["hem"]`,
        `100, "methods": ["hem", "air", "hem"]`,
        `"punches.flat.methods": must not repeat a method`,
      ),
      (flat_die, `"max_t_per_m": 80, "methods": ["air", "hem"]`, "\"dies.flat\": {no_opening}"),
      (flat_die, `"opening_mm": null, ` + flat_die, `"dies.*.opening_mm, line 24": is null`),
      (`"opening_mm": 50, `, "", "\"dies.V50\": {no_opening}"),
    )
    write_file("shop.json", shop_file().replace(from, to))
    drop_in("a.bend", chute)
    expect run_command(arguments)
      == CommandResult { exit_code: 2, stderr: "crownwatch: shop.json: {message}\n" }
    expect files() == ["a.bend"]
  })
}

test "it starts with a factor at either end of its range or with none, and with a hemming die's opening"
    with scenarios {
  in_shop(() => {
    (from, to) = each(
      (factors, `{ "bottom": 1, "coin": 1, "hem": 0.1 }`),
      (factors, `{ "bottom": 20, "coin": 20, "hem": 5 }`),
      (factors, `{}`),
      (flat_die, `"opening_mm": 8, ` + flat_die),
    )
    expect shop_file().contains(from)
    write_file("shop.json", shop_file().replace(from, to))
    drop_in("a.bend", bracket)
    _ = start_watcher()
    expect files() == ["a.bend", "a.bend.crowning.json"]
  })
}

test "a bad step stops the start, and is named" with scenarios {
  in_shop(() => {
    field = `"machine.crowning.step_mm"`
    (contents, message) = each(
      (stepped_shop_file("0"), "{field}: must be 0.001 to 1"),
      (stepped_shop_file("-0.05"), "{field}: must be 0.001 to 1"),
      (stepped_shop_file("0.0005"), "{field}: must have at most 3 digits after the point"),
      (stepped_shop_file("1.001"), "{field}: must be 0.001 to 1"),
      (stepped_shop_file("null"), "{field}: is null"),
      (
        stepped_shop_file("1").replace(`"min_mm": 0`, `"min_mm": 0.1`),
        `"machine.crowning": no multiple of step_mm is between min_mm and max_mm`,
      ),
    )
    write_file("shop.json", contents)
    drop_in("a.bend", chute)
    drop_in("b.bend", bracket)
    expect run_command(arguments)
      == CommandResult { exit_code: 2, stderr: "crownwatch: shop.json: {message}\n" }
    expect files() == ["a.bend", "b.bend"]
  })
}

test "programs are settled whether they came before the start or after it" with scenarios {
  in_shop(() => {
    drop_in("early.bend", bracket)
    drop_in("old/early.bend", chute)
    process = start_watcher()
    drop_in("new/job/late.bend", bracket)
    drop_in("late.bend", chute)
    drop_in("drawing.pdf", chute)
    wait(2s)

    expect files() == [
      "drawing.pdf",
      "early.bend",
      "early.bend.crowning.json",
      "new/job/late.bend",
      "new/job/late.bend.crowning.json",
      "rejected/late.bend",
      "rejected/late.bend.reasons.txt",
      "rejected/old/early.bend",
      "rejected/old/early.bend.reasons.txt",
    ]
    wait(10m)
    stop(process)
    expect process.stderr().lines().sorted() == [
      "accepted early.bend",
      "accepted new/job/late.bend",
      "rejected late.bend, see rejected/late.bend.reasons.txt",
      "rejected old/early.bend, see rejected/old/early.bend.reasons.txt",
      "watching drop",
    ]
  })
}

test "an accepted program that's overwritten loses its crowning at once" with scenarios {
  in_shop(() => {
    drop_in("a.bend", bracket)
    _ = start_watcher()
    drop_in("a.bend", chute)
    wait(100ms)
    expect files() == ["a.bend"]
    wait(2s)
    expect files() == ["rejected/a.bend", "rejected/a.bend.reasons.txt"]
  })
}

test "a folder that's made in the rejected one is like the one that it stands for" with scenarios {
  in_shop(() => {
    main_host().edit_disk(fake => { fake.ignores_modes = true })  // The watcher is root.
    as_programmer(() => {
      set_folder("drop", 0o2775)
      set_folder("drop/team", 0o2775)
      set_folder("drop/private", 0o700)
    })

    for name in ["a.bend", "team/a.bend", "private/a.bend"] { drop_in(name, chute) }
    _ = start_watcher()
    wait(1s)
    expect files().count(name => name.starts_with("rejected/")) == 6
    as_programmer(() => {
      expect mode_owner_and_group("drop/rejected") == (0o2775, 1234, 4321)
      expect mode_owner_and_group("drop/rejected/team") == (0o2775, 1234, 4321)
      expect mode_owner_and_group("drop/rejected/private") == (0o700, 1234, 4321)
    })
  })
}

test "a folder that's in the rejected one already is left alone" with scenarios {
  in_shop(() => {
    as_programmer(() => {
      set_folder("drop/team", 0o2775)
      set_folder("drop/rejected/team", 0o750, user: 0, group: 77)
    })

    drop_in("team/a.bend", chute)
    _ = start_watcher()
    expect files() == ["rejected/team/a.bend", "rejected/team/a.bend.reasons.txt"]
    as_programmer(() => {
      expect mode_owner_and_group("drop/rejected/team") == (0o750, 0, 77)
    })
  })
}

test "a crowning file follows its program, and comes back if it's changed" with scenarios {
  in_shop(() => {
    drop_in("a.bend", bracket)
    _ = start_watcher()
    crowning = read_file("drop/a.bend.crowning.json")
    as_programmer(() => io.rename("drop/a.bend", "drop/b.bend"))
    wait(2s)
    expect files() == ["b.bend", "b.bend.crowning.json"]

    drop_in("b.bend.crowning.json", "edited by hand")
    wait(2s)
    expect read_file("drop/b.bend.crowning.json") == crowning
  })
}

test "a restart checks the accepted programs against the new shop file" with scenarios {
  in_shop(() => {
    drop_in("a.bend", bracket)
    stop(start_watcher())
    write_file("shop.json", shop_file().replace(`"max_t_per_m": 40`, `"max_t_per_m": 20`))
    _ = start_watcher()
    expect files() == ["rejected/a.bend", "rejected/a.bend.reasons.txt"]
  })
}

test "accepted programs get a step's values at a restart, and lose them at the next"
    with scenarios {
  in_shop(() => {
    drop_in("bracket.bend", bracket)
    stop(start_watcher())
    expect_the_bracket_accepted("bracket.bend")
    at_first = text_of("bracket.bend.crowning.json")

    write_file("shop.json", stepped_shop_file("0.05"))
    process = start_watcher()
    stop(process)
    expect text_of("bracket.bend.crowning.json")
      == at_first.replace("0.367", "0.350").replace("0.059", "0.050")
    expect process.stderr().lines() == ["watching drop", "accepted bracket.bend"]

    write_file("shop.json", shop_file())
    stop(start_watcher())
    expect text_of("bracket.bend.crowning.json") == at_first
  })
}

test "a bottomed program is rejected after a restart with a shop file that has no methods"
    with scenarios {
  in_shop(() => {
    drop_in("a.bend", bottomed_channel())
    stop(start_watcher())
    expect files() == ["a.bend", "a.bend.crowning.json"]

    write_file("shop.json", air_shop_file)
    _ = start_watcher()
    expect files() == ["rejected/a.bend", "rejected/a.bend.reasons.txt"]
    lines = """
        the shop has no factor for bottoming
        punch "straight" isn't made for bottoming
        die "V12" isn't made for bottoming
        it would pass as an air bend

      """
    expect read_file("drop/rejected/a.bend.reasons.txt")
      == "Rejected: 2 of 3 bends failed.\n\nBend 1:\n{lines}\nBend 2:\n{lines}"
  })
}

test "a second watcher refuses to start" with scenarios {
  in_shop(() => {
    _ = start_watcher()
    message = "crownwatch: drop is locked, perhaps because another watcher is using it\n"
    expect run_command(arguments) == CommandResult { exit_code: 2, stderr: message }
  })
}

// This machine can't bend the bracket.
fn start_weak_watcher(folder: Str) -> HostProcess {
  write_file("weak.json", shop_file().replace(`"max_t_per_m": 120`, `"max_t_per_m": 10`))
  as_programmer(() => Folder.open_to_edit("drop").make_folders(folder))
  process = start_command("--shop weak.json drop/{folder}")
  wait(2s)
  process
}

test "a program that a subfolder's own watcher rejects isn't accepted by the one above"
    with scenarios {
  in_shop(() => {
    _ = start_watcher()
    _ = start_weak_watcher("small")
    drop_in("small/a.bend", bracket)
    wait(5s)
    expect files() == ["small/rejected/a.bend", "small/rejected/a.bend.reasons.txt"]
  })
}

test "wherever a second watcher is, each program is settled by the nearest one alone"
    with scenarios {
  in_shop(() => {
    inner = each("job", "job/small")
    is_outer_first = each(true, false)
    if is_outer_first { _ = start_watcher() }
    _ = start_weak_watcher(inner)
    if not is_outer_first { _ = start_watcher() }

    light = bracket.replace(`"thickness_mm": 3`, `"thickness_mm": 1`)
    for folder in [inner, "{inner}/parts", "{inner}2"] {
      drop_in("{folder}/heavy.bend", bracket)
      drop_in("{folder}/light.bend", light)
    }

    by_inner = [
      "light.bend", "light.bend.crowning.json", "parts/light.bend",
      "parts/light.bend.crowning.json", "rejected/heavy.bend", "rejected/heavy.bend.reasons.txt",
      "rejected/parts/heavy.bend", "rejected/parts/heavy.bend.reasons.txt",
    ]
    by_outer = ["heavy.bend", "heavy.bend.crowning.json", "light.bend", "light.bend.crowning.json"]
    wait(2m)
    expect files()
      == by_inner.map(name => "{inner}/{name}") + by_outer.map(name => "{inner}2/{name}")
  })
}

// Another process holds a lock on this folder for as long as `f` runs.
fn while_locked(folder: Str, f: fn() fails io.Error) {
  as_programmer(() => {
    _lock = Folder.open_to_edit("drop").subfolder(folder).lock()
    f()
  })
}

test "an overload in a locked folder loses its crowning file, and is rejected once the lock ends"
    with scenarios {
  in_shop(() => {
    for name in ["job/a.bend", "job/b.bend"] { drop_in(name, bracket) }
    stop(start_watcher())
    drop_in("job/a.bend", chute)
    process = start_command(arguments)
    while_locked("job", () => {
      crowning = io.stat("drop/job/b.bend.crowning.json")
      _ = tasks.sleep(5s)
      expect dropped_files() == ["job/a.bend", "job/b.bend", "job/b.bend.crowning.json"]
      expect io.stat("drop/job/b.bend.crowning.json") == crowning
    })

    expect process.stderr().contains("the folder job is locked, perhaps by another watcher")
    wait(1m)
    expect files() == [
      "job/b.bend", "job/b.bend.crowning.json", "rejected/job/a.bend",
      "rejected/job/a.bend.reasons.txt",
    ]
  })
}

// What may become of an accepted program while the watcher is off.
type Fate =
  | kept
  | overloaded
  | corrected
  | emptied
  | removed
  | linked
  | unreadable
  | crowning_garbled
  | crowning_reworded

fn befall(name: Str, fate: Fate) {
  top = Folder.open_to_edit("drop")
  crowning = "{name}.crowning.json"
  match fate {
    :kept => {}
    :overloaded => top.save(name, chute)
    :corrected => top.save(name, one_bend("V24"))
    :emptied => top.save(name, "")
    :removed => top.remove(name)
    :linked => {
      top.remove(name)
      file_details.make_symlink_below(top, name, "elsewhere")
    }
    :unreadable => {
      top.save(name, chute)
      file_details.set_metadata(top, name, mode: 0)
    }
    :crowning_garbled => top.save(crowning, top.read(crowning)[..30])
    :crowning_reworded => top.save(crowning, top.read_text(crowning).replace("\n", ""))
  }
}

fn file_stats() -> List<(Text, io.Stat?)> {
  dropped_files().map(name => (copy name, Folder.open_to_read("drop").stat(name)))
}

// An operator's own check, as README.md gives it.
fn has_its_own_crowning(name: Str) -> Bool {
  top = Folder.open_to_read("drop")
  program = top.read(name) catch _ { return false }
  crowning = top.read("{name}.crowning.json") catch _ { return false }
  crowning.contains(codec.hex(sha256.sha256(program)))
}

test "whatever became of a program, and whichever folder is locked, no old crowning file outlasts a start"
    with scenarios {
  in_shop(() => {
    name = "job/parts/a.bend"
    drop_in(name, bracket)
    as_programmer(() => io.make_folders("drop/other"))
    stop(start_watcher())
    fate = each(Fate.all)
    as_programmer(() => befall(name, fate))

    _ = start_command(arguments)
    locked = each("job", "job/parts", "other")
    while_locked(locked, () => {
      var expected = file_stats()
      if not has_its_own_crowning(name) { expected.retain(((file, _)) => file == name) }
      _ = tasks.sleep(5s)
      expect has_its_own_crowning(name) or not dropped_files().has("{name}.crowning.json")

      // In a locked folder, nothing else changes.
      if locked != "other" { expect file_stats() == expected }
    })
  })
}

test "the watcher stops if its folder is moved away" with scenarios {
  in_shop(() => {
    process = start_watcher()
    as_programmer(() => io.rename("drop", "elsewhere"))
    expect process.wait_for_exit(1m) == 1
  })
}

test "a program isn't checked while it's open for writing" with scenarios {
  in_shop(() => {
    _ = start_watcher()
    as_programmer(() => {
      file = io.open_to_write("drop/a.bend")
      file.add(bracket[..each(0, 50, bracket.size)])
      _ = tasks.sleep(10m)
      expect dropped_files() == ["a.bend"]
      file.write_at(0, bracket)
    })

    wait(2s)
    expect files() == ["a.bend", "a.bend.crowning.json"]
  })
}

test "a broken file that's known to be closed is rejected without delay" with scenarios {
  in_shop(() => {
    drop_in("a.bend", bracket[..50])
    _ = start_watcher()
    expect files() == ["rejected/a.bend", "rejected/a.bend.reasons.txt"]
  })
}

test "half a file is given time when the system can't tell whether it's open" with scenarios {
  in_shop(() => {
    drop_in("stalled.bend", bracket[..50])
    drop_in("broken.bend", bracket[..50])
    main_host().edit_disk(fake => { fake.user = 1000 })  // So the files are another user's.
    _ = start_watcher()
    wait(25s)
    expect files() == ["broken.bend", "stalled.bend"]

    drop_in("stalled.bend", bracket)
    wait(5s)
    expect files() == [
      "rejected/broken.bend", "rejected/broken.bend.reasons.txt", "stalled.bend",
      "stalled.bend.crowning.json",
    ]
  })
}

// Writes as another machine does on a network share: the watch doesn't report it.
fn write_unseen(name: Str, contents: [u8]) {
  main_host().edit_disk(fake => fake.write_file("drop/{name}", contents))
}

test "a slow copy from another machine isn't rejected while it's growing" with scenarios {
  in_shop(() => {
    drop_in("a.bend", bracket[..50])
    main_host().edit_disk(fake => { fake.user = 1000 })  // So the system can't tell if it's open.
    _ = start_watcher()
    wait(20s)
    write_unseen("a.bend", bracket[..100])
    wait(20s)
    expect files() == ["a.bend"]

    write_unseen("a.bend", bracket)
    wait(2s)
    expect files() == ["a.bend", "a.bend.crowning.json"]
  })
}

type Pause = Int where 0 <= it < 30
type Pauses = List<Pause> where it.size <= 8

test "half a file is left while it never stalls for 30 seconds, and rejected once it's given up" (
  pauses: Pauses,
) with scenarios {
  in_shop(() => {
    drop_in("a.bend", bracket[..1])
    main_host().edit_disk(fake => { fake.user = 1000 })
    _ = start_watcher()
    for at, pause in pauses + [29] {
      write_unseen("a.bend", bracket[..at + 2])
      wait(Duration.from_seconds(pause))
      expect files() == ["a.bend"]
    }

    wait(35s)
    expect files() == ["rejected/a.bend", "rejected/a.bend.reasons.txt"]
  })
}

// Writes into a file and closes it again, as `>>` does. At 0 it empties the file first.
fn write_piece(name: Str, at: Size, piece: [u8]) {
  as_programmer(() => {
    file = Folder.open_to_edit("drop").open_to_write(name, durable: false)
    if at == 0 { file.resize(0) }
    file.add(piece)
  })
}

fn write_the_bracket_slowly(name: Str, after_a_second: fn()) {
  for count, piece in bracket.chunks(4) {
    if count == 5 { after_a_second() }
    write_piece(name, count * 4, piece)
    wait(200ms)
  }
}

fn drop_brackets(folder: Str, count: Size) {
  for number in 0..count { drop_in("{folder}/{number}.bend", bracket) }
}

fn rename_job() {
  as_programmer(() => io.rename("drop/job", "drop/done", durable: false))
}

// Slow syncs make a few programs as much work as thousands.
test "a program that's appended to while a folder is renamed stays whole" with scenarios {
  in_shop(() => {
    drop_brackets("job", 150)
    _ = start_watcher()
    set_disk_fault(:slow(10ms))
    write_the_bracket_slowly("a.bend", rename_job)
    wait(10s)
    expect not files().any(name => name.starts_with("rejected/")) and files().size == 302
    expect_the_bracket_accepted("a.bend")
  })
}

test "a program that's written again while it waits behind others stays whole" with scenarios {
  in_shop(() => {
    drop_brackets("job", 12)
    drop_in("z.bend", bracket)
    set_disk_fault(:slow(10ms))
    _ = start_command(arguments)
    wait(1100ms)
    write_the_bracket_slowly("z.bend", () => {})
    wait(2s)
    expect not files().any(name => name.starts_with("rejected/")) and files().size == 26
    expect_the_bracket_accepted("z.bend")
  })
}

test "rejecting one hard link to a program doesn't make the others wait again" with scenarios {
  in_shop(() => {
    drop_in("0.bend", chute)
    for number in 1..4 {
      as_programmer(() => file_details.make_hard_link("drop/0.bend", "drop/{number}.bend"))
    }

    _ = start_watcher()
    expect files().size == 8 and files().all(name => name.starts_with("rejected/"))
  })
}

type Change = append | rewrite | append_unseen | rewrite_unseen
type Gap = Int where 1 <= it <= 9  // in tenths of a second
type Changes = List<(Change, Gap)> where it.size <= 12
type Crowd = Int where 0 <= it <= 25
type SyncMs = Int where 0 <= it <= 100

// The program is never whole, so any check of it ends in a move.
test "however busy the watcher is, a program stays where it is until it has rested for a second" (
  changes: Changes,
  crowd: Crowd,
  sync_ms: SyncMs,
) with scenarios {
  in_shop(() => {
    var written = copy bracket[..10]
    drop_in("z.bend", written)
    drop_brackets("job", crowd)
    set_disk_fault(:slow(Duration.from_ms(sync_ms)), optional: true)
    _ = start_command(arguments)
    for (change, gap) in changes {
      wait(100ms * gap)
      expect read_file_bytes("drop/z.bend") == written
      if change is :append | :append_unseen { written.push(bracket[written.size]) }
      match change {
        :append => write_piece("z.bend", written.size - 1, written.last_items(1))
        :rewrite => write_piece("z.bend", 0, written)
        :append_unseen | :rewrite_unseen => write_unseen("z.bend", written)
      }
    }

    wait(900ms)
    expect read_file_bytes("drop/z.bend") == written
    wait(15s)
    expect files().filter(name => not name.starts_with("job/"))
      == ["rejected/z.bend", "rejected/z.bend.reasons.txt"]
    expect read_file_bytes("drop/rejected/z.bend") == written
  })
}

// These count the watcher's file operations from its start, as it rejects job/a.bend. It has listed
// the drop folder by about the 30th, makes folders until about the 180th, and then saves the
// reasons and moves the program, which is over by about the 240th. A test below checks all three.
const before_any_folder = 30
const before_the_reasons = 170
const file_operations = 250

test "a rejection's stages come where these tests look for them" with scenarios {
  in_shop(() => {
    use_nfs(each(false, true))
    drop_in("job/a.bend", chute)
    (operation, expected) = each(
      (before_any_folder, some((false, false))),
      (before_the_reasons, some((true, false))),
      (file_operations, none),
    )
    (_, seen) = sim.pause_at_file_operation(operation, 1m, start_watcher, _ => {
      has_a_folder = as_programmer(() => io.exists("drop/.crownwatch-holding"))
      (has_a_folder, files().has("rejected/job/a.bend.reasons.txt"))
    })

    expect seen == expected
  })
}

// Starts the watcher, and has a programmer act just before each of its file operations in turn.
fn interrupt_watcher(act: concurrent fn()) {
  operation = each(1..=file_operations)
  (_, acted) = sim.pause_at_file_operation(operation, 1m, start_watcher, _ => act())
  if operation == file_operations { expect acted is none }  // So no operation was left out.
  if acted is none { act() }
  wait(5s)
}

// On NFS, a move that mustn't replace a file is two calls: a link, and then a removal.
fn use_nfs(is_nfs: Bool) {
  main_host().edit_disk(fake => { fake.supports_new_renames = not is_nfs })
}

fn expect_the_bracket_accepted(name: Str) {
  expect text_of(name).bytes == bracket
  values = text_of("{name}.crowning.json")
  expect values.contains(`"crowning_mm": 0.367`) and values.contains(`"crowning_mm": 0.059`)
}

test "a correction that arrives during a rejection is accepted" with scenarios {
  in_shop(() => {
    use_nfs(each(false, true))
    drop_in("a.bend", chute)
    interrupt_watcher(() => drop_in("a.bend", bracket))

    var expected: List<Text> = ["a.bend", "a.bend.crowning.json"]
    if read_file("drop/rejected/a.bend") is some(rejected) {
      expect rejected.bytes == chute and text_of("rejected/a.bend.reasons.txt").contains("Bend 3")
      expected += ["rejected/a.bend", "rejected/a.bend.reasons.txt"]
    }

    expect files() == expected
    expect_the_bracket_accepted("a.bend")
  })
}

fn fail_calls_after(calls: Int) {
  main_host().edit_disk(fake => { fake.failing_calls = all_calls_after(calls) })
}

fn mend_disk() {
  main_host().edit_disk(fake => {
    fake.failing_calls.clear()
    fake.power_loss_after = -1
  })
}

test "a correction that's saved just before the move is accepted, after a kill just after it"
    with scenarios {
  in_shop(() => {
    use_nfs(each(false, true))
    drop_in("a.bend", chute)
    (process, acted) = sim.pause_at_file_operation(
      each(1..=file_operations),
      1m,
      start_watcher,
      _ => {
        if files() != ["a.bend", "rejected/a.bend.reasons.txt"] { return false }
        drop_in("a.bend", bracket)
        fail_calls_after(each(0..12))  // So it stops at the move, or a few calls after it.
        true
      },
    )

    if acted != true { return }
    process.signal(:kill)
    mend_disk()
    _ = start_watcher()
    expect files() == ["a.bend", "a.bend.crowning.json"]
    expect_the_bracket_accepted("a.bend")
  })
}

type Mishap = kill | power_cut | failed_call | failing_disk

// The late operations are few, and are where a program could be lost, so they're drawn apart.
type EarlyOperation = Int where before_any_folder <= it < before_the_reasons
type LateOperation = Int where before_the_reasons <= it <= file_operations

// How many more calls work before the mishap. The late operations take about this many in all.
type Calls = Int where 0 <= it <= 60

fn arrange(mishap: Mishap, calls: Calls) {
  match mishap {
    :kill | :failing_disk => fail_calls_after(calls)
    // About one call in four changes the disk.
    :power_cut => main_host().edit_disk(fake => { fake.power_loss_after = calls / 4 })
    :failed_call => main_host().edit_disk(fake => { fake.failing_calls = [calls] })
  }
}

// A program is in the rejected folder only with the reasons that its own bytes give.
fn expect_own_reasons() {
  for name in files() {
    if not name.starts_with("rejected/") or not name.ends_with(".bend") { continue }
    expect reports.report_on(example_shop(), text_of(name))
      == :reasons(text_of("{name}.reasons.txt"), false)
  }
}

test "whenever a correction is saved, and whatever fails after that, it gets its own verdict" (
  early: EarlyOperation,
  late: LateOperation,
  calls: Calls,
  passes: Bool,
  is_nfs: Bool,
) with scenarios {
  operation = each(early, late)
  mishap = each(Mishap.all)
  correction = if passes { copy bracket } else { one_bend("V99") }
  in_shop(() => {
    use_nfs(is_nfs)
    drop_in("job/a.bend", chute)
    (process, acted) = sim.pause_at_file_operation(operation, 1m, start_watcher, _ => {
      drop_in("job/a.bend", correction)
      arrange(mishap, calls)
    })

    if acted is none { return }
    if mishap is :kill { process.signal(:kill) }
    if mishap is :power_cut { main_host().power_loss() }
    mend_disk()
    expect_own_reasons()

    if mishap is :kill | :power_cut { _ = start_watcher() } else { wait(65s) }
    expect_own_reasons()
    programs = files().filter(name => name.ends_with(".bend"))
    expect programs.any(name => text_of(name).bytes == correction)
    if passes { expect_the_bracket_accepted("job/a.bend") }
    for name in programs {
      if not name.starts_with("rejected/job/") {
        expect name.starts_with("job/")
        expect_the_bracket_accepted(name)
      }
    }
  })
}

test "wherever a rejection is killed, the program ends up rejected and nowhere else"
    with scenarios {
  in_shop(() => {
    use_nfs(each(false, true))
    drop_in("job/a.bend", chute)
    operation = each(1..=file_operations)
    (_, killed) = sim.pause_at_file_operation(operation, 1m, start_watcher, caller => {
      // It's only ever out of its place once its reasons are written.
      expect files().has("job/a.bend") or files().has("rejected/job/a.bend.reasons.txt")
      sim.kill(caller)
    })

    if killed is not none { _ = start_watcher() }
    if operation == file_operations { expect killed is none }  // So no operation was left out.
    expect files() == ["rejected/job/a.bend", "rejected/job/a.bend.reasons.txt"]
    expect text_of("rejected/job/a.bend").bytes == chute
    expect_own_reasons()
  })
}

test "a stranded program is settled at the start, and within a minute after that" with scenarios {
  in_shop(() => {
    drop_in(".crownwatch-holding/1/a.bend", bracket)
    _ = start_watcher()
    expect files() == ["a.bend", "a.bend.crowning.json"]

    drop_in(".crownwatch-holding/1/job/b.bend", chute)
    wait(61s)
    expect files() == [
      "a.bend", "a.bend.crowning.json", "rejected/job/b.bend", "rejected/job/b.bend.reasons.txt",
    ]
  })
}

test "an overload that arrives during an acceptance is rejected" with scenarios {
  in_shop(() => {
    drop_in("a.bend", bracket)
    interrupt_watcher(() => drop_in("a.bend", chute))
    expect files() == ["rejected/a.bend", "rejected/a.bend.reasons.txt"]
  })
}

test "reasons that arrive during an acceptance are removed" with scenarios {
  in_shop(() => {
    drop_in("a.bend", bracket)
    interrupt_watcher(() => drop_in("a.bend.reasons.txt", "old"))
    expect files() == ["a.bend", "a.bend.crowning.json"]
  })
}

test "a program that's taken away meanwhile leaves no crowning or reasons of its own"
    with scenarios {
  in_shop(() => {
    drop_in("a.bend", each(bracket, chute))
    interrupt_watcher(() => as_programmer(() => io.remove("drop/a.bend")))
    expect files().is_empty() or files() == ["rejected/a.bend", "rejected/a.bend.reasons.txt"]
  })
}

test "a program that's put back in the rejected folder during its rejection keeps its reasons"
    with scenarios {
  in_shop(() => {
    drop_in("a.bend", chute)
    drop_in("rejected/a.bend.reasons.txt", "from before it was moved back")
    interrupt_watcher(() => {
      if files().has("a.bend") { move("a.bend", "rejected/a.bend") }
    })

    expect files() == ["rejected/a.bend", "rejected/a.bend.reasons.txt"]
  })
}

test "a change that the watch doesn't report is found within a minute" with scenarios {
  in_shop(() => {
    drop_in("a.bend", bracket)
    _ = start_watcher()
    wait(5s)  // The watcher looks at a program once more, when it sees its crowning file arrive.
    main_host().edit_disk(fake => {
      fake.files["drop/a.bend"] = copy chute
      fake.files["drop/b.bend"] = copy bracket
    })

    wait(30s)
    expect files() == ["a.bend", "a.bend.crowning.json", "b.bend"]
    wait(25s)
    expect files()
      == ["b.bend", "b.bend.crowning.json", "rejected/a.bend", "rejected/a.bend.reasons.txt"]
  })
}

test "programs are tried again after the disk was full" with scenarios {
  in_shop(() => {
    drop_in("a.bend", chute)
    drop_in("b.bend", bracket)
    set_disk_fault(:full)
    process = start_watcher()
    wait(3m)
    expect files() == ["a.bend", "b.bend"]
    expect process.stderr().contains("can't settle a.bend, and will try again")

    set_disk_fault(:ok)
    wait(62s)
    expect files()
      == ["b.bend", "b.bend.crowning.json", "rejected/a.bend", "rejected/a.bend.reasons.txt"]
  })
}

test "a program that can't be moved stays in sight, and is tried again each minute" with scenarios {
  in_shop(() => {
    as_programmer(() => io.make_folders("drop/rejected"))
    main_host().edit_disk(fake => fake.mount("drop/rejected"))  // So it's on another disk.
    drop_in("a.bend", chute)
    process = start_watcher()
    for _ in 0..18 {
      expect files() == ["a.bend", "rejected/a.bend.reasons.txt"]
      wait(10s)
    }

    expect process.stderr().count("can't settle a.bend, and will try again") == 4

    drop_in("a.bend", bracket)  // A correction doesn't have to wait for the minute.
    wait(2s)
    expect files() == ["a.bend", "a.bend.crowning.json"]
  })
}

test "running out of watches doesn't stop the checks" with scenarios {
  in_shop(() => {
    main_host().edit_disk(fake => { fake.max_watches = 1 })
    process = start_watcher()
    drop_in("job/a.bend", bracket)
    wait(62s)
    expect files() == ["job/a.bend", "job/a.bend.crowning.json"]
    expect process.stderr().contains("can't watch for changes") and process.exit_code() is none
  })
}

fn run_out_of_watches() {
  main_host().edit_disk(fake => { fake.max_watches = 0 })
  as_programmer(() => io.make_folders("drop/new"))
}

test "an overload loses its crowning file within 5 seconds, though there are no more watches"
    with scenarios {
  in_shop(() => {
    drop_in("a.bend", bracket)
    process = start_watcher()
    wait(2s)
    run_out_of_watches()
    wait(1s)
    drop_in("new/b.bend", bracket)
    drop_in("a.bend", chute)
    wait(5s)
    expect not files().has("a.bend.crowning.json")

    wait(5s)
    expect files() == [
      "new/b.bend", "new/b.bend.crowning.json", "rejected/a.bend", "rejected/a.bend.reasons.txt",
    ]
    expect process.stderr().contains("the system has run out of watches")
    expect not process.stderr().contains("open")
  })
}

test "with no watches, the waits and the retries take as long as ever" with scenarios {
  in_shop(() => {
    drop_in("broken.bend", bracket[..50])
    drop_in("stuck.bend", bracket)
    drop_in("stuck.bend.reasons.txt/x", "")
    main_host().edit_disk(fake => { fake.user = 1000 })  // So the system can't tell if it's open.
    process = start_watcher()
    run_out_of_watches()
    wait(25s)
    expect files().has("broken.bend")
    wait(5s)
    expect files().has("rejected/broken.bend")

    wait(2m)
    expect process.stderr().count("can't settle stuck.bend") == 3
    expect process.stderr().count("run out of watches") == 3
  })
}

test "the watch is used again once there are watches" with scenarios {
  in_shop(() => {
    drop_in("new/a.bend", bracket)
    _ = start_watcher()
    main_host().edit_disk(fake => { fake.max_watches = 0 })
    drop_in("newer/b.bend", bracket)
    wait(5s)
    main_host().edit_disk(fake => { fake.max_watches = none })
    wait(5s)
    for name in ["new/a.bend", "newer/b.bend"] { drop_in(name, chute) }
    wait(100ms)
    expect files() == ["new/a.bend", "newer/b.bend"]
  })
}

test "with no watches, the watcher still stops if its folder is moved away" with scenarios {
  in_shop(() => {
    process = start_watcher()
    run_out_of_watches()
    wait(1s)
    as_programmer(() => io.rename("drop", "elsewhere"))
    expect process.wait_for_exit(5s) == 1
  })
}

test "running out of watches at the start is said plainly" with scenarios {
  in_shop(() => {
    run_out_of_watches()
    message = "crownwatch: can't go on watching: the system has run out of watches\n"
    expect run_command(arguments) == CommandResult { exit_code: 1, stderr: message }
  })
}

test "whatever fails, each program ends up accepted or rejected, and not both" with scenarios {
  in_shop(() => {
    drop_in("a.bend", chute)
    drop_in("a.bend.crowning.json", "for an earlier version")
    drop_in("b.bend", bracket)
    if each(false, true) {
      for name in ["a.bend", "b.bend"] { drop_in("{name}.reasons.txt", "old") }
    }

    simulate(() => {
      process = start_watcher()
      process.signal(:kill)
    })

    stop(start_watcher())

    // A power cut during a move may leave a second copy, which is rejected too.
    var expected: List<Text> = ["b.bend", "b.bend.crowning.json"]
    if read_file("drop/rejected/a.2.bend") is some(second) {
      expect second.bytes == chute
      expected += ["rejected/a.2.bend", "rejected/a.2.bend.reasons.txt"]
    }

    expect files() == expected + ["rejected/a.bend", "rejected/a.bend.reasons.txt"]
    expect read_file("drop/rejected/a.bend.reasons.txt") is some(text) and text.contains("Bend 3")
    expect read_file("drop/b.bend.crowning.json") is some(values) and values.contains("0.059")
  })
}

test "the watcher stops if another folder takes the place of its own" with scenarios {
  in_shop(() => {
    process = start_watcher()
    as_programmer(() => {
      io.remove("drop")
      io.make_folders("drop")
    })

    expect process.wait_for_exit(1m) == 1
  })
}

test "on a disk that ignores capitals, a folder named Rejected is the rejected folder"
    with scenarios {
  in_shop(() => {
    main_host().edit_disk(fake => { fake.ignores_case = true })
    as_programmer(() => io.make_folders("drop/Rejected"))
    drop_in("a.bend", chute)
    drop_in("Rejected/b.bend", bracket)
    drop_in("Rejected/b.bend.reasons.txt", "from an earlier shop file")
    _ = start_watcher()
    wait(3m)
    expect files() == [
      "Rejected/a.bend", "Rejected/a.bend.reasons.txt", "Rejected/b.bend",
      "Rejected/b.bend.reasons.txt",
    ]
  })
}

test "on other disks, it's an ordinary folder" with scenarios {
  in_shop(() => {
    drop_in("Rejected/a.bend", chute)
    drop_in("Rejected/b.bend", bracket)
    _ = start_watcher()
    expect files() == [
      "Rejected/b.bend", "Rejected/b.bend.crowning.json", "rejected/Rejected/a.bend",
      "rejected/Rejected/a.bend.reasons.txt",
    ]
  })
}

fn add_die_v30() {
  v30 = `"V30": { "opening_mm": 30, "max_t_per_m": 100 }, "V50"`
  write_file("shop.json", shop_file().replace(`"V50"`, v30))
}

fn move_with_reasons(from: Str, to: Str) {
  move(from, to)
  move("{from}.reasons.txt", "{to}.reasons.txt")
}

fn expect_crowning(name: Str, t_per_m: Str, side_t: Str, crowning_mm: Str) {
  text = text_of("{name}.crowning.json")
  expect text.contains(`"t_per_m": ` + t_per_m) and text.contains(`"crowning_mm": ` + crowning_mm)
  expect text.contains(`"left_t": ` + side_t) and text.contains(`"right_t": ` + side_t)
}

test "a program that's moved back with its reasons, and passes, has only its crowning file"
    with scenarios {
  in_shop(() => {
    drop_in("job7/a.bend", one_bend("V30"))
    stop(start_watcher())
    expect files() == ["rejected/job7/a.bend", "rejected/job7/a.bend.reasons.txt"]
    add_die_v30()
    _ = start_watcher()

    moves_folder = each(false, true)
    if moves_folder {
      as_programmer(() => io.remove("drop/job7"))
      move("rejected/job7", "job7")
    } else {
      move_with_reasons("rejected/job7/a.bend", "job7/a.bend")
    }

    wait(2s)
    expect files() == ["job7/a.bend", "job7/a.bend.crowning.json"]
    expect_crowning("job7/a.bend", "19.55", "9.78", "0.117")
  })
}

test "a program that's rejected again leaves no reasons where it was" with scenarios {
  in_shop(() => {
    drop_in("job7/b.bend", one_bend("V99"))
    _ = start_watcher()
    move_with_reasons("rejected/job7/b.bend", "job7/b.bend")
    wait(2s)
    expect files() == ["rejected/job7/b.bend", "rejected/job7/b.bend.reasons.txt"]
    expect text_of("rejected/job7/b.bend.reasons.txt").contains(`the shop has no die "V99"`)
  })
}

test "reasons that arrive beside an accepted program are removed" with scenarios {
  in_shop(() => {
    drop_in("a.bend", one_bend("V99"))
    process = start_watcher()
    drop_in("a.bend", one_bend("V24"))
    wait(5s)
    drop_in("a.bend.reasons.txt", text_of("rejected/a.bend.reasons.txt"))
    wait(2s)
    expect files()
      == ["a.bend", "a.bend.crowning.json", "rejected/a.bend", "rejected/a.bend.reasons.txt"]
    expect_crowning("a.bend", "24.44", "12.22", "0.147")
    expect process.stderr().count("accepted a.bend") == 1
  })
}

test "reasons that are beside an accepted program at the start are removed" with scenarios {
  in_shop(() => {
    drop_in("a.bend", one_bend("V24"))
    stop(start_watcher())
    drop_in("a.bend.reasons.txt", "old")
    _ = start_watcher()
    expect files() == ["a.bend", "a.bend.crowning.json"]
  })
}

test "reasons are left alone until their program arrives, and other files for good" with scenarios {
  in_shop(() => {
    _ = start_watcher()
    for name in ["c.bend.reasons.txt", "c.reasons.txt", "c.bend.notes.txt"] { drop_in(name, "old") }
    wait(2m)
    expect files() == ["c.bend.notes.txt", "c.bend.reasons.txt", "c.reasons.txt"]

    drop_in("c.bend", one_bend("V24"))
    wait(2s)
    expect files() == ["c.bend", "c.bend.crowning.json", "c.bend.notes.txt", "c.reasons.txt"]
  })
}

// A folder with something in it can't be removed, even by root.
test "a program whose old reasons can't be removed has no crowning, and is tried again"
    with scenarios {
  in_shop(() => {
    drop_in("accepted.bend", bracket)
    process = start_watcher()
    programs = ["accepted.bend", "failing.bend", "passing.bend"]
    for name in programs { drop_in("{name}.reasons.txt/x", "") }
    drop_in("failing.bend", chute)
    drop_in("passing.bend", bracket)
    wait(3m)
    expect files() == [
      "accepted.bend", "accepted.bend.reasons.txt/x", "failing.bend", "failing.bend.reasons.txt/x",
      "passing.bend", "passing.bend.reasons.txt/x",
    ]

    for name in programs {
      // That's about once a minute, so its own changes don't keep the watcher busy.
      expect 3 <= process.stderr().count("can't settle {name}, and will try again") <= 5
      as_programmer(() => io.remove("drop/{name}.reasons.txt/x"))
    }

    wait(62s)
    expect files() == [
      "accepted.bend", "accepted.bend.crowning.json", "passing.bend", "passing.bend.crowning.json",
      "rejected/failing.bend", "rejected/failing.bend.reasons.txt",
    ]
  })
}

table Part | path: Str {
  a        | "a.bend"
  b        | "job/b.BEND"
}

type Act =
  | drop_passing
  | drop_failing
  | drop_reasons
  | drop_reasons_unseen  // as from another machine, which the watch doesn't report
  | drop_other_files
  | move_program_back
  | move_reasons_back
  | move_both_back
  | remove_program

data Round { is_watcher_off: Bool, acts: List<(Act, Part)> }
type Rounds = List<Round> where it.size <= 6

fn move_back(name: Str) {
  if files().has("rejected/{name}") { move("rejected/{name}", name) }
}

fn perform(act: Act, name: Str) {
  match act {
    :drop_passing => drop_in(name, bracket)
    :drop_failing => drop_in(name, chute)
    :drop_reasons => drop_in("{name}.reasons.txt", "old")
    :drop_reasons_unseen =>
      main_host().edit_disk(fake => { fake.files["drop/{name}.reasons.txt"] = copy "old".bytes })
    :drop_other_files => for suffix in [
      "REASONS.TXT", "reasons.txt~", "crowning.json.reasons.txt",
    ] {
      drop_in("{name}.{suffix}", "other")
    }
    :move_program_back => move_back(name)
    :move_reasons_back => move_back("{name}.reasons.txt")
    :move_both_back => for file in ["{name}", "{name}.reasons.txt"] { move_back(file) }
    :remove_program => as_programmer(() => Folder.open_to_edit("drop").remove(name))
  }
}

fn snapshot() -> Map<Text, Text> { Map.of(files(), name => (copy name, text_of(name))) }

// This many acts are over well within the second that the watcher waits.
const most_quick_acts = 20

// Returns the files as people left them. With many acts, the watcher would begin to move programs
// before they were all listed and read, so then it's suspended meanwhile.
fn perform_all(acts: [(Act, Part)], process: HostProcess) -> Map<Text, Text> {
  suspends = acts.size > most_quick_acts and process.exit_code() is none
  if suspends { process.signal(:stop) }
  for (act, part) in acts { perform(act, part.path) }
  left = snapshot()
  if suspends { process.signal(:cont) }
  left
}

fn copies_of(program: [u8], among: Map<Text, Text>) -> Int {
  among.count((_, contents) => contents.bytes == program)
}

// Compares the files that people left with those that are there once the watcher has settled them.
fn expect_settled(left: Map<Text, Text>, now: Map<Text, Text>) {
  var expected = Set.of(left.keys().filter(name => not name.starts_with("rejected/")))
  for part in Part.all {
    _ = expected.swap_remove("{part.path}.crowning.json")
    program = left.get(part.path) else continue
    _ = expected.swap_remove("{part.path}.reasons.txt")
    if program.bytes == bracket {
      expected.add("{part.path}.crowning.json")
    } else {
      _ = expected.swap_remove(part.path)
    }
  }

  expect now.keys().filter(name => not name.starts_with("rejected/")) == expected.keys().sorted()

  // No program is lost or changed, and each one that fails turns up among the rejected, once.
  for name, contents in left {
    if name.starts_with("rejected/") and not name.ends_with(".reasons.txt") {
      expect now.get(name) == contents
    }
  }

  for program in [bracket, chute] { expect copies_of(program, now) == copies_of(program, left) }

  for name, _ in now {
    if not name.starts_with("rejected/") or name.ends_with(".reasons.txt") { continue }
    reasons = "{name}.reasons.txt"
    if left.has(name) {
      expect now.get(reasons) == left.get(reasons)
    } else {
      expect now.get(reasons) is some(text) and text.contains("Bend 3")
    }
  }
}

test "however programs and reasons are moved about, each program is shown in one way" (
  rounds: Rounds,
) with scenarios {
  in_shop(() => {
    for part in Part.all { drop_in(part.path, chute) }
    var process = start_watcher()
    for round in rounds {
      if round.is_watcher_off { stop(process) }
      left = perform_all(round.acts, process)
      if round.is_watcher_off { process = start_watcher() }
      wait(62s)
      expect_settled(left, snapshot())
    }
  })
}

type BlindRounds = List<(Pause, List<(Act, Part)>)> where it.size <= 4

test "with no watches, whatever is done is settled within 5 seconds, and the log stays quiet" (
  rounds: BlindRounds,
) with scenarios {
  in_shop(() => {
    for part in Part.all { drop_in(part.path, chute) }
    process = start_watcher()
    run_out_of_watches()
    start = Clock.monotonic()
    for (pause, acts) in rounds {
      wait(200ms * pause)
      left = perform_all(acts, process)
      wait(5s)
      expect_settled(left, snapshot())
    }

    wait(1s)
    minutes = (Clock.monotonic() - start).seconds() / 60
    expect 1 <= process.stderr().count("can't watch") <= minutes + 1
  })
}
