// A program isn't checked until all of it has arrived.
import file_details
import io { Folder }
import tasks
import server/scenarios { main_host, read_file_bytes, set_disk_fault, start_command, wait }
import ../disk { dropped_files }
import ../main { arguments, in_shop }
import ../samples { bracket, chute }
import ./scene {
  Pause, as_programmer, drop_in, expect_the_bracket_accepted, files, start_watcher, write_unseen,
}

test "a program isn't checked while it's open for writing" with scenarios {
  in_shop(() => {
    _ = start_watcher()
    as_programmer(() => {
      file = io.open_to_write("drop/a.bend")
      file.add(bracket[..each(0, 50, bracket.size)])
      _ = tasks.sleep(10m)
      expect dropped_files() == ["a.bend"]
      file.write_at(0, bracket)
    })

    wait(2s)
    expect files() == ["a.bend", "a.bend.crowning.json"]
  })
}

test "a broken file that's known to be closed is rejected without delay" with scenarios {
  in_shop(() => {
    drop_in("a.bend", bracket[..50])
    _ = start_watcher()
    expect files() == ["rejected/a.bend", "rejected/a.bend.reasons.txt"]
  })
}

test "half a file is given time when the system can't tell whether it's open" with scenarios {
  in_shop(() => {
    drop_in("stalled.bend", bracket[..50])
    drop_in("broken.bend", bracket[..50])
    main_host().edit_disk(fake => { fake.user = 1000 })  // So the files are another user's.
    _ = start_watcher()
    wait(25s)
    expect files() == ["broken.bend", "stalled.bend"]

    drop_in("stalled.bend", bracket)
    wait(5s)
    expect files() == [
      "rejected/broken.bend", "rejected/broken.bend.reasons.txt", "stalled.bend",
      "stalled.bend.crowning.json",
    ]
  })
}

test "a slow copy from another machine isn't rejected while it's growing" with scenarios {
  in_shop(() => {
    drop_in("a.bend", bracket[..50])
    main_host().edit_disk(fake => { fake.user = 1000 })  // So the system can't tell if it's open.
    _ = start_watcher()
    wait(20s)
    write_unseen("a.bend", bracket[..100])
    wait(20s)
    expect files() == ["a.bend"]

    write_unseen("a.bend", bracket)
    wait(2s)
    expect files() == ["a.bend", "a.bend.crowning.json"]
  })
}

type Pauses = List<Pause> where it.size <= 8

test "half a file is left while it never stalls for 30 seconds, and rejected once it's given up" (
  pauses: Pauses,
) with scenarios {
  in_shop(() => {
    drop_in("a.bend", bracket[..1])
    main_host().edit_disk(fake => { fake.user = 1000 })
    _ = start_watcher()
    for at, pause in pauses + [29] {
      write_unseen("a.bend", bracket[..at + 2])
      wait(Duration.from_seconds(pause))
      expect files() == ["a.bend"]
    }

    wait(35s)
    expect files() == ["rejected/a.bend", "rejected/a.bend.reasons.txt"]
  })
}

// Writes into a file and closes it again, as `>>` does. At 0 it empties the file first.
fn write_piece(name: Str, at: Size, piece: [u8]) {
  as_programmer(() => {
    file = Folder.open_to_edit("drop").open_to_write(name, durable: false)
    if at == 0 { file.resize(0) }
    file.add(piece)
  })
}

fn write_the_bracket_slowly(name: Str, after_a_second: fn()) {
  for count, piece in bracket.chunks(4) {
    if count == 5 { after_a_second() }
    write_piece(name, count * 4, piece)
    wait(200ms)
  }
}

fn drop_brackets(folder: Str, count: Size) {
  for number in 0..count { drop_in("{folder}/{number}.bend", bracket) }
}

fn rename_job() {
  as_programmer(() => io.rename("drop/job", "drop/done", durable: false))
}

// Slow syncs make a few programs as much work as thousands.
test "a program that's appended to while a folder is renamed stays whole" with scenarios {
  in_shop(() => {
    drop_brackets("job", 150)
    _ = start_watcher()
    set_disk_fault(:slow(10ms))
    write_the_bracket_slowly("a.bend", rename_job)
    wait(10s)
    expect not files().any(name => name.starts_with("rejected/")) and files().size == 302
    expect_the_bracket_accepted("a.bend")
  })
}

test "a program that's written again while it waits behind others stays whole" with scenarios {
  in_shop(() => {
    drop_brackets("job", 12)
    drop_in("z.bend", bracket)
    set_disk_fault(:slow(10ms))
    _ = start_command(arguments)
    wait(1100ms)
    write_the_bracket_slowly("z.bend", () => {})
    wait(2s)
    expect not files().any(name => name.starts_with("rejected/")) and files().size == 26
    expect_the_bracket_accepted("z.bend")
  })
}

test "rejecting one hard link to a program doesn't make the others wait again" with scenarios {
  in_shop(() => {
    drop_in("0.bend", chute)
    for number in 1..4 {
      as_programmer(() => file_details.make_hard_link("drop/0.bend", "drop/{number}.bend"))
    }

    _ = start_watcher()
    expect files().size == 8 and files().all(name => name.starts_with("rejected/"))
  })
}

type Change = append | rewrite | append_unseen | rewrite_unseen
type Gap = Int where 1 <= it <= 9  // in tenths of a second
type Changes = List<(Change, Gap)> where it.size <= 12
type Crowd = Int where 0 <= it <= 25
type SyncMs = Int where 0 <= it <= 100

// The program is never whole, so any check of it ends in a move.
test "however busy the watcher is, a program stays where it is until it has rested for a second" (
  changes: Changes,
  crowd: Crowd,
  sync_ms: SyncMs,
) with scenarios {
  in_shop(() => {
    var written = copy bracket[..10]
    drop_in("z.bend", written)
    drop_brackets("job", crowd)
    set_disk_fault(:slow(Duration.from_ms(sync_ms)), optional: true)
    _ = start_command(arguments)
    for (change, gap) in changes {
      wait(100ms * gap)
      expect read_file_bytes("drop/z.bend") == written
      if change is :append | :append_unseen { written.push(bracket[written.size]) }
      match change {
        :append => write_piece("z.bend", written.size - 1, written.last_items(1))
        :rewrite => write_piece("z.bend", 0, written)
        :append_unseen | :rewrite_unseen => write_unseen("z.bend", written)
      }
    }

    wait(900ms)
    expect read_file_bytes("drop/z.bend") == written
    wait(15s)
    expect files().filter(name => not name.starts_with("job/"))
      == ["rejected/z.bend", "rejected/z.bend.reasons.txt"]
    expect read_file_bytes("drop/rejected/z.bend") == written
  })
}
