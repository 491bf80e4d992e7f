// Reasons that turn up outside the rejected folder, as when a program is moved back.
import file_details
import io
import server/scenarios { read_file, wait, write_file }
import ../main { in_shop }
import ../samples { bracket, chute, one_bend, shop_file }
import ./scene {
  expect_the_bracket_accepted, as_programmer, drop_in, files, move, start_watcher, stop, text_of,
}

fn add_die_v30() {
  v30 = `"V30": { "opening_mm": 30, "max_t_per_m": 100 }, "V50"`
  write_file("shop.json", shop_file().replace(`"V50"`, v30))
}

fn move_with_reasons(from: Str, to: Str) {
  move(from, to)
  move("{from}.reasons.txt", "{to}.reasons.txt")
}

fn expect_crowning(name: Str, t_per_m: Str, side_t: Str, crowning_mm: Str) {
  text = text_of("{name}.crowning.json")
  expect text.contains(`"t_per_m": ` + t_per_m) and text.contains(`"crowning_mm": ` + crowning_mm)
  expect text.contains(`"left_t": ` + side_t) and text.contains(`"right_t": ` + side_t)
}

test "a program that's moved back with its reasons, and passes, has only its crowning file"
    with scenarios {
  in_shop(() => {
    drop_in("job7/a.bend", one_bend("V30"))
    stop(start_watcher())
    expect files() == ["rejected/job7/a.bend", "rejected/job7/a.bend.reasons.txt"]
    add_die_v30()
    _ = start_watcher()

    moves_folder = each(false, true)
    if moves_folder {
      as_programmer(() => io.remove("drop/job7"))
      move("rejected/job7", "job7")
    } else {
      move_with_reasons("rejected/job7/a.bend", "job7/a.bend")
    }

    wait(2s)
    expect files() == ["job7/a.bend", "job7/a.bend.crowning.json"]
    expect_crowning("job7/a.bend", "19.55", "9.78", "0.117")
  })
}

test "a program that's rejected again leaves no reasons where it was" with scenarios {
  in_shop(() => {
    drop_in("job7/b.bend", one_bend("V99"))
    _ = start_watcher()
    move_with_reasons("rejected/job7/b.bend", "job7/b.bend")
    wait(2s)
    expect files() == ["rejected/job7/b.bend", "rejected/job7/b.bend.reasons.txt"]
    expect text_of("rejected/job7/b.bend.reasons.txt").contains(`the shop has no die "V99"`)
  })
}

test "a program that's moved back to another folder leaves its reasons, for the next to replace"
    with scenarios {
  in_shop(() => {
    drop_in("job/b.bend", chute)
    _ = start_watcher()
    reasons = text_of("rejected/job/b.bend.reasons.txt")
    drop_in("rejected/job/b.bend", bracket)
    move("rejected/job/b.bend", "b.bend")
    wait(2s)
    expect files() == ["b.bend", "b.bend.crowning.json", "rejected/job/b.bend.reasons.txt"]
    expect_the_bracket_accepted("b.bend")
    expect text_of("rejected/job/b.bend.reasons.txt") == reasons

    drop_in("job/b.bend", chute.replace("V12", "V99"))
    wait(2s)
    expect files() == [
      "b.bend", "b.bend.crowning.json", "rejected/job/b.bend", "rejected/job/b.bend.reasons.txt",
    ]
    expect text_of("rejected/job/b.bend.reasons.txt").contains(`the shop has no die "V99"`)
  })
}

test "a link or an empty folder with a reasons file's name is removed like one" with scenarios {
  in_shop(() => {
    write_file("outside", "someone's own")
    as_programmer(() => {
      file_details.make_symlink("../outside", "drop/a.bend.reasons.txt")
      io.make_folders("drop/b.bend.reasons.txt")
    })

    _ = start_watcher()
    for name in ["a.bend", "b.bend"] { drop_in(name, bracket) }
    wait(2s)
    expect as_programmer(() => io.list_names("drop"))
      == ["a.bend", "a.bend.crowning.json", "b.bend", "b.bend.crowning.json"]
    expect read_file("outside") == "someone's own"
  })
}

test "reasons that arrive beside an accepted program are removed" with scenarios {
  in_shop(() => {
    drop_in("a.bend", one_bend("V99"))
    process = start_watcher()
    drop_in("a.bend", one_bend("V24"))
    wait(5s)
    drop_in("a.bend.reasons.txt", text_of("rejected/a.bend.reasons.txt"))
    wait(2s)
    expect files()
      == ["a.bend", "a.bend.crowning.json", "rejected/a.bend", "rejected/a.bend.reasons.txt"]
    expect_crowning("a.bend", "24.44", "12.22", "0.147")
    expect process.stderr().count("accepted a.bend") == 1
  })
}

test "reasons that are beside an accepted program at the start are removed" with scenarios {
  in_shop(() => {
    drop_in("a.bend", one_bend("V24"))
    stop(start_watcher())
    drop_in("a.bend.reasons.txt", "old")
    _ = start_watcher()
    expect files() == ["a.bend", "a.bend.crowning.json"]
  })
}

test "reasons are left alone until their program arrives, and other files for good" with scenarios {
  in_shop(() => {
    _ = start_watcher()
    for name in ["c.bend.reasons.txt", "c.reasons.txt", "c.bend.notes.txt"] { drop_in(name, "old") }
    wait(2m)
    expect files() == ["c.bend.notes.txt", "c.bend.reasons.txt", "c.reasons.txt"]

    drop_in("c.bend", one_bend("V24"))
    wait(2s)
    expect files() == ["c.bend", "c.bend.crowning.json", "c.bend.notes.txt", "c.reasons.txt"]
  })
}
