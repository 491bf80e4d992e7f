// A program that can't be settled is tried again each minute.
import io
import server/scenarios { main_host, set_disk_fault, wait }
import ../main { in_shop }
import ../samples { bracket, chute }
import ./scene { as_programmer, drop_in, files, start_watcher }

test "programs are tried again after the disk was full" with scenarios {
  in_shop(() => {
    drop_in("a.bend", chute)
    drop_in("b.bend", bracket)
    set_disk_fault(:full)
    process = start_watcher()
    wait(3m)
    expect files() == ["a.bend", "b.bend"]
    expect process.stderr().contains("can't settle a.bend, and will try again")

    set_disk_fault(:ok)
    wait(62s)
    expect files()
      == ["b.bend", "b.bend.crowning.json", "rejected/a.bend", "rejected/a.bend.reasons.txt"]
  })
}

test "a program that can't be moved stays in sight, and is tried again each minute" with scenarios {
  in_shop(() => {
    as_programmer(() => io.make_folders("drop/rejected"))
    main_host().edit_disk(fake => fake.mount("drop/rejected"))  // So it's on another disk.
    drop_in("a.bend", chute)
    process = start_watcher()
    for _ in 0..18 {
      expect files() == ["a.bend", "rejected/a.bend.reasons.txt"]
      wait(10s)
    }

    expect process.stderr().count("can't settle a.bend, and will try again") == 4

    drop_in("a.bend", bracket)  // A correction doesn't have to wait for the minute.
    wait(2s)
    expect files() == ["a.bend", "a.bend.crowning.json"]
  })
}

test "a program waits while a file in the rejected folder has the name of its folder"
    with scenarios {
  in_shop(() => {
    drop_in("rejected/job", "")
    drop_in("job/a.bend", chute)
    process = start_watcher()
    expect files() == ["job/a.bend", "rejected/job"]
    expect process.stderr().contains("can't settle job/a.bend, and will try again")

    as_programmer(() => io.remove("drop/rejected/job"))
    wait(62s)
    expect files() == ["rejected/job/a.bend", "rejected/job/a.bend.reasons.txt"]
  })
}

// A folder with something in it can't be removed, even by root.
test "a program whose old reasons can't be removed has no crowning, and is tried again"
    with scenarios {
  in_shop(() => {
    drop_in("accepted.bend", bracket)
    process = start_watcher()
    programs = ["accepted.bend", "failing.bend", "passing.bend"]
    for name in programs { drop_in("{name}.reasons.txt/x", "") }
    drop_in("failing.bend", chute)
    drop_in("passing.bend", bracket)
    wait(3m)
    expect files() == [
      "accepted.bend", "accepted.bend.reasons.txt/x", "failing.bend", "failing.bend.reasons.txt/x",
      "passing.bend", "passing.bend.reasons.txt/x",
    ]

    for name in programs {
      // That's about once a minute, so its own changes don't keep the watcher busy.
      expect 3 <= process.stderr().count("can't settle {name}, and will try again") <= 5
      as_programmer(() => io.remove("drop/{name}.reasons.txt/x"))
    }

    wait(62s)
    expect files() == [
      "accepted.bend", "accepted.bend.crowning.json", "passing.bend", "passing.bend.crowning.json",
      "rejected/failing.bend", "rejected/failing.bend.reasons.txt",
    ]
  })
}
