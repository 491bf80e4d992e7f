// The rejected folder: its name, and the folders that are made in it.
import io
import server/scenarios { main_host, wait }
import ../disk { mode_owner_and_group, set_folder }
import ../main { in_shop }
import ../samples { bracket, chute }
import ./scene { move, text_of, as_programmer, drop_in, files, start_watcher }

test "a folder that's made in the rejected one is like the one that it stands for" with scenarios {
  in_shop(() => {
    main_host().edit_disk(fake => { fake.ignores_modes = true })  // The watcher is root.
    as_programmer(() => {
      set_folder("drop", 0o2775)
      set_folder("drop/team", 0o2775)
      set_folder("drop/private", 0o700)
    })

    for name in ["a.bend", "team/a.bend", "private/a.bend"] { drop_in(name, chute) }
    _ = start_watcher()
    wait(1s)
    expect files().count(name => name.starts_with("rejected/")) == 6
    as_programmer(() => {
      expect mode_owner_and_group("drop/rejected") == (0o2775, 1234, 4321)
      expect mode_owner_and_group("drop/rejected/team") == (0o2775, 1234, 4321)
      expect mode_owner_and_group("drop/rejected/private") == (0o700, 1234, 4321)
    })
  })
}

test "a folder that's in the rejected one already is left alone" with scenarios {
  in_shop(() => {
    as_programmer(() => {
      set_folder("drop/team", 0o2775)
      set_folder("drop/rejected/team", 0o750, user: 0, group: 77)
    })

    drop_in("team/a.bend", chute)
    _ = start_watcher()
    expect files() == ["rejected/team/a.bend", "rejected/team/a.bend.reasons.txt"]
    as_programmer(() => {
      expect mode_owner_and_group("drop/rejected/team") == (0o750, 0, 77)
    })
  })
}

test "it can be archived outside the drop folder, but inside it, its programs are rejected again"
    with scenarios {
  in_shop(() => {
    drop_in("job/c.bend", chute)
    _ = start_watcher()
    as_programmer(() => io.rename("drop/rejected", "archive"))
    drop_in("job/c.bend", chute)
    wait(2s)
    expect files() == ["rejected/job/c.bend", "rejected/job/c.bend.reasons.txt"]

    move("rejected", "old")
    wait(2s)
    expect files() == ["rejected/old/job/c.bend", "rejected/old/job/c.bend.reasons.txt"]
    expect text_of("rejected/old/job/c.bend").bytes == chute
    expect as_programmer(() => io.list_names("archive/job")) == ["c.bend", "c.bend.reasons.txt"]
  })
}

test "on a disk that ignores capitals, a folder named Rejected is the rejected folder"
    with scenarios {
  in_shop(() => {
    main_host().edit_disk(fake => { fake.ignores_case = true })
    as_programmer(() => io.make_folders("drop/Rejected"))
    drop_in("a.bend", chute)
    drop_in("Rejected/b.bend", bracket)
    drop_in("Rejected/b.bend.reasons.txt", "from an earlier shop file")
    _ = start_watcher()
    wait(3m)
    expect files() == [
      "Rejected/a.bend", "Rejected/a.bend.reasons.txt", "Rejected/b.bend",
      "Rejected/b.bend.reasons.txt",
    ]
  })
}

test "on other disks, it's an ordinary folder" with scenarios {
  in_shop(() => {
    drop_in("Rejected/a.bend", chute)
    drop_in("Rejected/b.bend", bracket)
    _ = start_watcher()
    expect files() == [
      "Rejected/b.bend", "Rejected/b.bend.crowning.json", "rejected/Rejected/a.bend",
      "rejected/Rejected/a.bend.reasons.txt",
    ]
  })
}
