// The system runs out of watches, so the folder has to be listed instead.
import io
import server/scenarios { CommandResult, main_host, run_command, wait }
import ../main { arguments, in_shop }
import ../samples { bracket, chute }
import ./scene { as_programmer, drop_in, files, run_out_of_watches, start_watcher }

test "an overload loses its crowning file within 5 seconds, though there are no more watches"
    with scenarios {
  in_shop(() => {
    drop_in("a.bend", bracket)
    process = start_watcher()
    wait(2s)
    run_out_of_watches(limit: each(0, 1))  // With 1, there's still room for the drop folder's own.
    wait(1s)
    drop_in("new/b.bend", bracket)
    drop_in("a.bend", chute)
    wait(5s)
    expect not files().has("a.bend.crowning.json")

    wait(5s)
    expect files() == [
      "new/b.bend", "new/b.bend.crowning.json", "rejected/a.bend", "rejected/a.bend.reasons.txt",
    ]
    expect process.stderr()
      .lines()
      .has(
        "can't watch for changes, and will list the folder instead: the system has run out of watches"
      )
    expect not process.stderr().contains("open")

    wait(1m)
    expect files().has("new/b.bend.crowning.json") and process.exit_code() is none
  })
}

test "with no watches, the waits and the retries take as long as ever" with scenarios {
  in_shop(() => {
    drop_in("broken.bend", bracket[..50])
    drop_in("stuck.bend", bracket)
    drop_in("stuck.bend.reasons.txt/x", "")
    main_host().edit_disk(fake => { fake.user = 1000 })  // So the system can't tell if it's open.
    process = start_watcher()
    run_out_of_watches()
    wait(25s)
    expect files().has("broken.bend")
    wait(5s)
    expect files().has("rejected/broken.bend")

    wait(2m)
    expect process.stderr().count("can't settle stuck.bend") == 3
    expect process.stderr().count("run out of watches") == 3
  })
}

test "the watch is used again once there are watches" with scenarios {
  in_shop(() => {
    drop_in("new/a.bend", bracket)
    _ = start_watcher()
    main_host().edit_disk(fake => { fake.max_watches = 0 })
    drop_in("newer/b.bend", bracket)
    wait(5s)
    main_host().edit_disk(fake => { fake.max_watches = none })
    wait(5s)
    for name in ["new/a.bend", "newer/b.bend"] { drop_in(name, chute) }
    wait(100ms)
    expect files() == ["new/a.bend", "newer/b.bend"]
  })
}

test "with no watches, the watcher still stops if its folder is moved away" with scenarios {
  in_shop(() => {
    process = start_watcher()
    run_out_of_watches()
    wait(1s)
    as_programmer(() => io.rename("drop", "elsewhere"))
    expect process.wait_for_exit(5s) == 1
  })
}

test "running out of watches at the start is said plainly" with scenarios {
  in_shop(() => {
    run_out_of_watches()
    message = "crownwatch: can't go on watching: the system has run out of watches\n"
    expect run_command(arguments) == CommandResult { exit_code: 1, stderr: message }
  })
}
