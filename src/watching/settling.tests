// Programs get their verdicts as they come and change, and again at each start.
import file_details
import io
import json
import server/scenarios { main_host, read_file, wait, write_file }
import ../main { in_shop }
import ../reports { CrowningFile }
import ../samples { air_shop_file, bottomed_channel, bracket, chute, shop_file, stepped_shop_file }
import ./scene {
  as_programmer, drop_in, expect_the_bracket_accepted, files, start_watcher, stop, text_of,
}

test "programs are settled whether they came before the start or after it" with scenarios {
  in_shop(() => {
    drop_in("early.bend", bracket)
    drop_in("old/early.bend", chute)
    process = start_watcher()
    drop_in("new/job/late.bend", bracket)
    drop_in("late.bend", chute)
    drop_in("drawing.pdf", chute)
    wait(2s)

    expect files() == [
      "drawing.pdf",
      "early.bend",
      "early.bend.crowning.json",
      "new/job/late.bend",
      "new/job/late.bend.crowning.json",
      "rejected/late.bend",
      "rejected/late.bend.reasons.txt",
      "rejected/old/early.bend",
      "rejected/old/early.bend.reasons.txt",
    ]
    wait(10m)
    stop(process)
    expect process.stderr().lines().sorted() == [
      "accepted early.bend",
      "accepted new/job/late.bend",
      "rejected late.bend, see rejected/late.bend.reasons.txt",
      "rejected old/early.bend, see rejected/old/early.bend.reasons.txt",
      "watching drop",
    ]
  })
}

test "a bend that needs less crowning than the machine's least gets that, with a warning"
    with scenarios {
  in_shop(() => {
    write_file("shop.json", shop_file().replace(`"min_mm": 0`, `"min_mm": 0.1`))
    drop_in("a.bend", bracket)
    process = start_watcher()

    text = text_of("a.bend.crowning.json")
    rows = json.decode<CrowningFile>(text).bends
    expect rows.map(row => row.crowning_mm) == [0.367, 0.1] and text.contains("0.100")
    expect rows[0].warning is none
    expect rows[1].warning == "needs 0.059 mm, which is outside the machine's range"
    expect process.stderr().lines()
      == ["watching drop", "accepted a.bend, which needs crowning outside the range"]
  })
}

test "programs behind a link, in a hidden folder or in the rejected one are left alone"
    with scenarios {
  in_shop(() => {
    process = start_watcher()
    as_programmer(() => {
      io.make_folders("outside")
      io.save("outside/a.bend", chute)
      file_details.make_symlink("../outside", "drop/linked")
    })

    drop_in(".old/a.bend", chute)
    drop_in("rejected/g.bend", bracket)
    for is_restarted in [false, true] {
      if is_restarted {
        stop(process)
        _ = start_watcher()
      }

      wait(2m)
      expect files() == [".old/a.bend", "linked", "rejected/g.bend"]
      expect as_programmer(() => io.list_names("outside")) == ["a.bend"]
    }
  })
}

test "an accepted program that's overwritten loses its crowning at once" with scenarios {
  in_shop(() => {
    drop_in("a.bend", bracket)
    _ = start_watcher()
    drop_in("a.bend", chute)
    wait(100ms)
    expect files() == ["a.bend"]
    wait(2s)
    expect files() == ["rejected/a.bend", "rejected/a.bend.reasons.txt"]
  })
}

test "a crowning file follows its program, and comes back if it's changed" with scenarios {
  in_shop(() => {
    drop_in("a.bend", bracket)
    _ = start_watcher()
    crowning = read_file("drop/a.bend.crowning.json")
    as_programmer(() => io.rename("drop/a.bend", "drop/b.bend"))
    wait(2s)
    expect files() == ["b.bend", "b.bend.crowning.json"]

    drop_in("b.bend.crowning.json", "edited by hand")
    wait(2s)
    expect read_file("drop/b.bend.crowning.json") == crowning
  })
}

test "a change that the watch doesn't report is found within a minute" with scenarios {
  in_shop(() => {
    drop_in("a.bend", bracket)
    _ = start_watcher()
    wait(5s)  // The watcher looks at a program once more, when it sees its crowning file arrive.
    main_host().edit_disk(fake => {
      fake.files["drop/a.bend"] = copy chute
      fake.files["drop/b.bend"] = copy bracket
    })

    wait(30s)
    expect files() == ["a.bend", "a.bend.crowning.json", "b.bend"]
    wait(25s)
    expect files()
      == ["b.bend", "b.bend.crowning.json", "rejected/a.bend", "rejected/a.bend.reasons.txt"]
  })
}

test "a restart checks the accepted programs against the new shop file" with scenarios {
  in_shop(() => {
    drop_in("a.bend", bracket)
    stop(start_watcher())
    write_file("shop.json", shop_file().replace(`"max_t_per_m": 40`, `"max_t_per_m": 20`))
    _ = start_watcher()
    expect files() == ["rejected/a.bend", "rejected/a.bend.reasons.txt"]
  })
}

test "accepted programs get a step's values at a restart, and lose them at the next"
    with scenarios {
  in_shop(() => {
    drop_in("bracket.bend", bracket)
    stop(start_watcher())
    expect_the_bracket_accepted("bracket.bend")
    at_first = text_of("bracket.bend.crowning.json")

    write_file("shop.json", stepped_shop_file("0.05"))
    process = start_watcher()
    stop(process)
    expect text_of("bracket.bend.crowning.json")
      == at_first.replace("0.367", "0.350").replace("0.059", "0.050")
    expect process.stderr().lines() == ["watching drop", "accepted bracket.bend"]

    write_file("shop.json", shop_file())
    stop(start_watcher())
    expect text_of("bracket.bend.crowning.json") == at_first
  })
}

test "a bottomed program is rejected after a restart with a shop file that has no methods"
    with scenarios {
  in_shop(() => {
    drop_in("a.bend", bottomed_channel())
    stop(start_watcher())
    expect files() == ["a.bend", "a.bend.crowning.json"]

    write_file("shop.json", air_shop_file)
    _ = start_watcher()
    expect files() == ["rejected/a.bend", "rejected/a.bend.reasons.txt"]
    lines = """
        the shop has no factor for bottoming
        punch "straight" isn't made for bottoming
        die "V12" isn't made for bottoming
        it would pass as an air bend

      """
    expect read_file("drop/rejected/a.bend.reasons.txt")
      == "Rejected: 2 of 3 bends failed.\n\nBend 1:\n{lines}\nBend 2:\n{lines}"
  })
}
