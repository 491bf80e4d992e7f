// A programmer acts, or the machine fails, in the middle of a check.
import io
import sim
import server/scenarios { main_host, read_file, wait }
import ../disk { all_calls_after }
import ../main { in_shop }
import ../reports
import ../samples { bracket, chute, example_shop, one_bend }
import ./scene {
  as_programmer, drop_in, expect_the_bracket_accepted, files, move, start_watcher, stop, text_of,
}

// On NFS, a move that mustn't replace a file is two calls: a link, and then a removal.
fn use_nfs(is_nfs: Bool) {
  main_host().edit_disk(fake => { fake.supports_new_renames = not is_nfs })
}

// These count the watcher's file operations from its start, as it rejects job/a.bend. It has listed
// the drop folder by about the 30th, makes folders until about the 180th, and then saves the
// reasons and moves the program, which is over by about the 240th. A test below checks all three.
const before_any_folder = 30
const before_the_reasons = 170
const file_operations = 250

test "a rejection's stages come where these tests look for them" with scenarios {
  in_shop(() => {
    use_nfs(each(false, true))
    drop_in("job/a.bend", chute)
    (operation, expected) = each(
      (before_any_folder, some((false, false))),
      (before_the_reasons, some((true, false))),
      (file_operations, none),
    )
    (_, seen) = sim.pause_at_file_operation(operation, 1m, start_watcher, _ => {
      has_a_folder = as_programmer(() => io.exists("drop/.crownwatch-holding"))
      (has_a_folder, files().has("rejected/job/a.bend.reasons.txt"))
    })

    expect seen == expected
  })
}

// Starts the watcher, and has a programmer act just before each of its file operations in turn.
fn interrupt_watcher(act: concurrent fn()) {
  operation = each(1..=file_operations)
  (_, acted) = sim.pause_at_file_operation(operation, 1m, start_watcher, _ => act())
  if operation == file_operations { expect acted is none }  // So no operation was left out.
  if acted is none { act() }
  wait(5s)
}

test "a correction that arrives during a rejection is accepted" with scenarios {
  in_shop(() => {
    use_nfs(each(false, true))
    drop_in("a.bend", chute)
    interrupt_watcher(() => drop_in("a.bend", bracket))

    var expected: List<Text> = ["a.bend", "a.bend.crowning.json"]
    if read_file("drop/rejected/a.bend") is some(rejected) {
      expect rejected.bytes == chute and text_of("rejected/a.bend.reasons.txt").contains("Bend 3")
      expected += ["rejected/a.bend", "rejected/a.bend.reasons.txt"]
    }

    expect files() == expected
    expect_the_bracket_accepted("a.bend")
  })
}

fn fail_calls_after(calls: Int) {
  main_host().edit_disk(fake => { fake.failing_calls = all_calls_after(calls) })
}

fn mend_disk() {
  main_host().edit_disk(fake => {
    fake.failing_calls.clear()
    fake.power_loss_after = -1
  })
}

test "a correction that's saved just before the move is accepted, after a kill just after it"
    with scenarios {
  in_shop(() => {
    use_nfs(each(false, true))
    drop_in("a.bend", chute)
    (process, acted) = sim.pause_at_file_operation(
      each(1..=file_operations),
      1m,
      start_watcher,
      _ => {
        if files() != ["a.bend", "rejected/a.bend.reasons.txt"] { return false }
        drop_in("a.bend", bracket)
        fail_calls_after(each(0..12))  // So it stops at the move, or a few calls after it.
        true
      },
    )

    if acted != true { return }
    process.signal(:kill)
    mend_disk()
    _ = start_watcher()
    expect files() == ["a.bend", "a.bend.crowning.json"]
    expect_the_bracket_accepted("a.bend")
  })
}

type Mishap = kill | power_cut | failed_call | failing_disk

// The late operations are few, and are where a program could be lost, so they're drawn apart.
type EarlyOperation = Int where before_any_folder <= it < before_the_reasons
type LateOperation = Int where before_the_reasons <= it <= file_operations

// How many more calls work before the mishap. The late operations take about this many in all.
type Calls = Int where 0 <= it <= 60

fn arrange(mishap: Mishap, calls: Calls) {
  match mishap {
    :kill | :failing_disk => fail_calls_after(calls)
    // About one call in four changes the disk.
    :power_cut => main_host().edit_disk(fake => { fake.power_loss_after = calls / 4 })
    :failed_call => main_host().edit_disk(fake => { fake.failing_calls = [calls] })
  }
}

// A program is in the rejected folder only with the reasons that its own bytes give.
fn expect_own_reasons() {
  for name in files() {
    if not name.starts_with("rejected/") or not name.ends_with(".bend") { continue }
    expect reports.report_on(example_shop(), text_of(name))
      == :reasons(text_of("{name}.reasons.txt"), is_broken_json: false)
  }
}

test "whenever a correction is saved, and whatever fails after that, it gets its own verdict" (
  early: EarlyOperation,
  late: LateOperation,
  calls: Calls,
  passes: Bool,
  is_nfs: Bool,
) with scenarios {
  operation = each(early, late)
  mishap = each(Mishap.all)
  correction = if passes { copy bracket } else { one_bend("V99") }
  in_shop(() => {
    use_nfs(is_nfs)
    drop_in("job/a.bend", chute)
    (process, acted) = sim.pause_at_file_operation(operation, 1m, start_watcher, _ => {
      drop_in("job/a.bend", correction)
      arrange(mishap, calls)
    })

    if acted is none { return }
    if mishap is :kill { process.signal(:kill) }
    if mishap is :power_cut { main_host().power_loss() }
    mend_disk()
    expect_own_reasons()

    if mishap is :kill | :power_cut { _ = start_watcher() } else { wait(65s) }
    expect_own_reasons()
    programs = files().filter(name => name.ends_with(".bend"))
    expect programs.any(name => text_of(name).bytes == correction)
    if passes { expect_the_bracket_accepted("job/a.bend") }
    for name in programs {
      if not name.starts_with("rejected/job/") {
        expect name.starts_with("job/")
        expect_the_bracket_accepted(name)
      }
    }
  })
}

test "wherever a rejection is killed, the program ends up rejected and nowhere else"
    with scenarios {
  in_shop(() => {
    use_nfs(each(false, true))
    drop_in("job/a.bend", chute)
    operation = each(1..=file_operations)
    (_, killed) = sim.pause_at_file_operation(operation, 1m, start_watcher, caller => {
      // It's only ever out of its place once its reasons are written.
      expect files().has("job/a.bend") or files().has("rejected/job/a.bend.reasons.txt")
      sim.kill(caller)
    })

    if killed is not none { _ = start_watcher() }
    if operation == file_operations { expect killed is none }  // So no operation was left out.
    expect files() == ["rejected/job/a.bend", "rejected/job/a.bend.reasons.txt"]
    expect text_of("rejected/job/a.bend").bytes == chute
    expect_own_reasons()
  })
}

test "a stranded program is settled at the start, and within a minute after that" with scenarios {
  in_shop(() => {
    drop_in(".crownwatch-holding/1/a.bend", bracket)
    _ = start_watcher()
    expect files() == ["a.bend", "a.bend.crowning.json"]

    drop_in(".crownwatch-holding/1/job/b.bend", chute)
    wait(61s)
    expect files() == [
      "a.bend", "a.bend.crowning.json", "rejected/job/b.bend", "rejected/job/b.bend.reasons.txt",
    ]
  })
}

test "an overload that arrives during an acceptance is rejected" with scenarios {
  in_shop(() => {
    drop_in("a.bend", bracket)
    interrupt_watcher(() => drop_in("a.bend", chute))
    expect files() == ["rejected/a.bend", "rejected/a.bend.reasons.txt"]
  })
}

test "reasons that arrive during an acceptance are removed" with scenarios {
  in_shop(() => {
    drop_in("a.bend", bracket)
    interrupt_watcher(() => drop_in("a.bend.reasons.txt", "old"))
    expect files() == ["a.bend", "a.bend.crowning.json"]
  })
}

test "a program that's taken away meanwhile leaves no crowning or reasons of its own"
    with scenarios {
  in_shop(() => {
    drop_in("a.bend", each(bracket, chute))
    interrupt_watcher(() => as_programmer(() => io.remove("drop/a.bend")))
    expect files().is_empty() or files() == ["rejected/a.bend", "rejected/a.bend.reasons.txt"]
  })
}

test "a program that's put back in the rejected folder during its rejection keeps its reasons"
    with scenarios {
  in_shop(() => {
    drop_in("a.bend", chute)
    drop_in("rejected/a.bend.reasons.txt", "from before it was moved back")
    interrupt_watcher(() => {
      if files().has("a.bend") { move("a.bend", "rejected/a.bend") }
    })

    expect files() == ["rejected/a.bend", "rejected/a.bend.reasons.txt"]
  })
}

test "whatever fails, each program ends up accepted or rejected, and not both" with scenarios {
  in_shop(() => {
    drop_in("a.bend", chute)
    drop_in("a.bend.crowning.json", "for an earlier version")
    drop_in("b.bend", bracket)
    if each(false, true) {
      for name in ["a.bend", "b.bend"] { drop_in("{name}.reasons.txt", "old") }
    }

    simulate(() => {
      process = start_watcher()
      process.signal(:kill)
    })

    stop(start_watcher())

    // A power cut during a move may leave a second copy, which is rejected too.
    var expected: List<Text> = ["b.bend", "b.bend.crowning.json"]
    if read_file("drop/rejected/a.2.bend") is some(second) {
      expect second.bytes == chute
      expected += ["rejected/a.2.bend", "rejected/a.2.bend.reasons.txt"]
    }

    expect files() == expected + ["rejected/a.bend", "rejected/a.bend.reasons.txt"]
    expect read_file("drop/rejected/a.bend.reasons.txt") is some(text) and text.contains("Bend 3")
    expect read_file("drop/b.bend.crowning.json") is some(values) and values.contains("0.059")
  })
}
