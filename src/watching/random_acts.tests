// People move programs and reasons about at random, and a model says how the folder should end up.
import io { Folder }
import server/scenarios { HostProcess, main_host, wait }
import ../main { in_shop }
import ../samples { bracket, chute }
import ./scene {
  Pause, as_programmer, drop_in, files, move, run_out_of_watches, start_watcher, stop, text_of,
}

table Part | path: Str {
  a        | "a.bend"
  b        | "job/b.BEND"
}

type Act =
  | drop_passing
  | drop_failing
  | drop_reasons
  | drop_reasons_unseen  // as from another machine, which the watch doesn't report
  | drop_other_files
  | move_program_back
  | move_reasons_back
  | move_both_back
  | remove_program

data Round { is_watcher_off: Bool, acts: List<(Act, Part)> }
type Rounds = List<Round> where it.size <= 6

fn move_back(name: Str) {
  if files().has("rejected/{name}") { move("rejected/{name}", name) }
}

fn perform(act: Act, name: Str) {
  match act {
    :drop_passing => drop_in(name, bracket)
    :drop_failing => drop_in(name, chute)
    :drop_reasons => drop_in("{name}.reasons.txt", "old")
    :drop_reasons_unseen =>
      main_host().edit_disk(fake => { fake.files["drop/{name}.reasons.txt"] = copy "old".bytes })
    :drop_other_files => for suffix in [
      "REASONS.TXT", "reasons.txt~", "crowning.json.reasons.txt",
    ] {
      drop_in("{name}.{suffix}", "other")
    }
    :move_program_back => move_back(name)
    :move_reasons_back => move_back("{name}.reasons.txt")
    :move_both_back => for file in ["{name}", "{name}.reasons.txt"] { move_back(file) }
    :remove_program => as_programmer(() => Folder.open_to_edit("drop").remove(name))
  }
}

fn snapshot() -> Map<Text, Text> { Map.of(files(), name => (copy name, text_of(name))) }

// This many acts are over well within the second that the watcher waits.
const most_quick_acts = 20

// Returns the files as people left them. With many acts, the watcher would begin to move programs
// before they were all listed and read, so then it's suspended meanwhile.
fn perform_all(acts: [(Act, Part)], process: HostProcess) -> Map<Text, Text> {
  suspends = acts.size > most_quick_acts and process.exit_code() is none
  if suspends { process.signal(:stop) }
  for (act, part) in acts { perform(act, part.path) }
  left = snapshot()
  if suspends { process.signal(:cont) }
  left
}

fn copies_of(program: [u8], among: Map<Text, Text>) -> Int {
  among.count((_, contents) => contents.bytes == program)
}

// Compares the files that people left with those that are there once the watcher has settled them.
fn expect_settled(left: Map<Text, Text>, now: Map<Text, Text>) {
  var expected = Set.of(left.keys().filter(name => not name.starts_with("rejected/")))
  for part in Part.all {
    _ = expected.swap_remove("{part.path}.crowning.json")
    program = left.get(part.path) else continue
    _ = expected.swap_remove("{part.path}.reasons.txt")
    if program.bytes == bracket {
      expected.add("{part.path}.crowning.json")
    } else {
      _ = expected.swap_remove(part.path)
    }
  }

  expect now.keys().filter(name => not name.starts_with("rejected/")) == expected.keys().sorted()

  // No program is lost or changed, and each one that fails turns up among the rejected, once.
  for name, contents in left {
    if name.starts_with("rejected/") and not name.ends_with(".reasons.txt") {
      expect now.get(name) == contents
    }
  }

  for program in [bracket, chute] { expect copies_of(program, now) == copies_of(program, left) }

  for name, _ in now {
    if not name.starts_with("rejected/") or name.ends_with(".reasons.txt") { continue }
    reasons = "{name}.reasons.txt"
    if left.has(name) {
      expect now.get(reasons) == left.get(reasons)
    } else {
      expect now.get(reasons) is some(text) and text.contains("Bend 3")
    }
  }
}

test "however programs and reasons are moved about, each program is shown in one way" (
  rounds: Rounds,
) with scenarios {
  in_shop(() => {
    for part in Part.all { drop_in(part.path, chute) }
    var process = start_watcher()
    for round in rounds {
      if round.is_watcher_off { stop(process) }
      left = perform_all(round.acts, process)
      if round.is_watcher_off { process = start_watcher() }
      wait(62s)
      expect_settled(left, snapshot())
    }
  })
}

type BlindRounds = List<(Pause, List<(Act, Part)>)> where it.size <= 4

test "with no watches, whatever is done is settled within 5 seconds, and the log stays quiet" (
  rounds: BlindRounds,
) with scenarios {
  in_shop(() => {
    for part in Part.all { drop_in(part.path, chute) }
    process = start_watcher()
    run_out_of_watches()
    start = Clock.monotonic()
    for (pause, acts) in rounds {
      wait(200ms * pause)
      left = perform_all(acts, process)
      wait(5s)
      expect_settled(left, snapshot())
    }

    wait(1s)
    minutes = (Clock.monotonic() - start).seconds() / 60
    expect 1 <= process.stderr().count("can't watch") <= minutes + 1
  })
}
