// What the tests in this folder do to the simulated machine, and how they read it back.
import io { Folder }
import server/scenarios { HostProcess, main_host, start_command, wait }
import ../disk { dropped_files }
import ../main { arguments }
import ../samples { bracket }

// Runs file calls on the watcher's machine, where its watch sees them.
pub fn as_programmer<R, E>(f: fn() -> R fails E) -> R {
  main_host().run_function(() => f() catch _ { panic("a file call of the test's failed") })
}

pub fn drop_in(name: Str, contents: [u8]) { as_programmer(() => disk.drop_in(name, contents)) }
pub fn text_of(name: Str) -> Text { as_programmer(() => disk.text_of(name)) }

pub fn move(from: Str, to: Str) {
  as_programmer(() => Folder.open_to_edit("drop").rename(from, to))
}

pub fn files() -> List<Text> { as_programmer(() => dropped_files()) }

// Writes as another machine does on a network share: the watch doesn't report it.
pub fn write_unseen(name: Str, contents: [u8]) {
  main_host().edit_disk(fake => fake.write_file("drop/{name}", contents))
}

pub fn start_watcher() -> HostProcess {
  process = start_command(arguments)
  wait(2s)
  process
}

pub fn stop(process: HostProcess) {
  process.signal(:term)
  expect process.wait_for_exit(1m) == 143
}

pub fn expect_the_bracket_accepted(name: Str) {
  expect text_of(name).bytes == bracket
  values = text_of("{name}.crowning.json")
  expect values.contains(`"crowning_mm": 0.367`) and values.contains(`"crowning_mm": 0.059`)
}

pub fn run_out_of_watches(limit: Int = 0) {
  main_host().edit_disk(fake => { fake.max_watches = limit })
  as_programmer(() => io.make_folders("drop/new"))
}

// In seconds, this is less than a stalled copy is given.
pub type Pause = Int where 0 <= it < 30
