// The event loop. It notes which programs change, and settles each one when it has gone quiet.
import file_watch { TreeWatch }
import io { Folder }
import system
import tasks
import unix
import ./drop_folder
import ./names
import ./pending { Pending }
import ./shop { Shop }

// Changes are read between batches, so that a long backlog doesn't hold up their handling.
const batch_size = 20

type Watcher { top: Folder, in_shop: Shop, waiting: Pending }

// Runs until the task is canceled, and fails if the drop folder is removed or moved.
pub fn run(path: Path, take top: Folder, take in_shop: Shop) {
  // The watch begins before the first listing, so that no program can arrive unseen between them.
  var watch = file_watch.watch_tree(path, ["/{names.rejected_folder}"])
  var watcher = Watcher { top, in_shop, waiting: Pending.new() }
  Log.line("watching {path.display()}")
  watcher.sweep()

  while not tasks.is_canceled() {
    for change in watcher.next_changes(edit watch) { watcher.handle(change) }
    for name in watcher.waiting.due_at(Clock.monotonic(), batch_size) {
      if tasks.is_canceled() { break }
      tasks.uncanceled(forever, () => watcher.settle(name))
    }
  }
}

fn Watcher.next_changes(self, edit watch: TreeWatch) -> List<unix.Change> {
  // With no time at all, the watch wouldn't be read.
  time = max(@waiting.time_to_next(Clock.monotonic()), 1ms)
  tasks.limit_waits(time, () => watch.next()) else []
}

fn Watcher.handle(edit self, change: unix.Change) {
  path = system.decode_file_name(change.name)
  match change.kind {
    :watch_ended => fail @top.error("", :missing)
    :events_lost => @sweep()
    :unreadable => Log.line("can't read the folder {path}")
    :created | :written | :closed_after_write | :moved_here => {
      if names.is_program(path) { @withdraw_crowning(path) }
      @note_change(path)
    }
    :metadata_changed | :moved_away | :removed => @note_change(path)
  }
}

fn Watcher.note_change(edit self, path: Str) {
  if names.program_behind(path) is some(name) { @waiting.note_change(name, Clock.monotonic()) }
}

// This can't wait for the new version to be checked, or the old values would seem to approve it.
fn Watcher.withdraw_crowning(self, name: Str) {
  tasks.uncanceled(forever, () => drop_folder.withdraw_crowning(@top, name)) catch e {
    Log.line("can't remove the old crowning file of {name}: {e}")
  }
}

fn Watcher.sweep(edit self) {
  entries = @top.walk(
    enter: folder => not names.is_ignored(folder),
    on_failure: (_, e) => Log.line("can't look for programs: {e}"),
  )
  for entry in entries { @note_change(entry.name) }
}

fn Watcher.settle(edit self, name: Str) {
  is_fresh = @waiting.is_fresh(name, Clock.monotonic())
  outcome = drop_folder.settle(@top, @in_shop, name, is_fresh) catch e {
    Log.line("can't settle {name}: {e}")
    return @waiting.finish(name)
  }

  match outcome {
    :accepted(false) => Log.line("accepted {name}")
    :accepted(true) => Log.line("accepted {name}, which needs crowning outside the range")
    :rejected(moved_to) => Log.line("rejected {name}, see {names.reasons_file(moved_to)}")
    :not_a_file => Log.line("skipped {name}, which isn't a regular file")
    :nothing_to_do => {}
    :not_ready => return @waiting.postpone(name, Clock.monotonic())
  }

  @waiting.finish(name)
}
