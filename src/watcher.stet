// The event loop. It notes which programs change, and settles each one when it has gone quiet.
import io { Folder }
import system
import tasks
import unix
import ./drop_folder
import ./holding
import ./listings { Lister }
import ./names
import ./off_limits { is_among_the_rejected, refuse_locked_folder }
import ./pending { Pending }
import ./shop { Shop }
import ./sidecars
import ./versions
import ./watches { Watch }

// Changes are read between batches, so that a long backlog doesn't delay their handling.
const batch_size = 20

const retry_interval = 1m

type Watcher {
  path: Path,
  top: Folder,
  in_shop: Shop,
  waiting: Pending,
  lister: Lister,
  next_retries: MonotonicTime,
}

// Runs until the task is canceled, and fails if the drop folder is removed or moved.
pub fn run(path: Path, take top: Folder, take in_shop: Shop) {
  // The watch begins before the first listing, so that no program can arrive unseen between them.
  var watch = Watch.start(path)
  var watcher = Watcher {
    path,
    top,
    in_shop,
    waiting: Pending.new(),
    lister: Lister.new(),
    next_retries: Clock.monotonic(),
  }

  Log.line("watching {path.display()}")

  while not tasks.is_canceled() {
    if Clock.monotonic() >= watcher.next_retries { watcher.retry_and_list() }

    match watch.next(watcher.time_to_spare()) {
      :changes(changes) => for change in changes { watcher.handle(change) }
      :not_working => {
        watcher.list_instead_of_watching()
        watch.rest()
      }
    }

    for name in watcher.waiting.due_at(Clock.monotonic(), batch_size) {
      if tasks.is_canceled() { break }
      tasks.uncanceled(forever, () => watcher.settle(name))
    }
  }
}

fn Watcher.time_to_spare(self) -> Duration {
  now = Clock.monotonic()

  // With no time at all, the watch wouldn't be read.
  max(min(@waiting.time_to_next(now), @next_retries - now), 1ms)
}

fn Watcher.handle(edit self, change: unix.Change) {
  // A program that changes in any way is queued. If it's written, its crowning file goes at once.
  spec changed = system.decode_file_name(change.name)
  claim if names.is_program(changed)
      and change.kind is not :watch_ended | :events_lost | :unreadable {
    @waiting.has(changed)
  }

  claim if names.is_program(changed)
      and change.kind is :created | :written | :closed_after_write | :moved_here {
    sidecars.withdraw_crowning(_, changed) called
  }

  path = system.decode_file_name(change.name)
  match change.kind {
    :watch_ended => fail io.error(@path, :missing)
    :events_lost => {
      @lister = Lister.new()
      @retry_and_list()
    }
    :unreadable => Log.line("can't read the folder {path}")
    :created | :written | :closed_after_write | :moved_here => {
      if names.is_program(path) { @withdraw_crowning(path) }
      @note_change(path)
    }
    :metadata_changed | :moved_away | :removed => @note_change(path)
  }
}

fn Watcher.note_change(edit self, path: Str) {
  name = names.program_behind(path) else return
  @waiting.note_change(name, versions.of(@top, name), Clock.monotonic())
}

fn Watcher.postpone(edit self, name: Str) {
  @waiting.postpone(name, versions.of(@top, name), Clock.monotonic())
}

// This can't wait for the new version to be checked, or the old values would seem to approve it.
fn Watcher.withdraw_crowning(self, name: Str) {
  tasks.uncanceled(forever, () => sidecars.withdraw_crowning(@top, name)) catch e {
    Log.line("can't remove the old crowning file of {name}: {e}")
  }
}

// The watch misses a folder that's replaced while it's empty, or that's mounted over.
fn Watcher.fail_unless_in_place(self) {
  is_in_place =
    io.stat(@path) is some(named) and @top.stat() is some(open) and named.is_same_file(open)
  if not is_in_place { fail io.error(@path, :missing) }
}

// Gives another try to the programs that are stranded or set aside, and finds what the watch
// missed.
fn Watcher.retry_and_list(edit self) {
  @fail_unless_in_place()
  for name in @waiting.take_set_aside() { @lister.request(name) }
  _ = @bring_back_stranded()
  @queue_listed_changes() catch e { Log.line("can't look for programs: {e}") }
  @next_retries = Clock.monotonic() + retry_interval
}

fn Watcher.list_instead_of_watching(edit self) {
  @fail_unless_in_place()
  @queue_listed_changes() catch _ {}  // `retry_and_list` logs it, if this lasts.
}

// A program that's waiting is listed every time. Its own check sees whether it has changed, and
// starting its wait again could keep it waiting for good.
fn Watcher.queue_listed_changes(edit self) {
  paths = @lister.changes(@top, name => @waiting.is_set_aside(name))
  for path in paths {
    if names.program_behind(path) is some(name) and not @waiting.has(name) { @note_change(path) }
  }
}

fn Watcher.bring_back_stranded(self) -> List<Text> {
  tasks.uncanceled(forever, () => holding.bring_back_all(@top)) catch e {
    Log.line("can't look for stranded programs: {e}")
    []
  }
}

fn Watcher.settle(edit self, name: Str) {
  proved require names.is_program(name)

  // A program that has to wait stays in the queue, and one whose check failed is set aside. No
  // other program leaves the queue.
  claim drop_folder.settle(name: name) called
    or is_among_the_rejected(_, name) returned true
    or is_among_the_rejected failed _
    or refuse_locked_folder(_, name) failed _
    or any Folder.stat(_, path) returned some(seen) {
      path == name and (old @waiting).was_put_back_as(name, seen)
    }

  claim if drop_folder.settle returned :not_ready | :leased(_) and (old @waiting).has(name) {
    @waiting.has(name)
  }

  claim (drop_folder.settle never failed _
      and is_among_the_rejected never failed _
      and refuse_locked_folder never failed _)
    or Pending.set_aside(_, name) called
  claim every other: Text {
    other == name or @waiting.has(other) == (old @waiting).has(other)
  }

  stat = @top.stat(name) catch _ { none }  // The check says what's wrong, if this fails.
  if @waiting.take_false_alarm(name, stat) { return @waiting.finish(name) }

  outcome = @check(name) catch e {
    Log.line("can't settle {name}, and will try again: {e}")
    was_put_back = @bring_back_stranded().has(name)
    @waiting.set_aside(name, put_back_as: if was_put_back { stat } else { none })
    return @waiting.finish(name)
  }

  match outcome {
    :accepted(is_limited: false) => Log.line("accepted {name}")
    :accepted(is_limited: true) =>
      Log.line("accepted {name}, which needs crowning outside the range")
    :rejected(moved_to) => Log.line("rejected {name}, see {names.reasons_file(moved_to)}")
    :not_a_file => Log.line("skipped {name}, which isn't a regular file")
    :nothing_to_do => {}
    :not_ready => return @postpone(name)
    :leased(file) => {
      if @waiting.note_leased(name) { Log.line("{name} has to wait: another process holds {file}") }
      return @postpone(name)
    }
  }

  @waiting.finish(name)
}

fn Watcher.check(self, name: Str) -> drop_folder.Outcome {
  proved require names.is_program(name)

  // A program in a locked folder isn't checked, but it doesn't keep another version's values.
  claim if refuse_locked_folder failed _ { drop_folder.settle never called }

  claim after refuse_locked_folder failed _ {
    sidecars.has_own_crowning(_, name) returned true or sidecars.withdraw_crowning(_, name) called
  }

  if is_among_the_rejected(@top, name) { return :nothing_to_do }
  refuse_locked_folder(@top, name) catch e {
    if not sidecars.has_own_crowning(@top, name) { @withdraw_crowning(name) }
    fail e
  }

  is_fresh = @waiting.is_fresh(name, Clock.monotonic())
  drop_folder.settle(@top, @in_shop, name, @waiting.version_of(name), is_fresh)
}
