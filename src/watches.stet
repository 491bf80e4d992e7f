// The system's reports of changes in the drop folder. They may stop for a while, as when it runs
// out of watches, and then the watcher has to list the folder instead.
import file_watch { TreeWatch }
import io
import tasks
import unix
import ./names

// A watch that has failed goes through the whole tree at each try, so it's rested between them.
const rest_time = 2s

const complaint_interval = 1m

pub type Watch {
  tree: TreeWatch,
  resting_until: MonotonicTime? = none,  // This is none while the watch works.
  last_complaint: MonotonicTime? = none,
}

pub type News = changes(List<unix.Change>) | not_working

pub fn Watch.start(path: Path) -> Watch {
  ignored = ["/{names.rejected_folder}", "/{names.holding_folder}"]
  Watch { tree: file_watch.watch_tree(path, ignored) }
}

// Waits for changes, for up to `time`. After `not_working`, list the folder and then call `rest`.
// It fails if the watch has ended for good.
pub fn Watch.next(edit self, time: Duration) -> News {
  now = Clock.monotonic()
  if @resting_until is some(end) and now < end {
    _ = tasks.sleep(min(time, end - now))
    return :changes([])
  }

  changes = tasks.limit_waits(time, () => @tree.next()) catch e {
    if e.reason is :closed { fail e }
    @complain(e)
    return :not_working
  }

  // Silence doesn't show that a watch which had failed works again.
  if changes is none and @resting_until is not none { return :not_working }
  @resting_until = none
  :changes(changes else [])
}

pub fn Watch.rest(edit self) { @resting_until = Clock.monotonic() + rest_time }

fn Watch.complain(edit self, e: io.Error) {
  now = Clock.monotonic()
  if @last_complaint is some(earlier) and now - earlier < complaint_interval { return }
  Log.line("can't watch for changes, and will list the folder instead: {explain(e)}")
  @last_complaint = now
}

// The watch reports a lack of watches as if it were of open files.
pub fn explain(e: io.Error) -> LogLine {
  if e.reason is :too_many { "the system has run out of watches" } else { "{e}" }
}
