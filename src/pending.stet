// The programs that have changed and haven't been settled since.

// An editor's save or a copy is several changes in a row, which are best seen as one.
pub const quiet_time = 1s

pub type Pending { due: Map<Text, MonotonicTime> = Map() }

pub fn Pending.new() -> Pending { Pending {} }

pub fn Pending.note_change(edit self, name: Str, now: MonotonicTime) {
  @due[name] = now + quiet_time
}

pub fn Pending.finish(edit self, name: Str) { _ = @due.swap_remove(name) }

pub fn Pending.due_at(self, now: MonotonicTime, most: Size) -> List<Text> {
  var due = List<Text>()
  for name, time in @due {
    if due.size == most { break }
    if time <= now { due.push(name) }
  }

  due
}

// How long the watcher may sleep.
pub fn Pending.time_to_next(self, now: MonotonicTime) -> Duration {
  var least: Duration = forever
  for _, time in @due {
    if time <= now { return 0s }
    least = min(least, time - now)
  }

  least
}
