// The programs that are still to be settled, and when each gets its next try. One that has changed,
// or wasn't ready at its turn, is queued for a second later. One whose check failed is set aside
// until the watcher's next round of retries, and is only queued before then if it changes.
import io
import ./names
import ./versions { Version }

// An editor's save or a copy is several changes in a row, which are best seen as one.
const quiet_time = 1s

// How long a copy over the network may stall before what has arrived is taken for the whole file.
const stall_time = 30s

type Entry {
  changed: MonotonicTime,
  due: MonotonicTime,
  // How it looked a second or more before it's due. A busy watcher hears of changes late, and not
  // at all of another machine's, so only a second look can show that it has rested since.
  version: Version?,
  was_leased: Bool = false,  // It has had to wait for another process's lease.
}

// A failed check may have moved its program, and then put it back. `put_back_as` is how it looked
// before that. It can't be a Version, since the moves alone change that one's `touched`.
type Failure { put_back_as: io.Stat? }

pub type Pending { entries: Map<Text, Entry> = Map(), failures: Map<Text, Failure> = Map() }
  claim every name, _ in @entries { names.is_program(name) }

pub fn Pending.new() -> Pending { Pending {} }

pub fn Pending.has(self, name: Str) -> Bool { @entries.has(name) }

pub fn Pending.note_change(edit self, name: Str, version: Version?, now: MonotonicTime) {
  proved require names.is_program(name)
  claim every other: Text { @has(other) == (other == name or (old self).has(other)) }

  @entries[name] = Entry { changed: now, due: now + quiet_time, version }
}

pub fn Pending.postpone(edit self, name: Str, version: Version?, now: MonotonicTime) {
  edit entry = @entries.get(name) else return
  if entry.version != version { entry.changed = now }
  entry.version = version
  entry.due = now + quiet_time
}

pub fn Pending.version_of(self, name: Str) -> Version? { (try @entries.get(name)).version }

// Returns false if that was known already.
pub fn Pending.note_leased(edit self, name: Str) -> Bool {
  edit entry = @entries.get(name) else return false
  not replace(edit entry.was_leased, true)
}

pub fn Pending.is_fresh(self, name: Str, now: MonotonicTime) -> Bool {
  @entries.get(name) is some(entry) and now - entry.changed < stall_time
}

pub fn Pending.finish(edit self, name: Str) { _ = @entries.swap_remove(name) }

pub fn Pending.set_aside(edit self, name: Str, put_back_as: io.Stat?) {
  @failures[name] = Failure { put_back_as }
}

pub fn Pending.is_set_aside(self, name: Str) -> Bool { @failures.has(name) }

pub fn Pending.take_set_aside(edit self) -> List<Text> { replace(edit @failures, Map()).keys() }

pub spec fn Pending.was_put_back_as(self, name: Str, stat: io.Stat) -> Bool {
  @failures.get(name) is some(failure) and failure.put_back_as == stat
}

// The watch reports putting a program back as a change, and trying again for that would never end.
// This says whether that's why the program has a turn, which can only be so of its first one since.
pub fn Pending.take_false_alarm(edit self, name: Str, stat: io.Stat?) -> Bool {
  claim if result {
    stat is some(seen) and (old self).was_put_back_as(name, seen)
  }

  edit failure = @failures.get(name) else return false
  failure.put_back_as.take() is some(earlier) and stat == earlier
}

pub fn Pending.due_at(self, now: MonotonicTime, most: Size) -> List<Text> {
  claim every name in result { names.is_program(name) }

  // It has just the programs that are due, and only leaves one out if there's no room for it.
  claim every name in result { @entries.get(name) is some(entry) and entry.due <= now }
  claim result.size == most or every name, entry in @entries { entry.due > now or result.has(name) }

  // However many programs are leased, none takes the place of one that isn't.
  claim every name in result {
    @entries.get(name) is some(chosen)
      and if chosen.was_leased {
        every other, entry in @entries { entry.was_leased or entry.due > now or result.has(other) }
      }
  }

  var due = List<Text>()
  for name, entry in @entries {
    if due.size == most { return due }
    if entry.due <= now and not entry.was_leased { due.push(name) }
  }

  for name, entry in @entries {
    invariant every other, free in @entries { free.was_leased or free.due > now or due.has(other) }

    if due.size == most { return due }
    if entry.due <= now and entry.was_leased { due.push(name) }
  }

  due
}

// How long the watcher may sleep.
pub fn Pending.time_to_next(self, now: MonotonicTime) -> Duration {
  var least: Duration = forever
  for _, entry in @entries {
    if entry.due <= now { return 0s }
    least = min(least, entry.due - now)
  }

  least
}
