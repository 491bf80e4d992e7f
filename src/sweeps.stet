// Finds what the watch can't report, such as a file that another machine wrote to a network share,
// by comparing one listing of the drop folder with the last.
import io { Folder }
import ./names
import ./versions { Version }

pub type Sweeper {
  seen: Map<Text, Version?> = Map(),
  unreadable: Set<Text> = Set(),
  set_aside: Set<Text> = Set(),
}

pub fn Sweeper.new() -> Sweeper { Sweeper {} }

// Returns the programs, crowning files and reasons files that have come, gone or changed, and the
// programs that aren't settled or were set aside.
pub fn Sweeper.sweep(edit self, top: Folder) -> List<Text> {
  for name in replace(edit @set_aside, Set()) {
    _ = @seen.swap_remove(name)
    _ = @seen.swap_remove(names.crowning_file(name))
  }

  @glance(top)
}

// Like a sweep, but a program that was set aside is only reported if one of its files has changed.
pub fn Sweeper.glance(edit self, top: Folder) -> List<Text> {
  var unreadable = Set<Text>()
  entries = top.walk(enter: folder => not names.is_ignored(folder), on_failure: (folder, e) => {
    unreadable.add(folder)
    if not @unreadable.has(folder) { Log.line("can't look for programs: {e}") }
  })

  var seen = Map<Text, Version?>(), changed = Set<Text>()
  for entry in entries {
    program = names.program_behind(entry.name) else continue

    // A file that can't be looked at is reported, so that its check can say what's wrong.
    version = versions.of(top, entry.name)
    seen[entry.name] = version
    is_unknown = version is none and not @set_aside.has(program)
    if @seen.swap_remove(entry.name) != some(version) or is_unknown { changed.add(entry.name) }
  }

  // If someone undoes what the watcher did, the folder may look just as it did in the last listing.
  for entry in entries {
    path = entry.name
    if entry.stat.kind is not :file or not names.is_program(path) { continue }
    is_settled = seen.has(names.crowning_file(path)) and not seen.has(names.reasons_file(path))
    if not is_settled and not @set_aside.has(path) { changed.add(path) }
  }

  gone = @seen.keys()
  (@seen, @unreadable) = (seen, unreadable)
  changed.keys() + gone
}

// Makes the next sweep report this program again, if it or its crowning file is still there.
pub fn Sweeper.leave_for_next_sweep(edit self, name: Str) { @set_aside.add(name) }
