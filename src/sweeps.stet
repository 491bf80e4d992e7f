// Finds what the watch can't report, such as a file that another machine wrote to a network share,
// by comparing one listing of the drop folder with the last.
import io { Folder }
import ./names

pub type Sweeper { seen: Map<Text, io.Stat> = Map(), unreadable: Set<Text> = Set() }

pub fn Sweeper.new() -> Sweeper { Sweeper {} }

// Returns the programs, crowning files and reasons files that have come, gone or changed, and the
// programs that have reasons beside them.
pub fn Sweeper.sweep(edit self, top: Folder) -> List<Text> {
  var unreadable = Set<Text>()
  entries = top.walk(enter: folder => not names.is_ignored(folder), on_failure: (folder, e) => {
    unreadable.add(folder)
    if not @unreadable.has(folder) { Log.line("can't look for programs: {e}") }
  })

  var seen = Map<Text, io.Stat>(), changed = List<Text>()
  for entry in entries {
    if names.program_behind(entry.name) is none { continue }
    seen[entry.name] = entry.stat
    if @seen.swap_remove(entry.name) != entry.stat { changed.push(entry.name) }
  }

  // Reasons that were removed and then put back may look just as they did in the last listing.
  for path, _ in seen {
    program = path.strip_suffix(names.reasons_suffix) else continue
    if seen.get(program)?.kind == :file { changed.push(program) }
  }

  gone = @seen.keys()
  self = Sweeper { seen, unreadable }
  changed + gone
}

// Makes the next sweep report this program again, if it or its crowning file is still there.
pub fn Sweeper.forget(edit self, name: Str) {
  _ = @seen.swap_remove(name)
  _ = @seen.swap_remove(names.crowning_file(name))
}
