// Finds what the watch can't report, such as a file that another machine wrote to a network share,
// by comparing one listing of the drop folder with the last.
import io { Folder }
import ./names
import ./versions { Version }

pub type Sweeper { seen: Map<Text, Version?> = Map(), unreadable: Set<Text> = Set() }

pub fn Sweeper.new() -> Sweeper { Sweeper {} }

// Returns the programs, crowning files and reasons files that have come, gone or changed, and the
// programs that aren't settled.
pub fn Sweeper.sweep(edit self, top: Folder) -> List<Text> {
  var unreadable = Set<Text>()
  entries = top.walk(enter: folder => not names.is_ignored(folder), on_failure: (folder, e) => {
    unreadable.add(folder)
    if not @unreadable.has(folder) { Log.line("can't look for programs: {e}") }
  })

  var seen = Map<Text, Version?>(), changed = Set<Text>()
  for entry in entries {
    if names.program_behind(entry.name) is none { continue }

    // A file that can't be looked at is reported, so that its check can say what's wrong.
    version = versions.of(top, entry.name)
    seen[entry.name] = version
    if @seen.swap_remove(entry.name) != some(version) or version is none { changed.add(entry.name) }
  }

  // If someone undoes what the watcher did, the folder may look just as it did in the last listing.
  for entry in entries {
    path = entry.name
    if entry.stat.kind is not :file or not names.is_program(path) { continue }
    is_settled = seen.has(names.crowning_file(path)) and not seen.has(names.reasons_file(path))
    if not is_settled { changed.add(path) }
  }

  gone = @seen.keys()
  self = Sweeper { seen, unreadable }
  changed.keys() + gone
}

// Makes the next sweep report this program again, if it or its crowning file is still there.
pub fn Sweeper.forget(edit self, name: Str) {
  _ = @seen.swap_remove(name)
  _ = @seen.swap_remove(names.crowning_file(name))
}
