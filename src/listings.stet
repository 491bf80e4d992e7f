// Finds what the watch can't report, such as a file that another machine wrote to a network share,
// by comparing one listing of the drop folder with the last.
import io { Folder }
import ./names
import ./versions { Version }

pub type Lister {
  seen: Map<Text, Version?> = Map(),
  unreadable: Set<Text> = Set(),
  requested: Set<Text> = Set(),  // The next listing reports these files, if they're there.
}

pub fn Lister.new() -> Lister { Lister {} }

// Has the next listing report this program and its crowning file, even if they haven't changed.
pub fn Lister.request(edit self, name: Str) {
  @requested.add(name)
  @requested.add(names.crowning_file(name))
}

// Returns the programs, crowning files and reasons files that have come, gone or changed, or were
// requested. It also returns the programs that aren't settled, unless they're set aside.
pub fn Lister.changes(edit self, top: Folder, is_set_aside: fn(Str) -> Bool) -> List<Text> {
  var unreadable = Set<Text>()
  entries = top.walk(enter: folder => not names.is_ignored(folder), on_failure: (folder, e) => {
    unreadable.add(folder)
    if not @unreadable.has(folder) { Log.line("can't look for programs: {e}") }
  })

  var seen = Map<Text, Version?>(), changed = Set<Text>()
  for entry in entries {
    program = names.program_behind(entry.name) else continue

    // A file that can't be looked at is reported, so that its check can say what's wrong.
    version = versions.of(top, entry.name)
    seen[entry.name] = version
    is_unknown = version is none and not is_set_aside(program)
    has_changed = @seen.swap_remove(entry.name) != some(version)
    if has_changed or is_unknown or @requested.has(entry.name) { changed.add(entry.name) }
  }

  // If someone undoes what the watcher did, the folder may look just as it did in the last listing.
  for entry in entries {
    path = entry.name
    if entry.stat.kind is not :file or not names.is_program(path) { continue }
    is_settled = seen.has(names.crowning_file(path)) and not seen.has(names.reasons_file(path))
    if not is_settled and not is_set_aside(path) { changed.add(path) }
  }

  // What's left of the last listing has gone. If that was requested, it needs no other try.
  gone = @seen.keys().filter(path => not @requested.has(path))
  (@seen, @unreadable, @requested) = (seen, unreadable, Set())
  changed.keys() + gone
}
