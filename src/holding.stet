// The holding folder, which a program passes through on its way to the rejected one. A programmer
// may save a correction at any moment, and the reasons aren't about that. So the program is first
// taken to where nobody saves, and only then is it known which version it is.
import io { Folder }
import ./free_names
import ./leases
import ./looks { Found, look }
import ./names
import ./sidecars
import ./twins

// Returns a free name for this program in the holding folder, and makes the folders above that.
pub fn make_room_for(top: Folder, name: Str) -> Text {
  var number = 1
  while top.exists(names.in_holding(name, number)) { number += 1 }
  held = names.in_holding(name, number)
  twins.make(top, names.folder_of(held), names.folder_of(name))
  held
}

// Moves a program to `held`, and on to `target` if it's still what was checked. Otherwise it's put
// back, and this returns false. A failure may strand it, for `bring_back_all`.
pub fn move_if_unchanged(top: Folder, name: Str, checked: Found, held: Str, target: Str) -> Bool {
  // This is one call on every disk. On NFS, `rename_new` is two, and loses a save between them.
  leases.rename(top, name, held) catch io.Error { reason: :missing, .. } { return false }

  // Nobody can open it here, so once it has no writer, what's read is final.
  is_unchanged = leases.is_open_for_writing(top, held) != true and look(top, held) == checked
  leases.rename_new(top, held, if is_unchanged { target } else { name_to_return_to(top, name) })
  is_unchanged
}

fn name_to_return_to(top: Folder, name: Str) -> Text {
  claim if succeeds and result.starts_with("rejected/") { name.starts_with("rejected/") }

  if top.exists(name) { free_names.find(top, name) } else { name }
}

// Puts every stranded program back in sight, to be checked afresh, and returns their names. One
// that can't be moved is logged, and doesn't delay the others.
pub fn bring_back_all(top: Folder) -> List<Text> {
  claim before Folder.rename_new(_, from) { names.is_in_holding(from) }
  claim never uses files except [files.read, Folder.sync, Folder.remove_folder_if_empty, bring_back]

  if not top.exists(names.holding_folder) { return [] }
  entries = top.walk(
    names.holding_folder,
    _ => true,
    (_, e) => { Log.line("can't look for stranded programs: {e}") },
  )

  // In this order, a folder comes after all that's in it.
  var brought = List<Text>()
  for entry in entries.reversed() {
    path = "{names.holding_folder}/{entry.name}"
    if entry.stat.kind is :folder {
      remove_if_empty(top, path)
    } else if names.held_program(path) is some(name) {
      brought.push(bring_back(top, path, name) catch e {
        Log.line("can't bring back {path}, and will try again: {e}")
        continue
      })
    }
  }

  remove_if_empty(top, names.holding_folder)
  brought
}

fn bring_back(top: Folder, held: Str, name: Str) -> Text {
  // It doesn't come upon another version's crowning file, which would seem to approve it.
  claim before leases.rename_new(_, _, to) { sidecars.withdraw_crowning(_, to) returned _ }
  claim before Folder.rename_new(durable: is_durable) { is_durable }
  claim before Folder.make_folders(durable: is_durable) { is_durable }
  claim if succeeds { leases.rename_new(_, held, result) returned _ }
  claim never uses files except [
    files.read,
    twins.make,
    leases.rename_new,
    sidecars.withdraw_crowning,
  ]

  place = name_to_return_to(
    top,
    if remake_folder(top, held, name) { name } else { names.last_part(name) },
  )
  sidecars.withdraw_crowning(top, place)
  leases.rename_new(top, held, place)
  Log.line("brought back {place}")
  place
}

// A program's folder looked empty, so someone may have removed it. Its twin in the holding folder
// has its permissions. Returns false if a file or a link has taken its name.
fn remake_folder(top: Folder, held: Str, name: Str) -> Bool {
  (folder, some(_)) = name.cut_last('/') else return true
  twins.make(top, folder, names.folder_of(held)) catch io.Error {
    reason: :not_folder | :link,
    ..,
  } {
    return false
  }

  true
}

// A kill or a failure may have left the last move out of this folder unsynced. Until the program's
// new place is on the disk, its old one mustn't go, or a power cut could take both.
fn remove_if_empty(top: Folder, folder: Str) {
  var places: List<Text> = ["", names.rejected_folder]
  if names.held_path(folder) is some(origin) { places += [origin, names.in_rejected(origin)] }

  {
    for place in places {
      top.sync(place) catch io.Error { reason: :not_folder | :link | :not_file, .. } {}
    }

    _ = top.remove_folder_if_empty(folder, durable: false)
  } catch e {
    Log.line("can't clear up the holding folder: {e}")
  }
}
