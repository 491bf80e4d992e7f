// A program's sidecars, which are the crowning file and the reasons file that go beside it.
import io { Folder }
import ./leases
import ./looks
import ./names
import ./reports

// A row of a crowning file is at most about five times the size of its bend.
const max_crowning_mib = 8 * looks.max_program_mib

// A crowning file tells the operator that a program is safe, so it goes as soon as that's in doubt.
pub fn withdraw_crowning(top: Folder, name: Str) {
  claim if succeeds and names.has_room_for_crowning(name) {
    Folder.exists(_, names.crowning_file(name)) returned false
      or Folder.remove(_, names.crowning_file(name)) returned _
  }

  claim before Folder.remove(_, path) { path == names.crowning_file(name) }
  claim never uses files except [files.read, Folder.remove]

  if names.has_room_for_crowning(name) { remove_if_there(top, names.crowning_file(name)) }
}

// A file that can't be read, for whatever reason, can't be vouched for and has to be replaced.
pub fn has_crowning_text(top: Folder, name: Str, text: Str) -> Bool {
  saved = leases.read(top, names.crowning_file(name), text.size) catch _ { return false }
  saved == text.bytes
}

// Whether the crowning file has its program's hash. It's false if either can't be read.
pub fn has_own_crowning(top: Folder, name: Str) -> Bool {
  claim if result {
    any leases.read(_, path) returned crowning {
      path == names.crowning_file(name) and any leases.read(_, at) returned program {
        at == name and reports.is_about(crowning, program)
      }
    }
  }

  {
    crowning = leases.read(top, names.crowning_file(name), max_crowning_mib << 20)
    reports.is_about(crowning, leases.read(top, name, looks.max_program_mib << 20))
  } catch _ {
    false
  }
}

// Reasons come along when a program is moved back from the rejected folder.
pub fn remove_old_reasons(top: Folder, name: Str) {
  if names.has_room_for_reasons(name) { remove_if_there(top, names.reasons_file(name)) }
}

// Someone may move a program into the rejected folder at any moment, so that's looked for last.
pub fn remove_stray_reasons(top: Folder, rejected: Str) {
  reasons = names.reasons_file(rejected)
  if top.exists(reasons) and not top.exists(rejected) { top.remove(reasons) }
}

// A removal syncs its folder even if there's nothing to remove, so this looks first.
fn remove_if_there(top: Folder, path: Str) {
  if top.exists(path) { top.remove(path) }
}
