// The names of the files, as paths below the drop folder.
import system

pub const rejected_folder = "rejected"

// A program passes through this on its way to the rejected folder. It isn't inside that one, which
// people empty. In this code, a program is only called held while it's here.
pub const holding_folder = ".crownwatch-holding"

// A folder has this name until it has its permissions.
pub const new_folder = ".crownwatch-holding/new"

const program_suffix = ".bend"
pub const crowning_suffix = ".crowning.json"
pub const reasons_suffix = ".reasons.txt"

// Linux allows this many bytes in one name.
const max_name_bytes = 255

// This leaves room for the suffixes and a number.
const max_rejected_stem_bytes = 225

// Editors and copying tools give their temporary files hidden names.
pub fn is_ignored(path: Str) -> Bool {
  path.cut('/').0 == rejected_folder or path.split('/').any(part => part.starts_with("."))
}

// Whether this could be a program's name, in the rejected folder or out of it.
pub spec fn has_program_suffix(path: [u8]) -> Bool {
  path.size >= 5
    and every at, letter in ".bend".bytes { path[path.size - 5 + at].lower_ascii() == letter }
}

// The suffix may be in capitals, as some Windows tools write it.
pub fn is_program(path: Str) -> Bool {
  claim if result {
    has_program_suffix(path) and not path.starts_with("rejected/")
  }

  not is_ignored(path) and path.lower_ascii().ends_with(program_suffix)
}

// Returns the program that this file is, or that it's the crowning file or the reasons file of.
pub fn program_behind(path: Str) -> Str? {
  claim if is_program(path) { result == path }

  program = path.strip_suffix(crowning_suffix) else path.trim_suffix(reasons_suffix)
  if is_program(program) { program } else { none }
}

pub fn crowning_file(program: Str) -> Text { program + crowning_suffix }
pub fn reasons_file(program: Str) -> Text { program + reasons_suffix }

pub fn has_room_for_crowning(program: Str) -> Bool { fits(crowning_file(program)) }
pub fn has_room_for_reasons(program: Str) -> Bool { fits(reasons_file(program)) }

fn fits(path: Str) -> Bool {
  system.raw_name_bytes(last_part(path)).size <= max_name_bytes
}

pub fn in_rejected(program: Str) -> Text { "{rejected_folder}/{program}" }

// The path says where the program came from. The number tells apart two that had the same name.
pub fn in_holding(program: Str, number: Int) -> Text { "{holding_folder}/{number}/{program}" }

pub spec fn is_in_holding(path: Str) -> Bool { path.starts_with(".crownwatch-holding/") }

// Returns the path that a file or a folder in the holding folder stands for.
pub fn held_path(path: Str) -> Str? { (try path.strip_prefix("{holding_folder}/")).cut('/').1 }

// Returns the name that a program in the holding folder had before.
pub fn held_program(path: Str) -> Str? {
  claim if result is some(program) { is_in_holding(path) and is_program(program) }

  program = try held_path(path)
  if is_program(program) { program } else { none }
}

// Returns a.bend for the first file of that name in a folder, a.2.bend for the second, and so on.
pub fn numbered(program: Str, number: Int) -> Text {
  // It stays in the same folder.
  claim every at in 0..program.size {
    if program[at] == '/' { result.starts_with(program.bytes[..at + 1]) }
  }

  claim every at in 0..result.size {
    if result[at] == '/' { program.starts_with(result.bytes[..at + 1]) }
  }

  file = last_part(program)
  folder = program.trim_suffix(file)
  (stem, some(extension)) = file.cut_last('.') else panic("a program's name ends in .bend")
  mark = if number == 1 { "" } else { ".{number}" }
  "{folder}{shortened(stem)}{mark}.{extension}"
}

// This counts bytes as the disk does. One that isn't UTF-8 takes more room in a text.
fn shortened(stem: Str) -> Text {
  claim stem.starts_with(result)

  var kept = copy stem
  while system.raw_name_bytes(kept).size > max_rejected_stem_bytes { _ = kept.pop() }
  kept
}

pub fn last_part(path: Str) -> Str { path.cut_last('/').1 else path }

// The drop folder itself is "".
pub fn folder_of(path: Str) -> Str {
  if path.cut_last('/') is (folder, some(_)) { folder } else { "" }
}
