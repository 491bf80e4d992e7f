// Looks at a program: what's at its name, and whether it has stopped changing.
import io { Folder }
import ./leases
import ./versions { Version }

// A stray file mustn't use up the memory, and so stop every other program from being checked.
pub const max_program_mib = 16

// What's at a program's name. A folder counts as nothing, a link or a pipe is `special`, and a file
// that another process has a lease on is `leased`.
pub type Found = nothing | special | leased | being_written | oversized | contents(List<u8>)

pub fn look(top: Folder, name: Str) -> Found {
  // It only reports what the system said of this name.
  claim if succeeds {
    match result {
      :nothing => any leases.read(_, path) failed e {
        path == name and e.reason is :missing | :not_folder | :is_folder
      }
      :special => any leases.read(_, path) failed e {
        path == name and e.reason is :link | :not_file
      }
      :leased => any leases.read(_, path) failed e { path == name and e.reason is :busy }
      :oversized => any leases.read(_, path, most) failed e {
        path == name and most == 16 * 1024 * 1024 and e.reason is :too_large
      }
      :being_written => Folder.is_open_for_writing(_, name) returned some(true)
      :contents(contents) => leases.read(_, name) returned contents
    }
  }

  claim if succeeds and result is :contents(_) | :oversized { has_no_known_writer(name) }

  claim if fails {
    Folder.is_open_for_writing failed _ or any leases.read failed e {
      e.reason is not :missing | :not_folder | :is_folder | :link | :not_file | :busy | :too_large
    }
  }

  found = Found.contents(leases.read(top, name, max_program_mib << 20)) catch e {
    match e.reason {
      :missing | :not_folder | :is_folder => return :nothing
      :link | :not_file => return :special
      :busy => return :leased
      :too_large => Found.oversized
      else => fail e
    }
  }

  if leases.is_open_for_writing(top, name) == true { :being_written } else { found }
}

pub fn has_rested(top: Folder, name: Str, earlier: Version?) -> Bool {
  claim result == was_just_seen_as(name, earlier)

  versions.of(top, name) is some(now) and earlier is some(then) and now.is_unwritten_since(then)
}

pub spec fn has_no_known_writer(name: Str) -> Bool {
  any Folder.is_open_for_writing(_, path) returned is_open { path == name and is_open != true }
}

spec fn was_just_seen_as(name: Str, version: Version?) -> Bool {
  version is some(earlier)
    and last versions.of(_, name) returned some(now)
    and now.is_unwritten_since(earlier)
}

pub spec fn is_seen_as(name: Str, version: Version?) -> Bool {
  was_just_seen_as(name, version) and after look returned _ { versions.of called }
}
