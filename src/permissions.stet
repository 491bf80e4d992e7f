// Decides who may use a folder that the watcher makes. Three words are used here and in twins.stet:
//
// - A twin is a folder that stands for another, as rejected/private/job does for private/job.
// - Its model is the folder that it stands for, whose permissions it's meant to have.
// - A gate is a folder above the model, whose own twin is more open than it is. Say that private is
//   700, and an older rejected/private is 755. That twin is left alone, so private is a gate, and
//   rejected/private/job has to keep people out in its place.

pub type Id = Int where 0 <= it < 0xffff_ffff
pub type Mode = Int where 0 <= it <= 0o7777

// `acl` is the folder's access control list, as the system stores it. Most have none, and then it's
// empty. If there is one, the group's part of the mode limits all that it grants.
pub data Permissions { user: Id, group: Id, mode: Mode, acl: List<u8> }

const owner_bits = 0o700
const group_bits = 0o070
const others_bits = 0o007
const set_group_bit = 0o2000

// These let the group, and everyone else, reach what's in a folder.
const group_enters = 0o010
const others_enter = 0o001

data Person { user: Id, groups: List<Id> }

// The system's own rule, for a folder with no list. A right is 4 to read, 2 to write or 1 to enter.
// An owner has them all in effect, since they may change the mode.
spec fn has_right(person: Person, right: Int, user: Id, group: Id, mode: Mode) -> Bool {
  person.user == user or (if person.groups.has(group) { mode / 8 } else { mode }) / right % 2 == 1
}

spec fn may_enter(person: Person, folder: Permissions) -> Bool {
  has_right(person, 1, folder.user, folder.group, folder.mode)
}

// Whether the twin is sure to keep out all whom its model does, apart from the watcher.
pub fn is_as_closed(twin: Permissions, model: Permissions, watcher: Id) -> Bool {
  claim if result {
    every person: Person {
      person.user == watcher or not may_enter(person, twin) or may_enter(person, model)
    }
  }

  enters = group_enters | others_enter
  if model.acl.is_empty() and model.mode & enters == enters { return true }
  if twin.user != model.user and twin.user != watcher { return false }
  twin.mode & enters == 0
    or (twin.group == model.group
      and twin.acl == model.acl
      and twin.mode & enters & ~model.mode == 0)
}

// An owner can always get in, so the twin can't be given to someone whom a gate may keep out.
pub fn may_give_owner(model: Permissions, gates: [Permissions]) -> Bool {
  gates.all(gate => gate.user == model.user)
}

// The twin's mode, with full access for its owner. `has_group` says that it was given the model's
// group and list.
pub fn mode_for(model: Permissions, gates: [Permissions], has_group: Bool) -> Mode {
  claim result & 0o700 == 0o700
  claim if has_group and gates.is_empty() { result == model.mode | 0o700 }

  // Whichever group it ends up with, it gives nobody a new right, or a way around a gate.
  claim every person: Person {
    every group: Id {
      (has_group and group != model.group)
        or person.user == model.user
        or every right in [1, 2, 4] {
          not has_right(person, right, model.user, group, result)
            or has_right(person, right, model.user, model.group, model.mode)
        }
    }
  }

  claim every person: Person {
    every group: Id {
      (has_group and group != model.group) or person.user == model.user or every gate in gates {
        not has_right(person, 1, model.user, group, result) or may_enter(person, gate)
      }
    }
  }

  mode = model.mode | owner_bits
  if has_group and gates.is_empty() { return mode }

  // The group may stay if every gate lets it in.
  if has_group and gates.all(gate => admits_group_of(model, gate)) { return mode & ~others_bits }

  // Without the model's list, there's no telling whom that kept out.
  private = mode & ~(set_group_bit | group_bits | others_bits)
  if not gates.is_empty() or not model.acl.is_empty() { return private }

  // People change places between the group and the rest, so both only get what both had.
  common = mode & (mode >> 3) & others_bits
  private | (common << 3) | common
}

// The model's owner may have less than full access, and doesn't get more by being given the twin.
pub fn mode_once_given(mode: Mode, model: Permissions) -> Mode {
  claim result & ~0o700 == mode & ~0o700
  claim result & 0o700 == mode & model.mode & 0o700

  mode & (model.mode | ~owner_bits)
}

fn admits_group_of(model: Permissions, gate: Permissions) -> Bool {
  gate.group == model.group and gate.acl == model.acl and gate.mode & group_enters != 0
}
