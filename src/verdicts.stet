// Decides on a whole program.
import ./limits { Load, Violation }
import ./methods { Method }
import ./programs { Bend, Entry, Program }
import ./shop { Shop }
import ./units { Millimetres }

// Bends are numbered from 1, in the program's order.
pub data PassedBend {
  number: Int,
  method: Method,
  load: Load,
  needed_mm: Millimetres,
  crowning_mm: Millimetres,
  is_limited: Bool,  // What it needs is outside the machine's range.
}

// A bend fails if it has a mistake, or violates a limit.
pub data FailedBend { number: Int, fault: Fault }

pub type Fault = mistake(line: Text) | violations(Bend, List<Violation>)

pub type Verdict = accepted(List<PassedBend>) | rejected(List<FailedBend>)

pub spec fn passes(in_shop: Shop, program: Program, written: Entry) -> Bool {
  written is :sound(bend) and limits.is_within_limits(in_shop, program, bend)
}

// Its method and loads are those of the bend with its number, and its value is the closest that the
// machine has to what they need.
pub spec fn has_its_own_values(in_shop: Shop, program: Program, entry: PassedBend) -> Bool {
  opaque
  program.bends.get(entry.number - 1) is some(:sound(bend))
    and entry.method == bend.method
    and limits.load_of(in_shop, program, bend) == entry.load
    and entry.needed_mm == in_shop.machine.crowning.needed_for(entry.load.force)
    and entry.crowning_mm == in_shop.machine.crowning.setting_for(entry.needed_mm)
    and entry.is_limited == not in_shop.machine.crowning.is_in_range(entry.needed_mm)
}

// It has the mistake of the bend with its number, or else every reason that's true of that bend and
// no other, in order.
pub spec fn has_its_own_reasons(in_shop: Shop, program: Program, entry: FailedBend) -> Bool {
  opaque
  written = program.bends.get(entry.number - 1) else return false
  match entry.fault {
    :mistake(line) => written == :mistaken(line)
    :violations(bend, violations) => written == :sound(bend)
      and limits.are_the_reasons(in_shop, program, bend, violations)
      and limits.are_in_order(violations)
  }
}

pub fn judge(in_shop: Shop, program: Program) -> Verdict {
  claim (result is :accepted(_)) == every bend in program.bends { passes(in_shop, program, bend) }

  // Each bend has a crowning value, which the machine can be set to.
  claim if result is :accepted(passed) {
    passed.size == program.bends.size and every at, entry in passed {
      entry.number == at + 1 and in_shop.machine.crowning.is_a_setting(entry.crowning_mm)
    }
  }

  claim if result is :accepted(passed) {
    every entry in passed { has_its_own_values(in_shop, program, entry) }
  }

  // A bend is listed if and only if it has a mistake or is violated, and always with a reason.
  claim if result is :rejected(failed_bends) {
    every at, bend in program.bends {
      passes(in_shop, program, bend) != failed_bends.any(entry => entry.number == at + 1)
    }
  }

  claim if result is :rejected(failed_bends) {
    every entry in failed_bends {
      1 <= entry.number <= program.bends.size
        and if entry.fault is :violations(_, violations) { not violations.is_empty() }
    }
  }

  // Each is listed once, in order, and with its own reasons.
  claim if result is :rejected(failed_bends) {
    every at in 1..failed_bends.size { failed_bends[at - 1].number < failed_bends[at].number }
  }

  claim if result is :rejected(failed_bends) {
    every entry in failed_bends { has_its_own_reasons(in_shop, program, entry) }
  }

  var passed = List<PassedBend>(), failed_bends = List<FailedBend>()
  for at, written in program.bends {
    bend = match written {
      :sound(read_bend) => read_bend
      :mistaken(line) => {
        failed_bends.push(FailedBend { number: at + 1, fault: :mistake(line) })
        continue
      }
    }

    match limits.check(in_shop, program, bend) {
      :passes(load) => {
        needed_mm = in_shop.machine.crowning.needed_for(load.force)
        crowning_mm = in_shop.machine.crowning.setting_for(needed_mm)
        passed.push(PassedBend {
          number: at + 1,
          method: bend.method,
          load,
          needed_mm,
          crowning_mm,
          is_limited: not in_shop.machine.crowning.is_in_range(needed_mm),
        })
      }
      :violates(violations) =>
        failed_bends.push(FailedBend { number: at + 1, fault: :violations(bend, violations) })
    }
  }

  if failed_bends.is_empty() { :accepted(passed) } else { :rejected(failed_bends) }
}
