// Checks one bend against the limits of the tooling and the machine.
//
// limits_spec.stet defines the terms that the claims here use, and limits_proofs.stet proves that
// no bend that passes is an overload.
part limits_spec, limits_proofs

import ./loads { Force, Side, Tonnage }
import ./methods { Method }
import ./programs { Bend, Program }
import ./shop { Factors, Machine, Shop }
import ./units { Factor, Length, Rating, SideLimit, TensileStrength, Thickness, Tonnes }

pub type RatedPart = punch | die | machine

pub type Violation =
  | unknown_material
  | unknown_punch
  | unknown_die
  | no_factor
  | unsuited_punch
  | unsuited_die
  | off_the_bed
  | over_rating(part: RatedPart, load: Tonnage, rating: Rating)
  | over_side_limit(side: Side, load: Tonnes, limit: SideLimit)
  | would_pass_as_air  // This only ever follows a real violation.

pub data Load { per_metre: Tonnage, force: Force, left: Tonnes, right: Tonnes }

pub type Finding = passes(Load) | violates(List<Violation>)

pub fn check(in_shop: Shop, program: Program, bend: Bend) -> Finding {
  claim (result is :passes(_)) == is_within_limits(in_shop, program, bend)
  claim if result is :passes(load) { load_of(in_shop, program, bend) == load }
  claim if result is :violates(violations) { not violations.is_empty() }
  claim if result is :violates(violations) { are_the_reasons(in_shop, program, bend, violations) }
  claim if result is :violates(violations) { are_in_order(violations) }

  var finding = check_as_stated(in_shop, program, bend)
  if edit finding is :violates(violations)
      and bend.method is :bottom | :coin
      and check_as_stated(in_shop, program, Bend { ..bend, method: :air }) is :passes(_) {
    violations.push(:would_pass_as_air)
  }

  finding
}

fn check_as_stated(in_shop: Shop, program: Program, bend: Bend) -> Finding {
  claim (result is :passes(_)) == is_within_limits(in_shop, program, bend)
  claim if result is :passes(load) { load_of(in_shop, program, bend) == load }
  claim if result is :violates(violations) {
    not violations.is_empty() and are_in_order(violations)
  }

  claim if result is :violates(violations) {
    every reason: Violation {
      violations.has(reason)
        == (reason is not :would_pass_as_air and is_true_of(in_shop, program, bend, reason))
    }
  }

  machine = in_shop.machine
  material = in_shop.materials.get(program.material)
  punch = in_shop.punches.get(bend.punch)
  die = in_shop.dies.get(bend.die)

  var violations = List<Violation>()
  if material is none { violations.push(:unknown_material) }
  if punch is none { violations.push(:unknown_punch) }
  if die is none { violations.push(:unknown_die) }
  if in_shop.factors.lacks(bend.method) { violations.push(:no_factor) }
  if punch is some(tool) and not tool.methods.has(bend.method) { violations.push(:unsuited_punch) }
  if die is some(tool) and not tool.methods.has(bend.method) { violations.push(:unsuited_die) }
  if not is_on_the_bed(machine, bend) { violations.push(:off_the_bed) }

  strength = material?.tensile_mpa else return :violates(violations)
  per_metre = tonnage_by(
    bend.method,
    in_shop.factors,
    strength,
    program.thickness_mm,
    die?.opening_mm,
  ) else return :violates(violations)
  load = load_on(machine, bend, per_metre)

  check_rating(edit violations, :punch, load.per_metre, punch?.max_t_per_m)
  check_rating(edit violations, :die, load.per_metre, die?.max_t_per_m)
  check_rating(edit violations, :machine, load.per_metre, machine.max_t_per_m)
  check_side(edit violations, :left, load.left, machine.max_left_t)
  check_side(edit violations, :right, load.right, machine.max_right_t)

  if violations.is_empty() { :passes(load) } else { :violates(violations) }
}

// Returns none if the method needs a factor or an opening that's missing.
fn tonnage_by(
  method: Method,
  factors: Factors,
  strength: TensileStrength,
  thickness: Thickness,
  opening: Length?,
) -> Tonnage? {
  match method {
    :air => loads.tonnage(strength, thickness, try opening)
    :bottom => loads.tonnage(strength, thickness, try opening, try factors.bottom)
    :coin => loads.tonnage(strength, thickness, try opening, try factors.coin)
    :hem => loads.hem_tonnage(strength, thickness, try factors.hem)
  }
}

fn is_on_the_bed(machine: Machine, bend: Bend) -> Bool {
  bend.offset_mm.abs() * 2 + bend.length_mm <= machine.bed_length_mm
}

fn load_on(machine: Machine, bend: Bend, per_metre: Tonnage) -> Load {
  force = loads.whole_force(per_metre, bend.length_mm)
  Load {
    per_metre,
    force,
    left: loads.side_force(:left, force, bend.offset_mm, machine.cylinder_spacing_mm),
    right: loads.side_force(:right, force, bend.offset_mm, machine.cylinder_spacing_mm),
  }
}

// An unknown tool has no rating, and is a violation of its own.
fn check_rating(edit violations: List<Violation>, part: RatedPart, load: Tonnage, rating: Rating?) {
  if rating is some(most) and load > most { violations.push(:over_rating(part, load, most)) }
}

fn check_side(edit violations: List<Violation>, side: Side, load: Tonnes, limit: SideLimit) {
  if load > limit { violations.push(:over_side_limit(side, load, limit)) }
}
