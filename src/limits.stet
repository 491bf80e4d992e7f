// Checks one bend against the limits of the tooling and the machine.
import ./loads { Force, Side, Tonnage }
import ./methods { Method }
import ./programs { Bend, Program }
import ./shop { Factors, Machine, Shop }
import ./units { Factor, Length, Rating, SideLimit, TensileStrength, Thickness, Tonnes }

pub type RatedPart = punch | die | machine

pub type Violation =
  | unknown_material
  | unknown_punch
  | unknown_die
  | no_factor
  | unsuited_punch
  | unsuited_die
  | off_the_bed
  | over_rating(part: RatedPart, load: Tonnage, rating: Rating)
  | over_side_limit(side: Side, load: Tonnes, limit: SideLimit)
  | would_pass_as_air  // This only ever follows a real violation.

pub data Load { per_metre: Tonnage, force: Force, left: Tonnes, right: Tonnes }

pub type Finding = passes(Load) | violates(List<Violation>)

// What it takes for a bend to pass.
pub spec fn is_within_limits(in_shop: Shop, program: Program, bend: Bend) -> Bool {
  punch = in_shop.punches.get(bend.punch) else return false
  die = in_shop.dies.get(bend.die) else return false
  per_metre = tonnage_of(in_shop, program, bend) else return false
  machine = in_shop.machine
  force = loads.whole_force(per_metre, bend.length_mm)
  spacing = machine.cylinder_spacing_mm

  punch.methods.has(bend.method)
    and die.methods.has(bend.method)
    and per_metre <= min(punch.max_t_per_m, min(die.max_t_per_m, machine.max_t_per_m))
    and loads.side_force(:left, force, bend.offset_mm, spacing) <= machine.max_left_t
    and loads.side_force(:right, force, bend.offset_mm, spacing) <= machine.max_right_t
    and -machine.bed_length_mm <= bend.offset_mm * 2 - bend.length_mm
    and bend.offset_mm * 2 + bend.length_mm <= machine.bed_length_mm
}

// A bend's tonnage can't be known without its material, any factor and, except for a hem, its die's
// opening.
spec fn tonnage_of(in_shop: Shop, program: Program, bend: Bend) -> Tonnage? {
  strength = try in_shop.materials.get(program.material)?.tensile_mpa
  thickness = program.thickness_mm
  if bend.method is :hem {
    return loads.hem_tonnage(strength, thickness, try in_shop.factors.hem)
  }

  die = try in_shop.dies.get(bend.die)
  var factor: Factor = 1
  if bend.method is :bottom { factor = try in_shop.factors.bottom }
  if bend.method is :coin { factor = try in_shop.factors.coin }
  loads.tonnage(strength, thickness, try die.opening_mm, factor)
}

pub spec fn load_of(in_shop: Shop, program: Program, bend: Bend) -> Load? {
  per_metre = try tonnage_of(in_shop, program, bend)
  force = loads.whole_force(per_metre, bend.length_mm)
  spacing = in_shop.machine.cylinder_spacing_mm

  Load {
    per_metre,
    force,
    left: loads.side_force(:left, force, bend.offset_mm, spacing),
    right: loads.side_force(:right, force, bend.offset_mm, spacing),
  }
}

// Whether a reason is true of a bend, down to the figures that it gives.
pub spec fn is_true_of(in_shop: Shop, program: Program, bend: Bend, reason: Violation) -> Bool {
  machine = in_shop.machine
  load = load_of(in_shop, program, bend)
  match reason {
    :unknown_material => not in_shop.materials.has(program.material)
    :unknown_punch => not in_shop.punches.has(bend.punch)
    :unknown_die => not in_shop.dies.has(bend.die)
    :no_factor => bend.method is :bottom and in_shop.factors.bottom is none
      or bend.method is :coin and in_shop.factors.coin is none
      or bend.method is :hem and in_shop.factors.hem is none
    :unsuited_punch =>
      in_shop.punches.get(bend.punch) is some(punch) and not punch.methods.has(bend.method)
    :unsuited_die => in_shop.dies.get(bend.die) is some(die) and not die.methods.has(bend.method)
    :off_the_bed => bend.offset_mm * 2 - bend.length_mm < -machine.bed_length_mm
      or bend.offset_mm * 2 + bend.length_mm > machine.bed_length_mm
    :over_rating(part, per_metre, rating) => per_metre > rating
      and load?.per_metre == per_metre
      and match part {
        :punch => in_shop.punches.get(bend.punch)?.max_t_per_m == rating
        :die => in_shop.dies.get(bend.die)?.max_t_per_m == rating
        :machine => machine.max_t_per_m == rating
      }
    :over_side_limit(side, force, limit) => force > limit and match side {
      :left => load?.left == force and machine.max_left_t == limit
      :right => load?.right == force and machine.max_right_t == limit
    }
    :would_pass_as_air => bend.method is :bottom | :coin
      and not is_within_limits(in_shop, program, bend)
      and is_within_limits(in_shop, program, Bend { ..bend, method: :air })
  }
}

// Whether a list has every reason that's true of a bend, and no other.
pub spec fn are_the_reasons(
  in_shop: Shop,
  program: Program,
  bend: Bend,
  reasons: [Violation],
) -> Bool {
  every reason: Violation {
    reasons.has(reason) == is_true_of(in_shop, program, bend, reason)
  }
}

// Where a reason comes among a bend's lines.
spec fn place_of(reason: Violation) -> Int {
  match reason {
    :unknown_material | :unknown_punch | :unknown_die => 1
    :no_factor => 2
    :unsuited_punch => 3
    :unsuited_die => 4
    :off_the_bed | :over_rating(_, _, _) | :over_side_limit(_, _, _) => 5
    :would_pass_as_air => 6
  }
}

pub spec fn are_in_order(reasons: [Violation]) -> Bool {
  every at in 1..reasons.size { place_of(reasons[at - 1]) <= place_of(reasons[at]) }
}

pub fn check(in_shop: Shop, program: Program, bend: Bend) -> Finding {
  claim (result is :passes(_)) == is_within_limits(in_shop, program, bend)
  claim if result is :passes(load) { load_of(in_shop, program, bend) == load }
  claim if result is :violates(violations) { not violations.is_empty() }
  claim if result is :violates(violations) { are_the_reasons(in_shop, program, bend, violations) }
  claim if result is :violates(violations) { are_in_order(violations) }

  var finding = check_as_stated(in_shop, program, bend)
  if edit finding is :violates(violations)
      and bend.method is :bottom | :coin
      and check_as_stated(in_shop, program, Bend { ..bend, method: :air }) is :passes(_) {
    violations.push(:would_pass_as_air)
  }

  finding
}

fn check_as_stated(in_shop: Shop, program: Program, bend: Bend) -> Finding {
  claim (result is :passes(_)) == is_within_limits(in_shop, program, bend)
  claim if result is :passes(load) { load_of(in_shop, program, bend) == load }
  claim if result is :violates(violations) {
    not violations.is_empty() and are_in_order(violations)
  }

  claim if result is :violates(violations) {
    every reason: Violation {
      violations.has(reason)
        == (reason is not :would_pass_as_air and is_true_of(in_shop, program, bend, reason))
    }
  }

  machine = in_shop.machine
  material = in_shop.materials.get(program.material)
  punch = in_shop.punches.get(bend.punch)
  die = in_shop.dies.get(bend.die)

  var violations = List<Violation>()
  if material is none { violations.push(:unknown_material) }
  if punch is none { violations.push(:unknown_punch) }
  if die is none { violations.push(:unknown_die) }
  if in_shop.factors.lacks(bend.method) { violations.push(:no_factor) }
  if punch is some(tool) and not tool.methods.has(bend.method) { violations.push(:unsuited_punch) }
  if die is some(tool) and not tool.methods.has(bend.method) { violations.push(:unsuited_die) }
  if not is_on_the_bed(machine, bend) { violations.push(:off_the_bed) }

  strength = material?.tensile_mpa else return :violates(violations)
  per_metre = tonnage_by(
    bend.method,
    in_shop.factors,
    strength,
    program.thickness_mm,
    die?.opening_mm,
  ) else return :violates(violations)
  load = load_on(machine, bend, per_metre)

  check_rating(edit violations, :punch, load.per_metre, punch?.max_t_per_m)
  check_rating(edit violations, :die, load.per_metre, die?.max_t_per_m)
  check_rating(edit violations, :machine, load.per_metre, machine.max_t_per_m)
  check_side(edit violations, :left, load.left, machine.max_left_t)
  check_side(edit violations, :right, load.right, machine.max_right_t)

  if violations.is_empty() { :passes(load) } else { :violates(violations) }
}

// Returns none if the method needs a factor or an opening that's missing.
fn tonnage_by(
  method: Method,
  factors: Factors,
  strength: TensileStrength,
  thickness: Thickness,
  opening: Length?,
) -> Tonnage? {
  match method {
    :air => loads.tonnage(strength, thickness, try opening)
    :bottom => loads.tonnage(strength, thickness, try opening, try factors.bottom)
    :coin => loads.tonnage(strength, thickness, try opening, try factors.coin)
    :hem => loads.hem_tonnage(strength, thickness, try factors.hem)
  }
}

fn is_on_the_bed(machine: Machine, bend: Bend) -> Bool {
  bend.offset_mm.abs() * 2 + bend.length_mm <= machine.bed_length_mm
}

fn load_on(machine: Machine, bend: Bend, per_metre: Tonnage) -> Load {
  force = loads.whole_force(per_metre, bend.length_mm)
  Load {
    per_metre,
    force,
    left: loads.side_force(:left, force, bend.offset_mm, machine.cylinder_spacing_mm),
    right: loads.side_force(:right, force, bend.offset_mm, machine.cylinder_spacing_mm),
  }
}

// An unknown tool has no rating, and is a violation of its own.
fn check_rating(edit violations: List<Violation>, part: RatedPart, load: Tonnage, rating: Rating?) {
  if rating is some(most) and load > most { violations.push(:over_rating(part, load, most)) }
}

fn check_side(edit violations: List<Violation>, side: Side, load: Tonnes, limit: SideLimit) {
  if load > limit { violations.push(:over_side_limit(side, load, limit)) }
}

// No tool is put to a method that it isn't made for, and no factor is ever guessed.
pub proof fn no_method_is_unprovided_for(in_shop: Shop, program: Program, bend: Bend) {
  require check(in_shop, program, bend) is :passes(_)
  claim in_shop.punches.get(bend.punch) is some(punch) and punch.methods.has(bend.method)
  claim in_shop.dies.get(bend.die) is some(die) and die.methods.has(bend.method)
  claim if bend.method is :bottom { in_shop.factors.bottom is not none }
  claim if bend.method is :coin { in_shop.factors.coin is not none }
  claim if bend.method is :hem { in_shop.factors.hem is not none }
}

// Nothing about the crowning, such as its step, changes whether a bend passes, its loads or its
// reasons.
pub proof fn crowning_is_ignored(in_shop: Shop, other: Shop, program: Program, bend: Bend) {
  require identical(other, Shop {
    ..in_shop,
    machine: Machine { ..in_shop.machine, crowning: other.machine.crowning },
  })

  claim check(other, program, bend) == check(in_shop, program, bend)
}

pub spec data Fraction { numerator: Int, denominator: Int }

// Hundredths of a tonne per metre by the method's own formula, with nothing rounded.
pub spec fn exact_tonnage(in_shop: Shop, program: Program, bend: Bend) -> Fraction? {
  strength = try in_shop.materials.get(program.material)?.tensile_mpa
  thickness = program.thickness_mm.units
  percent = match bend.method {
    :air => 100
    :bottom => (try in_shop.factors.bottom).units
    :coin => (try in_shop.factors.coin).units
    :hem => (try in_shop.factors.hem).units
  }

  if bend.method is :hem {
    return Fraction { numerator: percent * 100 * strength * thickness, denominator: 980_665 }
  }

  opening = try in_shop.dies.get(bend.die)?.opening_mm
  Fraction {
    numerator: percent * 142 * strength * thickness * thickness,
    denominator: 980_665 * opening.units,
  }
}

// The die is never given more than its rating by the exact formula, whatever was rounded.
pub proof fn no_die_is_overloaded(in_shop: Shop, program: Program, bend: Bend) {
  require check(in_shop, program, bend) is :passes(_)
  claim exact_tonnage(in_shop, program, bend) is some(exact)
    and in_shop.dies.get(bend.die) is some(die)
    and exact.numerator <= exact.denominator * die.max_t_per_m.units
}

// The same goes for the punch and the machine.
pub proof fn no_punch_or_machine_is_overloaded(in_shop: Shop, program: Program, bend: Bend) {
  require check(in_shop, program, bend) is :passes(_)
  claim exact_tonnage(in_shop, program, bend) is some(exact)
    and in_shop.punches.get(bend.punch) is some(punch)
    and exact.numerator
      <= exact.denominator * min(punch.max_t_per_m.units, in_shop.machine.max_t_per_m.units)
}

// Nor is either side given more than its limit, though its load is rounded three times. The exact
// load is tonnage × length × lever ÷ (2 × spacing), and the claim has its divisors moved across.
pub proof fn no_side_is_overloaded(in_shop: Shop, program: Program, bend: Bend, side: Side) {
  require check(in_shop, program, bend) is :passes(_)

  spec spacing = in_shop.machine.cylinder_spacing_mm.units
  spec lever = spacing
    + 2 * if side is :right { bend.offset_mm.units } else { -bend.offset_mm.units }
  spec limit = if side is :right { in_shop.machine.max_right_t } else { in_shop.machine.max_left_t }
  claim exact_tonnage(in_shop, program, bend) is some(exact)
    and exact.numerator * bend.length_mm.units * lever
      <= limit.units * exact.denominator * 1_000_000 * (2 * spacing)

  if exact_tonnage(in_shop, program, bend) is some(exact)
      and tonnage_of(in_shop, program, bend) is some(per_metre) {
    force = loads.whole_force(per_metre, bend.length_mm)
    rounding_up_hides_no_overload(
      exact.numerator,
      exact.denominator,
      per_metre.units,
      bend.length_mm.units,
      force.units,
      lever,
      2 * spacing,
      limit.units,
    )
  }
}

// The exact tonnage is `numerator ÷ denominator`, and the side's share is `lever ÷ span`.
proof fn rounding_up_hides_no_overload(
  numerator: Int,
  denominator: Int,
  per_metre: Int,
  length: Int,
  force: Int,
  lever: Int,
  span: Int,
  limit: Int,
) {
  require numerator >= 0, denominator > 0, length > 0, span > 0, limit > 0
  require numerator <= per_metre * denominator
  require per_metre * length <= force * 1_000_000
  require force * lever <= limit * span
  claim numerator * length * lever <= limit * denominator * 1_000_000 * span

  // A side whose lever is negative is being lifted, and can't be overloaded.
  if lever >= 0 {
    mul_monotonic(numerator, per_metre * denominator, length)
    mul_monotonic(per_metre * length, force * 1_000_000, denominator)
    mul_monotonic(numerator * length, force * 1_000_000 * denominator, lever)
    mul_monotonic(force * lever, limit * span, 1_000_000 * denominator)
  }
}

// Wherever a bend is placed, it never takes more than the two sides can give together.
pub proof fn the_machine_is_never_overloaded(in_shop: Shop, program: Program, bend: Bend) {
  claim if check(in_shop, program, bend) is :passes(load) {
    load.per_metre.units * bend.length_mm.units
      <= (in_shop.machine.max_left_t.units + in_shop.machine.max_right_t.units) * 1_000_000
  }
}
