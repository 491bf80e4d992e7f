// What follows from the check: above all, the harm that a bend which passes can never do.
part of limits

// No tool is put to a method that it isn't made for, and no factor is ever guessed.
pub proof fn no_method_is_unprovided_for(in_shop: Shop, program: Program, bend: Bend) {
  require check(in_shop, program, bend) is :passes(_)
  claim in_shop.punches.get(bend.punch) is some(punch) and punch.methods.has(bend.method)
  claim in_shop.dies.get(bend.die) is some(die) and die.methods.has(bend.method)
  claim if bend.method is :bottom { in_shop.factors.bottom is not none }
  claim if bend.method is :coin { in_shop.factors.coin is not none }
  claim if bend.method is :hem { in_shop.factors.hem is not none }
}

// Nothing about the crowning, such as its step, changes whether a bend passes, its loads or its
// reasons.
pub proof fn crowning_is_ignored(in_shop: Shop, other: Shop, program: Program, bend: Bend) {
  require identical(other, Shop {
    ..in_shop,
    machine: Machine { ..in_shop.machine, crowning: other.machine.crowning },
  })

  claim check(other, program, bend) == check(in_shop, program, bend)
}

pub spec data Fraction { numerator: Int, denominator: Int }

// Hundredths of a tonne per metre by the method's own formula, with nothing rounded.
pub spec fn exact_tonnage(in_shop: Shop, program: Program, bend: Bend) -> Fraction? {
  strength = try in_shop.materials.get(program.material)?.tensile_mpa
  thickness = program.thickness_mm.units
  percent = match bend.method {
    :air => 100
    :bottom => (try in_shop.factors.bottom).units
    :coin => (try in_shop.factors.coin).units
    :hem => (try in_shop.factors.hem).units
  }

  if bend.method is :hem {
    return Fraction { numerator: percent * 100 * strength * thickness, denominator: 980_665 }
  }

  opening = try in_shop.dies.get(bend.die)?.opening_mm
  Fraction {
    numerator: percent * 142 * strength * thickness * thickness,
    denominator: 980_665 * opening.units,
  }
}

// The punch, the die and the machine are never given more than their ratings by the exact formula,
// whatever was rounded.
pub proof fn no_rating_is_exceeded(in_shop: Shop, program: Program, bend: Bend) {
  require check(in_shop, program, bend) is :passes(_)
  claim exact_tonnage(in_shop, program, bend) is some(exact)
    and in_shop.punches.get(bend.punch) is some(punch)
    and in_shop.dies.get(bend.die) is some(die)
    and exact.numerator <= exact.denominator * punch.max_t_per_m.units
    and exact.numerator <= exact.denominator * die.max_t_per_m.units
    and exact.numerator <= exact.denominator * in_shop.machine.max_t_per_m.units
}

// Nor is either side given more than its limit, though its load is rounded three times. The exact
// load is tonnage × length × lever ÷ (2 × spacing), and the claim has its divisors moved across.
pub proof fn no_side_is_overloaded(in_shop: Shop, program: Program, bend: Bend, side: Side) {
  require check(in_shop, program, bend) is :passes(_)

  spec spacing = in_shop.machine.cylinder_spacing_mm.units
  spec lever = spacing
    + 2 * if side is :right { bend.offset_mm.units } else { -bend.offset_mm.units }
  spec limit = if side is :right { in_shop.machine.max_right_t } else { in_shop.machine.max_left_t }
  claim exact_tonnage(in_shop, program, bend) is some(exact)
    and exact.numerator * bend.length_mm.units * lever
      <= limit.units * exact.denominator * 1_000_000 * (2 * spacing)

  if exact_tonnage(in_shop, program, bend) is some(exact)
      and tonnage_of(in_shop, program, bend) is some(per_metre) {
    force = loads.whole_force(per_metre, bend.length_mm)
    rounding_up_hides_no_overload(
      exact.numerator,
      exact.denominator,
      per_metre.units,
      bend.length_mm.units,
      force.units,
      lever,
      2 * spacing,
      limit.units,
    )
  }
}

// The exact tonnage is `numerator ÷ denominator`, and the side's share is `lever ÷ span`.
proof fn rounding_up_hides_no_overload(
  numerator: Int,
  denominator: Int,
  per_metre: Int,
  length: Int,
  force: Int,
  lever: Int,
  span: Int,
  limit: Int,
) {
  require numerator >= 0, denominator > 0, length > 0, span > 0, limit > 0
  require numerator <= per_metre * denominator
  require per_metre * length <= force * 1_000_000
  require force * lever <= limit * span
  claim numerator * length * lever <= limit * denominator * 1_000_000 * span

  // A side whose lever is negative is being lifted, and can't be overloaded.
  if lever >= 0 {
    mul_monotonic(numerator, per_metre * denominator, length)
    mul_monotonic(per_metre * length, force * 1_000_000, denominator)
    mul_monotonic(numerator * length, force * 1_000_000 * denominator, lever)
    mul_monotonic(force * lever, limit * span, 1_000_000 * denominator)
  }
}

// Wherever a bend is placed, it never takes more than the two sides can give together.
pub proof fn the_machine_is_never_overloaded(in_shop: Shop, program: Program, bend: Bend) {
  claim if check(in_shop, program, bend) is :passes(load) {
    load.per_metre.units * bend.length_mm.units
      <= (in_shop.machine.max_left_t.units + in_shop.machine.max_right_t.units) * 1_000_000
  }
}
