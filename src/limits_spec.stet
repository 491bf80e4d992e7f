// What the check of a bend has to find. This repeats the check's work on purpose: if the two shared
// code, one slip would change both.
part of limits

// What it takes for a bend to pass.
pub spec fn is_within_limits(in_shop: Shop, program: Program, bend: Bend) -> Bool {
  punch = in_shop.punches.get(bend.punch) else return false
  die = in_shop.dies.get(bend.die) else return false
  per_metre = tonnage_of(in_shop, program, bend) else return false
  machine = in_shop.machine
  force = loads.whole_force(per_metre, bend.length_mm)
  spacing = machine.cylinder_spacing_mm

  punch.methods.has(bend.method)
    and die.methods.has(bend.method)
    and per_metre <= min(punch.max_t_per_m, min(die.max_t_per_m, machine.max_t_per_m))
    and loads.side_force(:left, force, bend.offset_mm, spacing) <= machine.max_left_t
    and loads.side_force(:right, force, bend.offset_mm, spacing) <= machine.max_right_t
    and -machine.bed_length_mm <= bend.offset_mm * 2 - bend.length_mm
    and bend.offset_mm * 2 + bend.length_mm <= machine.bed_length_mm
}

// A bend's tonnage can't be known without its material, any factor and, except for a hem, its die's
// opening.
spec fn tonnage_of(in_shop: Shop, program: Program, bend: Bend) -> Tonnage? {
  strength = try in_shop.materials.get(program.material)?.tensile_mpa
  thickness = program.thickness_mm
  if bend.method is :hem {
    return loads.hem_tonnage(strength, thickness, try in_shop.factors.hem)
  }

  die = try in_shop.dies.get(bend.die)
  var factor: Factor = 1
  if bend.method is :bottom { factor = try in_shop.factors.bottom }
  if bend.method is :coin { factor = try in_shop.factors.coin }
  loads.tonnage(strength, thickness, try die.opening_mm, factor)
}

pub spec fn load_of(in_shop: Shop, program: Program, bend: Bend) -> Load? {
  per_metre = try tonnage_of(in_shop, program, bend)
  force = loads.whole_force(per_metre, bend.length_mm)
  spacing = in_shop.machine.cylinder_spacing_mm

  Load {
    per_metre,
    force,
    left: loads.side_force(:left, force, bend.offset_mm, spacing),
    right: loads.side_force(:right, force, bend.offset_mm, spacing),
  }
}

// Whether a reason is true of a bend, down to the figures that it gives.
pub spec fn is_true_of(in_shop: Shop, program: Program, bend: Bend, reason: Violation) -> Bool {
  machine = in_shop.machine
  load = load_of(in_shop, program, bend)
  match reason {
    :unknown_material => not in_shop.materials.has(program.material)
    :unknown_punch => not in_shop.punches.has(bend.punch)
    :unknown_die => not in_shop.dies.has(bend.die)
    :no_factor => bend.method is :bottom and in_shop.factors.bottom is none
      or bend.method is :coin and in_shop.factors.coin is none
      or bend.method is :hem and in_shop.factors.hem is none
    :unsuited_punch =>
      in_shop.punches.get(bend.punch) is some(punch) and not punch.methods.has(bend.method)
    :unsuited_die => in_shop.dies.get(bend.die) is some(die) and not die.methods.has(bend.method)
    :off_the_bed => bend.offset_mm * 2 - bend.length_mm < -machine.bed_length_mm
      or bend.offset_mm * 2 + bend.length_mm > machine.bed_length_mm
    :over_rating(part, per_metre, rating) => per_metre > rating
      and load?.per_metre == per_metre
      and match part {
        :punch => in_shop.punches.get(bend.punch)?.max_t_per_m == rating
        :die => in_shop.dies.get(bend.die)?.max_t_per_m == rating
        :machine => machine.max_t_per_m == rating
      }
    :over_side_limit(side, force, limit) => force > limit and match side {
      :left => load?.left == force and machine.max_left_t == limit
      :right => load?.right == force and machine.max_right_t == limit
    }
    :would_pass_as_air => bend.method is :bottom | :coin
      and not is_within_limits(in_shop, program, bend)
      and is_within_limits(in_shop, program, Bend { ..bend, method: :air })
  }
}

// Whether a list has every reason that's true of a bend, and no other.
pub spec fn are_the_reasons(
  in_shop: Shop,
  program: Program,
  bend: Bend,
  reasons: [Violation],
) -> Bool {
  every reason: Violation {
    reasons.has(reason) == is_true_of(in_shop, program, bend, reason)
  }
}

// Where a reason comes among a bend's lines.
spec fn place_of(reason: Violation) -> Int {
  match reason {
    :unknown_material | :unknown_punch | :unknown_die => 1
    :no_factor => 2
    :unsuited_punch => 3
    :unsuited_die => 4
    :off_the_bed | :over_rating(_, _, _) | :over_side_limit(_, _, _) => 5
    :would_pass_as_air => 6
  }
}

pub spec fn are_in_order(reasons: [Violation]) -> Bool {
  every at in 1..reasons.size { place_of(reasons[at - 1]) <= place_of(reasons[at]) }
}
