// The forces of a bend. Each is rounded up to a hundredth, so none is ever understated.
//
// A quantity's `units` count its last decimal place: micrometres, or hundredths of a tonne.
import ./units {
  Factor, HemFactor, Length, Offset, TensileStrength, Thickness, Tonnes, TonnesPerMetre,
}

// These ranges hold the largest load that the ranges of the inputs allow.
pub type Tonnage = TonnesPerMetre where 0 < it <= 2_000_000_000
pub type Force = Tonnes where 0 < it <= 200_000_000_000

pub type Side = left | right

// Whether `result` is the least whole number that isn't below `numerator / denominator`.
pub spec fn is_rounded_up(result: Int, numerator: Int, denominator: Int) -> Bool {
  (result - 1) * denominator < numerator <= result * denominator
}

// A metre of air bend takes 1.42 × strength × thickness² ÷ opening kilonewtons, and a tonne weighs
// 9.80665 of those. Bottoming and coining take `factor` times that, before it's rounded.
pub fn tonnage(
  strength: TensileStrength,
  thickness: Thickness,
  opening: Length,
  factor: Factor = 1,
) -> Tonnage {
  claim is_rounded_up(
    result.units,
    factor.units * 142 * strength * thickness.units * thickness.units * 100_000,
    100 * 980_665 * opening.units * 1000,
  )

  claim never panics

  numerator = 142 * strength * (thickness.units * thickness.units)
  hundredths = numerator.mul_div(factor.units, 980_665 * opening.units, :ceiling)
    else panic("the ranges of the inputs keep this within an Int")
  TonnesPerMetre.units(hundredths)
}

// Flattening a metre of hem takes factor × strength × thickness kilonewtons, whatever the die.
pub fn hem_tonnage(strength: TensileStrength, thickness: Thickness, factor: HemFactor) -> Tonnage {
  claim is_rounded_up(
    result.units,
    factor.units * strength * thickness.units * 100_000,
    980_665 * 1000,
  )

  TonnesPerMetre.units((100 * factor.units * strength * thickness.units).ceil_div(980_665))
}

pub fn whole_force(per_metre: Tonnage, length: Length) -> Force {
  claim is_rounded_up(result.units, per_metre.units * length.units, 1_000_000)
  claim never panics

  hundredths = per_metre.units.mul_div(length.units, 1_000_000, :ceiling)
    else panic("the ranges of the inputs keep this within an Int")
  Tonnes.units(hundredths)
}

// The part of a bend's force that one cylinder takes, by the lever rule. If the middle of the bend
// is outside the cylinders, the near one takes more than the whole force, and the far one's part is
// negative.
pub fn side_force(side: Side, force: Force, offset: Offset, spacing: Length) -> Tonnes {
  claim is_rounded_up(
    result.units,
    force.units
      * (spacing.units + if side is :right { 2 * offset.units } else { -2 * offset.units }),
    2 * spacing.units,
  )

  claim never panics

  toward_side = match side {
    :left => -offset
    :right => offset
  }

  force.mul_div(spacing.units + 2 * toward_side.units, 2 * spacing.units, :ceiling)
    else panic("the ranges of the inputs keep this within a Tonnes")
}

// However the force is shared, none of it goes unchecked.
pub proof fn the_sides_carry_the_whole_force(force: Force, offset: Offset, spacing: Length) {
  claim side_force(:left, force, offset, spacing).units
      + side_force(:right, force, offset, spacing).units
    >= force.units
}
