// How far to raise the middle of the bed, to make up for the way the machine bows under a load.
import json { Json }
import ./loads { Force }
import ./units { Millimetres }

pub type Height = Millimetres where -100 <= it <= 100
pub type Bow = Millimetres where 0 <= it <= 100
pub type Step = Millimetres where 0.001 <= it <= 1

// The machine's adjustment range, how much it bows for each 100 tonnes, and any step that its dial
// clicks in. Steps are counted from zero, so an end of the range needn't be on one.
pub data Crowning { min_mm: Height, max_mm: Height, mm_per_100_t: Bow, step_mm: Step? = none }
  where min_mm <= max_mm, "min_mm is above max_mm",
    step_mm is not some(step) or min_mm.units.round_up(step.units) <= max_mm.units,
    "no multiple of step_mm is between min_mm and max_mm"

pub Crowning is Json { null_is_none = false }

pub fn Crowning.needed_for(self, force: Force) -> Millimetres {
  // It's rounded to the nearest micrometre.
  claim -5000 < result.units * 10_000 - force.units * @mm_per_100_t.units <= 5000

  Millimetres.units((force.units * @mm_per_100_t.units + 5000) / 10_000)
}

pub fn Crowning.is_in_range(self, height: Millimetres) -> Bool { @min_mm <= height <= @max_mm }

// Whether the machine can be set to this height.
pub spec fn Crowning.is_a_setting(self, height: Millimetres) -> Bool {
  @min_mm <= height <= @max_mm and if @step_mm is some(step) { height.units % step.units == 0 }
}

spec fn distance(a: Millimetres, b: Millimetres) -> Int {
  max(a.units - b.units, b.units - a.units)
}

// The closest that the machine can be set to what's needed. Of two that are as close, it's the
// higher.
pub fn Crowning.setting_for(self, needed: Millimetres) -> Millimetres {
  claim @is_a_setting(result)
  claim every other: Millimetres {
    if @is_a_setting(other) {
      distance(result, needed) < distance(other, needed)
        or distance(result, needed) == distance(other, needed) and result >= other
    }
  }

  // However the range and the step fit together, rounding never costs a whole step.
  claim if @step_mm is some(step) and @min_mm <= needed <= @max_mm {
    distance(result, needed) < step.units
  }

  in_range = needed.clamp(@min_mm, @max_mm)
  step = @step_mm else return in_range
  nearest = step * (2 * in_range.units + step.units).floor_div(2 * step.units)

  // If an end of the range isn't on a step, the nearest step may be past it.
  if nearest > @max_mm {
    nearest - step
  } else if nearest < @min_mm {
    nearest + step
  } else {
    nearest
  }
}
