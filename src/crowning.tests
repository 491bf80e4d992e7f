const table_range = Crowning { min_mm: 0.05, max_mm: 0.8, mm_per_100_t: 0.6 }

expect table_range.needed_for(100) == 0.6
expect table_range.needed_for(61.1) == 0.367

expect table_range.is_in_range(0.05) and table_range.is_in_range(0.8)
expect not table_range.is_in_range(0.049) and not table_range.is_in_range(0.801)

expect table_range.setting_for(0.367) == 0.367
expect table_range.setting_for(0.801) == 0.8
expect table_range.setting_for(0) == 0.05

const dial = Crowning { ..table_range, step_mm: 0.05 }

expect dial.setting_for(0.35) == 0.35
expect dial.setting_for(0.374) == 0.35
expect dial.setting_for(0.375) == 0.4

// Neither end is on a step, so the only settings are 0.3 and 0.6.
const coarse_dial = Crowning { ..table_range, step_mm: 0.3 }

expect coarse_dial.setting_for(0.79) == 0.6
expect coarse_dial.setting_for(5) == 0.6
expect coarse_dial.setting_for(0.06) == 0.3
expect coarse_dial.setting_for(0) == 0.3

expect Crowning { ..coarse_dial, min_mm: -0.8, max_mm: -0.05 }.setting_for(0) == -0.3

type Micrometres = Int where -1000 <= it <= 1000

test "matches trying every click of the dial" (
  one_end: Micrometres,
  other_end: Micrometres,
  needed: Micrometres,
) {
  step = each(1, 2, 7, 50, 300, 1000)
  (low, high) = (min(one_end, other_end), max(one_end, other_end))
  var clicks = List<Int>()
  for height in low..=high {
    if height % step == 0 { clicks.push(height) }
  }

  // A shop file whose range has no click is refused.
  closest = clicks.min_by(height => ((height - needed).abs(), -height)) else return
  crowning = Crowning {
    min_mm: Millimetres.units(low),
    max_mm: Millimetres.units(high),
    mm_per_100_t: 0.6,
    step_mm: Millimetres.units(step),
  }

  expect crowning.setting_for(Millimetres.units(needed)).units == closest
}
