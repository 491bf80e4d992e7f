import ./samples { air_shop_file, example_shop, shop_file, stepped_shop_file }

fn parse_changed(from: Str, to: Str) -> Shop { parse(shop_file().replace(from, to)) }

test "the example is read" {
  expect example_shop().machine.max_right_t == 75
  expect example_shop().factors == Factors { bottom: 4, coin: 8, hem: 0.9 }
  expect example_shop().dies["V24"]
    == Die { opening_mm: 24, max_t_per_m: 100, methods: [:air, :bottom] }
  expect example_shop().dies["flat"] == Die { opening_mm: none, max_t_per_m: 80, methods: [:hem] }
}

test "a shop file that gives no factors or methods is for air bending alone" {
  plain = parse(air_shop_file)
  expect plain.factors == Factors { bottom: none, coin: none, hem: none }
  expect plain.punches.all((_, punch) => punch.methods == [:air])
  expect plain.dies.all((_, die) => die.methods == [:air])
}

test "a number that's out of range is refused" {
  expect parse_changed(`"opening_mm": 12`, `"opening_mm": 0`) fails json.Error { .. }
  expect parse_changed(`"max_left_t": 80`, `"max_left_t": -80`) fails json.Error { .. }
  expect parse_changed("450", "0") fails json.Error { .. }
}

test "a crowning range that's upside down is refused" {
  expect parse_changed(`"min_mm": 0`, `"min_mm": 0.9`) fails json.Error { .. }
}

test "a step may be left out, or be at either end of its range" {
  expect example_shop().machine.crowning.step_mm is none
  expect parse(stepped_shop_file("0.001")).machine.crowning.step_mm == 0.001
  expect parse(stepped_shop_file("1")).machine.crowning.step_mm == 1
}

test "a step needs a multiple in the crowning range, and one at either end will do" {
  (min_mm, max_mm, has_one) = each(
    ("0.5", "0.8", true),
    ("0.1", "0.5", true),
    ("-0.5", "-0.1", true),
    ("-0.1", "0.1", true),
    ("0.001", "0.499", false),
    ("0.501", "0.501", false),
    ("-0.499", "-0.001", false),
  )
  contents = stepped_shop_file("0.5")
    .replace(`"min_mm": 0, "max_mm": 0.8`, "\"min_mm\": {min_mm}, \"max_mm\": {max_mm}")
  if has_one { _ = parse(contents) } else { expect parse(contents) fails json.Error { .. } }
}

test "a misspelled field or a tool that's listed twice is refused" {
  expect parse_changed("max_left_t", "max_lfet_t") fails json.Error { .. }
  expect parse_changed("gooseneck", "straight") fails json.Error { .. }
}

test "a name that's too long for a program to use is refused" {
  name = each("S235", "gooseneck", "V24")
  _ = parse_changed(name, "x".repeat(200))
  expect parse_changed(name, "x".repeat(201)) fails json.Error { .. }
}
