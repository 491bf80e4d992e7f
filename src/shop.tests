import ./samples { air_shop_file, example_shop, shop_file }

fn parse_changed(from: Str, to: Str) -> Shop { parse(shop_file().replace(from, to)) }

test "the example is read" {
  expect example_shop().machine.max_right_t == 75
  expect example_shop().factors == Factors { bottom: 4, coin: 8, hem: 0.9 }
  expect example_shop().dies["V24"]
    == Die { opening_mm: 24, max_t_per_m: 100, methods: [:air, :bottom] }
  expect example_shop().dies["flat"] == Die { opening_mm: none, max_t_per_m: 80, methods: [:hem] }
}

test "a shop file that gives no factors or methods is for air bending alone" {
  plain = parse(air_shop_file)
  expect plain.factors == Factors { bottom: none, coin: none, hem: none }
  expect plain.punches.all((_, punch) => punch.methods == [:air])
  expect plain.dies.all((_, die) => die.methods == [:air])
}

test "a number that's out of range is refused" {
  expect parse_changed(`"opening_mm": 12`, `"opening_mm": 0`) fails json.Error { .. }
  expect parse_changed(`"max_left_t": 80`, `"max_left_t": -80`) fails json.Error { .. }
  expect parse_changed("450", "0") fails json.Error { .. }
}

test "a crowning range that's upside down is refused" {
  expect parse_changed(`"min_mm": 0`, `"min_mm": 0.9`) fails json.Error { .. }
}

test "a misspelled field or a tool that's listed twice is refused" {
  expect parse_changed("max_left_t", "max_lfet_t") fails json.Error { .. }
  expect parse_changed("gooseneck", "straight") fails json.Error { .. }
}

test "a name that's too long for a program to use is refused" {
  name = each("S235", "gooseneck", "V24")
  _ = parse_changed(name, "x".repeat(200))
  expect parse_changed(name, "x".repeat(201)) fails json.Error { .. }
}
