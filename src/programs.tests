import ./samples { bracket }

test "the example is read, with or without a byte-order mark" {
  program = parse(concat([each("", "\u{feff}"), bracket]))
  expect program.material == "S235" and program.thickness_mm == 3
  expect program.bends[1]
    == Bend { length_mm: 400, offset_mm: -650, punch: "gooseneck", die: "V24" }
}

test "nothing is guessed, skipped or rounded" {
  (from, to) = each(
    (`"offset_mm": -650,`, ""),
    (`"offset_mm": 0,`, `"offset_mm": 0, "method": "coining",`),
    (`"thickness_mm": 3`, `"thickness_mm": 9, "thickness_mm": 3`),
    (`"thickness_mm": 3`, `"thickness_mm": -3`),
    (`"thickness_mm": 3`, `"thickness_mm": 0`),
    (`"thickness_mm": 3`, `"thickness_mm": 3.0004`),
    (`"thickness_mm": 3`, `"thickness_mm": 1e30`),
    (`"length_mm": 400`, `"length_mm": -400`),
  )
  expect parse(bracket.replace(from, to)) fails json.Error { .. }
}

expect parse(`{"material": "S235", "thickness_mm": 3, "bends": []}`) fails json.Error { .. }

test "a file that's cut short is never a program" {
  whole = bracket.trim().replace("Wall bracket", "Träger")  // So one cut splits a character.
  for size in 0..whole.size {
    expect parse(whole[..size]) fails json.Error { cause: :not_json, .. }
  }
}
