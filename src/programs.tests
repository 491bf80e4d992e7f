import ./samples { bracket }

test "the example is read, with or without a byte-order mark" {
  program = parse(concat([each("", "\u{feff}"), bracket]))
  expect program.material == "S235" and program.thickness_mm == 3
  expect program.bends[1]
    == :sound(Bend { length_mm: 400, offset_mm: -650, punch: "gooseneck", die: "V24" })
}

test "nothing is guessed, skipped or rounded" {
  (from, to) = each(
    (`"thickness_mm": 3`, `"thickness_mm": 9, "thickness_mm": 3`),
    (`"thickness_mm": 3`, `"thickness_mm": -3`),
    (`"thickness_mm": 3`, `"thickness_mm": 0`),
    (`"thickness_mm": 3`, `"thickness_mm": 3.0004`),
    (`"thickness_mm": 3`, `"thickness_mm": 1e30`),
  )
  expect parse(bracket.replace(from, to)) fails Unreadable { is_broken_json: false, .. }
}

test "nor is anything in a bend" {
  (from, to, at) = each(
    (`"offset_mm": -650,`, "", 1),
    (`"offset_mm": 0,`, `"offset_mm": 0, "method": "coining",`, 0),
    (`"length_mm": 400`, `"length_mm": -400`, 1),
  )
  bends = parse(bracket.replace(from, to)).bends
  expect bends[at] is :mistaken(_) and bends[1 - at] == parse(bracket).bends[1 - at]
}

fn why_unreadable(contents: [u8]) -> Text {
  _ = parse(contents) catch e { return e.why }
  panic("it shouldn't be read")
}

test "a file with no list of bends is rejected for that" {
  start = `{"material": "S235", "thickness_mm": 3`
  expect why_unreadable(start + "}") == `Line 1: "bends": is needed`
  expect why_unreadable(start + `, "bends": [ ]}`) == `Line 1: "bends": must have at least one bend`
  expect why_unreadable(start + `, "bends": ` + each("7", `{"a": 1}`, `"[7]"`) + "}")
    == `Line 1: "bends": must be a list`
  expect why_unreadable(each("7", "[]", `["x", 1]`, `[{"x": 1}]`, `"x"`))
    == "Line 1: must be an object"
}

test "an unknown field is quoted in full up to 200 bytes, in a bend or outside" {
  (name, line) = each(
    ("é".repeat(100), "unknown field \"{"é".repeat(100)}\""),
    ("é".repeat(100) + "x", "an unknown field has a name of over 200 bytes"),
  )
  field = "\"{name}\": 1, "
  expect why_unreadable(bracket.replace(`"material"`, field + `"material"`)) == "Line 3: {line}"
  expect parse(bracket.replace(`"die"`, field + `"die"`)).bends[0] == :mistaken(line)
}

test "a bend's mistake is its own, however deep it goes" {
  deep = "[".repeat(20_000) + "]".repeat(20_000)
  bends = parse(bracket.replace("400", deep)).bends
  expect bends[0] is :sound(_) and bends[1] == :mistaken(`"length_mm": must be a number`)
}

test "a file that's cut short is never a program" {
  whole = bracket.trim().replace("Wall bracket", "Träger")  // So one cut splits a character.
  for size in 0..whole.size {
    expect parse(whole[..size]) fails Unreadable { is_broken_json: true, .. }
  }
}
