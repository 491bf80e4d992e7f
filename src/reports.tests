import ./samples {
  air_shop_file, bend_text, bottomed_channel, bracket, chute, example_shop, program_text,
  stepped_shop_file,
}

fn reasons_for(contents: [u8]) -> Text {
  :reasons(text, _) = report_on(example_shop(), contents) else panic("it should be rejected")
  text
}

test "the crowning file has each bend's value and loads" {
  expected = """
    \{
      "program_sha256": "2867efee0a90948a1ba108f8157d19cefe7436ef3ed5ac31be816961d3e97f53",
      "bends": [
        \{
          "bend": 1,
          "crowning_mm": 0.367,
          "t_per_m": 24.44,
          "left_t": 30.55,
          "right_t": 30.55
        },
        \{
          "bend": 2,
          "crowning_mm": 0.059,
          "t_per_m": 24.44,
          "left_t": 7.34,
          "right_t": 2.45
        }
      ]
    }

    """
  expect report_on(example_shop(), bracket) == :crowning(expected, is_limited: false)
}

test "a value that's held to the machine's range has a warning" {
  long_bend = bracket.replace(
    `2500, "offset_mm": 0, "punch": "straight", "die": "V24"`,
    `3000, "offset_mm": 0, "punch": "straight", "die": "V12"`,
  )
  :crowning(text, is_limited: true) =
    report_on(example_shop(), long_bend) else panic("it should be limited")
  rows = json.decode<CrowningFile>(text).bends
  expect rows[0].crowning_mm == 0.8
  expect rows[0].warning == "needs 0.880 mm, which is outside the machine's range"
  expect rows[1].warning is none
}

test "the reasons list every violation of every violated bend" {
  expect reasons_for(chute) == """
    Rejected: 2 of 3 bends failed.

    Bend 1:
      it takes 135.15 t/m, and punch "gooseneck" is rated for 40.00 t/m
      it takes 135.15 t/m, and die "V12" is rated for 60.00 t/m
      it takes 135.15 t/m, and the machine is rated for 120.00 t/m

    Bend 3:
      it puts 76.43 t on the right side, whose limit is 75.00 t

    """
}

test "each side is named, with its own load and limit" {
  program = `{"material": "304", "thickness_mm": 3, "bends": [{"length_mm": 2900, "offset_mm": -26, "punch": "straight", "die": "V12"}]}`
  expect reasons_for(program) == """
    Rejected: 1 of 1 bend failed.

    Bend 1:
      it takes 76.02 t/m, and die "V12" is rated for 60.00 t/m
      it puts 112.44 t on the left side, whose limit is 80.00 t
      it puts 108.03 t on the right side, whose limit is 75.00 t

    """
}

test "unknown names are quoted" {
  program = `{"material": "a\nb", "thickness_mm": 1, "bends": [{"length_mm": 4000, "offset_mm": 0, "punch": "p", "die": ""}]}`
  expect reasons_for(program) == """
    Rejected: 1 of 1 bend failed.

    Bend 1:
      the shop has no material "a\\nb"
      the shop has no punch "p"
      the shop has no die ""
      it runs past the end of the bed

    """
}

test "a mistake outside the bends is given with its line" {
  expect reasons_for(bracket.replace(": 3", ": -3"))
    == refusal(`Line 4: "thickness_mm": must be 0.001 to 200`)
}

test "a file that isn't UTF-8 is rejected with its mistake" {
  expect reasons_for(bracket.replace("Wall", [0xe4])) == refusal("must be JSON in UTF-8")
}

test "damaged input gets a report" (position: u16, new_byte: u8?) {
  var contents = copy bracket
  at = Int(position) % contents.size
  if new_byte is some(byte) { contents[at] = byte } else { contents.truncate(at) }
  match report_on(example_shop(), contents) {
    :crowning(text, _) => expect json.decode<CrowningFile>(text).bends.size == 2
    :reasons(text, _) => expect text.starts_with("Rejected: ")
  }
}

test "a long material isn't repeated in full for every bend" {
  bends = List.filled(1000, `{"length_mm":9,"offset_mm":0,"punch":"straight","die":"V24"}`)
  material = "x".repeat(10_000)
  text = reasons_for(concat([
    `{"material":"`,
    material,
    `","thickness_mm":3,"bends":[`,
    bends.join(","),
    "]}",
  ]))

  expect text == refusal(`Line 1: "material": must be at most 200 bytes`)
}

test "the longest name is given in full" {
  longest = "x".repeat(200)
  text = reasons_for(bracket.replace(each("S235", "gooseneck", "V24"), longest))
  expect text.contains(json.quote(longest))
}

// In 4 mm of 304, the first of these passes, and the others are over a rating and a side limit.
const good = `{"length_mm": 600, "offset_mm": 0, "punch": "straight", "die": "V50"}`
const over = `{"length_mm": 600, "offset_mm": 0, "punch": "gooseneck", "die": "V12"}`
const lopsided = `{"length_mm": 1400, "offset_mm": 800, "punch": "straight", "die": "V24"}`

const over_lines = """
    it takes 135.15 t/m, and punch "gooseneck" is rated for 40.00 t/m
    it takes 135.15 t/m, and die "V12" is rated for 60.00 t/m
    it takes 135.15 t/m, and the machine is rated for 120.00 t/m

  """

test "a mistake in one bend doesn't hide another's overload" {
  expect reasons_for(program_text("304", "4", [good.replace("600", "0"), good, over])) == """
    Rejected: 2 of 3 bends failed.

    Bend 1:
      "length_mm": must be 1 to 100000

    Bend 3:
    {over_lines}
    """
}

test "an unknown field and a missing one are named, under their bends' numbers" {
  with_angle = good.replace("}", `, "angle": 90}`)
  without_offset = good.replace(`"offset_mm": 0, `, "")
  expect reasons_for(program_text("304", "4", [good, with_angle, without_offset, lopsided])) == """
    Rejected: 3 of 4 bends failed.

    Bend 2:
      unknown field "angle"

    Bend 3:
      "offset_mm": is needed

    Bend 4:
      it puts 76.43 t on the right side, whose limit is 75.00 t

    """
}

test "a bend that isn't an object is listed like any other" {
  expect reasons_for(program_text("304", "4", ["7", over]))
    == "Rejected: 2 of 2 bends failed.\n\nBend 1:\n  it must be an object\n\nBend 2:\n{over_lines}"
}

test "a mistake outside the bends is given alone, even if a bend has one too" {
  bends: List<Text> = [good.replace("600", "0"), good, over]
  expect reasons_for(program_text("304", "4", bends, `, "customer": "x"`))
    == refusal(`Line 5: unknown field "customer"`)
  expect reasons_for(
    program_text("304", "4", bends).replace(`"thickness_mm": 4`, `"thickness_mm": 1.5875`)
  ) == refusal(`Line 1: "thickness_mm": must have at most 3 digits after the point`)
}

test "mistakes in 100 bends are listed, and with more only the first is given" {
  empty = List<Text>.filled(100, `{}`)
  text = reasons_for(program_text("304", "4", empty + [over]))
  expect text.starts_with("Rejected: 101 of 101 bends failed.\n")
  expect text.ends_with("\nBend 101:\n{over_lines}")

  expect reasons_for(program_text("304", "4", empty + [`{}`]))
    == refusal(`Line 2: bend 1: "length_mm": is needed`)
  expect reasons_for(program_text("304", "4", [over, "7"] + empty))
    == refusal("Line 3: bend 2: it must be an object")
}

// Every kind of mistake, as a change to a good bend. Where there are two, the line is the first's.
table Slip              | from: Str        | to: Str                                    | line: Str {
  missing               | `, "die": "V50"` | ""                                         | `"die": is needed`
  unknown               | `"die"`          | `"angle": 90, "die"`                       | `unknown field "angle"`
  misspelled            | "length"         | "lenght"                                   | `unknown field "lenght_mm". Did you mean length_mm?`
  unnamed               | `"die"`          | `"": 1, "die"`                             | `unknown field ""`
  odd_name              | `"die"`          | `"\nBend 9:\u000a\"": 1, "die"`            | `unknown field "\nBend 9:\n\""`
  nested                | `"die"`          | `"x": {"a": "]}", "a": [[]]}, "die"`       | `unknown field "x"`
  repeated              | `"die"`          | `"p\u0075nch": "straight", "die"`          | `"punch": appears twice`
  wrong_type            | `"V50"`          | "50"                                       | `"die": must be a string`
  null                  | "600"            | "null"                                     | `"length_mm": is null`
  half_a_character      | `"die"`          | `"note": "\ud83d", "die"`                  | `"note": has half of a surrogate pair`
  too_far               | ": 0"            | ": 100001"                                 | `"offset_mm": must be -100000 to 100000`
  too_fine              | "600"            | "600.0001"                                 | `"length_mm": must have at most 3 digits after the point`
  unknown_method        | `"die"`          | `"method": "Coin", "die"`                  | `"method": must be air, bottom, coin or hem`
  null_method           | `"die"`          | `"method": null, "die"`                    | `"method": is null`
  wrapped_method        | `"die"`          | `"method": {"air": null}, "die"`           | `"method": must be air, bottom, coin or hem`
  last_method           | `"V50"`          | `"V50", "method": ""`                      | `"method": must be air, bottom, coin or hem`
  two_methods           | `"die"`          | `"method": "coin", "method": "air", "die"` | `"method": appears twice`
  misspelled_method     | `"die"`          | `"metod": "coin", "die"`                   | `unknown field "metod". Did you mean method?`
  range_then_unknown    | "600"            | `0, "angle": 90`                           | `"length_mm": must be 1 to 100000`
  unknown_then_repeated | "600"            | `600, "x": 1, "length_mm": 600`            | `unknown field "x"`
}

table NotAnObject | text: Str {
  number          | "7"
  null            | "null"
  string          | `"{}"`
  list            | `[{"length_mm": 600}]`
}

type Drawn = good | over | lopsided | slip(Slip) | not_an_object(NotAnObject)
type DrawnBends = List<Drawn> where 1 <= it.size <= 100

// Returns a bend as it's written, and the lines that it gets whatever the other bends are.
fn written_and_lines(bend: Drawn) -> (Text, Text?) {
  match bend {
    :good => (good, none)
    :over => (over, over_lines)
    :lopsided => (lopsided, "  it puts 76.43 t on the right side, whose limit is 75.00 t\n")
    :slip(slip) => (good.replace(slip.from, slip.to), "  {slip.line}\n")
    :not_an_object(value) => (value.text, "  it must be an object\n")
  }
}

test "each bend that fails is listed with its own lines, whatever is wrong with the others" (
  bends: DrawnBends,
) {
  var sections = List<Text>()
  for at, bend in bends {
    if written_and_lines(bend).1 is some(lines) { sections.push("\nBend {at + 1}:\n{lines}") }
  }

  contents =
    each("", "\u{feff} ") + program_text("304", "4", bends.map(bend => written_and_lines(bend).0))
  if sections.is_empty() {
    expect report_on(example_shop(), contents) is :crowning(_, _)
  } else {
    summary = "Rejected: {sections.size} of {bends.size.with_noun("bend", "bends")} failed.\n"
    expect report_on(example_shop(), contents)
      == :reasons(summary + sections.join(""), is_broken_json: false)
  }
}

test "whatever is wrong with the bends, a mistake elsewhere is given alone" (bends: DrawnBends) {
  written = bends.map(bend => written_and_lines(bend).0)
  (more, line) = each(
    (`, "customer": "x"`, `unknown field "customer"`),
    (`, "note": 7`, `"note": must be a string`),
    (`, "material": "304"`, `"material": appears twice`),
    (`, "bends": [7]`, `"bends": appears twice`),
  )
  expect reasons_for(program_text("304", "4", written, more))
    == refusal("Line {bends.size + 2}: {line}")

  // It may be half written, so it has to be known for broken.
  broken = concat([program_text("304", "4", written, `, "note": "?"`)])
    .replace("?", each(`\x`.bytes, `"`.bytes, [0xe4]))
  expect report_on(example_shop(), broken) is :reasons(text, is_broken_json: true)
    and not text.contains("Bend")
}

fn rows_for(contents: [u8], in_shop: Shop = example_shop()) -> Text {
  :crowning(text, _) = report_on(in_shop, contents) else panic("it should be accepted")
  json.parse(text).at("bends").json()
}

test "a bottomed bend's row has its method, and an air bend's has none" {
  expect rows_for(bottomed_channel())
    == "["
      + [
        `{"bend":1,"method":"bottom","crowning_mm":0.586,"t_per_m":48.87,"left_t":48.87,"right_t":48.87}`,
        `{"bend":2,"method":"bottom","crowning_mm":0.800,"warning":"needs 0.880 mm, which is outside the machine's range","t_per_m":48.87,"left_t":73.31,"right_t":73.31}`,
        `{"bend":3,"crowning_mm":0.147,"t_per_m":12.22,"left_t":12.22,"right_t":12.22}`,
      ].join(",")
      + "]"
}

test "a bottomed bend passes right at the die's rating, and not a hundredth above it" {
  var rated = example_shop()
  rated.dies["V12"].max_t_per_m = 48.87
  expect rows_for(bottomed_channel(), rated) == rows_for(bottomed_channel())

  rated.dies["V12"].max_t_per_m = 48.86
  lines = """
      it takes 48.87 t/m, and die "V12" is rated for 48.86 t/m
      it would pass as an air bend

    """
  expect report_on(rated, bottomed_channel()) == :reasons(
    "Rejected: 2 of 3 bends failed.\n\nBend 1:\n{lines}\nBend 2:\n{lines}",
    is_broken_json: false,
  )
}

test "a hem's two bends each get a row" {
  hem = program_text("S235", "1", [
    bend_text(none, 2000, "straight", "V12"),
    bend_text("hem", 2000, "flat", "flat"),
  ])
  expect rows_for(hem)
    == "["
      + [
        `{"bend":1,"crowning_mm":0.065,"t_per_m":5.43,"left_t":5.43,"right_t":5.43}`,
        `{"bend":2,"method":"hem","crowning_mm":0.496,"t_per_m":41.30,"left_t":41.30,"right_t":41.30}`,
      ].join(",")
      + "]"
}

test "a hem's loads are checked, even if its die is unknown" {
  hems = program_text("304", "1.5", [
    bend_text("hem", 1000, "flat", "flat", 900),
    bend_text("hem", 1000, "flat", "H9", 900),
  ])
  expect reasons_for(hems) == """
    Rejected: 2 of 2 bends failed.

    Bend 1:
      it takes 96.37 t/m, and die "flat" is rated for 80.00 t/m
      it puts 81.55 t on the right side, whose limit is 75.00 t

    Bend 2:
      the shop has no die "H9"
      it puts 81.55 t on the right side, whose limit is 75.00 t

    """
}

test "a program with no method gets the same file, whether or not the shop has any" {
  program = each(bracket, chute)
  expect report_on(shop.parse(air_shop_file), program) == report_on(example_shop(), program)
}

test "a coined bend is held to every rating and both sides, and is told that air would pass" {
  expect reasons_for(program_text("S235", "2", [bend_text("coin", 1000, "straight", "V12")])) == """
    Rejected: 1 of 1 bend failed.

    Bend 1:
      it takes 173.76 t/m, and punch "straight" is rated for 150.00 t/m
      it takes 173.76 t/m, and die "V12" is rated for 60.00 t/m
      it takes 173.76 t/m, and the machine is rated for 120.00 t/m
      it puts 86.88 t on the left side, whose limit is 80.00 t
      it puts 86.88 t on the right side, whose limit is 75.00 t
      it would pass as an air bend

    """
}

test "a tool that isn't made for the method is named, and hides no overload" {
  program = program_text("S235", "3", [
    bend_text("bottom", 500, "gooseneck", "V24"),
    bend_text("coin", 500, "straight", "V50"),
    bend_text(none, 500, "straight", "flat"),
    bend_text("Coin", 500, "straight", "V24"),
    bend_text("bottom", 500, "straight", "flat"),
  ])
  expect reasons_for(program) == """
    Rejected: 5 of 5 bends failed.

    Bend 1:
      punch "gooseneck" isn't made for bottoming
      it takes 97.74 t/m, and punch "gooseneck" is rated for 40.00 t/m
      it would pass as an air bend

    Bend 2:
      die "V50" isn't made for coining
      it would pass as an air bend

    Bend 3:
      die "flat" isn't made for air bending

    Bend 4:
      "method": must be air, bottom, coin or hem

    Bend 5:
      die "flat" isn't made for bottoming

    """
}

test "a hem is never told that it would pass as an air bend" {
  expect reasons_for(program_text("S235", "1", [bend_text("hem", 500, "straight", "V12")])) == """
    Rejected: 1 of 1 bend failed.

    Bend 1:
      punch "straight" isn't made for hemming
      die "V12" isn't made for hemming

    """
}

fn stepped_shop(step: Str) -> Shop { shop.parse(stepped_shop_file(step)) }

// The step turns the values in `before` into those in `after`. The rest of the file, any warning
// included, is as it is without a step, and so is what the log is told.
fn expect_rounded(contents: [u8], step: Str, before: [Str], after: [Str]) {
  :crowning(plain, is_limited) = report_on(example_shop(), contents) else panic("it should pass")
  field = `"crowning_mm": `
  parts = plain.split_text(field).list()
  expect parts.size == before.size + 1

  var expected: Text = parts[0]
  for at, part in parts[1..] {
    rest = part.strip_prefix("{before[at]},") else panic("bend {at + 1} should get {before[at]}")
    expected.add("{field}{after[at]},{rest}")
  }

  expect report_on(stepped_shop(step), contents) == :crowning(expected, is_limited)
}

test "a step rounds each value, and changes nothing else in the file" {
  (step, first, second) = each(
    ("0.05", "0.350", "0.050"),
    ("0.01", "0.370", "0.060"),
    ("0.2", "0.400", "0.000"),
    ("0.001", "0.367", "0.059"),
  )
  expect_rounded(bracket, step, ["0.367", "0.059"], [first, second])
}

test "a value that's halfway between steps, to three places, goes up" {
  bends = [2550, 2555, 2557, 100].map(length => bend_text(none, length, "straight", "V24"))
  expect_rounded(
    program_text("S235", "3", bends),
    "0.05",
    ["0.374", "0.375", "0.375", "0.015"],
    ["0.350", "0.400", "0.400", "0.000"],
  )
}

test "bottomed and hemmed bends are rounded like air bends" {
  program = program_text("S235", "1", [
    bend_text(none, 2000, "straight", "V12"),
    bend_text("bottom", 2000, "straight", "V12"),
    bend_text("hem", 2000, "flat", "flat"),
  ])
  expect_rounded(program, "0.05", ["0.065", "0.261", "0.496"], ["0.050", "0.250", "0.500"])
}

// These need 0.792, 0.806 and 0.880 mm, so the last two have a warning.
test "near the end of the range, a step gives no value past it and changes no warning" {
  (step, highest) = each(("0.05", "0.800"), ("0.3", "0.600"), ("1", "0.000"))
  (length, before) = each((2700, "0.792"), (2750, "0.800"), (3000, "0.800"))
  program = program_text("S235", "3", [bend_text(none, length, "straight", "V12")])
  expect_rounded(program, step, [before], [highest])
  expect rows_for(program, stepped_shop(step)).contains("warning") == (length > 2700)
}

test "a step doesn't change a rejected program's reasons" {
  expect report_on(stepped_shop("0.05"), chute)
    == :reasons(reasons_for(chute), is_broken_json: false)
}
