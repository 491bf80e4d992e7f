import ./samples { bracket, chute, example_shop }

fn reasons_for(contents: [u8]) -> Text {
  :reasons(text, _) = report_on(example_shop(), contents) else panic("it should be rejected")
  text
}

test "the crowning file has each bend's value and loads" {
  expected = """
    \{
      "program_sha256": "2867efee0a90948a1ba108f8157d19cefe7436ef3ed5ac31be816961d3e97f53",
      "bends": [
        \{
          "bend": 1,
          "crowning_mm": 0.367,
          "t_per_m": 24.44,
          "left_t": 30.55,
          "right_t": 30.55
        },
        \{
          "bend": 2,
          "crowning_mm": 0.059,
          "t_per_m": 24.44,
          "left_t": 7.34,
          "right_t": 2.45
        }
      ]
    }

    """
  expect report_on(example_shop(), bracket) == :crowning(expected, false)
}

test "a value that's held to the machine's range has a warning" {
  long_bend = bracket.replace(
    `2500, "offset_mm": 0, "punch": "straight", "die": "V24"`,
    `3000, "offset_mm": 0, "punch": "straight", "die": "V12"`,
  )
  :crowning(text, true) = report_on(example_shop(), long_bend) else panic("it should be limited")
  rows = json.decode<CrowningFile>(text).bends
  expect rows[0].crowning_mm == 0.8
  expect rows[0].warning == "needs 0.880 mm, which is outside the machine's range"
  expect rows[1].warning is none
}

test "the reasons list every violation of every violated bend" {
  expect reasons_for(chute) == """
    Rejected: 2 of 3 bends failed.

    Bend 1:
      it takes 135.15 t/m, and punch "gooseneck" is rated for 40.00 t/m
      it takes 135.15 t/m, and die "V12" is rated for 60.00 t/m
      it takes 135.15 t/m, and the machine is rated for 120.00 t/m

    Bend 3:
      it puts 76.43 t on the right side, whose limit is 75.00 t

    """
}

test "each side is named, with its own load and limit" {
  program = `{"material": "304", "thickness_mm": 3, "bends": [{"length_mm": 2900, "offset_mm": -26, "punch": "straight", "die": "V12"}]}`
  expect reasons_for(program) == """
    Rejected: 1 of 1 bend failed.

    Bend 1:
      it takes 76.02 t/m, and die "V12" is rated for 60.00 t/m
      it puts 112.44 t on the left side, whose limit is 80.00 t
      it puts 108.03 t on the right side, whose limit is 75.00 t

    """
}

test "unknown names are quoted" {
  program = `{"material": "a\nb", "thickness_mm": 1, "bends": [{"length_mm": 4000, "offset_mm": 0, "punch": "p", "die": ""}]}`
  expect reasons_for(program) == """
    Rejected: 1 of 1 bend failed.

    Bend 1:
      the shop has no material "a\\nb"
      the shop has no punch "p"
      the shop has no die ""
      it runs past the end of the bed

    """
}

test "a mistake in the file is given with its line" {
  expect reasons_for(bracket.replace("400", "-400"))
    == refusal(`Line 7: "bends[1].length_mm": must be 1 to 100000`)
}

test "a file that isn't UTF-8 is rejected with its mistake" {
  expect reasons_for(bracket.replace("Wall", [0xe4])) == refusal("must be JSON in UTF-8")
}

test "damaged input gets a report" (position: u16, new_byte: u8?) {
  var contents = copy bracket
  at = Int(position) % contents.size
  if new_byte is some(byte) { contents[at] = byte } else { contents.truncate(at) }
  match report_on(example_shop(), contents) {
    :crowning(text, _) => expect json.decode<CrowningFile>(text).bends.size == 2
    :reasons(text, _) => expect text.starts_with("Rejected: ")
  }
}

test "a long material isn't repeated in full for every bend" {
  bends = List.filled(1000, `{"length_mm":9,"offset_mm":0,"punch":"straight","die":"V24"}`)
  material = "x".repeat(10_000)
  text = reasons_for(concat([
    `{"material":"`,
    material,
    `","thickness_mm":3,"bends":[`,
    bends.join(","),
    "]}",
  ]))

  expect text == refusal(`Line 1: "material": must be at most 200 bytes`)
}

test "the longest name is given in full" {
  longest = "x".repeat(200)
  text = reasons_for(bracket.replace(each("S235", "gooseneck", "V24"), longest))
  expect text.contains(json.quote(longest))
}
