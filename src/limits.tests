import ./samples { example_shop }

// In 3 mm S235, this takes 24.44 t/m, and 12.22 t on each side.
const plain_bend = Bend { length_mm: 1000, offset_mm: 0, punch: "straight", die: "V24" }

fn violations_of(
  bend: Bend,
  in_shop: Shop = example_shop(),
  material: Str = "S235",
) -> List<Violation> {
  match check(in_shop, Program { material, thickness_mm: 3, bends: [:sound(bend)] }, bend) {
    :passes(_) => []
    :violates(violations) => violations
  }
}

fn shop_rating(part: RatedPart, rating: Rating) -> Shop {
  var changed = example_shop()
  match part {
    :punch => changed.punches["straight"].max_t_per_m = rating
    :die => changed.dies["V24"].max_t_per_m = rating
    :machine => changed.machine.max_t_per_m = rating
  }

  changed
}

test "a bend passes right at each rating, and not a hundredth above it" {
  part = each(RatedPart.all)
  expect violations_of(plain_bend, shop_rating(part, 24.44)).is_empty()
  expect violations_of(plain_bend, shop_rating(part, 24.43)) == [:over_rating(part, 24.44, 24.43)]
}

test "each side has its own limit" {
  var uneven = example_shop()
  uneven.machine.max_left_t = 18.33
  uneven.machine.max_right_t = 18.32
  expect violations_of(Bend { ..plain_bend, offset_mm: -650 }, uneven).is_empty()
  expect violations_of(Bend { ..plain_bend, offset_mm: -651 }, uneven)
    == [:over_side_limit(:left, 18.34, 18.33)]
  expect violations_of(Bend { ..plain_bend, offset_mm: 650 }, uneven)
    == [:over_side_limit(:right, 18.33, 18.32)]
}

test "a centred bend is held to the side limits too" {
  expect violations_of(Bend { ..plain_bend, length_mm: 3000, die: "V12" }, material: "304")
    .has(:over_side_limit(:left, 114.03, 80))
}

test "a bend may reach the end of the bed, but not pass it" {
  expect violations_of(Bend { ..plain_bend, offset_mm: each(-1000, 1000) }).is_empty()
  expect violations_of(Bend { ..plain_bend, offset_mm: each(-1000.001, 1000.001) })
    == [:off_the_bed]
}

test "each name that the shop doesn't have is a violation" {
  expect violations_of(Bend { ..plain_bend, punch: "x", die: "v24" }, material: "")
    == [:unknown_material, :unknown_punch, :unknown_die]
}

test "an unknown punch doesn't hide an overloaded die" {
  expect violations_of(Bend { ..plain_bend, punch: "x" }, shop_rating(:die, 20))
    == [:unknown_punch, :over_rating(:die, 24.44, 20)]
}

test "an air bend fails on tools that aren't made for it" {
  expect violations_of(Bend { ..plain_bend, punch: "flat" }) == [:unsuited_punch]
  expect violations_of(Bend { ..plain_bend, die: "flat" }) == [:unsuited_die]
  expect violations_of(
    Bend { ..plain_bend, punch: "flat", die: "flat", offset_mm: 1001 },
    material: "",
  ) == [:unknown_material, :unsuited_punch, :unsuited_die, :off_the_bed]
}

test "a die that isn't made for the bend hides no overload, if it has an opening" {
  var changed = example_shop()
  changed.dies["flat"] = shop.Die { opening_mm: 24, max_t_per_m: 20, methods: [:hem] }
  expect violations_of(Bend { ..plain_bend, die: "flat" }, changed)
    == [:unsuited_die, :over_rating(:die, 24.44, 20)]
}

test "a method with no factor fails, and its loads aren't guessed" {
  var changed = shop_rating(:machine, 1)
  changed.factors = Factors {}
  expect violations_of(Bend { ..plain_bend, die: "V12", method: each(:bottom, :coin) }, changed)
    == [:no_factor]
  expect violations_of(Bend { ..plain_bend, punch: "flat", die: "flat", method: :hem }, changed)
    == [:no_factor]
}

test "a missing factor comes after the unknown names, and before the tools and the bed" {
  var changed = example_shop()
  changed.factors.hem = none
  hem = Bend { ..plain_bend, offset_mm: 1001, method: :hem }
  expect violations_of(hem, changed, "")
    == [:unknown_material, :no_factor, :unsuited_punch, :unsuited_die, :off_the_bed]
  expect violations_of(Bend { ..hem, punch: "x", die: "x" }, changed)
    == [:unknown_punch, :unknown_die, :no_factor, :off_the_bed]
}
