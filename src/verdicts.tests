import ./samples { bracket, chute, example_shop }

test "a program that passes has a crowning value for each bend" {
  :accepted(passed) = judge(example_shop(), programs.parse(bracket)) else panic("it should pass")
  expect passed.map(entry => entry.crowning_mm) == [0.367, 0.059]
}

test "every violated bend is listed, and no other" {
  :rejected(failed_bends) =
    judge(example_shop(), programs.parse(chute)) else panic("it should fail")
  expect failed_bends.map(entry => entry.number) == [1, 3]
  expect failed_bends[0].fault is :violations(_, [_, _, _])
    and failed_bends[1].fault is :violations(_, [_])
}

test "a bend that needs more crowning than there is gets the most there is" {
  bend = Bend { length_mm: 3000, offset_mm: 0, punch: "straight", die: "V12" }
  program = Program { material: "S235", thickness_mm: 3, bends: [:sound(bend)] }
  :accepted(passed) = judge(example_shop(), program) else panic("it should pass")
  expect passed[0].needed_mm == 0.88 and passed[0].crowning_mm == 0.8 and passed[0].is_limited
}

// The example shop again, for a model that shares no code with the program.
table ModelPunch | rating: F64 | made_for: Str {
  straight       | 150.0       | "air bottom coin"
  gooseneck      | 40.0        | "air"
  flat           | 100.0       | "hem"
}

table ModelDie | title: Str | opening: F64? | rating: F64 | made_for: Str {
  narrow       | "V12"      | 12.0          | 60.0        | "air bottom coin"
  middle       | "V24"      | 24.0          | 100.0       | "air bottom"
  wide         | "V50"      | 50.0          | 150.0       | "air"
  flat         | "flat"     | none          | 80.0        | "hem"
}

table model_factor(method: Method) -> F64 {
  :air    => 1.0
  :bottom => 4.0
  :coin   => 8.0
  :hem    => 0.9
}

type ModelBend {
  method: Method,
  punch: ModelPunch,
  die: ModelDie,
  length_dm: Decimetres,
  left_end_dm: Decimetres,
}

type Decimetres = Int where 1 <= it <= 20
type Gauge = Int where 1 <= it <= 8

// Takes moments about the left cylinder, which is 0.2 m from the end of the bed.
fn model_passes(thickness: F64, bend: ModelBend, has_factors: Bool) -> Bool {
  kilonewtons = if bend.method is :hem {
    450.0 * thickness
  } else {
    1.42 * 450.0 * thickness * thickness / (bend.die.opening else return false)
  }

  per_metre = model_factor(bend.method) * kilonewtons / 9.80665
  (start, length) = (F64(bend.left_end_dm) / 10.0, F64(bend.length_dm) / 10.0)
  right = per_metre * length * (start + length / 2.0 - 0.2) / 2.6
  left = per_metre * length - right
  (has_factors or bend.method is :air)
    and bend.punch.made_for.contains(bend.method.name)
    and bend.die.made_for.contains(bend.method.name)
    and per_metre <= min(120.0, min(bend.punch.rating, bend.die.rating))
    and left <= 80.0
    and right <= 75.0
    and bend.left_end_dm + bend.length_dm <= 30
}

fn expect_as_modelled(thickness: Gauge, drawn: [ModelBend], has_factors: Bool) {
  bends = drawn.map(bend => Entry.sound(Bend {
    length_mm: Millimetres(bend.length_dm * 100),
    offset_mm: Millimetres(bend.left_end_dm * 100 + bend.length_dm * 50 - 1500),
    punch: bend.punch.name,
    die: bend.die.title,
    method: bend.method,
  }))

  // The number of each bend that fails, and whether it's told that it would pass as an air bend.
  var expected = List<(Int, Bool)>()
  for at, bend in drawn {
    if model_passes(F64(thickness), bend, has_factors) { continue }
    passes_as_air = model_passes(F64(thickness), ModelBend { ..bend, method: :air }, has_factors)
    expected.push((at + 1, passes_as_air and bend.method is not :hem))
  }

  var in_shop = example_shop()
  if not has_factors { in_shop.factors = shop.Factors {} }
  program = Program { material: "S235", thickness_mm: Millimetres(thickness), bends }
  match judge(in_shop, program) {
    :accepted(_) => expect expected.is_empty()
    :rejected(failed_bends) => expect expected == failed_bends.map(
      entry => (entry.number, entry.fault is :violations(_, [.., :would_pass_as_air]))
    )
  }
}

test "matches a simple model" (thickness: Gauge, first: ModelBend, rest: List<ModelBend>) {
  expect_as_modelled(thickness, [first] + rest, has_factors: each(true, false))
}

// Most drawn bends fail on their tools alone, so this tries all the tools in each place.
test "matches the model for every method, punch and die" (
  thickness: Gauge,
  length_dm: Decimetres,
  left_end_dm: Decimetres,
) {
  var drawn = List<ModelBend>()
  for method in Method.all {
    for punch in ModelPunch.all {
      for die in ModelDie.all {
        drawn.push(ModelBend { method, punch, die, length_dm, left_end_dm })
      }
    }
  }

  expect_as_modelled(thickness, drawn, has_factors: each(true, false))
}
