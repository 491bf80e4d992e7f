import ./samples { bracket, chute, example_shop }

test "a program that passes has a crowning value for each bend" {
  :accepted(passed) = judge(example_shop(), programs.parse(bracket)) else panic("it should pass")
  expect passed.map(entry => entry.crowning_mm) == [0.367, 0.059]
}

test "every violated bend is listed, and no other" {
  :rejected(violated) = judge(example_shop(), programs.parse(chute)) else panic("it should fail")
  expect violated.map(entry => entry.number) == [1, 3]
  expect violated[0].fault is :violations(_, [_, _, _]) and violated[1].fault is :violations(_, [_])
}

test "a bend that needs more crowning than there is gets the most there is" {
  bend = Bend { length_mm: 3000, offset_mm: 0, punch: "straight", die: "V12" }
  program = Program { material: "S235", thickness_mm: 3, bends: [:sound(bend)] }
  :accepted(passed) = judge(example_shop(), program) else panic("it should pass")
  expect passed[0].needed_mm == 0.88 and passed[0].crowning_mm == 0.8
}

// The example shop again, for a model that shares no code with the program.
table ModelPunch | rating: F64 {
  straight       | 150.0
  gooseneck      | 40.0
}

table ModelDie | title: Str | opening: F64 | rating: F64 {
  narrow       | "V12"      | 12.0         | 60.0
  middle       | "V24"      | 24.0         | 100.0
  wide         | "V50"      | 50.0         | 150.0
}

type ModelBend { punch: ModelPunch, die: ModelDie, length_dm: Decimetres, left_end_dm: Decimetres }
type Decimetres = Int where 1 <= it <= 20
type Gauge = Int where 1 <= it <= 8

// Takes moments about the left cylinder, which is 0.2 m from the end of the bed.
fn model_passes(thickness: F64, bend: ModelBend) -> Bool {
  per_metre = 1.42 * 450.0 * thickness * thickness / bend.die.opening / 9.80665
  (start, length) = (F64(bend.left_end_dm) / 10.0, F64(bend.length_dm) / 10.0)
  right = per_metre * length * (start + length / 2.0 - 0.2) / 2.6
  left = per_metre * length - right
  per_metre <= min(120.0, min(bend.punch.rating, bend.die.rating))
    and left <= 80.0
    and right <= 75.0
    and bend.left_end_dm + bend.length_dm <= 30
}

test "matches a simple model" (thickness: Gauge, first: ModelBend, rest: List<ModelBend>) {
  drawn = [first] + rest
  bends = drawn.map(bend => Entry.sound(Bend {
    length_mm: Millimetres(bend.length_dm * 100),
    offset_mm: Millimetres(bend.left_end_dm * 100 + bend.length_dm * 50 - 1500),
    punch: bend.punch.name,
    die: bend.die.title,
  }))

  var expected = List<Int>()
  for at, bend in drawn {
    if not model_passes(F64(thickness), bend) { expected.push(at + 1) }
  }

  program = Program { material: "S235", thickness_mm: Millimetres(thickness), bends }
  match judge(example_shop(), program) {
    :accepted(_) => expect expected.is_empty()
    :rejected(violated) => expect violated.map(entry => entry.number) == expected
  }
}
