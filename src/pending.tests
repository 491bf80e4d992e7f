test "a program is due once it has been quiet" {
  start = Clock.monotonic()
  var pending = Pending.new()
  pending.note_change("a.bend", none, start)
  pending.note_change("b.bend", none, start)
  pending.note_change("a.bend", none, start + 600ms)

  expect pending.time_to_next(start + 600ms) == 400ms
  expect pending.due_at(start + 999ms, 9).is_empty()
  expect pending.due_at(start + 1s, 9) == ["b.bend"]
  expect pending.due_at(start + 2s, 1) == ["a.bend"]

  pending.finish("b.bend")
  expect pending.time_to_next(start + 1s) == 600ms
}

test "postponing a program doesn't keep it fresh" {
  start = Clock.monotonic()
  var pending = Pending.new()
  pending.note_change("a.bend", none, start)
  pending.postpone("a.bend", none, start + 29s)
  expect pending.time_to_next(start + 29s) == 1s
  expect pending.is_fresh("a.bend", start + 29s) and not pending.is_fresh("a.bend", start + 30s)
}

test "leased programs only get the places that the others leave" {
  start = Clock.monotonic()
  var pending = Pending.new()
  for name in ["a.bend", "b.bend", "c.bend"] { pending.note_change(name, none, start) }
  expect pending.note_leased("a.bend") and pending.note_leased("b.bend")
  expect not pending.note_leased("a.bend")
  expect pending.due_at(start + 1s, 2) == ["c.bend", "a.bend"]
}
