test "a program is due once it has been quiet" {
  start = Clock.monotonic()
  var pending = Pending.new()
  pending.note_change("a", start)
  pending.note_change("b", start)
  pending.note_change("a", start + 600ms)

  expect pending.time_to_next(start + 600ms) == 400ms
  expect pending.due_at(start + 999ms, 9).is_empty()
  expect pending.due_at(start + 1s, 9) == ["b"]
  expect pending.due_at(start + 2s, 1) == ["a"]

  pending.finish("b")
  expect pending.time_to_next(start + 1s) == 600ms
}

test "postponing a program doesn't keep it fresh" {
  start = Clock.monotonic()
  var pending = Pending.new()
  pending.note_change("a", start)
  pending.postpone("a", start + 29s)
  expect pending.time_to_next(start + 29s) == 1s
  expect pending.is_fresh("a", start + 29s) and not pending.is_fresh("a", start + 30s)
}
