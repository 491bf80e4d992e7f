// The claims say nothing of what a list grants, so these tests are about folders that have one.
fn listed(mode: Mode, acl: Str = "a list") -> Permissions {
  Permissions { user: 1234, group: 4321, mode, acl: copy acl.bytes }
}

test "a twin that can't have its model's list admits nobody, since the list may keep someone out" {
  expect mode_for(listed(0o2775), [], has_group: true) == 0o2775
  expect mode_for(listed(0o2775), [], has_group: false) == 0o700
}

test "a twin with another list may be more open than its model, whatever their modes" {
  expect is_as_closed(listed(0o755), listed(0o755), watcher: 0)
  expect not is_as_closed(listed(0o755, ""), listed(0o755), watcher: 0)
  expect not is_as_closed(listed(0o750), listed(0o750, ""), watcher: 0)
  expect is_as_closed(listed(0o700, "another"), listed(0o750), watcher: 0)
}

test "a list only counts below a gate that has the same one" {
  expect mode_for(listed(0o775), [listed(0o770)], has_group: true) == 0o770
  expect mode_for(listed(0o775), [listed(0o770, "another")], has_group: true) == 0o700
}
