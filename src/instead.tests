import ./goal_helpers { accepts, entries_in }

fn may_be_instead(captured: Str, entries: Str) -> Bool {
  accepts(InsteadGoal(entries_in(captured).flat_map(steps => steps)), entries_in(entries))
}

test "an `instead` joins digits, and takes or passes on a waiting command, as the captured steps do" {
  expect may_be_instead(`{&12}`, `{&1}/{&2}`) and may_be_instead(`{&123}`, `{&1}/{^2^}/{&3}`)
  expect not may_be_instead(`{&12}`, `{&1}/{^2}`) and not may_be_instead(`{&12}`, `{1^}/{&2}`)
  expect may_be_instead(`{~|(^}/1`, `{(^}/1`) and not may_be_instead(`{~|(^}/a`, `{(^}/a`)
  expect not may_be_instead("A", `{-|}/a`) and not may_be_instead(`{^~|.}`, `{^.}`)
}

test "an `instead` has a bare command if only some neighbors show the need for it" {
  expect may_be_instead(`{>}a`, `{>}/a`) and not may_be_instead(`{>}a`, "a")
  expect may_be_instead(`{-|}a`, `{-|}/A`) and not may_be_instead(`{-|}1`, `{-|}/1`)
}
