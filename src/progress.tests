import ./goal_helpers { may_write }

test "a bare command is only used where it's needed" {
  expect may_write("ab", `a/{^}/b`) and may_write("A", `{-|}/a`) and may_write("a", `{>}/A`)
  expect may_write("a. b", `a/{.}/{>}/b`)
  expect not may_write("ab", `a/{^}/{^b}`) and not may_write("ab", `{&a}/{^}/{&b}`)
  expect not may_write("A", `{-|}/A`) and not may_write("a", `{-|}/{>}a`)
  expect not may_write(".", `{^}/.`) and not may_write(".", `./{-|}`)
}

test "a bare command's need can show after the parts that carry it" {
  expect may_write("('A", `{-|}/{~|(^}/{~|'^}/a`)
  expect not may_write("('1", `{-|}/{~|(^}/{~|'^}/1`)
  expect not may_write("(A", `{>}/{~|(^}/{-|}/a`)
  expect may_write("a(b", `a/{^}{-|}/{~|(^}/{>}/b`)
}

test "a bare command never follows another, and empty text is never joined" {
  expect may_write("aB", `a/{^} {-|}/b`) and not may_write("aB", `a/{^}/{-|}/b`)
  expect may_write("a  b", `a//b`) and may_write("a b", `a//{^b}`) and may_write("", "")
  expect not may_write("a b", `{a^}//b`)
}
