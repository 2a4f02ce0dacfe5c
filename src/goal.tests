import ./commands { steps_of }

fn Goal.accepts(self, entries: Str) -> Bool {
  @accepts_steps(entries.split('/').map(entry => steps_of(entry)))
}

fn Goal.accepts_steps(self, entries: [List<Step>]) -> Bool {
  var progress = Progress { state: @start() }
  for entry in entries {
    next = @progress_after(progress, entry) else return false
    if next.rank() <= progress.rank() { panic("an entry made no progress") }
    progress = next
  }

  @is_reached(progress)
}

// The entries' texts have a slash between each two.
fn may_write(phrase: Str, entries: Str) -> Bool { Goal { phrase }.accepts(entries) }

test "the words on either side are only touched by punctuation" {
  expect may_write(",", `{,}`) and may_write("a.", `a/{.}`) and may_write("a.", `a.{>}`)
  expect not may_write("ing", `{^ing}`) and not may_write(" a", `{^ ^}/a`)
  expect not may_write("a", `a{-|}`) and not may_write("a", `a{>}`)
  expect not may_write("a.", `a/{^.^}`) and not may_write("", `{-|}`)
  expect not may_write("«", `{^«}`)
}

test "punctuation is the ASCII marks and five others, at either end of a phrase" {
  for code in 0..0x11_0000 {
    character = Char.of(u32(code)) else continue
    text = "{character}"
    is_mark = "!\"#$%&'()*+,-./:;<=>?@[\\]^_`\{|}~”’–—…".contains(text)
    joining: List<Step> = [:join, :part(:plain, "{text}a")]
    capitalizing: List<Step> = [:part(:plain, "a{text}"), :recase(:upper)]
    expect Goal { phrase: "{text}a" }.accepts_steps([joining]) == is_mark
    expect Goal { phrase: "a{text}" }.accepts_steps([capitalizing]) == is_mark
  }
}

test "a bare command is only used where it's needed" {
  expect may_write("ab", `a/{^}/b`) and may_write("A", `{-|}/a`) and may_write("a", `{>}/A`)
  expect may_write("a. b", `a/{.}/{>}/b`)
  expect not may_write("ab", `a/{^}/{^b}`) and not may_write("ab", `{&a}/{^}/{&b}`)
  expect not may_write("A", `{-|}/A`) and not may_write("a", `{-|}/{>}a`)
  expect not may_write(".", `{^}/.`) and not may_write(".", `./{-|}`)
}

test "a bare command's need can show after the parts that carry it" {
  expect may_write("('A", `{-|}/{~|(^}/{~|'^}/a`)
  expect not may_write("('1", `{-|}/{~|(^}/{~|'^}/1`)
  expect not may_write("(A", `{>}/{~|(^}/{-|}/a`)
  expect may_write("a(b", `a/{^}{-|}/{~|(^}/{>}/b`)
}

test "a bare command never follows another, and empty text is never joined" {
  expect may_write("aB", `a/{^} {-|}/b`) and not may_write("aB", `a/{^}/{-|}/b`)
  expect may_write("a  b", `a//b`) and may_write("a b", `a//{^b}`) and may_write("", "")
  expect not may_write("a b", `{a^}//b`)
}

fn may_stand_for(captured: Str, entries: Str) -> Bool {
  Goal.in_place_of(captured.split('/').list().flat_map(entry => steps_of(entry))).accepts(entries)
}

test "a stand-in joins digits, and takes or passes on a waiting command, as the captured steps do" {
  expect may_stand_for(`{&12}`, `{&1}/{&2}`) and may_stand_for(`{&123}`, `{&1}/{^2^}/{&3}`)
  expect not may_stand_for(`{&12}`, `{&1}/{^2}`) and not may_stand_for(`{&12}`, `{1^}/{&2}`)
  expect may_stand_for(`{~|(^}/1`, `{(^}/1`) and not may_stand_for(`{~|(^}/a`, `{(^}/a`)
  expect not may_stand_for("A", `{-|}/a`) and not may_stand_for(`{^~|.}`, `{^.}`)
}

test "a stand-in has a bare command if only some neighbors show the need for it" {
  expect may_stand_for(`{>}a`, `{>}/a`) and not may_stand_for(`{>}a`, "a")
  expect may_stand_for(`{-|}a`, `{-|}/A`) and not may_stand_for(`{-|}1`, `{-|}/1`)
}
