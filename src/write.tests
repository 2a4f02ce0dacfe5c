import ./goal_helpers { accepts, may_write }

test "the words on either side are only touched by punctuation" {
  expect may_write(",", `{,}`) and may_write("a.", `a/{.}`) and may_write("a.", `a.{>}`)
  expect not may_write("ing", `{^ing}`) and not may_write(" a", `{^ ^}/a`)
  expect not may_write("a", `a{-|}`) and not may_write("a", `a{>}`)
  expect not may_write("a.", `a/{^.^}`) and not may_write("", `{-|}`)
  expect not may_write("«", `{^«}`)
}

test "punctuation is the ASCII marks and five others, at either end of a phrase" {
  for code in 0..0x11_0000 {
    character = Char.of(u32(code)) else continue
    text = "{character}"
    is_mark = "!\"#$%&'()*+,-./:;<=>?@[\\]^_`\{|}~”’–—…".contains(text)
    joining: List<Step> = [:join, :part(:plain, "{text}a")]
    capitalizing: List<Step> = [:part(:plain, "a{text}"), :recase(:upper)]
    expect accepts(WriteGoal { text: "{text}a" }, [joining]) == is_mark
    expect accepts(WriteGoal { text: "a{text}" }, [capitalizing]) == is_mark
  }
}
