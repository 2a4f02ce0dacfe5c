import ./helpers { stack_of }
import ./stroke { parse_outline, spell }

// Each list has the outlines for one word. Returns the ways that are kept for the first word.
fn kept_ways(stack: Stack, preceding: Str, words: [List<Text>], limit: Size) -> List<Text> {
  var ways: List<Frozen<Way>> = [finished()]
  for at, outlines in reverse words {
    before = if at == 0 { [Text(preceding)] } else { words[at - 1] }
    last_strokes = Set.of(before.filter_map(written => parse_outline(written).last()))
    branches = outlines.map(written => Branch { first: Frozen.of(parse_outline(written)), to: 0 })
    ways = easiest_ways(stack, last_strokes, branches, [ways], limit)
  }

  ways.map(way => spell(outline_of(way)))
}

test "ways are in order of strokes, then keys, then the outline itself" {
  stack = stack_of(`{"S":"a","T":"a","ST":"a","K/P":"a"}`)
  expect kept_ways(stack, "-Z", [["K/P", "ST", "T", "S"], ["T", "S"]], 7)
    == ["S/S", "S/T", "T/S", "T/T", "ST/S", "ST/T", "K/P/S"]
}

test "a way is left out if a longer entry matches across a join" {
  stack = stack_of(`{"S":"a","T":"a","S/T/S":"b"}`)
  expect kept_ways(stack, "-Z", [["S"], ["S", "T"], ["S", "T"]], 9) == ["S/S/S", "S/S/T", "S/T/T"]
}

test "a harder way is kept only if the stroke before could clash with the easier ones" {
  stack = stack_of(`{"S":"a","T":"a","K":"a","P":"a","-Z/S":"b","-D/T":"b"}`)
  expect kept_ways(stack, "-F", [["S", "T", "K", "P"]], 1) == ["S"]
  expect kept_ways(stack, "-Z", [["S", "T", "K", "P"]], 1) == ["S", "T"]
}
