// Why it's enough to test a join against the exposed strokes after it.
part of ways

// `between` has the strokes that can come before `rest`. An earlier entry that runs past `first`
// has one of those in it, so it ends within the exposed strokes of `rest`.
pub proof fn join_is_shielded(
  stack: Stack,
  preceding: Set<Stroke>,
  first: [Stroke],
  between: Set<Stroke>,
  rest: Way,
  way: Way,
) {
  require first.last() is some(last) and between.has(last), rest.is_shielded(stack, between)
  require way.strokes() == first + rest.strokes()
  require joins_cleanly(stack, preceding, first, rest, way.exposed)

  claim way.is_shielded(stack, preceding)
}

// For the same reason, a longer match than `first` would have been seen at the join.
pub proof fn join_is_longest(
  stack: Stack,
  preceding: Set<Stroke>,
  first: Outline,
  between: Set<Stroke>,
  rest: Way,
  exposed: Outline,
  strokes: Outline,
) {
  require first.last() is some(last) and between.has(last), rest.is_shielded(stack, between)
  require stack.matches(first), strokes == first + rest.strokes()
  require joins_cleanly(stack, preceding, first, rest, exposed)

  claim stack.longest_match(strokes) == first.size
}
