// Why it's enough to test a join against the exposed strokes after it.
part of ways

// `between` has the strokes that can come before `rest`.
pub proof fn join_is_shielded(
  stack: Stack,
  preceding: Set<Stroke>,
  first: [Stroke],
  between: Set<Stroke>,
  rest: Way,
  way: Way,
) {
  require first.last() is some(last) and between.has(last), rest.is_shielded(stack, between)
  require way.strokes() == first + rest.strokes()
  require joins_cleanly(stack, preceding, first, rest, way.exposed)

  claim way.is_shielded(stack, preceding)

  prove every dictionary in stack.dictionaries {
    every outline, _ in dictionary.texts {
      every start in 1..outline.size {
        if preceding.has(outline[start - 1]) and outline[start..].is_prefix_of(way.strokes()) {
          outline.size - start <= way.exposed.size
        }
      }
    }
  } by {
    spec after = start + first.size
    prove if after < outline.size {
      between.has(outline[after - 1]) and outline[after..].is_prefix_of(rest.strokes())
    }

    prove outline.size - after <= rest.exposed.size
    prove outline[start..].is_prefix_of(first + rest.exposed)
  }
}

pub proof fn join_is_longest(
  stack: Stack,
  preceding: Set<Stroke>,
  first: Outline,
  between: Set<Stroke>,
  rest: Way,
  exposed: Outline,
  strokes: Outline,
) {
  require first.last() is some(last) and between.has(last), rest.is_shielded(stack, between)
  require stack.has(first), strokes == first + rest.strokes()
  require joins_cleanly(stack, preceding, first, rest, exposed)

  claim stack.longest_match(strokes) == first.size

  matched = strokes[..stack.longest_match(strokes)]
  prove strokes[..first.size] == first
  if matched.size > first.size {
    prove between.has(matched[first.size - 1])
      and matched[first.size..].is_prefix_of(rest.strokes())
    prove matched.size - first.size <= rest.exposed.size
    prove matched.is_prefix_of(first + rest.exposed)
  }
}
