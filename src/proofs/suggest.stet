// Why each way that the search finds writes its part of the phrase.
part of suggest

spec fn are_matches(stack: Stack, found: [Candidate]) -> Bool {
  every candidate in found {
    every outline in candidate.outlines { reads_as(stack, outline.value, candidate.steps) }
  }
}

spec fn reads_as(stack: Stack, outline: Outline, steps: [Step]) -> Bool {
  opaque

  stack.matches(outline) and stack.steps_for(outline) == steps
}

spec fn are_indexed<G: Goal>(stops: [Stop<G>], indexes: Map<Progress<G>, Size>) -> Bool {
  every progress, index in indexes { index < stops.size and stops[index].progress == progress }
}

// Whether the outline's visible entry, or its number, leads from one state to the other.
spec fn entry_leads<G: Goal>(
  stack: Stack,
  goal: G,
  from: G.State,
  outline: Outline,
  to: G.State,
) -> Bool {
  opaque

  stack.matches(outline) and goal.leads(from, stack.steps_for(outline), to)
}

spec fn is_link<G: Goal>(
  stack: Stack,
  goal: G,
  from: Stop<G>,
  first: Outline,
  to: Stop<G>,
) -> Bool {
  entry_leads(stack, goal, from.progress.state, first, to.progress.state)
    and first.last() is some(last)
    and to.preceding.has(last)
}

spec fn are_linked<G: Goal>(stack: Stack, goal: G, stops: [Stop<G>]) -> Bool {
  every stop in stops {
    every branch in stop.branches {
      branch.to < stops.size and is_link(stack, goal, stop, branch.first.value, stops[branch.to])
    }
  }
}

spec fn is_way_from<G: Goal>(stack: Stack, goal: G, stop: Stop<G>, way: Way) -> Bool {
  way.is_shielded(stack, stop.preceding)
    and (stop.progress.has_begun() or not way.strokes().is_empty())
    and every outline: Outline {
      if outline == way.strokes() {
        is_readable(stack, outline)
          and goal.is_met_from(stop.progress.state, meaning(stack, outline))
      }
    }
}

spec fn are_ways_from<G: Goal>(
  stack: Stack,
  goal: G,
  stops: [Stop<G>],
  ways_from: [List<Frozen<Way>>],
) -> Bool {
  ways_from.size == stops.size and every at, ways in ways_from {
    every way in ways { is_way_from(stack, goal, stops[at], way.value) }
  }
}

proof fn outline_along_link<G: Goal>(
  stack: Stack,
  goal: G,
  from: Stop<G>,
  first: Outline,
  to: Stop<G>,
  rest: Way,
  exposed: Outline,
  outline: Outline,
) {
  require is_link(stack, goal, from, first, to), is_way_from(stack, goal, to, rest)
  require joins_cleanly(stack, from.preceding, first, rest, exposed),
    outline == first + rest.strokes()

  claim is_readable(stack, outline)
    and goal.is_met_from(from.progress.state, meaning(stack, outline))

  // The outline reads as `first` and then `rest`, and the link leads from one to the other.
  join_is_longest(stack, from.preceding, first, to.preceding, rest, exposed, outline)
}

proof fn way_along_link<G: Goal>(
  stack: Stack,
  goal: G,
  from: Stop<G>,
  first: Outline,
  to: Stop<G>,
  rest: Way,
  way: Way,
) {
  require is_link(stack, goal, from, first, to), is_way_from(stack, goal, to, rest)
  require way.strokes() == first + rest.strokes()
  require joins_cleanly(stack, from.preceding, first, rest, way.exposed)

  claim is_way_from(stack, goal, from, way)

  // This is what lets the next join be tested against just the way's exposed strokes.
  join_is_shielded(stack, from.preceding, first, to.preceding, rest, way)
  prove every outline: Outline {
    if outline == way.strokes() {
      is_readable(stack, outline) and goal.is_met_from(from.progress.state, meaning(stack, outline))
    }
  } by {
    outline_along_link(stack, goal, from, first, to, rest, way.exposed, outline)
  }
}

proof fn way_along_branch<G: Goal>(
  stack: Stack,
  goal: G,
  stops: [Stop<G>],
  at: Size,
  ways_from: [List<Frozen<Way>>],
  way: Way,
) {
  require at < stops.size,
    are_linked(stack, goal, stops),
    are_ways_from(stack, goal, stops, ways_from)
  require way.is_along(stack, stops[at].preceding, stops[at].branches, ways_from)

  claim is_way_from(stack, goal, stops[at], way)

  prove every branch in stops[at].branches {
    every rest in ways_from[branch.to] {
      if way.strokes() == branch.first.value + rest.strokes()
          and joins_cleanly(
            stack,
            stops[at].preceding,
            branch.first.value,
            rest.value,
            way.exposed,
          ) {
        is_way_from(stack, goal, stops[at], way)
      }
    }
  } by {
    way_along_link(stack, goal, stops[at], branch.first.value, stops[branch.to], rest.value, way)
  }
}
