// Ways to write the rest of a phrase, and how the easiest are chosen.
//
// Joining entries' outlines isn't enough, since a longer entry may match across the join: KAT/HROG
// can be "catalog" and not "cat log". So ways are built from the end of the phrase, and an entry
// goes in front of one only if it's the longest match there.
part proofs/ways

import ./stack { Stack }
import ./stroke { Outline, Stroke, effort }

// Ways share their ends, since a long phrase has thousands of them.
pub type Way {
  first: Frozen<Outline>,
  rest: Frozen<Way>? = none,
  stroke_count: Int = 0,
  key_count: Int = 0,
  pub readonly exposed: Outline = [],  // the strokes at its start that an earlier entry could take
}

pub spec fn Way.strokes(self) -> [Stroke] {
  rest = @rest else return []
  @first.value + rest.strokes()
}

// Whether no entry that began earlier could take more than its exposed strokes.
pub spec fn Way.is_shielded(self, stack: Stack, preceding: Set<Stroke>) -> Bool {
  @exposed.is_prefix_of(@strokes()) and stack.exposes_at_most(preceding, @strokes(), @exposed.size)
}

// The way to write nothing more.
pub fn finished() -> Frozen<Way> {
  claim result.strokes().is_empty() and result.exposed.is_empty()

  Frozen.of(Way { first: Frozen.of(Outline()) })
}

pub fn outline_of(way: Frozen<Way>) -> Outline {
  claim result == way.strokes()

  first_strokes(way, Int.max_value())
}

fn first_strokes(way: Frozen<Way>, count: Int) -> Outline {
  claim if result.size < count { result == way.strokes() }

  var strokes = Outline(), link = way
  while strokes.size < count and link.rest is some(rest) {
    invariant if strokes.size < count { strokes + link.strokes() == way.strokes() }

    strokes.extend(link.first.value.first_items(count - strokes.size))
    link = rest
  }

  strokes
}

// An entry's outline, and the position in `ways_from` of the ways that can follow it.
pub data Branch { first: Frozen<Outline>, to: Size }

// One of those ways, with the branch's outline in front of it.
data Choice { branch: Size, rest: Size, stroke_count: Int, key_count: Int }

fn choice_of(branches: [Branch], ways_from: [List<Frozen<Way>>], at: Size, rest: Size) -> Choice? {
  way = try ways_from[branches[at].to].get(rest)
  (stroke_count, key_count, _) = effort(branches[at].first.value)
  Choice {
    branch: at,
    rest,
    stroke_count: stroke_count + way.stroke_count,
    key_count: key_count + way.key_count,
  }
}

// This is the order of `effort`. Ways that begin with different longest matches differ within the
// longer of them, so a tie is settled by the first `tie_size` strokes.
fn Choice.is_before(
  self,
  other: Choice,
  branches: [Branch],
  ways_from: [List<Frozen<Way>>],
  tie_size: Int,
) -> Bool {
  if @stroke_count != other.stroke_count { return @stroke_count < other.stroke_count }
  if @key_count != other.key_count { return @key_count < other.key_count }
  @start(branches, ways_from, tie_size) < other.start(branches, ways_from, tie_size)
}

fn Choice.start(self, branches: [Branch], ways_from: [List<Frozen<Way>>], size: Int) -> Outline {
  Branch { first, to } = branches[@branch]
  first.value + first_strokes(ways_from[to][@rest], size - first.size)
}

// Whether no longer entry matches within reach of the join, and `exposed` covers all that an
// earlier entry could take there.
pub spec fn joins_cleanly(
  stack: Stack,
  preceding: Set<Stroke>,
  first: [Stroke],
  rest: Way,
  exposed: [Stroke],
) -> Bool {
  within_reach = first + rest.exposed
  exposed.is_prefix_of(within_reach)
    and stack.exposes_at_most(preceding, within_reach, exposed.size)
    and every dictionary in stack.dictionaries {
      every outline, _ in dictionary.texts {
        if outline.is_prefix_of(within_reach) { outline.size <= first.size }
      }
    }
}

// Whether it's a branch's outline, cleanly joined to one of the ways that can follow it.
pub spec fn Way.is_along(
  self,
  stack: Stack,
  preceding: Set<Stroke>,
  branches: [Branch],
  ways_from: [List<Frozen<Way>>],
) -> Bool {
  any branch in branches {
    branch.to < ways_from.size and any rest in ways_from[branch.to] {
      @strokes() == branch.first.value + rest.strokes()
        and joins_cleanly(stack, preceding, branch.first.value, rest.value, @exposed)
    }
  }
}

// Returns the ways along these branches that can be needed, easiest first. `preceding` has each
// stroke that can come just before them.
//
// The easiest ways may all clash with the entry before them. But those with the same exposed
// strokes clash with the same entries, so it's enough to keep `limit` of each such group. A
// full group also stands in for every later way that begins with its strokes, which is the rest of
// a branch if they're in its first outline, and everything if there are none.
pub fn easiest_ways(
  stack: Stack,
  preceding: Set<Stroke>,
  branches: [Branch],
  ways_from: [List<Frozen<Way>>],
  limit: Size,
) -> List<Frozen<Way>> {
  claim every way in result { way.is_along(stack, preceding, branches, ways_from) }

  tie_size = branches.map(branch => branch.first.size).max() else return []
  var firsts = List<Choice>()
  for at in 0..branches.size {
    if choice_of(branches, ways_from, at, 0) is some(choice) { firsts.push(choice) }
  }

  var choices = Heap.of(firsts, (a, b) => a.is_before(b, branches, ways_from, tie_size))
  var kept = List<Frozen<Way>>(), group_sizes = Map<Outline, Int>()
  while choices.pop((a, b) => a.is_before(b, branches, ways_from, tie_size)) is some(choice) {
    invariant every way in kept { way.is_along(stack, preceding, branches, ways_from) }

    Branch { first, to } = branches[choice.branch]
    rest = ways_from[to][choice.rest]
    if exposed_after_joining(stack, preceding, first.value, rest) is some(exposed) {
      group_size = group_sizes.get_or_insert(exposed, 0) + 1
      group_sizes[exposed] = group_size
      if group_size <= limit {
        Choice { stroke_count, key_count, .. } = choice
        kept.push(Frozen.of(Way { first, rest, stroke_count, key_count, exposed }))
      }

      if group_size >= limit and exposed.is_empty() { break }
      if group_size >= limit and exposed.size <= first.size { continue }
    }

    if choice_of(branches, ways_from, choice.branch, choice.rest + 1) is some(next) {
      choices.push(next, (a, b) => a.is_before(b, branches, ways_from, tie_size))
    }
  }

  kept
}

// Returns none if a longer entry would match across the join.
fn exposed_after_joining(
  stack: Stack,
  preceding: Set<Stroke>,
  first: [Stroke],
  rest: Way,
) -> Outline? {
  claim if result is some(exposed) { joins_cleanly(stack, preceding, first, rest, exposed) }

  within_reach = first + rest.exposed
  if not rest.exposed.is_empty() and stack.longest_match(within_reach) > first.size { return none }
  stack.exposed_strokes(preceding, within_reach)
}
