// From text to strokes.
//
// The search first goes forward through the phrase, to find where each entry's text can lead. It
// then comes back from the end, and puts the entries' outlines together. A number stroke
// that has no entry is tried just as an entry is.
part proofs/suggest

import ./commands { Step, steps_of }
import ./goal { Goal }
import ./number { digits_of, number_strokes_at }
import ./progress { Progress }
import ./stack { Stack }
import ./stroke { Outline, Stroke }
import ./translate { is_readable, meaning }
import ./ways {
  Branch, Way, easiest_ways, finished, join_is_longest, join_is_shielded, joins_cleanly, outline_of,
}

pub spec fn writes<G: Goal>(stack: Stack, outline: [Stroke], goal: G) -> Bool {
  not outline.is_empty()
    and is_readable(stack, outline)
    and goal.is_met_from(goal.start(), meaning(stack, outline))
}

// Returns the easiest `limit` outlines that meet the goal, easiest first.
pub fn suggest<G: Goal>(stack: Stack, goal: G, limit: Size) -> List<Outline> {
  claim every outline in result { writes(stack, outline, goal) }

  stops = explore(stack, goal)
  var ways_from = List.filled(stops.size, List<Frozen<Way>>())
  for at in reverse List.filled_by(stops.size, i => i).sorted_by(i => stops[i].progress.rank()) {
    // Each way found so far reads back as its part of the phrase, so none needs testing later.
    invariant are_ways_from(stack, goal, stops, ways_from)

    ways_from[at] = ways_from_stop(stack, goal, stops, at, ways_from, limit)
  }

  ways_from[0].map(way => outline_of(way))
}

// A point that some entries get to, with their last strokes, and the entries that can come next.
data Stop<G: Goal> {
  progress: Progress<G>,
  preceding: Set<Stroke> = Set(),
  branches: List<Branch> = [],
}

fn ways_from_stop<G: Goal>(
  stack: Stack,
  goal: G,
  stops: [Stop<G>],
  at: Size,
  ways_from: [List<Frozen<Way>>],
  limit: Size,
) -> List<Frozen<Way>> {
  require at < stops.size
  proved require are_linked(stack, goal, stops) and are_ways_from(stack, goal, stops, ways_from)

  claim every way in result { is_way_from(stack, goal, stops[at], way.value) }

  Stop { progress, preceding, branches } = stops[at]
  if progress.reaches(goal) { return [finished()] }
  ways = easiest_ways(stack, preceding, branches, ways_from, limit)
  prove every way in ways { is_way_from(stack, goal, stops[at], way.value) } by {
    way_along_branch(stack, goal, stops, at, ways_from, way.value)
  }

  ways
}

// Returns every stop. The first is the start of the phrase.
fn explore<G: Goal>(stack: Stack, goal: G) -> List<Stop<G>> {
  claim not result.is_empty() and result[0].progress == Progress<G> { state: goal.start() }
  claim are_linked(stack, goal, result)

  var stops: List<Stop<G>> = [Stop<G> { progress: Progress<G> { state: goal.start() } }]
  var stop_indexes = Map<Progress<G>, Size>()
  var candidates_by_offset = Map<Size, List<Candidate>>(), done: Size = 0
  folded = goal.phrase().lower_ascii()
  while done < stops.size {
    // Each branch so far prints the phrase from its own stop to the next.
    invariant are_linked(stack, goal, stops) and are_indexed(stops, stop_indexes)
    invariant every _, found in candidates_by_offset { are_matches(stack, found) }

    progress = stops[done].progress
    offset = progress.place().cursor.at
    if not candidates_by_offset.has(offset) {
      candidates_by_offset[offset] = candidates(stack, folded.bytes[offset..])
    }

    here = candidates_by_offset[offset]
    for candidate in here {
      next = progress.after(goal, candidate.steps) else continue
      if next.follows_bare and is_dead_end(goal, next, here) { continue }
      spec state = next.state
      to = stop_indexes.get_or_insert(next, stops.size)
      if to == stops.size { stops.push(Stop<G> { progress: next }) }
      for first in candidate.outlines {
        invariant done < stops.size
          and stops[0].progress == Progress<G> { state: goal.start() }
          and stops[done].progress == progress
        invariant to < stops.size and stops[to].progress.state == state
        invariant are_linked(stack, goal, stops) and are_indexed(stops, stop_indexes)

        prove entry_leads(stack, goal, progress.state, first.value, state)
        stops[to].preceding.add(first.value[first.size - 1])
        stops[done].branches.push(Branch { first, to })
      }
    }

    done += 1
  }

  stops
}

// A bare entry can be tried almost anywhere and is seldom needed, so this saves most of the stops.
fn is_dead_end<G: Goal>(goal: G, progress: Progress<G>, following: [Candidate]) -> Bool {
  not progress.reaches(goal)
    and following.all(candidate => progress.after(goal, candidate.steps) is none)
}

// An entry's text or a number, and every outline that has it.
data Candidate { steps: List<Step>, outlines: List<Frozen<Outline>> }

// Returns whatever could print the start of this text, which is in lower case.
fn candidates(stack: Stack, folded: [u8]) -> List<Candidate> {
  claim are_matches(stack, result)

  // A space may be a candidate's own, or the one that formatting puts in front of it.
  texts: [[u8]] = if folded.strip_prefix(" ") is some(rest) { [folded, rest] } else { [folded] }
  entry_candidates(stack, texts) + number_candidates(stack, texts)
}

// Whether an entry is only worth trying where it ends at a space, or at the end of the phrase.
//
// Only a command can join anything to an entry's text, since digits just join glued parts. So if no
// dictionary has one, whatever comes next gets a space, and an entry that ends inside a word leads
// nowhere. It has to be all of them, since a suffix in one can join a word in another.
fn has_only_whole_words(stack: Stack) -> Bool {
  not stack.dictionaries.any(dictionary => dictionary.has_commands)
}

fn entry_candidates(stack: Stack, texts: [[u8]]) -> List<Candidate> {
  claim are_matches(stack, result)

  only_whole_words = has_only_whole_words(stack)
  var outlines = Set<Outline>()
  for text in texts {
    for dictionary in stack.dictionaries {
      dictionary.find_prefixes(text, only_whole_words, edit outlines)
    }
  }

  // Only the visible entry's text counts, whichever dictionary the outline was found in.
  var by_text = Map<Text, List<Frozen<Outline>>>()
  for outline in outlines {
    invariant every text, found in by_text {
      every done in found {
        stack.lookup(done.value) is some(visible) and visible.text == text
      }
    }

    entry = stack.lookup(outline) else panic("an outline in a dictionary has an entry")
    by_text.get_or_insert(entry.text, []).push(Frozen.of(outline))
  }

  by_text.map((text, its_outlines) => Candidate { steps: steps_of(text), outlines: its_outlines })
}

// A number stroke that has an entry is found by that entry's text, if at all.
fn number_candidates(stack: Stack, texts: [[u8]]) -> List<Candidate> {
  claim are_matches(stack, result)

  var found = List<Candidate>()
  for text in texts {
    for stroke in number_strokes_at(text) {
      outline: Outline = [stroke]
      if stack.has(outline) { continue }
      digits = digits_of(stroke) else panic("a number stroke has digits")
      found.push(Candidate { steps: [:part(:glued, digits)], outlines: [Frozen.of(outline)] })
    }
  }

  found
}
