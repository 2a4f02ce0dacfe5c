// From text to strokes.
//
// The search first goes forward through the phrase, to find where each entry's text can lead. It
// then comes back from the end, and puts the entries' outlines together.
import ./commands { Step, steps_of }
import ./goal { Goal, Place, Progress }
import ./stack { Stack }
import ./stroke { Outline, Stroke }
import ./translate { is_readable, meaning, translate }
import ./ways { Branch, Way, easiest_ways, finished, outline_of }

pub spec fn writes(stack: Stack, outline: [Stroke], goal: Goal) -> Bool {
  not outline.is_empty()
    and is_readable(stack, outline)
    and goal.is_met_from(Place {}, meaning(stack, outline))
}

// Returns the easiest `limit` ways to write the goal's phrase, easiest first.
pub fn suggest(stack: Stack, goal: Goal, limit: Size) -> List<Outline> {
  claim every outline in result { writes(stack, outline, goal) }

  stops = explore(stack, goal)
  var ways_from = List.filled(stops.size, List<Frozen<Way>>())
  for at in reverse List.filled_by(stops.size, i => i).sorted_by(i => stops[i].progress.rank()) {
    Stop { progress, preceding, branches } = stops[at]
    ways_from[at] = if goal.is_reached(progress) {
      [finished()]
    } else {
      easiest_ways(stack, preceding, branches, ways_from, limit)
    }
  }

  ways_from[0].map(way => outline_of(way))
}

pub proof fn suggestions_translate_back(stack: Stack, goal: Goal, limit: Size) {
  claim every outline in suggest(stack, goal, limit) {
    translate(stack, outline).is_complete and translate(stack, outline).text == goal.phrase
  }
}

// A point that some entries get to, with their last strokes, and the entries that can come next.
data Stop { progress: Progress, preceding: Set<Stroke> = Set(), branches: List<Branch> = [] }

// Returns every stop. The first is the start of the phrase.
fn explore(stack: Stack, goal: Goal) -> List<Stop> {
  var stops: List<Stop> = [Stop { progress: Progress {} }], numbers = Map<Progress, Size>()
  var candidates_by_place = Map<Size, List<Candidate>>(), done = 0
  folded = goal.phrase.lower_ascii()
  while done < stops.size {
    progress = stops[done].progress
    at = progress.place.at
    here = candidates_by_place.get_or_insert_by(at, () => candidates(stack, folded.bytes[at..]))
    for candidate in here {
      next = goal.progress_after(progress, candidate.steps) else continue
      if next.follows_bare and is_dead_end(goal, next, here) { continue }
      to = numbers.get_or_insert(next, stops.size)
      if to == stops.size { stops.push(Stop { progress: next }) }
      for first in candidate.outlines {
        stops[to].preceding.add(first.value[first.size - 1])
        stops[done].branches.push(Branch { first, to })
      }
    }

    done += 1
  }

  stops
}

// A bare entry can be tried almost anywhere and is seldom needed, so this saves most of the stops.
fn is_dead_end(goal: Goal, progress: Progress, following: [Candidate]) -> Bool {
  not goal.is_reached(progress)
    and following.all(candidate => goal.progress_after(progress, candidate.steps) is none)
}

// An entry's text, and every outline that has it.
data Candidate { steps: List<Step>, outlines: List<Frozen<Outline>> }

// Returns the entries that could print the start of this text, or what follows a space there.
fn candidates(stack: Stack, folded: [u8]) -> List<Candidate> {
  var outlines = Set<Outline>()
  for dictionary in stack.dictionaries {
    dictionary.find_prefixes(folded, edit outlines)
    if folded.strip_prefix(" ") is some(word) { dictionary.find_prefixes(word, edit outlines) }
  }

  // Only the visible entry's text counts, whichever dictionary the outline was found in.
  var by_text = Map<Text, List<Frozen<Outline>>>()
  for outline in outlines {
    entry = stack.lookup(outline) else panic("an outline in a dictionary has an entry")
    by_text.get_or_insert(entry.text, []).push(Frozen.of(outline))
  }

  by_text.map((text, its_outlines) => Candidate { steps: steps_of(text), outlines: its_outlines })
}
