// From text to strokes.
import ./format { at_start, printed }
import ./stack { Stack }
import ./stroke { Outline, Stroke }
import ./translate { is_readable, meaning, translate }
import ./ways { Branch, Way, easiest_ways, finished, outline_of }

pub spec fn writes(stack: Stack, outline: [Stroke], phrase: [u8]) -> Bool {
  not outline.is_empty()
    and is_readable(stack, outline)
    and printed(at_start, meaning(stack, outline)) == phrase
}

// Returns the easiest `limit` ways to write the phrase, easiest first.
pub fn suggest(stack: Stack, phrase: [u8], limit: Size) -> List<Outline> {
  claim every outline in result { writes(stack, outline, phrase) }

  // These are by the position of a word. The end counts as one, as if a space came before it.
  end = phrase.size + 1
  var branches = List.filled(end + 1, List<Branch>())
  var preceding = List.filled(end + 1, Set<Stroke>())
  text_sizes = stack.text_sizes()
  for start in 0..end {
    if start > 0 and preceding[start].is_empty() { continue }
    for size in text_sizes {
      to = start + size + 1
      if to > end or (to < end and phrase[to - 1] != ' ') { continue }
      for first in stack.outlines_for(phrase[start..to - 1]) {
        preceding[to].add(first[first.size - 1])
        branches[start].push(Branch { first, to })
      }
    }
  }

  var ways_from = List.filled(end + 1, List<Frozen<Way>>())
  ways_from[end].push(finished())
  for start in reverse 0..end {
    ways_from[start] = easiest_ways(stack, preceding[start], branches[start], ways_from, limit)
  }

  ways_from[0].map(way => outline_of(way))
}

pub proof fn suggestions_translate_back(stack: Stack, phrase: Str, limit: Size) {
  claim every outline in suggest(stack, phrase, limit) {
    translate(stack, outline).is_complete and translate(stack, outline).text == phrase
  }
}
