// From text to strokes.
//
// Joining each word's outline isn't enough, since a longer entry may match across the join:
// KAT/HROG can be "catalog" and not "cat log". So outlines are built from the end of the phrase,
// and an entry goes in front of one only if it's the longest match there.
import ./format { at_start, printed }
import ./stack { Stack }
import ./stroke { Outline, Stroke, effort }
import ./translate { is_readable, meaning, translate }

pub spec fn writes(stack: Stack, outline: [Stroke], phrase: [u8]) -> Bool {
  not outline.is_empty()
    and is_readable(stack, outline)
    and printed(at_start, meaning(stack, outline)) == phrase
}

// Returns the easiest `limit` ways to write the phrase, easiest first.
pub fn suggest(stack: Stack, phrase: [u8], limit: Size) -> List<Outline> {
  claim every outline in result { writes(stack, outline, phrase) }

  text_sizes = stack.text_sizes()

  // By the position of a word, the ways to write the phrase from there to its end.
  var ways_from = List.filled(phrase.size + 1, List<Outline>())
  for start in reverse 0..phrase.size + 1 {
    // Each way found so far reads back as its part of the phrase, so none needs testing later.
    invariant are_ways_to_write(stack, phrase, ways_from)

    if start == 0 or phrase[start - 1] == ' ' {
      ways = ways_starting_at(stack, text_sizes, phrase, start, ways_from)
      ways_from[start] = shortlist(stack, ways, limit)
    }
  }

  ways_from[0].first_items(limit)
}

pub proof fn suggestions_translate_back(stack: Stack, phrase: Str, limit: Size) {
  claim every outline in suggest(stack, phrase, limit) {
    translate(stack, outline).is_complete and translate(stack, outline).text == phrase
  }
}

spec fn are_ways_to_write(stack: Stack, phrase: [u8], ways_from: [List<Outline>]) -> Bool {
  ways_from.size == phrase.size + 1 and every start, ways in ways_from {
    every outline in ways { writes(stack, outline, phrase[start..]) }
  }
}

// Tries each entry for the words at `start`, in front of each way to write what follows them.
// Looking up every run of words would take cubic time, so it only tries those of an entry's size.
fn ways_starting_at(
  stack: Stack,
  text_sizes: Set<Size>,
  phrase: [u8],
  start: Size,
  ways_from: [List<Outline>],
) -> List<Outline> {
  proved require start <= phrase.size and are_ways_to_write(stack, phrase, ways_from)

  claim every outline in result { writes(stack, outline, phrase[start..]) }

  rest_size = phrase[start..].size
  var ways = if text_sizes.has(rest_size) { stack.outlines_for(phrase[start..]) } else { [] }
  for size in text_sizes {
    invariant every outline in ways { writes(stack, outline, phrase[start..]) }

    if size >= rest_size or phrase[start + size] != ' ' { continue }
    end = start + size
    prove phrase[start..] == phrase[start..end] + [' '] + phrase[end + 1..]
    for first in stack.outlines_for(phrase[start..end]) {
      invariant every outline in ways { writes(stack, outline, phrase[start..]) }

      for rest in ways_from[end + 1] {
        invariant every outline in ways { writes(stack, outline, phrase[start..]) }

        joined = first + rest
        prove joined[..first.size] == first and joined[first.size..] == rest
        if stack.longest_match(joined) == first.size { ways.push(joined) }
      }
    }
  }

  ways
}

// Sorts the ways, and drops those that can't be needed. The easiest ones may all clash with the
// word before them. But those with the same exposed strokes clash with the same words, so it's
// enough to keep `limit` of each such group.
fn shortlist(stack: Stack, ways: [Outline], limit: Size) -> List<Outline> {
  claim every outline in result { ways.has(outline) }

  var kept = List<Outline>(), group_sizes = Map<Outline, Int>()
  for way in ways.sorted_by(outline => effort(outline)) {
    edit group_size = group_sizes.get_or_insert(stack.exposed_strokes(way), 0)
    if group_size < limit {
      group_size += 1
      kept.push(way)
    }
  }

  kept
}
