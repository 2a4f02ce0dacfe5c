// What a proposed entry would do to the things that can be written today.
part proofs/check

import ./commands { steps_of }
import ./dictionary { Dictionary, Layer }
import ./format { alike_in_turn, are_alike, format_alike }
import ./stack { Entry, Stack }
import ./stroke { Outline, Stroke, effort }
import ./translate { Piece, Translation, is_boundary, is_readable, last_match, meaning, translate }

pub data Proposal { layer: Layer, outline: Outline, text: Text } where not outline.is_empty()

// How a proposal stands to the entries that its outline has today.
pub data Standing { replaces: Entry? = none, hidden_by: Entry? = none }

// A sequence of words that the proposal would swallow, in whole or in part.
pub data Capture { outline: Outline, before: Translation, after: Translation }

pub spec fn Proposal.is_hidden(self, stack: Stack) -> Bool {
  any dictionary in stack.dictionaries {
    dictionary.layer.is_above(@layer) and dictionary.texts.has(@outline)
  }
}

// Whether `replaced` is the entry that saving this one would overwrite. If there's none, it has to
// be the lower entry that this one would take over from, if any.
pub spec fn Proposal.displaces(self, stack: Stack, replaced: Entry?) -> Bool {
  if any own in stack.dictionaries { own.layer == @layer and own.texts.has(@outline) } {
    replaced is some(entry) and entry.layer == @layer and any own in stack.dictionaries {
      own.layer == @layer and own.texts.get(@outline) == entry.text
    }
  } else {
    replaced == if @is_hidden(stack) { none } else { stack.lookup(@outline) }
  }
}

// Whether `changed` has this entry, unless it's hidden, and is otherwise the same as `stack`.
pub spec fn Proposal.turns(self, stack: Stack, changed: Stack) -> Bool {
  every outline: Outline {
    changed.has(outline) == (outline == @outline or stack.has(outline))
      and if outline == @outline and not @is_hidden(stack) {
        changed.lookup(outline) == Entry { layer: @layer, text: @text }
      } else {
        changed.lookup(outline) == stack.lookup(outline)
      }
  }
}

// Returns the dictionaries as they would be with this entry.
pub fn Proposal.added_to(self, stack: Stack) -> Stack {
  claim @turns(stack, result)

  var addition = Dictionary(@layer), changed = stack
  addition.add(@outline, @text)
  changed.add(addition)
  changed
}

pub fn Proposal.standing(self, stack: Stack) -> Standing {
  claim @displaces(stack, result.replaces)
  claim (result.hidden_by is not none) == @is_hidden(stack)
  claim if result.hidden_by is not none { result.hidden_by == stack.lookup(@outline) }

  visible = stack.lookup(@outline) else return Standing {}
  if not visible.layer.is_above(@layer) { return Standing { replaces: visible } }
  Standing { replaces: stack.lookup_in(@layer, @outline), hidden_by: visible }
}

// Whether she can write these strokes today, and the proposal would either end inside their last
// entry or change the text, alone or between any entries that there could be.
pub spec fn Proposal.clashes_with(self, stack: Stack, strokes: [Stroke]) -> Bool {
  is_readable(stack, strokes)
    and not @is_hidden(stack)
    and if strokes == @outline {
      not are_alike(meaning(stack, strokes), steps_of(@text))
    } else {
      @outline.is_prefix_of(strokes)
        and 0 < strokes.size - last_match(stack, strokes).size < @outline.size
    }
}

// Returns every capture, the most familiar first.
pub fn Proposal.captures(self, stack: Stack) -> List<Capture> {
  // Every warning is true.
  claim every capture in result {
    @clashes_with(stack, capture.outline)
      and capture.before == translate(stack, capture.outline)
      and capture.after == translate(@added_to(stack), capture.outline)
      and capture.after.pieces.first()
        == Piece { outline: @outline, text: @text, source: :entry(@layer) }
  }

  // None is left out.
  claim every strokes: Outline {
    if @clashes_with(stack, strokes) { result.any(capture => capture.outline == strokes) }
  }

  changed = @added_to(stack)
  candidates = overlapping_sequences(stack, @outline)
  prove every strokes: Outline {
    if @clashes_with(stack, strokes) { candidates.has(strokes) }
  } by {
    clash_overlaps(self, stack, strokes, candidates)
  }

  var captures = List<Capture>()
  for outline in candidates {
    invariant every strokes in candidates {
      if not _rest.has(strokes) and @clashes_with(stack, strokes) {
        captures.any(found => found.outline == strokes)
      }
    }

    capture = Capture {
      outline,
      before: translate(stack, outline),
      after: translate(changed, outline),
    }

    proof proposal_alone(self, stack, changed)
    proof cut_entry_loses(self, stack, changed, outline)
    is_swallowed = @swallows(capture)
    prove is_swallowed == @clashes_with(stack, outline)
    prove if @clashes_with(stack, outline) {
      capture.after.pieces.first()
        == Piece { outline: @outline, text: @text, source: :entry(@layer) }
    }

    if is_swallowed { captures.push(capture) }
  }

  captures.sort_by(capture => capture.rank())
  captures
}

// Whether a run of whole entries in the strokes is one of the captures.
pub spec fn is_warned_of(stack: Stack, strokes: [Stroke], captures: [Capture]) -> Bool {
  any end in 0..=strokes.size {
    any start in 0..end {
      is_boundary(stack, strokes, start)
        and is_boundary(stack, strokes, end)
        and captures.any(capture => capture.outline == strokes[start..end])
    }
  }
}

// Whatever she can write today, however long, either keeps its text or contains a capture.
pub proof fn no_change_goes_unwarned(proposal: Proposal, stack: Stack, strokes: [Stroke]) {
  spec before = translate(stack, strokes)
  spec after = translate(proposal.added_to(stack), strokes)
  claim if before.is_complete and not (after.is_complete and after.text == before.text) {
    is_warned_of(stack, strokes, proposal.captures(stack))
  }

  change_contains_clash(
    proposal,
    stack,
    proposal.added_to(stack),
    strokes,
    proposal.captures(stack),
  )
}

// Returns the outline, and each way to continue it by finishing an entry that begins inside it.
fn overlapping_sequences(stack: Stack, outline: [Stroke]) -> Set<Outline> {
  claim every sequence in result { outline.is_prefix_of(sequence) }
  claim has_overlaps_before(result, stack, outline, outline.size)

  var sequences = Set<Outline>()
  sequences.add(outline)
  for split in 1..outline.size {
    for at, dictionary in stack.dictionaries {
      invariant has_overlaps_before(sequences, stack, outline, split)
      invariant every done in stack.dictionaries[..at] {
        has_overlaps_at(sequences, done, outline, split)
      }

      spec earlier = sequences
      lasts = dictionary.outlines_starting_with(outline[split..])
      for i, last in lasts {
        invariant every sequence in earlier { sequences.has(sequence) }
        invariant every done in lasts[..i] { sequences.has(outline[..split] + done) }

        sequences.add(outline[..split] + last)
      }
    }
  }

  sequences
}

fn Proposal.swallows(self, candidate: Capture) -> Bool {
  claim if candidate.before.is_complete and candidate.outline == @outline {
    result == not are_alike(candidate.before.steps, candidate.after.steps)
  }

  Capture { outline, before, after } = candidate
  if not before.is_complete { return false }
  if outline == @outline { return not format_alike(before.steps, after.steps) }

  // An entry that would be cut in two counts even if these words come out the same, since its
  // leftover strokes can then join whatever she writes next.
  last = before.pieces.last() else panic("strokes translate to at least one piece")
  0 < outline.size - last.outline.size < @outline.size
}

// Changed words come first. Then come short sequences, and among those, ones with her own entries.
fn Capture.rank(self) -> (Bool, Int, Bool, (Int, Int, [Stroke])) {
  has_own_entry = @before.pieces.any(piece => piece.source is :entry(:case | :personal))
  (@before.text == @after.text, @outline.size, not has_own_entry, effort(@outline))
}
