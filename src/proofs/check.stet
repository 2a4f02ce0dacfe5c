// Why the warnings about a proposal are true, and why none is missed.
part of check

proof fn proposal_alone(proposal: Proposal, stack: Stack, changed: Stack) {
  require proposal.turns(stack, changed)

  claim changed.longest_match(proposal.outline) == proposal.outline.size
  claim is_readable(changed, proposal.outline)
  claim meaning(changed, proposal.outline)
    == if proposal.is_hidden(stack) {
      meaning(stack, proposal.outline)
    } else {
      steps_of(proposal.text)
    }
}

// If the last entry begins inside the proposal, the first is shorter than the proposal.
proof fn cut_entry_loses(proposal: Proposal, stack: Stack, changed: Stack, strokes: [Stroke]) {
  require proposal.turns(stack, changed), proposal.outline.is_prefix_of(strokes)

  claim if 0 < strokes.size - last_match(stack, strokes).size < proposal.outline.size {
    not proposal.is_hidden(stack) and changed.longest_match(strokes) == proposal.outline.size
  }
}

// Whether there's a sequence for each of the dictionary's entries that can begin at `split`.
spec fn has_overlaps_at(
  sequences: Set<Outline>,
  dictionary: Dictionary,
  outline: [Stroke],
  split: Int,
) -> Bool {
  0 <= split <= outline.size and every last, _ in dictionary.texts {
    if outline[split..].is_prefix_of(last) { sequences.has(outline[..split] + last) }
  }
}

spec fn has_overlaps_before(
  sequences: Set<Outline>,
  stack: Stack,
  outline: [Stroke],
  end: Int,
) -> Bool {
  sequences.has(outline) and every split in 1..end {
    every dictionary in stack.dictionaries {
      has_overlaps_at(sequences, dictionary, outline, split)
    }
  }
}

proof fn clash_overlaps(
  proposal: Proposal,
  stack: Stack,
  strokes: [Stroke],
  sequences: Set<Outline>,
) {
  require has_overlaps_before(sequences, stack, proposal.outline, proposal.outline.size)
  require proposal.clashes_with(stack, strokes)

  claim sequences.has(strokes)

  if strokes != proposal.outline {
    last = last_match(stack, strokes)
    split = strokes.size - last.size
    prove proposal.outline[split..].is_prefix_of(last)
  }
}

// The first boundary at or after this position.
spec fn next_boundary(stack: Stack, strokes: [Stroke], at: Int) -> Int {
  decreases strokes.size

  claim stack.longest_match(strokes) <= result <= strokes.size

  size = stack.longest_match(strokes)
  if size == 0 or at <= size {
    size
  } else {
    size + next_boundary(stack, strokes[size..], at - size)
  }
}

// The strokes on each side of a boundary are read alone just as they were together.
proof fn cut_at_boundary(stack: Stack, strokes: [Stroke], at: Int, end: Int) {
  require is_readable(stack, strokes),
    0 < at <= strokes.size,
    end == next_boundary(stack, strokes, at)
  decreases strokes.size

  claim at <= end and is_boundary(stack, strokes, end)
  claim is_readable(stack, strokes[..end]) and is_readable(stack, strokes[end..])
  claim end - last_match(stack, strokes[..end]).size < at
  claim meaning(stack, strokes) == meaning(stack, strokes[..end]) + meaning(stack, strokes[end..])

  size = stack.longest_match(strokes)
  if size < at {
    cut_at_boundary(stack, strokes[size..], at - size, end - size)
  }
}

proof fn boundaries_add(stack: Stack, strokes: [Stroke], first: Int, second: Int) {
  require is_boundary(stack, strokes, first), is_boundary(stack, strokes[first..], second)
  decreases strokes.size

  claim is_boundary(stack, strokes, first + second)

  size = stack.longest_match(strokes)
  if first > 0 { boundaries_add(stack, strokes[size..], first - size, second) }
}

proof fn warning_in_rest(stack: Stack, strokes: [Stroke], at: Int, captures: [Capture]) {
  require is_boundary(stack, strokes, at)

  claim if is_warned_of(stack, strokes[at..], captures) { is_warned_of(stack, strokes, captures) }

  rest = strokes[at..]
  prove every end in 0..=rest.size {
    every start in 0..end {
      if is_boundary(stack, rest, start)
          and is_boundary(stack, rest, end)
          and captures.any(capture => capture.outline == rest[start..end]) {
        is_warned_of(stack, strokes, captures)
      }
    }
  } by {
    boundaries_add(stack, strokes, at, start)
    boundaries_add(stack, strokes, at, end)
  }
}

// Both stacks read the same entries until the proposal matches. There it either clashes, or says
// what a run of whole entries said, and the two are in step again.
proof fn change_contains_clash(
  proposal: Proposal,
  stack: Stack,
  changed: Stack,
  strokes: [Stroke],
  captures: [Capture],
) {
  require proposal.turns(stack, changed)
  require every clash: Outline {
    if proposal.clashes_with(stack, clash) { captures.any(capture => capture.outline == clash) }
  }

  decreases strokes.size

  claim if is_readable(stack, strokes) and not is_warned_of(stack, strokes, captures) {
    is_readable(changed, strokes) and are_alike(meaning(stack, strokes), meaning(changed, strokes))
  }

  if strokes.is_empty() or not is_readable(stack, strokes) { return }

  size = changed.longest_match(strokes)
  if strokes[..size] == proposal.outline and not proposal.is_hidden(stack) {
    end = next_boundary(stack, strokes, size)
    cut_at_boundary(stack, strokes, size, end)
    if proposal.clashes_with(stack, strokes[..end]) { return }

    // With no clash, the proposal stands in for whole entries and formats as they do.
    prove end == size and are_alike(meaning(stack, strokes[..size]), steps_of(proposal.text))
    alike_in_turn(
      meaning(stack, strokes[..size]),
      steps_of(proposal.text),
      meaning(stack, strokes[size..]),
      meaning(changed, strokes[size..]),
    )
  } else {
    steps = stack.steps_for(strokes[..size])
    alike_in_turn(steps, steps, meaning(stack, strokes[size..]), meaning(changed, strokes[size..]))
  }

  warning_in_rest(stack, strokes, size, captures)
  change_contains_clash(proposal, stack, changed, strokes[size..], captures)
}
