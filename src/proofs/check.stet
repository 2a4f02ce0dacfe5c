// Why the warnings about a proposal are true.
part of check

proof fn proposal_alone(proposal: Proposal, stack: Stack, changed: Stack) {
  require proposal.turns(stack, changed)

  claim changed.longest_match(proposal.outline) == proposal.outline.size
  claim is_readable(changed, proposal.outline)
  claim meaning(changed, proposal.outline)
    == if proposal.is_hidden(stack) {
      meaning(stack, proposal.outline)
    } else {
      proposal.text.bytes
    }

  prove proposal.outline[..proposal.outline.size] == proposal.outline
  prove changed.has(proposal.outline)
}

// If the last entry begins inside the proposal, the first is shorter than the proposal.
proof fn cut_entry_loses(proposal: Proposal, stack: Stack, changed: Stack, strokes: [Stroke]) {
  require proposal.turns(stack, changed), proposal.outline.is_prefix_of(strokes)

  claim if 0 < strokes.size - last_match(stack, strokes).size < proposal.outline.size {
    not proposal.is_hidden(stack) and changed.longest_match(strokes) == proposal.outline.size
  }

  prove strokes[..proposal.outline.size] == proposal.outline
  prove changed.has(proposal.outline)
}
