// Why entries that each lead on through the phrase meet the goal together.
part of goal

// The gap before some steps only decides whether their first part has a space in front of it.
proof fn gap_only_leads(flow: Flow, steps: [Step]) {
  decreases steps.size

  spec tight = Flow { ..flow, gap: :tight }
  claim if has_no_part(steps) {
    printed(flow, steps).is_empty()
      and printed(tight, steps).is_empty()
      and flow_after(tight, steps) == Flow { ..flow_after(flow, steps), gap: :tight }
  } else {
    flow_after(tight, steps) == flow_after(flow, steps)
  }

  claim printed(flow, steps) == printed(tight, steps)
    or printed(flow, steps) == [' '] + printed(tight, steps)

  if steps.first() is some(step) { gap_only_leads(step_flow(flow, step), steps[1..]) }
}

// A track that was dropped is finished by whatever finishes the phrase.
proof fn finished_after_keeping_up(
  goal: Goal,
  from: Track,
  entry: [Step],
  to: Place,
  rest: [Step],
) {
  require goal.keeps_up(from, entry, to), goal.is_met_from(to, rest)

  claim goal.finishes(from, entry + rest)

  formats_in_turn(from.flow, entry, rest)
}

pub proof fn met_after_leading(goal: Goal, from: Place, entry: [Step], to: Place, rest: [Step]) {
  require goal.leads(from, entry, to), goal.is_met_from(to, rest)

  claim goal.is_met_from(from, entry + rest)

  formats_in_turn(from.flow, entry, rest)
  formats_in_turn(Flow { ..from.flow, gap: :tight }, entry, rest)
  gap_only_leads(from.flow, entry)
  prove every track in from.tracks { goal.finishes(track, entry + rest) } by {
    finished_after_keeping_up(goal, track, entry, to, rest)
  }
}
