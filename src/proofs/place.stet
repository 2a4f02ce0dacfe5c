// Why entries that each move on through a phrase print it together.
part of place

// The gap before some steps only decides whether their first part has a space in front of it.
pub proof fn gap_only_leads(flow: Flow, steps: [Step]) {
  decreases steps.size

  spec tight = Flow { ..flow, gap: :tight }
  claim if has_no_part(steps) {
    printed(flow, steps).is_empty()
      and printed(tight, steps).is_empty()
      and flow_after(tight, steps) == Flow { ..flow_after(flow, steps), gap: :tight }
  } else {
    flow_after(tight, steps) == flow_after(flow, steps)
  }

  claim printed(flow, steps) == printed(tight, steps)
    or printed(flow, steps) == [' '] + printed(tight, steps)

  if steps.first() is some(step) { gap_only_leads(step_flow(flow, step), steps[1..]) }
}

pub proof fn finished_after_moving(
  from: Place,
  phrase: [u8],
  entry: [Step],
  to: Place,
  rest: [Step],
) {
  require from.moves(phrase, entry, to), to.is_finished_by(phrase, rest)

  claim from.is_finished_by(phrase, entry + rest)

  formats_in_turn(from.cursor.flow, entry, rest)
  formats_in_turn(Flow { ..from.cursor.flow, gap: :tight }, entry, rest)
  gap_only_leads(from.cursor.flow, entry)
}
