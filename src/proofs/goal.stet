// Why entries that each lead on through the phrase meet the goal together.
part of goal

// A track that was dropped is finished by whatever finishes the phrase.
proof fn finished_after_keeping_up(
  goal: Goal,
  from: Track,
  entry: [Step],
  to: State,
  rest: [Step],
) {
  require goal.keeps_up(from, entry, to), goal.is_met_from(to, rest)

  claim goal.finishes(from, entry + rest)

  formats_in_turn(from.cursor.flow, entry, rest)
}

pub proof fn met_after_leading(goal: Goal, from: State, entry: [Step], to: State, rest: [Step]) {
  require goal.leads(from, entry, to), goal.is_met_from(to, rest)

  claim goal.is_met_from(from, entry + rest)

  finished_after_moving(from.place, goal.phrase, entry, to.place, rest)
  formats_in_turn(from.place.cursor.flow, entry, rest)
  gap_only_leads(from.place.cursor.flow, entry)
  prove every track in from.tracks { goal.finishes(track, entry + rest) } by {
    finished_after_keeping_up(goal, track, entry, to, rest)
  }
}
