// Why entries that keep up with every track read as the captured strokes did.
part of instead

// Whether the entry moves the track to one that's kept, or to one that the place can stand for.
spec fn InsteadGoal.keeps_up(
  self,
  track: Track,
  entry: [Step],
  place: Place,
  kept: [Track],
) -> Bool {
  @readings.get(track.start) is some(reading) and any next: Track {
    next.start == track.start
      and track.cursor.moves(reading.text, entry, next.cursor)
      and (kept.has(next) or (next.is_in_step(place) and @has_same_rest(next, place)))
  }
}

// A track that was dropped is finished by whatever finishes the phrase.
proof fn finished_after_keeping_up(
  goal: InsteadGoal,
  from: Track,
  entry: [Step],
  to: TrackedPlace,
  rest: [Step],
) {
  require goal.keeps_up(from, entry, to.place, to.tracks), goal.is_met_from(to, rest)

  claim goal.finishes(from, entry + rest)

  formats_in_turn(from.cursor.flow, entry, rest)
}

proof fn leads_by_keeping_up(
  goal: InsteadGoal,
  from: TrackedPlace,
  entry: [Step],
  to: TrackedPlace,
) {
  require from.place.moves(goal.text, entry, to.place)
  require every track in from.tracks { goal.keeps_up(track, entry, to.place, to.tracks) }

  claim goal.leads(from, entry, to)

  prove every rest: Rest {
    if goal.is_met_from(to, rest.steps) { goal.is_met_from(from, entry + rest.steps) }
  } by {
    finished_after_moving(from.place, goal.text, entry, to.place, rest.steps)
    formats_in_turn(from.place.cursor.flow, entry, rest.steps)
    prove every track in from.tracks { goal.finishes(track, entry + rest.steps) } by {
      finished_after_keeping_up(goal, track, entry, to, rest.steps)
    }
  }
}

// Steps that meet the goal for some captured ones can replace them anywhere.
proof fn insteads_are_alike(goal: InsteadGoal, captured: [Step], steps: [Step]) {
  require goal.has_readings_of(captured), goal.is_met_from(goal.start(), steps)

  claim are_alike(steps, captured)
}
