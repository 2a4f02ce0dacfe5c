// Why an entry that moves on through the phrase leads towards the goal.
part of write

proof fn leads_by_moving(goal: WriteGoal, from: Place, entry: [Step], to: Place) {
  require from.moves(goal.text, entry, to)
  require if to.has_part and not from.has_part {
    goal.allows_start(printed(from.cursor.flow, entry).size > to.cursor.at)
  }

  claim goal.leads(from, entry, to)

  prove every rest: Rest {
    if goal.is_met_from(to, rest.steps) { goal.is_met_from(from, entry + rest.steps) }
  } by {
    finished_after_moving(from, goal.text, entry, to, rest.steps)
    formats_in_turn(from.cursor.flow, entry, rest.steps)
    gap_only_leads(from.cursor.flow, entry)
  }
}
