// The rule for bare entries and empty ones, which every offered outline keeps, whatever its goal.
import ./commands { Step }
import ./goal { Goal }
import ./place { Place, is_bare }

// A bare entry is only used where it's needed, which may not show until later. So for each one that
// hasn't shown it yet, `without_bare` has the state that the remaining entries would have got to.
pub data Progress<G: Goal> {
  state: G.State,
  follows_bare: Bool = false,
  without_bare: List<G.State> = [],
}

pub fn Progress.place(self) -> Place { G.place_of(@state) }

pub fn Progress.has_begun(self) -> Bool { @place().has_part or @follows_bare }

// This grows with every entry.
pub fn Progress.rank(self) -> (Int, Bool, Bool) {
  (@place().cursor.at, @place().has_part, @follows_bare)
}

// Returns none if an offered outline can't have this entry next.
pub fn Progress.after(self, goal: G, entry: [Step]) -> Progress<G>? {
  claim if result is some(next) { goal.leads(@state, entry, next.state) }

  bare = is_bare(entry)
  if bare and @follows_bare { return none }
  if entry is [:part(_, "")] and @place().cursor.flow.gap == :tight { return none }
  state = try goal.state_after(@state, entry)

  // Entries that have left in a space can never make up for it.
  var without_bare = @without_bare.filter_map(other => goal.state_after(other, entry))
  without_bare.retain(other => G.place_of(other).cursor.at == G.place_of(state).cursor.at)
  if bare { without_bare.push(@state) }
  if without_bare.has(state) { return none }
  Progress<G> { state, follows_bare: bare, without_bare }
}

// Whether an offered outline can end here.
pub fn Progress.reaches(self, goal: G) -> Bool {
  claim if result { @has_begun() and goal.is_met_from(@state, []) }

  @has_begun() and goal.is_met_at(@state) and not @without_bare.any(other => goal.is_met_at(other))
}
