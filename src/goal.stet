// What the search in suggest.stet needs to know about the outlines that it's looking for.
// write.stet has the goal for a phrase, and instead.stet the one for captured strokes.
import ./commands { Step }
import ./place { Place }

pub trait Goal {
  // All that matters about the entries so far.
  type State: Key + Copy + Owned

  // What the outline has to print, when it's written alone.
  phrase(self) -> Str uses nothing

  place_of(state: Self.State) -> Place uses nothing

  start(self) -> Self.State uses nothing
    claim not Self.place_of(result).has_part

  // Whether these steps do all that's left to do.
  spec is_met_from(self, state: Self.State, steps: [Step]) -> Bool

  is_met_at(self, state: Self.State) -> Bool uses nothing
    claim result == @is_met_from(state, [])

  // Returns none if the entry can't come next.
  state_after(self, state: Self.State, entry: [Step]) -> Self.State? uses nothing
    claim if result is some(next) { @leads(state, entry, next) }
}

// Steps of any length. A plain list in an `every` would only cover those that fit in memory.
pub spec data Rest { steps: List<Step> }

// Whether all that meets the goal from `to` meets it from `from`, with the entry in front.
pub spec fn Goal.leads(self, from: Self.State, entry: [Step], to: Self.State) -> Bool {
  every rest: Rest {
    if @is_met_from(to, rest.steps) { @is_met_from(from, entry + rest.steps) }
  }
}
