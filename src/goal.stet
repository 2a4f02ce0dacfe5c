// What an offered outline has to do, and which entries can take it a step further.
part proofs/goal

import ./commands { Casing, Step }
import ./format {
  Flow, after_word, at_start, cased, flow_after, format, formats_in_turn, printed, step_flow,
}

// What an outline does between two plain words.
pub data Edges { has_space_before: Bool, joins_next: Bool, next_casing: Casing }

pub fn edges_of(steps: [Step]) -> Edges {
  claim result.has_space_before == (printed(after_word, steps) != printed(at_start, steps))
  claim result.joins_next == (flow_after(after_word, steps).gap == :tight)
  claim result.next_casing == flow_after(after_word, steps).casing

  between = format(after_word, steps)
  Edges {
    has_space_before: between.text != format(at_start, steps).text,
    joins_next: between.flow.gap == :tight,
    next_casing: between.flow.casing,
  }
}

// Without `edges`, the words on either side are left alone, apart from what punctuation may do.
pub data Goal { phrase: Text, edges: Edges? = none }

pub fn is_punctuation(byte: u8?) -> Bool {
  byte is some('!'..='/' | ':'..='@' | '['..='`' | '{'..='~')
}

fn Goal.allows_start(self, has_space_before: Bool) -> Bool {
  match @edges {
    some(edges) => has_space_before == edges.has_space_before
    none => has_space_before or is_punctuation(@phrase.bytes.first())
  }
}

fn Goal.allows_end(self, flow: Flow) -> Bool {
  joins_next = flow.gap == :tight
  match @edges {
    some(edges) => joins_next == edges.joins_next and flow.casing == edges.next_casing
    none => not joins_next and (flow.casing == :unchanged or is_punctuation(@phrase.bytes.last()))
  }
}

// Where some entries have got to, when they're written after a plain word.
pub data Place { at: Size = 0, has_part: Bool = false, flow: Flow = after_word }

// Whether these steps write the rest of the phrase, and treat the words around it as they should.
pub spec fn Goal.is_met_from(self, place: Place, steps: [Step]) -> Bool {
  @allows_end(flow_after(place.flow, steps))
    and if place.has_part {
      place.at <= @phrase.size and printed(place.flow, steps) == @phrase.bytes[place.at..]
    } else {
      printed(Flow { ..place.flow, gap: :tight }, steps) == @phrase.bytes
        and @allows_start(printed(place.flow, steps) != @phrase.bytes)
    }
}

// What follows a plain word when these steps come next, and then a second plain word.
pub spec fn between_words(steps: [Step], second: Text) -> [u8] {
  printed(after_word, steps + [:part(:plain, second)])
}

// The phrase has a space on each side and the second word stays as it is, unless punctuation at
// that end allows otherwise. Even then, the second word keeps its space.
pub proof fn neighbors_are_left_alone(phrase: Text, steps: [Step], second: Text) {
  require Goal { phrase }.is_met_from(Place {}, steps)

  spec casing = flow_after(after_word, steps).casing
  spec joined = phrase.bytes + [' '] + cased(casing, second)
  claim between_words(steps, second) == [' '] + joined
    or (between_words(steps, second) == joined and is_punctuation(phrase.bytes.first()))
  claim cased(casing, second) == second.bytes or is_punctuation(phrase.bytes.last())

  formats_in_turn(after_word, steps, [:part(:plain, second)])
  gap_only_leads(after_word, steps)
}

// Between two plain words, steps that keep the captured edges give just what the captured ones did.
pub proof fn neighbors_are_as_before(captured: List<Step>, steps: [Step], second: Text) {
  require Goal { phrase: format(at_start, captured).text, edges: edges_of(captured) }.is_met_from(
    Place {},
    steps,
  )

  claim between_words(steps, second) == between_words(captured, second)

  formats_in_turn(after_word, steps, [:part(:plain, second)])
  formats_in_turn(after_word, captured, [:part(:plain, second)])
  gap_only_leads(after_word, steps)
  gap_only_leads(after_word, captured)
}

fn Goal.is_met_at(self, place: Place) -> Bool {
  claim result == @is_met_from(place, [])

  @allows_end(place.flow)
    and if place.has_part {
      place.at == @phrase.size
    } else {
      @phrase.is_empty() and @allows_start(false)
    }
}

pub spec fn has_no_part(steps: [Step]) -> Bool {
  every step in steps { step is not :part(_, _) }
}

fn is_bare(steps: [Step]) -> Bool {
  claim result == has_no_part(steps)

  steps.all(step => step is not :part(_, _))
}

// Whether the entry prints the phrase from one place to the other.
pub spec fn Goal.leads(self, from: Place, entry: [Step], to: Place) -> Bool {
  if to.flow != flow_after(from.flow, entry) { return false }
  if not from.has_part and has_no_part(entry) { return not to.has_part }
  to.has_part
    and to.at <= @phrase.size
    and if from.has_part {
      from.at <= to.at and printed(from.flow, entry) == @phrase.bytes[from.at..to.at]
    } else {
      printed(Flow { ..from.flow, gap: :tight }, entry) == @phrase.bytes[..to.at]
        and @allows_start(printed(from.flow, entry) != @phrase.bytes[..to.at])
    }
}

// Returns none if the entry's text isn't what comes next, or it joins a word that it shouldn't.
fn Goal.place_after(self, place: Place, entry: [Step]) -> Place? {
  claim if result is some(next) { @leads(place, entry, next) }

  written = format(place.flow, entry)
  if place.has_part {
    if not @phrase.bytes[place.at..].starts_with(written.text) { return none }
    return Place { ..place, at: place.at + written.text.size, flow: written.flow }
  }

  if is_bare(entry) { return Place { ..place, flow: written.flow } }
  alone = format(Flow { ..place.flow, gap: :tight }, entry).text
  if not @phrase.starts_with(alone) or not @allows_start(written.text != alone) { return none }
  Place { at: alone.size, has_part: true, flow: written.flow }
}

// A bare entry has only commands, and no part. It's only used where it's needed, which may not
// show until later. So for each one that hasn't shown it yet, `without_bare` has the place that the
// remaining entries would have got to.
pub data Progress {
  place: Place = Place {},
  follows_bare: Bool = false,
  without_bare: List<Place> = [],
}

// This grows with every entry.
pub fn Progress.rank(self) -> (Int, Bool, Bool) { (@place.at, @place.has_part, @follows_bare) }

// Returns none if an offered outline can't have this entry next.
pub fn Goal.progress_after(self, progress: Progress, entry: [Step]) -> Progress? {
  claim if result is some(next) { @leads(progress.place, entry, next.place) }

  bare = is_bare(entry)
  if bare and progress.follows_bare { return none }
  if entry is [:part(_, "")] and progress.place.flow.gap == :tight { return none }
  place = try @place_after(progress.place, entry)

  // Entries that have left in a space can never make up for it.
  var without_bare = progress.without_bare.filter_map(other => @place_after(other, entry))
  without_bare.retain(other => other.at == place.at)
  if bare { without_bare.push(progress.place) }
  if without_bare.has(place) { return none }
  Progress { place, follows_bare: bare, without_bare }
}

// Whether an offered outline can end here.
pub fn Goal.is_reached(self, progress: Progress) -> Bool {
  claim if result { progress != Progress {} and @is_met_from(progress.place, []) }

  progress != Progress {}
    and @is_met_at(progress.place)
    and not progress.without_bare.any(other => @is_met_at(other))
}
