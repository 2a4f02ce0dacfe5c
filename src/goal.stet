// What an offered outline has to do, and which entries can take it a step further.
part proofs/goal

import ./commands { Casing, Step }
import ./format {
  Flow, Formatted, Gap, after_word, are_alike, at_start, cased, flow_after, format, formats_in_turn,
  printed, step_flow,
}
import ./punctuation { ends_with_punctuation, starts_with_punctuation }

// An `instead` has to match `readings`, which has what the captured strokes gave after each flow.
// With none, the words on either side are left alone, apart from what punctuation may do.
pub data Goal { phrase: Text, readings: Map<Flow, Formatted> = Map() }

pub spec fn Goal.has_readings_of(self, captured: [Step]) -> Bool {
  every start: Flow {
    @readings.get(start) is some(reading)
      and reading.text.bytes == printed(start, captured)
      and reading.flow == flow_after(start, captured)
  }
}

pub fn Goal.in_place_of(captured: [Step]) -> Goal {
  claim result.has_readings_of(captured)

  var readings = Map<Flow, Formatted>()
  for gap in Gap.all {
    for casing in Casing.all {
      start = Flow { gap, casing }
      readings[start] = format(start, captured)
    }
  }

  Goal { phrase: readings[at_start].text, readings }
}

fn Goal.allows_start(self, has_space_before: Bool) -> Bool {
  has_space_before or not @readings.is_empty() or starts_with_punctuation(@phrase)
}

fn Goal.allows_end(self, flow: Flow) -> Bool {
  if @readings.get(after_word) is some(reading) { return flow == reading.flow }
  flow.gap != :tight and (flow.casing == :unchanged or ends_with_punctuation(@phrase))
}

// Where some entries have got to in one of the readings, when they're written after `start`.
pub data Track { start: Flow, at: Size = 0, flow: Flow }

// Where some entries have got to, when they're written after a plain word. `tracks` follows them
// through each reading, for as long as what came before them can still matter.
pub data Place {
  at: Size = 0,
  has_part: Bool = false,
  flow: Flow = after_word,
  tracks: List<Track> = [],
}

pub fn Goal.start(self) -> Place {
  Place { tracks: @readings.map((start, _) => Track { start, flow: start }) }
}

// Whether these steps write the rest of the track's reading, and leave the flow as it does.
pub spec fn Goal.finishes(self, track: Track, steps: [Step]) -> Bool {
  @readings.get(track.start) is some(reading)
    and track.at <= reading.text.size
    and printed(track.flow, steps) == reading.text.bytes[track.at..]
    and flow_after(track.flow, steps) == reading.flow
}

// Whether these steps write the rest of the phrase, and treat the words around it as they should.
pub spec fn Goal.is_met_from(self, place: Place, steps: [Step]) -> Bool {
  @allows_end(flow_after(place.flow, steps))
    and (every track in place.tracks { @finishes(track, steps) })
    and if place.has_part {
      place.at <= @phrase.size and printed(place.flow, steps) == @phrase.bytes[place.at..]
    } else {
      printed(Flow { ..place.flow, gap: :tight }, steps) == @phrase.bytes
        and @allows_start(printed(place.flow, steps) != @phrase.bytes)
    }
}

// What follows a plain word when these steps come next, and then a second plain word.
pub spec fn between_words(steps: [Step], second: Text) -> [u8] {
  printed(after_word, steps + [:part(:plain, second)])
}

// The phrase has a space on each side and the second word stays as it is, unless punctuation at
// that end allows otherwise. Even then, the second word keeps its space.
pub proof fn neighbors_are_left_alone(phrase: Text, steps: [Step], second: Text) {
  require Goal { phrase }.is_met_from(Goal { phrase }.start(), steps)

  spec casing = flow_after(after_word, steps).casing
  spec joined = phrase.bytes + [' '] + cased(casing, second)
  claim between_words(steps, second) == [' '] + joined
    or (between_words(steps, second) == joined and starts_with_punctuation(phrase))
  claim cased(casing, second) == second.bytes or ends_with_punctuation(phrase)

  formats_in_turn(after_word, steps, [:part(:plain, second)])
  gap_only_leads(after_word, steps)
}

// Steps that meet the goal for some captured ones can stand for them anywhere.
pub proof fn stand_ins_are_alike(goal: Goal, captured: [Step], steps: [Step]) {
  require goal.has_readings_of(captured), goal.is_met_from(goal.start(), steps)

  claim are_alike(steps, captured)
}

fn Goal.is_met_at(self, place: Place) -> Bool {
  claim result == @is_met_from(place, [])

  @allows_end(place.flow)
    and place.tracks.all(track => {
      reading = @readings[track.start]
      track.at == reading.text.size and track.flow == reading.flow
    })
    and if place.has_part {
      place.at == @phrase.size
    } else {
      @phrase.is_empty() and @allows_start(false)
    }
}

pub spec fn has_no_part(steps: [Step]) -> Bool {
  every step in steps { step is not :part(_, _) }
}

fn is_bare(steps: [Step]) -> Bool {
  claim result == has_no_part(steps)

  steps.all(step => step is not :part(_, _))
}

// Whether the entry prints the phrase from one place to the other.
spec fn Goal.prints(self, from: Place, entry: [Step], to: Place) -> Bool {
  if to.flow != flow_after(from.flow, entry) { return false }
  if not from.has_part and has_no_part(entry) { return not to.has_part }
  to.has_part
    and to.at <= @phrase.size
    and if from.has_part {
      from.at <= to.at and printed(from.flow, entry) == @phrase.bytes[from.at..to.at]
    } else {
      printed(Flow { ..from.flow, gap: :tight }, entry) == @phrase.bytes[..to.at]
        and @allows_start(printed(from.flow, entry) != @phrase.bytes[..to.at])
    }
}

// Returns none if the entry's text isn't what comes next, or it joins a word that it shouldn't.
fn Goal.trackless_place_after(self, place: Place, entry: [Step]) -> Place? {
  claim if result is some(next) { @prints(place, entry, next) }

  written = format(place.flow, entry)
  if place.has_part {
    if not @phrase.bytes[place.at..].starts_with(written.text) { return none }
    return Place { at: place.at + written.text.size, has_part: true, flow: written.flow }
  }

  if is_bare(entry) { return Place { flow: written.flow } }
  alone = format(Flow { ..place.flow, gap: :tight }, entry).text
  if not @phrase.starts_with(alone) or not @allows_start(written.text != alone) { return none }
  Place { at: alone.size, has_part: true, flow: written.flow }
}

// Whether the entry prints a reading from one track to the other.
spec fn Goal.moves(self, from: Track, entry: [Step], to: Track) -> Bool {
  @readings.get(from.start) is some(reading)
    and to.start == from.start
    and to.flow == flow_after(from.flow, entry)
    and from.at <= to.at <= reading.text.size
    and printed(from.flow, entry) == reading.text.bytes[from.at..to.at]
}

fn Goal.track_after(self, track: Track, entry: [Step]) -> Track? {
  claim if result is some(next) { @moves(track, entry, next) }

  written = format(track.flow, entry)
  if not @readings[track.start].text.bytes[track.at..].starts_with(written.text) { return none }
  Track { ..track, at: track.at + written.text.size, flow: written.flow }
}

// Whether all further entries will print the same on this track as they do from the place.
fn Track.is_in_step(self, place: Place) -> Bool { place.has_part and @flow == place.flow }

// Whether the track has the same text left to write as the place has, and the same flow to end in.
fn Goal.has_same_rest(self, track: Track, place: Place) -> Bool {
  @readings.get(track.start) is some(reading)
    and @readings.get(after_word)?.flow == reading.flow
    and track.at <= reading.text.size
    and place.at <= @phrase.size
    and reading.text.bytes[track.at..] == @phrase.bytes[place.at..]
}

// Whether the entry takes the phrase and every track from one place to the other.
pub spec fn Goal.leads(self, from: Place, entry: [Step], to: Place) -> Bool {
  @prints(from, entry, to) and every track in from.tracks { @keeps_up(track, entry, to) }
}

spec fn Goal.keeps_up(self, track: Track, entry: [Step], to: Place) -> Bool {
  any next: Track {
    @moves(track, entry, next)
      and (to.tracks.has(next) or (next.is_in_step(to) and @has_same_rest(next, to)))
  }
}

// A track is dropped once it's in step, which is usually after one part. From there on, the search
// for an `instead` is as quick as one for `write`.
fn Goal.place_after(self, place: Place, entry: [Step]) -> Place? {
  claim if result is some(next) { @leads(place, entry, next) }

  var next = try @trackless_place_after(place, entry)
  for track in place.tracks {
    moved = try @track_after(track, entry)
    if not moved.is_in_step(next) {
      next.tracks.push(moved)
    } else if not @has_same_rest(moved, next) {
      return none
    }
  }

  next
}

// A bare entry has only commands, and no part. It's only used where it's needed, which may not
// show until later. So for each one that hasn't shown it yet, `without_bare` has the place that the
// remaining entries would have got to.
pub data Progress { place: Place, follows_bare: Bool = false, without_bare: List<Place> = [] }

pub fn Progress.has_begun(self) -> Bool { @place.has_part or @follows_bare }

// This grows with every entry.
pub fn Progress.rank(self) -> (Int, Bool, Bool) { (@place.at, @place.has_part, @follows_bare) }

// Returns none if an offered outline can't have this entry next.
pub fn Goal.progress_after(self, progress: Progress, entry: [Step]) -> Progress? {
  claim if result is some(next) { @leads(progress.place, entry, next.place) }

  bare = is_bare(entry)
  if bare and progress.follows_bare { return none }
  if entry is [:part(_, "")] and progress.place.flow.gap == :tight { return none }
  place = try @place_after(progress.place, entry)

  // Entries that have left in a space can never make up for it.
  var without_bare = progress.without_bare.filter_map(other => @place_after(other, entry))
  without_bare.retain(other => other.at == place.at)
  if bare { without_bare.push(progress.place) }
  if without_bare.has(place) { return none }
  Progress { place, follows_bare: bare, without_bare }
}

// Whether an offered outline can end here.
pub fn Goal.is_reached(self, progress: Progress) -> Bool {
  claim if result { progress.has_begun() and @is_met_from(progress.place, []) }

  progress.has_begun()
    and @is_met_at(progress.place)
    and not progress.without_bare.any(other => @is_met_at(other))
}
