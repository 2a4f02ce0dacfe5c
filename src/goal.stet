// What an offered outline has to do, and which entries can take it a step further.
part proofs/goal

import ./commands { Casing, Step }
import ./format {
  Flow, Formatted, Gap, after_word, are_alike, at_start, cased, flow_after, format, formats_in_turn,
  printed,
}
import ./place { Cursor, Place, finished_after_moving, gap_only_leads, is_bare }
import ./punctuation { ends_with_punctuation, starts_with_punctuation }

// An `instead` has to match `readings`, which has what the captured strokes gave after each flow.
// With none, the words on either side are left alone, apart from what punctuation may do.
pub data Goal { phrase: Text, readings: Map<Flow, Formatted> = Map() }

pub spec fn Goal.has_readings_of(self, captured: [Step]) -> Bool {
  every start: Flow {
    @readings.get(start) is some(reading)
      and reading.text.bytes == printed(start, captured)
      and reading.flow == flow_after(start, captured)
  }
}

pub fn Goal.in_place_of(captured: [Step]) -> Goal {
  claim result.has_readings_of(captured)

  var readings = Map<Flow, Formatted>()
  for gap in Gap.all {
    for casing in Casing.all {
      start = Flow { gap, casing }
      readings[start] = format(start, captured)
    }
  }

  Goal { phrase: readings[at_start].text, readings }
}

fn Goal.allows_start(self, has_space_before: Bool) -> Bool {
  has_space_before or not @readings.is_empty() or starts_with_punctuation(@phrase)
}

fn Goal.allows_end(self, flow: Flow) -> Bool {
  if @readings.get(after_word) is some(reading) { return flow == reading.flow }
  flow.gap != :tight and (flow.casing == :unchanged or ends_with_punctuation(@phrase))
}

// Where some entries have got to in one of the readings, when they're written after `start`.
pub data Track { start: Flow, cursor: Cursor }

// `tracks` follows the entries through each reading, for as long as what came before them can still
// matter.
pub data State { place: Place = Place {}, tracks: List<Track> = [] }

pub fn Goal.start(self) -> State {
  State { tracks: @readings.map((start, _) => Track { start, cursor: Cursor { flow: start } }) }
}

// Whether these steps write the rest of the track's reading, and leave the flow as it does.
pub spec fn Goal.finishes(self, track: Track, steps: [Step]) -> Bool {
  @readings.get(track.start) is some(reading)
    and track.cursor.is_finished_by(reading.text, steps)
    and flow_after(track.cursor.flow, steps) == reading.flow
}

// Whether these steps write the rest of the phrase, and treat the words around it as they should.
pub spec fn Goal.is_met_from(self, state: State, steps: [Step]) -> Bool {
  State { place, tracks } = state
  place.is_finished_by(@phrase, steps)
    and (place.has_part or @allows_start(printed(place.cursor.flow, steps) != @phrase.bytes))
    and @allows_end(flow_after(place.cursor.flow, steps))
    and every track in tracks { @finishes(track, steps) }
}

// What follows a plain word when these steps come next, and then a second plain word.
pub spec fn between_words(steps: [Step], second: Text) -> [u8] {
  printed(after_word, steps + [:part(:plain, second)])
}

// The phrase has a space on each side and the second word stays as it is, unless punctuation at
// that end allows otherwise. Even then, the second word keeps its space.
pub proof fn neighbors_are_left_alone(phrase: Text, steps: [Step], second: Text) {
  require Goal { phrase }.is_met_from(Goal { phrase }.start(), steps)

  spec casing = flow_after(after_word, steps).casing
  spec joined = phrase.bytes + [' '] + cased(casing, second)
  claim between_words(steps, second) == [' '] + joined
    or (between_words(steps, second) == joined and starts_with_punctuation(phrase))
  claim cased(casing, second) == second.bytes or ends_with_punctuation(phrase)

  formats_in_turn(after_word, steps, [:part(:plain, second)])
  gap_only_leads(after_word, steps)
}

// Steps that meet the goal for some captured ones can stand for them anywhere.
pub proof fn stand_ins_are_alike(goal: Goal, captured: [Step], steps: [Step]) {
  require goal.has_readings_of(captured), goal.is_met_from(goal.start(), steps)

  claim are_alike(steps, captured)
}

fn Goal.is_met_at(self, state: State) -> Bool {
  claim result == @is_met_from(state, [])

  State { place, tracks } = state
  place.is_at_end(@phrase)
    and (place.has_part or @allows_start(false))
    and @allows_end(place.cursor.flow)
    and tracks.all(track => {
      reading = @readings[track.start]
      track.cursor == Cursor { at: reading.text.size, flow: reading.flow }
    })
}

// Whether all further entries will print the same on this track as they do from the place.
fn Track.is_in_step(self, place: Place) -> Bool {
  place.has_part and @cursor.flow == place.cursor.flow
}

// Whether the track has the same text left to write as the place has, and the same flow to end in.
fn Goal.has_same_rest(self, track: Track, place: Place) -> Bool {
  @readings.get(track.start) is some(reading)
    and @readings.get(after_word)?.flow == reading.flow
    and track.cursor.at <= reading.text.size
    and place.cursor.at <= @phrase.size
    and reading.text.bytes[track.cursor.at..] == @phrase.bytes[place.cursor.at..]
}

// Whether the entry takes the phrase and every track from one state to the other.
pub spec fn Goal.leads(self, from: State, entry: [Step], to: State) -> Bool {
  from.place.moves(@phrase, entry, to.place)
    and (from.place.has_part
      or not to.place.has_part
      or @allows_start(printed(from.place.cursor.flow, entry).size > to.place.cursor.at))
    and every track in from.tracks { @keeps_up(track, entry, to) }
}

spec fn Goal.keeps_up(self, track: Track, entry: [Step], to: State) -> Bool {
  @readings.get(track.start) is some(reading) and any next: Track {
    next.start == track.start
      and track.cursor.moves(reading.text, entry, next.cursor)
      and (to.tracks.has(next) or (next.is_in_step(to.place) and @has_same_rest(next, to.place)))
  }
}

// A track is dropped once it's in step, which is usually after one part. From there on, the search
// for an `instead` is as quick as one for `write`.
fn Goal.state_after(self, state: State, entry: [Step]) -> State? {
  claim if result is some(next) { @leads(state, entry, next) }

  place = try state.place.after(@phrase, entry)
  if place.has_part and not state.place.has_part {
    has_space_before = format(state.place.cursor.flow, entry).text.size > place.cursor.at
    if not @allows_start(has_space_before) { return none }
  }

  var tracks = List<Track>()
  for track in state.tracks {
    moved = Track { ..track, cursor: try track.cursor.after(@readings[track.start].text, entry) }
    if not moved.is_in_step(place) {
      tracks.push(moved)
    } else if not @has_same_rest(moved, place) {
      return none
    }
  }

  State { place, tracks }
}

// A bare entry is only used where it's needed, which may not show until later. So for each one that
// hasn't shown it yet, `without_bare` has the state that the remaining entries would have got to.
pub data Progress { state: State, follows_bare: Bool = false, without_bare: List<State> = [] }

pub fn Progress.has_begun(self) -> Bool { @state.place.has_part or @follows_bare }

// This grows with every entry.
pub fn Progress.rank(self) -> (Int, Bool, Bool) {
  (@state.place.cursor.at, @state.place.has_part, @follows_bare)
}

// Returns none if an offered outline can't have this entry next.
pub fn Goal.progress_after(self, progress: Progress, entry: [Step]) -> Progress? {
  claim if result is some(next) { @leads(progress.state, entry, next.state) }

  bare = is_bare(entry)
  if bare and progress.follows_bare { return none }
  if entry is [:part(_, "")] and progress.state.place.cursor.flow.gap == :tight { return none }
  state = try @state_after(progress.state, entry)

  // Entries that have left in a space can never make up for it.
  var without_bare = progress.without_bare.filter_map(other => @state_after(other, entry))
  without_bare.retain(other => other.place.cursor.at == state.place.cursor.at)
  if bare { without_bare.push(progress.state) }
  if without_bare.has(state) { return none }
  Progress { state, follows_bare: bare, without_bare }
}

// Whether an offered outline can end here.
pub fn Goal.is_reached(self, progress: Progress) -> Bool {
  claim if result { progress.has_begun() and @is_met_from(progress.state, []) }

  progress.has_begun()
    and @is_met_at(progress.state)
    and not progress.without_bare.any(other => @is_met_at(other))
}
