// A capture's `instead`: an outline that reads just as the captured strokes did, whatever is
// written on either side.
//
// Earlier text can only affect an outline through the flow that it leaves. So the outline has to
// match the captured strokes' reading after each flow, and a track follows it through each.
part proofs/instead

import ./commands { Casing, Step }
import ./format {
  Flow, Formatted, Gap, after_word, alike_between, are_alike, at_start, flow_after, format,
  formats_in_turn, printed,
}
import ./goal { Goal, Rest }
import ./place { Cursor, Place, finished_after_moving }
import ./stack { Stack }
import ./stroke { Outline, has_one_reading, parse_outline, spell, spells_outline }
import ./suggest { suggest }
import ./translate { is_readable, meaning, translate }

// Returns the outline's spelling, or none if no outline would do.
pub fn easiest_instead(stack: Stack, captured: [Step]) -> Text? {
  claim if result is some(written) { reads_like(stack, written, captured) }

  goal = InsteadGoal(captured)
  easiest = try suggest(stack, goal, 1).first()
  proof insteads_are_alike(goal, captured, meaning(stack, easiest))
  spell(easiest)
}

// Whether an outline, as it's written in a reply, reads as these steps do, whatever is around it.
pub spec fn reads_like(stack: Stack, written: [u8], steps: [Step]) -> Bool {
  any outline: Outline {
    spells_outline(written, outline)
      and is_readable(stack, outline)
      and are_alike(meaning(stack, outline), steps)
  }
}

// An `instead` gives the text that the captured strokes gave, between any steps or none.
pub proof fn insteads_read_as_before(
  stack: Stack,
  written: Str,
  captured: [Step],
  left: [Step],
  right: [Step],
) {
  require reads_like(stack, written, captured)

  spec back = translate(stack, parse_outline(written))
  claim back.is_complete and back.text.bytes == printed(at_start, captured)
  claim printed(at_start, left + back.steps + right) == printed(at_start, left + captured + right)

  has_one_reading(written)
  alike_between(left, back.steps, captured, right)
}

// What the captured strokes gave.
pub data InsteadGoal {
  text: Text,                      // when they were written alone
  last_flow: Flow,                 // when they were written after a plain word
  readings: Map<Flow, Formatted>,  // after each flow
}

pub fn InsteadGoal.new(captured: [Step]) -> InsteadGoal {
  claim result.has_readings_of(captured)

  var readings = Map<Flow, Formatted>()
  for gap in Gap.all {
    for casing in Casing.all {
      start = Flow { gap, casing }
      readings[start] = format(start, captured)
    }
  }

  InsteadGoal { text: readings[at_start].text, last_flow: readings[after_word].flow, readings }
}

pub spec fn InsteadGoal.has_readings_of(self, captured: [Step]) -> Bool {
  every start: Flow {
    @readings.get(start) is some(reading)
      and reading.text.bytes == printed(start, captured)
      and reading.flow == flow_after(start, captured)
  }
}

// Where some entries have got to in one of the readings, when they're written after `start`.
pub data Track { start: Flow, cursor: Cursor }

// A track is dropped once it's in step with the place, which is usually after one part. From there
// on, the search is as quick as one for `write`.
pub data TrackedPlace { place: Place = Place {}, tracks: List<Track> }

pub InsteadGoal is Goal {
  State = TrackedPlace

  fn phrase(self) -> Str { @text }

  fn place_of(state: TrackedPlace) -> Place { state.place }

  fn start(self) -> TrackedPlace {
    TrackedPlace {
      tracks: @readings.map((start, _) => Track { start, cursor: Cursor { flow: start } }),
    }
  }

  spec fn is_met_from(self, state: TrackedPlace, steps: [Step]) -> Bool {
    state.place.is_finished_by(@text, steps)
      and flow_after(state.place.cursor.flow, steps) == @last_flow
      and every track in state.tracks { @finishes(track, steps) }
  }

  fn is_met_at(self, state: TrackedPlace) -> Bool {
    state.place.is_at_end(@text)
      and state.place.cursor.flow == @last_flow
      and state.tracks.all(track => {
        reading = @readings[track.start]
        track.cursor == Cursor { at: reading.text.size, flow: reading.flow }
      })
  }

  fn state_after(self, state: TrackedPlace, entry: [Step]) -> TrackedPlace? {
    place = try state.place.after(@text, entry)
    next = TrackedPlace { place, tracks: try @tracks_after(state.tracks, entry, place) }
    proof leads_by_keeping_up(self, state, entry, next)
    next
  }
}

// Whether these steps write the rest of the track's reading, and leave the flow as it does.
pub spec fn InsteadGoal.finishes(self, track: Track, steps: [Step]) -> Bool {
  @readings.get(track.start) is some(reading)
    and track.cursor.is_finished_by(reading.text, steps)
    and flow_after(track.cursor.flow, steps) == reading.flow
}

// Returns the tracks that still have to be followed after the entry, which leads to `place`, or
// none if the entry strays from a reading.
fn InsteadGoal.tracks_after(self, tracks: [Track], entry: [Step], place: Place) -> List<Track>? {
  claim if result is some(kept) {
    every track in tracks { @keeps_up(track, entry, place, kept) }
  }

  var kept = List<Track>()
  for track in tracks {
    moved = Track { ..track, cursor: try track.cursor.after(@readings[track.start].text, entry) }
    if not moved.is_in_step(place) {
      kept.push(moved)
    } else if not @has_same_rest(moved, place) {
      return none
    }
  }

  kept
}

// Whether all further entries will print the same on this track as they do from the place.
fn Track.is_in_step(self, place: Place) -> Bool {
  place.has_part and @cursor.flow == place.cursor.flow
}

// Whether the track has the same text left to write as the place has, and the same flow to end in.
fn InsteadGoal.has_same_rest(self, track: Track, place: Place) -> Bool {
  @readings.get(track.start) is some(reading)
    and reading.flow == @last_flow
    and track.cursor.at <= reading.text.size
    and place.cursor.at <= @text.size
    and reading.text.bytes[track.cursor.at..] == @text.bytes[place.cursor.at..]
}
