// How far some entries have got through a text that they have to print.
part proofs/place

import ./commands { Step }
import ./format { Flow, after_word, flow_after, format, formats_in_turn, printed, step_flow }

// How many of the text's bytes have been printed, and the flow after them.
pub data Cursor { at: Size = 0, flow: Flow }

pub spec fn Cursor.is_finished_by(self, text: [u8], steps: [Step]) -> Bool {
  @at <= text.size and printed(@flow, steps) == text[@at..]
}

// Whether the entry prints the text from here to there.
pub spec fn Cursor.moves(self, text: [u8], entry: [Step], to: Cursor) -> Bool {
  to.flow == flow_after(@flow, entry)
    and @at <= to.at <= text.size
    and printed(@flow, entry) == text[@at..to.at]
}

// Returns none if the entry doesn't print what comes next.
pub fn Cursor.after(self, text: [u8], entry: [Step]) -> Cursor? {
  claim if result is some(next) { @moves(text, entry, next) }

  written = format(@flow, entry)
  if not text[@at..].starts_with(written.text) { return none }
  Cursor { at: @at + written.text.size, flow: written.flow }
}

// A cursor in a phrase that's written after a plain word. Any space in front of the first part
// isn't in the phrase, so it matters whether there has been a part yet.
pub data Place { cursor: Cursor = Cursor { flow: after_word }, has_part: Bool = false }

pub spec fn Place.is_finished_by(self, phrase: [u8], steps: [Step]) -> Bool {
  if @has_part {
    @cursor.is_finished_by(phrase, steps)
  } else {
    printed(Flow { ..@cursor.flow, gap: :tight }, steps) == phrase
  }
}

pub fn Place.is_at_end(self, phrase: [u8]) -> Bool {
  claim result == @is_finished_by(phrase, [])

  if @has_part { @cursor.at == phrase.size } else { phrase.is_empty() }
}

// Whether the entry prints the phrase from here to there.
pub spec fn Place.moves(self, phrase: [u8], entry: [Step], to: Place) -> Bool {
  to.cursor.flow == flow_after(@cursor.flow, entry)
    and to.has_part == (@has_part or not has_no_part(entry))
    and if @has_part {
      @cursor.moves(phrase, entry, to.cursor)
    } else {
      not to.has_part
        or Cursor { flow: Flow { ..@cursor.flow, gap: :tight } }.moves(phrase, entry, to.cursor)
    }
}

// Returns none if the entry doesn't print what comes next.
pub fn Place.after(self, phrase: [u8], entry: [Step]) -> Place? {
  claim if result is some(next) { @moves(phrase, entry, next) }

  if @has_part {
    return Place { cursor: try @cursor.after(phrase, entry), has_part: true }
  }

  if is_bare(entry) {
    return Place { cursor: Cursor { flow: format(@cursor.flow, entry).flow } }
  }

  proof gap_only_leads(@cursor.flow, entry)
  unspaced = Cursor { flow: Flow { ..@cursor.flow, gap: :tight } }
  Place { cursor: try unspaced.after(phrase, entry), has_part: true }
}

pub spec fn has_no_part(steps: [Step]) -> Bool {
  every step in steps { step is not :part(_, _) }
}

// A bare entry, such as `{^}` or `{-|}`, has only commands and prints nothing.
pub fn is_bare(entry: [Step]) -> Bool {
  claim result == has_no_part(entry)

  entry.all(step => step is not :part(_, _))
}
