// Outlines for a phrase. Each has to print the phrase, and leave the words on either side alone,
// apart from what punctuation may do.
part proofs/write

import ./commands { Step }
import ./format { Flow, after_word, cased, flow_after, format, formats_in_turn, printed }
import ./goal { Goal, Rest }
import ./place { Place, finished_after_moving, gap_only_leads }
import ./punctuation { ends_with_punctuation, starts_with_punctuation }
import ./stack { Stack }
import ./stroke { Outline, has_one_reading, parse_outline, spell, spells_outline }
import ./suggest { suggest, writes }
import ./translate { translate }

// Returns the spellings of the easiest `limit` outlines, easiest first.
pub fn offers_for(stack: Stack, phrase: Text, limit: Size) -> List<Text> {
  claim every written in result { reads_back(stack, written, phrase) }

  suggest(stack, WriteGoal { text: phrase }, limit).map(outline => spell(outline))
}

pub data WriteGoal { text: Text }

fn WriteGoal.allows_start(self, has_space_before: Bool) -> Bool {
  has_space_before or starts_with_punctuation(@text)
}

fn WriteGoal.allows_end(self, flow: Flow) -> Bool {
  flow.gap != :tight and (flow.casing == :unchanged or ends_with_punctuation(@text))
}

pub WriteGoal is Goal {
  State = Place

  fn phrase(self) -> Str { @text }

  fn place_of(place: Place) -> Place { place }

  fn start(self) -> Place { Place {} }

  spec fn is_met_from(self, place: Place, steps: [Step]) -> Bool {
    place.is_finished_by(@text, steps)
      and (place.has_part or @allows_start(printed(place.cursor.flow, steps) != @text.bytes))
      and @allows_end(flow_after(place.cursor.flow, steps))
  }

  fn is_met_at(self, place: Place) -> Bool {
    place.is_at_end(@text)
      and (place.has_part or @allows_start(false))
      and @allows_end(place.cursor.flow)
  }

  fn state_after(self, place: Place, entry: [Step]) -> Place? {
    next = try place.after(@text, entry)
    if next.has_part and not place.has_part {
      has_space_before = format(place.cursor.flow, entry).text.size > next.cursor.at
      if not @allows_start(has_space_before) { return none }
    }

    proof leads_by_moving(self, place, entry, next)
    next
  }
}

// Whether an outline, as it's written in a reply, meets the goal for the phrase.
pub spec fn reads_back(stack: Stack, written: [u8], phrase: Text) -> Bool {
  any outline: Outline {
    spells_outline(written, outline) and writes(stack, outline, WriteGoal { text: phrase })
  }
}

pub proof fn offers_translate_back(stack: Stack, written: Str, phrase: Text) {
  require reads_back(stack, written, phrase)

  claim translate(stack, parse_outline(written)).is_complete
  claim translate(stack, parse_outline(written)).text == phrase

  has_one_reading(written)
}

// What follows a plain word when these steps come next, and then a second plain word.
pub spec fn between_words(steps: [Step], second: Text) -> [u8] {
  printed(after_word, steps + [:part(:plain, second)])
}

// The phrase has a space on each side and the second word stays as it is, unless punctuation at
// that end allows otherwise. Even then, the second word keeps its space.
pub proof fn neighbors_are_left_alone(phrase: Text, steps: [Step], second: Text) {
  require WriteGoal { text: phrase }.is_met_from(WriteGoal { text: phrase }.start(), steps)

  spec casing = flow_after(after_word, steps).casing
  spec joined = phrase.bytes + [' '] + cased(casing, second)
  claim between_words(steps, second) == [' '] + joined
    or (between_words(steps, second) == joined and starts_with_punctuation(phrase))
  claim cased(casing, second) == second.bytes or ends_with_punctuation(phrase)

  formats_in_turn(after_word, steps, [:part(:plain, second)])
  gap_only_leads(after_word, steps)
}
