// What a proposed entry would do to the things that can be written today.
import ./dictionary { Dictionary, Layer }
import ./stack { Entry, Stack }
import ./stroke { Outline, Stroke, effort }
import ./translate { Translation, translate }

pub data Proposal { layer: Layer, outline: Outline, text: Text } where not outline.is_empty()

// How a proposal stands to the entry that its outline has today.
pub type Standing = new | replaces(Entry) | hidden_by(Entry)

// A sequence of words that the proposal would swallow, in whole or in part.
pub data Capture { outline: Outline, before: Translation, after: Translation }

// Returns the dictionaries as they would be with this entry.
pub fn Proposal.added_to(self, stack: Stack) -> Stack {
  var addition = Dictionary(@layer), changed = stack
  addition.add(@outline, @text)
  changed.add(addition)
  changed
}

pub fn Proposal.standing(self, stack: Stack) -> Standing {
  claim (result is :hidden_by(_)) == any dictionary in stack.dictionaries {
    dictionary.layer.is_above(@layer) and dictionary.texts.has(@outline)
  }

  entry = stack.lookup(@outline) else return :new
  if entry.layer.is_above(@layer) { :hidden_by(entry) } else { :replaces(entry) }
}

// Returns every capture, the most familiar first.
pub fn Proposal.captures(self, stack: Stack) -> List<Capture> {
  changed = @added_to(stack)
  var captures = List<Capture>()
  for outline in overlapping_sequences(stack, @outline) {
    capture = Capture {
      outline,
      before: translate(stack, outline),
      after: translate(changed, outline),
    }

    if @swallows(capture) { captures.push(capture) }
  }

  captures.sort_by(capture => capture.rank())
  captures
}

// Returns the outline, and each way to continue it by finishing an entry that begins inside it.
fn overlapping_sequences(stack: Stack, outline: [Stroke]) -> Set<Outline> {
  var sequences = Set<Outline>()
  sequences.add(outline)
  for split in 1..outline.size {
    for dictionary in stack.dictionaries {
      for last in dictionary.outlines_starting_with(outline[split..]) {
        sequences.add(outline[..split] + last)
      }
    }
  }

  sequences
}

fn Proposal.swallows(self, candidate: Capture) -> Bool {
  Capture { outline, before, after } = candidate
  if not before.is_complete { return false }
  if outline == @outline { return before.text != after.text }

  // An entry that would be cut in two counts even if these words come out the same, since its
  // leftover strokes can then join whatever she writes next.
  last = before.pieces.last() else panic("strokes translate to at least one piece")
  0 < outline.size - last.outline.size < @outline.size
}

// Changed words come first. Then come short sequences, and among those, ones with her own entries.
fn Capture.rank(self) -> (Bool, Int, Bool, (Int, Int, [Stroke])) {
  is_all_base = @before.pieces.all(piece => piece.layer == :base)
  (@before.text == @after.text, @outline.size, is_all_base, effort(@outline))
}
