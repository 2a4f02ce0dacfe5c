// From strokes to text.
import ./commands { Step, steps_of }
import ./dictionary { Layer }
import ./format { Flow, at_start, format, printed }
import ./number { digits_of, is_number_stroke, pressed_digits }
import ./stack { Entry, Stack }
import ./stroke { Outline, Stroke, spells }

pub type Source = entry(Layer) | number | steno

// The strokes that one entry took, and its text as it's written. For a stroke that begins no entry,
// the text is its digits if it's a number stroke, and otherwise its own spelling.
pub data Piece { outline: Outline, text: Text, source: Source }

// It's complete if no stroke is left as steno.
pub data Translation { text: Text, is_complete: Bool, pieces: List<Piece>, steps: List<Step> }

pub fn Piece.steps(self) -> List<Step> {
  match @source {
    :entry(_) => steps_of(@text)
    :number => [:part(:glued, @text)]
    :steno => [:part(:steno, @text)]
  }
}

// Whether taking the longest match, again and again from the left, uses up the strokes.
pub spec fn is_readable(stack: Stack, strokes: [Stroke]) -> Bool {
  decreases strokes.size

  size = stack.longest_match(strokes)
  if size == 0 { strokes.is_empty() } else { is_readable(stack, strokes[size..]) }
}

// The steps of those matches.
pub spec fn meaning(stack: Stack, strokes: [Stroke]) -> [Step] {
  decreases strokes.size

  size = stack.longest_match(strokes)
  if size == 0 { return [] }
  stack.steps_for(strokes[..size]) + meaning(stack, strokes[size..])
}

// The strokes of the last of those matches.
pub spec fn last_match(stack: Stack, strokes: [Stroke]) -> [Stroke] {
  decreases strokes.size

  claim result.size <= strokes.size and result == strokes[strokes.size - result.size..]
  claim if is_readable(stack, strokes) and not strokes.is_empty() { stack.matches(result) }

  size = stack.longest_match(strokes)
  if size == 0 or size == strokes.size { strokes } else { last_match(stack, strokes[size..]) }
}

// Whether this position is at the start of the strokes, or at the end of one of those matches.
pub spec fn is_boundary(stack: Stack, strokes: [Stroke], at: Int) -> Bool {
  decreases strokes.size

  claim if result { 0 <= at <= strokes.size }

  size = stack.longest_match(strokes)
  at == 0 or (0 < size <= at and is_boundary(stack, strokes[size..], at - size))
}

// Whether the piece is the visible entry for the longest match at this position, or else the one
// stroke there, in digits or in steno.
pub spec fn is_piece_at(stack: Stack, strokes: [Stroke], at: Int, piece: Piece) -> Bool {
  if not (0 <= at < strokes.size) { return false }
  rest = strokes[at..]
  size = stack.longest_match(rest)
  if size == 0 {
    piece.source == :steno and piece.outline == rest[..1] and spells(piece.text, rest[0])
  } else if stack.lookup(rest[..size]) is some(entry) {
    piece.source == :entry(entry.layer)
      and piece.outline == rest[..size]
      and piece.text == entry.text
  } else {
    piece.source == :number
      and piece.outline == rest[..1]
      and is_number_stroke(rest[0])
      and piece.text.bytes == pressed_digits(rest[0])
  }
}

pub spec fn stroke_count(pieces: [Piece]) -> Int { pieces.sum(piece => piece.outline.size) }

fn first_piece(stack: Stack, strokes: [Stroke]) -> Piece {
  require not strokes.is_empty()

  claim is_piece_at(stack, strokes, 0, result)

  outline = strokes[..max(stack.longest_match(strokes), 1)]
  if stack.lookup(outline) is some(entry) {
    return Piece { outline, text: entry.text, source: :entry(entry.layer) }
  }

  match digits_of(strokes[0]) {
    some(digits) => Piece { outline, text: digits, source: :number }
    none => Piece { outline, text: strokes[0].spelling(), source: :steno }
  }
}

pub fn translate(stack: Stack, strokes: [Stroke]) -> Translation {
  claim result.is_complete == is_readable(stack, strokes)
  claim if result.is_complete { result.steps == meaning(stack, strokes) }
  claim if result.is_complete and not strokes.is_empty() {
    result.pieces.last() is some(last) and last.outline == last_match(stack, strokes)
  }

  // No stroke is lost, repeated or moved.
  claim result.pieces.flat_map(piece => piece.outline) == strokes

  // These hold even if some strokes have no entry.
  claim result.text.bytes == printed(at_start, result.steps)
  claim result.steps == result.pieces.flat_map(piece => piece.steps())
  claim result.is_complete == result.pieces.all(piece => piece.source != :steno)
  claim every i, piece in result.pieces {
    is_piece_at(stack, strokes, stroke_count(result.pieces[..i]), piece)
  }

  var steps = List<Step>(), is_complete = true, pieces = List<Piece>(), rest = strokes
  while not rest.is_empty() {
    invariant is_readable(stack, strokes) == (is_complete and is_readable(stack, rest))
    invariant if is_complete { steps + meaning(stack, rest) == meaning(stack, strokes) }
    invariant 0 <= stroke_count(pieces) <= strokes.size and rest == strokes[stroke_count(pieces)..]

    invariant if is_complete and not rest.is_empty() {
      last_match(stack, rest) == last_match(stack, strokes)
    }

    invariant if is_complete and rest.is_empty() and pieces.last() is some(last) {
      last.outline == last_match(stack, strokes)
    }

    piece = first_piece(stack, rest)
    rest = rest[piece.outline.size..]
    steps.append(piece.steps())
    if piece.source == :steno { is_complete = false }
    pieces.push(piece)
  }

  Translation { text: format(at_start, steps).text, is_complete, pieces, steps }
}

// A number stroke is never left as steno. If it reads as digits, it prints just those that were
// pressed, whatever comes before it.
pub proof fn numbers_are_as_pressed(
  stack: Stack,
  strokes: [Stroke],
  at: Int,
  piece: Piece,
  flow: Flow,
) {
  require is_piece_at(stack, strokes, at, piece)

  spec digits = pressed_digits(strokes[at])
  claim if is_number_stroke(strokes[at]) { piece.source != :steno }
  claim if piece.source == :number {
    piece.text.bytes == digits
      and (printed(flow, piece.steps()) == digits or printed(flow, piece.steps()) == [' '] + digits)
  }
}

// Anywhere but at a number stroke, the piece is the longest entry there, or else steno.
pub proof fn others_are_read_by_entries(stack: Stack, strokes: [Stroke], at: Int, piece: Piece) {
  require is_piece_at(stack, strokes, at, piece), not is_number_stroke(strokes[at])

  spec rest = strokes[at..]
  claim piece.outline.is_prefix_of(rest)
  claim every size in piece.outline.size + 1..=rest.size { not stack.has(rest[..size]) }
  claim match piece.source {
    :entry(layer) => stack.is_visible(piece.outline, Entry { layer, text: piece.text })
    :number => false
    :steno =>
      piece.outline.size == 1 and not stack.has(piece.outline) and spells(piece.text, rest[0])
  }
}
