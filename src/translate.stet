// From strokes to text.
import ./dictionary { Layer }
import ./stack { Stack }
import ./stroke { Outline, Stroke }

// The strokes that one entry took. A stroke that begins no entry has no layer, and its text is its
// own spelling.
pub data Piece { outline: Outline, text: Text, layer: Layer? }

// It's complete if an entry took every stroke.
pub data Translation { text: Text, is_complete: Bool, pieces: List<Piece> }

// Whether taking the longest match, again and again from the left, uses up the strokes.
pub spec fn is_readable(stack: Stack, strokes: [Stroke]) -> Bool {
  decreases strokes.size

  size = stack.longest_match(strokes)
  if size == 0 { strokes.is_empty() } else { is_readable(stack, strokes[size..]) }
}

// The texts of those matches, with a space between each two.
pub spec fn meaning(stack: Stack, strokes: [Stroke]) -> [u8] {
  decreases strokes.size

  size = stack.longest_match(strokes)
  if size == 0 { return [] }
  entry = stack.lookup(strokes[..size]) else return []
  if size == strokes.size { return entry.text.bytes }
  entry.text.bytes + [' '] + meaning(stack, strokes[size..])
}

fn first_piece(stack: Stack, strokes: [Stroke]) -> Piece {
  require not strokes.is_empty()

  outline = strokes[..max(stack.longest_match(strokes), 1)]
  match stack.lookup(outline) {
    some(entry) => Piece { outline, text: entry.text, layer: entry.layer }
    none => Piece { outline, text: strokes[0].spelling(), layer: none }
  }
}

pub fn translate(stack: Stack, strokes: [Stroke]) -> Translation {
  claim result.is_complete == is_readable(stack, strokes)
  claim if result.is_complete { result.text.bytes == meaning(stack, strokes) }

  // No stroke is lost, repeated or moved.
  claim result.pieces.flat_map(piece => piece.outline) == strokes

  var text = "", is_complete = true, pieces = List<Piece>(), rest = strokes
  while not rest.is_empty() {
    invariant is_readable(stack, strokes) == (is_complete and is_readable(stack, rest))
    invariant if is_complete { text.bytes + meaning(stack, rest) == meaning(stack, strokes) }

    piece = first_piece(stack, rest)
    rest = rest[piece.outline.size..]
    text.add(piece.text)
    if not rest.is_empty() { text.push(' ') }
    if piece.layer is none { is_complete = false }
    pieces.push(piece)
  }

  Translation { text, is_complete, pieces }
}
