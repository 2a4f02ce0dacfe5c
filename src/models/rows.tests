// What all of the models share: dictionaries as one plain list of rows, ways to draw them,
// longest match and the order of outlines.
import json
import random
import ../dictionary { Dictionary, Layer }
import ../requests { check_request }
import ../stack { Stack }
import ../stroke { Outline, Stroke, parse_outline }
import ../translate { Piece }

// The models' own spelling of an outline.
pub fn steno(outline: [Stroke]) -> Text { outline.map(stroke => stroke_in_steno(stroke)).join("/") }

fn stroke_in_steno(stroke: Stroke) -> Text {
  (left, middle, right) = (keys_in(stroke, 0, 8), keys_in(stroke, 8, 13), keys_in(stroke, 13, 23))
  if middle.is_empty() and not right.is_empty() { "{left}-{right}" } else { left + middle + right }
}

fn keys_in(stroke: Stroke, from: Int, to: Int) -> Text {
  var letters = ""
  for place in from..to {
    if ((stroke.bits >> place) & 1) == 1 { letters.push("#STKPWHRAO*EUFRPBLGTSDZ"[place]) }
  }

  letters
}

// Returns the strokes with these spellings, which have a slash between each two. The real parser
// isn't trusted to have read them rightly.
pub fn strokes_spelled(written: Str) -> List<Stroke> {
  strokes = parse_outline(written) catch _ { panic("a model's strokes can be read") }
  if steno(strokes) != written { panic("a model's strokes were misread") }
  strokes
}

// Each has more keys than the one before, and would be another stroke without its hyphen.
const three_strokes = strokes_spelled("-T/S-T/ST-P")

const highest_first: List<Layer> = [:case, :personal, :base]

pub data Row { layer: Layer, outline: Outline, text: Text }

// The request to check this row as a proposal.
pub fn Row.proposed(self) -> json.Writer {
  check_request(steno(@outline), @text).put("dictionary", @layer)
}

pub fn random_row(edit rng: random.Rng, texts: [Text], alphabet: [Stroke] = three_strokes) -> Row {
  var outline = Outline()
  for _ in 0..[1, 1, 2, 2, 3][rng.below(5)] { outline.push(alphabet[rng.below(alphabet.size)]) }

  Row { layer: highest_first[rng.below(3)], outline, text: texts[rng.below(texts.size)] }
}

pub fn with_row(rows: [Row], row: Row) -> List<Row> {
  rows.filter(other => other.layer != row.layer or other.outline != row.outline) + [row]
}

pub fn random_rows(
  edit rng: random.Rng,
  texts: [Text],
  alphabet: [Stroke] = three_strokes,
) -> List<Row> {
  var rows = List<Row>()
  for _ in 0..rng.below(20) { rows = with_row(rows, random_row(edit rng, texts, alphabet)) }

  rows
}

// A base dictionary with one entry for each stroke, so that any entries can be written together.
pub fn random_row_for_each(edit rng: random.Rng, texts: [Text], strokes: [Stroke]) -> List<Row> {
  strokes.map(stroke => Row { layer: :base, outline: [stroke], text: texts[rng.below(texts.size)] })
}

pub fn stack_from(rows: [Row]) -> Stack {
  var stack = Stack()
  for layer in highest_first {
    var dictionary = Dictionary(layer)
    for row in rows.filter(row => row.layer == layer) { dictionary.add(row.outline, row.text) }
    stack.add(dictionary)
  }

  stack
}

// Five strokes are enough for one entry to begin on the last stroke of another.
pub fn every_outline(alphabet: [Stroke] = three_strokes) -> List<Outline> {
  var outlines: List<Outline> = [[]]
  for size in 0..5 {
    for shorter in outlines.filter(outline => outline.size == size) {
      for stroke in alphabet { outlines.push(shorter + [stroke]) }
    }
  }

  outlines[1..]
}

// Returns the entries that the strokes are read as, or none if a stroke is left over.
pub fn reading(rows: [Row], outline: [Stroke]) -> List<Row>? {
  if outline.is_empty() { return [] }
  for size in reverse 1..=outline.size {
    for layer in highest_first {
      for row in rows {
        if row.layer == layer and row.outline == outline[..size] {
          rest = try reading(rows, outline[size..])
          return [row] + rest
        }
      }
    }
  }

  none
}

// Like `reading`, but keeps a stroke that begins no entry as steno, and carries on.
pub fn pieces_of(rows: [Row], outline: [Stroke]) -> List<Piece> {
  if outline.is_empty() { return [] }
  best = rows
    .filter(row => row.outline == outline.first_items(row.outline.size))
    .min_by(row => (-row.outline.size, row.layer != :case, row.layer != :personal))
  first = match best {
    some(row) => Piece { outline: row.outline, text: row.text, source: :entry(row.layer) }
    none => Piece { outline: outline[..1], text: steno(outline[..1]), source: :steno }
  }

  [first] + pieces_of(rows, outline[first.outline.size..])
}

// The fewest strokes come first, and then the fewest keys.
pub fn easiest_first(outlines: [Outline]) -> List<Outline> {
  outlines.sorted_by(
    outline => (outline.size, outline.sum(stroke => stroke.bits.count_ones()), outline[..])
  )
}
