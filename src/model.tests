// Compares the searches with slow, plain ones, on random dictionaries. There are only three strokes
// and two words, so entries often hide and overlap each other. These dictionaries have no
// commands, and format_model.tests has those that do.
import json
import random
import ./check { Proposal }
import ./dictionary { Dictionary, Layer }
import ./goal { Goal }
import ./requests { ask, check_request, translate_request, write_request }
import ./stack { Stack }
import ./stroke { Outline, Stroke, parse_outline }
import ./suggest { suggest }
import ./translate { Piece, translate }

// Each has more keys than the one before, and would be another stroke without its hyphen.
const spellings: List<Text> = ["-T", "S-T", "ST-P"]

const strokes: List<Stroke> = [
  Stroke { bits: 0x80000 },
  Stroke { bits: 0x80002 },
  Stroke { bits: 0x8006 },
]

// These are for number_model.tests. The first is the only one that isn't a number stroke.
const spellings_with_bar: List<Text> = ["#K", "#S", "#T", "#ST"]

pub const strokes_with_bar: List<Stroke> = [
  Stroke { bits: 0x9 },
  Stroke { bits: 0x3 },
  Stroke { bits: 0x5 },
  Stroke { bits: 0x7 },
]

const plain_texts: List<Text> = ["a", "a", "b", "b", "a b", "b a", "a a", ""]
const phrases: List<Text> = ["a", "a b", "a  b", "b a a", "a a a", "a b a b", "b b a a b"]
const highest_first: List<Layer> = [:case, :personal, :base]

pub data Row { layer: Layer, outline: Outline, text: Text }

pub fn random_row(
  edit rng: random.Rng,
  texts: [Text] = plain_texts,
  alphabet: [Stroke] = strokes,
) -> Row {
  var outline = Outline()
  for _ in 0..[1, 1, 2, 2, 3][rng.below(5)] { outline.push(alphabet[rng.below(alphabet.size)]) }

  Row { layer: highest_first[rng.below(3)], outline, text: texts[rng.below(texts.size)] }
}

pub fn with_row(rows: [Row], row: Row) -> List<Row> {
  rows.filter(other => other.layer != row.layer or other.outline != row.outline) + [row]
}

pub fn random_rows(
  edit rng: random.Rng,
  texts: [Text] = plain_texts,
  alphabet: [Stroke] = strokes,
) -> List<Row> {
  var rows = List<Row>()
  for _ in 0..rng.below(20) { rows = with_row(rows, random_row(edit rng, texts, alphabet)) }

  rows
}

pub fn stack_from(rows: [Row]) -> Stack {
  var stack = Stack()
  for layer in highest_first {
    var dictionary = Dictionary(layer)
    for row in rows.filter(row => row.layer == layer) { dictionary.add(row.outline, row.text) }
    stack.add(dictionary)
  }

  stack
}

// Five strokes are enough for one entry to begin on the last stroke of another.
pub fn every_outline(alphabet: [Stroke] = strokes) -> List<Outline> {
  var outlines: List<Outline> = [[]]
  for size in 0..5 {
    for shorter in outlines.filter(outline => outline.size == size) {
      for stroke in alphabet { outlines.push(shorter + [stroke]) }
    }
  }

  outlines[1..]
}

// Returns the entries that the strokes are read as, or none if a stroke is left over.
pub fn reading(rows: [Row], outline: [Stroke]) -> List<Row>? {
  if outline.is_empty() { return [] }
  for size in reverse 1..=outline.size {
    for layer in highest_first {
      for row in rows {
        if row.layer == layer and row.outline == outline[..size] {
          rest = try reading(rows, outline[size..])
          return [row] + rest
        }
      }
    }
  }

  none
}

// Like `reading`, but keeps a stroke that begins no entry as steno, and carries on.
pub fn pieces_of(rows: [Row], outline: [Stroke]) -> List<Piece> {
  if outline.is_empty() { return [] }
  best = rows
    .filter(row => row.outline == outline.first_items(row.outline.size))
    .min_by(row => (-row.outline.size, row.layer != :case, row.layer != :personal))
  first = match best {
    some(row) => Piece { outline: row.outline, text: row.text, source: :entry(row.layer) }
    none => Piece { outline: outline[..1], text: steno(outline[..1]), source: :steno }
  }

  [first] + pieces_of(rows, outline[first.outline.size..])
}

pub fn steno(outline: [Stroke]) -> Text {
  (known, written) = (strokes + strokes_with_bar, spellings + spellings_with_bar)
  outline.map(stroke => written[known.find(stroke) else panic("not a model stroke")]).join("/")
}

fn transcript(rows: [Row], outline: [Stroke]) -> Text {
  pieces_of(rows, outline).map(piece => piece.text).join(" ")
}

fn text_of(rows: [Row], outline: [Stroke]) -> Text? {
  (try reading(rows, outline)).map(row => row.text).join(" ")
}

// Returns every way to put entries end to end for the phrase, whether or not it reads back.
fn attempts(rows: [Row], phrase: Str) -> List<Outline> {
  var found = List<Outline>()
  for row in rows {
    if row.text == phrase { found.push_unique(row.outline) }
    rest = phrase.strip_prefix("{row.text} ") else continue
    for ending in attempts(rows, rest) { found.push_unique(row.outline + ending) }
  }

  found
}

// Returns the attempts that read back, easiest first.
fn working_outlines(rows: [Row], phrase: Str) -> List<Outline> {
  attempts(rows, phrase)
    .filter(outline => text_of(rows, outline) == phrase)
    .sorted_by(
      outline => (outline.size, outline.sum(stroke => stroke.bits.count_ones()), outline[..])
    )
}

test "translation agrees with the model" (seed: u32) {
  var rng = random.new(seed)
  rows = random_rows(edit rng)
  stack = stack_from(rows)
  for outline in every_outline() {
    translation = translate(stack, outline)
    expect translation.is_complete == (reading(rows, outline) is not none)
    expect translation.pieces == pieces_of(rows, outline)
    expect translation.text == transcript(rows, outline)
    used = reading(rows, outline) else continue
    expect translation.text == text_of(rows, outline)
    expect translation.pieces
      == used.map(row => Piece { outline: row.outline, text: row.text, source: :entry(row.layer) })
  }
}

test "the suggestions are the easiest of all the outlines that work" (seed: u32) {
  var rng = random.new(seed)
  rows = random_rows(edit rng)
  stack = stack_from(rows)
  for phrase in phrases {
    working = working_outlines(rows, phrase)
    for limit in [1, 2, 500] {
      expect suggest(stack, Goal { phrase }, limit) == working.first_items(limit)
    }
  }
}

test "whatever a proposal would change contains one of its warnings" (seed: u32) {
  var rng = random.new(seed)
  rows = random_rows(edit rng)
  row = random_row(edit rng)
  changed = with_row(rows, row)
  captures =
    Proposal { layer: row.layer, outline: row.outline, text: row.text }.captures(stack_from(rows))
  for outline in every_outline() {
    used = reading(rows, outline) else continue
    if text_of(changed, outline) == text_of(rows, outline) { continue }

    // The warning has to be for a run of whole entries.
    var runs = List<Outline>()
    for from in 0..used.size {
      for to in from..used.size {
        runs.push(used[from..to + 1].flat_map(entry => entry.outline))
      }
    }

    expect captures.any(capture => runs.has(capture.outline))
  }
}

test "every warning is true" (seed: u32) {
  var rng = random.new(seed)
  rows = random_rows(edit rng)
  row = random_row(edit rng)
  changed = with_row(rows, row)
  captures =
    Proposal { layer: row.layer, outline: row.outline, text: row.text }.captures(stack_from(rows))
  for capture in captures {
    expect capture.before.text == text_of(rows, capture.outline)
    expect capture.after == translate(stack_from(changed), capture.outline)
    expect capture.after.pieces[0].outline == row.outline
    expect capture.before.pieces[0].outline != row.outline
      or capture.before.text != capture.after.text
  }
}

// The request to check this row as a proposal.
pub fn Row.proposed(self) -> json.Writer {
  check_request(steno(@outline), @text).put("dictionary", @layer)
}

// Returns the text that a client gets for an outline, or none if a stroke is left over.
fn read_back(stack: Stack, written: Str) -> Text? {
  reply = ask(stack, translate_request(written))
  if reply.at("complete").bool() { reply.at("text").text() } else { none }
}

test "the outlines in a reply to write are the model's, and read back" (seed: u32) {
  var rng = random.new(seed)
  rows = random_rows(edit rng)
  stack = stack_from(rows)
  for phrase in phrases {
    reply = ask(stack, write_request(phrase))
    offered = reply.at("outlines").decode<List<Text>>()
    expect offered == working_outlines(rows, phrase).first_items(10).map(outline => steno(outline))
    for written in offered { expect read_back(stack, written) == phrase }
  }
}

test "a capture's `instead` is the easiest outline that reads back with the entry in place" (
  seed: u32,
) {
  var rng = random.new(seed)
  rows = random_rows(edit rng)
  for _ in 0..5 {
    row = random_row(edit rng)
    changed = with_row(rows, row)
    reply = ask(stack_from(rows), row.proposed().put("limit", 500))
    for capture in reply.at("captures").items() {
      outline = parse_outline(capture.at("outline").text())
      before = capture.at("before").text()
      expect before == text_of(rows, outline)
      expect capture.at("after").text() == transcript(changed, outline)

      instead = capture.at("instead").opt_text()
      expect instead == working_outlines(changed, before).first().map(easiest => steno(easiest))
      if instead is some(written) { expect read_back(stack_from(changed), written) == before }
    }
  }
}
