// Compares the searches with slow, plain ones, on random dictionaries. There are only three strokes
// and two words, so entries often hide and overlap each other. These dictionaries have no
// commands, and format_model.tests has those that do.
import random
import ./check { Proposal }
import ./models/rows {
  Row, easiest_first, every_outline, pieces_of, random_row, random_rows, reading, stack_from, steno,
  with_row,
}
import ./requests { ask, translate_request, write_request }
import ./stack { Stack }
import ./stroke { Outline, Stroke, parse_outline }
import ./suggest { suggest }
import ./translate { Piece, translate }
import ./write { WriteGoal }

const texts: List<Text> = ["a", "a", "b", "b", "a b", "b a", "a a", ""]
const phrases: List<Text> = ["a", "a b", "a  b", "b a a", "a a a", "a b a b", "b b a a b"]

fn spaced_pieces(rows: [Row], outline: [Stroke]) -> Text {
  pieces_of(rows, outline).map(piece => piece.text).join(" ")
}

fn text_of(rows: [Row], outline: [Stroke]) -> Text? {
  (try reading(rows, outline)).map(row => row.text).join(" ")
}

// Returns every way to put entries end to end for the phrase, whether or not it reads back.
fn joined_outlines(rows: [Row], phrase: Str) -> List<Outline> {
  var found = List<Outline>()
  for row in rows {
    if row.text == phrase { found.push_unique(row.outline) }
    rest = phrase.strip_prefix("{row.text} ") else continue
    for ending in joined_outlines(rows, rest) { found.push_unique(row.outline + ending) }
  }

  found
}

// Returns those that read back, easiest first.
fn outlines_that_read_back(rows: [Row], phrase: Str) -> List<Outline> {
  easiest_first(joined_outlines(rows, phrase).filter(outline => text_of(rows, outline) == phrase))
}

test "translation agrees with the model" (seed: u32) {
  var rng = random.new(seed)
  rows = random_rows(edit rng, texts)
  stack = stack_from(rows)
  for outline in every_outline() {
    translation = translate(stack, outline)
    expect translation.is_complete == (reading(rows, outline) is not none)
    expect translation.pieces == pieces_of(rows, outline)
    expect translation.text == spaced_pieces(rows, outline)
    used = reading(rows, outline) else continue
    expect translation.text == text_of(rows, outline)
    expect translation.pieces
      == used.map(row => Piece { outline: row.outline, text: row.text, source: :entry(row.layer) })
  }
}

test "the suggestions are the easiest of all the outlines that work" (seed: u32) {
  var rng = random.new(seed)
  rows = random_rows(edit rng, texts)
  stack = stack_from(rows)
  for phrase in phrases {
    working = outlines_that_read_back(rows, phrase)
    for limit in [1, 2, 500] {
      expect suggest(stack, WriteGoal { text: phrase }, limit) == working.first_items(limit)
    }
  }
}

test "whatever a proposal would change contains one of its warnings" (seed: u32) {
  var rng = random.new(seed)
  rows = random_rows(edit rng, texts)
  row = random_row(edit rng, texts)
  changed = with_row(rows, row)
  captures =
    Proposal { layer: row.layer, outline: row.outline, text: row.text }.captures(stack_from(rows))
  for outline in every_outline() {
    used = reading(rows, outline) else continue
    if text_of(changed, outline) == text_of(rows, outline) { continue }

    // The warning has to be for a run of whole entries.
    var runs = List<Outline>()
    for from in 0..used.size {
      for to in from..used.size {
        runs.push(used[from..to + 1].flat_map(entry => entry.outline))
      }
    }

    expect captures.any(capture => runs.has(capture.outline))
  }
}

test "every warning is true" (seed: u32) {
  var rng = random.new(seed)
  rows = random_rows(edit rng, texts)
  row = random_row(edit rng, texts)
  changed = with_row(rows, row)
  captures =
    Proposal { layer: row.layer, outline: row.outline, text: row.text }.captures(stack_from(rows))
  for capture in captures {
    expect capture.before.text == text_of(rows, capture.outline)
    expect capture.after == translate(stack_from(changed), capture.outline)
    expect capture.after.pieces[0].outline == row.outline
    expect capture.before.pieces[0].outline != row.outline
      or capture.before.text != capture.after.text
  }
}

// Returns the text that a client gets for an outline, or none if a stroke is left over.
fn read_back(stack: Stack, written: Str) -> Text? {
  reply = ask(stack, translate_request(written))
  if reply.at("complete").bool() { reply.at("text").text() } else { none }
}

test "the outlines in a reply to write are the model's, and read back" (seed: u32) {
  var rng = random.new(seed)
  rows = random_rows(edit rng, texts)
  stack = stack_from(rows)
  for phrase in phrases {
    reply = ask(stack, write_request(phrase))
    offered = reply.at("outlines").decode<List<Text>>()
    expect offered
      == outlines_that_read_back(rows, phrase).first_items(10).map(outline => steno(outline))
    for written in offered { expect read_back(stack, written) == phrase }
  }
}

test "a capture's `instead` is the easiest outline that reads back with the entry in place" (
  seed: u32,
) {
  var rng = random.new(seed)
  rows = random_rows(edit rng, texts)
  for _ in 0..5 {
    row = random_row(edit rng, texts)
    changed = with_row(rows, row)
    reply = ask(stack_from(rows), row.proposed().put("limit", 500))
    for capture in reply.at("captures").items() {
      outline = parse_outline(capture.at("outline").text())
      before = capture.at("before").text()
      expect before == text_of(rows, outline)
      expect capture.at("after").text() == spaced_pieces(changed, outline)

      instead = capture.at("instead").opt_text()
      expect instead
        == outlines_that_read_back(changed, before).first().map(easiest => steno(easiest))
      if instead is some(written) { expect read_back(stack_from(changed), written) == before }
    }
  }
}
