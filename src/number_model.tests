// Compares number strokes with the slow models, on random dictionaries whose entries often take
// them. To the models, a number stroke with no entry is one more row, whose text is `{&digits}`.
import random
import ./models/formatting { entries_of, typeset, typeset_outline }
import ./models/offers { instead_outlines, max_phrase_size, write_outlines }
import ./models/rows {
  Row, every_outline, pieces_of, random_row, random_row_for_each, random_rows, reading, stack_from,
  steno, strokes_spelled, with_row,
}
import ./requests { ask }
import ./stroke { parse_outline }
import ./suggest { suggest }
import ./translate { Piece, translate }
import ./write { WriteGoal }

// The first is the only one that isn't a number stroke.
const strokes_with_bar = strokes_spelled("#K/#S/#T/#ST")

const numbers: List<Text> = ["1", "2", "12"]
const glue_marks = ascii_set(`{&}`)

const texts: List<Text> = [
  "a",
  "1",
  "12",
  "2 1",
  "",
  `{&1}`,
  `{&21}`,
  `{&a}`,
  `{^2}`,
  `{1^}`,
  `{^ ^}`,
  `{^}`,
  `{-|}`,
  `{.}`,
]

fn with_numbers(rows: [Row]) -> List<Row> {
  rows
    + numbers
      .map(digits => Row { layer: :base, outline: parse_outline(digits), text: "\{&{digits}}" })
      .filter(number => rows.all(row => row.outline != number.outline))
}

test "with numbers, translation agrees with the model" (seed: u32) {
  var rng = random.new(seed)
  rows = random_rows(edit rng, texts, strokes_with_bar)
  (stack, model) = (stack_from(rows), with_numbers(rows))
  for outline in every_outline(strokes_with_bar) {
    translation = translate(stack, outline)
    expect translation.text == typeset_outline(model, outline)
    expect translation.is_complete == (reading(model, outline) is not none)
    expect translation.pieces == pieces_of(model, outline).map(piece => {
      if piece.source == :steno or rows.any(row => row.outline == piece.outline) { return piece }
      Piece { outline: piece.outline, text: piece.text.trim_chars(glue_marks), source: :number }
    })
  }
}

// These leave the number strokes free, and can all be written together.
fn rows_without_bar(edit rng: random.Rng) -> List<Row> {
  random_row_for_each(edit rng, texts, strokes_spelled("S/T/ST/K/SK/TK"))
}

test "with numbers, the suggestions are the easiest of all the outlines that may be offered" (
  seed: u32,
) {
  var rng = random.new(seed)
  rows = random_rows(edit rng, texts, strokes_with_bar) + rows_without_bar(edit rng)
  (stack, model) = (stack_from(rows), with_numbers(rows))
  parts = texts + numbers + numbers
  for _ in 0..8 {
    drawn = List.filled_by(1 + rng.below(4), _ => parts[rng.below(parts.size)])
    phrase = typeset(drawn).first_bytes(max_phrase_size)
    working = write_outlines(model, phrase)
    for limit in [1, 2, 500] {
      expect suggest(stack, WriteGoal { text: phrase }, limit) == working.first_items(limit)
    }
  }
}

test "numbers are captured as entries for them would be, but never replaced or hiding" (seed: u32) {
  var rng = random.new(seed)
  rows = random_rows(edit rng, texts, strokes_with_bar)
  model = with_numbers(rows)
  for _ in 0..5 {
    row = random_row(edit rng, texts, strokes_with_bar)
    changed = with_numbers(with_row(rows, row))
    reply = ask(stack_from(rows), row.proposed())
    expect reply.at("captures").json()
      == ask(stack_from(model), row.proposed()).at("captures").json()
    expect ["replaces", "hidden_by"].any(name => reply.root().get(name) is not none)
      == rows.any(other => other.outline == row.outline)

    for capture in reply.at("captures").items() {
      outline = parse_outline(capture.at("outline").text())
      entries = entries_of(model, outline) else panic("a capture can be written today")
      before = typeset(entries)
      expect capture.at("before").text() == before
      expect capture.at("after").text() == typeset_outline(changed, outline)
      if before.size > max_phrase_size { continue }
      working = instead_outlines(changed, entries)
      expect capture.at("instead").opt_text() == working.first().map(easiest => steno(easiest))
    }
  }
}
