// Compares formatting with the slow models in models/, on random dictionaries with commands.
import random
import ./check { Proposal }
import ./instead { InsteadGoal }
import ./models/formatting { can_differ, entries_of, typeset, typeset_outline }
import ./models/offers { instead_outlines, max_phrase_size, write_outlines }
import ./models/rows {
  Row, every_outline, pieces_of, random_row, random_row_for_each, random_rows, reading, stack_from,
  steno, strokes_spelled, with_row,
}
import ./requests { ask }
import ./stroke { parse_outline }
import ./suggest { suggest }
import ./translate { translate }
import ./write { WriteGoal }

const texts: List<Text> = [
  "a",
  "a",
  "b",
  "A",
  "a b",
  "",
  ".",
  `{^a}`,
  `{a^}`,
  `{^b^}`,
  `{^ ^}`,
  `{&a}`,
  `{&b}`,
  `{>}{&A}`,
  `{^}`,
  `{^^}`,
  `{-|}`,
  `{>}`,
  `{^}{-|}`,
  `{>} {^}`,
  `{.}`,
  `{,}`,
  `{^.}`,
  `a {-|}`,
  `a{>}`,
  `{~|.^}`,
  `{^~|.}`,
  `{^~|a^}`,
  `{-|}a{^}b`,
  `{^~|”}`,
  `{^~|“}`,
]

test "formatted translation agrees with the model" (seed: u32) {
  var rng = random.new(seed)
  rows = random_rows(edit rng, texts)
  stack = stack_from(rows)
  for outline in every_outline() {
    translation = translate(stack, outline)
    expect translation.pieces == pieces_of(rows, outline)
    expect translation.text == typeset_outline(rows, outline)
  }
}

test "a proposed outline is a capture exactly when some neighbors would show a change" {
  (once, twice) = (strokes_spelled("S"), strokes_spelled("S/S"))
  today = texts[each(0..texts.size)]
  stack = stack_from([Row { layer: :base, outline: once, text: today }])
  for text in texts {
    replacing = Proposal { layer: :case, outline: once, text }
    expect replacing.captures(stack).size == if can_differ([today], [text]) { 1 } else { 0 }

    doubled = text + text
    merging = Proposal { layer: :case, outline: twice, text: doubled }
    expect merging.captures(stack).size == if can_differ([today, today], [doubled]) { 1 } else { 0 }
  }
}

test "whatever a proposal would format differently contains one of its warnings" (seed: u32) {
  var rng = random.new(seed)
  rows = random_rows(edit rng, texts)
  row = random_row(edit rng, texts)
  changed = with_row(rows, row)
  captures =
    Proposal { layer: row.layer, outline: row.outline, text: row.text }.captures(stack_from(rows))
  for capture in captures {
    expect capture.before.text == typeset_outline(rows, capture.outline)
    expect capture.after.text == typeset_outline(changed, capture.outline)
  }

  for outline in every_outline() {
    used = reading(rows, outline) else continue
    if typeset_outline(changed, outline) == typeset_outline(rows, outline) { continue }
    expect captures.any(capture => {
      any from in 0..used.size {
        any to in from..used.size {
          used[from..to + 1].flat_map(entry => entry.outline) == capture.outline
        }
      }
    })
  }
}

// Three strokes leave few entries that can be written together, so here each text has its own.
fn roomy_rows(edit rng: random.Rng) -> List<Row> {
  random_row_for_each(edit rng, texts, strokes_spelled("#/S/#S/T/#T/ST/#ST/K/#K/SK"))
}

test "with commands, the suggestions are the easiest of all the outlines that may be offered" (
  seed: u32,
) {
  var rng = random.new(seed)
  rows = if each(false, true) { roomy_rows(edit rng) } else { random_rows(edit rng, texts) }
  stack = stack_from(rows)
  for _ in 0..8 {
    drawn = List.filled_by(1 + rng.below(4), _ => rng.choice(rows)?.text else "a")
    phrase = typeset(drawn).first_bytes(max_phrase_size)
    working = write_outlines(rows, phrase)
    for limit in [1, 2, 500] {
      expect suggest(stack, WriteGoal { text: phrase }, limit) == working.first_items(limit)
    }
  }
}

test "for captured strokes, the suggestions are the easiest that no neighbors can tell from them" (
  seed: u32,
) {
  var rng = random.new(seed)
  rows = roomy_rows(edit rng)
  stack = stack_from(rows)
  for _ in 0..8 {
    captured = List.filled_by(1 + rng.below(3), _ => rows[rng.below(rows.size)])
    before = translate(stack, captured.flat_map(row => row.outline))
    if before.text.size > max_phrase_size { continue }
    expect suggest(stack, InsteadGoal(before.steps), 500)
      == instead_outlines(rows, captured.map(row => row.text)).first_items(500)
  }
}

test "with commands, a reply's `instead` is the model's" (seed: u32) {
  var rng = random.new(seed)
  rows = random_rows(edit rng, texts)
  for _ in 0..5 {
    row = random_row(edit rng, texts)
    reply = ask(stack_from(rows), row.proposed())
    for capture in reply.at("captures").items() {
      entries = entries_of(rows, parse_outline(capture.at("outline").text()))
        else panic("a capture can be written today")
      before = typeset(entries)
      expect capture.at("before").text() == before
      if before.size > max_phrase_size { continue }
      working = instead_outlines(with_row(rows, row), entries)
      expect capture.at("instead").opt_text() == working.first().map(easiest => steno(easiest))
    }
  }
}
