// Compares formatting with a slow, plain model of its rules, on random dictionaries with commands.
import random
import ./check { Proposal }
import ./goal { Goal }
import ./model {
  Row, every_outline, pieces_of, random_row, random_rows, reading, stack_from, with_row,
}
import ./stroke { Outline, Stroke }
import ./suggest { suggest }
import ./translate { translate }

const texts: List<Text> = [
  "a",
  "a",
  "b",
  "A",
  "a b",
  "",
  ".",
  `{^a}`,
  `{a^}`,
  `{^b^}`,
  `{^ ^}`,
  `{&a}`,
  `{&b}`,
  `{>}{&A}`,
  `{^}`,
  `{^^}`,
  `{-|}`,
  `{>}`,
  `{^}{-|}`,
  `{>} {^}`,
  `{.}`,
  `{,}`,
  `{^.}`,
  `a {-|}`,
  `a{>}`,
  `{~|.^}`,
  `{^~|.}`,
  `{^~|a^}`,
  `{-|}a{^}b`,
]

// Cuts one of those texts into its commands and its runs of plain text.
fn atoms(entry: Str) -> List<Text> {
  if not entry.has('{') { return [entry] }
  marked = entry.replace("\{", "\n\{").replace("}", "}\n")
  marked.split('\n').map(atom => Text(atom.trim())).filter(atom => not atom.is_empty())
}

data Page { text: Text = "", is_joined: Bool = true, is_glued: Bool = false, waiting: Text = "" }

fn Page.add_part(edit self, part: Str, is_glued: Bool = false) {
  if not @is_joined and not (@is_glued and is_glued) { @text.add(" ") }
  first = part.first_bytes(1)
  @text.add(match @waiting {
    `{-|}` => first.upper_ascii()
    `{>}` => first.lower_ascii()
    else => first
  })

  self = Page { text: @text + part[first.size..], is_joined: false, is_glued }
}

fn Page.add_atom(edit self, atom: Str) {
  if not atom.starts_with("\{") { return @add_part(atom) }
  inside = atom[1..atom.size - 1]
  if inside is "-|" | ">" {
    @waiting = atom
  } else if inside is "^" | "^^" {
    @is_joined = true
  } else if inside.starts_with("&") {
    @add_part(inside[1..], is_glued: true)
  } else {
    if inside.starts_with("^") or inside is "." | "," { @is_joined = true }
    part = inside.replace("^", "")
    passed_on = if part.starts_with("~|") { replace(edit @waiting, "") } else { "" }
    @add_part(part.replace("~|", ""))
    @waiting = if inside == "." { `{-|}` } else { passed_on }
    @is_joined = inside.ends_with("^")
  }
}

fn typeset(entries: [Text]) -> Text {
  var page = Page {}
  for entry in entries {
    for atom in atoms(entry) { page.add_atom(atom) }
  }

  page.text
}

// Steno is in capitals already, so `{-|}` stands in for a case that never changes.
fn transcript(rows: [Row], outline: [Stroke]) -> Text {
  typeset(pieces_of(rows, outline).flat_map(piece => {
    if piece.layer is none { [`{-|}`, piece.text] } else { [piece.text] }
  }))
}

fn entries_of(rows: [Row], outline: [Stroke]) -> List<Text>? {
  (try reading(rows, outline)).map(row => row.text)
}

test "formatted translation agrees with the model" (seed: u32) {
  var rng = random.new(seed)
  rows = random_rows(edit rng, texts)
  stack = stack_from(rows)
  for outline in every_outline() {
    translation = translate(stack, outline)
    expect translation.pieces == pieces_of(rows, outline)
    expect translation.text == transcript(rows, outline)
  }
}

// Whether some neighbors show a difference.
fn can_differ(before: [Text], after: [Text]) -> Bool {
  lefts: List<Text> = ["x", `{x^}`, `{&x}`]
  commands: List<Text> = [`{^~|x}`, `{-|}`, `{>}`]
  rights: List<Text> = ["y", "Y", `{&y}`]
  typeset(before) != typeset(after) or lefts.any(left => rights.any(right => {
    typeset([left] + before + [right]) != typeset([left] + after + [right])
      or commands.any(command => {
        typeset([left, command] + before + [right]) != typeset([left, command] + after + [right])
      })
  }))
}

test "a proposed outline is a capture exactly when some neighbors would show a change" {
  (once, twice) = ([Stroke { bits: 2 }], [Stroke { bits: 2 }, Stroke { bits: 2 }])
  today = texts[each(0..texts.size)]
  stack = stack_from([Row { layer: :base, outline: once, text: today }])
  for text in texts {
    replacing = Proposal { layer: :case, outline: once, text }
    expect replacing.captures(stack).size == if can_differ([today], [text]) { 1 } else { 0 }

    doubled = text + text
    merging = Proposal { layer: :case, outline: twice, text: doubled }
    expect merging.captures(stack).size == if can_differ([today, today], [doubled]) { 1 } else { 0 }
  }
}

test "whatever a proposal would format differently contains one of its warnings" (seed: u32) {
  var rng = random.new(seed)
  rows = random_rows(edit rng, texts)
  row = random_row(edit rng, texts)
  changed = with_row(rows, row)
  captures =
    Proposal { layer: row.layer, outline: row.outline, text: row.text }.captures(stack_from(rows))
  for capture in captures {
    expect capture.before.text == transcript(rows, capture.outline)
    expect capture.after.text == transcript(changed, capture.outline)
  }

  for outline in every_outline() {
    used = reading(rows, outline) else continue
    if transcript(changed, outline) == transcript(rows, outline) { continue }
    expect captures.any(capture => {
      any from in 0..used.size {
        any to in from..used.size {
          used[from..to + 1].flat_map(entry => entry.outline) == capture.outline
        }
      }
    })
  }
}

fn is_bare(entry: Str) -> Bool {
  atoms(entry).all(atom => atom is `{^}` | `{^^}` | `{-|}` | `{>}`)
}

// What the entries make of a word on each side, with the second in either case.
fn between_words(entries: [Text]) -> (Text, Text) {
  (typeset(["x"] + entries + ["y"]), typeset(["x"] + entries + ["Y"]))
}

// Each result of `between_words` that write may give for a phrase.
fn allowed_around(phrase: Str) -> List<(Text, Text)> {
  var starts: List<Text> = ["x "], ends: List<(Text, Text)> = [(" y", " Y")]
  if phrase.starts_with(".") or phrase.starts_with(",") { starts.push("x") }
  if phrase.ends_with(".") or phrase.ends_with(",") { ends.append([(" Y", " Y"), (" y", " y")]) }
  starts.flat_map(start => ends.map(end => (start + phrase + end.0, start + phrase + end.1)))
}

// Returns each run of entries that extends this one and gives the phrase, whatever it does to the
// words around it and whether or not its strokes read back.
fn attempts(visible: [Row], phrase: Str, run: [Row]) -> List<List<Row>> {
  entries = run.map(row => row.text)
  text = typeset(entries)
  if not phrase.starts_with(text) { return [] }
  var found = List<List<Row>>()
  if text == phrase and not run.is_empty() { found.push(run) }
  for row in visible {
    if is_bare(row.text) and entries.last() is some(last) and is_bare(last) { continue }
    if row.text == "" and typeset(["x"] + entries + [""]) == typeset(["x"] + entries) { continue }
    found.append(attempts(visible, phrase, run + [row]))
  }

  found
}

fn working_outlines(rows: [Row], phrase: Str, allowed: [(Text, Text)]) -> List<Outline> {
  var outlines = List<Outline>()
  for run in attempts(rows.filter(row => reading(rows, row.outline) == [row]), phrase, []) {
    entries = run.map(row => row.text)
    outline = run.flat_map(row => row.outline)
    has_needless_entry = any i, entry in entries {
      is_bare(entry) and would_do(entries[..i] + entries[i + 1..], phrase, allowed)
    }

    if would_do(entries, phrase, allowed)
        and not has_needless_entry
        and reading(rows, outline) == run {
      outlines.push(outline)
    }
  }

  outlines.sorted_by(
    outline => (outline.size, outline.sum(stroke => stroke.bits.count_ones()), outline[..])
  )
}

fn would_do(entries: [Text], phrase: Str, allowed: [(Text, Text)]) -> Bool {
  typeset(entries) == phrase and allowed.has(between_words(entries))
}

// Three strokes leave few entries that can be written together, so here each text has its own.
fn roomy_rows(edit rng: random.Rng) -> List<Row> {
  List.filled_by(10, i => Row {
    layer: :base,
    outline: [Stroke { bits: u32(i + 1) }],
    text: texts[rng.below(texts.size)],
  })
}

// The model tries every run of entries, so it's only quick for a phrase of a few bytes.
const max_phrase_size = 4

test "with commands, the suggestions are the easiest of all the outlines that may be offered" (
  seed: u32,
) {
  var rng = random.new(seed)
  rows = if each(false, true) { roomy_rows(edit rng) } else { random_rows(edit rng, texts) }
  stack = stack_from(rows)
  for _ in 0..8 {
    drawn = List.filled_by(1 + rng.below(4), _ => rng.choice(rows)?.text else "a")
    phrase = typeset(drawn).first_bytes(max_phrase_size)
    working = working_outlines(rows, phrase, allowed_around(phrase))
    for limit in [1, 2, 500] {
      expect suggest(stack, Goal { phrase }, limit) == working.first_items(limit)
    }
  }
}
