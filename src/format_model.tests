// Compares formatting with a slow, plain model of its rules, on random dictionaries with commands.
import random
import ./check { Proposal }
import ./goal { Goal }
import ./models/rows {
  Row, every_outline, pieces_of, random_row, random_row_for_each, random_rows, reading, stack_from,
  steno, strokes_spelled, with_row,
}
import ./requests { ask }
import ./stroke { Outline, Stroke, parse_outline }
import ./suggest { suggest }
import ./translate { translate }

const texts: List<Text> = [
  "a",
  "a",
  "b",
  "A",
  "a b",
  "",
  ".",
  `{^a}`,
  `{a^}`,
  `{^b^}`,
  `{^ ^}`,
  `{&a}`,
  `{&b}`,
  `{>}{&A}`,
  `{^}`,
  `{^^}`,
  `{-|}`,
  `{>}`,
  `{^}{-|}`,
  `{>} {^}`,
  `{.}`,
  `{,}`,
  `{^.}`,
  `a {-|}`,
  `a{>}`,
  `{~|.^}`,
  `{^~|.}`,
  `{^~|a^}`,
  `{-|}a{^}b`,
  `{^~|”}`,
  `{^~|“}`,
]

// Cuts one of those texts into its commands and its runs of plain text.
fn atoms(entry: Str) -> List<Text> {
  if not entry.has('{') { return [entry] }
  marked = entry.replace("\{", "\n\{").replace("}", "}\n")
  marked.split('\n').map(atom => Text(atom.trim())).filter(atom => not atom.is_empty())
}

data Page { text: Text = "", is_joined: Bool = true, is_glued: Bool = false, waiting: Text = "" }

fn Page.add_part(edit self, part: Str, is_glued: Bool = false) {
  if not @is_joined and not (@is_glued and is_glued) { @text.add(" ") }
  first = part.first_bytes(1)
  @text.add(match @waiting {
    `{-|}` => first.upper_ascii()
    `{>}` => first.lower_ascii()
    else => first
  })

  self = Page { text: @text + part[first.size..], is_joined: false, is_glued }
}

fn Page.add_atom(edit self, atom: Str) {
  if not atom.starts_with("\{") { return @add_part(atom) }
  inside = atom[1..atom.size - 1]
  if inside is "-|" | ">" {
    @waiting = atom
  } else if inside is "^" | "^^" {
    @is_joined = true
  } else if inside.starts_with("&") {
    @add_part(inside[1..], is_glued: true)
  } else {
    if inside.starts_with("^") or inside is "." | "," { @is_joined = true }
    part = inside.replace("^", "")
    passed_on = if part.starts_with("~|") { replace(edit @waiting, "") } else { "" }
    @add_part(part.replace("~|", ""))
    @waiting = if inside == "." { `{-|}` } else { passed_on }
    @is_joined = inside.ends_with("^")
  }
}

pub fn typeset(entries: [Text]) -> Text { page_of(entries).text }

fn page_of(entries: [Text], take start: Page = Page {}) -> Page {
  var page = start
  for entry in entries {
    for atom in atoms(entry) { page.add_atom(atom) }
  }

  page
}

// Steno is in capitals already, so `{-|}` stands in for a case that never changes.
pub fn transcript(rows: [Row], outline: [Stroke]) -> Text {
  typeset(pieces_of(rows, outline).flat_map(piece => {
    if piece.source == :steno { [`{-|}`, piece.text] } else { [piece.text] }
  }))
}

pub fn entries_of(rows: [Row], outline: [Stroke]) -> List<Text>? {
  (try reading(rows, outline)).map(row => row.text)
}

test "formatted translation agrees with the model" (seed: u32) {
  var rng = random.new(seed)
  rows = random_rows(edit rng, texts)
  stack = stack_from(rows)
  for outline in every_outline() {
    translation = translate(stack, outline)
    expect translation.pieces == pieces_of(rows, outline)
    expect translation.text == transcript(rows, outline)
  }
}

const lefts: List<Text> = ["x", `{x^}`, `{&x}`]
const commands: List<Text> = [`{^~|x}`, `{-|}`, `{>}`]
const rights: List<Text> = ["y", "Y", `{&y}`]

// Whether some neighbors show a difference.
fn can_differ(before: [Text], after: [Text]) -> Bool {
  typeset(before) != typeset(after) or lefts.any(left => rights.any(right => {
    typeset([left] + before + [right]) != typeset([left] + after + [right])
      or commands.any(command => {
        typeset([left, command] + before + [right]) != typeset([left, command] + after + [right])
      })
  }))
}

test "a proposed outline is a capture exactly when some neighbors would show a change" {
  (once, twice) = (strokes_spelled("S"), strokes_spelled("S/S"))
  today = texts[each(0..texts.size)]
  stack = stack_from([Row { layer: :base, outline: once, text: today }])
  for text in texts {
    replacing = Proposal { layer: :case, outline: once, text }
    expect replacing.captures(stack).size == if can_differ([today], [text]) { 1 } else { 0 }

    doubled = text + text
    merging = Proposal { layer: :case, outline: twice, text: doubled }
    expect merging.captures(stack).size == if can_differ([today, today], [doubled]) { 1 } else { 0 }
  }
}

test "whatever a proposal would format differently contains one of its warnings" (seed: u32) {
  var rng = random.new(seed)
  rows = random_rows(edit rng, texts)
  row = random_row(edit rng, texts)
  changed = with_row(rows, row)
  captures =
    Proposal { layer: row.layer, outline: row.outline, text: row.text }.captures(stack_from(rows))
  for capture in captures {
    expect capture.before.text == transcript(rows, capture.outline)
    expect capture.after.text == transcript(changed, capture.outline)
  }

  for outline in every_outline() {
    used = reading(rows, outline) else continue
    if transcript(changed, outline) == transcript(rows, outline) { continue }
    expect captures.any(capture => {
      any from in 0..used.size {
        any to in from..used.size {
          used[from..to + 1].flat_map(entry => entry.outline) == capture.outline
        }
      }
    })
  }
}

fn is_bare(entry: Str) -> Bool {
  atoms(entry).all(atom => atom is `{^}` | `{^^}` | `{-|}` | `{>}`)
}

// What some entries make of a word on each side, with the second in either case. The texts can't
// show that the second is joined to an empty part.
data Around { lower: Text, upper: Text, joins_second: Bool = false }

fn between_words(entries: [Text]) -> Around {
  Around {
    lower: typeset(["x"] + entries + ["y"]),
    upper: typeset(["x"] + entries + ["Y"]),
    joins_second: typeset(["x"] + entries + [""]) == typeset(["x"] + entries),
  }
}

// The punctuation in the models' texts. An opening quote doesn't count.
const marks: List<Text> = [".", ",", "”"]

// Each result of `between_words` that write may give for a phrase.
fn allowed_around(phrase: Str) -> List<Around> {
  var starts: List<Text> = ["x "], ends: List<(Text, Text)> = [(" y", " Y")]
  if marks.any(mark => phrase.starts_with(mark)) { starts.push("x") }
  if marks.any(mark => phrase.ends_with(mark)) { ends.append([(" Y", " Y"), (" y", " y")]) }
  starts.flat_map(start => ends.map(end => Around {
    lower: start + phrase + end.0,
    upper: start + phrase + end.1,
  }))
}

// Whether the bare entry before the last has left no trace on any of these pages, so that nothing
// later could need it.
fn has_idle_entry(entries: [Text], starts: [Page]) -> Bool {
  [.., bare, last] = entries else return false
  others = entries[..entries.size - 2] + [last]
  is_bare(bare) and starts.all(start => page_of(others, start) == page_of(entries, start))
}

// Returns each run of entries that extends this one and gives the phrase, whatever it does to the
// words around it. `page` is what the run has written.
fn attempts(rows: [Row], phrase: Str, starts: [Page], run: [Row], page: Page) -> List<List<Row>> {
  entries = run.map(row => row.text)
  if has_idle_entry(entries, starts) or reading(rows, run.flat_map(row => row.outline)) != run {
    return []
  }

  var found = List<List<Row>>()
  if page.text == phrase and not run.is_empty() { found.push(run) }
  for row in rows {
    next = page_of([row.text], page)
    if not phrase.starts_with(next.text) { continue }
    if entries.last() is some(last) and is_bare(last) and is_bare(row.text) { continue }
    if row.text == "" and between_words(entries).joins_second { continue }
    found.append(attempts(rows, phrase, starts, run + [row], next))
  }

  found
}

// Returns the outlines that write may offer, easiest first.
pub fn working_outlines(rows: [Row], phrase: Str) -> List<Outline> {
  allowed = allowed_around(phrase)
  outlines_where(rows, phrase, [page_of(["x"])], entries => {
    typeset(entries) == phrase and allowed.has(between_words(entries))
  })
}

// Returns the outlines that may be an `instead` for the captured entries, easiest first.
pub fn stand_ins(rows: [Row], captured: [Text]) -> List<Outline> {
  starts = lefts.flat_map(left => commands.map(command => page_of([left, command])))
  outlines_where(rows, typeset(captured), starts, entries => not can_differ(captured, entries))
}

// `starts` has each page that the outline may be written on.
fn outlines_where(
  rows: [Row],
  phrase: Str,
  starts: [Page],
  would_do: fn([Text]) -> Bool,
) -> List<Outline> {
  var outlines = List<Outline>()
  for run in attempts(rows, phrase, starts, [], Page {}) {
    entries = run.map(row => row.text)
    if not would_do(entries) { continue }
    has_needless_entry = any i, entry in entries {
      is_bare(entry) and would_do(entries[..i] + entries[i + 1..])
    }

    if not has_needless_entry { outlines.push(run.flat_map(row => row.outline)) }
  }

  outlines.sorted_by(
    outline => (outline.size, outline.sum(stroke => stroke.bits.count_ones()), outline[..])
  )
}

// Three strokes leave few entries that can be written together, so here each text has its own.
fn roomy_rows(edit rng: random.Rng) -> List<Row> {
  random_row_for_each(edit rng, texts, strokes_spelled("#/S/#S/T/#T/ST/#ST/K/#K/SK"))
}

// The model tries every run of entries, so it's only quick for a phrase of a few bytes.
pub const max_phrase_size = 4

test "with commands, the suggestions are the easiest of all the outlines that may be offered" (
  seed: u32,
) {
  var rng = random.new(seed)
  rows = if each(false, true) { roomy_rows(edit rng) } else { random_rows(edit rng, texts) }
  stack = stack_from(rows)
  for _ in 0..8 {
    drawn = List.filled_by(1 + rng.below(4), _ => rng.choice(rows)?.text else "a")
    phrase = typeset(drawn).first_bytes(max_phrase_size)
    working = working_outlines(rows, phrase)
    for limit in [1, 2, 500] {
      expect suggest(stack, Goal { phrase }, limit) == working.first_items(limit)
    }
  }
}

test "for captured strokes, the suggestions are the easiest that no neighbors can tell from them" (
  seed: u32,
) {
  var rng = random.new(seed)
  rows = roomy_rows(edit rng)
  stack = stack_from(rows)
  for _ in 0..8 {
    captured = List.filled_by(1 + rng.below(3), _ => rows[rng.below(rows.size)])
    before = translate(stack, captured.flat_map(row => row.outline))
    if before.text.size > max_phrase_size { continue }
    expect suggest(stack, Goal.in_place_of(before.steps), 500)
      == stand_ins(rows, captured.map(row => row.text)).first_items(500)
  }
}

test "with commands, a reply's `instead` is the model's" (seed: u32) {
  var rng = random.new(seed)
  rows = random_rows(edit rng, texts)
  for _ in 0..5 {
    row = random_row(edit rng, texts)
    reply = ask(stack_from(rows), row.proposed())
    for capture in reply.at("captures").items() {
      entries = entries_of(rows, parse_outline(capture.at("outline").text()))
        else panic("a capture can be written today")
      before = typeset(entries)
      expect capture.at("before").text() == before
      if before.size > max_phrase_size { continue }
      working = stand_ins(with_row(rows, row), entries)
      expect capture.at("instead").opt_text() == working.first().map(easiest => steno(easiest))
    }
  }
}
