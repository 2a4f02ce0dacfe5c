// Compares formatting with a slow, plain model of its rules, on random dictionaries with commands.
import random
import ./check { Proposal }
import ./model {
  Row, every_outline, pieces_of, random_row, random_rows, reading, stack_from, with_row,
}
import ./stroke { Stroke }
import ./translate { translate }

const texts: List<Text> = [
  "a",
  "a",
  "b",
  "A",
  "a b",
  "",
  ".",
  `{^a}`,
  `{a^}`,
  `{^b^}`,
  `{^ ^}`,
  `{&a}`,
  `{&b}`,
  `{>}{&A}`,
  `{^}`,
  `{^^}`,
  `{-|}`,
  `{>}`,
  `{^}{-|}`,
  `{>} {^}`,
  `{.}`,
  `{,}`,
  `{^.}`,
  `a {-|}`,
  `a{>}`,
  `{~|.^}`,
  `{^~|.}`,
  `{^~|a^}`,
  `{-|}a{^}b`,
]

// Cuts one of those texts into its commands and its runs of plain text.
fn atoms(entry: Str) -> List<Text> {
  if not entry.has('{') { return [entry] }
  marked = entry.replace("\{", "\n\{").replace("}", "}\n")
  marked.split('\n').map(atom => Text(atom.trim())).filter(atom => not atom.is_empty())
}

data Page { text: Text = "", is_joined: Bool = true, is_glued: Bool = false, waiting: Text = "" }

fn Page.add_part(edit self, part: Str, is_glued: Bool = false) {
  if not @is_joined and not (@is_glued and is_glued) { @text.add(" ") }
  first = part.first_bytes(1)
  @text.add(match @waiting {
    `{-|}` => first.upper_ascii()
    `{>}` => first.lower_ascii()
    else => first
  })

  self = Page { text: @text + part[first.size..], is_joined: false, is_glued }
}

fn Page.add_atom(edit self, atom: Str) {
  if not atom.starts_with("\{") { return @add_part(atom) }
  inside = atom[1..atom.size - 1]
  if inside is "-|" | ">" {
    @waiting = atom
  } else if inside is "^" | "^^" {
    @is_joined = true
  } else if inside.starts_with("&") {
    @add_part(inside[1..], is_glued: true)
  } else {
    if inside.starts_with("^") or inside is "." | "," { @is_joined = true }
    part = inside.replace("^", "")
    passed_on = if part.starts_with("~|") { replace(edit @waiting, "") } else { "" }
    @add_part(part.replace("~|", ""))
    @waiting = if inside == "." { `{-|}` } else { passed_on }
    @is_joined = inside.ends_with("^")
  }
}

fn typeset(entries: [Text]) -> Text {
  var page = Page {}
  for entry in entries {
    for atom in atoms(entry) { page.add_atom(atom) }
  }

  page.text
}

// Steno is in capitals already, so `{-|}` stands in for a case that never changes.
fn transcript(rows: [Row], outline: [Stroke]) -> Text {
  typeset(pieces_of(rows, outline).flat_map(piece => {
    if piece.layer is none { [`{-|}`, piece.text] } else { [piece.text] }
  }))
}

fn entries_of(rows: [Row], outline: [Stroke]) -> List<Text>? {
  (try reading(rows, outline)).map(row => row.text)
}

test "formatted translation agrees with the model" (seed: u32) {
  var rng = random.new(seed)
  rows = random_rows(edit rng, texts)
  stack = stack_from(rows)
  for outline in every_outline() {
    translation = translate(stack, outline)
    expect translation.pieces == pieces_of(rows, outline)
    expect translation.text == transcript(rows, outline)
  }
}

// Whether some neighbors show a difference.
fn can_differ(before: [Text], after: [Text]) -> Bool {
  lefts: List<Text> = ["x", `{x^}`, `{&x}`]
  commands: List<Text> = [`{^~|x}`, `{-|}`, `{>}`]
  rights: List<Text> = ["y", "Y", `{&y}`]
  typeset(before) != typeset(after) or lefts.any(left => rights.any(right => {
    typeset([left] + before + [right]) != typeset([left] + after + [right])
      or commands.any(command => {
        typeset([left, command] + before + [right]) != typeset([left, command] + after + [right])
      })
  }))
}

test "a proposed outline is a capture exactly when some neighbors would show a change" {
  (once, twice) = ([Stroke { bits: 2 }], [Stroke { bits: 2 }, Stroke { bits: 2 }])
  today = texts[each(0..texts.size)]
  stack = stack_from([Row { layer: :base, outline: once, text: today }])
  for text in texts {
    replacing = Proposal { layer: :case, outline: once, text }
    expect replacing.captures(stack).size == if can_differ([today], [text]) { 1 } else { 0 }

    doubled = text + text
    merging = Proposal { layer: :case, outline: twice, text: doubled }
    expect merging.captures(stack).size == if can_differ([today, today], [doubled]) { 1 } else { 0 }
  }
}

test "whatever a proposal would format differently contains one of its warnings" (seed: u32) {
  var rng = random.new(seed)
  rows = random_rows(edit rng, texts)
  row = random_row(edit rng, texts)
  changed = with_row(rows, row)
  captures =
    Proposal { layer: row.layer, outline: row.outline, text: row.text }.captures(stack_from(rows))
  for capture in captures {
    expect capture.before.text == transcript(rows, capture.outline)
    expect capture.after.text == transcript(changed, capture.outline)
  }

  for outline in every_outline() {
    used = reading(rows, outline) else continue
    if transcript(changed, outline) == transcript(rows, outline) { continue }
    expect captures.any(capture => {
      any from in 0..used.size {
        any to in from..used.size {
          used[from..to + 1].flat_map(entry => entry.outline) == capture.outline
        }
      }
    })
  }
}
