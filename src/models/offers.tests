// A slow, plain model of which outlines may be offered, by `write` or as an `instead`.
import ../stroke { Outline }
import ./formatting { Page, atoms, can_differ, page_of, pages_before, typeset }
import ./rows { Row, easiest_first, reading }

// The model tries every run of entries, so it's only quick for a phrase of a few bytes.
pub const max_phrase_size = 4

fn is_bare(entry: Str) -> Bool {
  atoms(entry).all(atom => atom is `{^}` | `{^^}` | `{-|}` | `{>}`)
}

// What some entries make of a word on each side, with the second in either case. The texts can't
// show that the second is joined to an empty part.
data Around { lower: Text, upper: Text, joins_second: Bool = false }

fn between_words(entries: [Text]) -> Around {
  Around {
    lower: typeset(["x"] + entries + ["y"]),
    upper: typeset(["x"] + entries + ["Y"]),
    joins_second: typeset(["x"] + entries + [""]) == typeset(["x"] + entries),
  }
}

// The punctuation in the models' texts. An opening quote doesn't count.
const marks: List<Text> = [".", ",", "”"]

// Each result of `between_words` that write may give for a phrase.
fn allowed_around(phrase: Str) -> List<Around> {
  var starts: List<Text> = ["x "], ends: List<(Text, Text)> = [(" y", " Y")]
  if marks.any(mark => phrase.starts_with(mark)) { starts.push("x") }
  if marks.any(mark => phrase.ends_with(mark)) { ends.append([(" Y", " Y"), (" y", " y")]) }
  starts.flat_map(start => ends.map(end => Around {
    lower: start + phrase + end.0,
    upper: start + phrase + end.1,
  }))
}

// Whether the bare entry before the last has left no trace on any of these pages, so that nothing
// later could need it.
fn has_idle_entry(entries: [Text], starts: [Page]) -> Bool {
  [.., bare, last] = entries else return false
  others = entries[..entries.size - 2] + [last]
  is_bare(bare) and starts.all(start => page_of(others, start) == page_of(entries, start))
}

// Returns each run of entries that extends this one and gives the phrase, whatever it does to the
// words around it. `page` is what the run has written.
fn runs_that_print(
  rows: [Row],
  phrase: Str,
  starts: [Page],
  run: [Row],
  page: Page,
) -> List<List<Row>> {
  entries = run.map(row => row.text)
  if has_idle_entry(entries, starts) or reading(rows, run.flat_map(row => row.outline)) != run {
    return []
  }

  var found = List<List<Row>>()
  if page.text == phrase and not run.is_empty() { found.push(run) }
  for row in rows {
    next = page_of([row.text], page)
    if not phrase.starts_with(next.text) { continue }
    if entries.last() is some(last) and is_bare(last) and is_bare(row.text) { continue }
    if row.text == "" and between_words(entries).joins_second { continue }
    found.append(runs_that_print(rows, phrase, starts, run + [row], next))
  }

  found
}

// Returns the outlines that write may offer, easiest first.
pub fn write_outlines(rows: [Row], phrase: Str) -> List<Outline> {
  allowed = allowed_around(phrase)
  outlines_where(rows, phrase, [page_of(["x"])], entries => {
    typeset(entries) == phrase and allowed.has(between_words(entries))
  })
}

// Returns the outlines that may be an `instead` for the captured entries, easiest first.
pub fn instead_outlines(rows: [Row], captured: [Text]) -> List<Outline> {
  outlines_where(
    rows,
    typeset(captured),
    pages_before(),
    entries => not can_differ(captured, entries),
  )
}

// `starts` has each page that the outline may be written on.
fn outlines_where(
  rows: [Row],
  phrase: Str,
  starts: [Page],
  would_do: fn([Text]) -> Bool,
) -> List<Outline> {
  var outlines = List<Outline>()
  for run in runs_that_print(rows, phrase, starts, [], Page {}) {
    entries = run.map(row => row.text)
    if not would_do(entries) { continue }
    has_needless_entry = any i, entry in entries {
      is_bare(entry) and would_do(entries[..i] + entries[i + 1..])
    }

    if not has_needless_entry { outlines.push(run.flat_map(row => row.outline)) }
  }

  easiest_first(outlines)
}
