// A slow, plain model of the formatting commands. It works on entries' texts as they're written,
// and only knows the forms that the model tests draw.
import ../stroke { Stroke }
import ./rows { Row, pieces_of, reading }

// Cuts an entry's text into its commands and its runs of plain text.
pub fn atoms(entry: Str) -> List<Text> {
  if not entry.has('{') { return [entry] }
  marked = entry.replace("\{", "\n\{").replace("}", "}\n")
  marked.split('\n').map(atom => Text(atom.trim())).filter(atom => not atom.is_empty())
}

pub data Page {
  text: Text = "",
  is_joined: Bool = true,
  is_glued: Bool = false,
  waiting: Text = "",
}

fn Page.add_part(edit self, part: Str, is_glued: Bool = false) {
  if not @is_joined and not (@is_glued and is_glued) { @text.add(" ") }
  first = part.first_bytes(1)
  @text.add(match @waiting {
    `{-|}` => first.upper_ascii()
    `{>}` => first.lower_ascii()
    else => first
  })

  self = Page { text: @text + part[first.size..], is_joined: false, is_glued }
}

fn Page.add_atom(edit self, atom: Str) {
  if not atom.starts_with("\{") { return @add_part(atom) }
  inside = atom[1..atom.size - 1]
  if inside is "-|" | ">" {
    @waiting = atom
  } else if inside is "^" | "^^" {
    @is_joined = true
  } else if inside.starts_with("&") {
    @add_part(inside[1..], is_glued: true)
  } else {
    if inside.starts_with("^") or inside is "." | "," { @is_joined = true }
    part = inside.replace("^", "")
    passed_on = if part.starts_with("~|") { replace(edit @waiting, "") } else { "" }
    @add_part(part.replace("~|", ""))
    @waiting = if inside == "." { `{-|}` } else { passed_on }
    @is_joined = inside.ends_with("^")
  }
}

pub fn typeset(entries: [Text]) -> Text { page_of(entries).text }

pub fn page_of(entries: [Text], take start: Page = Page {}) -> Page {
  var page = start
  for entry in entries {
    for atom in atoms(entry) { page.add_atom(atom) }
  }

  page
}

// Steno is in capitals already, so `{-|}` stands in for a case that never changes.
pub fn typeset_outline(rows: [Row], outline: [Stroke]) -> Text {
  typeset(pieces_of(rows, outline).flat_map(piece => {
    if piece.source == :steno { [`{-|}`, piece.text] } else { [piece.text] }
  }))
}

pub fn entries_of(rows: [Row], outline: [Stroke]) -> List<Text>? {
  (try reading(rows, outline)).map(row => row.text)
}

const lefts: List<Text> = ["x", `{x^}`, `{&x}`]
const commands: List<Text> = [`{^~|x}`, `{-|}`, `{>}`]
const rights: List<Text> = ["y", "Y", `{&y}`]

// Whether some neighbors show a difference.
pub fn can_differ(before: [Text], after: [Text]) -> Bool {
  typeset(before) != typeset(after) or lefts.any(left => rights.any(right => {
    typeset([left] + before + [right]) != typeset([left] + after + [right])
      or commands.any(command => {
        typeset([left, command] + before + [right]) != typeset([left, command] + after + [right])
      })
  }))
}

// Each kind of page that those neighbors can leave.
pub fn pages_before() -> List<Page> {
  lefts.flat_map(left => commands.map(command => page_of([left, command])))
}
