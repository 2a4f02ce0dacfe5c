// One dictionary, and its file format: a JSON object from outlines to texts, as Plover writes it.
import json
import ./commands { steps_of }
import ./format { at_start, format }
import ./stroke { Outline, Stroke, parse_outline, spell, spells_outline }

// From the highest priority to the lowest.
pub type Layer = case | personal | base
pub Layer is json.Json

pub fn Layer.is_above(self, other: Layer) -> Bool {
  claim result == (self != other and (self == :case or other == :base))

  Int(self) < Int(other)
}

// Texts are grouped by this many of their first bytes, so that a search needn't try every size.
const opening_size = 4

// An entry's folded text is what it prints alone, in lower case.
pub type Dictionary {
  pub readonly layer: Layer,
  pub readonly texts: Map<Outline, Text> = Map(),
  pub readonly max_strokes: Size = 0,
  pub readonly has_commands: Bool = false,
  by_folded_text: Map<List<u8>, List<Outline>> = Map(),
  sizes_by_opening: Map<u32, List<Size>> = Map(),
  by_first_stroke: Map<Stroke, List<Outline>> = Map(),
  strokes_before: Map<Outline, Set<Stroke>> = Map(),  // by the ending of an outline
}
  claim every outline, _ in @texts { 1 <= outline.size <= @max_strokes }
  claim every outline, _ in @texts {
    @by_first_stroke.get(outline[0]) is some(outlines) and outlines.has(outline)
  }

  claim every _, outlines in @by_folded_text {
    every outline in outlines { @texts.has(outline) }
  }
  claim every outline, _ in @texts {
    every start in 1..outline.size {
      @strokes_before.get(outline[start..]) is some(before) and before.has(outline[start - 1])
    }
  }

pub fn Dictionary.new(layer: Layer) -> Dictionary { Dictionary { layer } }

pub fn Dictionary.add(edit self, outline: [Stroke], text: Str) {
  require not outline.is_empty() and not @texts.has(outline)

  @max_strokes = max(@max_strokes, outline.size)
  @texts.put(outline, text)
  alone = format(at_start, steps_of(text)).text
  if alone != text { @has_commands = true }
  folded = alone.lower_ascii().into_bytes()
  if folded.be32(0) is some(opening) {
    @sizes_by_opening.get_or_insert(opening, []).push_unique(folded.size)
  }

  @by_folded_text.get_or_insert(folded, []).push(outline)
  @by_first_stroke.get_or_insert(outline[0], []).push(outline)
  for start in 1..outline.size {
    invariant every ending, before in old @strokes_before {
      @strokes_before.get(ending) is some(now) and every stroke in before { now.has(stroke) }
    }

    invariant every done in 1..start {
      @strokes_before.get(outline[done..]) is some(before) and before.has(outline[done - 1])
    }

    @strokes_before.get_or_insert(outline[start..], Set()).add(outline[start - 1])
  }
}

// Adds the outline of each entry whose folded text is a prefix of this one. With
// `only_whole_words`, it skips those that are followed here by anything but a space.
pub fn Dictionary.find_prefixes(
  self,
  folded: [u8],
  only_whole_words: Bool,
  edit found: Set<Outline>,
) {
  for size in 0..opening_size { @find_prefix(folded, size, only_whole_words, edit found) }
  opening = folded.be32(0) else return
  for size in @sizes_by_opening.get(opening) else [] {
    @find_prefix(folded, size, only_whole_words, edit found)
  }
}

fn Dictionary.find_prefix(
  self,
  folded: [u8],
  size: Size,
  only_whole_words: Bool,
  edit found: Set<Outline>,
) {
  if size > folded.size { return }
  if only_whole_words and size < folded.size and folded[size] != ' ' { return }
  found.extend(@by_folded_text.get(folded[..size]) else [])
}

pub fn Dictionary.outlines_starting_with(self, strokes: [Stroke]) -> List<Outline> {
  require not strokes.is_empty()

  claim every outline in result { strokes.is_prefix_of(outline) }
  claim every outline, _ in @texts {
    if strokes.is_prefix_of(outline) { result.has(outline) }
  }

  outlines = @by_first_stroke.get(strokes[0]) else return []
  outlines.filter(outline => outline.first_items(strokes.size) == strokes)
}

pub spec fn Dictionary.exposes_at_most(
  self,
  preceding: Set<Stroke>,
  strokes: [Stroke],
  size: Int,
) -> Bool {
  every outline, _ in @texts {
    every start in 1..outline.size {
      if preceding.has(outline[start - 1]) and outline[start..].is_prefix_of(strokes) {
        outline.size - start <= size
      }
    }
  }
}

// Whether an outline ends with one of the `preceding` strokes and then these.
pub fn Dictionary.has_ending(self, preceding: Set<Stroke>, strokes: [Stroke]) -> Bool {
  claim every outline, _ in @texts {
    every start in 1..outline.size {
      if preceding.has(outline[start - 1]) and outline[start..] == strokes { result }
    }
  }

  before = @strokes_before.get(strokes) else return false
  before.has_any(preceding)
}

// Whether it has each of a file's entries, and nothing else.
pub spec fn Dictionary.holds_exactly(self, entries: Map<Text, Text>) -> Bool {
  (every written, text in entries { @holds(written, text) }) and @holds_only(entries)
}

spec fn Dictionary.holds(self, written: [u8], text: [u8]) -> Bool {
  any outline, held in @texts { spells_outline(written, outline) and held == text }
}

spec fn Dictionary.holds_only(self, entries: Map<Text, Text>) -> Bool {
  every outline, held in @texts {
    any written, text in entries { spells_outline(written, outline) and held == text }
  }
}

pub data BadDictionary { reason: Text }

// An error's own text puts `*` in place of the entry's outline, and `*` is a stroke too.
fn bad_json(source: [u8], error: json.Error) -> BadDictionary {
  message = error.public_message()
  offset = error.offset
    else source.find_invalid_utf8()
    else return BadDictionary { reason: message }
  line = source.first_items(offset).count(byte => byte == '\n') + 1
  BadDictionary { reason: "{message}, on line {line}" }
}

// One bad entry fails the whole file, since skipping it could uncover an entry that it should hide.
pub fn parse(layer: Layer, source: [u8]) -> Dictionary fails BadDictionary {
  claim if succeeds {
    result.layer == layer and result.holds_exactly(json.decode_strict<Map<Text, Text>>(source))
  }

  entries = json.decode_strict<Map<Text, Text>>(source) catch e { fail bad_json(source, e) }

  var dictionary = Dictionary(layer)
  for written, text in entries {
    invariant dictionary.layer == layer and dictionary.holds_only(entries)
    invariant every done, its_text in entries {
      _rest.has(done) or dictionary.holds(done, its_text)
    }

    outline = parse_outline(written) catch e {
      fail BadDictionary { reason: "in '{written}', {e.message()}" }
    }

    if not dictionary.texts.has(outline) {
      dictionary.add(outline, text)
    } else if dictionary.texts[outline] != text {
      fail BadDictionary { reason: "'{written}' gives {spell(outline)} a second meaning" }
    }
  }

  dictionary
}
