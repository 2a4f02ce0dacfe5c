// The active dictionaries, and the two rules for searching them: priority and longest match. A
// number stroke matches too, but any entry comes first.
import ./commands { Step, steps_of }
import ./dictionary { Dictionary, Layer }
import ./number { digits_of, is_number_stroke }
import ./stroke { Outline, Stroke }

// A copy of a stack shares its dictionaries, so it's cheap.
pub type Stack { pub readonly dictionaries: List<Frozen<Dictionary>> = [] }
  // The highest dictionary comes first.
  claim every j in 0..@dictionaries.size {
    every i in 0..j { not @dictionaries[j].layer.is_above(@dictionaries[i].layer) }
  }

pub fn Stack.new() -> Stack { Stack {} }

// Adds a dictionary, just above any others of its layer.
pub fn Stack.add(edit self, take dictionary: Dictionary) {
  at = @dictionaries.find_where(other => not other.layer.is_above(dictionary.layer))
  @dictionaries.insert(at else @dictionaries.size, Frozen.of(dictionary))
}

// What a dictionary says that an outline means.
pub data Entry { layer: Layer, text: Text }

pub fn Stack.has(self, outline: [Stroke]) -> Bool {
  @dictionaries.any(dictionary => dictionary.texts.has(outline))
}

// Returns the entry for exactly this outline.
pub fn Stack.lookup(self, outline: [Stroke]) -> Entry? {
  claim (result is not none) == @has(outline)
  claim if result is some(entry) { @is_visible(outline, entry) and not outline.is_empty() }

  highest = try @dictionaries.first_where(dictionary => dictionary.texts.has(outline))
  Entry { layer: highest.layer, text: highest.texts[outline] }
}

// Returns that layer's entry for the outline, even if it's hidden.
pub fn Stack.lookup_in(self, layer: Layer, outline: [Stroke]) -> Entry? {
  holder = try @dictionaries.first_where(each => each.layer == layer and each.texts.has(outline))
  Entry { layer, text: holder.texts[outline] }
}

// Whether a dictionary has this entry, and no higher one has the outline.
pub spec fn Stack.is_visible(self, outline: [Stroke], entry: Entry) -> Bool {
  (any holder in @dictionaries {
    holder.layer == entry.layer and holder.texts.get(outline) == entry.text
  })
    and every other in @dictionaries {
      if other.layer.is_above(entry.layer) { not other.texts.has(outline) }
    }
}

// Whether the outline has an entry, or is one number stroke.
pub spec fn Stack.matches(self, outline: [Stroke]) -> Bool {
  @has(outline) or (outline.size == 1 and is_number_stroke(outline[0]))
}

// The steps of the outline's entry, or else those of its digits.
pub spec fn Stack.steps_for(self, outline: [Stroke]) -> [Step] {
  opaque

  if @lookup(outline) is some(entry) { return steps_of(entry.text) }
  if outline.size == 1 and digits_of(outline[0]) is some(digits) {
    [:part(:glued, digits)]
  } else {
    []
  }
}

// Returns the number of strokes in the longest match that `strokes` begins with, or 0 if there's
// none.
pub fn Stack.longest_match(self, strokes: [Stroke]) -> Size {
  claim result <= strokes.size
  claim if result > 0 { @matches(strokes[..result]) }
  claim every size in result + 1..=strokes.size { not @matches(strokes[..size]) }

  longest = @longest_entry(strokes)
  if longest == 0 and strokes.first() is some(first) and digits_of(first) is not none { return 1 }
  longest
}

fn Stack.longest_entry(self, strokes: [Stroke]) -> Size {
  claim result <= strokes.size
  claim if result > 0 { @has(strokes[..result]) }
  claim every size in result + 1..=strokes.size { not @has(strokes[..size]) }

  var longest: Size = 0
  for dictionary in @dictionaries {
    for size in longest + 1..min(strokes.size, dictionary.max_strokes) + 1 {
      if dictionary.texts.has(strokes[..size]) { longest = size }
    }
  }

  longest
}

// Whether an entry that began earlier can take at most `size` of these strokes, if the stroke
// before them is one of `preceding`.
pub spec fn Stack.exposes_at_most(
  self,
  preceding: Set<Stroke>,
  strokes: [Stroke],
  size: Int,
) -> Bool {
  every dictionary in @dictionaries { dictionary.exposes_at_most(preceding, strokes, size) }
}

// Returns the strokes at the start of `strokes` that an entry which began earlier could take, if
// the stroke before them is one of `preceding`.
pub fn Stack.exposed_strokes(self, preceding: Set<Stroke>, strokes: [Stroke]) -> Outline {
  claim result.is_prefix_of(strokes) and @exposes_at_most(preceding, strokes, result.size)

  var exposed: Size = 0
  for dictionary in @dictionaries {
    spec earlier = exposed
    for size in exposed + 1..min(strokes.size, dictionary.max_strokes) + 1 {
      invariant earlier <= exposed < size and exposed <= strokes.size
      invariant dictionary.exposes_at_most(preceding, strokes[..size - 1], exposed)

      if dictionary.has_ending(preceding, strokes[..size]) { exposed = size }
    }
  }

  strokes[..exposed]
}
