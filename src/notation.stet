// What a written stroke means. Only claims use this, so keep it apart from the code that it checks.
part of stroke

// A character's place in steno order, unless only the right hand has it.
spec fn place_on_left(symbol: u8) -> Int? {
  match symbol {
    '#' => 0
    'S' | '1' => 1
    'T' | '2' => 2
    'K' => 3
    'P' | '3' => 4
    'W' => 5
    'H' | '4' => 6
    'R' => 7
    'A' | '5' => 8
    'O' | '0' => 9
    '*' => 10
    'E' => 11
    'U' => 12
    else => none
  }
}

spec fn rises_on_left(written: [u8]) -> Bool {
  every j in 0..written.size {
    place_on_left(written[j]) is some(later) and every i in 0..j {
      place_on_left(written[i]) is some(earlier) and earlier < later
    }
  }
}

// The rule for hands: whether the character at this position means this key.
pub spec fn stands_for(written: [u8], at: Int, key: Key) -> Bool {
  if not (0 <= at < written.size and key.is_written_as(written[at])) { return false }
  hand = key.hand else return true
  if written.any(is_vowel_or_hyphen) {
    every i in 0..written.size {
      if is_vowel_or_hyphen(written[i]) { (at < i) == (hand == :left) }
    }
  } else if written.has('*') {
    (any i in at + 1..written.size { written[i] == '*' }) == (hand == :left)
  } else {
    written[at] is not 'S' | 'T' | 'P' | 'R' or (hand == :left and rises_on_left(written))
  }
}

// A stroke has a key, and at most one hyphen. Its other characters all mean different keys.
pub spec fn is_stroke(written: [u8]) -> Bool {
  written.any(symbol => symbol != '-')
    and written.count(symbol => symbol == '-') <= 1
    and every at in 0..written.size { written[at] == '-' or is_new_key(written, at) }
}

spec fn is_new_key(written: [u8], at: Int) -> Bool {
  any key: Key {
    stands_for(written, at, key) and not is_among_first(written, at, key)
  }
}

spec fn is_among_first(written: [u8], count: Int, key: Key) -> Bool {
  any at in 0..count { stands_for(written, at, key) }
}

// Whether this is a way to write the stroke: all of its keys, and no others.
pub spec fn spells(written: [u8], stroke: Stroke) -> Bool {
  is_stroke(written) and every key: Key {
    stroke.has(key)
      == (is_among_first(written, written.size, key)
        or (key == :number_bar and written.any(symbol => symbol.is_digit())))
  }
}

pub spec fn spells_outline(written: [u8], outline: [Stroke]) -> Bool {
  parts = written.parts('/')
  parts.size == outline.size and every i, stroke in outline { spells(parts[i], stroke) }
}

// Whether the key is written at this position, with no vowel or hyphen between it and its own end
// of the stroke.
spec fn is_on_own_side(key: Key, written: [u8], at: Int) -> Bool {
  0 <= at < written.size and key.is_written_as(written[at]) and match key.hand {
    some(:left) => not written[..at].any(is_vowel_or_hyphen)
    some(:right) => not written[at + 1..].any(is_vowel_or_hyphen)
    none => true
  }
}

pub proof fn no_character_means_two_keys(written: [u8], at: Int, key: Key, other: Key) {
  require stands_for(written, at, key), stands_for(written, at, other)

  claim key == other
}

// However an outline is written, by her or by the server, it's read as that outline and no other.
pub proof fn outline_reads_back(written: Str, outline: [Stroke]) {
  require spells_outline(written, outline)

  claim parse_outline(written) == outline

  prove every i, stroke in outline {
    every other: Stroke {
      if spells(written.parts('/')[i], other) { other == stroke }
    }
  } by {
    same_keys(stroke, other)
  }
}

// The same, for a proof that only knows that some outline is written this way.
pub proof fn has_one_reading(written: Str) {
  claim every outline: Outline {
    if spells_outline(written, outline) { parse_outline(written) == outline }
  } by {
    outline_reads_back(written, outline)
  }
}
