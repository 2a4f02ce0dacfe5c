// The steno keyboard, and how strokes and outlines are read and written.
part notation, proofs/stroke

pub type Hand = left | right

// The keys, in steno order. A digit stands for its key together with the number bar. The number
// bar, the asterisk and the vowels belong to neither side of the keyboard.
pub table Key | letter: u8 | digit: u8? | hand: Hand? {
  number_bar  | '#'        | none       | none
  left_s      | 'S'        | '1'        | :left
  left_t      | 'T'        | '2'        | :left
  left_k      | 'K'        | none       | :left
  left_p      | 'P'        | '3'        | :left
  left_w      | 'W'        | none       | :left
  left_h      | 'H'        | '4'        | :left
  left_r      | 'R'        | none       | :left
  a           | 'A'        | '5'        | none
  o           | 'O'        | '0'        | none
  asterisk    | '*'        | none       | none
  e           | 'E'        | none       | none
  u           | 'U'        | none       | none
  right_f     | 'F'        | '6'        | :right
  right_r     | 'R'        | none       | :right
  right_p     | 'P'        | '7'        | :right
  right_b     | 'B'        | none       | :right
  right_l     | 'L'        | '8'        | :right
  right_g     | 'G'        | none       | :right
  right_t     | 'T'        | '9'        | :right
  right_s     | 'S'        | none       | :right
  right_d     | 'D'        | none       | :right
  right_z     | 'Z'        | none       | :right
}

// The keys that are pressed together, with a bit for each. They have no order.
pub data Stroke { bits: u32 } where 0 < bits < 1 << 23
pub Stroke is Ordered

pub type Outline = List<Stroke>

pub table Mistake | advice: Str {
  no_keys         | "it has no keys"
  unknown_key     | "it has a character that isn't a steno key"
  repeated_key    | "it has the same key, or a hyphen, twice"
  wrong_hand      | "it has a key that isn't on its own hand's side"
  unclear_hand    | "an S, T, P or R could be on either hand, so write LEFT-RIGHT"
}

pub data BadStroke { written: Text, mistake: Mistake }

// This is longer than any real stroke.
const max_quoted_size = 40

pub fn BadStroke.message(self) -> Text {
  quoted = @written.first_bytes(max_quoted_size)
  ellipsis = if quoted.size < @written.size { "..." } else { "" }
  "can't read the stroke '{quoted}{ellipsis}': {@mistake.advice}"
}

pub fn Stroke.has(self, key: Key) -> Bool { key.is_in(@bits) }

fn Stroke.key_count(self) -> Int { @bits.count_ones() }

fn Key.is_in(self, bits: u32) -> Bool { ((bits >> Int(self)) & 1) == 1 }

pub fn Key.added_to(self, bits: u32) -> u32 {
  claim every other: Key { other.is_in(result) == (other == self or other.is_in(bits)) }
  claim if bits < 1 << 23 { 0 < result < 1 << 23 }

  bits | (u32(1) << Int(self))
}

fn Key.is_written_as(self, symbol: u8) -> Bool { @letter == symbol or @digit == symbol }

fn is_vowel_or_hyphen(symbol: u8) -> Bool { symbol is 'A' | 'O' | 'E' | 'U' | '5' | '0' | '-' }

// Whether these are all left-hand keys, in steno order. By custom, such a stroke needs no hyphen.
fn is_left_hand_in_order(written: [u8]) -> Bool {
  claim result == rises_on_left(written)

  var rest = written
  for place, key in Key.all {
    spec done = written.size - rest.size

    // What's been taken is in order, and comes before this key.
    invariant 0 <= done and rest == written[done..] and rises_on_left(written[..done])
    invariant every i in 0..done { place_on_left(written[i]) is some(passed) and passed < place }
    invariant if rises_on_left(written) and done < written.size {
      place_on_left(written[done]) is some(next) and next >= place
    }

    if key.hand != :right and rest.first() is some(symbol) and key.is_written_as(symbol) {
      rest = rest[1..]
    }
  }

  rest.is_empty()
}

// Where a character is in a written stroke. It's `unknown` if nothing divides the stroke.
type Side = left | middle | right | unknown

// The vowels and the hyphen divide a stroke. The asterisk does so only if there are none of those.
fn side_at(written: [u8], at: Size) -> Side {
  require at < written.size

  claim if written[..at].any(is_vowel_or_hyphen) { result is :middle | :right }
  claim if written[at + 1..].any(is_vowel_or_hyphen) { result is :left | :middle }
  claim every key: Key {
    stands_for(written, at, key) == fits(key, written[at], result)
  }

  before = written[..at]
  after = written[at + 1..]
  match (before.any(is_vowel_or_hyphen), after.any(is_vowel_or_hyphen)) {
    (false, true) => :left
    (true, false) => :right
    (true, true) => :middle
    (false, false) if after.has('*') => :left
    (false, false) if before.has('*') => :right
    (false, false) => if is_left_hand_in_order(written) { :left } else { :unknown }
  }
}

table may_be_written(hand: Hand?, side: Side) -> Bool {
  none         | _        => true
  _            | :unknown => true
  some(:left)  | :left    => true
  some(:right) | :right   => true
  _            | _        => false
}

spec fn fits(key: Key, symbol: u8, side: Side) -> Bool {
  key.is_written_as(symbol)
    and may_be_written(key.hand, side)
    and not (side == :unknown and symbol is 'S' | 'T' | 'P' | 'R')
}

// Returns the key that a letter or a digit stands for on this side of a stroke.
fn key_for(symbol: u8, side: Side) -> Key fails Mistake {
  claim if succeeds { fits(result, symbol, side) }
  claim every key: Key {
    if fits(key, symbol, side) { succeeds and result == key }
  }

  // Where the side isn't known, a letter is accepted only if no other key has it.
  claim if succeeds and side == :unknown {
    every key: Key {
      if key.is_written_as(symbol) { key == result }
    }
  }

  first = Key.all.first_where(key => key.is_written_as(symbol)) else fail :unknown_key
  last = Key.all.last_where(key => key.is_written_as(symbol)) else fail :unknown_key
  if first != last and side is :middle | :unknown { fail :unclear_hand }
  if may_be_written(first.hand, side) { return first }
  if may_be_written(last.hand, side) { return last }
  fail :wrong_hand
}

// Reads a stroke whose keys may be in any order on each side. It never guesses at a hand.
pub fn parse_stroke(written: [u8]) -> Stroke fails Mistake {
  claim succeeds == is_stroke(written)
  claim if succeeds { spells(written, result) }

  // A key is only pressed if it's written on its own hand's side. A digit adds the number bar.
  claim if succeeds {
    every key: Key {
      if result.has(key) and key != :number_bar {
        any at in 0..written.size { is_on_own_side(key, written, at) }
      }
    }
  }

  if written.count(symbol => symbol == '-') > 1 { fail :repeated_key }

  var bits: u32 = 0
  for at, symbol in written {
    invariant every pressed: Key { pressed.is_in(bits) == is_among_first(written, at, pressed) }
    invariant every i in 0..at { written[i] == '-' or is_new_key(written, i) }
    invariant (bits == 0) == every i in 0..at { written[i] == '-' }

    if symbol == '-' { continue }
    key = key_for(symbol, side_at(written, at))
    if key.is_in(bits) { fail :repeated_key }
    bits = key.added_to(bits)
  }

  if bits == 0 { fail :no_keys }
  if written.any(symbol => symbol.is_digit()) { bits = Key.number_bar.added_to(bits) }
  Stroke { bits }
}

pub fn parse_outline(written: Str) -> Outline fails BadStroke {
  claim succeeds == every part in written.parts('/') { is_stroke(part) }
  claim if succeeds { spells_outline(written, result) }

  written.split('/')
    .map(part => parse_stroke(part) catch mistake { fail BadStroke { written: part, mistake } })
}

// Writes the keys in steno order, with a hyphen if nothing else shows where the right hand begins.
pub fn Stroke.spelling(self) -> Text {
  claim spells(result, self)

  var written = "", is_divided = false
  spec var keys = List<Key>()
  for place, key in Key.all {
    invariant is_laid_out(written, keys)
    invariant every i in 0..keys.size { Int(keys[i]) < place and @has(keys[i]) }
    invariant every earlier: Key {
      if Int(earlier) < place and @has(earlier) {
        any i in 0..keys.size { keys[i] == earlier and written[i] != '-' }
      }
    }

    invariant if is_divided {
      any i in 0..written.size { divides(written[i]) }
    }

    invariant if not is_divided {
      every i in 0..keys.size { keys[i].hand != :right }
    }

    if not @has(key) { continue }
    if key.hand == :right and not is_divided {
      written.push('-')
      spec keys = keys + [key]
    }

    is_divided = key.hand != :left and key != :number_bar
    written.push(key.letter)
    spec keys = keys + [key]
  }

  proof layout_spells(written, keys, self)
  written
}

pub fn spell(outline: [Stroke]) -> Text {
  claim if not outline.is_empty() { spells_outline(result, outline) }

  outline.map(stroke => stroke.spelling()).join("/")
}

// Fewer strokes are easier, and then fewer keys. The outline itself settles a tie.
pub fn effort(outline: [Stroke]) -> (Int, Int, [Stroke]) {
  (outline.size, outline.sum(stroke => stroke.key_count()), outline)
}
