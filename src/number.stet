// Number strokes, which stand for their digits without an entry.
import ./stroke { Key, Stroke }

// Only claims use this, so that they don't share a slip in the table of keys.
spec fn carries_digit(key: Key) -> Bool {
  key is :left_s | :left_t | :left_p | :left_h | :a | :o | :right_f | :right_p | :right_l | :right_t
}

// Whether it has the number bar, at least one key that carries a digit, and no other key.
pub spec fn is_number_stroke(stroke: Stroke) -> Bool {
  opaque

  stroke.has(:number_bar)
    and (any key: Key { stroke.has(key) and carries_digit(key) })
    and every key: Key {
      if stroke.has(key) { key == :number_bar or carries_digit(key) }
    }
}

spec fn if_pressed(stroke: Stroke, key: Key, digit: u8) -> [u8] {
  if stroke.has(key) { [digit] } else { [] }
}

// The digit of each key that's pressed, in steno order.
pub spec fn pressed_digits(stroke: Stroke) -> [u8] {
  opaque

  claim every digit in result { '0' <= digit <= '9' }

  if_pressed(stroke, :left_s, '1')
    + if_pressed(stroke, :left_t, '2')
    + if_pressed(stroke, :left_p, '3')
    + if_pressed(stroke, :left_h, '4')
    + if_pressed(stroke, :a, '5')
    + if_pressed(stroke, :o, '0')
    + if_pressed(stroke, :right_f, '6')
    + if_pressed(stroke, :right_p, '7')
    + if_pressed(stroke, :right_l, '8')
    + if_pressed(stroke, :right_t, '9')
}

// Returns none if it isn't a number stroke.
pub fn digits_of(stroke: Stroke) -> Text? {
  claim never panics
  claim (result is not none) == is_number_stroke(stroke)
  claim if result is some(digits) { digits.bytes == pressed_digits(stroke) }

  if not stroke.has(:number_bar) { return none }
  var text = ""
  for key in Key.all {
    if stroke.has(key) and key != :number_bar { text.push(try key.digit) }
  }

  if text.is_empty() { none } else { text }
}

// Returns each number stroke whose digits the text begins with.
pub fn number_strokes_at(text: [u8]) -> List<Stroke> {
  // A search asks this all through a phrase, which is mostly letters and spaces.
  if text.first() is not some('0'..='9') { return [] }

  var strokes = List<Stroke>(), bits = Key.number_bar.added_to(0)
  for key in Key.all {
    next = text.get(strokes.size) else break
    if key.digit != next { continue }
    bits = key.added_to(bits)
    strokes.push(Stroke { bits })
  }

  strokes
}
