import random

fn normalized(written: Str) -> Text { spell(parse_outline(written)) }

fn keys_of(written: Str) -> List<Key> {
  stroke = parse_stroke(written)
  Key.all.filter(key => stroke.has(key))
}

test "keys are put in steno order" {
  expect normalized("RHOG/WPOAGB") == "HROG/PWAOBG"
  expect normalized("TS-ST") == "ST-TS"
  expect normalized("KAT*") == "KA*T"
  expect normalized("K-AT") == "KAT"
  expect normalized("WK/GF/ZK") == "KW/-FG/K-Z"
  expect normalized("RHWPKTSUE*OAZDSTGLBPRF#") == "#STKPWHRAO*EUFRPBLGTSDZ"
}

test "a digit is its key with the number bar" {
  expect normalized("1234506789") == "#STPHAOFPLT"
  expect normalized("2/9/92/#2/0S") == "#T/#-T/#T-T/#T/#OS"
}

test "a shared letter's side says which hand it's on" {
  (letter, left, right) = each(
    ("S", Key.left_s, Key.right_s),
    ("T", Key.left_t, Key.right_t),
    ("P", Key.left_p, Key.right_p),
    ("R", Key.left_r, Key.right_r),
  )
  expect keys_of(letter) == [left]
  expect keys_of("{letter}-") == [left]
  expect keys_of("-{letter}") == [right]
  expect keys_of("{letter}-{letter}") == [left, right]
  expect keys_of("{letter}A") == [left, :a]
  expect keys_of("A{letter}") == [:a, right]
  expect keys_of("{letter}*") == [left, :asterisk]
  expect keys_of("*{letter}") == [:asterisk, right]
}

test "a hand is never guessed" {
  expect parse_stroke(each("TS", "SS", "KT", "FR", "RF", "ATE", "AT-")) fails :unclear_hand
  expect parse_stroke(each("TAK", "-K", "ZA", "-2", "-10", "AKE")) fails :wrong_hand
}

test "what isn't a stroke is refused" {
  expect parse_stroke(each("", "-")) fails :no_keys
  expect parse_stroke(each("CAT", "kat", "KA T", "KÄ")) fails :unknown_key
  expect parse_stroke(each("TTA", "2TA", "K--T", "**")) fails :repeated_key
  expect parse_outline(each("", "KAT/", "KAT//HROG")) fails BadStroke { mistake: :no_keys, .. }
}

test "every possible stroke reads back from its spelling, so no two share one" {
  set_time_limit(300s)
  for bits in 1..1 << 23 {
    stroke = Stroke { bits: u32(bits) }
    expect parse_stroke(stroke.spelling()) == stroke
  }
}

// The tests below have their own keyboard, so they don't share a slip in the table of keys.
const left_letters = "STKPWHR"
const right_letters = "FRPBLGTSDZ"

// The same keys, with a digit for each that has one.
const left_digits = "12K3W4R"
const right_digits = "6R7B8G9SDZ"

// The keys that are pressed in one part of the keyboard, and one way to write them.
data Pressed { letters: Text, written: List<u8> }

fn press_some(edit rng: random.Rng, letters: Str, digits: Str) -> Pressed {
  one_in = 1 + rng.below(6)
  uses_digits = rng.below(3) == 0
  var pressed = Pressed { letters: "", written: [] }
  for at, letter in letters.bytes {
    if rng.below(one_in) > 0 { continue }
    pressed.letters.push(letter)
    pressed.written.push(if uses_digits and rng.below(2) == 0 { digits[at] } else { letter })
  }

  rng.shuffle(edit pressed.written)
  pressed
}

fn Stroke.letters_of(self, hand: Hand?) -> Text {
  Key.all.filter(key => @has(key) and key.hand == hand).map(key => key.letter).utf8_lossy()
}

test "shuffled keys and digits stay on their own hands" (seed: u32) {
  var rng = random.new(seed)
  for _ in 0..200 {
    left = press_some(edit rng, left_letters, left_digits)
    vowels = press_some(edit rng, "AOEU", "50EU")
    right = press_some(edit rng, right_letters, right_digits)
    anywhere = press_some(edit rng, "#*", "#*")
    var middle = copy vowels.written
    if middle.is_empty() or rng.below(4) == 0 { middle.insert(rng.below(middle.size + 1), '-') }

    var written = left.written + middle + right.written
    for symbol in anywhere.written { written.insert(rng.below(written.size + 1), symbol) }

    if written == "-" { continue }
    stroke = parse_stroke(written)
    expect stroke.letters_of(:left) == left.letters
    expect stroke.letters_of(:right) == right.letters
    expect stroke.letters_of(none).replace("#", "").replace("*", "") == vowels.letters
    expect stroke.has(:asterisk) == written.has('*')
    expect stroke.has(:number_bar) == written.any(symbol => symbol is '#' | '0'..='9')
  }
}

test "with no vowel or hyphen, any two keys are read as the rule says" {
  keys = (left_letters + left_digits).bytes.map(symbol => (Char(symbol), Hand.left))
    + (right_letters + right_digits).bytes.map(symbol => (Char(symbol), Hand.right))
  for i, (first, first_hand) in keys {
    for j, (second, second_hand) in keys {
      if first_hand == :left and second_hand == :left and i % 7 < j % 7 {
        expect keys_of("{first}{second}") == keys_of("{first}{second}-")
        expect keys_of("{second}{first}*") == keys_of("{first}{second}*-")
        if first is 'S' | 'T' | 'P' | 'R' or second is 'S' | 'T' | 'P' | 'R' {
          expect parse_stroke("{second}{first}") fails :unclear_hand
        }
      } else if first_hand == :left and second_hand == :right {
        expect keys_of("{first}*{second}") == keys_of("{first}*-{second}")
      }
    }
  }
}
