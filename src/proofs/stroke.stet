// Why a stroke's spelling reads back as that stroke.
part of stroke

spec fn divides(symbol: u8) -> Bool { is_vowel_or_hyphen(symbol) or symbol == '*' }

// `keys` has the key that each character was written for. They're in steno order, and the hyphen
// counts as part of the first right-hand key.
spec fn is_laid_out(written: [u8], keys: [Key]) -> Bool {
  written.size == keys.size and every j in 0..keys.size {
    (every i in 0..j {
      Int(keys[i]) < Int(keys[j]) or (written[i] == '-' and keys[i] == keys[j])
    })
      and if written[j] == '-' {
        keys[j].hand == :right and every i in 0..j { keys[i].hand != :right }
      } else {
        written[j] == keys[j].letter
          and (keys[j].hand != :right or any i in 0..j { divides(written[i]) })
      }
  }
}

proof fn layout_keeps_hands(written: [u8], keys: [Key], at: Int) {
  require is_laid_out(written, keys), 0 <= at < keys.size, written[at] != '-'

  claim stands_for(written, at, keys[at])
  claim every key: Key {
    if stands_for(written, at, key) { key == keys[at] }
  }

  prove if every i in 0..written.size { not divides(written[i]) } { rises_on_left(written) }
}

proof fn layout_spells(written: [u8], keys: [Key], stroke: Stroke) {
  require is_laid_out(written, keys)
  require every i in 0..keys.size { stroke.has(keys[i]) }
  require every key: Key {
    if stroke.has(key) {
      any i in 0..keys.size { keys[i] == key and written[i] != '-' }
    }
  }

  claim spells(written, stroke)

  has_a_key(stroke)
  prove every at in 0..keys.size {
    if written[at] != '-' {
      stands_for(written, at, keys[at]) and every key: Key {
        if stands_for(written, at, key) { key == keys[at] }
      }
    }
  } by {
    layout_keeps_hands(written, keys, at)
  }

  prove every key: Key { not key.is_written_as('-') and not key.letter.is_digit() }
  one_hyphen(written)
  prove every at in 0..written.size { written[at] == '-' or is_new_key(written, at) }
}

proof fn one_hyphen(written: [u8]) {
  require every j in 0..written.size {
    every i in 0..j { written[i] != '-' or written[j] != '-' }
  }

  claim written.count(symbol => symbol == '-') <= 1
}

proof fn has_a_key(stroke: Stroke) {
  claim any key: Key { stroke.has(key) }
}

proof fn same_keys(stroke: Stroke, other: Stroke) {
  require every key: Key { stroke.has(key) == other.has(key) }

  claim stroke == other

  prove every place in 0..23 { ((stroke.bits >> place) & 1) == ((other.bits >> place) & 1) }
}
