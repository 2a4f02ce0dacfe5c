fn normalized(written: Str) -> Text { spell(parse_outline(written)) }

fn keys_of(written: Str) -> List<Key> {
  stroke = parse_stroke(written)
  Key.all.filter(key => stroke.has(key))
}

test "keys are put in steno order" {
  expect normalized("RHOG/WPOAGB") == "HROG/PWAOBG"
  expect normalized("TS-ST") == "ST-TS"
  expect normalized("KAT*") == "KA*T"
  expect normalized("K-AT") == "KAT"
  expect normalized("WK/GF/ZK") == "KW/-FG/K-Z"
  expect normalized("RHWPKTSUE*OAZDSTGLBPRF#") == "#STKPWHRAO*EUFRPBLGTSDZ"
}

test "a digit is its key with the number bar" {
  expect normalized("1234506789") == "#STPHAOFPLT"
  expect normalized("2/9/92/#2/0S") == "#T/#-T/#T-T/#T/#OS"
}

test "a shared letter's side says which hand it's on" {
  (letter, left, right) = each(
    ("S", Key.left_s, Key.right_s),
    ("T", Key.left_t, Key.right_t),
    ("P", Key.left_p, Key.right_p),
    ("R", Key.left_r, Key.right_r),
  )
  expect keys_of(letter) == [left]
  expect keys_of("{letter}-") == [left]
  expect keys_of("-{letter}") == [right]
  expect keys_of("{letter}-{letter}") == [left, right]
  expect keys_of("{letter}A") == [left, :a]
  expect keys_of("A{letter}") == [:a, right]
  expect keys_of("{letter}*") == [left, :asterisk]
  expect keys_of("*{letter}") == [:asterisk, right]
}

test "a hand is never guessed" {
  expect parse_stroke(each("TS", "SS", "KT", "FR", "RF", "ATE", "AT-")) fails :unclear_hand
  expect parse_stroke(each("TAK", "-K", "ZA", "-2", "-10", "AKE")) fails :wrong_hand
}

test "what isn't a stroke is refused" {
  expect parse_stroke(each("", "-")) fails :no_keys
  expect parse_stroke(each("CAT", "kat", "KA T", "KÄ")) fails :unknown_key
  expect parse_stroke(each("TTA", "2TA", "K--T", "**")) fails :repeated_key
  expect parse_outline(each("", "KAT/", "KAT//HROG")) fails BadStroke { mistake: :no_keys, .. }
}

test "every possible stroke reads back from its spelling, so no two share one" {
  set_time_limit(300s)
  for bits in 1..1 << 23 {
    stroke = Stroke { bits: u32(bits) }
    expect parse_stroke(stroke.spelling()) == stroke
  }
}
