import ./stroke { parse_stroke }

fn digits_in(written: Str) -> Text? { digits_of(parse_stroke(written)) }

test digits_in {
  "12"          => "12"
  "21"          => "12"
  "#ST"         => "12"
  "05"          => "50"
  "#STPHAOFPLT" => "1234506789"
  "#P"          => "3"
  "#-P"         => "7"
  "#T"          => "2"
  "#-T"         => "9"
  "#-S"         => none
  "#"           => none
  "1K"          => none
  "1*"          => none
  "12EU"        => none
  "1-D"         => none
  "ST"          => none
}

test "of all the strokes, one for each choice of digits is a number, and is written as them" {
  var count = 0
  for bits in 1..1 << 23 {
    stroke = Stroke { bits: u32(bits) }
    digits = digits_of(stroke) else continue
    expect parse_stroke(digits) == stroke
    expect digits == "1234506789".bytes.filter(digit => digits.has(digit))
    expect number_strokes_at(digits).size == digits.size
    expect number_strokes_at(digits).last() == stroke
    count += 1
  }

  expect count == 1023
}

fn strokes_at(text: Str) -> List<Text> { number_strokes_at(text).map(stroke => stroke.spelling()) }

test strokes_at {
  "1998" => ["#S", "#S-T"]
  "506"  => ["#A", "#AO", "#AOF"]
  "60"   => ["#-F"]
  "1 2"  => ["#S"]
  "S1"   => []
  "٣"    => []
  ""     => []
}
