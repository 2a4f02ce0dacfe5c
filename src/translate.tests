import ./helpers { stack_of }
import ./stroke { parse_outline }

fn text_of(stack: Stack, written: Str) -> Text { translate(stack, parse_outline(written)).text }

test "a longer match beats a higher dictionary" {
  stack = stack_of(base: `{"KAT":"cat","HROG":"log","KAT/HROG":"catalog"}`, case: `{"KAT":"Kat"}`)
  expect text_of(stack, "KAT/KAT/HROG/HROG") == "Kat catalog log"
}

test "of two matches that overlap, the earlier wins even if it's shorter" {
  stack = stack_of(`{"S/T":"first","T/K/P":"second","K":"can","P":"about"}`)
  expect text_of(stack, "S/T/K/P") == "first can about"
}

test "a stroke with no entry is kept as steno, and the rest is still read" {
  translation = translate(stack_of(`{"T":"it","KAT":"cat"}`), parse_outline("-T/KAT"))
  expect translation.text == "-T cat"
  expect not translation.is_complete
  expect translation.pieces.map(piece => piece.layer) == [none, :base]
}

test "strokes with no entry are spaced like words, and spelled in steno order" {
  stack = stack_of(`{"T":"it","KAT/HROG":"catalog"}`)
  expect text_of(stack, "-T") == "-T"
  expect text_of(stack, "T/RHOG/9/T") == "it HROG #-T it"
  expect text_of(stack, "KAT/KAT/HROG/KAT") == "KAT catalog KAT"
}
