import ./helpers { stack_of }
import ./stroke { parse_outline }

test "case hides personal, and personal hides base" {
  stack = stack_of(
    base: `{"S":"is","T":"it","K":"can"}`,
    personal: `{"S":"as","T":"at"}`,
    case: `{"S":"Smith"}`,
  )
  expect stack.lookup(parse_outline("S")) == Entry { layer: :case, text: "Smith" }
  expect stack.lookup(parse_outline("T")) == Entry { layer: :personal, text: "at" }
  expect stack.lookup(parse_outline("K")) == Entry { layer: :base, text: "can" }
  expect stack.lookup(parse_outline("-T")) is none
}

test "the longest match may be in a lower dictionary, and past a gap" {
  stack = stack_of(base: `{"KAT/A/HROG":"catalog"}`, case: `{"KAT":"Kat"}`)
  expect stack.longest_match(parse_outline("KAT/A/HROG/-S")) == 3
  expect stack.longest_match(parse_outline("KAT/A")) == 1
  expect stack.longest_match(parse_outline("A/KAT")) == 0
  expect stack.longest_match([]) == 0
}
