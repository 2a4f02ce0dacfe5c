import ./helpers { stack_of, with_commands, with_exhibits }
import ./stroke { parse_outline }

fn propose(written: Str, text: Str, layer: Layer = :personal) -> Proposal {
  Proposal { layer, outline: parse_outline(written), text }
}

fn Proposal.warnings(self, stack: Stack) -> List<Text> {
  @captures(stack).map(capture => "{capture.before.text} > {capture.after.text}")
}

test "an entry swallows whole words, and the beginnings of longer ones" {
  stack = stack_of(`{"KAT":"cat","HROG":"log","HROG/EUBG":"logic"}`)
  proposal = propose("KAT/HROG", "catalog")
  expect proposal.standing(stack) == Standing {}
  expect proposal.warnings(stack) == ["cat log > catalog", "cat logic > catalog EUBG"]
}

test "there's no warning for what she can't write, or for a longer entry that still wins" {
  proposal = propose("KAT/HROG", "catalog")
  expect proposal.warnings(stack_of(`{"HROG":"log","HROG/EUBG":"logic"}`)).is_empty()
  stack = stack_of(`{"KAT":"cat","HROG/-S":"logs","KAT/HROG/-S":"catalogs"}`)
  expect proposal.warnings(stack).is_empty()
}

test "an entry replaces one in its own or a lower dictionary, and is hidden by a higher one" {
  stack = stack_of(`{}`, personal: `{"TKO":"do"}`)
  existing = Entry { layer: :personal, text: "do" }
  winner = propose("TKO", "Doe", each(Layer.case, Layer.personal))
  expect winner.standing(stack) == Standing { replaces: existing }
  expect winner.warnings(stack) == ["do > Doe"]

  loser = propose("TKO", "Doe", :base)
  expect loser.standing(stack) == Standing { hidden_by: existing }
  expect loser.warnings(stack).is_empty()
}

test "an entry that's cut in two is reported even if its own words survive" {
  stack = stack_of(
    `{"KAT":"cat","HROG":"log","PWAOBG":"book","KAEUS":"case",`
      + `"HROG/PWAOBG":"log book","PWAOBG/KAEUS":"bookcase"}`
  )
  proposal = propose("KAT/HROG", "cat log")
  expect proposal.warnings(stack) == ["cat log book > cat log book"]

  longer = parse_outline("KAT/HROG/PWAOBG/KAEUS")
  expect translate(stack, longer).text == "cat log book case"
  expect translate(proposal.added_to(stack), longer).text == "cat log bookcase"
}

test "her own words are listed before the base dictionary's" {
  stack = stack_of(`{"KAT":"cat","HROG/-S":"logs"}`, case: `{"HROG/APB":"Logan"}`)
  expect propose("KAT/HROG", "x").warnings(stack) == ["cat Logan > x APB", "cat logs > x -S"]
}

test "changed words come first, then the fewest strokes, her own entries and the fewest keys" {
  stack = stack_of(
    base: `{"KAT":"cat","HROG/-GS":"logs","HROG/-D":"logged","HROG/-T":"log the","-T":"the"}`,
    personal: `{"HROG/APB":"Logan"}`,
    case: `{"HROG/A/-PB":"Loggan"}`,
  )
  expect propose("KAT/HROG", "cat log").captures(stack).map(capture => capture.before.text)
    == ["cat Logan", "cat logged", "cat logs", "cat Loggan", "cat log the"]
}

test "an entry that formats just as its strokes do today captures nothing" {
  stack = stack_of(with_commands)
  expect propose("WAUBG/-G", "walking").warnings(stack).is_empty()
  expect propose("TP-PL", `{^.}{-|}`).warnings(stack).is_empty()
  expect propose("WAUBG/-G", "Woking").warnings(stack) == ["walking > Woking"]
}

test "an entry that would only change the words beside it is a capture" {
  stack = stack_of(with_commands)
  expect propose("-G", "ing").warnings(stack) == ["ing > ing"]
  expect propose("RE", "re").warnings(stack) == ["re > re"]
  expect propose("PHR", "Mr.").warnings(stack) == ["Mr. > Mr."]

  // These only show after a waiting capital, or beside another letter.
  expect propose("KW-GS", `{"^}`).warnings(stack) == [`" > "`]
  expect propose("A*", `{&a}`).warnings(stack) == ["a > a"]
  expect propose("A*", `{>}a`).warnings(stack) == ["a > a"]
}

test "a capture whose own text stays the same comes last" {
  stack = stack_of(with_commands, personal: `{"-G/-S":"{^ings}"}`)
  expect propose("WAUBG/-G", `walking{-|}`).warnings(stack)
    == ["walkings > walking -S", "walking > walking"]
}

test "an entry for a number stroke replaces nothing, but captures its digits" {
  stack = stack_of(with_exhibits)
  layer = each(Layer.all)
  expect propose("12", "twelve", layer).standing(stack) == Standing {}
  expect propose("12", "twelve", layer).warnings(stack) == ["12 > twelve"]
  expect propose("12", `{&12}`, layer).warnings(stack).is_empty()

  // This would no longer join the digits beside it.
  expect propose("12", "12", layer).warnings(stack) == ["12 > 12"]
}

test "an entry swallows numbers as it does words, and they aren't her own entries" {
  stack = stack_of(with_exhibits, personal: `{"2/-Z":"twos"}`)
  expect propose("KPEUBT/12", "x").warnings(stack) == ["exhibit 12 > x"]
  expect propose("1/2", "half").warnings(stack) == ["12 > half", "1 twos > half -Z"]

  logs = stack_of(`{"HROG/-S":"logs"}`, case: `{"HROG/APB":"Logan"}`)
  expect propose("1/HROG", "x").warnings(logs) == ["1 Logan > x APB", "1 logs > x -S"]
}
