import ./helpers { stack_of, with_commands, with_exhibits }
import ./stroke { spell }
import ./write { WriteGoal }

fn offered(stack: Stack, phrase: Str, limit: Size = 10) -> List<Text> {
  suggest(stack, WriteGoal { text: phrase }, limit).map(outline => spell(outline))
}

test "the fewest strokes come first, and then the fewest keys" {
  stack = stack_of(`{"EUPB":"in","TPH":"in","-T":"the","TPH-T":"in the"}`)
  expect offered(stack, "in the") == ["TPH-T", "TPH/-T", "EUPB/-T"]
  expect offered(stack, "in the", limit: 2) == ["TPH-T", "TPH/-T"]
}

test "a hidden entry isn't offered, and one that's repeated is offered once" {
  stack = stack_of(base: `{"TKO":"do","TKAO":"do"}`, case: `{"TKO":"Doe","TKAO":"do"}`)
  expect offered(stack, "do") == ["TKAO"]
  expect offered(stack, "Doe do") == ["TKO/TKAO"]
}

test "words that would run together aren't offered" {
  base = `{"KAT":"cat","HROG":"log","HROG/EUBG":"logic","KAT/HROG":"catalog"}`
  expect offered(stack_of(base), each("cat log", "cat logic")).is_empty()
  expect offered(stack_of(base, personal: `{"KA*T":"cat"}`), "cat log") == ["KA*T/HROG"]
}

test "a harder ending is found when the easiest one clashes two words earlier" {
  stack = stack_of(`{"KAT":"cat","A":"a","HROG":"log","HRO*G":"log","KAT/A/HROG":"catalog"}`)
  expect offered(stack, "cat a log", limit: 1) == ["KAT/A/HRO*G"]
}

test "the text has to match exactly" {
  stack = stack_of(`{"KAT":"cat"}`)
  expect offered(stack, each("", " ", "Cat", "cat ", " cat", "cat  cat", "catcat")).is_empty()
}

test "a harder ending is found however long the entry that the easiest one clashes with" {
  between = each(0..8)
  start = "KAT/" + "A/".repeat(between)
  stack = stack_of(
    base: `{"KAT":"cat","A":"a","HROG":"log","HRO*G":"log"}`,
    case: `{"` + start + `HROG":"catalog"}`,
  )
  expect offered(stack, "cat " + "a ".repeat(between) + "log", limit: 1) == ["{start}HRO*G"]
}

fn offered_with_commands(phrase: Str) -> List<Text> { offered(stack_of(with_commands), phrase) }

test offered_with_commands {
  "walking"   => ["WAUBG/-G", "WAUBG/*G", "WAUBG/TK-LS/EUPBG"]
  "ing"       => ["EUPBG"]
  "in"        => ["EUPB"]
  "ab"        => ["A*/PW*"]
  "Yes, sir." => ["KPA/KWRE/KW-BG/SEUR/TP-PL"]
  "Mr. Walk"  => ["PHR/WAUBG"]
  "Mr. walk"  => []
  ","         => ["KW-BG"]
  `"No`       => ["KPA/KW-GS/TPHO", "KW-GS/KPA/TPHO", "KPA/KR-GS/TK-LS/TPHO"]
  `{#Return}` => ["R-R"]
  `{^ing}`    => []
  ""          => []
}

test "a command that's hidden, or that a longer entry would take, isn't offered" {
  stack = stack_of(with_commands, case: `{"WAUBG/-G":"Woking","KPA":"Kappa"}`)
  expect offered(stack, "walking") == ["WAUBG/*G", "WAUBG/TK-LS/EUPBG"]
  expect offered(stack, "The").is_empty()
}

test "a suffix in one dictionary joins a word in another that has no commands" {
  expect offered(stack_of(`{"WAUBG":"walk"}`, case: `{"-G":"{^ing}"}`), "walking") == ["WAUBG/-G"]
}

test "skipping entries that end inside a word loses nothing, where there are no commands" {
  base = `{"S":"a","T":"a1","K":"1","P":"a ","W":" a","H":""}`
  (skipping, thorough) = (stack_of(base), stack_of(base, case: `{"-Z":"{^z}"}`))
  expect has_only_whole_words(skipping) and not has_only_whole_words(thorough)
  phrase = List.filled_by(4, _ => each("", " ", "a", "1")).join("")
  expect offered(skipping, phrase, limit: 500) == offered(thorough, phrase, limit: 500)
}

test "text that isn't ASCII is matched whole, and keeps its case" {
  stack = stack_of(`{"KAF":"caf","E":"{^é}","TE":"été","KPA":"{-|}"}`)
  expect offered(stack, "Café été") == ["KPA/KAF/E/TE"]
  expect offered(stack, each("Été", "cafè")).is_empty()
}

fn offered_with_numbers(phrase: Str) -> List<Text> { offered(stack_of(with_exhibits), phrase) }

test offered_with_numbers {
  "12"         => ["#ST", "TWEFL", "#S/#T"]
  "21"         => ["#T/#S"]
  "at 4:30."   => ["AT/#H/KHR-PB/#PO/TP-PL", "AT/#H/KHR-PB/#P/#O/TP-PL"]
  "exhibit 7A" => ["KPEUBT/#-P/A*"]
  "3.5"        => []
  "1 2"        => []
  "12 3"       => ["TWEFL/#P"]
  "506"        => ["#AOF", "#A/#OF", "#AO/#-F", "#A/#O/#-F"]
}

test "numbers need no commands, and no entries" {
  expect offered(stack_of(`{"AT":"at"}`), "at 21 at") == ["AT/#T/#S/AT"]
  expect offered(Stack(), "1234506789", limit: 1000).size == 512
}

test "a number stroke isn't offered where an entry would take it" {
  expect offered(stack_of(`{"12":"dozen"}`), "12") == ["#S/#T"]
  expect offered(stack_of(`{"1/2":"half"}`), "12") == ["#ST"]
  expect offered(stack_of(`{"AT":"at","AT/1":"at once"}`), "at 12") == ["AT/#ST"]
  expect offered(stack_of(`{"2/1":"odds","TK-LS":"{^}"}`), "21").is_empty()
}

test "a number stroke whose entry has its digits is offered once, and spaced as that entry is" {
  stack = stack_of(`{"1":"1","2":"{&2}"}`)
  expect offered(stack, "1") == ["#S"]
  expect offered(stack, "22") == ["#T/#T"]
  expect offered(stack, "12") == ["#ST"]
  expect offered(stack, "1 2") == ["#S/#T"]
}

fn offered_with_curly_quotes(phrase: Str) -> List<Text> {
  stack = stack_of(
    `{"KW-GS":"{~|“^}","KR-GS":"{^~|”}","KW*":"{^“^}","TPHO":"no","TP-PL":"{.}",`
      + `"AES":"{^’s}","TK-RB":"{^—}","EURBS":"{^és}"}`
  )
  offered(stack, phrase)
}

test offered_with_curly_quotes {
  "“no.”" => ["KW-GS/TPHO/TP-PL/KR-GS"]
  "’s"    => ["AES"]
  "—"     => ["TK-RB"]
  "és"    => []
}
