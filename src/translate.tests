import ./helpers { stack_of, with_commands, with_exhibits }
import ./stroke { parse_outline }

fn text_of(stack: Stack, written: Str) -> Text { translate(stack, parse_outline(written)).text }

test "a longer match beats a higher dictionary" {
  stack = stack_of(base: `{"KAT":"cat","HROG":"log","KAT/HROG":"catalog"}`, case: `{"KAT":"Kat"}`)
  expect text_of(stack, "KAT/KAT/HROG/HROG") == "Kat catalog log"
}

test "of two matches that overlap, the earlier wins even if it's shorter" {
  stack = stack_of(`{"S/T":"first","T/K/P":"second","K":"can","P":"about"}`)
  expect text_of(stack, "S/T/K/P") == "first can about"
}

test "a stroke with no entry is kept as steno, and the rest is still read" {
  translation = translate(stack_of(`{"T":"it","KAT":"cat"}`), parse_outline("-T/KAT"))
  expect translation.text == "-T cat"
  expect not translation.is_complete
  expect translation.pieces.map(piece => piece.source) == [:steno, :entry(:base)]
}

test "strokes with no entry are spaced like words, and spelled in steno order" {
  stack = stack_of(`{"T":"it","KAT/HROG":"catalog"}`)
  expect text_of(stack, "-T") == "-T"
  expect text_of(stack, "T/RHOG/9/Z9/T") == "it HROG 9 #-TZ it"
  expect text_of(stack, "KAT/KAT/HROG/KAT") == "KAT catalog KAT"
}

fn formatted(written: Str) -> Text { text_of(stack_of(with_commands), written) }

test formatted {
  "KWRE/KW-BG/SEUR/TP-PL/-T/RE/WAUBG/-G" => "yes, sir. The rewalking"
  "-G"                                   => "ing"
  "SEUR/TP-PL/KW-GS/TPHO/TP-PL/KR-GS/-T" => `sir. "No." The`
  "PHR/A*/PW*/-T/R-R"                    => `Mr. ab the {#Return}`
  "KPA/STKPW/-T"                         => "STKPW the"
  "RE/STKPW/-G"                          => "reSTKPWing"
  "A*/KPA/PW*/-G/A*"                     => "abing a"
  "KPA/KW-BG/-T/RE"                      => ", the re"
  "KPA/TK-LS"                            => ""
}

test "pieces show entries as they're written" {
  stack = stack_of(with_commands)
  expect translate(stack, parse_outline("WAUBG/-G")).pieces.map(piece => piece.text)
    == ["walk", `{^ing}`]
  expect not translate(stack, parse_outline("KPA/STKPW/-T")).is_complete
}

test "only English letters change case, but any part uses the command up" {
  stack = stack_of(`{"KPA":"{-|}","HRO":"{>}","E":"été","O":"","T":"it","S":"SMITH","K":"{^~|s}"}`)
  expect text_of(stack, "KPA/E/T") == "été it"
  expect text_of(stack, "T/KPA/O/T") == "it  it"
  expect text_of(stack, "KPA/HRO/S/HRO/KPA/T") == "sMITH It"
  expect text_of(stack, "HRO/STKPW/S") == "STKPW SMITH"
  expect text_of(stack, "T/KPA/K/T") == "its It"
}

fn with_numbers(written: Str) -> Text { text_of(stack_of(with_exhibits), written) }

test with_numbers {
  "KPEUBT/12"            => "exhibit 12"
  "19/9/8"               => "1998"
  "0/0/7"                => "007"
  "#STPHAOFPLT"          => "1234506789"
  "21"                   => "12"
  "-T/4/*T"              => "the 4th"
  "KPEUBT/12/A*"         => "exhibit 12A"
  "TKHRAR/50/TP-PL/3/-T" => "$50. 3 the"
  "TWEFL/3/TWEFL"        => "12 3 12"
  "1/#/2"                => "1 # 2"
}

test "any entry comes before a number stroke's digits" {
  stack = stack_of(`{"1":"one","2/3":"two thirds","AT/4":"at four"}`)
  expect text_of(stack, "1/2/3/2/4/AT/4/12") == "one two thirds 24 at four 12"
}
