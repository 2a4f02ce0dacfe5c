import random
import ./commands { steps_of }
import ./format { at_start, format, format_alike }
import ./helpers { stack_of, with_commands, with_exhibits }
import ./requests { ask, check_request, translate_request, write_request }

// ---- Any request, and its id.

test "any text in a request gets a well-formed reply, which gets none itself" (
  outline: Text,
  text: Text,
) {
  stack = stack_of(`{"S":"is","T":"it","S/T":"a"}`)
  request = each(
    translate_request(outline).finish(),
    write_request(text).finish(),
    check_request(outline, text).finish(),
    "\{{text}",
  )
  reply = reply_to(stack, request)
  expect json.parse(reply).at("ok").as_bool() is not none
  expect not deserves_reply(reply)
}

test "every kind of reply begins with its request's id" {
  request = each(
    `"op":"normalize","outline":"T"`,
    `"op":"translate","outline":"T"`,
    `"op":"translate","outline":"TS"`,
    `"op":"write","text":"it"`,
    `"op":"check","outline":"T","text":"it"`,
  )
  start = `{"id":` + "{each(0, -1, Int.max_value())},"
  expect reply_to(Stack(), "{start}{request}}").starts_with(start + `"ok":`)
}

test "a request with a repeated member or a bad byte still gets its id back" {
  repeated = `{"id":7,"op":"write","text":"a","text":"b"}`
  latin_1 = concat([`{"id":7,"op":"write","text":"caf`, [0xe9], `"}`])
  expect reply_to(Stack(), each(repeated.bytes, latin_1[..]))
    .starts_with(`{"id":7,"ok":false,"error":"bad_request"`)
}

test "whatever else an object holds, its id comes back, and an `ok` stops the reply" (
  bytes: List<u8>,
) {
  quoted = concat([`"`, bytes.filter(byte => byte >= ' ' and byte is not '"' | '\\'), `"`])
  nested = "[".repeat(200) + "]".repeat(200)
  for name in [`"op"`.bytes, `"text"`.bytes, `"other"`.bytes] {
    for value in [quoted[..], nested.bytes, `"\ud842"`.bytes, `{"a":1,"a":1e999}`.bytes] {
      start = concat([`{"op":"write",`, name, ":", value])
      expect reply_to(Stack(), concat([start, `,"id":7}`])).starts_with(`{"id":7,"ok":`)
      expect not deserves_reply(concat([start, `,"ok":true}`]))
    }
  }
}

// ---- Bad strokes.

test "strokes with spaces between them are refused with the reason" {
  reply = reply_to(Stack(), `{"op":"translate","outline":"` + "KAT ".repeat(200) + `"}`)
  expect reply.ends_with(`an S, T, P or R could be on either hand, so write LEFT-RIGHT"}`)
}

test "a bad stroke's message ends with the reason, at any length" (start: Text) {
  for padding in [0, 1, 450, 500, 5000] {
    outline = start + "é".repeat(padding)
    _ = parse_outline(outline) catch bad {
      request = json.object().text("op", "normalize").text("outline", outline).finish()
      message = json.parse(reply_to(Stack(), request)).at("message").text()
      expect message.ends_with(bad.mistake.advice)
    }
  }
}

// ---- Limits.

test "a reply lists 10 results, or from 1 to 500" {
  var entries = json.object().text("KAT", "cat")
  for bits in 1..=501 {
    entries = entries.text("HROG/{stroke.Stroke { bits: u32(bits) }.spelling()}", "log")
  }

  stack = stack_of(entries.finish())
  (start, list) = each(
    (`{"op":"write","text":"log"`, "outlines"),
    (`{"op":"check","outline":"KAT/HROG","text":"catalog"`, "captures"),
  )
  for (end, count) in [("}", 10), (`,"limit":1}`, 1), (`,"limit":500}`, 500)] {
    expect json.parse(reply_to(stack, start + end)).at(list).items().count() == count
  }

  for end in [`,"limit":0}`, `,"limit":501}`] {
    expect json.parse(reply_to(stack, start + end)).at("error").text() == "bad_request"
  }
}

test "a reply may have 65,507 bytes, and no more" {
  start = `{"op":"normalize","outline":"` + "T/".repeat(32_741)
  expect reply_to(Stack(), start + `T"}`).size == 65_507
  expect reply_to(Stack(), start + `TA"}`).contains("too_large")
}

fn write_cats(count: Size, gap: Str) -> Text {
  phrase = List.filled(count, Text("cat")).join(gap)
  request = write_request(phrase).finish()
  reply_to(stack_of(`{"KAT":"cat","S-P":"{^ ^}"}`), request)
}

test "a phrase may have 200 words, even with two spaces between them" {
  expect write_cats(200, "  ") == `{"ok":true,"outlines":["` + "KAT/S-P/S-P/".repeat(199) + `KAT"]}`
  expect write_cats(201, each(" ", "  ")).starts_with(`{"ok":false,"error":"bad_request"`)
}

test "a phrase is refused just if it has over 200 words, however they're spaced" (seed: u32) {
  var rng = random.new(seed)
  words: List<Text> = ["a", ".", "é", "\t", "a\nb", "a\u{a0}b"]
  count = each(0, 1, 101, 199, 200, 201, 202)
  var phrase = " ".repeat(rng.below(3))
  for at in 0..count {
    if at > 0 { phrase.add(" ".repeat(1 + rng.below(3))) }
    phrase.add(words[rng.below(words.size)])
  }

  phrase.add(" ".repeat(rng.below(300)))
  reply = reply_to(Stack(), write_request(phrase).finish())
  if count > 200 {
    expect reply.contains("has too many words")
  } else {
    expect reply == `{"ok":true,"outlines":[]}`
  }
}

// ---- What translate replies.

test "a number stroke is translated, and its piece's dictionary is `number`" {
  expect reply_to(stack_of(with_exhibits), `{"op":"translate","outline":"KPEUBT/12"}`)
    == `{"ok":true,"outline":"KPEUBT/#ST","text":"exhibit 12","complete":true,"pieces":[`
      + `{"outline":"KPEUBT","text":"exhibit","dictionary":"base"},`
      + `{"outline":"#ST","text":"12","dictionary":"number"}]}`
}

test "the number bar alone, or with a key that has no digit, is left as steno" {
  expect reply_to(stack_of(with_exhibits), `{"op":"translate","outline":"#/1K/1*"}`)
    == `{"ok":true,"outline":"#/#SK/#S*","text":"# #SK #S*","complete":false,"pieces":[`
      + `{"outline":"#","text":"#"},{"outline":"#SK","text":"#SK"},{"outline":"#S*","text":"#S*"}]}`
}

test "digits follow the rule for hands, so 60 takes two strokes" {
  expect ask(Stack(), translate_request("60")).at("error").text() == "bad_stroke"
  expect ask(Stack(), translate_request("6/0")).at("text").text() == "60"
  expect offered(Stack(), "60") == ["#-F/#O"]
}

// ---- What write replies.

fn offered(stack: Stack, phrase: Str) -> List<Text> {
  ask(stack, write_request(phrase)).at("outlines").decode<List<Text>>()
}

test "a phrase that begins with punctuation may join the word before, but not in a longer one" {
  stack = stack_of(`{"WAS":"was","H-PB":"{^-^}","PH*PBS":"{-^}"}`)
  expect offered(stack, "-5") == ["H-PB/#A", "PH*PBS/#A"]
  expect offered(stack, "was -5") == ["WAS/PH*PBS/#A"]
  expect ask(stack, translate_request("WAS/H-PB/5")).at("text").text() == "was-5"
}

// ---- What check takes from its request.

fn checked(stack: Stack, outline: Str, text: Str) -> CheckReply {
  json.decode<CheckReply>(reply_to(stack, check_request(outline, text).finish()))
}

test "check tries the personal dictionary unless it's told another" {
  stack = stack_of(`{}`, personal: `{"T":"it"}`, case: `{"S":"Smith"}`)
  expect reply_to(stack, check_request("T", "x").finish())
    .ends_with(`"replaces":{"text":"it","dictionary":"personal"}}`)
  expect reply_to(stack, check_request("S", "x").finish())
    .ends_with(`"hidden_by":{"text":"Smith","dictionary":"case"}}`)
}

test "`number` isn't a dictionary that an entry can go in" {
  request = check_request("KAT", "cat").text("dictionary", "number").finish()
  expect reply_to(stack_of(with_exhibits), request).starts_with(`{"ok":false,"error":"bad_request"`)
}

test "check takes the proposed text exactly as it's given" (drawn: Text) {
  for text in [drawn[..], "it", " it", "it ", "It", `{^}`, `i{^t}`, ` {#Return}`] {
    reply = checked(stack_of(`{"T":"it"}`), "T", text)
    steps = steps_of(text)
    has_commands = steps != [:part(:plain, text)]
    is_same = if has_commands { format_alike(steps, steps_of("it")) } else { text == "it" }
    after = if has_commands { format(at_start, steps).text } else { text }
    expect reply.capture_count == if is_same { 0 } else { 1 }
    expect reply.captures.all(capture => capture.after == after)
  }
}

// ---- The entries that a proposal replaces, or is hidden by.

test "a replaced entry is shown as it's written" {
  expect checked(stack_of(with_commands), "-G", "ing").replaces
    == EntryReply { text: `{^ing}`, dictionary: :base }
}

test "a hidden proposal shows the entry that it would overwrite, and no other" {
  (personal, layer, replaces) = each(
    (`{"TKO":"due"}`, "personal", `"replaces":{"text":"due","dictionary":"personal"},`),
    (`{"TKO":"due"}`, "base", `"replaces":{"text":"do","dictionary":"base"},`),
    (`{}`, "personal", ""),
  )
  stack = stack_of(`{"TKO":"do"}`, personal, `{"TKO":"Ms. Doe"}`)
  expect reply_to(stack, check_request("TKO", "dough").text("dictionary", layer).finish())
    == `{"ok":true,"outline":"TKO","capture_count":0,"captures":[],`
      + replaces
      + `"hidden_by":{"text":"Ms. Doe","dictionary":"case"}}`
}

test "a hidden proposal isn't checked for what it would capture once it's uncovered" {
  stack = stack_of(`{"KAT":"cat","HROG":"log"}`, case: `{"KAT/HROG":"Katlog"}`)
  expect reply_to(stack, check_request("KAT/HROG", "catalog").finish())
    == `{"ok":true,"outline":"KAT/HROG","capture_count":0,"captures":[],`
      + `"hidden_by":{"text":"Katlog","dictionary":"case"}}`
}

// ---- A capture's `instead`.

// Returns the `instead` of the one capture, which has to be the proposed outline.
fn instead_of(stack: Stack, outline: Str, text: Str) -> Text? {
  reply = checked(stack, outline, text)
  expect reply.captures.map(capture => capture.outline) == [reply.outline]
  reply.captures[0].instead
}

test "`instead` does to the words on either side what the captured strokes did" {
  (outline, text, before, after, instead) = each(
    ("WAUBG/-G", "Woking", "walking", "Woking", "WAUBG/*G"),
    ("-G", "ing", "ing", "ing", "*G"),
    ("RE", "re", "re", "re", "RE/TK-LS"),
    ("PHR", "Mr.", "Mr.", "Mr.", "PHR/KPA"),
    ("KW-BG", ",", ",", ",", "TK-LS/KW-BG"),
  )
  expect checked(stack_of(with_commands), outline, text).captures
    == [CaptureReply { outline, before, after, instead }]
}

test "a bare command's `instead` adds no space" {
  request = check_request("KPA", "Kappa").finish()
  expect reply_to(stack_of(`{"KPA":"{-|}","KPA*":"{-|}","O":""}`), request)
    .contains(`"before":"","after":"Kappa","instead":"KPA*"`)
  expect not reply_to(stack_of(`{"KPA":"{-|}","A":"{^}{-|}","O":""}`), request).contains("instead")
}

test "a captured number has an `instead`, and is neither replaced nor hiding" {
  request = check_request("19", "teen").text("dictionary", each(Layer.all).name).finish()
  expect reply_to(stack_of(with_exhibits), request)
    == `{"ok":true,"outline":"#S-T","capture_count":1,"captures":[`
      + `{"outline":"#S-T","before":"19","after":"teen","instead":"#S/#-T"}]}`
}

test "`instead` joins the digits beside it just if the captured strokes did" {
  stack = stack_of(`{"TWEFL":"12"}`)
  expect instead_of(stack, "12", each("dozen", "12")) == "#S/#T"
  expect instead_of(stack, "TWEFL", "twelve") is none
  expect reply_to(stack, `{"op":"write","text":"12"}`)
    == `{"ok":true,"outlines":["#ST","TWEFL","#S/#T"]}`
}

test "`instead` passes a waiting capital on if the captured strokes did" {
  quotes = `{"KW-GS":"{~|\"^}","KW*":"{\"^}"`
  expect instead_of(stack_of(quotes + `,"KW-RBGS":"{~|\"^}"}`), "KW-GS", "question") == "KW-RBGS"
  expect instead_of(stack_of(quotes + "}"), "KW-GS", "question") is none
}

test "strokes whose last entry would be cut can be their own `instead`" {
  stack = stack_of(`{"KAT":"cat","HROG":"log","PWAOBG":"book","HROG/PWAOBG":"log book"}`)
  (outline, text) = ("KAT/HROG/PWAOBG", "cat log book")
  expect checked(stack, "KAT/HROG", "cat log").captures
    == [CaptureReply { outline, before: text, after: text, instead: outline }]
}

test "an `instead`, or an outline from write, may form a longer entry with a neighbor" {
  stack = stack_of(`{"KAT":"cat","KA*T":"cat","T":"it","KA*T/T":"kitty"}`)
  expect instead_of(stack, "KAT", "Kat") == "KA*T"
  expect offered(stack, "cat") == ["KAT", "KA*T"]
  expect offered(stack, "cat it") == ["KAT/T"]
}
