test "a file's outlines are normalized, and its texts are kept exactly" {
  dictionary = parse(:base, `{"RHOG":"log","KA/TPAEU":" Café"}`)
  expect dictionary.texts.size == 2
  expect dictionary.texts[parse_outline("HROG")] == "log"
  expect dictionary.texts[parse_outline("KA/TPAEU")] == " Café"
}

test "two spellings of an outline have to agree" {
  expect parse(:base, `{"HROG":"log","RHOG":"log"}`).texts.size == 1
  expect parse(:base, `{"HROG":"log","RHOG":"rogue"}`) fails BadDictionary {
    reason: "'RHOG' gives HROG a second meaning",
  }
}

fn complaint(source: [u8]) -> Text? {
  _ = parse(:base, source) catch e { return e.reason }
  none
}

test complaint {
  ""                          => "must be JSON, but is empty, on line 1"
  "[]"                        => "must be an object, on line 1"
  `{"KAT":"cat"`              => "must be JSON, but ends too soon, on line 1"
  `{"":"x"}`                  => "in '', can't read the stroke '': it has no keys"
  `{"KAT":1}`                 => `"KAT": must be a string, on line 1`
  `{"KAT":"cat","KAT":"Kat"}` => `"KAT": appears twice, on line 1`
  `{"T":"a","T":"b"}`         => `"T": appears twice, on line 1`
  `{"T":"a","T":"a"}`         => `"T": appears twice, on line 1`
  `{"T":1}`                   => `"T": must be a string, on line 1`
  `{"*":"a","KAT/-T":null}`   => `"KAT/-T": is null, on line 1`
  `{"T":"a","*":["b"]}`       => `"*": must be a string, on line 1`
}

test "a complaint has the entry's line" {
  (entry, expected) = each(
    (`"T":"b"`, `"T": appears twice, on line 3`),
    (`"S":1`, `"S": must be a string, on line 3`),
    (`"":1`, "must be a string, on line 3"),
  )
  byte_order_mark = [u8(0xef), 0xbb, 0xbf].first_items(each(0, 3))
  lines = ["\{", `"T":"a",`, entry, "}"].join(each("\n", "\r\n"))
  expect complaint(concat([byte_order_mark, lines])) == expected
}

test "a file in another encoding is reported with its first bad line" {
  latin_1 = concat(["\{\n", `"KAT":"cat",`, "\n", `"KA/TPAEU":"caf`, [0xe9], `"}`])
  expect complaint(latin_1) == "must be JSON in UTF-8, on line 3"
}

test "whichever byte damages an entry, a complaint names the entry or its line" {
  for at in 0..`"KAT":"cat"}`.size {
    for byte in 0..256 {
      var line = copy `"KAT":"cat"}`.bytes
      line[at] = u8(byte)
      reason = complaint(concat(["\{\n", `"TAT":"tat",`, "\n", line])) else continue
      expect reason.contains("'{line[1..4].utf8_lossy()}'")
        or reason.ends_with("on line 3")
        or (byte == '\n' and reason.ends_with("on line 4"))
    }
  }
}

test "half of an escaped character is refused, and a whole one is kept" {
  half = each(`\ud842`, `\udfb7`, `\udfb7\ud842`)
  expect complaint(`{"KEU":"Ms. ` + half + `"}`) is some(reason) and reason.ends_with("on line 1")
  expect parse(:case, `{"KEU":"Ms. \ud842\udfb7"}`).texts[parse_outline("KEU")] == "Ms. 𠮷"
}

test "a bad stroke is reported with its entry" {
  expect parse(:base, `{"KAT":"cat","KAT/":"x"}`) fails BadDictionary {
    reason: "in 'KAT/', can't read the stroke '': it has no keys",
  }
}

test "a file may begin with a byte order mark" {
  expect parse(:base, concat([[0xef, 0xbb, 0xbf], `{"KAT":"cat"}`])).texts.size == 1
}
