test "a file's outlines are normalized, and its texts are kept exactly" {
  dictionary = parse(:base, `{"RHOG":"log","KA/TPAEU":" Café"}`)
  expect dictionary.texts.size == 2
  expect dictionary.texts[parse_outline("HROG")] == "log"
  expect dictionary.texts[parse_outline("KA/TPAEU")] == " Café"
}

test "two spellings of an outline have to agree" {
  expect parse(:base, `{"HROG":"log","RHOG":"log"}`).texts.size == 1
  expect parse(:base, `{"HROG":"log","RHOG":"rogue"}`) fails BadDictionary {
    reason: "'RHOG' gives HROG a second meaning",
  }
}

test "a file with any fault is refused" {
  source = each("", "[]", `{"KAT":"cat"`, `{"KAT":1}`, `{"":"x"}`, `{"KAT":"cat","KAT":"Kat"}`)
  expect parse(:base, source) fails BadDictionary { .. }
}

test "a bad stroke is reported with its entry" {
  expect parse(:base, `{"KAT":"cat","KAT/":"x"}`) fails BadDictionary {
    reason: "in 'KAT/', can't read the stroke '': it has no keys",
  }
}

test "a file may begin with a byte order mark" {
  expect parse(:base, concat([[0xef, 0xbb, 0xbf], `{"KAT":"cat"}`])).texts.size == 1
}
