test steps_of {
  `{^ing}`  => [:join, :part(:plain, "ing")]
  `{re^}`   => [:part(:plain, "re"), :join]
  `{^ é ^}` => [:join, :part(:plain, " é "), :join]
  `{^}`     => [:join]
  `{^^}`    => [:join]
  `{-|}`    => [:recase(:upper)]
  `{>}{&a}` => [:recase(:lower), :part(:glued, "a")]
  `{~|"^}`  => [:part(:carrying, `"`), :join]
  `{^~|"}`  => [:join, :part(:carrying, `"`)]
  `{^~|-^}` => [:join, :part(:carrying, "-"), :join]
  `{^~|^}`  => [:join, :part(:plain, "~|"), :join]
  `{&~|a}`  => [:part(:glued, "~|a")]
  `{&a^}`   => [:part(:plain, "&a"), :join]
  `{^.}`    => [:join, :part(:plain, ".")]
}

test "a mark joins the part before, and one that ends a sentence capitalizes the next" {
  for mark in [",", ":", ";"] { expect steps_of("\{{mark}}") == [:join, :part(:plain, mark)] }
  for mark in [".", "?", "!"] {
    expect steps_of("\{{mark}}") == [:join, :part(:plain, mark), :recase(:upper)]
  }
}

test "an entry with no command is one part, as it stands" {
  for text in ["", " ", " a  b ", "\{", "}", "\{^", "^}", "}^\{"] {
    expect steps_of(text) == [:part(:plain, text)]
  }

  for inside in ["", "#Return", "&", "^^^", "^^a", "a^^", "a^b", "&a^b", "~|a", " .", "..", "-"] {
    expect steps_of(" \{{inside}} ") == [:part(:plain, " \{{inside}} ")]
  }
}

test "beside a command, a run of plain text loses its outer spaces" {
  expect steps_of(` a  b {^} {-|}  c `)
    == [:part(:plain, "a  b"), :join, :recase(:upper), :part(:plain, "c")]
  expect steps_of("\t\{^}") == [:part(:plain, "\t"), :join]
  expect steps_of(`a {#Return} b{^}`) == [:part(:plain, `a {#Return} b`), :join]
  expect steps_of(`{a{^}b}`) == [:part(:plain, "\{a"), :join, :part(:plain, "b}")]
  expect steps_of(`{^a}^}`) == [:join, :part(:plain, "a"), :part(:plain, "^}")]
}

test "any text has steps" (before: Text, inside: Text, after: Text) {
  expect not steps_of("{before}\{{inside}}{after}").is_empty()
  expect not steps_of("{before}\{^{inside}}{after}").is_empty()
}
