{
  "-T": "the",
  "T": "it",
  "TKO": "do",
  "TKAO": "do",
  "KAT": "cat",
  "HROG": "log",
  "HROG/EUBG": "logic",
  "EUBG": "ick",
  "-S": "{^s}",
  "TP-PL": "{.}"
}
