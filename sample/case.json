{
  "TKO": "Ms. Doe"
}
