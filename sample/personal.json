{
  "KA*T": "cat"
}
