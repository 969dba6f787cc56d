// Writes an empty rule `p` under each list of heads, which are given as words.
fn written(heads: [Str]) -> Text {
  selector = FlatSelector { text: "p", specificity: none, is_portable: true }
  rules = heads.map(words => FlatRule {
    heads: words.words().map(word => copy word),
    selectors: [selector],
    body: [],
  })

  write(FlatSheet { rules, animations: [] })
}

test written {
  ["", "a", "a", ""]    => `p{}a{p{}p{}}p{}`
  ["a", "a b c", "a b"] => `a{p{}b{c{p{}}p{}}}`
  ["a b", "a c"]        => `a{b{p{}}c{p{}}}`
  ["a c", "b c", "c"]   => `a{c{p{}}}b{c{p{}}}c{p{}}`
  ["a", "a a", "a"]     => `a{p{}a{p{}}p{}}`
}
