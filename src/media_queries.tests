// Combines queries that are each nested in the one before.
fn nested(levels: [Str]) -> Text {
  var queries = copy everywhere
  for level in levels { queries = combine(queries, parse(level)) }
  if queries.is_empty() { "never" } else { write(queries) else "always" }
}

test nested {
  [" ONLY Screen AND ( min-width: 40em ) "] => "screen and (min-width:40em)"
  ["(400px <= width < 50em)"]               => "(400px <= width < 50em)"
  ["(hover)", "screen", "(color)"]          => "screen and (color) and (hover)"
  ["screen and (a)", "all and (a) and (b)"] => "screen and (a) and (b)"
  ["print, (a)", "screen, (b)"]             => "(a) and (b),print and (b),screen and (a)"
  ["(a) or (b)", "(c)"]                     => "((a) or (b)) and (c)"
  ["not (a)", "print and not (b)"]          => "print and (not (a)) and (not (b))"
  ["not print", "(a)"]                      => "screen and (a)"
  ["not screen and (a) and (b)", "(c)"]     => "(c) and (not (a)),(c) and (not (b)),print and (c)"
  ["not screen and (a)", "screen"]          => "screen and (not (a))"
  ["screen", "print"]                       => "never"
  ["not all"]                               => "never"
  ["print, all"]                            => "always"
}

test "a space is kept after a colon that's escaped or quoted" {
  // Without its space, the first would open a comment that takes the rest of the sheet.
  condition = each(`(a\: url(/*))`, `(a:"b: c")`, `(a:'b: c')`)
  expect nested([condition]) == condition
}

test "a malformed query is refused" {
  text = each(
    "",
    "scren",
    "screen,",
    "screen print",
    "screen and",
    "only (a)",
    "not",
    "()",
    "(a",
    "(a})",
    "(a) and print",
    "(a) or (b) and (c)",
    "(a) and (b) or (c)",
    "screen and (a) or (b)",
    "not (a) and (b)",
  )
  expect parse(text) fails Invalid { .. }
}

test "features that were met in another order aren't another alternative" {
  list = parse("(a), (b), (c)")
  expect combine(combine(list, list), list).size == 7
}

// The next level of nesting would multiply any that was only dropped on the way out.
test "every alternative that's kept is written" (levels: [[(u8, u8); 3]; 4]) {
  var queries = copy everywhere
  for level in levels {
    list = level.map(((first, second)) => "(a{first % 4}) and (a{second % 4})").join(",")
    queries = combine(queries, parse(list))
    expect write(queries) is some(text) and text.split(',').count() == queries.size
  }
}
