// Combines feature tests that are each nested in the one before.
fn combined(levels: [Str]) -> Text { all_of(levels.map(parse)) }

test combined {
  [" ( display : grid ) "]                    => "(display:grid)"
  ["NOT\n(a: b)"]                             => "not (a:b)"
  ["(a: b)OR  (c: d) or (e: f)"]              => "(a:b) or (c:d) or (e:f)"
  ["( (a: b) AND ( not (c: d) ) ) or (e: f)"] => "((a:b) and (not (c:d))) or (e:f)"
  ["(color: rgb( 1 , 2 , 3 ))"]               => "(color:rgb(1,2,3))"
  ["font-tech( color-COLRv1 )"]               => "font-tech(color-COLRv1)"
  ["(z: 1) and (b: 1)", "(a: 1)"]             => "(z:1) and (b:1) and (a:1)"
  ["(a: 1) or (b: 1)", "not (c: 1)", "f(x)"]  => "((a:1) or (b:1)) and (not (c:1)) and f(x)"
}

test "a space that means something is kept" {
  text = each(
    "selector(a :hover)",
    "selector(a: hover)",
    "(selector(a :hover) or selector(b))",
    `(content:"a:  b")`,
    `(a\: url(/*))`,
    "(background:url(a:b))",
    "(--x:a: b)",
    "(--x: )",
    "(--x:)",
    "(top:calc(1px + 2px))",
    "(top:var(--x, ))",
    "(not:(a) and (b) or (c))",
  )
  expect combined([text]) == text
}

test "an unreadable feature test is refused" {
  text = each(
    "",
    "display: grid",
    "()",
    "selector( )",
    "(a: b",
    "(a: b))",
    "(a: b) (c: d)",
    "(a: b), (c: d)",
    "(a: b) and",
    "(a: b; c: d)",
    "(a: b})",
    "not",
    "not not (a: b)",
    "not (a: b) and (c: d)",
    "(a: b) and not (c: d)",
    "not(a: b)",
    "(not(a: b))",
    "(a: b) or(c: d)",
    "((a: b) (c: d))",
    "name (a: b)",
    `url(a");")`,
  )
  expect parse(text) fails Invalid { .. }
}

test "`and` and `or` can't share a level, however deep it is" {
  mixed = each("(a: b) and (c: d) or (e: f)", "f(a) or f(b) OR f(c) and f(d)")
  text = each("%", "(%)", "not (%)", "(g: h) or ((%))").replace("%", mixed)
  expect parse(text) fails Invalid { why: "`and` and `or` can't be mixed without parentheses" }
}
