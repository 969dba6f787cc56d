// Joins feature tests that are each nested in the one before.
fn joined(levels: [Str]) -> Text { join(levels.map(parse_feature_test)) }

test joined {
  [" ( display : grid ) "]                    => "(display:grid)"
  ["NOT\n(a: b)"]                             => "not (a:b)"
  ["(a: b)OR  (c: d) or (e: f)"]              => "(a:b) or (c:d) or (e:f)"
  ["( (a: b) AND ( not (c: d) ) ) or (e: f)"] => "((a:b) and (not (c:d))) or (e:f)"
  ["(color: rgb( 1 , 2 , 3 ))"]               => "(color:rgb(1,2,3))"
  ["font-tech( color-COLRv1 )"]               => "font-tech(color-COLRv1)"
  ["(z: 1) and (b: 1)", "(a: 1)"]             => "(z:1) and (b:1) and (a:1)"
  ["(a: 1) or (b: 1)", "not (c: 1)", "f(x)"]  => "((a:1) or (b:1)) and (not (c:1)) and f(x)"
}

test "a space that means something is kept" {
  text = each(
    "selector(a :hover)",
    "selector(a: hover)",
    "(selector(a :hover) or selector(b))",
    `(content:"a:  b")`,
    `(a\: url(/*))`,
    "(background:url(a:b))",
    "(--x:a: b)",
    "(--x: )",
    "(--x:)",
    "(top:calc(1px + 2px))",
    "(top:var(--x, ))",
    "(not:(a) and (b) or (c))",
  )
  expect joined([text]) == text
}

test "an unreadable feature test is refused" {
  text = each(
    "",
    "display: grid",
    "()",
    "selector( )",
    "(a: b",
    "(a: b))",
    "(a: b) (c: d)",
    "(a: b), (c: d)",
    "(a: b) and",
    "(a: b; c: d)",
    "(a: b})",
    "not",
    "not not (a: b)",
    "not (a: b) and (c: d)",
    "(a: b) and not (c: d)",
    "not(a: b)",
    "(not(a: b))",
    "(a: b) or(c: d)",
    "((a: b) (c: d))",
    "name (a: b)",
    `url(a");")`,
  )
  expect parse_feature_test(text) fails Invalid { .. }
}

test "`and` and `or` can't share a level, however deep it is" {
  mixed = each("(a: b) and (c: d) or (e: f)", "f(a) or f(b) OR f(c) and f(d)")
  text = each("%", "(%)", "not (%)", "(g: h) or ((%))").replace("%", mixed)
  expect parse_feature_test(text) fails Invalid {
    why: "`and` and `or` can't be mixed without parentheses",
  }
}

test parse_container_query {
  " Card\n( min-width : 30em ) "         => "Card (min-width:30em)"
  "(10em  <= width < 20em)"              => "(10em <= width < 20em)"
  "(calc( 1em + 1px ) < width)"          => "(calc(1em + 1px) < width)"
  "NOT (a: b)"                           => "not (a:b)"
  "not-card not (a: b)"                  => "not-card not (a:b)"
  `\31 a (a: b)`                         => `\31 a (a:b)`
  "style( --dark: 1 )"                   => "style(--dark:1)"
  "style (--dark: 1)"                    => "style (--dark:1)"
  "card style(--a) AND (a: b)"           => "card style(--a) and (a:b)"
  "(style(--a: 1) OR (a: b))"            => "(style(--a:1) or (a:b))"
  "style((--a: b: c) and (not (--d: )))" => "style((--a:b: c) and (not (--d: )))"
  "style(--font: a , b)"                 => "style(--font:a,b)"
  "scroll-state(stuck: top)"             => "scroll-state(stuck:top)"
}

test "an unreadable container query is refused" {
  text = each(
    "",
    "card",
    "min-width: 1px",
    "card (min-width: 1px",
    "card wide (a: b)",
    "1a (a: b)",
    "'card' (a: b)",
    "None (a: b)",
    "inherit (a: b)",
    "and (a: b)",
    `\6e ot (a: b)`,
    "not not (a: b)",
    "a (a: b), b (a: b)",
    "style()",
    "url(a)",
    "card (a) and (b) or (c)",
    "style((--a) or (--b) and (--c))",
    "(style(--a) or (b) and (c))",
  )
  expect parse_container_query(text) fails Invalid { .. }
}

// Some of these only start or end like a function that CSS has.
const names: List<Text> = [
  "card",
  "a",
  "Card-2",
  "--card",
  "_",
  "größe",
  `\31 a`,
  "styles",
  "my-style",
  "scroll",
  "anchor",
  "anchored-1",
  "not-card",
  "selector",
  "url",
]

test "no query that has a name is accepted without the space after it" {
  name = each(names)
  condition = each("(a: b)", "(10em < width)", "((a) or (b))", "(a) and (b)", "(style(--a))")
  expect parse_container_query("{name} {condition}").starts_with("{name} (")
  expect parse_container_query("{each("", " \n")}{name}{condition}") fails Invalid {
    why: "a container's name needs a space after it",
  }
}

test "only three functions can start a query, in any letter case" {
  name = each("style", "scroll-state", "anchored")
  text = "{each(name, name.upper_ascii())}(--a){each("", " and (b)")}"
  expect parse_container_query(text) == text
}

test "any function can stand elsewhere, or start a feature test" {
  function = "{each(names.filter(name => name is not `\31 a` | "url"))}(a)"
  text = each("(%)", "card %", "not %", "(a) and %", "style(--a) or %").replace("%", function)
  expect parse_container_query(text) == text and joined([function]) == function
}

test "an operator with no space after it isn't taken for a name" {
  expect parse_container_query("NOT(a: b)") fails Invalid { why: "`NOT` needs a space after it" }
}
