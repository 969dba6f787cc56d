import ./feature_tests

test parse {
  " Card\n( min-width : 30em ) "         => "Card (min-width:30em)"
  "(10em  <= width < 20em)"              => "(10em <= width < 20em)"
  "(calc( 1em + 1px ) < width)"          => "(calc(1em + 1px) < width)"
  "NOT (a: b)"                           => "not (a:b)"
  "not-card not (a: b)"                  => "not-card not (a:b)"
  `\31 a (a: b)`                         => `\31 a (a:b)`
  "style( --dark: 1 )"                   => "style(--dark:1)"
  "style (--dark: 1)"                    => "style (--dark:1)"
  "card style(--a) AND (a: b)"           => "card style(--a) and (a:b)"
  "(style(--a: 1) OR (a: b))"            => "(style(--a:1) or (a:b))"
  "style((--a: b: c) and (not (--d: )))" => "style((--a:b: c) and (not (--d: )))"
  "style(--font: a , b)"                 => "style(--font:a,b)"
  "scroll-state(stuck: top)"             => "scroll-state(stuck:top)"
}

test "an unreadable container query is refused" {
  text = each(
    "",
    "card",
    "min-width: 1px",
    "card (min-width: 1px",
    "card wide (a: b)",
    "1a (a: b)",
    "'card' (a: b)",
    "None (a: b)",
    "inherit (a: b)",
    "and (a: b)",
    `\6e ot (a: b)`,
    "not not (a: b)",
    "a (a: b), b (a: b)",
    "style()",
    "url(a)",
    "card (a) and (b) or (c)",
    "style((--a) or (--b) and (--c))",
    "(style(--a) or (b) and (c))",
  )
  expect parse(text) fails Invalid { .. }
}

// Some of these only start or end like a function that CSS has.
const names: List<Text> = [
  "card",
  "a",
  "Card-2",
  "--card",
  "_",
  "größe",
  `\31 a`,
  "styles",
  "my-style",
  "scroll",
  "anchor",
  "anchored-1",
  "not-card",
  "selector",
  "url",
]

test "no query that has a name is accepted without the space after it" {
  name = each(names)
  condition = each("(a: b)", "(10em < width)", "((a) or (b))", "(a) and (b)", "(style(--a))")
  expect parse("{name} {condition}").starts_with("{name} (")
  expect parse("{each("", " \n")}{name}{condition}") fails Invalid {
    why: "a container's name needs a space after it",
  }
}

test "only three functions can start a query, in any letter case" {
  name = each("style", "scroll-state", "anchored")
  text = "{each(name, name.upper_ascii())}(--a){each("", " and (b)")}"
  expect parse(text) == text
}

test "any function can stand elsewhere, or start a feature test" {
  function = "{each(names.filter(name => name is not `\31 a` | "url"))}(a)"
  text = each("(%)", "card %", "not %", "(a) and %", "style(--a) or %").replace("%", function)
  expect parse(text) == text and feature_tests.parse(function).text == function
}

test "an operator with no space after it isn't taken for a name" {
  expect parse("NOT(a: b)") fails Invalid { why: "`NOT` needs a space after it" }
}
