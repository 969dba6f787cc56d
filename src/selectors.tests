fn rewritten(text: Str) -> Text { write_list(parse(text)) }

test rewritten {
  " a.link#top:HOVER::before , * "   => "a.link#top:hover::before,*"
  "ul  >  li + li~ p\n em"           => "ul>li+li~p em"
  "> &-open, .a&"                    => ">&-open,.a&"
  `[ href ^= "a, &.b]" I ][open]`    => `[href^="a, &.b]" i][open]`
  ":not( .a , p > .b ):has(> img)"   => ":not(.a,p>.b):has(>img)"
  ":nth-child( -2n + 1 of .row, p )" => ":nth-child(-2n+1 of .row,p)"
  ":nth-of-type(odd):nth-child( 3 )" => ":nth-of-type(odd):nth-child(3)"
  ":nth-child(EVEN OF.a)"            => ":nth-child(EVEN of .a)"
  ":lang( en , fr )::part(label)"    => ":lang(en,fr)::part(label)"
  `.\61 b.sm\:flex.\32 xl`           => `.ab.sm\:flex.\32 xl`
}

test "classes are local, except inside :global()" {
  compounds = parse(".a:global(.b > p.c).d")[0].compounds
  expect compounds == [
    Compound { parts: [:local_class("a"), :global_class("b")] },
    Compound { combinator: :child, parts: [:element("p"), :global_class("c"), :local_class("d")] },
  ]
}

test "a malformed selector is refused" {
  text = each(
    "",
    "a,",
    "a >",
    "a > > b",
    ".",
    ".1a",
    "#1",
    "a\{",
    "a;",
    "a)",
    "[a",
    "[a=1]",
    "[a=b c]",
    "[a]b",
    ".a*",
    ":not(",
    ":not()",
    ":is(> a)",
    ":nth-child(x)",
    ":nth-child(2 n)",
    ":nth-child(n+)",
    ":nth-of-type(1 of a)",
    ":lang(})",
    ":global .a",
    ":global(.a, .b)",
    ".a:global(p)",
    "@media print",
  )
  expect parse(text) fails Invalid { .. }
}

test "a pseudo-class can't open an address, whose quotes would hide a rule" {
  name = each("url", ":URL", `\75rl`)
  expect parse("a:{name}" + `(x"){}b{color:red}")`) fails Invalid { .. }
}

test "a name and a combinator never spell the end of an HTML comment" {
  expect rewritten("-- > a, .-- > b") == `\-->a,.\-->b`
}

test "parentheses nest 256 deep, and no deeper" {
  deepest = "{":not(".repeat(256)}a{")".repeat(256)}"
  expect rewritten(deepest) == deepest
  expect parse(":not({deepest})") fails Invalid { .. }
}

const pieces: List<Text> = [
  "a",
  ".b",
  "#c",
  "*",
  "&",
  " ",
  ">",
  ",",
  "[d=e]",
  ":f",
  "::g",
  ":is(",
  ":has(",
  ":nth-child(n of ",
  ")",
  `.\31 `,
]

test "what's written reads back the same" (picks: List<u8>) {
  parsed = parse(picks.map(pick => pieces[pick % 16]).join("")) catch _ { return }
  expect parse(write_list(parsed)) == parsed
}
