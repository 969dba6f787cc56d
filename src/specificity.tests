fn counts(text: Str) -> Text {
  found = of(selectors.parse(text)[0]) else return "unknown"
  "{found.ids},{found.classes},{found.elements}"
}

// The first ten are the examples in Selectors Level 4.
test counts {
  "*"                             => "0,0,0"
  "LI"                            => "0,0,1"
  "UL LI"                         => "0,0,2"
  "UL OL+LI"                      => "0,0,3"
  "H1 + *[REL=up]"                => "0,1,1"
  "UL OL LI.red"                  => "0,1,3"
  "LI.red.level"                  => "0,2,1"
  "#x34y"                         => "1,0,0"
  "#s12:not(FOO)"                 => "1,0,1"
  ".foo :is(.bar, #baz)"          => "1,1,0"
  ":not(a b c, .d)"               => "0,1,0"
  ".a:where(#b, :-moz-focusring)" => "0,1,0"
  ":nth-child(even of li, .item)" => "0,2,0"
  ":nth-child(2):lang(en):hover"  => "0,3,0"
  "a:before"                      => "0,0,2"
  "a:before(b)"                   => "0,0,2"
  "a::-moz-placeholder"           => "0,0,2"
  "a:has(> img)"                  => "0,0,2"
  ":host(.a) ::slotted(p)"        => "0,2,2"
  ":is(a, #b:-moz-focusring)"     => "unknown"
  ":not(:-webkit-any(a, #b))"     => "unknown"
  ":not(#a, .b.c, d)"             => "1,0,0"
  ":nth-last-child(1 of #a)"      => "1,1,0"
  ":host-context(a) :dir(rtl)"    => "0,2,1"
  "a::part(b):state(c)"           => "0,1,2"
  "::view-transition-old(*)"      => "unknown"
}

test "a count that some browsers would cap is unknown" {
  expect counts(".a".repeat(254)) == "0,254,0" and counts(".a".repeat(255)) == "unknown"
}
