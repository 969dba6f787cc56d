// Expands selectors that are each nested in the one before.
fn nested(levels: [Str]) -> Text {
  var parents = List<Selector>()
  for level in levels { parents = expand(selectors.parse(level), parents) }
  selectors.write_list(parents)
}

test nested {
  [".a", ".b"]                  => ".a .b"
  [".a", "> li", "+ li"]        => ".a>li+li"
  [".a", "&:hover", "&::after"] => ".a:hover::after"
  [".a, .b", "p, &.c"]          => ".a p,.b p,.a.c,.b.c"
  [".a .b", ".dark > &"]        => ".dark>.a .b"
  [".a, .b", "& + &"]           => ".a+.a,.a+.b,.b+.a,.b+.b"
  [".a", "> .b &"]              => ".a>.b .a"
  [".a, .b", "p:not(&)"]        => "p:not(.a,.b)"
  [".a", ":has(> & b)"]         => ":has(>.a b)"
  [".a", ":not(.b)"]            => ".a :not(.b)"
  [".a .b", "p&"]               => "p:is(.a .b)"
  [".a", "&&"]                  => ".a:is(.a)"
  [".a > .b, #c", "&-x", "&_y"] => ".a>.b-x_y,#c-x_y"
  [".a", `[title="&"]`]         => `.a [title="&"]`
  [".a, .b", ":host &"]         => ":host .a,:host .b"
  [".a", "&, &", "&, &"]        => ".a"
}

test "a rule at the top can't refer to a parent" {
  expect nested([each("&", "> a", "a, &:hover", ":not(&)")]) fails Invalid { .. }
}

test "a suffix needs a name to lengthen" {
  expect nested([each(".a:hover", "[b]", "*", ".a, :not(.b)"), "&-x"]) fails Invalid { .. }
}

test "a pseudo-class that takes no list gets a selector for each parent" {
  expect nested([".a, .b", ":host(&)"]) == ":host(.a),:host(.b)"
  expect nested([".a, .b", "::slotted(&-x)"]) == "::slotted(.a-x),::slotted(.b-x)"
  expect nested([".a, .b", ":host-context(&) p"]) == ":host-context(.a) p,:host-context(.b) p"
  expect nested([".a, .b", ":host(:not(&))"]) == ":host(:not(.a,.b))"
}

test "a parent is refused in parentheses where it could never match" {
  expect nested([".a::before", each("&&", ".b&", ":where(&)")]) fails Invalid { .. }
  expect nested([".a .b, .c", ":host(&)"]) fails Invalid { .. }
  expect nested([".a:has(b)", "p:has(&)"]) fails Invalid { .. }
}

test "the parents' parentheses count towards the limit of 256" {
  half = "{":not(".repeat(128)}&{")".repeat(128)}"
  expect nested(["a", half, half]).count("(") == 256
  expect nested(["a", half, half, ":not(&)"]) fails Invalid { .. }
}

test "a selector that's repeated at the top is one parent" { expect nested(["a, a"]) == "a" }

// Each `&` in the next level would multiply it.
test "no level of nesting keeps a repeat" (levels: [[u8; 3]; 3]) {
  var parents = List<Selector>()
  for level in levels {
    choices = if parents.is_empty() { ["a", `\61`, "a a"] } else { ["&", "a", "a &"] }
    parents = expand(selectors.parse(level.map(pick => choices[pick % 3]).join(",")), parents)
    expect Set.of(parents.map(selectors.write)).size == parents.size
  }
}

test "a fault in a selector's own text is reported before its `&` is expanded" {
  expect nested(["[a]", "&-x:not(::before)"]) fails Invalid {
    why: "`::before` would be in parentheses, where it matches nothing",
  }
}
