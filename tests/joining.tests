// Checks which rules with the same selectors are written as one, and where.

import nested_css {
  Component, Item, compile, container, frame, keyframes, media, mixin, rule, set, set_important,
  supports,
}
import ../src/flat { FlatSheet }
import ../src/flatten
import ../src/join
import ../src/merge
import ./browser { blocks_in }
import ./generator { random_components }
import ./helpers { css_of, css_of_rules, is_left_alone, items_of, top }

const left = set("left", 0)
const red = set("color", "red")

test "a body that a mixin's nested rule cuts in two is written as one" {
  focus_ring = mixin([rule("&:focus", [set("outline", 0)])])
  expect css_of([rule(".root", [set("display", "flex"), focus_ring, red])])
    == `.c__root{display:flex;color:red}.c__root:focus{outline:0}`
}

test "rules that aren't neighbors are joined where the first stands" {
  first = rule(".a", [set("padding", 0), media("print", [set("padding", "1px")]), red])
  expect css_of([first] + items_of([".b top:0", ".a cursor:pointer"]))
    == `.c__a{padding:0;color:red;cursor:pointer}@media print{.c__a{padding:1px}}.c__b{top:0}`
}

test "joined declarations keep their order, and repeats are kept" {
  second = rule(".a", [set("height", "100dvh"), set_important("color", "red")])
  expect css_of([rule(".a", [set("height", "100vh")]), second])
    == `.c__a{height:100vh;height:100dvh;color:red!important}`
  expect css_of_rules(["a top:0", "a top:0 left:0"]) == `a{top:0;top:0;left:0}`
}

test "rules are joined inside their conditions, and a block that's left empty isn't written" {
  conditional: List<Item> = [media("print", [top]), media("screen", [left]), media("print", [red])]
  expect css_of([rule(".a", conditional + [set("margin", 0)])])
    == `@media print{.c__a{top:0;color:red}}@media screen{.c__a{left:0}}.c__a{margin:0}`
}

test "the conditions of every kind have to be the same, however they were nested" {
  first = rule("a", [media("print", [supports("(a)", [container("(b)", [top])])])])
  same = container("(b)", [supports("(a)", [rule("a", [media("print", [left])])])])
  expect css_of([first, same]) == `@media print{@supports (a){@container (b){a{top:0;left:0}}}}`

  other = each(
    media("screen", [supports("(a)", [container("(b)", [left])])]),
    media("print", [supports("(c)", [container("(b)", [left])])]),
    media("print", [supports("(a)", [container("card (b)", [left])])]),
    media("print", [supports("(a)", [left])]),
    left,
  )

  expect css_of([first, rule("a", [other])]).contains(`a{top:0}`)
}

test "rules are joined across components, by the selectors that are emitted" {
  a = Component { name: "a", items: items_of([":global(body) margin:0", ".x top:0"]) }
  b = Component { name: "b", items: items_of([":global(body) color:red", ".x left:0"]) }
  sheet = compile([a, b])
  expect sheet.css == `body{margin:0;color:red}.a__x{top:0}.b__x{left:0}`
  expect sheet.names.values() == ["a__x", "b__x"]
  expect css_of_rules([".a top:0", ":global(.c__a) left:0"]) == `.c__a{top:0;left:0}`
}

test "equal bodies merge first, and lists that only overlap or are in another order stay apart" {
  css = css_of_rules([
    ".a overflow:hidden",
    ".b overflow:hidden",
    ".a top:0",
    ".a,.b color:red",
    ".b,.a left:0",
  ])

  expect css == `.c__a,.c__b{overflow:hidden;color:red}.c__a{top:0}.c__b,.c__a{left:0}`
}

test "a selector that only some browsers know is joined with itself, and frames never are" {
  thumbs = items_of([
    ".a::-moz-range-thumb top:0",
    ".a::-webkit-slider-thumb left:0",
    ".a::-moz-range-thumb color:red",
  ])

  expect css_of(thumbs + [keyframes("k", [frame("to", [top]), frame("to", [left])])])
    == `.c__a::-moz-range-thumb{top:0;color:red}.c__a::-webkit-slider-thumb{left:0}`
      + `@keyframes c__k{to{top:0}to{left:0}}`
}

test "a join passes no declaration that could set the same property at equal specificity" {
  rival = each("b", "#b,b", ":-webkit-any(#b)")
  between = each("margin-top", "margin", "margin-inline", "all", "some-new-shorthand")
  expect is_left_alone(["a margin-top:0", "{rival} {between}:unset", "a margin-top:1px"])
  expect css_of_rules(["a top:0", "#b top:1px", "a top:2px"]) == `a{top:0;top:2px}#b{top:1px}`
}

test "a join doesn't pass the selector's own declaration under a condition" {
  css = css_of([rule("a", [top, media("print", [set("top", "1px")]), set("top", "2px")])])
  expect css == `a{top:0}@media print{a{top:1px}}a{top:2px}`
}

test "a rule that has to stay apart can still be joined by later ones" {
  expect css_of_rules(["a top:0", "b top:1px", "a top:2px", "i color:red", "a left:0"])
    == `a{top:0}b{top:1px}a{top:2px;left:0}i{color:red}`
}

test "a declaration that has moved up counts where it lands" {
  expect css_of_rules(["a top:0", "b color:red", "a left:0", "b left:1px"])
    == `a{top:0;left:0}b{color:red;left:1px}`
  expect css_of_rules(["b top:0", "a top:1px", "a left:0", "b left:1px"])
    == `b{top:0}a{top:1px;left:0}b{left:1px}`
}

test "if the later rule can't move up, the earlier one may move down" {
  expect css_of_rules(["a color:red", "b top:1px", "a top:0"]) == `b{top:1px}a{color:red;top:0}`
  expect css_of([rule("a", [red, media("print", [set("top", "1px")]), top])])
    == `@media print{a{top:1px}}a{color:red;top:0}`
  expect css_of_rules(["a color:red", "b top:1px", "a top:0", "i left:1px", "a left:0"])
    == `b{top:1px}i{left:1px}a{color:red;top:0;left:0}`
}

test "every declaration of a joined rule counts when it moves down" {
  expect css_of_rules(["a color:red", "a left:0", "b left:1px top:1px", "a top:0"])
    == `a{color:red;left:0}b{left:1px;top:1px}a{top:0}`
}

test "a declaration that has moved down counts where it lands" {
  css = css_of_rules([
    "b top:0", "a top:1px", "i left:0", "b left:1px", "p color:red", "a color:blue",
  ])
  expect css == `i{left:0}b{top:0;left:1px}p{color:red}a{top:1px;color:blue}`
}

test "two rules that can't reach each other aren't joined between them" {
  expect is_left_alone(["a top:0", "b left:1px", "i top:1px", "a left:0"])
}

test "bodies that joining makes equal are merged, and one round of that is all" {
  expect css_of_rules([".a top:0", ".a color:red", ".b top:0 color:red"])
    == `.c__a,.c__b{top:0;color:red}`
  expect css_of_rules(["a top:0", "a left:0", "b top:0 left:0", "a,b color:red"])
    == `a,b{top:0;left:0}a,b{color:red}`
}

test "bodies that joining makes equal are merged only on the usual terms" {
  expect css_of_rules(["a top:0", "a left:0", "i left:1px", "b top:0 left:0"])
    == `a{top:0;left:0}i{left:1px}b{top:0;left:0}`
  expect css_of_rules([":-odd top:0", ":-odd left:0", "b top:0 left:0"])
    == `:-odd{top:0;left:0}b{top:0;left:0}`

  long = "a".repeat(8191)
  expect css_of_rules(["{long} top:0", "{long} left:0", "b top:0 left:0"])
    == long + `{top:0;left:0}b{top:0;left:0}`
}

// Once `b` has moved down, a second merge would move `a` down to `#d`.
test "a sheet with nothing to join is merged only once" {
  css = css_of_rules([
    "a top:0", "b top:2px", "#c top:1px", "#d top:0", "[e] top:3px", "[f] top:2px",
  ])
  expect css == `a{top:0}#c{top:1px}#d{top:0}[e]{top:3px}b,[f]{top:2px}`
}

test "a selector that `&` builds is joined with the same one written out" {
  parent =
    each("p", "p > #i", "p, [a='b']", "P:HOVER", "p:-odd", ":-webkit-any(p)", ":is(p, :-odd)")
  nested = each("&", "&:focus", "& + &", "#b &", "[c]&", ":not(&)", "&::before", "> i")
  first = rule(parent, [rule(nested, [top])])
  selectors = css_of([first]).trim_suffix(`{top:0}`)
  expect css_of([first, rule(selectors, [left])]) == selectors + `{top:0;left:0}`
}

test "a rule that uses `revert-rule` isn't joined with an earlier rule, or a later one" {
  (property, value) = each(
    ("color", "revert-rule"),
    ("all", "REVERT-RULE"),
    ("color", `revert\-rule`),
    ("color", "var(--c,revert-rule)"),
  )

  expect css_of([rule(".a", [red]), rule(".a", [set(property, value)])])
    == `.c__a{color:red}.c__a{` + "{property}:{value}}"
  expect css_of([rule(".a", [set_important(property, value)]), rule(".a", [red])])
    == `.c__a{` + "{property}:{value}" + `!important}.c__a{color:red}`
}

test "a rule that uses `revert-rule` may be passed by others, and may merge with an equal body" {
  expect css_of_rules([".a color:red", ".a color:revert-rule", ".a top:0"])
    == `.c__a{color:red;top:0}.c__a{color:revert-rule}`
  expect css_of_rules([".a color:revert-rule", ".b color:revert-rule"])
    == `.c__a,.c__b{color:revert-rule}`
}

test "`revert-layer`, and `revert-rule` in a string, keep no rules apart" {
  expect css_of_rules([".a color:red", `.a color:revert-layer content:"revert-rule"`])
    == `.c__a{color:red;color:revert-layer;content:"revert-rule"}`
}

test "the random sheets average at least one join each" {
  joins = List.filled_by(50, seed => {
    rules = merge.merge(flatten.flatten(random_components(u64(seed))).rules).rules
    rules.size - join.join(rules).size
  })

  expect joins.sum() >= 50
}

// Lists each declaration of a sheet with each of its selectors, after the heads of its blocks.
fn declarations_in(css: Str) -> Set<Text> {
  var found = Set<Text>()
  for block in blocks_in(css) {
    for selector in block.head.split(',') {
      for declaration in block.body.split(';') {
        found.add("{block.outer_heads} {selector} {declaration}")
      }
    }
  }

  found
}

fn expect_no_worse_than_unjoined(seed: u64) {
  components = random_components(seed)
  rules = merge.merge(flatten.flatten(components).rules).rules
  unjoined = flat.write(FlatSheet { rules, animations: [] })

  css = compile(components).css
  expect css.size <= unjoined.size
  expect declarations_in(css) == declarations_in(unjoined)
}

test "joining makes no sheet longer, and changes no selector's declarations" (seed: u64) {
  expect_no_worse_than_unjoined(seed)
}

test "joining the first hundred random sheets lengthens none, and changes no declarations" {
  expect_no_worse_than_unjoined(u64(each(0..100)))
}
