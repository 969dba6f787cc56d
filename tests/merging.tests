// Checks which rules with equal bodies are written as one, and where.

import nested_css { Component, Item, compile, media, rule, set, set_important }
import ../src/flatten
import ../src/merge
import ./browser { blocks_in }
import ./generator { random_components }
import ./helpers { css_of, css_of_rules, is_left_alone, items_of }

test "rules with equal bodies are merged, and a selector isn't repeated" {
  expect css_of_rules(["a top:0", "b,a TOP:0", "i top:0"]) == `a,b,i{top:0}`
}

test "bodies are equal only if their order and importance are" {
  expect is_left_alone(["a margin:0 margin-top:1px", "b margin-top:1px margin:0"])
  css = css_of([rule("a", [set("top", 0)]), rule("b", [set_important("top", 0)])])
  expect css == `a{top:0}b{top:0!important}`
}

test "a rule moves up past other properties, and past other specificities" {
  expect css_of_rules(["a top:0", "b left:0", "i top:0"]) == `a,i{top:0}b{left:0}`
  expect css_of_rules(["a top:0", "#b top:1px", "i top:0"]) == `a,i{top:0}#b{top:1px}`
  expect css_of_rules(["a --x:0", "b --y:0", "i --x:0"]) == `a,i{--x:0}b{--y:0}`
}

test "if a rule can't move up to merge, the earlier rules may move down" {
  css = css_of_rules(["a top:0", "b top:0", "#c top:1px", "#d top:0"])
  expect css == `#c{top:1px}a,b,#d{top:0}`
}

test "nothing passes a declaration that could set the same property at equal specificity" {
  between = each("margin-top", "margin", "margin-inline", "all", "some-new-shorthand")
  expect is_left_alone(["a margin-top:0", "b {between}:unset", "i margin-top:0"])
  expect is_left_alone(["a {between}:unset", "b margin-top:0", "i {between}:unset"])
}

test "every selector in a list counts, and so does one of unknown specificity" {
  expect is_left_alone(["#a,a top:0", "#b#b,b top:1px", "[c],i top:0"])
  expect is_left_alone(["a top:0", ":-webkit-any(b) top:1px", "#c top:0"])
}

test "specificity is that of the whole selector, once its parents are filled in" {
  (outer, inner, rival) = each(
    ("a b", "&", "i > p"),
    (".a", "p", "i.b"),
    ("a", "> b ~ #c", "#d i p"),
    ("#a", ".b &", "#c.d"),
    (".a", "& + &", ".b.c"),
    (".a", "&-b", "[c]"),
    (".a b", "p&", ".c i i"),
    ("a, #b", "p", "#c i"),
    ("a, #b", "p:not(&)", "#c i"),
    ("#a", "p:where(&)", "i"),
    (":global(.a .b)", "p", ".c.d i"),
  )

  nested = rule(outer, [rule(inner, [set("top", 1)])])
  tied = rule(rival, [set("top", 0)])
  heavier = rule("{rival} u", [set("top", 0)])
  expect css_of([tied, nested, tied]) == css_of([tied]) + css_of([nested]) + css_of([tied])
  expect css_of([heavier, nested, heavier]) == css_of([heavier]) + css_of([nested])
}

test "a selector that has merged into a group counts when the group moves, and where it lands" {
  css = css_of_rules(["a top:0", "#b top:0", "#c top:1px", "#d top:0"])
  expect css == `a,#b{top:0}#c{top:1px}#d{top:0}`

  // Once `a` has moved down, `i` may not pass it on its way up to `[c]`.
  later = css_of_rules(["[c],b top:2px", "a top:0", "#b top:1px", "#d top:0", "i top:2px"])
  expect later == `[c],b{top:2px}#b{top:1px}a,#d{top:0}i{top:2px}`
}

test "a selector that some browser would drop isn't merged with others, nor is its list split" {
  expect is_left_alone([
    "::-moz-placeholder top:0",
    "::placeholder top:0",
    "a,:-ms-input-placeholder top:0",
  ])
  expect css_of_rules(["a top:0", "::-moz-selection:hover top:0", "b top:0"])
    == `a,b{top:0}::-moz-selection:hover{top:0}`
}

test "a list merges with itself in another order only if it's portable" {
  expect css_of_rules(["a,b top:0", "b,a top:0"]) == `a,b{top:0}`
  expect css_of_rules(["a,:-moz-focusring top:0", ":-moz-focusring,a top:0"])
    == `a,:-moz-focusring{top:0}:-moz-focusring,a{top:0}`
}

test "a nested rule isn't merged if some browser would drop its parent's selector" {
  css = css_of([rule(":-moz-focusring", items_of(["b top:0"]))] + items_of(["a top:0"]))
  expect css == `:-moz-focusring b{top:0}a{top:0}`
}

test "rules merge only under the same media conditions, however those were nested" {
  css = css_of([
    media("(a)", [media("(b)", items_of(["a top:0"]))]),
    rule("b", [set("left", 0)]),
    media("(b) and (a)", items_of(["i top:0"])),
    media("print", items_of(["p top:0"])),
  ])

  expect css == `@media (a) and (b){a,i{top:0}}b{left:0}@media print{p{top:0}}`
}

test "a rule under a media condition blocks one that isn't" {
  css = css_of(
    items_of(["a top:0"]) + [media("print", items_of(["b top:1px"]))] + items_of(["i top:0"])
  )
  expect css == `a{top:0}@media print{b{top:1px}}i{top:0}`
}

test "rules merge across components" {
  items = items_of([".root top:0"])
  sheet = compile([Component { name: "a", items }, Component { name: "b", items }])
  expect sheet.css == `.a__root,.b__root{top:0}`
}

test "components whose names differ only in case have classes of their own, which may merge" {
  items = items_of([".a top:0"])
  expect compile([Component { name: "Card", items }, Component { name: "card", items }]).css
    == `.Card__a,.card__a{top:0}`
}

// Chrome ignores the selectors that follow the first 8,192 simple ones in a rule.
test "a mixin that's used by thousands of rules isn't merged into one that Chrome cuts short" {
  css = css_of(List.filled_by(3000, at => rule(".a{at}:hover,.a{at}:focus", [set("top", 0)])))
  counts = css.split('}').map(text => text.count(".") + text.count(":hover") + text.count(":focus"))
  expect counts.sum() == 12_000 and counts.all(count => count <= 8192)
}

// Every simple selector takes a byte or more, however a browser counts them.
test "no merge, up or down, gives a rule over 8,192 bytes of selectors" (picks: [(u8, u8); 24]) {
  var items = List<Item>(), written = List<Text>()
  for at, (kind, length) in picks {
    selector = "{["", "#", "p #"][kind % 3]}a{at}{"x".repeat(40 * Int(length))}"
    written.push(selector)
    items.push(rule(selector, [set("top", Int(kind / 3 % 2))]))
  }

  lists = blocks_in(css_of(items)).map(block => block.head)
  expect lists.count(list => list.size > 8192 and not written.has(list)) == 0
  expect lists.join(",").split(',').map(text => copy text).sorted() == written.sorted()
}

test "rules are merged right up to 8,192 bytes of selectors, and then start another" {
  first = "a".repeat(8188)
  expect css_of_rules(["{first} top:0", "b,i top:0"]) == first + `,b,i{top:0}`
  expect css_of_rules(["{first} top:0", "b top:0", "em top:0", "p top:0"])
    == first + `,b{top:0}em,p{top:0}`
}

test "a rule with over 8,192 bytes of selectors is joined with its copy, and not merged" {
  (size, body) = each((8192, `{top:0}`), (8193, `{top:0;top:0}`))
  name = "a".repeat(size)
  expect css_of_rules(["{name} top:0", "{name} top:0"]) == name + body
}

test "a typo that starts like a custom property takes no other rule down with it" {
  expect is_left_alone(["--active:hover top:0", "b top:0"])
}

// Compiles components that each have just this rule.
fn shared_by(count: Int, item: Item) -> Text {
  compile(List.filled_by(count, at => Component { name: "c{at}", items: [item] })).css
}

test "a reset that hundreds of components share has its body once" {
  reset = rule("*, *::before, *::after", [set("box-sizing", "border-box")])
  expect shared_by(each(390, 391), reset) == `*,*::before,*::after{box-sizing:border-box}`
}

test "a shared reset whose selector only some browsers know has its body once" {
  reset = rule("button::-moz-focus-inner", [set("border", 0)])
  expect shared_by(60, reset) == `button::-moz-focus-inner{border:0}`
}

test "a selector that isn't portable merges with itself on the usual terms, and with no other" {
  (a, b) = (".a::-moz-range-thumb", ".b::-moz-range-thumb")
  expect css_of_rules(["{a} top:0", "{a} top:0", "{b} top:0"])
    == `.c__a::-moz-range-thumb{top:0}.c__b::-moz-range-thumb{top:0}`
  expect is_left_alone(["{a} top:0", "{b} top:1px", "{a} top:0"])
}

test "any shared rule whose selectors fit gives the sheet that it gives alone" {
  short = each("a", "a,b", "::-moz-a", "a,:-odd", ":has(a),b")
  padding = each(0, 100, 4096, 8192 - short.size)
  body: List<Item> = [set("top", each("0", "revert-rule")), set("all", "unset")]
  own = rule("{short}{if padding > 0 { ",{"p".repeat(padding - 1)}" } else { "" }}", body)
  item = each(own, media("print", [own]))
  expect shared_by(each(2, 3, 100), item) == shared_by(1, item)
}

test "the random sheets average at least one merge each" {
  merges = List.filled_by(50, seed => {
    rules = flatten.flatten(random_components(u64(seed))).rules
    rules.size - merge.merge(rules).rules.size
  })

  expect merges.sum() >= 50
}
