import ./tests/helpers { css_of, refusal_of, sheet_of }

const red = set("color", hex(0xff0000))
const blue = set("color", hex(0x0000ff))

test "nested rules are flattened, and empty ones are left out" {
  css = css_of([
    rule(".card", [
      set("padding", [px(4), rem(0.5)]),
      rule("&:hover, &-open", [rule("> h2", [set_important("COLOR", " red ")])]),
      rule("p", []),
    ]),
  ])

  expect css
    == ".c__card\{padding:4px .5rem}.c__card:hover>h2,.c__card-open>h2\{color:red!important}"
  expect compile([]).css == ""
}

test "a declaration after a nested rule stays after it" {
  css = css_of([rule("a", [red, rule("&", [blue]), set("color", "green")])])
  expect css == `a{color:#f00;color:#00f;color:green}`
  expect css_of([rule("a", [red, rule("&, b", [blue]), set("color", "green")])])
    == `a{color:#f00}a,a b{color:#00f}a{color:green}`
}

test "nested media conditions are combined, and neighbors share a block" {
  wide = media("(min-width: {em(40)})", [blue, rule("b", [set("top", 0)])])
  css = css_of([media("screen", [rule("a", [red, wide])]), rule("p", [red])])
  expect css
    == `@media screen{a{color:#f00}}`
      + `@media screen and (min-width:40em){a{color:#00f}a b{top:0}}p{color:#f00}`
}

test "rules that can never apply are left out, but they're still checked and named" {
  never_shown = media("screen", [media("print", [rule(".a", [red])])])
  sheet = sheet_of([never_shown])
  expect sheet.css == "" and sheet.class_name("c", "a") == "c__a"
  expect css_of([media("not all", [rule("a,", [])])]) fails Problem { subject: :selector, .. }
}

fn square(side: Length) -> Item { mixin([set("width", side), set("height", side)]) }

test "a mixin acts as if its items were written in its place" {
  icon = mixin([square(em(1)), rule("&:hover", [blue])])
  expect css_of([rule("i", [red, icon])]) == `i{color:#f00;width:1em;height:1em}i:hover{color:#00f}`
}

test "a custom property keeps its case, and may be empty" {
  expect css_of([rule("a", [set("--Gap", px(0)), set("--on", "")])]) == `a{--Gap:0px;--on: }`
}

test "each component gets its own copy of a mixin's local class" {
  label = mixin([rule(".label", [])])
  sheet =
    compile([Component { name: "a", items: [label] }, Component { name: "b", items: [label] }])
  expect sheet.class_name("a", "label") == "a__label"
    and sheet.class_name("b", "label") == "b__label"
}

test "the name map has every local class once, even one with no declarations" {
  items: List<Item> = [
    rule(".tab, .tab:not(.off)", [red, rule("&.tab :global(.icon)", [blue])]),
    rule(`.\74 ab`, [rule("&-bar", []), rule(`.w\/2`, [])]),
  ]

  sheet = sheet_of(items)
  expect sheet.names.values() == ["c__tab", "c__off", "c__tab-bar", "c__w/2"]
  expect sheet.class_name("c", "icon") is none and sheet.class_name("no such", "tab") is none
}

test "a local class and a global one with the same name are different selectors" {
  css = css_of([rule("p", [rule(".a, :global(.a)", [red])])])
  expect css == `p .c__a,p .a{color:#f00}`
}

test "an emitted name is escaped in the CSS, and not in the map" {
  sheet = compile([Component { name: "3d", items: [rule(`.sm\:on`, [red])] }])
  expect sheet.css == `.\33 d__sm\:on{color:#f00}`
    and sheet.class_name("3d", "sm:on") == "3d__sm:on"
}

test "a local class can't hold white space, which would make it two classes on the page" {
  space = each(`\ `, "\\\t", `\20 `, `\9 `, `\a `, `\c `, `\d `)
  written = each(".x{space}d__root", ":not(.x{space}d__root)", "&{space}d__root")
  expect css_of([rule(".x", [rule(written, [])])]) fails Problem { subject: :selector, .. }
}

test "classes that a browser reads as one have one entry in the map" {
  sheet = sheet_of([rule(".x\\\u{0}, .x\\0, .x\u{fffd}", [])])
  expect sheet.names.values() == ["c__x\u{fffd}"]
}

test "a component's name has to be its own, and usable in a class" {
  first = Component { name: "a", items: [] }
  second = Component { name: each("a", "a_", "a__b", "a b", ""), items: [] }
  expect compile([first, second]) fails Problem { subject: :component_name, .. }
}

test "a mistake is refused, with what it's in" {
  expect css_of([red]) fails Problem { subject: :property, text: "color", .. }
  expect css_of([media("print", [red])]) fails Problem { subject: :property, text: "color", .. }
  expect css_of([media("scren", [])]) fails Problem { subject: :media, text: "scren", .. }
  expect css_of([rule("&", [])]) fails Problem { subject: :selector, text: "&", .. }
  expect css_of([rule("a", [set(each("", "a:b", "1a", `\61`), 0)])]) fails Problem {
    subject: :property,
    ..,
  }

  expect css_of([rule("a", [set("top", each(" ", "0;left:0"))])]) fails Problem {
    subject: :value,
    ..,
  }

  expect refusal_of([rule("a[href", [])])
    == "in the component c, the selector `a[href` is refused: expected `]`, but found the end"
}

test "the first mistake in the source is the one that's reported" {
  bad_rule = rule("a[", [])
  expect css_of([bad_rule, keyframes("a b", [])]) fails Problem {
    subject: :selector,
    text: "a[",
    ..,
  }

  expect css_of([keyframes("none", []), bad_rule]) fails Problem {
    subject: :animation,
    text: "none",
    ..,
  }

  expect css_of([rule(".a", [set("a:b", ";")])]) fails Problem {
    subject: :property,
    text: "a:b",
    ..,
  }

  expect css_of([container("(a)", [keyframes("none", [])])]) fails Problem {
    why: "`animation` could read its name as a keyword",
    ..,
  }
}
