// Checks how conditions of different kinds are written around rules, and when those are merged.

import nested_css { Component, Item, Problem, compile, container, media, rule, set, supports }
import ./helpers { css_of, refusal_of, sheet_of, top }

test "media conditions go outside one block for all the feature tests" {
  inner = media("screen", [supports("not (float: left)", [top])])
  expect css_of([rule(".x", [supports("(display: grid) or (display: flex)", [inner])])])
    == `@media screen{@supports ((display:grid) or (display:flex)) and (not (float:left)){`
      + `.c__x{top:0}}}`
}

test "a feature test keeps its place among the declarations around it" {
  css = css_of([media("print", [rule(".a", [top, supports("(gap: 0)", [set("top", 1)]), top])])])
  expect css == `@media print{.c__a{top:0}@supports (gap:0){.c__a{top:1}}.c__a{top:0}}`
}

fn gapped(selector: Str) -> Item { rule(selector, [supports("(gap: 0)", [top])]) }

test "rules merge only under the same feature tests" {
  expect css_of([gapped(".a"), gapped(".b"), rule(".d", [top])])
    == `@supports (gap:0){.c__a,.c__b{top:0}}.c__d{top:0}`
  expect css_of([gapped("a"), supports("(gap: 1px)", [rule("b", [top])])])
    == `@supports (gap:0){a{top:0}}@supports (gap:1px){b{top:0}}`
}

test "a class in a feature test is neither renamed nor listed" {
  sheet = sheet_of([supports("selector(.a)", [rule(".b", [top])])])
  expect sheet.css == `@supports selector(.a){.c__b{top:0}}` and sheet.names.values() == ["c__b"]
}

test "an unreadable feature test is refused, even where it can't apply" {
  written = each("display: grid", "(a: b) and (c: d) or (e: f)")
  message = refusal_of([media(each("all", "not all"), [supports(written, [])])])
  expect message.starts_with("in the component c, the feature test `{written}` is refused")
  expect css_of([supports("(gap: 0)", [top])]) fails Problem { subject: :property, .. }
}

test "container queries go innermost, each in a block of its own" {
  tall = supports("not (float: left)", [container("(min-height: 10em)", [top])])
  laid_out = supports("(display: grid) or (display: flex)", [media("screen", [tall])])
  expect css_of([rule(".x", [container("card (min-width: 30em)", [laid_out])])])
    == `@media screen{@supports ((display:grid) or (display:flex)) and (not (float:left)){`
      + `@container card (min-width:30em){@container (min-height:10em){.c__x{top:0}}}}}`
}

test "neighbors share the outer containers that they have in common" {
  inner: List<Item> = [container("(b)", [top]), set("top", 1), container("(c)", [top])]
  expect css_of([rule("p", [container("(a)", inner)])])
    == `@container (a){@container (b){p{top:0}}p{top:1}@container (c){p{top:0}}}`
}

test "a rule in a container query blocks a merge under other conditions" {
  between = rule(".m", [container("(min-width: 1px)", [set("inset", "1px")])])
  expect css_of([gapped(".a"), between, gapped(".b"), rule(".d", [top])])
    == `@supports (gap:0){.c__a{top:0}}@container (min-width:1px){.c__m{inset:1px}}`
      + `@supports (gap:0){.c__b{top:0}}.c__d{top:0}`
}

test "rules merge only under the same container queries, whose names are global" {
  items: List<Item> = [container("card (a)", [rule(".x", [top])])]
  expect compile([Component { name: "m", items }, Component { name: "n", items }]).css
    == `@container card (a){.m__x,.n__x{top:0}}`

  first = container("(a)", [rule("a", [top])])
  inner: List<Item> = [rule("b", [top])]
  second = each(container("card (a)", inner), supports("(a)", inner), media("(a)", inner))
  expect css_of([first, second]) == css_of([first]) + css_of([second])
}

test "a style query asks for a value as the sheet sets it" {
  value = "a , f( b )"
  expect css_of([rule("p", [set("--x", value), container("style(--x: {value})", [top])])])
    == `p{--x:a,f(b)}@container style(--x:a,f(b)){p{top:0}}`
}

test "an unreadable container query is refused" {
  expect refusal_of([container("card (min-width: 1px", [])])
    == "in the component c, the container query `card (min-width: 1px` is refused: "
      + "expected `)`, but found the end"
}

test "a container's name with no space after it is refused" {
  expect refusal_of([container("card(min-width: 30em)", [rule(".a", [top])])])
    == "in the component c, the container query `card(min-width: 30em)` is refused: "
      + "a container's name needs a space after it"
}

test "a query may start with a function that CSS has, and hold any function in parentheses" {
  (written, compact) = each(
    ("card (min-width: 30em)", "card (min-width:30em)"),
    ("scroll-state(stuck: top)", "scroll-state(stuck:top)"),
    ("(future(x))", "(future(x))"),
  )

  expect css_of([container(written, [rule(".a", [top])])])
    == "@container {compact}" + `{.c__a{top:0}}`
}

const one_rule: List<Item> = [rule(".a", [top])]

test "a media query needs no space after `and` or `not`, and a feature test does" {
  (written, head) = each(
    ("(hover) and(color)", "@media (color) and (hover)"),
    ("not(hover)", "@media (not (hover))"),
  )

  expect css_of([media(written, one_rule)]) == head + `{.c__a{top:0}}`
  expect css_of([supports(written, one_rule)]) fails Problem { subject: :feature_test, .. }
}

test "a media query keeps the space before a colon, and a feature test drops it" {
  written = "(min-width : 40em)"
  expect css_of([media(written, one_rule)]) == `@media (min-width :40em){.c__a{top:0}}`
  expect css_of([supports(written, one_rule)]) == `@supports (min-width:40em){.c__a{top:0}}`
}

test "a condition inside itself is written once only if it's a media query" {
  expect css_of([media("(hover)", [media("(hover)", one_rule)])]) == `@media (hover){.c__a{top:0}}`
  expect css_of([supports("(gap: 0)", [supports("(gap: 0)", one_rule)])])
    == `@supports (gap:0) and (gap:0){.c__a{top:0}}`
  expect css_of([container("(width > 1px)", [container("(width > 1px)", one_rule)])])
    == `@container (width > 1px){@container (width > 1px){.c__a{top:0}}}`
}
