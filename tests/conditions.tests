// Checks how conditions of different kinds are written around rules, and when those are merged.

import nested_css { Component, Item, Problem, compile, media, rule, set, supports }

fn css_of(take items: List<Item>) -> Text { compile([Component { name: "c", items }]).css }

const top = set("top", 0)

test "media conditions go outside one block for all the feature tests" {
  inner = media("screen", [supports("not (float: left)", [top])])
  expect css_of([rule(".x", [supports("(display: grid) or (display: flex)", [inner])])])
    == `@media screen{@supports ((display:grid) or (display:flex)) and (not (float:left)){`
      + `.c__x{top:0}}}`
}

test "a feature test keeps its place among the declarations around it" {
  css = css_of([media("print", [rule(".a", [top, supports("(gap: 0)", [set("top", 1)]), top])])])
  expect css == `@media print{.c__a{top:0}@supports (gap:0){.c__a{top:1}}.c__a{top:0}}`
}

fn gapped(selector: Str) -> Item { rule(selector, [supports("(gap: 0)", [top])]) }

test "rules merge only under the same feature tests" {
  expect css_of([gapped(".a"), gapped(".b"), rule(".d", [top])])
    == `@supports (gap:0){.c__a,.c__b{top:0}}.c__d{top:0}`
  expect css_of([gapped("a"), supports("(gap: 1px)", [rule("b", [top])])])
    == `@supports (gap:0){a{top:0}}@supports (gap:1px){b{top:0}}`
}

test "a class in a feature test is neither renamed nor listed" {
  sheet = compile([Component { name: "c", items: [supports("selector(.a)", [rule(".b", [top])])] }])
  expect sheet.css == `@supports selector(.a){.c__b{top:0}}` and sheet.names.values() == ["c__b"]
}

test "an unreadable feature test is refused, even where it can't apply" {
  written = each("display: grid", "(a: b) and (c: d) or (e: f)")
  message = css_of([media(each("all", "not all"), [supports(written, [])])]) catch e { "{e}" }
  expect message.starts_with("in the component c, the feature test `{written}` is refused")
  expect css_of([supports("(gap: 0)", [top])]) fails Problem { subject: :property, .. }
}
