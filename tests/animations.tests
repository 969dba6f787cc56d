// Checks how animations are written, listed and refused.

import nested_css {
  Component, Item, compile, container, frame, keyframes, media, mixin, percent, rule, set,
  set_important, supports,
}
import ./helpers { css_of, refusal_of, sheet_of, top }

test "frames keep their order, are never merged, and may use mixins" {
  shake = keyframes("shake", [
    frame("to", [top]),
    frame("from, {percent(12.5)}", [set("LEFT", " 1px "), mixin([mixin([top]), top])]),
    frame("50%", []),
    frame("to", [top]),
  ])

  expect css_of([shake])
    == `@keyframes c__shake{to{top:0}from,12.5%{left:1px;top:0;top:0}50%{}to{top:0}}`
}

test "animations follow all the rules, in source order, and split no body" {
  first = Component { name: "m", items: [rule("a", [top, keyframes("z", []), set("left", 0)])] }
  second = Component { name: "n", items: [keyframes("a", []), rule("b", [top])] }
  expect compile([first, second]).css == `a{top:0;left:0}b{top:0}@keyframes m__z{}@keyframes n__a{}`
}

test "a condition splits a body, even if it only holds an animation" {
  (red, revert, animation) = (set("color", "red"), set("color", "revert-rule"), keyframes("k", []))
  expect css_of([rule(".a", [red, animation, revert])])
    == `.c__a{color:red;color:revert-rule}@keyframes c__k{}`
  expect css_of([rule(".a", [red, media("print", [animation]), revert])])
    == `.c__a{color:red}.c__a{color:revert-rule}@media print{@keyframes c__k{}}`
}

test "an animation is under its conditions, and shares their blocks with its neighbors" {
  tested = supports("(gap: 0)", [keyframes("a", []), media("print", [keyframes("b", [])])])
  expect css_of([media("print", [tested, keyframes("d", []), rule("p", [top])])])
    == `@media print{p{top:0}@supports (gap:0){@keyframes c__a{}@keyframes c__b{}}@keyframes c__d{}}`
}

test "an animation whose conditions can't hold is listed, and isn't written" {
  gone = media("screen", [keyframes("gone", [frame("to", [top])])])
  sheet =
    sheet_of([media("print", [rule(".a", [top, supports("(gap: 0)", [set("left", 0)])]), gone])])
  expect sheet.css == `@media print{.c__a{top:0}@supports (gap:0){.c__a{left:0}}}`
  expect sheet.animations.values() == ["c__gone"] and sheet.animation_name("c", "gone") == "c__gone"
}

test "an animation in a mixin belongs to each component that uses it" {
  items: List<Item> = [mixin([keyframes("a", [])])]
  sheet = compile([Component { name: "m", items }, Component { name: "3d", items }])
  expect sheet.css == `@keyframes m__a{}@keyframes \33 d__a{}`
  expect sheet.animation_name("m", "a") == "m__a" and sheet.animation_name("3d", "a") == "3d__a"
  expect sheet.animation_name("m", "A") is none and sheet.animation_name("no such", "a") is none
  expect sheet.names.is_empty()
}

test "of definitions with the same name and conditions, only the last is written" {
  pulse = mixin([keyframes("pulse", [frame("50%", [set("opacity", 0)])])])
  still = media("(prefers-reduced-motion)", [keyframes("pulse", [])])

  sheet = sheet_of([pulse, pulse, still])
  expect sheet.css
    == `@keyframes c__pulse{50%{opacity:0}}@media (prefers-reduced-motion){@keyframes c__pulse{}}`
  expect sheet.animations.size == 1

  again = sheet_of([pulse, pulse, still, pulse])
  expect again.css
    == `@media (prefers-reduced-motion){@keyframes c__pulse{}}@keyframes c__pulse{50%{opacity:0}}`
  expect again.animations.size == 1
}

test "a definition is overridden however its conditions were nested, but only by one that applies" {
  first = media("print", [supports("(a: b)", [keyframes("a", [frame("to", [top])])])])
  second = supports("(a:b)", [rule("p", [media("only print", [keyframes("a", [])])])])
  expect css_of([first, second]) == css_of([second])
  expect css_of([first, media("screen", [second])]) == css_of([first])
  expect css_of([keyframes("a", []), keyframes("A", [])]) == `@keyframes c__a{}@keyframes c__A{}`
}

test "a rule plays an animation that's defined inside it" {
  spin = keyframes("spin", [
    frame("from", [set("rotate", "0deg")]),
    frame("to", [set("rotate", "360deg")]),
  ])
  root = rule(".root", [set("animation", "spin 1s linear infinite"), spin, set("color", "red")])
  sheet = compile([Component { name: "spinner", items: [root] }])
  expect sheet.css
    == `.spinner__root{animation:spinner__spin 1s linear infinite;color:red}`
      + `@keyframes spinner__spin{from{rotate:0deg}to{rotate:360deg}}`
  expect sheet.names.map((class, _) => class.name) == ["root"]
  expect sheet.animations.map((local, name) => "{local.name} {name}") == ["spin spinner__spin"]
}

test "each component plays its own animation, or else a plain sheet's" {
  played = rule(".x", [set("animation-name", "fade")])
  sheet = compile([
    Component { name: "a", items: [played, keyframes("fade", [frame("to", [set("opacity", 0)])])] },
    Component { name: "b", items: [played, keyframes("fade", [frame("to", [set("opacity", 1)])])] },
    Component { name: "c", items: [played] },
  ])

  expect sheet.css
    == `.a__x{animation-name:a__fade}.b__x{animation-name:b__fade}.c__x{animation-name:fade}`
      + `@keyframes a__fade{to{opacity:0}}@keyframes b__fade{to{opacity:1}}`
}

test "a class may have an animation's name, and other names and properties stay as written" {
  sheet = sheet_of([
    keyframes("in", [frame("from, 50%", [top])]),
    rule(".in", [
      set("-webkit-animation", "in 1s, in-out 2s, In 3s"),
      set("animation-name", "var(--in, in)"),
      set("--next", "in"),
    ]),
  ])

  expect sheet.css
    == `.c__in{-webkit-animation:c__in 1s,in-out 2s,In 3s;animation-name:var(--in,c__in);--next:in}`
      + `@keyframes c__in{from,50%{top:0}}`
  expect sheet.names.values() == ["c__in"] and sheet.animations.values() == ["c__in"]
}

test "a name is replaced wherever it's defined, even where it can't apply" {
  inner: List<Item> = [keyframes("a", [])]
  definition = each(mixin(inner), rule("i", inner), media("not all", inner), supports("(a)", inner))
  css = css_of([rule("p", [set_important("ANIMATION", "a")]), definition])
  expect css.starts_with(`p{animation:c__a!important}`)
}

test "a name is replaced once, and escaped only where it's bare" {
  played = rule("p", [set("animation-name", "a, 'a'")])
  expect compile([Component { name: "3d", items: [played, keyframes("a", [])] }]).css
    == `p{animation-name:\33 d__a,'3d__a'}@keyframes \33 d__a{}`
  expect css_of([played, keyframes("a", []), keyframes("c__a", [])])
    == `p{animation-name:c__a,'c__a'}@keyframes c__a{}@keyframes c__c__a{}`
}

test "a name in a condition isn't replaced" {
  inner = container("a style(animation-name: a)", [rule("p", [top])])
  expect css_of([keyframes("a", []), supports("(animation: a)", [inner])])
    == `@supports (animation:a){@container a style(animation-name:a){p{top:0}}}@keyframes c__a{}`
}

// Returns the part of a refusal's message that says what was refused.
fn what_is_refused(take items: List<Item>) -> Text { refusal_of(items).cut_text(" is refused: ").0 }

test "a bad name or offset is refused, even where it can't apply" {
  queries = each("all", "not all")
  for name in ["Linear", "a b"] {
    expect what_is_refused([media(queries, [keyframes(name, [])])])
      == "in the component c, the animation `{name}`"
  }

  for offset in ["101%", "50"] {
    expect what_is_refused([media(queries, [keyframes("a", [frame(offset, [top])])])])
      == "in the component c, the offset `{offset}`"
  }
}

test "a frame holds only plain declarations, even through a mixin" {
  (item, named) = each(
    (set_important("top", 0), "property `top`"),
    (set("top", "0 !important"), "value `0 !important`"),
    (set("a:b", 0), "property `a:b`"),
    (rule("p", []), "selector `p`"),
    (media("print", []), "media query `print`"),
    (supports("(a)", []), "feature test `(a)`"),
    (container("(a)", []), "container query `(a)`"),
    (keyframes("b", []), "animation `b`"),
  )

  animation = keyframes("a", [frame("to", [top, each(item, mixin([item]))])])
  expect what_is_refused([each(animation, rule("p", [animation]))])
    == "in the component c, the {named}"
}

test "an animation is refused anywhere inside a container query" {
  animation = keyframes("a", [])
  inner = each(
    animation,
    rule("p", [animation]),
    mixin([animation]),
    media("not all", [animation]),
    supports("(a)", [animation]),
  )
  expect what_is_refused([container("(min-width: 1px)", [inner])])
    == "in the component c, the animation `a`"
  expect css_of([container("(min-width: 1px)", []), animation]) == `@keyframes c__a{}`
}
