// Checks what may follow a pseudo-element, and where a combinator may stand in parentheses, whether
// a selector is spelled out or nested. The judge is the model of a browser.

import nested_css { Problem, rule }
import ./browser { is_usable }
import ./helpers { css_of, selectors_of, top }

test "an attribute after a pseudo-element is refused" {
  expect css_of([rule(".a::part(x)[open]", [top])]) fails Problem { text: ".a::part(x)[open]", .. }
}

// What can come next in a selector, spelled as the sheet spells it.
const steps: List<Text> = [
  " p", ">p", "+p", "~p", "#a", "[a]", ":hover", ":not(#a [b])", "::marker", "::part(a)", ":before",
  ":after", ":first-line", ":first-letter",
]

test "three steps are accepted just if a browser can use them, wherever nesting cuts them" {
  (first, second) = (each(steps), each(steps))
  for third in steps {
    spelled = "b{first}{second}{third}"
    expected = if is_usable(spelled) { some(spelled) } else { none }
    expect selectors_of(rule(spelled, [top])) == expected
    expect selectors_of(rule("b{first}", [rule("&{second}{third}", [top])])) == expected
    expect selectors_of(rule("b{first}{second}", [rule("&{third}", [top])])) == expected
    expect (selectors_of(rule("i,{spelled},i#c", [top])) is none) == (expected is none)
  }
}

test "a pseudo-element is known by its name, however that's spelled, and so is a class" {
  class = each(".a", ":global(.a)", ":hover.a", " .a")
  for element in [":BEFORE", `:\61 fter`, "::-x-new", "::slotted(p)", ":global(::marker)"] {
    expect selectors_of(rule("b{element}", [rule("&{class}", [top])])) is none
  }

  for other in [":before-x", ":first-child", `:\:a`, `.a\:\:b`, `[a="::b"]`, ":x(::b)"] {
    expect selectors_of(rule("b{other}", [rule("&{class}", [top])])) is not none
  }
}

test "a combinator can't stand in `::slotted()`, even inside `:is()` and `:not()`" {
  hidden = rule("::slotted(:is(:not(.a > .b)))", [top])
  expect css_of([hidden]) fails Problem { subject: :selector, .. }
}

test "`:host()` may hold a list inside `:is()`, and a combinator inside `:has()`" {
  expect css_of([rule(":host(:is(.a, .b)) > .c", [top])]) == `:host(:is(.c__a,.c__b))>.c__c{top:0}`
  expect css_of([rule(":host(:has(> .a))", [top])]) == `:host(:has(>.c__a)){top:0}`
}

const wrappers: List<Text> = [
  ":host(%)", ":host-context(%)", "::slotted(%)", ":is(%)", ":where(p,%)", "p:not(%,p):hover",
  ":is(p>%)", ":has(%)", ":nth-child(1 of %)", ":matches(%)",
]

// Takes wrappers from the outside in, and tries each kind of selector in the innermost.
fn expect_judged_like_model(layers: [Text]) {
  var place = "%"
  for layer in layers { place = place.replace("%", layer) }
  for inner in ["#a", "#a i", "#a>i", "#a+i", "#a~i"] {
    spelled = place.replace("%", inner)
    expected = if is_usable(spelled) { some(spelled) } else { none }
    expect selectors_of(rule(spelled, [top])) == expected
    expect selectors_of(rule(inner, [rule(place.replace("%", "&"), [top])])) == expected
  }
}

test "a combinator in any three parentheses is accepted just if a browser can use it" {
  expect_judged_like_model(List.filled_by(3, _ => each(wrappers)))
}

test "a combinator in six parentheses is accepted just if a browser can use it" (picks: [u8; 6]) {
  expect_judged_like_model(picks.map(pick => wrappers[Int(pick) % wrappers.size]))
}

test "a combinator is found as deep as parentheses can go" {
  deep = ":host({":not(".repeat(255)}&{")".repeat(256)}"
  expect selectors_of(rule("a", [rule(deep, [top])])) is not none
  expect selectors_of(rule("a b", [rule(deep, [top])])) is none
}
