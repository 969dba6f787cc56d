// Puts each kind of parent in each place for an `&`, and checks that no rule is silently lost. The
// judge is a model of what browsers allow in a selector, which shares no code with the package.

import nested_css { Item, Problem, rule }
import ./helpers { css_of, refusal_of, top }

const element_starts: List<Text> = ["::", ":before", ":after", ":first-line", ":first-letter"]

// Whether a browser can use all of a list of selectors.
fn is_usable(list: Str) -> Bool {
  var open = List<Str>(), is_past_element = false
  for at, byte in list.bytes {
    starts_element = element_starts.any(start => list[at..].starts_with(start))
    if byte == '(' {
      name = list[..at].cut_last(':').1 else panic("only a pseudo-class has parentheses")
      if name == "has" and open.has("has") { return false }
      open.push(name)
    } else if byte == ')' {
      _ = open.pop()
    } else if open.last() is some(name) {
      if starts_element { return false }
      if name is "host" | "host-context" | "slotted" and byte == ',' { return false }

      // These three hand down the limits of the place where they stand.
      limiter = open.last_where(each => each is not "is" | "where" | "not")
      if limiter is some("host" | "host-context" | "slotted") and byte is ' ' | '>' | '+' | '~' {
        return false
      }
    } else {
      if is_past_element and byte is ' ' | '>' | '+' | '~' | '.' | '#' | '[' { return false }
      is_past_element = starts_element or is_past_element and byte != ','
    }
  }

  true
}

const parents: List<Text> = [
  "#a", "b:hover", "#c i", "#d>i", "#e:has(i)", "#f::before", "#g:after", "#h i:first-line",
]

// Each nested selector, and what it means for a single parent, `%`.
const places: List<(Text, Text)> = [
  ("&:focus", "%:focus"),
  ("p &", "p %"),
  ("p", "% p"),
  ("&[a]", "%[a]"),
  ("p&", "p:is(%)"),
  ("&&", "%:is(%)"),
  (":not(&)", ":not(%)"),
  (":where(p,&)", ":where(p,%)"),
  (":has(>&)", ":has(>%)"),
  (":has(p&)", ":has(p:is(%))"),
  (":nth-child(1 of &)", ":nth-child(1 of %)"),
  (":host(&)", ":host(%)"),
  (":host-context(&) p", ":host-context(%) p"),
  ("::slotted(&:focus)", "::slotted(%:focus)"),
  (":is(:host(&))", ":is(:host(%))"),
  (":host(:not(&))", ":host(:not(%))"),
  ("::slotted(p&)", "::slotted(p:is(%))"),
]

// Returns the selectors of the one rule, or none if it's refused.
fn selectors_of(item: Item) -> Text? {
  css = css_of([item]) catch _ { return none }
  css.trim_suffix(`{top:0}`)
}

test "a selector is accepted just if a browser can use it, whether it's nested or spelled out" {
  (nested, meaning) = each(places)
  parent = each(parents)
  spelled = meaning.replace("%", parent)
  expected = if is_usable(spelled) { some(spelled) } else { none }
  expect selectors_of(rule(parent, [rule(nested, [top])])) == expected
  expect selectors_of(rule(spelled, [top])) == expected
}

test "what works for each of two parents works for the list of both" {
  (nested, meaning) = each(places)
  for first in parents {
    for second in parents {
      found = selectors_of(rule("{first},{second}", [rule(nested, [top])]))
      if [first, second].all(parent => is_usable(meaning.replace("%", parent))) {
        expect found is some(list)
          and is_usable(list)
          and list.contains(first)
          and list.contains(second)
      } else {
        expect found is none
      }
    }
  }
}

test "whatever adds parentheses, they nest 256 deep in the sheet and no deeper" {
  (nested, meaning) = each(places)
  depth = each(256, 257)
  own = depth - meaning.count("(")
  parent = "{":not(".repeat(own)}a:hover{")".repeat(own)}"
  expected = if depth == 256 { some(meaning.replace("%", parent)) } else { none }
  expect selectors_of(rule(parent, [rule(nested, [top])])) == expected
}

// Returns the sheet for selectors that are each nested in the one before.
fn css_of_nest(levels: [Str]) -> Text {
  var item = top
  for _, level in reverse levels { item = rule(level, [item]) }
  css_of([item])
}

test "nesting under a pseudo-element is refused where a browser would drop the rule" {
  (parent, nested) =
    each((".a, .a::before", "span"), (".a::before", "&.on"), (".a:after", "& + .b"))

  message = refusal_of([rule(parent, [rule(nested, [top])])])
  expect message.starts_with("in the component c, the selector `{nested}` is refused")
  expect css_of_nest([".a::part(x)[open]"]) fails Problem { text: ".a::part(x)[open]", .. }
}

test css_of_nest {
  [".a::before", ".dark &"]          => `.c__dark .c__a::before{top:0}`
  [".a::part(x)", "&:hover::before"] => `.c__a::part(x):hover::before{top:0}`
}

// What can come next in a selector, spelled as the sheet spells it.
const steps: List<Text> = [
  " p", ">p", "+p", "~p", "#a", "[a]", ":hover", ":not(#a [b])", "::marker", "::part(a)", ":before",
  ":after", ":first-line", ":first-letter",
]

test "three steps are accepted just if a browser can use them, wherever nesting cuts them" {
  (first, second) = (each(steps), each(steps))
  for third in steps {
    spelled = "b{first}{second}{third}"
    expected = if is_usable(spelled) { some(spelled) } else { none }
    expect selectors_of(rule(spelled, [top])) == expected
    expect selectors_of(rule("b{first}", [rule("&{second}{third}", [top])])) == expected
    expect selectors_of(rule("b{first}{second}", [rule("&{third}", [top])])) == expected
    expect (selectors_of(rule("i,{spelled},i#c", [top])) is none) == (expected is none)
  }
}

test "a pseudo-element is known by its name, however that's spelled, and so is a class" {
  class = each(".a", ":global(.a)", ":hover.a", " .a")
  for element in [":BEFORE", `:\61 fter`, "::-x-new", "::slotted(p)", ":global(::marker)"] {
    expect selectors_of(rule("b{element}", [rule("&{class}", [top])])) is none
  }

  for other in [":before-x", ":first-child", `:\:a`, `.a\:\:b`, `[a="::b"]`, ":x(::b)"] {
    expect selectors_of(rule("b{other}", [rule("&{class}", [top])])) is not none
  }
}

test "a combinator can't get into `:host()` or `::slotted()` through `:is()` and the like" {
  nested = each("::slotted(p&)", ":host(:where(&))", ".x, :host-context(:not(&))")
  message = refusal_of([rule(".a .b", [rule(nested, [top])])])
  expect message.starts_with("in the component c, the selector `{nested}` is refused")
  expect css_of_nest(["::slotted(:is(:not(.a > .b)))"]) fails Problem { subject: :selector, .. }
}

test css_of_nest {
  [":host(:is(.a, .b)) > .c"] => `:host(:is(.c__a,.c__b))>.c__c{top:0}`
  [":host(:has(> .a))"]       => `:host(:has(>.c__a)){top:0}`
  [".a", "::slotted(p&)"]     => `::slotted(p:is(.c__a)){top:0}`
}

const wrappers: List<Text> = [
  ":host(%)", ":host-context(%)", "::slotted(%)", ":is(%)", ":where(p,%)", "p:not(%,p):hover",
  ":is(p>%)", ":has(%)", ":nth-child(1 of %)", ":matches(%)",
]

// Takes wrappers from the outside in, and tries each kind of selector in the innermost.
fn expect_judged_like_model(layers: [Text]) {
  var place = "%"
  for layer in layers { place = place.replace("%", layer) }
  for inner in ["#a", "#a i", "#a>i", "#a+i", "#a~i"] {
    spelled = place.replace("%", inner)
    expected = if is_usable(spelled) { some(spelled) } else { none }
    expect selectors_of(rule(spelled, [top])) == expected
    expect selectors_of(rule(inner, [rule(place.replace("%", "&"), [top])])) == expected
  }
}

test "a combinator in any three parentheses is accepted just if a browser can use it" {
  expect_judged_like_model(List.filled_by(3, _ => each(wrappers)))
}

test "so is one that's deeper" (picks: [u8; 6]) {
  expect_judged_like_model(picks.map(pick => wrappers[Int(pick) % wrappers.size]))
}

test "a combinator is found as deep as parentheses can go" {
  deep = ":host({":not(".repeat(255)}&{")".repeat(256)}"
  expect selectors_of(rule("a", [rule(deep, [top])])) is not none
  expect selectors_of(rule("a b", [rule(deep, [top])])) is none
}
