// Puts each kind of parent in each place for an `&`, and checks that no rule is silently lost. The
// judge is the model of a browser.

import nested_css { rule }
import ./browser { is_usable }
import ./helpers { css_of, refusal_of, selectors_of, top }

const parents: List<Text> = [
  "#a", "b:hover", "#c i", "#d>i", "#e:has(i)", "#f::before", "#g:after", "#h i:first-line",
]

// Each nested selector, and what it means for a single parent, `%`.
const places: List<(Text, Text)> = [
  ("&:focus", "%:focus"),
  ("p &", "p %"),
  ("p", "% p"),
  ("&[a]", "%[a]"),
  ("p&", "p:is(%)"),
  ("&&", "%:is(%)"),
  (":not(&)", ":not(%)"),
  (":where(p,&)", ":where(p,%)"),
  (":has(>&)", ":has(>%)"),
  (":has(p&)", ":has(p:is(%))"),
  (":nth-child(1 of &)", ":nth-child(1 of %)"),
  (":host(&)", ":host(%)"),
  (":host-context(&) p", ":host-context(%) p"),
  ("::slotted(&:focus)", "::slotted(%:focus)"),
  (":is(:host(&))", ":is(:host(%))"),
  (":host(:not(&))", ":host(:not(%))"),
  ("::slotted(p&)", "::slotted(p:is(%))"),
]

test "a selector is accepted just if a browser can use it, whether it's nested or spelled out" {
  (nested, meaning) = each(places)
  parent = each(parents)
  spelled = meaning.replace("%", parent)
  expected = if is_usable(spelled) { some(spelled) } else { none }
  expect selectors_of(rule(parent, [rule(nested, [top])])) == expected
  expect selectors_of(rule(spelled, [top])) == expected
}

test "what works for each of two parents works for the list of both" {
  (nested, meaning) = each(places)
  for first in parents {
    for second in parents {
      found = selectors_of(rule("{first},{second}", [rule(nested, [top])]))
      if [first, second].all(parent => is_usable(meaning.replace("%", parent))) {
        expect found is some(list)
          and is_usable(list)
          and list.contains(first)
          and list.contains(second)
      } else {
        expect found is none
      }
    }
  }
}

test "whatever adds parentheses, they nest 256 deep in the sheet and no deeper" {
  (nested, meaning) = each(places)
  depth = each(256, 257)
  own = depth - meaning.count("(")
  parent = "{":not(".repeat(own)}a:hover{")".repeat(own)}"
  expected = if depth == 256 { some(meaning.replace("%", parent)) } else { none }
  expect selectors_of(rule(parent, [rule(nested, [top])])) == expected
}

test "nesting under a pseudo-element is refused where a browser would drop the rule" {
  (parent, nested) =
    each((".a, .a::before", "span"), (".a::before", "&.on"), (".a:after", "& + .b"))

  message = refusal_of([rule(parent, [rule(nested, [top])])])
  expect message.starts_with("in the component c, the selector `{nested}` is refused")
}

test "a parent's combinator can't get into `:host()` or `::slotted()` through `:is()` or the like" {
  nested = each("::slotted(p&)", ":host(:where(&))", ".x, :host-context(:not(&))")
  message = refusal_of([rule(".a .b", [rule(nested, [top])])])
  expect message.starts_with("in the component c, the selector `{nested}` is refused")
}

fn css_of_nest(parent: Str, nested: Str) -> Text { css_of([rule(parent, [rule(nested, [top])])]) }

test css_of_nest {
  ".a::before", ".dark &"          => `.c__dark .c__a::before{top:0}`
  ".a::part(x)", "&:hover::before" => `.c__a::part(x):hover::before{top:0}`
  ".a", "::slotted(p&)"            => `::slotted(p:is(.c__a)){top:0}`
}
