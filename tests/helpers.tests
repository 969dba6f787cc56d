// The small helpers that several files of tests share.

import nested_css { Component, Item, Sheet, compile, rule, set }
import random { Rng }

pub const top = set("top", 0)

// Compiles items as the component `c`.
pub fn sheet_of(take items: List<Item>) -> Sheet { compile([Component { name: "c", items }]) }

pub fn css_of(take items: List<Item>) -> Text { sheet_of(items).css }

// Returns the message that items are refused with.
pub fn refusal_of(take items: List<Item>) -> Text {
  css = css_of(items) catch e { return "{e}" }
  panic("they were accepted, and gave {css}")
}

// Returns the selectors of the one rule, whose body is `top`, or none if it's refused.
pub fn selectors_of(item: Item) -> Text? {
  css = css_of([item]) catch _ { return none }
  css.trim_suffix(`{top:0}`)
}

// Reads rules written like "a color:red top:0", each with one word for its selectors.
pub fn items_of(rules: [Str]) -> List<Item> {
  rules.map(text => {
    words = text.words().list()
    rule(
      words[0],
      words[1..].map(word => set(word.cut(':').0, word.cut(':').1 else panic("no value"))),
    )
  })
}

pub fn css_of_rules(rules: [Str]) -> Text { css_of(items_of(rules)) }

// Whether none of the rules is merged, joined or moved.
pub fn is_left_alone(rules: [Str]) -> Bool {
  css_of_rules(rules) == rules.map(one => css_of_rules([one])).join("")
}

pub fn pick(edit rng: Rng, choices: [Text]) -> Text { choices[rng.below(choices.size)] }
