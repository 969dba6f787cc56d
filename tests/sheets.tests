// Helpers for the tests of merging and joining.

import nested_css { Component, Item, compile, rule, set }

// Reads rules written like "a color:red top:0", each with one word for its selectors.
pub fn items_of(rules: [Str]) -> List<Item> {
  rules.map(text => {
    words = text.words().list()
    rule(
      words[0],
      words[1..].map(word => set(word.cut(':').0, word.cut(':').1 else panic("no value"))),
    )
  })
}

pub fn css_of(take items: List<Item>) -> Text { compile([Component { name: "c", items }]).css }

pub fn merged(rules: [Str]) -> Text { css_of(items_of(rules)) }

pub fn is_left_alone(rules: [Str]) -> Bool {
  merged(rules) == rules.map(one => merged([one])).join("")
}
