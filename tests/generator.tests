// Makes random components, whose rules often merge, join and compete.

import nested_css { Component, Item, container, media, mixin, rule, set, set_important, supports }
import random { Rng }
import ./helpers { pick }

// The vocabulary is small, so that bodies are often equal and selectors often tie.
const top_selectors: List<Text> = [".a", ".b", "#x", "p", ".a,#y", "i,.b:hover", ".a,.b:-odd"]
const nested_selectors: List<Text> = ["&", "&:hover", "& p", "&.b,& i", ".a &"]

const properties: List<Text> = [
  "margin-top", "margin-top", "margin-top", "margin", "margin", "margin-left", "color", "--x",
  "all",
]

const values: List<Text> = ["0", "0", "0", "0", "1", "1", "1", "1", "revert-rule"]
const queries: List<Text> = ["screen", "(hover)", "print,(hover)", "not screen and (hover)"]
const feature_tests: List<Text> = ["(gap: 0)", "not (gap: 0)", "(gap: 0) or (top: 0)"]
const container_queries: List<Text> = ["(width > 1px)", "card (width > 1px)", "not (width > 1px)"]

pub fn random_components(seed: u64) -> List<Component> {
  var rng = random.new(seed)
  ["m", "n"].map(name => Component { name, items: random_items(edit rng, 10, 0, false) })
}

fn random_condition(edit rng: Rng, take items: List<Item>) -> Item {
  match rng.below(3) {
    0 => media(pick(edit rng, queries), items)
    1 => supports(pick(edit rng, feature_tests), items)
    else => container(pick(edit rng, container_queries), items)
  }
}

fn random_items(edit rng: Rng, count: Int, depth: Int, is_in_rule: Bool) -> List<Item> {
  List.filled_by(count, _ => {
    kind = rng.below(12)
    size = 1 + rng.below(8) / 7
    if is_in_rule and (kind < 9 or depth >= 3) {
      (property, value) = (pick(edit rng, properties), pick(edit rng, values))
      if rng.below(12) == 0 { set_important(property, value) } else { set(property, value) }
    } else if kind == 9 {
      inner = random_items(edit rng, size, depth + 1, is_in_rule)
      random_condition(edit rng, inner)
    } else if kind == 10 {
      mixin(random_items(edit rng, size, depth + 1, is_in_rule))
    } else {
      selectors = pick(edit rng, if is_in_rule { nested_selectors } else { top_selectors })
      rule(selectors, random_items(edit rng, size, depth + 1, true))
    }
  })
}

// Puts an item in each condition that the random components use.
pub fn in_each_condition(item: Item) -> List<Item> {
  queries.map(list => media(list, [item]))
    + feature_tests.map(condition => supports(condition, [item]))
    + container_queries.map(query => container(query, [item]))
}
