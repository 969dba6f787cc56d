// Rules with nothing nested in them, and the CSS text for them.

import ./specificity { Specificity }

pub data Declaration { property: Text, value: Text, is_important: Bool = false }

// The specificity is none if it isn't known. A selector is portable if every browser accepts it.
pub data FlatSelector { text: Text, specificity: Specificity?, is_portable: Bool }

// `media` is what follows `@media`, if the rule doesn't apply everywhere.
pub data FlatRule { media: Text?, selectors: List<FlatSelector>, body: List<Declaration> }

pub fn FlatRule.is_portable(self) -> Bool { @selectors.all(selector => selector.is_portable) }

// A declaration and where it applies, for claims.
pub spec data Entry { media: Text?, selectors: List<FlatSelector>, declaration: Declaration }

// All of the rules' declarations, in order.
pub spec fn entries(rules: [FlatRule]) -> [Entry] {
  last = rules.last() else return []
  entries(rules[..rules.size - 1]) + body_entries(last.media, last.selectors, last.body)
}

pub spec fn body_entries(media: Text?, selectors: [FlatSelector], body: [Declaration]) -> [Entry] {
  body.map(declaration => Entry { media, selectors, declaration })
}

// Neighbors with the same media conditions share a block.
pub fn write(rules: [FlatRule]) -> Text {
  var css = ""
  for neighbors in rules.chunks_by(rule => rule.media) {
    block = neighbors.map(write_rule).join("")
    css.add(if neighbors[0].media is some(media) { "@media {media}\{{block}}" } else { block })
  }

  css
}

fn write_rule(rule: FlatRule) -> Text {
  selectors = rule.selectors.map(selector => selector.text[..]).join(",")
  "{selectors}\{{rule.body.map(write_declaration).join(";")}}"
}

fn write_declaration(declaration: Declaration) -> Text {
  // Older browsers drop an empty custom property unless it has a space.
  value = if declaration.value.is_empty() { " " } else { declaration.value[..] }
  "{declaration.property}:{value}{if declaration.is_important { "!important" } else { "" }}"
}
