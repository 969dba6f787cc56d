// Rules with nothing nested in them, and the CSS text for them.

pub data Declaration { property: Text, value: Text, is_important: Bool = false }

// `media` is what follows `@media`, if the rule doesn't apply everywhere.
pub data FlatRule { media: Text?, selectors: List<Text>, body: List<Declaration> }

// Neighbors with the same media conditions share a block.
pub fn write(rules: [FlatRule]) -> Text {
  var css = ""
  for neighbors in rules.chunks_by(rule => rule.media) {
    block = neighbors.map(write_rule).join("")
    css.add(if neighbors[0].media is some(media) { "@media {media}\{{block}}" } else { block })
  }

  css
}

fn write_rule(rule: FlatRule) -> Text {
  "{rule.selectors.join(",")}\{{rule.body.map(write_declaration).join(";")}}"
}

fn write_declaration(declaration: Declaration) -> Text {
  // Older browsers drop an empty custom property unless it has a space.
  value = if declaration.value.is_empty() { " " } else { declaration.value[..] }
  "{declaration.property}:{value}{if declaration.is_important { "!important" } else { "" }}"
}
