// Rules with nothing nested in them, and the CSS text for them.

pub data Declaration { property: Text, value: Text, is_important: Bool = false }

pub data FlatRule { selectors: List<Text>, body: List<Declaration> }

pub fn write(rules: [FlatRule]) -> Text {
  var css = ""
  for rule in rules {
    css.add("{rule.selectors.join(",")}\{{rule.body.map(write_declaration).join(";")}}")
  }

  css
}

fn write_declaration(declaration: Declaration) -> Text {
  // Older browsers drop an empty custom property unless it has a space.
  value = if declaration.value.is_empty() { " " } else { declaration.value[..] }
  "{declaration.property}:{value}{if declaration.is_important { "!important" } else { "" }}"
}
