// Rules with nothing nested in them, and the CSS text for them.

import ./specificity { Specificity }

pub data Declaration { property: Text, value: Text, is_important: Bool = false }

// The specificity is none if it isn't known. A selector is portable if every browser accepts it.
pub data FlatSelector { text: Text, specificity: Specificity?, is_portable: Bool }

// `conditions` has the heads of the blocks around it, such as `@media print`, outermost first.
pub data FlatRule { conditions: List<Text>, selectors: List<FlatSelector>, body: List<Declaration> }

pub fn FlatRule.is_portable(self) -> Bool { @selectors.all(selector => selector.is_portable) }

// A declaration and where it applies, for claims.
pub spec data Entry {
  conditions: List<Text>,
  selectors: List<FlatSelector>,
  declaration: Declaration,
}

// All of the rules' declarations, in order.
pub spec fn entries(rules: [FlatRule]) -> [Entry] {
  last = rules.last() else return []
  entries(rules[..rules.size - 1]) + body_entries(last.conditions, last.selectors, last.body)
}

pub spec fn body_entries(
  conditions: [Text],
  selectors: [FlatSelector],
  body: [Declaration],
) -> [Entry] {
  body.map(declaration => Entry { conditions, selectors, declaration })
}

// The text of the first `count` rules, in order. Neighbors share the outer blocks that they have in
// common.
pub spec fn sheet_text(rules: [FlatRule], count: Int) -> [u8] {
  if not (0 < count <= rules.size) { return [] }
  sheet_text(rules, count - 1) + text_at(rules, count - 1)
}

spec fn text_at(rules: [FlatRule], at: Int) -> [u8] {
  rule = rules.get(at) else return []
  own = rule.conditions
  opening_text(own[own.common_prefix(conditions_at(rules, at - 1)).size..])
    + rule_text(rule)
    + closing_text(own.size - own.common_prefix(conditions_at(rules, at + 1)).size)
}

// There are none beyond the ends of the sheet.
fn conditions_at(rules: [FlatRule], at: Int) -> [Text] {
  if 0 <= at < rules.size { rules[at].conditions } else { [] }
}

spec fn opening_text(heads: [Text]) -> [u8] {
  last = heads.last() else return []
  opening_text(heads[..heads.size - 1]) + last.bytes + ['{']
}

spec fn closing_text(count: Int) -> [u8] {
  if count <= 0 { [] } else { closing_text(count - 1) + ['}'] }
}

spec fn rule_text(rule: FlatRule) -> [u8] {
  rule.selectors.map(selector => selector.text.bytes).join(",")
    + ['{']
    + rule.body.map(declaration_text).join(";")
    + ['}']
}

spec fn declaration_text(declaration: Declaration) -> [u8] {
  declaration.property.bytes
    + [':']
    + (if declaration.value.size == 0 { " ".bytes } else { declaration.value.bytes })
    + (if declaration.is_important { "!important".bytes } else { [] })
}

pub fn write(rules: [FlatRule]) -> Text {
  claim result.bytes == sheet_text(rules, rules.size)

  var css = ""
  for at in 0..rules.size { css.add(write_at(rules, at)) }

  css
}

fn write_at(rules: [FlatRule], at: Size) -> Text {
  require at < rules.size

  claim result.bytes == text_at(rules, at)

  own = rules[at].conditions
  already_open = own.common_prefix(conditions_at(rules, at - 1)).size
  left_open = own.common_prefix(conditions_at(rules, at + 1)).size

  var text = ""
  for head in own[already_open..] { text.add("{head}\{") }
  text.add(write_rule(rules[at]))
  for _ in left_open..own.size { text.push('}') }
  text
}

fn write_rule(rule: FlatRule) -> Text {
  claim result.bytes == rule_text(rule)

  selectors = rule.selectors.map(selector => selector.text[..]).join(",")
  "{selectors}\{{rule.body.map(write_declaration).join(";")}}"
}

fn write_declaration(declaration: Declaration) -> Text {
  claim result.bytes == declaration_text(declaration)

  // Older browsers drop an empty custom property unless it has a space.
  value = if declaration.value.is_empty() { " " } else { declaration.value[..] }
  "{declaration.property}:{value}{if declaration.is_important { "!important" } else { "" }}"
}
