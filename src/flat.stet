// Rules and animations with nothing nested in them, and the CSS text for them.

import ./specificity { Specificity }

pub data Declaration { property: Text, value: Text, is_important: Bool = false }

// The specificity is none if it isn't known. A selector is portable if every browser accepts it.
pub data FlatSelector { text: Text, specificity: Specificity?, is_portable: Bool }

// A head is the text before a block's brace, such as `@media print`. `heads` has those of the
// blocks that a rule's conditions put around it, outermost first.
pub data FlatRule { heads: List<Text>, selectors: List<FlatSelector>, body: List<Declaration> }

pub fn FlatRule.is_portable(self) -> Bool { @selectors.all(selector => selector.is_portable) }

pub data FlatFrame { offsets: Text, body: List<Declaration> }

// The name is the emitted one, with any escapes that it needs.
pub data FlatAnimation { heads: List<Text>, name: Text, frames: List<FlatFrame> }

// A position in the sheet counts the rules, and then the animations.
pub data FlatSheet { rules: List<FlatRule>, animations: List<FlatAnimation> }

// A declaration and where it applies, for claims.
pub spec data Entry { heads: List<Text>, selectors: List<FlatSelector>, declaration: Declaration }

// All of the rules' declarations, in order.
pub spec fn entries(rules: [FlatRule]) -> [Entry] {
  last = rules.last() else return []
  entries(rules[..rules.size - 1]) + body_entries(last.heads, last.selectors, last.body)
}

pub spec fn body_entries(heads: [Text], selectors: [FlatSelector], body: [Declaration]) -> [Entry] {
  body.map(declaration => Entry { heads, selectors, declaration })
}

// Whether each selector has the same declarations in both lists, under the same conditions.
pub spec fn give_the_same(a: [FlatRule], b: [FlatRule]) -> Bool {
  every heads: List<Text>, selector: FlatSelector, declaration: Declaration {
    gives(a, heads, selector, declaration) == gives(b, heads, selector, declaration)
  }
}

spec fn gives(
  rules: [FlatRule],
  heads: [Text],
  selector: FlatSelector,
  declaration: Declaration,
) -> Bool {
  any rule in rules {
    rule.heads == heads and rule.selectors.has(selector) and rule.body.has(declaration)
  }
}

// The text of the first `count` rules and animations, in order. Neighbors share the outer blocks
// that they have in common.
pub spec fn sheet_text(sheet: FlatSheet, count: Int) -> [u8] {
  if not (0 < count <= sheet.rules.size + sheet.animations.size) { return [] }
  sheet_text(sheet, count - 1) + text_at(sheet, count - 1)
}

spec fn text_at(sheet: FlatSheet, at: Int) -> [u8] {
  own = heads_around(sheet, at)
  opening_text(own[own.common_prefix(heads_around(sheet, at - 1)).size..])
    + bare_text_at(sheet, at)
    + closing_text(own.size - own.common_prefix(heads_around(sheet, at + 1)).size)
}

// There are none beyond the ends of the sheet.
spec fn heads_around(sheet: FlatSheet, at: Int) -> [Text] {
  if sheet.rules.get(at) is some(rule) { return rule.heads }
  if sheet.animations.get(at - sheet.rules.size) is some(animation) { animation.heads } else { [] }
}

spec fn bare_text_at(sheet: FlatSheet, at: Int) -> [u8] {
  if sheet.rules.get(at) is some(rule) { return rule_text(rule) }
  if sheet.animations.get(at - sheet.rules.size) is some(animation) {
    animation_text(animation)
  } else {
    []
  }
}

spec fn opening_text(heads: [Text]) -> [u8] {
  last = heads.last() else return []
  opening_text(heads[..heads.size - 1]) + last.bytes + ['{']
}

spec fn closing_text(count: Int) -> [u8] {
  if count <= 0 { [] } else { closing_text(count - 1) + ['}'] }
}

spec fn rule_text(rule: FlatRule) -> [u8] {
  rule.selectors.map(selector => selector.text.bytes).join(",")
    + ['{']
    + rule.body.map(declaration_text).join(";")
    + ['}']
}

spec fn animation_text(animation: FlatAnimation) -> [u8] {
  "@keyframes ".bytes
    + animation.name.bytes
    + ['{']
    + animation.frames.map(frame_text).join("")
    + ['}']
}

spec fn frame_text(frame: FlatFrame) -> [u8] {
  frame.offsets.bytes + ['{'] + frame.body.map(declaration_text).join(";") + ['}']
}

spec fn declaration_text(declaration: Declaration) -> [u8] {
  declaration.property.bytes
    + [':']
    + (if declaration.value.size == 0 { " ".bytes } else { declaration.value.bytes })
    + (if declaration.is_important { "!important".bytes } else { [] })
}

pub fn write(sheet: FlatSheet) -> Text {
  claim result.bytes == sheet_text(sheet, sheet.rules.size + sheet.animations.size)

  var css = ""
  for at in 0..sheet.rules.size + sheet.animations.size { css.add(write_at(sheet, at)) }

  css
}

fn write_at(sheet: FlatSheet, at: Size) -> Text {
  require at < sheet.rules.size + sheet.animations.size

  claim result.bytes == text_at(sheet, at)

  own = sheet.heads_at(at)
  already_open = own.common_prefix(sheet.heads_at(at - 1)).size
  left_open = own.common_prefix(sheet.heads_at(at + 1)).size

  var text = ""
  for head in own[already_open..] { text.add("{head}\{") }
  text.add(write_bare(sheet, at))
  for _ in left_open..own.size { text.push('}') }
  text
}

fn FlatSheet.heads_at(self, at: Int) -> [Text] {
  claim result == heads_around(self, at)

  if not (0 <= at < @rules.size + @animations.size) { return [] }
  if at < @rules.size { @rules[at].heads } else { @animations[at - @rules.size].heads }
}

fn write_bare(sheet: FlatSheet, at: Size) -> Text {
  require at < sheet.rules.size + sheet.animations.size

  claim result.bytes == bare_text_at(sheet, at)

  if at < sheet.rules.size { return write_rule(sheet.rules[at]) }
  write_animation(sheet.animations[at - sheet.rules.size])
}

fn write_rule(rule: FlatRule) -> Text {
  claim result.bytes == rule_text(rule)

  selectors = rule.selectors.map(selector => selector.text[..]).join(",")
  "{selectors}\{{rule.body.map(write_declaration).join(";")}}"
}

fn write_animation(animation: FlatAnimation) -> Text {
  claim result.bytes == animation_text(animation)

  "@keyframes {animation.name}\{{animation.frames.map(write_frame).join("")}}"
}

fn write_frame(frame: FlatFrame) -> Text {
  claim result.bytes == frame_text(frame)

  "{frame.offsets}\{{frame.body.map(write_declaration).join(";")}}"
}

fn write_declaration(declaration: Declaration) -> Text {
  claim result.bytes == declaration_text(declaration)

  // Older browsers drop an empty custom property unless it has a space.
  value = if declaration.value.is_empty() { " " } else { declaration.value[..] }
  "{declaration.property}:{value}{if declaration.is_important { "!important" } else { "" }}"
}
