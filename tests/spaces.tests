// Checks that dropping spaces never changes what a browser reads. It goes by the tokens of CSS 2.1,
// where more can run together than in later levels.

import nested_css { rule, set }
import ./helpers { css_of, top }

fn is_in_name(byte: u8) -> Bool { byte.is_letter() or byte is '0'..='9' | '-' | '\\' }

// Splits a selector into its tokens, without the spaces. Escapes only ever stand before a `-` here.
fn tokens(selector: Str) -> List<Text> {
  var found = List<Text>(), rest = selector.trim()
  while not rest.is_empty() {
    var size = 1
    is_range = rest.lower_ascii().starts_with("u+") and rest[2].to_digit(16) is not none
    if is_range or rest.starts_with("-->") {
      size = 3
    } else if is_in_name(rest[0]) or rest[0] == '#' {
      while rest.get(size) is some(byte) and is_in_name(byte) { size += 1 }
    }

    found.push(rest[..size].replace("\\", ""))
    rest = rest[size..].trim()
  }

  found
}

test "the space in `u +a` is kept, since some browsers need it" {
  expect css_of([rule("u + a", [top])]) == `u +a{top:0}`
}

test "a name never runs into the combinator after it" {
  sigil = each("", ".", "#", ":")
  name = each("u", "a", "menu", "-u", "u-", "--", "a--")
  for combinator in [">", "+", "~"] {
    for next in ["a", "DIV", "p", "-a", "--", "*", "#a"] {
      selector = "{sigil}{name} {combinator} {next} {combinator} U {combinator} {next}"
      expect tokens(css_of([rule(":global({selector})", [top])]).cut('{').0) == tokens(selector)
    }
  }
}

test "the space that's an empty fallback is kept" {
  expect css_of([rule("a", [set("filter", "var(--blur, )")])]) == `a{filter:var(--blur, )}`
}

test "a fallback that has something in it never becomes empty" {
  fallback = each(" ", "\n", "\t ", " a ", " var(--y, ) ", " f( var( --y , ) )")
  value = each("%", "a % b", "f( % , % )").replace("%", "var(--x,{fallback})")
  expect not css_of([rule("a", [set("top", value)])]).contains(",)")
}
