// Reads and writes the pieces of CSS that selectors, media queries and values have in common.

import scan { Scanner }

// Why a piece of text was refused, in words for the person who wrote it.
pub data Invalid { why: Text }

pub const spaces = ascii_set(" \t\n\r\u{c}")

pub fn has_no_space(text: Str) -> Bool {
  claim result == is_one_word(text.bytes)

  not text.bytes.any(byte => spaces.has(byte))
}

// These are the characters at which HTML splits a class attribute.
pub spec fn is_one_word(text: [u8]) -> Bool {
  every byte in text { byte is not ' ' | '\t' | '\n' | '\r' | 0x0c }
}

// Skips white space, and returns whether there was any.
pub fn skip_spaces(edit input: Scanner) -> Bool { not input.eat_while(spaces).is_empty() }

// Returns the failure for input that has something other than what's wanted.
pub fn expected(input: Scanner, wanted: Str) -> Invalid {
  found = if input.is_at_end() { "the end" } else { "`{input.rest}`" }
  Invalid { why: "expected {wanted}, but found {found}" }
}

pub fn is_name_char(c: Char) -> Bool {
  Int(c) >= 0x80 or c is 'a'..='z' | 'A'..='Z' | '0'..='9' | '-' | '_'
}

// Skips white space, and then consumes a word if it comes next, in either case.
pub fn eat_keyword(edit input: Scanner, keyword: Str) -> Bool {
  _ = skip_spaces(edit input)
  var ahead = input
  is_next = ahead.eat_chars_while(is_name_char).equals_no_case_ascii(keyword)
  if is_next { input = ahead }
  is_next
}

// Whether a name can't start this way without an escape.
fn starts_like_number(text: Str) -> Bool {
  text.trim_prefix("-").get(0) is some(byte) and byte.is_digit()
}

// Whether a text is one identifier, with no escapes.
pub fn is_plain_identifier(text: Str) -> Bool {
  text is not "" | "-" and text.chars.all(is_name_char) and not starts_like_number(text)
}

// Whether CSS keeps a word for itself, so that neither a container nor an animation can have it.
pub fn is_reserved(name: Str) -> Bool {
  name.lower_ascii() is "none" | "default" | "inherit" | "initial" | "unset" | "revert"
    | "revert-layer" | "revert-rule"
}

// Reads a run of name characters, which may be empty, and decodes its escapes.
pub fn read_name(edit input: Scanner) -> Text {
  var name: Text = input.eat_chars_while(is_name_char)
  while input.eat("\\") {
    name.push_char(read_escape(edit input))
    name.add(input.eat_chars_while(is_name_char))
  }

  name
}

// Reads what follows a backslash.
fn read_escape(edit input: Scanner) -> Char {
  var code: u32 = 0, digits = 0
  while digits < 6 and input.peek() is some(c) and c.to_digit(16) is some(digit) {
    _ = input.next()
    code = code * 16 + u32(digit)
    digits += 1
  }

  if digits > 0 {
    if not input.eat("\r\n") and input.peek_byte() is some(byte) and spaces.has(byte) {
      _ = input.next()
    }

    // CSS reads zero, and a code that isn't a character's, as the replacement character.
    return if code == 0 { '\u{fffd}' } else { Char.of(code) else '\u{fffd}' }
  }

  c = input.next() else fail Invalid { why: "a backslash has nothing to escape" }
  if is_line_break(c) { fail Invalid { why: "a backslash has nothing to escape" } }
  if Int(c) == 0 { '\u{fffd}' } else { c }
}

fn is_line_break(c: Char) -> Bool { c is '\n' | '\r' | '\u{c}' }

fn eat_line_break(edit input: Scanner) -> Bool {
  input.eat("\r\n") or input.eat("\n") or input.eat("\r") or input.eat("\u{c}")
}

pub fn read_identifier(edit input: Scanner, wanted: Str) -> Text {
  start = input
  name = read_name(edit input)
  if name.is_empty()
      or name == "-" and start.rest.starts_with("-")
      or starts_like_number(start.rest) {
    fail expected(start, wanted)
  }

  name
}

// Writes a name so that CSS reads it back as one identifier.
pub fn identifier(name: Str) -> Text {
  // Before a `>`, two dashes would be read as the end of an HTML comment.
  if name is "-" | "--" { return "\\{name}" }
  if is_plain_identifier(name) { return name }

  var written = ""
  for c in name.chars {
    is_leading_digit = c.is_digit() and (written.is_empty() or written == "-")
    if is_leading_digit or is_control(c) {
      written.add(hex_escape(c))
    } else {
      if not is_name_char(c) { written.push('\\') }
      written.push_char(c)
    }
  }

  written
}

// Writes any text as a CSS string. Escaping < keeps the text from closing a <style> element.
pub fn string(text: Str) -> Text {
  var written = "\""
  for c in text.chars {
    if is_control(c) or c == '<' {
      written.add(hex_escape(c))
    } else {
      if c is '"' | '\\' { written.push('\\') }
      written.push_char(c)
    }
  }

  written + "\""
}

fn is_control(c: Char) -> Bool { Int(c) < 0x20 or Int(c) == 0x7f }

fn hex_escape(c: Char) -> Text { "\\{Int(c).hex(1)} " }

pub fn is_at_string(input: Scanner) -> Bool { input.peek() is some('"' | '\'') }

// Reads a string, and returns it as it was written, with its quotes.
pub fn read_string(edit input: Scanner) -> Text {
  require is_at_string(input)

  start = input.offset()
  quote = input.next()
  while input.next() is some(c) and not is_line_break(c) {
    if c == quote { return input.text_since(start) }
    if c == '\\' and not eat_line_break(edit input) { _ = read_escape(edit input) }
  }

  fail Invalid { why: "a string isn't closed" }
}

// Returns the text that a string holds, given what `read_string` returned.
pub fn unquoted(written: Str) -> Text {
  var input = scan.new(written[1..written.size - 1]), text = ""
  while input.next() is some(c) {
    if c != '\\' {
      text.push_char(if Int(c) == 0 { '\u{fffd}' } else { c })
    } else if not eat_line_break(edit input) {
      text.push_char(read_escape(edit input))
    }
  }

  text
}

// Returns a value without its needless spaces. It fails if the text could reach beyond its own
// declaration, since the merge wouldn't know what that sets.
pub fn tidy(text: Str) -> Text {
  var input = scan.new(text)
  tidied = read_balanced(edit input)
  if not input.is_at_end() { fail Invalid { why: "`)` closes nothing" } }
  tidied
}

// Reads and tidies what follows an opening parenthesis, and consumes the closing one.
pub fn read_parenthesized(edit input: Scanner) -> Text {
  inside = read_balanced(edit input)
  if not input.eat(")") { fail expected(input, "`)`") }
  inside
}

// Reads up to the end, or up to a closing parenthesis that was opened earlier.
fn read_balanced(edit input: Scanner) -> Text {
  var tidied = "", closers = List<Char>(), previous: Char = '('
  loop {
    had_space = skip_spaces(edit input)
    c = input.peek() else break
    if c == ')' and closers.is_empty() { break }
    if had_space and could_space_matter(previous, c) { tidied.push(' ') }
    previous = c

    start = input.offset()
    if is_at_string(input) {
      _ = read_string(edit input)
    } else if is_at_word(input) {
      skip_word(edit input)
    } else {
      skip_punctuation(edit input, edit closers)
    }

    tidied.add(input.text_since(start))
  }

  if closers.last() is some(closer) { fail expected(input, "`{closer}`") }
  tidied
}

// It goes by the first character of the token on each side.
table could_space_matter(before: Char, after: Char) -> Bool {
  ','        | ')'        => true  // Older browsers take `var(--x, )`, and drop `var(--x,)`.
  ',' or '(' | _          => false
  _          | ',' or ')' => false
  _          | _          => true
}

fn skip_punctuation(edit input: Scanner, edit closers: List<Char>) {
  if input.rest.starts_with("/*") { fail Invalid { why: "a comment isn't allowed here" } }

  c = input.next() else panic("the caller saw a character")
  match c {
    '(' => closers.push(')')
    '[' => closers.push(']')
    ')' | ']' => if closers.pop() != c { fail Invalid { why: "`{c}` closes nothing" } }
    ';' => if closers.is_empty() { fail Invalid { why: "`;` would start another declaration" } }
    '{' | '}' | '!' => fail Invalid { why: "`{c}` isn't allowed outside a string" }
    // A browser reads a zero as a letter, which would change what a `url(` after it means.
    else => if is_control(c) {
      fail Invalid { why: "a control character has to be escaped" }
    }
  }
}

pub fn is_at_word(input: Scanner) -> Bool {
  input.peek() is some(c) and (is_name_char(c) or c is '\\' | '#' | '@')
}

// Skips a name, a number or a hash. An address without quotes goes with its `url`, since CSS reads
// that by other rules: it may hold `;` or `/*`, and ends at the first `)`.
pub fn skip_word(edit input: Scanner) {
  has_sigil = input.eat("#") or input.eat("@")
  is_url = read_name(edit input).equals_no_case_ascii("url") and not has_sigil

  var address = input
  if not (is_url and address.eat("(")) { return }
  address.skip_while(spaces)
  if is_at_string(address) { return }

  loop {
    _ = address.eat_chars_while(
      c => not is_control(c) and c is not ' ' | '"' | '\'' | '(' | ')' | '\\'
    )
    if not address.eat("\\") { break }
    _ = read_escape(edit address)
  }

  address.skip_while(spaces)
  if not address.eat(")") { fail expected(address, "`)`, or quotes around the address") }
  input = address
}

// Consumes a string, a word or one other character, and returns the name that it spells, if any.
pub fn read_token(edit input: Scanner) -> Text {
  if is_at_string(input) { return unquoted(read_string(edit input)) }
  if not is_at_word(input) {
    _ = input.next()
    return ""
  }

  var word = copy input
  skip_word(edit input)
  name = read_name(edit word)

  // A word such as `url(a.png)` only starts with a name.
  if word.offset() == input.offset() { name } else { "" }
}

// Whether a value has a keyword, in any spelling and at any depth. The text of a string or an
// address isn't one, and nor is a function's name. The value needn't be valid. Like a browser, this
// reads on past a token that's broken, such as a string that its line doesn't close.
pub fn has_keyword(value: Str, keyword: Str) -> Bool {
  var input = scan.new(value)
  while not input.is_at_end() {
    is_quoted = is_at_string(input)
    name = read_token(edit input) catch _ { continue }
    if not is_quoted and name.equals_no_case_ascii(keyword) and not input.rest.starts_with("(") {
      return true
    }
  }

  false
}
