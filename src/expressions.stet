// Reads and compacts the expressions that feature tests and container queries are made of, which
// are terms such as `(gap: 0)` and `style(--x)` with `and`, `or` and `not` between them.
//
// Media queries look alike, but media_queries.stet has a looser reader for those, and says how the
// two differ.

import scan { Scanner }
import ./syntax { Invalid, eat_keyword, expected, skip_spaces }

// Compact text. One with `not` or `or` at its top needs parentheses to stand beside `and`.
pub data Expression { text: Text, needs_parentheses: Bool }

pub fn read_to_end(edit input: Scanner) -> Expression {
  expression = read_expression(edit input)
  if not input.is_at_end() { fail expected(input, "the end of the condition") }
  expression
}

// Reads terms with their operators, and the spaces around them.
fn read_expression(edit input: Scanner) -> Expression {
  if eat_operator(edit input, "not") {
    return Expression { text: "not {read_term(edit input)}", needs_parentheses: true }
  }

  var terms: List<Text> = [read_term(edit input)]
  (operator, other) = if is_at_operator(input, "or") { ("or", "and") } else { ("and", "or") }
  while eat_operator(edit input, operator) { terms.push(read_term(edit input)) }
  if is_at_operator(input, other) {
    fail Invalid { why: "`and` and `or` can't be mixed without parentheses" }
  }

  Expression { text: terms.join(" {operator} "), needs_parentheses: operator == "or" }
}

pub fn is_operator(word: Str) -> Bool { word.lower_ascii() is "not" | "and" | "or" }

// The space after it is required, since a browser reads `not(` as a function, which is never true.
fn eat_operator(edit input: Scanner, operator: Str) -> Bool {
  var ahead = input
  is_next = eat_keyword(edit ahead, operator) and skip_spaces(edit ahead)
  if is_next { input = ahead }
  is_next
}

pub fn is_at_operator(input: Scanner, operator: Str) -> Bool {
  var ahead = copy input
  eat_operator(edit ahead, operator)
}

// Reads a pair of parentheses or a function such as `selector(…)`, and the spaces around it.
fn read_term(edit input: Scanner) -> Text {
  _ = skip_spaces(edit input)
  function = eat_opening(edit input) else fail expected(input, "a condition in parentheses")
  if is_operator(function) { fail Invalid { why: "`{function}` needs a space after it" } }

  inside = if function.lower_ascii() is "" | "style" | "scroll-state" {
    // allow(may-not-terminate): each level consumes a parenthesis, and NOTES.md rules out a limit.
    read_inside(edit input)
  } else {
    syntax.read_parenthesized(edit input)
  }

  if inside.is_empty() { fail Invalid { why: "a condition is empty" } }
  _ = skip_spaces(edit input)
  "{function}({inside})"
}

// Consumes an opening parenthesis and the name of its function, which may be empty. It leaves
// `url(` alone, since a browser ends that by other rules.
pub fn eat_opening(edit input: Scanner) -> Text? {
  var ahead = input
  function = ahead.eat_chars_while(syntax.is_name_char)
  is_function = syntax.is_plain_identifier(function) and not function.equals_no_case_ascii("url")
  if not ((function.is_empty() or is_function) and ahead.eat("(")) { return none }
  input = ahead
  function
}

// Reads a feature or an expression that follows an opening parenthesis, and consumes the closing
// one.
fn read_inside(edit input: Scanner) -> Text {
  _ = skip_spaces(edit input)
  if eat_feature_name(edit input) is some(name) {
    // Older browsers take `(--x: )`, and drop `(--x:)`.
    had_space = skip_spaces(edit input)
    value = syntax.read_parenthesized(edit input)
    return "{name}:{if had_space and value.is_empty() { " " } else { value }}"
  }

  if not is_at_expression(input) { return syntax.read_parenthesized(edit input) }

  expression = read_expression(edit input)
  if not input.eat(")") { fail expected(input, "`)`") }
  expression.text
}

// Consumes a name and its colon. That's the only colon whose spaces are sure to mean nothing.
fn eat_feature_name(edit input: Scanner) -> Text? {
  var ahead = input
  _ = syntax.read_name(edit ahead)
  name = ahead.text_since(input.offset())
  _ = skip_spaces(edit ahead)
  if name.is_empty() or not ahead.eat(":") { return none }
  input = ahead
  name
}

// A function may start an expression, or a range such as `calc(1em + 1px) < width`.
fn is_at_expression(input: Scanner) -> Bool {
  var ahead = copy input
  function = eat_opening(edit ahead) else return is_at_operator(input, "not")
  if function.is_empty() { return true }

  _ = syntax.read_parenthesized(edit ahead)
  _ = skip_spaces(edit ahead)
  ahead.peek() is not some('<' | '>' | '=' | '/')
}
