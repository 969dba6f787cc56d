// Reads container queries, each of which is an optional name and an expression.

import scan { Scanner }
import ./expressions { eat_opening, is_at_operator, is_operator, read_to_end }
import ./syntax { Invalid, expected, skip_spaces }

// Reads what would follow `@container`, and returns it compacted.
pub fn parse(text: Str) -> Text fails Invalid {
  var input = scan.new(text)
  _ = skip_spaces(edit input)
  if is_at_unnamed_query(input) { return read_to_end(edit input).text }

  name = syntax.read_identifier(edit input, "a container's name or a condition in parentheses")
  if input.rest.starts_with("(") {
    fail Invalid { why: "a container's name needs a space after it" }
  }

  if syntax.is_reserved(name) or is_operator(name) {
    fail Invalid { why: "a container can't be named `{name}`" }
  }

  if not skip_spaces(edit input) { fail expected(input, "a space and a condition") }
  "{syntax.identifier(name)} {read_to_end(edit input).text}"
}

// A function that container queries don't have is taken for a name that has lost its space. An
// operator that has lost its space is left for `read_to_end` to refuse.
fn is_at_unnamed_query(input: Scanner) -> Bool {
  var ahead = copy input
  function = eat_opening(edit ahead) else return is_at_operator(input, "not")
  function.lower_ascii() is "" | "style" | "scroll-state" | "anchored" or is_operator(function)
}
