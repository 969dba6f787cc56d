// Reads and combines feature tests.

import scan
import ./expressions { Expression }
import ./syntax { Invalid }

// Reads what would follow `@supports`.
pub fn parse(text: Str) -> Expression fails Invalid {
  var input = scan.new(text)
  expressions.read_to_end(edit input)
}

// Returns what follows `@supports` for tests that all have to hold.
pub fn all_of(tests: [Expression]) -> Text {
  if tests is [only] { return only.text }
  tests.map(each => if each.needs_parentheses { "({each.text})" } else { each.text }).join(" and ")
}
