// Reads, combines and writes media queries.
//
// They're read more loosely than the expressions in feature tests and container queries, so the two
// can't share a reader. Here `not(hover)` and `(a) and(b)` are accepted, since the words are
// written out again with their spaces. What's inside a pair of parentheses is tidied but not
// parsed, so `(min-width : 40em)` keeps the space before its colon.

import scan { Scanner }
import ./syntax { Invalid, eat_keyword, expected, skip_spaces }

// Every device is either a screen or a printer. Browsers match none of the older types.
pub type Medium = screen | print

// One alternative in a list of queries. It holds on its medium, or on any if it has none, when all
// of its features do. A feature is the text of one pair of parentheses, such as `(hover)` or
// `((a) or (b))`.
pub data MediaQuery { medium: Medium? = none, features: List<Text> = [] }

pub const everywhere: List<MediaQuery> = [MediaQuery {}]

// A place where a sheet is shown, for claims. It's known by the features that are true of it.
pub data Device { medium: Medium, facts: Set<Text> }

pub spec fn holds(query: MediaQuery, device: Device) -> Bool {
  (query.medium is none or query.medium == device.medium)
    and every feature in query.features { device.facts.has(feature) }
}

pub spec fn any_holds(queries: [MediaQuery], device: Device) -> Bool {
  any query in queries { holds(query, device) }
}

// Returns the queries for a block that's nested in another. There are none if it can never apply.
pub fn combine(outer: [MediaQuery], inner: [MediaQuery]) -> List<MediaQuery> {
  claim every device: Device {
    any_holds(result, device) == (any_holds(outer, device) and any_holds(inner, device))
  }

  var combined = Set<MediaQuery>()
  for done, first in outer {
    invariant every device: Device {
      (any query in combined { holds(query, device) })
        == (any_holds(outer[..done], device) and any_holds(inner, device))
    }

    for next, second in inner {
      invariant every device: Device {
        (any query in combined { holds(query, device) })
          == (any_holds(outer[..done], device) and any_holds(inner, device)
            or holds(first, device) and any_holds(inner[..next], device))
      }

      if both(first, second) is some(query) { combined.add(query) }
    }
  }

  combined.keys()
}

fn both(first: MediaQuery, second: MediaQuery) -> MediaQuery? {
  claim every device: Device {
    (result is some(query) and holds(query, device))
      == (holds(first, device) and holds(second, device))
  }

  if first.medium is some(medium) and second.medium is some(other) and medium != other {
    return none
  }

  // They're sorted so that the same features make the same query, in whatever order they came.
  features = Set.of(first.features + second.features).keys().sorted()
  MediaQuery { medium: first.medium else second.medium, features }
}

// Returns what follows `@media`, or none if the queries hold everywhere. The parts are sorted, so
// that the order of nesting doesn't keep two rules from merging.
pub fn write(queries: [MediaQuery]) -> Text? {
  require not queries.is_empty()

  if queries.has(MediaQuery {}) { return none }

  var written = queries.map(query => {
    var words = query.features.sorted()
    if query.medium is some(medium) { words.insert(0, medium.name) }
    words.join(" and ")
  })

  written.sort()
  written.dedup()
  written.join(",")
}

pub fn parse(text: Str) -> List<MediaQuery> {
  var input = scan.new(text), queries = List<MediaQuery>()
  loop {
    queries.append(read_query(edit input))
    _ = skip_spaces(edit input)
    if input.is_at_end() { return queries }
    if not input.eat(",") { fail expected(input, "a comma") }
  }
}

// A query that starts with `not` and a type can't be combined with another by `and`, so it's read
// as alternatives that can: `not screen and (hover)` as `print` and `(not (hover))`.
fn read_query(edit input: Scanner) -> List<MediaQuery> {
  var ahead = copy input
  _ = eat_keyword(edit ahead, "not")
  _ = skip_spaces(edit ahead)
  if ahead.rest.starts_with("(") {
    return [MediaQuery { features: read_features(edit input, allows_or: true) }]
  }

  is_negated = eat_keyword(edit input, "not")
  if not is_negated { _ = eat_keyword(edit input, "only") }

  var query = MediaQuery { medium: read_medium(edit input) }
  if eat_keyword(edit input, "and") { query.features = read_features(edit input, allows_or: false) }

  if is_negated { opposite(query) } else { [query] }
}

fn opposite(query: MediaQuery) -> List<MediaQuery> {
  var alternatives = query.features.map(feature => MediaQuery { features: [negated(feature)] })
  if query.medium is some(medium) {
    alternatives.push(MediaQuery { medium: if medium == :screen { :print } else { :screen } })
  }

  alternatives
}

fn negated(feature: Str) -> Text { "(not {feature})" }

// Any other type is refused, since a misspelled one would silently match nothing.
fn read_medium(edit input: Scanner) -> Medium? {
  if eat_keyword(edit input, "all") { return none }
  for medium in Medium.all {
    if eat_keyword(edit input, medium.name) { return medium }
  }

  fail expected(input, "`all`, `screen`, `print` or a condition in parentheses")
}

// Returns features that all have to hold.
fn read_features(edit input: Scanner, allows_or: Bool) -> List<Text> {
  if eat_keyword(edit input, "not") { return [negated(read_feature(edit input))] }

  var features: List<Text> = [read_feature(edit input)]
  while allows_or and eat_keyword(edit input, "or") { features.push(read_feature(edit input)) }
  if features.size > 1 { return ["({features.join(" or ")})"] }

  while eat_keyword(edit input, "and") { features.push(read_feature(edit input)) }
  features
}

fn read_feature(edit input: Scanner) -> Text {
  _ = skip_spaces(edit input)
  if not input.eat("(") { fail expected(input, "a condition in parentheses") }

  inside = syntax.read_parenthesized(edit input)
  if inside.is_empty() { fail Invalid { why: "a condition is empty" } }

  // After an escaped or quoted colon, the space means something.
  if inside.has('\\') or inside.has('"') or inside.has('\'') { return "({inside})" }
  "({inside.replace(": ", ":")})"
}
