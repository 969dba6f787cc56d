// Reads, combines and writes media queries.

import scan { Scanner }
import ./syntax { Invalid, eat_keyword, expected, skip_spaces }

// Every device is either a screen or a printer. Browsers match none of the older types.
pub type Medium = screen | print

// One alternative in a list of queries. It holds on its medium, or on any if it has none, when all
// of its conditions do. A condition is kept as text, with its parentheses.
pub data Query { medium: Medium? = none, conditions: List<Text> = [] }

pub const everywhere: List<Query> = [Query {}]

// A place where a sheet is shown, for claims. It's known by the conditions that are true of it.
pub data Device { medium: Medium, facts: Set<Text> }

pub spec fn holds(query: Query, device: Device) -> Bool {
  (query.medium is none or query.medium == device.medium)
    and every condition in query.conditions { device.facts.has(condition) }
}

pub spec fn any_holds(queries: [Query], device: Device) -> Bool {
  any query in queries { holds(query, device) }
}

// Returns the queries for a block that's nested in another. There are none if it can never apply.
pub fn combine(outer: [Query], inner: [Query]) -> List<Query> {
  claim every device: Device {
    any_holds(result, device) == (any_holds(outer, device) and any_holds(inner, device))
  }

  var combined = Set<Query>()
  for done, first in outer {
    invariant every device: Device {
      (any query in combined { holds(query, device) })
        == (any_holds(outer[..done], device) and any_holds(inner, device))
    }

    for next, second in inner {
      invariant every device: Device {
        (any query in combined { holds(query, device) })
          == (any_holds(outer[..done], device) and any_holds(inner, device)
            or holds(first, device) and any_holds(inner[..next], device))
      }

      if both(first, second) is some(query) { combined.add(query) }
    }
  }

  combined.keys()
}

fn both(first: Query, second: Query) -> Query? {
  claim every device: Device {
    (result is some(query) and holds(query, device))
      == (holds(first, device) and holds(second, device))
  }

  if first.medium is some(medium) and second.medium is some(other) and medium != other {
    return none
  }

  // They're sorted so that the same conditions make the same query, in whatever order they came.
  conditions = Set.of(first.conditions + second.conditions).keys().sorted()
  Query { medium: first.medium else second.medium, conditions }
}

// Returns what follows `@media`, or none if the queries hold everywhere. The parts are sorted, so
// that the order of nesting doesn't keep two rules from merging.
pub fn write(queries: [Query]) -> Text? {
  require not queries.is_empty()

  if queries.has(Query {}) { return none }

  var written = queries.map(query => {
    var words = query.conditions.sorted()
    if query.medium is some(medium) { words.insert(0, medium.name) }
    words.join(" and ")
  })

  written.sort()
  written.dedup()
  written.join(",")
}

pub fn parse(text: Str) -> List<Query> {
  var input = scan.new(text), queries = List<Query>()
  loop {
    queries.append(read_query(edit input))
    _ = skip_spaces(edit input)
    if input.is_at_end() { return queries }
    if not input.eat(",") { fail expected(input, "a comma") }
  }
}

// A query that starts with `not` and a type can't be joined to another by `and`, so it's read as
// alternatives that can: `not screen and (hover)` as `print` and `(not (hover))`.
fn read_query(edit input: Scanner) -> List<Query> {
  var ahead = copy input
  _ = eat_keyword(edit ahead, "not")
  _ = skip_spaces(edit ahead)
  if ahead.rest.starts_with("(") {
    return [Query { conditions: read_conditions(edit input, allows_or: true) }]
  }

  is_negated = eat_keyword(edit input, "not")
  if not is_negated { _ = eat_keyword(edit input, "only") }

  var query = Query { medium: read_medium(edit input) }
  if eat_keyword(edit input, "and") {
    query.conditions = read_conditions(edit input, allows_or: false)
  }

  if is_negated { opposite(query) } else { [query] }
}

fn opposite(query: Query) -> List<Query> {
  var alternatives = query.conditions.map(condition => Query { conditions: [negated(condition)] })
  if query.medium is some(medium) {
    alternatives.push(Query { medium: if medium == :screen { :print } else { :screen } })
  }

  alternatives
}

fn negated(condition: Str) -> Text { "(not {condition})" }

// Any other type is refused, since a misspelled one would silently match nothing.
fn read_medium(edit input: Scanner) -> Medium? {
  if eat_keyword(edit input, "all") { return none }
  for medium in Medium.all {
    if eat_keyword(edit input, medium.name) { return medium }
  }

  fail expected(input, "`all`, `screen`, `print` or a condition in parentheses")
}

// Returns conditions that all have to hold.
fn read_conditions(edit input: Scanner, allows_or: Bool) -> List<Text> {
  if eat_keyword(edit input, "not") { return [negated(read_condition(edit input))] }

  var conditions: List<Text> = [read_condition(edit input)]
  while allows_or and eat_keyword(edit input, "or") { conditions.push(read_condition(edit input)) }
  if conditions.size > 1 { return ["({conditions.join(" or ")})"] }

  while eat_keyword(edit input, "and") { conditions.push(read_condition(edit input)) }
  conditions
}

fn read_condition(edit input: Scanner) -> Text {
  _ = skip_spaces(edit input)
  if not input.eat("(") { fail expected(input, "a condition in parentheses") }

  inside = syntax.read_parenthesized(edit input)
  if inside.is_empty() { fail Invalid { why: "a condition is empty" } }

  // After an escaped or quoted colon, the space means something.
  if inside.has('\\') or inside.has('"') or inside.has('\'') { return "({inside})" }
  "({inside.replace(": ", ":")})"
}
