// Looks up which longhands a declaration could set.

import ./property_table

const longhands_by_property = expanded_table()

// Returns none if the property could set anything, as far as the table knows.
pub fn longhands(property: Str) -> List<Text>? {
  if property.starts_with("--") { return [property] }
  try longhands_by_property.get(without_vendor(property))
}

// Browsers treat most prefixed properties as other names for the standard ones.
pub fn without_vendor(property: Str) -> Str {
  for prefix in ["-webkit-", "-moz-osx-", "-moz-", "-ms-", "-o-"] {
    if property.strip_prefix(prefix) is some(rest) { return rest }
  }

  property
}

// Maps each property that the table mentions to its longhands. A longhand's is just itself.
fn expanded_table() -> Map<Text, List<Text>> {
  var covered = Map<Text, List<Text>>()
  for entry in property_table.covering.split(';') {
    (names, others) = entry.cut('=')
    for name in names.words() {
      covered[name] = (others else panic("an entry has no `=`")).words().map(other => copy other)
    }
  }

  var all = covered.keys() + covered.values().flat_map(others => others)
  for name in property_table.standalone.words() { all.push(name) }
  Map.of(all, name => (name, leaves(name, covered)))
}

fn leaves(property: Str, covered: Map<Text, List<Text>>) -> List<Text> {
  others = covered.get(property) else return [property]

  // allow(may-not-terminate): it runs at build time, on a table with no cycles.
  others.flat_map(other => leaves(other, covered))
}
