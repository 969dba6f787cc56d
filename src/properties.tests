fn overlap(first: Str, second: Str) -> Bool {
  first_longhands = longhands(first) else panic("{first} isn't in the table")
  second_longhands = longhands(second) else panic("{second} isn't in the table")
  first_longhands.any(longhand => second_longhands.has(longhand))
}

test overlap {
  "color", "color"                         => true
  "margin", "margin-top"                   => true
  "margin-left", "margin-top"              => false
  "border", "border-left-color"            => true
  "border-top", "border-color"             => true
  "border-top", "border-left"              => false
  "border", "border-image-source"          => true
  "border", "border-radius"                => false
  "font", "line-height"                    => true
  "font", "font-variant-numeric"           => true
  "inset", "left"                          => true
  "place-items", "align-items"             => true
  "grid-gap", "column-gap"                 => true
  "white-space", "text-wrap"               => true
  "flex", "flex-direction"                 => false
  "margin-inline-start", "margin-top"      => true
  "inline-size", "height"                  => true
  "word-wrap", "overflow-wrap"             => true
  "-webkit-transition", "transition-delay" => true
  "--gap", "--gap"                         => true
  "--gap", "--Gap"                         => false
  "--gap", "gap"                           => false
}

test "`all` and unknown properties could set anything" {
  expect longhands(each("all", "corner-shape", "-webkit-margin-start", "colour")) is none
}

// Pairs whose names suggest that the first covers the second, though it doesn't.
const look_alikes = """
  border:border-collapse border:border-spacing border:*-radius border-top:*-radius
  border-bottom:*-radius clip:* color:* content:* fill:* flex:flex-direction flex:flex-flow
  flex:flex-wrap font:font-smoothing font:font-synthesis* grid:grid-area grid:grid-column*
  grid:grid-gap grid:grid-row* grid-column:*-gap grid-row:*-gap mask:mask-type
  outline:outline-offset overflow:overflow-anchor overflow:overflow-scrolling
  overflow:overflow-wrap perspective:* position:* stroke:* text-decoration:*-skip-ink
  text-emphasis:*-position transform:* contain:* font-size:font-size-adjust
  """

fn is_look_alike(short: Str, long: Str) -> Bool {
  look_alikes.words().any(pair => {
    pattern = pair.strip_prefix("{short}:") else return false
    (start, end) = pattern.cut('*')
    if end is some(ending) {
      long.starts_with(start) and long.ends_with(ending)
    } else {
      long == start
    }
  })
}

// This catches a longhand that's misspelled in its shorthand's entry, or left out of it.
test "a property covers those that are named after it, with only the known exceptions" {
  all = longhands_by_property.keys()
  var misfits = List<Text>()
  for short in all {
    prefix = "{short}-"
    for long in all.filter(name => name.starts_with(prefix)) {
      if overlap(short, long) == is_look_alike(short, long) { misfits.push("{short}:{long}") }
    }
  }

  expect misfits == []
}

test "no property has two entries" {
  var names = property_table.standalone.words().list()
  covering =
    property_table.covering.split(';').list().flat_map(entry => entry.cut('=').0.words().list())
  mentioned = Set.of(property_table.covering.replace(";", "").words().map(name => copy name))
  expect not names.any(name => mentioned.has(name))

  names.extend(covering)
  expect Set.of(names).size == names.size
}
