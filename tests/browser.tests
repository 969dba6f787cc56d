// A model of how a browser decides the conditions that the tests use. It works on text, and shares
// no code with the package.

// The element's nearest container may be wide, and so may the one that's named `card`.
pub data Browser {
  is_screen: Bool,
  can_hover: Bool,
  knows_odd: Bool,
  has_gap: Bool,
  is_wide: Bool,
  is_card_wide: Bool,
}

// Works out a list of media queries.
pub fn Browser.matches(self, list: Str) -> Bool {
  list.split(',').any(query => {
    if query.strip_prefix("not ") is some(rest) { return not @matches(rest) }
    query.split_text(" and ").all(term => match term {
      "screen" => @is_screen
      "print" => not @is_screen
      "(hover)" => @can_hover
      "(not (hover))" => not @can_hover
      else => panic("the model doesn't know {term}")
    })
  })
}

// Works out a condition, starting with the innermost parentheses. It knows only what's valid CSS.
pub fn Browser.holds(self, condition: Str) -> Bool {
  if condition.strip_prefix("card ") is some(rest) {
    return Browser { ..self, is_wide: @is_card_wide }.holds(rest)
  }

  if condition.find_last('(') is some(start) {
    (inside, rest) = condition[start + 1..].cut(')')
    return @holds("{condition[..start]}{@holds(inside)}{rest else panic("it isn't closed")}")
  }

  if condition is "not true" | "not false" { return condition == "not false" }
  if condition.contains(" or ") {
    return condition.split_text(" or ").map(term => @has(term)).has(true)
  }

  not condition.split_text(" and ").map(term => @has(term)).has(false)
}

fn Browser.has(self, term: Str) -> Bool {
  match term.replace(": ", ":") {
    "true" | "top:0" => true
    "false" => false
    "gap:0" => @has_gap
    "width > 1px" => @is_wide
    else => panic("the model doesn't know {term}")
  }
}

// Whether what's in a block applies, going by the text before its brace.
pub fn Browser.enters(self, head: Str) -> Bool {
  if head.strip_prefix("@media ") is some(list) { return @matches(list) }
  if head.strip_prefix("@container ") is some(query) { return @holds(query) }
  @holds(head.strip_prefix("@supports ") else panic("the model doesn't know {head}"))
}
