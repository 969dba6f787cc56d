// A model of how a browser finds the blocks of a sheet, decides the conditions that the tests use,
// and judges selectors. It works on text, and shares no code with the package.

// A block with no other inside it, such as a rule or a frame. `head` is the text before its brace,
// and `outer_heads` has that of each block around it, outermost first.
pub data Block { outer_heads: List<Text>, head: Text, body: Text }

// Splits a sheet at its braces, which have to pair up and leave no text over.
pub fn blocks_in(css: Str) -> List<Block> {
  var blocks = List<Block>(), open = List<Text>()
  pieces = css.split('}').list()
  for piece in pieces[..pieces.size - 1] {
    parts = piece.split('{').list()
    if parts is [.., head, body] {
      for outer in parts[..parts.size - 2] { open.push(outer) }
      blocks.push(Block { outer_heads: open, head, body })
    } else {
      expect piece == "" and open.pop() is not none
    }
  }

  expect open == [] and pieces.last() == ""
  blocks
}

// Works out `and`, `or` and `not`, starting with the innermost parentheses, and asks `has` about
// each feature. It knows only what's valid CSS, so `and` and `or` can't share a level.
pub fn is_true(condition: Str, has: fn(Str) -> Bool) -> Bool {
  if condition.find_last('(') is some(start) {
    (inside, rest) = condition[start + 1..].cut(')')
    after = rest else panic("it isn't closed")
    return is_true("{condition[..start]}{is_true(inside, has)}{after}", has)
  }

  if condition is "not true" | "not false" { return condition == "not false" }

  operator = if condition.contains(" or ") { " or " } else { " and " }
  terms = condition.split_text(operator).map(term => match term {
    "true" => true
    "false" => false
    else => has(term)
  })

  if operator == " or " { terms.has(true) } else { not terms.has(false) }
}

// The element's nearest container may be wide, and so may the one that's named `card`.
pub data Browser {
  is_screen: Bool,
  can_hover: Bool,
  knows_odd: Bool,
  has_gap: Bool,
  is_wide: Bool,
  is_card_wide: Bool,
}

// Works out a list of media queries.
pub fn Browser.matches(self, list: Str) -> Bool {
  list.split(',').any(query => {
    if query.strip_prefix("not ") is some(rest) { return not @matches(rest) }
    query.split_text(" and ").all(term => match term {
      "screen" => @is_screen
      "print" => not @is_screen
      "(hover)" => @can_hover
      "(not (hover))" => not @can_hover
      else => panic("the model doesn't know {term}")
    })
  })
}

// Works out a feature test or a container query.
pub fn Browser.holds(self, condition: Str) -> Bool {
  if condition.strip_prefix("card ") is some(rest) {
    return Browser { ..self, is_wide: @is_card_wide }.holds(rest)
  }

  is_true(condition, feature => @has(feature))
}

fn Browser.has(self, feature: Str) -> Bool {
  match feature.replace(": ", ":") {
    "top:0" => true
    "gap:0" => @has_gap
    "width > 1px" => @is_wide
    else => panic("the model doesn't know {feature}")
  }
}

// Whether what's inside the blocks with these heads applies. It reads them all, even after one that
// doesn't hold, so that none can be malformed.
pub fn Browser.enters(self, heads: [Text]) -> Bool {
  not heads.map(head => @enters_one(head)).has(false)
}

fn Browser.enters_one(self, head: Str) -> Bool {
  if head.strip_prefix("@media ") is some(list) { return @matches(list) }
  if head.strip_prefix("@container ") is some(query) { return @holds(query) }
  @holds(head.strip_prefix("@supports ") else panic("the model doesn't know {head}"))
}

const element_starts: List<Text> = ["::", ":before", ":after", ":first-line", ":first-letter"]

// Whether a browser can use all of a list of selectors.
pub fn is_usable(list: Str) -> Bool {
  var open = List<Str>(), is_past_element = false
  for at, byte in list.bytes {
    starts_element = element_starts.any(start => list[at..].starts_with(start))
    if byte == '(' {
      name = list[..at].cut_last(':').1 else panic("only a pseudo-class has parentheses")
      if name == "has" and open.has("has") { return false }
      open.push(name)
    } else if byte == ')' {
      _ = open.pop()
    } else if open.last() is some(name) {
      if starts_element { return false }
      if name is "host" | "host-context" | "slotted" and byte == ',' { return false }

      // These three hand down the limits of the place where they stand.
      limiter = open.last_where(each => each is not "is" | "where" | "not")
      if limiter is some("host" | "host-context" | "slotted") and byte is ' ' | '>' | '+' | '~' {
        return false
      }
    } else {
      if is_past_element and byte is ' ' | '>' | '+' | '~' | '.' | '#' | '[' { return false }
      is_past_element = starts_element or is_past_element and byte != ','
    }
  }

  true
}
