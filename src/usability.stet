// Refuses a selector that can be read, but that a browser can't use, since its rule would silently
// not apply.

import ./selectors { Pseudo, Selector }
import ./syntax { Invalid }

// Where a selector stands. Inside `:has()`, it may be in other parentheses too.
type Place = top | in_parentheses | in_has

table place_inside(outer: Place, pseudo: Str) -> Place {
  :in_has | _      => :in_has
  _       | ":has" => :in_has
  _       | _      => :in_parentheses
}

pub fn check(list: [Selector]) fails Invalid {
  for selector in list {
    check_selector(selector, :top) catch TooDeep(_) { fail selectors.too_deep }
  }
}

// Each rule has a function below. Their order here chooses the reason that's given for a selector
// with several faults: the outer parentheses come first, and what follows a pseudo-element comes
// last.
fn check_selector(selector: Selector, place: Place) {
  max_depth selectors.most_parentheses + 1  // Each `&` can bring more than the reader saw.

  for compound in selector.compounds {
    for part in compound.parts {
      :pseudo(pseudo) = part else continue
      check_allowed_at(pseudo, place)
      check_one_compound(pseudo)
      for inner in pseudo.selectors { check_selector(inner, place_inside(place, pseudo.name)) }
    }
  }

  if place == :top { check_after_element(selector) }
}

fn check_allowed_at(pseudo: Pseudo, place: Place) {
  if place != :top and pseudo.is_element() {
    fail Invalid { why: "`{pseudo.name}` would be in parentheses, where it matches nothing" }
  }

  if place == :in_has and pseudo.name == ":has" {
    fail Invalid { why: "one `:has()` would be inside another, where it matches nothing" }
  }
}

fn check_one_compound(pseudo: Pseudo) {
  if pseudo.takes_one_compound()
      and (pseudo.selectors.size > 1 or pseudo.selectors.any(has_combinator)) {
    fail Invalid { why: "`{pseudo.name}()` can't hold a list or a combinator" }
  }
}

// It looks inside `:is()`, `:where()` and `:not()`, which can only hold a combinator where one
// could stand without them.
fn has_combinator(selector: Selector) -> Bool {
  [only] = selector.compounds else return true
  only.parts.any(part => {
    part is :pseudo(pseudo)
      and pseudo.name is ":is" | ":where" | ":not"
      and pseudo.selectors.any(has_combinator)
  })
}

// Which pseudo-classes and pseudo-elements may follow a pseudo-element differs among browsers, so
// all of them are let through.
fn check_after_element(selector: Selector) {
  var element: Str? = none
  for compound in selector.compounds {
    if element is some(name) {
      fail Invalid { why: "a combinator can't come after `{name}`" }
    }

    for part in compound.parts {
      if part is :pseudo(pseudo) and pseudo.is_element() { element = pseudo.name }
      if element is some(name) and part is not :pseudo(_) | :parent(_) {
        fail Invalid { why: "a class, an id or an attribute can't come after `{name}`" }
      }
    }
  }
}
