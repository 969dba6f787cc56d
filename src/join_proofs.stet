// Why joining is safe. Nothing here is compiled.

part of join

spec fn can_join(a: FlatRule, b: FlatRule) -> Bool {
  has_same_target(a, b) and not uses_revert_rule(a) and not uses_revert_rule(b)
}

// Each rule that moves can be joined with the one at its place.
spec fn can_join_at(rules: [FlatRule], places: [Size]) -> Bool {
  every at, place in places { place == at or can_join(rules[at], rules[place]) }
}

spec fn is_recorded(rule: FlatRule, place: Int, last_places: LastPlaces) -> Bool {
  any footprint: Footprint {
    describes(footprint, rule) and last_places.covers(footprint, place)
  }
}

proof fn leaving_alone_is_a_join(rules: List<FlatRule>) {
  require rules.size <= Size.max_items()

  claim is_join_of(rules, rules)

  joined = Regrouped { rules, destinations: List.filled_by(rules.size, at => at) }
  prove every at in 0..rules.size {
    sent_to(at, rules, joined.destinations, rules.size) == rules[at].body
  } by {
    staying_keeps_body(at, rules, joined.destinations, rules.size)
  }
}

proof fn staying_keeps_body(at: Int, rules: [FlatRule], destinations: [Size], count: Int) {
  require 0 <= at < rules.size and 0 <= count <= rules.size == destinations.size
  require every each, destination in destinations { destination == each }

  claim sent_to(at, rules, destinations, count) == if at < count { rules[at].body } else { [] }

  if count > 0 { staying_keeps_body(at, rules, destinations, count - 1) }
}

proof fn sends_just_its_parts(
  declaration: Declaration,
  destination: Int,
  rules: [FlatRule],
  destinations: [Size],
  count: Int,
) {
  require 0 <= count <= rules.size == destinations.size

  claim sent_to(destination, rules, destinations, count).has(declaration) == any at in 0..count {
    destinations[at] == destination and rules[at].body.has(declaration)
  }

  if count > 0 {
    sends_just_its_parts(declaration, destination, rules, destinations, count - 1)
  }
}

proof fn joining_keeps_declarations(joined: Regrouped, rules: [FlatRule]) {
  require keeps_selectors(joined, rules) and keeps_declarations(joined, rules)

  claim flat.give_the_same(joined.rules, rules)

  prove every destination, rule in joined.rules {
    every declaration: Declaration {
      rule.body.has(declaration) == any at in 0..rules.size {
        joined.destinations[at] == destination and rules[at].body.has(declaration)
      }
    }
  } by {
    sends_just_its_parts(declaration, destination, rules, joined.destinations, rules.size)
  }
}
