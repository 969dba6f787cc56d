// Why joining is safe. Nothing here is compiled.

part of join

spec fn can_be_one_rule(a: FlatRule, b: FlatRule) -> Bool {
  has_same_target(a, b) and not uses_revert_rule(a) and not uses_revert_rule(b)
}

// Each rule stays where it is or joins one like it that does, and no two rules that could compete
// change their order.
spec fn is_safe(rules: [FlatRule], places: [Size]) -> Bool {
  places.size == rules.size and is_safe_so_far(rules, places)
}

spec fn is_safe_so_far(rules: [FlatRule], places: [Size]) -> Bool {
  places.size <= rules.size
    and (every at, place in places {
      place < places.size
        and places[place] == place
        and (place == at or can_be_one_rule(rules[at], rules[place]))
    })
    and every later in 0..places.size {
      every earlier in 0..later {
        if could_compete(rules[earlier], rules[later]) { places[earlier] <= places[later] }
      }
    }
}

spec fn is_recorded(rule: FlatRule, place: Int, last_places: LastPlaces) -> Bool {
  any footprint: Footprint {
    describes(footprint, rule) and last_places.covers(footprint, place)
  }
}

proof fn leaving_alone_is_a_join(rules: List<FlatRule>) {
  require rules.size <= Size.max_items()

  claim is_join_of(rules, rules)

  joined = Joined { rules, destinations: List.filled_by(rules.size, at => at) }
  prove every at in 0..rules.size {
    sent_to(at, rules, joined.destinations, rules.size) == rules[at].body
  } by {
    staying_keeps_body(at, rules, joined.destinations, rules.size)
  }
}

proof fn staying_keeps_body(at: Int, rules: [FlatRule], destinations: [Size], count: Int) {
  require 0 <= at < rules.size and 0 <= count <= rules.size == destinations.size
  require every each, destination in destinations { destination == each }

  claim sent_to(at, rules, destinations, count) == if at < count { rules[at].body } else { [] }

  if count > 0 { staying_keeps_body(at, rules, destinations, count - 1) }
}

proof fn sends_just_its_parts(
  declaration: Declaration,
  destination: Int,
  rules: [FlatRule],
  destinations: [Size],
  count: Int,
) {
  require 0 <= count <= rules.size == destinations.size

  claim sent_to(destination, rules, destinations, count).has(declaration) == any at in 0..count {
    destinations[at] == destination and rules[at].body.has(declaration)
  }

  if count > 0 {
    sends_just_its_parts(declaration, destination, rules, destinations, count - 1)
  }
}

proof fn joining_keeps_declarations(joined: Joined, rules: [FlatRule]) {
  require joined.keeps_selectors(rules) and joined.keeps_declarations(rules)

  claim flat.give_the_same(joined.rules, rules)

  prove every destination, rule in joined.rules {
    every declaration: Declaration {
      rule.body.has(declaration) == any at in 0..rules.size {
        joined.destinations[at] == destination and rules[at].body.has(declaration)
      }
    }
  } by {
    sends_just_its_parts(declaration, destination, rules, joined.destinations, rules.size)
  }
}
