// Joins rules that have the same selectors and conditions, where the cascade can't notice.

import ./competition { describes, footprint_of }
import ./flat { Declaration, FlatRule, FlatSelector }
import ./footprints { Footprint, LastPlaces }
import ./regrouping { Regrouped, is_safe, is_safe_so_far }
import ./syntax

part join_proofs

// Every rule keeps its list of selectors and its conditions.
spec fn keeps_selectors(joined: Regrouped, rules: [FlatRule]) -> Bool {
  joined.destinations.size == rules.size and every at, destination in joined.destinations {
    destination < joined.rules.size and has_same_target(joined.rules[destination], rules[at])
  }
}

// A joined rule has just the declarations of its parts, in their order and with any repeats.
spec fn keeps_declarations(joined: Regrouped, rules: [FlatRule]) -> Bool {
  joined.destinations.size == rules.size and every destination, each in joined.rules {
    each.body == sent_to(destination, rules, joined.destinations, rules.size)
  }
}

// A rule that could roll itself back takes no other rule's declarations with it.
spec fn keeps_reverts_apart(joined: Regrouped, rules: [FlatRule]) -> Bool {
  joined.destinations.size == rules.size and every at, rule in rules {
    every other in 0..rules.size {
      if uses_revert_rule(rule) and other != at {
        joined.destinations[other] != joined.destinations[at]
      }
    }
  }
}

// `revert-rule` undoes what its own rule says of a property, so it matters where that rule ends.
fn uses_revert_rule(rule: FlatRule) -> Bool {
  rule.body.any(declaration => syntax.has_keyword(declaration.value, "revert-rule"))
}

spec fn has_same_target(a: FlatRule, b: FlatRule) -> Bool {
  a.selectors == b.selectors and a.heads == b.heads
}

// The declarations of those of the first `count` rules that go to this destination.
spec fn sent_to(
  destination: Int,
  rules: [FlatRule],
  destinations: [Size],
  count: Int,
) -> [Declaration] {
  if not (0 < count <= rules.size and count <= destinations.size) { return [] }
  sent_to(destination, rules, destinations, count - 1)
    + if destinations[count - 1] == destination { rules[count - 1].body } else { [] }
}

pub spec fn is_join_of(after: [FlatRule], before: [FlatRule]) -> Bool {
  any joined: Regrouped {
    joined.rules == after
      and joined.keeps_order(before)
      and keeps_selectors(joined, before)
      and keeps_declarations(joined, before)
      and keeps_reverts_apart(joined, before)
  }
}

// Rules move up where they can, and those that are left move down. With a pass for each direction,
// a declaration is looked at just twice. In a single pass, a growing rule could move down once for
// each component, which would take quadratic time.
pub fn join(take rules: List<FlatRule>) -> List<FlatRule> {
  claim any raised: List<FlatRule> { is_join_of(raised, old rules) and is_join_of(result, raised) }
  claim flat.give_the_same(result, old rules)

  join_toward(join_toward(rules, :top), :bottom)
}

type End = top | bottom

fn join_toward(take rules: List<FlatRule>, end: End) -> List<FlatRule> {
  claim is_join_of(result, old rules)
  claim flat.give_the_same(result, old rules)

  // Finding this out is much quicker than a pass.
  if not has_repeats(rules) {
    proof leaving_alone_is_a_join(rules)
    return rules
  }

  places = match end {
    :top => places_above(rules)
    :bottom => places_below(rules)
  }

  joined = gather(rules, places)
  proof joining_keeps_declarations(joined, rules)
  joined.rules
}

fn has_repeats(rules: [FlatRule]) -> Bool {
  Set.of(rules.map(rule => (rule.heads[..], rule.selectors[..]))).size < rules.size
}

// Returns each rule's place. A rule moves up to the latest place with its selectors and conditions
// if nothing between could clash. One that uses `revert-rule` stays where it is, and is no place
// for another.
fn places_above(rules: [FlatRule]) -> List<Size> {
  claim is_safe(rules, result) and can_join_at(rules, result)

  var places = List<Size>(), last_places = LastPlaces.new()
  var latest_places = Map<(List<Text>, List<FlatSelector>), Size>()
  for at, rule in rules {
    invariant places.size == at and is_safe_so_far(rules, places) and can_join_at(rules, places)
    invariant every each, place in places {
      place <= each and is_recorded(rules[each], place, last_places)
    }

    invariant every key, place in latest_places {
      place < at
        and places[place] == place
        and rules[place].heads == key.0
        and rules[place].selectors == key.1
        and not uses_revert_rule(rules[place])
    }

    footprint = footprint_of(rule)
    var place: Size = at
    if not uses_revert_rule(rule) {
      edit latest = latest_places.get_or_insert((rule.heads, rule.selectors), at)
      if latest < at and last_places.last_clash(footprint) > latest { latest = at }
      place = latest
    }

    last_places.record(footprint, place)
    places.push(place)
  }

  places
}

// Moving down is moving up in a sheet that's read backward.
fn places_below(rules: [FlatRule]) -> List<Size> {
  claim is_safe(rules, result) and can_join_at(rules, result)

  last = rules.size - 1
  mirrored = places_above(rules.reversed())
  List.filled_by(rules.size, at => last - mirrored[last - at])
}

// Makes one rule at each place, with the bodies of the rules that go there.
fn gather(rules: [FlatRule], places: [Size]) -> Regrouped {
  proved require is_safe(rules, places) and can_join_at(rules, places)

  claim result.keeps_order(rules)
  claim keeps_selectors(result, rules)
  claim keeps_declarations(result, rules)
  claim keeps_reverts_apart(result, rules)

  var joined = regrouping.empty_rules(rules, places, without_body)
  for at, rule in rules {
    invariant every destination, each in joined.rules {
      each.body == sent_to(destination, rules, joined.destinations, at)
    }

    joined.rules[joined.destinations[at]].body.extend(rule.body)
  }

  joined
}

fn without_body(rule: FlatRule) -> FlatRule {
  FlatRule { heads: rule.heads, selectors: rule.selectors, body: [] }
}
