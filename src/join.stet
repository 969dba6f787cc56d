// Joins rules that have the same selectors and conditions, where the cascade can't notice.

import ./flat { FlatRule, FlatSelector }
import ./footprints { LastPlaces }
import ./merge { footprint_of }

// `destinations` says which of the joined rules each of the original ones is part of.
pub data Joined { rules: List<FlatRule>, destinations: List<Size> }

// Rules move up where they can, and those that are left move down. With a pass for each direction,
// a declaration is looked at just twice. In a single pass, a growing rule could move down once for
// each component, which would take quadratic time.
pub fn join(take rules: List<FlatRule>) -> List<FlatRule> {
  join_toward(join_toward(rules, :top), :bottom)
}

type End = top | bottom

fn join_toward(take rules: List<FlatRule>, end: End) -> List<FlatRule> {
  // Finding this out is much quicker than a pass.
  if not has_repeats(rules) { return rules }

  places = match end {
    :top => places_above(rules)
    :bottom => places_below(rules)
  }

  gather(rules, places).rules
}

fn has_repeats(rules: [FlatRule]) -> Bool {
  Set.of(rules.map(rule => (rule.conditions[..], rule.selectors[..]))).size < rules.size
}

// Returns each rule's place, which is the position of the rule that it will be written with. A rule
// moves up to the latest place with its selectors and conditions if nothing between could clash.
fn places_above(rules: [FlatRule]) -> List<Size> {
  var places = List<Size>(), last_places = LastPlaces.new()
  var latest_places = Map<(List<Text>, List<FlatSelector>), Size>()
  for at, rule in rules {
    footprint = footprint_of(rule)
    edit place = latest_places.get_or_insert((rule.conditions, rule.selectors), at)
    if place < at and last_places.last_clash(footprint) > place { place = at }
    last_places.record(footprint, place)
    places.push(place)
  }

  places
}

// Moving down is moving up in a sheet that's read backward.
fn places_below(rules: [FlatRule]) -> List<Size> {
  last = rules.size - 1
  mirrored = places_above(rules.reversed())
  List.filled_by(rules.size, at => last - mirrored[last - at])
}

// Makes one rule at each place, with the bodies of the rules that go there.
fn gather(rules: [FlatRule], places: [Size]) -> Joined {
  var joined = empty_rules(rules, places)
  for at, rule in rules { joined.rules[joined.destinations[at]].body.extend(rule.body) }
  joined
}

// Returns the joined rules, with no declarations yet.
fn empty_rules(rules: [FlatRule], places: [Size]) -> Joined {
  var kept = List<FlatRule>(), positions = List<Size>()
  for at, rule in rules {
    positions.push(kept.size)
    if places[at] == at {
      kept.push(FlatRule { conditions: rule.conditions, selectors: rule.selectors, body: [] })
    }
  }

  Joined { rules: kept, destinations: places.map(place => positions[place]) }
}
