// Joins rules that have the same selectors and conditions, where the cascade can't notice.

import ./flat { FlatRule, FlatSelector }
import ./footprints { LastPlaces }
import ./merge { footprint_of }

// `destinations` says which of the joined rules each of the original ones is part of.
pub data Joined { rules: List<FlatRule>, destinations: List<Size> }

pub fn join(rules: [FlatRule]) -> List<FlatRule> { gather(rules, places_above(rules)).rules }

// Returns each rule's place, which is the position of the rule that it will be written with. A rule
// moves up to the latest place with its selectors and conditions if nothing between could clash.
fn places_above(rules: [FlatRule]) -> List<Size> {
  var places = List<Size>(), last_places = LastPlaces.new()
  var latest_places = Map<(List<Text>, List<FlatSelector>), Size>()
  for at, rule in rules {
    footprint = footprint_of(rule)
    edit place = latest_places.get_or_insert((rule.conditions, rule.selectors), at)
    if place < at and last_places.last_clash(footprint) > place { place = at }
    last_places.record(footprint, place)
    places.push(place)
  }

  places
}

// Makes one rule at each place, with the bodies of the rules that go there.
fn gather(rules: [FlatRule], places: [Size]) -> Joined {
  var joined = empty_rules(rules, places)
  for at, rule in rules { joined.rules[joined.destinations[at]].body.extend(rule.body) }
  joined
}

// Returns the joined rules, with no declarations yet.
fn empty_rules(rules: [FlatRule], places: [Size]) -> Joined {
  var kept = List<FlatRule>(), positions = List<Size>()
  for at, rule in rules {
    positions.push(kept.size)
    if places[at] == at {
      kept.push(FlatRule { conditions: rule.conditions, selectors: rule.selectors, body: [] })
    }
  }

  Joined { rules: kept, destinations: places.map(place => positions[place]) }
}
