// Merges rules that have equal bodies, where the cascade can't notice.

import ./flat { Declaration, FlatRule, FlatSelector }
import ./footprints { Footprint, LastPlaces }
import ./properties

pub fn merge(rules: [FlatRule]) -> List<FlatRule> {
  var gathered = List.filled(rules.size, List<FlatSelector>())
  for at, place in plan(rules) { gathered[place].extend(rules[at].selectors) }

  var merged = List<FlatRule>()
  for place, selectors in gathered {
    if not selectors.is_empty() {
      merged.push(FlatRule {
        media: rules[place].media,
        selectors: Set.of(selectors).keys(),
        body: rules[place].body,
      })
    }
  }

  merged
}

// Rules that will be written as one, at the place of one of them.
type Group { place: Size, footprint: Footprint }

// Returns each rule's place, which is the position of the rule that it will be written with.
//
// Each rule looks at the latest group with its body and media conditions. It moves up to that group
// if nothing between could clash with it. Failing that, the group moves down to it on the same
// terms, which can work since their specificities may differ.
fn plan(rules: [FlatRule]) -> List<Size> {
  var groups = List<Group>(), group_of = List<Size>(), last_places = LastPlaces.new()
  var latest_group = Map<(Text?, List<Declaration>), Size>()
  for at, rule in rules {
    footprint = footprint_of(rule)
    key = (rule.media, rule.body)
    var chosen = groups.size
    if rule.is_portable() {
      if latest_group.get(key) is some(index) {
        edit group = groups[index]
        if last_places.last_clash(footprint) <= group.place {
          chosen = index
        } else if last_places.last_clash(group.footprint) <= group.place {
          group.place = at
          chosen = index
        }
      }

      latest_group[key] = chosen
    }

    if chosen == groups.size {
      groups.push(Group { place: at, footprint })
    } else {
      for each in footprint.specificities {
        groups[chosen].footprint.specificities.push_unique(each)
      }
    }

    group_of.push(chosen)
    last_places.record(groups[chosen].footprint, groups[chosen].place)
  }

  group_of.map(index => groups[index].place)
}

fn footprint_of(rule: FlatRule) -> Footprint {
  var footprint = Footprint { specificities: [], longhands: [] }
  for selector in rule.selectors { footprint.specificities.push_unique(selector.specificity) }
  for declaration in rule.body {
    match properties.longhands(declaration.property) {
      some(longhands) => for longhand in longhands { footprint.longhands.push(longhand) }
      none => footprint.longhands.push(none)
    }
  }

  footprint
}
