// Why the merge is safe. Nothing here is compiled.

part of merge

spec fn can_merge(a: FlatRule, b: FlatRule) -> Bool {
  has_same_block(a, b) and can_share_a_list(a, b)
}

// Each rule that moves can merge with the one at its place.
spec fn can_merge_at(rules: [FlatRule], places: [Size]) -> Bool {
  every at, place in places { place == at or can_merge(rules[at], rules[place]) }
}

// Whether one of the first `count` rules has this selector and goes to this destination.
spec fn is_sent(
  selector: FlatSelector,
  destination: Int,
  rules: [FlatRule],
  destinations: [Size],
  count: Int,
) -> Bool {
  any at in 0..count {
    destinations[at] == destination and rules[at].selectors.has(selector)
  }
}

spec fn are_gathered(
  merged: [FlatRule],
  before: [FlatRule],
  rules: [FlatRule],
  destinations: [Size],
  count: Int,
) -> Bool {
  merged.size == before.size and every destination, rule in merged {
    has_same_block(rule, before[destination]) and every selector: FlatSelector {
      rule.selectors.has(selector) == is_sent(selector, destination, rules, destinations, count)
    }
  }
}

spec fn Planner.place_of(self, at: Int) -> Int { @groups[@group_of[at]].place }

spec fn Planner.is_sound(self, rules: [FlatRule]) -> Bool {
  @group_of.size <= rules.size
    and (every index in @group_of { index < @groups.size })
    and (every index, group in @groups {
      group.place < @group_of.size
        and @group_of[group.place] == index
        and @last_places.covers(group.footprint, group.place)
    })
    and (every at in 0..@group_of.size { describes(@groups[@group_of[at]].footprint, rules[at]) })
    and (every at in 0..@group_of.size {
      @place_of(at) == at or can_merge(rules[at], rules[@place_of(at)])
    })
    and (every key, index in @latest_groups {
      index < @groups.size and has_key(rules[@groups[index].place], key)
    })
    and every later in 0..@group_of.size {
      every earlier in 0..later {
        if could_compete(rules[earlier], rules[later]) { @place_of(earlier) <= @place_of(later) }
      }
    }
}

spec fn has_key(rule: FlatRule, key: MergeKey) -> Bool {
  rule.heads == key.heads and rule.body == key.body and match key.selectors {
    none => is_portable(rule)
    some(list) => not is_portable(rule) and are_same_selectors(rule.selectors, list)
  }
}

// The next rule can move up to a group, or the group can move down to it, passing no competitor.
spec fn Planner.can_meet_at(self, rules: [FlatRule], index: Int, place: Int) -> Bool {
  next = @group_of.size
  (place == @groups[index].place and every other in 0..next {
    if could_compete(rules[other], rules[next]) { @place_of(other) <= place }
  })
    or (place == next and every member in 0..next {
      every other in 0..next {
        if @group_of[member] == index and could_compete(rules[member], rules[other]) {
          @place_of(other) <= @groups[index].place
        }
      }
    })
}
