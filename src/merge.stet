// Merges rules that have equal bodies, where the cascade can't notice.

import ./competition { could_compete, describes, footprint_of }
import ./flat { Declaration, FlatRule, FlatSelector }
import ./footprints { Footprint, LastPlaces }
import ./regrouping { Regrouped, is_safe }

part merge_proofs

pub spec fn has_same_block(a: FlatRule, b: FlatRule) -> Bool {
  a.body == b.body and a.heads == b.heads
}

pub spec fn includes(merged: FlatRule, rule: FlatRule) -> Bool {
  has_same_block(merged, rule)
    and every selector in rule.selectors { merged.selectors.has(selector) }
}

pub spec fn is_portable(rule: FlatRule) -> Bool {
  every selector in rule.selectors { selector.is_portable }
}

spec fn can_share_a_list(a: FlatRule, b: FlatRule) -> Bool {
  (is_portable(a) and is_portable(b)) or are_same_selectors(a.selectors, b.selectors)
}

spec fn are_same_selectors(a: [FlatSelector], b: [FlatSelector]) -> Bool {
  every selector: FlatSelector { a.has(selector) == b.has(selector) }
}

// Every selector keeps its body and its conditions.
spec fn keeps_bodies(merged: Regrouped, rules: [FlatRule]) -> Bool {
  merged.destinations.size == rules.size and every at, rule in rules {
    destination = merged.destinations[at]
    destination < merged.rules.size and includes(merged.rules[destination], rule)
  }
}

// No selector gains a body.
spec fn adds_nothing(merged: Regrouped, rules: [FlatRule]) -> Bool {
  merged.destinations.size == rules.size and every destination, each in merged.rules {
    every selector in each.selectors {
      any at, rule in rules {
        merged.destinations[at] == destination and rule.selectors.has(selector)
      }
    }
  }
}

// A selector that a browser might drop takes no other list down with it.
spec fn keeps_unportable_apart(merged: Regrouped, rules: [FlatRule]) -> Bool {
  merged.destinations.size == rules.size and every later in 0..rules.size {
    every earlier in 0..later {
      if merged.destinations[earlier] == merged.destinations[later] {
        can_share_a_list(rules[earlier], rules[later])
      }
    }
  }
}

pub spec fn is_merge_of(after: [FlatRule], before: [FlatRule]) -> Bool {
  any merged: Regrouped {
    merged.rules == after
      and merged.keeps_order(before)
      and keeps_bodies(merged, before)
      and adds_nothing(merged, before)
      and keeps_unportable_apart(merged, before)
  }
}

pub fn merge(rules: [FlatRule]) -> Regrouped {
  claim result.keeps_order(rules)
  claim keeps_bodies(result, rules)
  claim adds_nothing(result, rules)
  claim keeps_unportable_apart(result, rules)
  claim flat.give_the_same(result.rules, rules)

  places = plan(rules)
  var merged = regrouping.empty_rules(rules, places, without_selectors)
  add_selectors(edit merged.rules, rules, merged.destinations)
  merged
}

fn without_selectors(rule: FlatRule) -> FlatRule {
  FlatRule { heads: rule.heads, selectors: [], body: rule.body }
}

fn add_selectors(edit merged: List<FlatRule>, rules: [FlatRule], destinations: [Size]) {
  proved require destinations.size == rules.size
  proved require every destination in destinations { destination < merged.size }
  proved require every rule in merged { rule.selectors.is_empty() }

  claim are_gathered(merged, old merged, rules, destinations, rules.size)

  var gathered = List.filled(merged.size, Set<FlatSelector>())
  for at, rule in rules {
    invariant gathered.size == merged.size
    invariant every destination, selectors in gathered {
      every selector: FlatSelector {
        selectors.has(selector) == is_sent(selector, destination, rules, destinations, at)
      }
    }

    gathered[destinations[at]].extend(rule.selectors)
  }

  for destination, selectors in gathered {
    invariant merged.size == gathered.size
    invariant every each in 0..merged.size { has_same_block(merged[each], (old merged)[each]) }
    invariant every each in 0..destination { merged[each].selectors == gathered[each].keys() }

    merged[destination].selectors = selectors.keys()
  }
}

// Chrome ignores what follows the first 8,192 simple selectors in a rule. Each takes at least a
// byte, so a list of this many bytes is safe.
const largest_merged_list = 8192

// Rules that will be written as one, at the place of one of them.
type Group { place: Size, footprint: Footprint, list: SelectorList }

// Each selector once, and the bytes that they take with a comma after each.
type SelectorList { texts: Set<Text> = Set(), size: Int = 0 }

fn SelectorList.add(edit self, rule: FlatRule) {
  for selector in rule.selectors {
    if @texts.add(selector.text) { @size += selector.text.size + 1 }
  }
}

fn SelectorList.has_room_for(self, rule: FlatRule) -> Bool {
  var size = @size - 1, added = Set<Str>()
  for selector in rule.selectors {
    if not @texts.has(selector.text) and added.add(selector.text) { size += selector.text.size + 1 }
  }

  size <= largest_merged_list
}

// What rules have to have in common to merge. A browser drops a whole rule for one selector that it
// doesn't know, so for a rule that isn't portable, that includes its list as it's written.
type MergeKey { heads: List<Text>, body: List<Declaration>, selectors: List<FlatSelector>? }

fn key_of(rule: FlatRule) -> MergeKey {
  claim has_key(rule, result)

  MergeKey {
    heads: rule.heads,
    body: rule.body,
    selectors: if rule.is_portable() { none } else { Set.of(rule.selectors).keys() },
  }
}

// The rules that have been placed so far.
type Planner {
  groups: List<Group> = [],
  group_of: List<Size> = [],
  latest_groups: Map<MergeKey, Size> = Map(),
  last_places: LastPlaces,
}

// Returns each rule's place.
fn plan(rules: [FlatRule]) -> List<Size> {
  claim is_safe(rules, result) and can_merge_at(rules, result)

  var planner = Planner { last_places: LastPlaces.new() }
  for at in 0..rules.size {
    invariant planner.group_of.size == at and planner.is_sound(rules)

    planner.place_next(rules)
  }

  planner.group_of.map(index => planner.groups[index].place)
}

// A rule looks at the latest group with its key. It moves up to that group if nothing between could
// clash with it. Failing that, the group moves down to it on the same terms, which can work since
// their specificities may differ.
fn Planner.place_next(edit self, rules: [FlatRule]) {
  proved require @group_of.size < rules.size and @is_sound(rules)

  claim @group_of.size == old @group_of.size + 1 and @is_sound(rules)

  at = @group_of.size
  rule = rules[at]
  footprint = footprint_of(rule)
  key = key_of(rule)
  if @latest_groups.get(key) is some(index) and @groups[index].list.has_room_for(rule) {
    place = @groups[index].place
    if @last_places.last_clash(footprint) <= place {
      return @add_to_group(rules, footprint, index, place)
    }

    if @last_places.last_clash(@groups[index].footprint) <= place {
      return @add_to_group(rules, footprint, index, at)
    }
  }

  @start_group(rules, footprint, key)
}

fn Planner.start_group(
  edit self,
  rules: [FlatRule],
  take footprint: Footprint,
  take key: MergeKey,
) {
  proved require @group_of.size < rules.size and @is_sound(rules)
  proved require describes(footprint, rules[@group_of.size])
  proved require has_key(rules[@group_of.size], key)

  claim @group_of.size == old @group_of.size + 1 and @is_sound(rules)

  at = @group_of.size
  @latest_groups.put(key, @groups.size)
  @last_places.record(footprint, at)
  @group_of.push(@groups.size)
  var list = SelectorList {}
  list.add(rules[at])
  @groups.push(Group { place: at, footprint, list })
}

// Adds the next rule to a group, which then stands at `place`.
fn Planner.add_to_group(
  edit self,
  rules: [FlatRule],
  footprint: Footprint,
  index: Size,
  place: Size,
) {
  proved require @group_of.size < rules.size and @is_sound(rules) and index < @groups.size
  proved require describes(footprint, rules[@group_of.size])
  proved require can_merge(rules[@group_of.size], rules[@groups[index].place])
  proved require @can_meet_at(rules, index, place)

  claim @group_of.size == old @group_of.size + 1 and @is_sound(rules)

  edit group = @groups[index]
  group.place = place
  group.list.add(rules[@group_of.size])
  group.footprint.add_specificities(footprint.specificities)
  @last_places.record(group.footprint, place)
  @group_of.push(index)
}
