// What merging and joining have in common. Each first gives every rule a place, which is the
// position of the rule that it will be written with. Then it makes one rule at each place, and
// fills that in. They differ in which rules may share a place, and in what's filled in.

import ./competition { could_compete }
import ./flat { FlatRule }

// `destinations` says which of the new rules each of the original ones is part of.
pub data Regrouped { rules: List<FlatRule>, destinations: List<Size> }

// No rule passes another that could set the same property at equal specificity.
pub spec fn Regrouped.keeps_order(self, rules: [FlatRule]) -> Bool {
  @destinations.size == rules.size and every later in 0..rules.size {
    every earlier in 0..later {
      if could_compete(rules[earlier], rules[later]) {
        @destinations[earlier] <= @destinations[later]
      }
    }
  }
}

// Each rule stays where it is or goes to one that does, and no two rules that could compete change
// their order.
pub spec fn is_safe(rules: [FlatRule], places: [Size]) -> Bool {
  places.size == rules.size and is_safe_so_far(rules, places)
}

pub spec fn is_safe_so_far(rules: [FlatRule], places: [Size]) -> Bool {
  places.size <= rules.size
    and (every place in places { place < places.size and places[place] == place })
    and every later in 0..places.size {
      every earlier in 0..later {
        if could_compete(rules[earlier], rules[later]) { places[earlier] <= places[later] }
      }
    }
}

// Makes a rule at each place from the one that stays there. `emptied` leaves out the part that the
// caller will fill in.
pub fn empty_rules(
  rules: [FlatRule],
  places: [Size],
  emptied: pure fn(FlatRule) -> FlatRule,
) -> Regrouped {
  proved require is_safe(rules, places)

  claim result.keeps_order(rules)
  claim every each in result.rules {
    any rule in rules { each == emptied(rule) }
  }

  claim every at, destination in result.destinations {
    destination < result.rules.size and result.rules[destination] == emptied(rules[places[at]])
  }

  claim every a in 0..rules.size {
    every b in 0..rules.size {
      (places[a] <= places[b]) == (result.destinations[a] <= result.destinations[b])
    }
  }

  var kept = List<FlatRule>(), positions = List<Size>()
  for at, rule in rules {
    invariant positions.size == at
    invariant every a in 0..at {
      if places[a] == a {
        positions[a] < kept.size
          and kept[positions[a]] == emptied(rules[a])
          and every b in a + 1..at { positions[a] < positions[b] }
      }
    }

    positions.push(kept.size)
    if places[at] == at { kept.push(emptied(rule)) }
  }

  Regrouped { rules: kept, destinations: places.map(place => positions[place]) }
}
