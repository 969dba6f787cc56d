// Chooses among the definitions of an animation.

import ./flat { FlatAnimation }

// Drops each definition that a later one with the same name and conditions would override. The
// later keeps its own place, since it also has to override those in between.
pub fn last_definitions(written: [FlatAnimation]) -> List<FlatAnimation> {
  claim result == not_overridden(written, written.size)

  // No name plays anything else for it, whichever conditions hold.
  claim every name: Text, true_heads: Set<Text> {
    played(result, name, true_heads) == played(written, name, true_heads)
  }

  var last_places = Map<(Text, List<Text>), Size>()
  for at, animation in written {
    invariant every key, place in last_places {
      place < at and written[place].name == key.0 and written[place].heads == key.1
    }

    invariant every earlier in 0..at {
      last_places.get((written[earlier].name, written[earlier].heads)) is some(place)
        and place >= earlier
    }

    last_places[(animation.name, animation.heads)] = at
  }

  var kept = List<FlatAnimation>()
  for at, animation in written {
    invariant kept == not_overridden(written, at)

    if last_places.get((animation.name, animation.heads)) == at { kept.push(animation) }
  }

  prove every name: Text, true_heads: Set<Text> {
    played(kept, name, true_heads) == played(written, name, true_heads)
  } by {
    dropping_changes_nothing(written, written.size, name, true_heads)
  }

  kept
}

// Whether a definition from `start` on has the same name and conditions as this one.
spec fn is_repeated(animation: FlatAnimation, written: [FlatAnimation], start: Int) -> Bool {
  any later in max(start, 0)..written.size {
    written[later].name == animation.name and written[later].heads == animation.heads
  }
}

// Those of the first `count` definitions that no later one repeats, in order.
pub spec fn not_overridden(written: [FlatAnimation], count: Int) -> [FlatAnimation] {
  if not (0 < count <= written.size) { return [] }
  last = written[count - 1]
  not_overridden(written, count - 1) + if is_repeated(last, written, count) { [] } else { [last] }
}

spec fn applies(animation: FlatAnimation, name: Text, true_heads: Set<Text>) -> Bool {
  animation.name == name and every head in animation.heads { true_heads.has(head) }
}

// What a browser plays for a name, where just the blocks with these heads apply.
pub spec fn played(
  definitions: [FlatAnimation],
  name: Text,
  true_heads: Set<Text>,
) -> FlatAnimation? {
  last = definitions.last() else return none
  if applies(last, name, true_heads) { return last }
  played(definitions[..definitions.size - 1], name, true_heads)
}

// A definition is only dropped if a later one applies wherever it does.
proof fn dropping_changes_nothing(
  written: [FlatAnimation],
  count: Int,
  name: Text,
  true_heads: Set<Text>,
) {
  require 0 <= count <= written.size
  require every later in count..written.size { not applies(written[later], name, true_heads) }

  claim played(not_overridden(written, count), name, true_heads)
    == played(written[..count], name, true_heads)

  if count > 0 and not applies(written[count - 1], name, true_heads) {
    dropping_changes_nothing(written, count - 1, name, true_heads)
  }
}
