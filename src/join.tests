// Compares joining with a slow model, which moves one rule at a time and looks at all that it
// passes.

import random
import ../tests/helpers { pick }
import ./flat { Declaration }
import ./specificity { Specificity }

// The vocabulary is small, so that selectors often repeat and rules often compete.
const lists: List<Text> = ["a", "a", "b", "#c", "#c", "a #c", "#c a", ":odd"]
const blocks: List<Text> = ["", "", "", "", "print", "print wide"]
const properties: List<Text> = ["top", "left", "inset", "color", "--x", "--y", "--z", "unknown"]

fn selector_of(text: Str) -> FlatSelector {
  specificity = match text {
    ":odd" => none
    "#c" => some(Specificity { ids: 1 })
    else => some(Specificity {})
  }

  FlatSelector { text, specificity, is_portable: text != ":odd" }
}

fn random_rules(seed: u64) -> List<FlatRule> {
  var rng = random.new(seed)
  List.filled_by(rng.below(24), at => FlatRule {
    heads: pick(edit rng, blocks).words().map(word => copy word),
    selectors: pick(edit rng, lists).words().map(selector_of),
    body: List.filled_by(1 + rng.below(4) / 3, _ => Declaration {
      property: pick(edit rng, properties),
      value: if rng.below(12) == 0 { "revert-rule" } else { "{at}" },
    }),
  })
}

table overlap(a: Str, b: Str) -> Bool {
  "unknown"       | _               => true
  _               | "unknown"       => true
  "inset"         | "top" or "left" => true
  "top" or "left" | "inset"         => true
  _               | _               => a == b
}

fn compete(a: FlatRule, b: FlatRule) -> Bool {
  can_tie = a.selectors.any(x => b.selectors.any(y => {
    x.text == ":odd" or y.text == ":odd" or (x.text == "#c") == (y.text == "#c")
  }))

  can_tie and a.body.any(x => b.body.any(y => overlap(x.property, y.property)))
}

fn reverts(rule: FlatRule) -> Bool { rule.body.any(each => each.value == "revert-rule") }

// Returns the nearest rule in a direction that has this one's selectors and conditions, unless a
// competitor comes first. Neither may use `revert-rule`.
fn reachable(rules: [FlatRule], from: Int, step: Int) -> Int? {
  if reverts(rules[from]) { return none }

  var at = from + step
  while rules.get(at) is some(other) {
    if other.selectors == rules[from].selectors
        and other.heads == rules[from].heads
        and not reverts(other) {
      return at
    }

    if compete(other, rules[from]) { return none }
    at += step
  }

  none
}

fn slowly_raised(take rules: List<FlatRule>) -> List<FlatRule> {
  var at = 0
  while at < rules.size {
    if reachable(rules, at, -1) is some(above) {
      moved = rules.remove(at)
      rules[above].body += moved.body
    } else {
      at += 1
    }
  }

  rules
}

fn slowly_lowered(take rules: List<FlatRule>) -> List<FlatRule> {
  for at in reverse 0..rules.size {
    if reachable(rules, at, 1) is some(below) {
      rules[below].body = rules[at].body + rules[below].body
      _ = rules.remove(at)
    }
  }

  rules
}

fn expect_like_model(seed: u64) {
  rules = random_rules(seed)
  joined = join(rules)
  expect joined == slowly_lowered(slowly_raised(rules))

  // So another pass would find nothing.
  for at in 0..joined.size {
    expect reachable(joined, at, -1) is none and reachable(joined, at, 1) is none
  }
}

test "rules are joined as the model joins them, until none can reach another" (seed: u64) {
  expect_like_model(seed)
}

// A quick run gives the test above only a few sheets.
test "the first 500 random sheets are joined as the model joins them" {
  for seed in 0..500 { expect_like_model(u64(seed)) }
}

test "in the first 500 random sheets, rules often move up, move down and stay apart" {
  var up = 0, down = 0, apart = 0
  for seed in 0..500 {
    rules = random_rules(u64(seed))
    (raised, joined) = (slowly_raised(rules), join(rules))
    up += rules.size - raised.size
    down += raised.size - joined.size
    if has_repeats(joined) { apart += 1 }
  }

  expect up >= 100 and down >= 100 and apart >= 100
}
