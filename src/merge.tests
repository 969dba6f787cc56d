// Compares merging with a slow model, which moves one rule at a time and measures the list of
// selectors that it would write.

import random
import ./specificity { Specificity }

// There are few selectors, so they often repeat. With its comma, each takes 1, 2, 4 or 8 KB, or a
// byte more, so that lists often come to the limit or just over it.
const selector_pool: List<FlatSelector> = [
  padded("a", 1023),
  padded("b", 1024),
  padded("i", 2047),
  padded("p", 4095),
  padded("#a", 1023),
  padded("#b", 2048),
  padded("#c", 8192),
  padded(":-odd", 1023),
  padded(":-odder", 4095),
]

fn padded(start: Str, size: Int) -> FlatSelector {
  FlatSelector {
    text: start.pad_end(size, 'x'),
    specificity: Specificity { ids: start.count("#") },
    is_portable: not start.starts_with(":-"),
  }
}

fn random_rules(seed: u64) -> List<FlatRule> {
  var rng = random.new(seed)
  List.filled_by(rng.below(24), _ => FlatRule {
    heads: if rng.below(8) == 0 { ["print"] } else { [] },
    selectors: List.filled_by(1 + rng.below(6) / 4, _ => {
      selector_pool[rng.below(selector_pool.size)]
    }),
    body: [Declaration { property: ["top", "left"][rng.below(2)], value: "{rng.below(6) / 5}" }],
  })
}

fn compete(a: FlatRule, b: FlatRule) -> Bool {
  a.body[0].property == b.body[0].property
    and a.selectors.any(x => b.selectors.any(y => x.specificity == y.specificity))
}

fn is_partner(a: FlatRule, b: FlatRule) -> Bool {
  a.body == b.body
    and a.heads == b.heads
    and (a.selectors == b.selectors or (a.selectors + b.selectors).all(each => each.is_portable))
}

fn without_repeats(selectors: [FlatSelector]) -> List<FlatSelector> {
  var kept = List<FlatSelector>()
  for selector in selectors { kept.push_unique(selector) }
  kept
}

fn written_size(selectors: [FlatSelector]) -> Int {
  selectors.map(selector => selector.text[..]).join(",").size
}

// Adds a rule to the sheet, as part of its last partner if it can be.
fn add_slowly(edit sheet: List<FlatRule>, rule: FlatRule) {
  at = sheet.find_last_where(other => is_partner(other, rule)) else return sheet.push(rule)
  selectors = without_repeats(sheet[at].selectors + rule.selectors)
  if written_size(selectors) > 8192 { return sheet.push(rule) }

  if not sheet[at + 1..].any(other => compete(other, rule)) {
    sheet[at].selectors = selectors
  } else if not sheet[at + 1..].any(other => compete(other, sheet[at])) {
    _ = sheet.remove(at)
    sheet.push(FlatRule { ..rule, selectors })
  } else {
    sheet.push(rule)
  }
}

fn expect_like_model(seed: u64) {
  rules = random_rules(seed)
  var sheet = List<FlatRule>()
  for rule in rules {
    add_slowly(edit sheet, FlatRule { ..rule, selectors: without_repeats(rule.selectors) })
  }

  expect merge(rules).rules == sheet
}

test "rules are merged as the model merges them" (seed: u64) { expect_like_model(seed) }

// A quick run gives the test above only a few sheets.
test "the first 500 random sheets are merged as the model merges them" {
  for seed in 0..500 { expect_like_model(u64(seed)) }
}

test "in the first 500 random sheets, merges often fill a list, and often aren't portable" {
  var full = 0, unportable = 0
  for seed in 0..500 {
    merged = merge(random_rules(u64(seed)))
    for at, rule in merged.rules {
      if merged.destinations.count(each => each == at) == 1 { continue }
      if written_size(rule.selectors) == 8192 { full += 1 }
      if not rule.is_portable() { unportable += 1 }
    }
  }

  expect full >= 25 and unportable >= 25
}
