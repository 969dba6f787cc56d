// Says which rules compete, and so mustn't pass each other when they're merged or joined.

import ./flat { Declaration, FlatRule }
import ./footprints { Footprint, could_tie }
import ./properties

pub spec fn could_set(declaration: Declaration, longhand: Text) -> Bool {
  properties.longhands(declaration.property) is not some(longhands) or longhands.has(longhand)
}

// Whether two rules could set the same property at equal specificity.
pub spec fn could_compete(a: FlatRule, b: FlatRule) -> Bool {
  (any x in a.selectors {
    any y in b.selectors { could_tie(x.specificity, y.specificity) }
  })
    and any longhand: Text {
      (any x in a.body { could_set(x, longhand) }) and any y in b.body { could_set(y, longhand) }
    }
}

// Whether a footprint has all that a rule could set.
pub spec fn describes(footprint: Footprint, rule: FlatRule) -> Bool {
  (every selector in rule.selectors { footprint.specificities.has(selector.specificity) })
    and lists_longhands(footprint.longhands, rule.body)
}

spec fn lists_longhands(listed: [Text?], body: [Declaration]) -> Bool {
  every declaration in body {
    every longhand: Text {
      if could_set(declaration, longhand) { listed.has(none) or listed.has(some(longhand)) }
    }
  }
}

pub fn footprint_of(rule: FlatRule) -> Footprint {
  claim describes(result, rule)

  var footprint = Footprint { specificities: [], longhands: [] }
  for selector in rule.selectors { footprint.specificities.push_unique(selector.specificity) }
  for declaration in rule.body {
    match properties.longhands(declaration.property) {
      some(longhands) => for longhand in longhands { footprint.longhands.push(longhand) }
      none => footprint.longhands.push(none)
    }
  }

  footprint
}

pub proof fn competing_rules_clash(a: FlatRule, b: FlatRule, of_a: Footprint, of_b: Footprint) {
  about could_compete(a, b), describes(of_a, a), describes(of_b, b)

  claim if describes(of_a, a) and describes(of_b, b) and could_compete(a, b) {
    footprints.could_clash(of_a, of_b) and footprints.could_clash(of_b, of_a)
  }
}
