// Works out a selector's specificity, as Selectors Level 4 defines it.

import ./portability
import ./selectors { Part, Pseudo, Selector }

pub data Specificity { ids: Int = 0, classes: Int = 0, elements: Int = 0 }

Specificity is Ordered

// Some browsers stop counting here, so beyond it, selectors may tie that shouldn't.
const largest_reliable_count = 254

// Specificity as the standard counts it, for claims.
pub spec data Weight { ids: Int, classes: Int, elements: Int }

pub spec fn weight(selector: Selector) -> Weight {
  Weight {
    ids: selector.compounds.sum(each => each.parts.sum(part => part_weight(part).ids)),
    classes: selector.compounds.sum(each => each.parts.sum(part => part_weight(part).classes)),
    elements: selector.compounds.sum(each => each.parts.sum(part => part_weight(part).elements)),
  }
}

spec fn part_weight(part: Part) -> Weight {
  match part {
    :id(_) => Weight { ids: 1, classes: 0, elements: 0 }
    :local_class(_) | :global_class(_) | :attribute(_) => Weight { ids: 0, classes: 1, elements: 0 }
    :element(_) => Weight { ids: 0, classes: 0, elements: 1 }
    :pseudo(pseudo) if pseudo.name != ":where" => {
      pseudo_weight(pseudo.name, heaviest(pseudo.selectors, pseudo.selectors.size))
    }
    else => Weight { ids: 0, classes: 0, elements: 0 }
  }
}

spec fn pseudo_weight(name: Str, inside: Weight) -> Weight {
  if name is ":is" | ":not" | ":has" { return inside }
  if name == "::slotted" { return Weight { ..inside, elements: inside.elements + 1 } }
  if name is ":nth-child" | ":nth-last-child" | ":host" | ":host-context" {
    return Weight { ..inside, classes: inside.classes + 1 }
  }

  if name.starts_with("::") or name is ":before" | ":after" | ":first-line" | ":first-letter" {
    return Weight { ids: 0, classes: 0, elements: 1 }
  }

  Weight { ids: 0, classes: 1, elements: 0 }
}

// The greatest weight among the first `count` arguments.
spec fn heaviest(arguments: [Selector], count: Int) -> Weight {
  if not (0 < count <= arguments.size) { return Weight { ids: 0, classes: 0, elements: 0 } }
  heavier(heaviest(arguments, count - 1), weight(arguments[count - 1]))
}

spec fn heavier(a: Weight, b: Weight) -> Weight {
  if a.ids != b.ids {
    return if a.ids > b.ids { a } else { b }
  }

  if a.classes != b.classes {
    return if a.classes > b.classes { a } else { b }
  }

  if a.elements > b.elements { a } else { b }
}

// An unknown specificity is never wrong, since it ties with every other.
pub spec fn agrees(found: Specificity?, exact: Weight) -> Bool {
  found is not some(known)
    or (known.ids == exact.ids
      and known.classes == exact.classes
      and known.elements == exact.elements)
}

// Returns none if browsers may not agree on it.
pub fn of(selector: Selector) -> Specificity? {
  claim agrees(result, weight(selector))

  var total = Specificity {}
  for done, compound in selector.compounds {
    invariant total.ids
      == selector.compounds[..done].sum(each => each.parts.sum(part => part_weight(part).ids))
    invariant total.classes
      == selector.compounds[..done].sum(each => each.parts.sum(part => part_weight(part).classes))
    invariant total.elements
      == selector.compounds[..done].sum(each => each.parts.sum(part => part_weight(part).elements))

    total = total.plus(try of_parts(compound.parts))
  }

  if max(total.ids, max(total.classes, total.elements)) > largest_reliable_count { return none }
  total
}

fn of_parts(parts: [Part]) -> Specificity? {
  claim if result is some(total) {
    total.ids == parts.sum(part => part_weight(part).ids)
      and total.classes == parts.sum(part => part_weight(part).classes)
      and total.elements == parts.sum(part => part_weight(part).elements)
  }

  var total = Specificity {}
  for done, part in parts {
    // Each of the three counts is added up by itself, and never carries into the next.
    invariant total.ids == parts[..done].sum(each => part_weight(each).ids)
      and total.classes == parts[..done].sum(each => part_weight(each).classes)
      and total.elements == parts[..done].sum(each => part_weight(each).elements)

    total = total.plus(try of_part(part))
  }

  total
}

fn Specificity.plus(self, other: Specificity) -> Specificity {
  Specificity {
    ids: @ids + other.ids,
    classes: @classes + other.classes,
    elements: @elements + other.elements,
  }
}

const one_class = Specificity { classes: 1 }
const one_element = Specificity { elements: 1 }

fn of_part(part: Part) -> Specificity? {
  claim agrees(result, part_weight(part))

  match part {
    :universal => Specificity {}
    :element(_) => one_element
    :local_class(_) | :global_class(_) | :attribute(_) => one_class
    :id(_) => Specificity { ids: 1 }
    :pseudo(pseudo) => of_pseudo(pseudo)
    :parent(_) => none
  }
}

fn of_pseudo(pseudo: Pseudo) -> Specificity? {
  claim agrees(result, part_weight(:pseudo(pseudo)))

  match pseudo.name {
    ":where" => Specificity {}
    ":not" | ":has" => highest(pseudo.selectors)

    // A browser leaves out the arguments of :is() that it doesn't know, and counts only the rest.
    ":is" => if pseudo.selectors.all(portability.is_portable_argument) {
      highest(pseudo.selectors)
    } else {
      none
    }
    ":nth-child" | ":nth-last-child" | ":host" | ":host-context" =>
      one_class.plus(try highest(pseudo.selectors))
    "::slotted" => one_element.plus(try highest(pseudo.selectors))
    ":nth-of-type" | ":nth-last-of-type" | ":lang" | ":dir" | ":state" => one_class
    "::part" => one_element
    _ if pseudo.is_one_colon_element() => one_element
    _ if pseudo.has_parentheses() => none
    else => if pseudo.name.starts_with("::") { one_element } else { one_class }
  }
}

fn highest(arguments: [Selector]) -> Specificity? {
  claim agrees(result, heaviest(arguments, arguments.size))

  var found = Specificity {}
  for argument in arguments {
    each = try of(argument)
    if each > found { found = each }
  }

  found
}
