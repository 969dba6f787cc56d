// Works out a selector's specificity, as Selectors Level 4 defines it.

import ./portability
import ./selectors { Part, Pseudo, Selector }

pub data Specificity { ids: Int = 0, classes: Int = 0, elements: Int = 0 }

Specificity is Ordered

// Some browsers stop counting here, so beyond it, selectors may tie that shouldn't.
const largest_reliable_count = 254

// Returns none if browsers may not agree on it.
pub fn of(selector: Selector) -> Specificity? {
  var total = Specificity {}
  for compound in selector.compounds {
    for part in compound.parts { total = total.plus(try of_part(part)) }
  }

  if max(total.ids, max(total.classes, total.elements)) > largest_reliable_count { return none }
  total
}

fn Specificity.plus(self, other: Specificity) -> Specificity {
  Specificity {
    ids: @ids + other.ids,
    classes: @classes + other.classes,
    elements: @elements + other.elements,
  }
}

const one_class = Specificity { classes: 1 }
const one_element = Specificity { elements: 1 }

fn of_part(part: Part) -> Specificity? {
  match part {
    :universal => Specificity {}
    :element(_) => one_element
    :local_class(_) | :global_class(_) | :attribute(_) => one_class
    :id(_) => Specificity { ids: 1 }
    :pseudo(pseudo) => of_pseudo(pseudo)
    :parent(_) => none
  }
}

fn of_pseudo(pseudo: Pseudo) -> Specificity? {
  match pseudo.name {
    ":where" => Specificity {}
    ":not" | ":has" => highest(pseudo.selectors)

    // A browser leaves out the arguments of :is() that it doesn't know, and counts only the rest.
    ":is" => if pseudo.selectors.all(portability.is_portable_argument) {
      highest(pseudo.selectors)
    } else {
      none
    }
    ":nth-child" | ":nth-last-child" | ":host" | ":host-context" =>
      one_class.plus(try highest(pseudo.selectors))
    "::slotted" => one_element.plus(try highest(pseudo.selectors))
    ":nth-of-type" | ":nth-last-of-type" | ":lang" | ":dir" | ":state" => one_class
    ":before" | ":after" | ":first-line" | ":first-letter" | "::part" => one_element
    _ if pseudo.has_parentheses() => none
    else => if pseudo.name.starts_with("::") { one_element } else { one_class }
  }
}

fn highest(arguments: [Selector]) -> Specificity? {
  var found = Specificity {}
  for argument in arguments {
    each = try of(argument)
    if each > found { found = each }
  }

  found
}
