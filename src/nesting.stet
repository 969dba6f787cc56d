// Expands the parent selector, `&`, in a nested rule's selectors.

import ./selectors { Compound, Part, Pseudo, Selector }
import ./syntax { Invalid }
import ./usability

// Returns the selectors of a rule that's nested in one with these parents, which have already been
// expanded. A rule at the top has no parents. Repeats are dropped, or each `&` in the next level
// would multiply them.
pub fn expand(written: [Selector], parents: [Selector]) -> List<Selector> {
  // A fault in the text itself is reported first, even if its `&` can't be expanded.
  usability.check(written)
  if parents.is_empty() {
    if written.any(needs_parent) { fail Invalid { why: "it needs a parent rule, and has none" } }
    return Set.of(written).keys()
  }

  expanded = written.flat_map(selector => replace_parents(with_parent(selector), parents))

  // Two usable selectors can make one that isn't, as `a::before` and `& b` do.
  usability.check(expanded)
  Set.of(expanded).keys()
}

fn needs_parent(selector: Selector) -> Bool {
  selector.starts_with_combinator() or mentions_parent(selector)
}

fn mentions_parent(selector: Selector) -> Bool {
  selector.compounds.any(compound => compound.parts.any(part => {
    part is :parent(_) or part is :pseudo(pseudo) and pseudo.selectors.any(mentions_parent)
  }))
}

// Spells out the `&` that's implied in `.icon` and `> li`.
fn with_parent(selector: Selector) -> Selector {
  if mentions_parent(selector) and not selector.starts_with_combinator() { return selector }

  var compounds: List<Compound> = [Compound { parts: [:parent("")] }]
  compounds.extend(selector.compounds)
  Selector { compounds }
}

// Returns a selector for each way to choose one parent for each `&`.
fn replace_parents(selector: Selector, parents: [Selector]) -> List<Selector> {
  var expanded: List<Selector> = [Selector { compounds: [] }]
  for compound in selector.compounds {
    for edit each in expanded {
      each.compounds.push(Compound { combinator: compound.combinator })
    }

    for part in compound.parts {
      if part is :parent(suffix) {
        choices = parents.map(parent => with_suffix(parent, suffix))
        expanded = expanded.flat_map(start => choices.map(parent => followed_by(start, parent)))
      } else if part is :pseudo(pseudo)
          and pseudo.takes_one_compound()
          and pseudo.selectors is [inner] {
        choices = replace_parents(inner, parents)
        expanded =
          expanded.flat_map(start => choices.map(each => with_pseudo(start, pseudo.name, each)))
      } else {
        replaced = replace_inner_parents(part, parents)
        for edit each in expanded { each.add(replaced) }
      }
    }
  }

  expanded
}

// In `:not(&)`, all the parents go in the one list. A selector for each would match too much.
fn replace_inner_parents(part: Part, parents: [Selector]) -> Part {
  :pseudo(pseudo) = part else return part
  inner = pseudo.selectors.flat_map(selector => replace_parents(selector, parents))
  :pseudo(Pseudo { ..pseudo, selectors: inner })
}

fn with_pseudo(take start: Selector, name: Str, argument: Selector) -> Selector {
  start.add(:pseudo(Pseudo { name, selectors: [argument] }))
  start
}

fn followed_by(start: Selector, parent: Selector) -> Selector {
  var longer = copy start
  last = start.compounds[start.compounds.size - 1]
  if last.parts.is_empty() {
    longer.compounds[start.compounds.size - 1].parts = parent.compounds[0].parts
    longer.compounds.extend(parent.compounds[1..])
  } else {
    // Pasting `.a .b` into `.c&` would put `.c` on the wrong element.
    longer.add(:pseudo(Pseudo { name: ":is", selectors: [parent] }))
  }

  longer
}

// Lengthens the name that a parent ends with, as `&-active` does.
fn with_suffix(take parent: Selector, suffix: Str) -> Selector {
  if suffix.is_empty() { return parent }

  edit parts = parent.compounds[parent.compounds.size - 1].parts
  match edit parts[parts.size - 1] {
    :local_class(name) => name = selectors.local_name("{name}{suffix}")
    :global_class(name) | :id(name) | :element(name) => name.add(suffix)
    else => fail Invalid { why: "`&{suffix}` needs a parent that ends with a name" }
  }

  parent
}
