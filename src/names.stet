// Gives local classes and animations their emitted names.

import ./selectors { Compound, LocalName, Part, Pseudo, Selector }
import ./syntax

pub type ComponentName = Text where is_component_name(it)

// A class as one component's rules spell it.
pub data LocalClass { component: ComponentName, name: Text }

// An animation is known and spelled just as a class is, but it's listed in a map of its own.
pub type LocalAnimation = LocalClass

// In an emitted name, the first `__` is where the component's name ends. So that name can't hold
// one or end with half of one: `a_` and `b` would give the same as `a` and `_b`.
fn ends_unambiguously(component: Str) -> Bool {
  claim result == every at in 0..component.size {
    component[at] != '_' or (at + 1 < component.size and component[at + 1] != '_')
  }

  for at in 0..component.size {
    if component[at] == '_' and component.get(at + 1) is none | some('_') { return false }
  }

  true
}

// Spaces would split an emitted name into two classes, and quotes would end its HTML attribute.
fn is_component_name(name: Str) -> Bool {
  not name.is_empty()
    and syntax.has_no_space(name)
    and name.chars.all(syntax.is_name_char)
    and ends_unambiguously(name)
}

// A class's emitted name. It depends on nothing else in the sheet, so sheets that are compiled
// apart can share a page.
pub spec fn spelling(class: LocalClass) -> [u8] {
  class.component.bytes + ['_', '_'] + class.name.bytes
}

pub proof fn names_never_collide(a: LocalClass, b: LocalClass) {
  about spelling(a), spelling(b)

  claim if spelling(a) == spelling(b) { a == b }
}

// The local classes, or the animations, that have been met so far, in that order.
pub type Names { pub readonly emitted: Map<LocalClass, Text> = Map() }
  claim every class, name in @emitted { name.bytes == spelling(class) }
  claim every _, name in @emitted { syntax.is_one_word(name.bytes) }
  claim every class, name in @emitted {
    every other_class, other_name in @emitted { class == other_class or name != other_name }
  }

pub fn Names.new() -> Names { Names {} }

// Lists a name, unless it's there already.
pub fn Names.add(edit self, component: ComponentName, name: LocalName) {
  claim every local: LocalClass {
    @emitted.has(local)
      == ((old @emitted).has(local) or local.component == component and local.name == name)
  }

  listed = LocalClass { component, name }
  if not @emitted.has(listed) { @emitted[listed] = emitted_name(component, name) }
}

// Whether a selector has this local class, at any depth.
pub spec fn has_class(selector: Selector, name: Text) -> Bool {
  any compound in selector.compounds { compound_has_class(compound, name) }
}

spec fn compound_has_class(compound: Compound, name: Text) -> Bool {
  any part in compound.parts { part_has_class(part, name) }
}

spec fn part_has_class(part: Part, name: Text) -> Bool {
  match part {
    :local_class(own) => own == name
    :pseudo(pseudo) => any inner in pseudo.selectors { has_class(inner, name) }
    else => false
  }
}

// Lists those of the selectors' local classes that are new.
pub fn Names.add_classes(edit self, list: [Selector], component: ComponentName) {
  claim every class: LocalClass {
    @emitted.has(class)
      == ((old @emitted).has(class)
        or class.component == component
          and any selector in list { has_class(selector, class.name) })
  }

  for selector in list { @add_selector(selector, component) }
}

fn Names.add_selector(edit self, selector: Selector, component: ComponentName) {
  claim every class: LocalClass {
    @emitted.has(class)
      == ((old @emitted).has(class)
        or class.component == component and has_class(selector, class.name))
  }

  for done, compound in selector.compounds {
    invariant every class: LocalClass {
      @emitted.has(class)
        == ((old @emitted).has(class)
          or class.component == component
            and any at in 0..done { compound_has_class(selector.compounds[at], class.name) })
    }

    spec before = @emitted
    for next, part in compound.parts {
      invariant every class: LocalClass {
        @emitted.has(class)
          == (before.has(class)
            or class.component == component
              and any at in 0..next { part_has_class(compound.parts[at], class.name) })
      }

      @add_part(part, component)
    }
  }
}

fn Names.add_part(edit self, part: Part, component: ComponentName) {
  claim every class: LocalClass {
    @emitted.has(class)
      == ((old @emitted).has(class)
        or class.component == component and part_has_class(part, class.name))
  }

  if part is :local_class(name) {
    @add(component, name)
  } else if part is :pseudo(pseudo) {
    @add_classes(pseudo.selectors, component)
  }
}

pub fn emitted_name(component: ComponentName, name: LocalName) -> Text {
  claim result.bytes == spelling(LocalClass { component, name })
  claim syntax.is_one_word(result.bytes)

  "{component}__{name}"
}

// Whether each local class has become its emitted name, and nothing else has changed.
pub spec fn is_renamed(emitted: Selector, written: Selector, component: ComponentName) -> Bool {
  emitted.compounds.size == written.compounds.size and every at, compound in written.compounds {
    is_compound_renamed(emitted.compounds[at], compound, component)
  }
}

spec fn is_compound_renamed(
  emitted: Compound,
  written: Compound,
  component: ComponentName,
) -> Bool {
  emitted.combinator == written.combinator
    and emitted.parts.size == written.parts.size
    and every at, part in written.parts { is_part_renamed(emitted.parts[at], part, component) }
}

spec fn is_part_renamed(emitted: Part, written: Part, component: ComponentName) -> Bool {
  match written {
    :local_class(name) => {
      emitted is :global_class(class) and class.bytes == spelling(LocalClass { component, name })
    }
    :pseudo(pseudo) => {
      emitted is :pseudo(other)
        and other.name == pseudo.name
        and other.argument == pseudo.argument
        and other.selectors.size == pseudo.selectors.size
        and every at, inner in pseudo.selectors {
          is_renamed(other.selectors[at], inner, component)
        }
    }
    else => emitted == written
  }
}

pub fn renamed(selector: Selector, component: ComponentName) -> Selector {
  claim is_renamed(result, selector, component)

  Selector { compounds: selector.compounds.map(compound => renamed_compound(compound, component)) }
}

fn renamed_compound(compound: Compound, component: ComponentName) -> Compound {
  claim is_compound_renamed(result, compound, component)

  parts = compound.parts.map(part => renamed_part(part, component))
  Compound { combinator: compound.combinator, parts }
}

fn renamed_part(part: Part, component: ComponentName) -> Part {
  claim is_part_renamed(result, part, component)

  match part {
    :local_class(name) => :global_class(emitted_name(component, name))
    :pseudo(pseudo) => {
      inner = pseudo.selectors.map(selector => renamed(selector, component))
      :pseudo(Pseudo { name: pseudo.name, argument: pseudo.argument, selectors: inner })
    }
    else => part
  }
}
