// Gives local classes their emitted names.

import ./selectors { Selector }
import ./syntax

pub type ComponentName = Text where is_component_name(it)

// A class as one component's rules spell it.
pub data LocalClass { component: ComponentName, name: Text }

// In an emitted name, the first `__` is where the component's name ends. So that name can't hold
// one or end with half of one: `a_` and `b` would give the same as `a` and `_b`.
fn ends_unambiguously(component: Str) -> Bool {
  claim result == every at in 0..component.size {
    component[at] != '_' or (at + 1 < component.size and component[at + 1] != '_')
  }

  for at in 0..component.size {
    if component[at] == '_' and component.get(at + 1) is none | some('_') { return false }
  }

  true
}

// Spaces would split an emitted name into two classes, and quotes would end its HTML attribute.
fn is_component_name(name: Str) -> Bool {
  not name.is_empty()
    and syntax.has_no_space(name)
    and name.chars.all(syntax.is_name_char)
    and ends_unambiguously(name)
}

// A class's emitted name. It depends on nothing else in the sheet, so sheets that are compiled
// apart can share a page.
pub spec fn spelling(class: LocalClass) -> [u8] {
  class.component.bytes + ['_', '_'] + class.name.bytes
}

pub proof fn names_never_collide(a: LocalClass, b: LocalClass) {
  about spelling(a), spelling(b)

  claim if spelling(a) == spelling(b) { a == b }
}

// The local classes that have been met so far, in that order.
pub type Names { pub readonly emitted: Map<LocalClass, Text> = Map() }
  claim every class, name in @emitted { name.bytes == spelling(class) }
  claim every _, name in @emitted { syntax.is_one_word(name.bytes) }
  claim every class, name in @emitted {
    every other_class, other_name in @emitted { class == other_class or name != other_name }
  }

pub fn Names.new() -> Names { Names {} }

// Lists a class, if it's new, and returns its emitted name.
fn Names.add(edit self, class: LocalClass) -> Text {
  proved require syntax.is_one_word(class.name.bytes)

  claim @emitted.get(class) == result
  claim every other: LocalClass {
    other == class or @emitted.get(other) == (old @emitted).get(other)
  }

  name = "{class.component}__{class.name}"
  @emitted[class] = name
  name
}

// Replaces each of a selector's local classes with its emitted name.
pub fn Names.rename(edit self, edit selector: Selector, component: ComponentName) {
  // allow(may-not-terminate): it only goes down into a selector's parentheses.
  for edit compound in selector.compounds {
    for edit part in compound.parts {
      if part is :local_class(name) {
        part = :global_class(@add(LocalClass { component, name }))
      } else if edit part is :pseudo(pseudo) {
        for edit inner in pseudo.selectors { @rename(edit inner, component) }
      }
    }
  }
}
