// Flattens nested CSS rules, conditions, animations and mixins into a compact sheet.
//
//     button = Component { name: "button", items: [
//       rule(".root", [set("padding", px(8)), rule("&:hover", [set("color", hex(0x3366ff))])]),
//     ] }
//     sheet = compile([button])
//     sheet.css                           // ".button__root{padding:8px}.button__root:hover{…}"
//     sheet.class_name("button", "root")  // "button__root"

pub module

import type_parts { Array }
import ./src/flat
import ./src/flatten
import ./src/join
import ./src/merge
import ./src/names
import ./src/overrides
import ./src/syntax

part values

pub type ComponentName = names.ComponentName

// The classes in a component's selectors are local to it, unless they're written `:global(.name)`.
// Its name is made of letters, digits, `-` and `_`, has no `__` and doesn't end with `_`.
pub data Component { name: Text, items: List<Item> }

// One thing in a component, a rule or a mixin. Nothing in it is checked until it's compiled.
pub type Item =
  | declaration(Declaration)
  | rule(Text, List<Item>)
  | media(Text, List<Item>)
  | supports(Text, List<Item>)
  | container(Text, List<Item>)
  | keyframes(Text, List<Frame>)
  | mixin(List<Item>)

pub data Frame { offsets: Text, items: List<Item> }

pub type Declaration = flat.Declaration

pub fn set(property: Str, value: any Value) -> Item {
  :declaration(Declaration { property, value: value.css() })
}

pub fn set_important(property: Str, value: any Value) -> Item {
  :declaration(Declaration { property, value: value.css(), is_important: true })
}

// In a nested rule, `&` stands for the parent's selector. One with no `&` is for descendants.
pub fn rule(selectors: Str, take items: List<Item>) -> Item { :rule(selectors, items) }

// Takes what would follow `@media`, as in "screen and (min-width: {em(40)})". It can go inside a
// rule, around one, or inside another.
pub fn media(queries: Str, take items: List<Item>) -> Item { :media(queries, items) }

// Takes what would follow `@supports`, as in "(display: grid)". It goes wherever `media` can.
pub fn supports(feature_test: Str, take items: List<Item>) -> Item {
  :supports(feature_test, items)
}

// Takes what would follow `@container`, as in "card (min-width: {em(30)})". The name is optional,
// and isn't local. It goes wherever `media` can.
pub fn container(query: Str, take items: List<Item>) -> Item { :container(query, items) }

// An animation, whose name is local to the component. It goes wherever a rule can, except inside a
// container query. If a name is defined again, the last definition that applies wins.
pub fn keyframes(name: Str, take frames: List<Frame>) -> Item { :keyframes(name, frames) }

// Takes offsets such as "from, 50%", and declarations or mixins of them.
pub fn frame(offsets: Str, take items: List<Item>) -> Frame { Frame { offsets, items } }

// A reusable group, which acts as if its items were written wherever it's used. So its classes and
// animations belong to the component that uses it. For parameters, return a mixin from a function.
pub fn mixin(take items: List<Item>) -> Item { :mixin(items) }

pub type LocalClass = names.LocalClass
pub type LocalAnimation = names.LocalAnimation

// `names` has every local class that a selector mentions, and `animations` every animation that's
// defined, in the order they first appear.
pub data Sheet { css: Text, names: Map<LocalClass, Text>, animations: Map<LocalAnimation, Text> }

// Returns what to put in a class attribute, or none if the component has no such local class.
pub fn Sheet.class_name(self, component: Str, class: Str) -> Str? {
  try @names.get(LocalClass { component: try names.ComponentName.of(component), name: class })
}

// Returns an animation's name in the sheet, or none if the component doesn't define it.
pub fn Sheet.animation_name(self, component: Str, name: Str) -> Str? {
  try @animations.get(LocalAnimation { component: try names.ComponentName.of(component), name })
}

pub table Subject | noun: Str {
  component_name  | "name"
  selector        | "selector"
  media           | "media query"
  feature_test    | "feature test"
  container       | "container query"
  animation       | "animation"
  offset          | "offset"
  property        | "property"
  value           | "value"
}

// The first mistake that was found. `text` is what was refused, as it was written.
pub data Problem { component: Text, subject: Subject, text: Text, why: Text }

Problem is Shown {
  fn text(self) -> Text {
    "in the component {@component}, the {@subject.noun} `{@text}` is refused: {@why}"
  }
}

// Compiles components into one sheet. Where their rules tie, a later component's wins.
pub fn compile(components: [Component]) -> Sheet fails Problem {
  // The CSS is the source's declarations, in their order but for merges and joins that pass no
  // competitor. Its animations follow, but for those that are overridden.
  claim if succeeds {
    written = flatten.written_animations(components)
    any source: List<flat.FlatRule>, sheet: flat.FlatSheet {
      flat.entries(source) == flatten.written_entries(components)
        and is_compacted(sheet.rules, source)
        and flat.give_the_same(sheet.rules, source)
        and sheet.animations == overrides.not_overridden(written, written.size)
        and result.css.bytes == flat.sheet_text(sheet, sheet.rules.size + sheet.animations.size)
    }
  }

  // No two classes share a name.
  claim if succeeds {
    every class, name in result.names {
      every other_class, other_name in result.names { class == other_class or name != other_name }
    }
  }

  // A class is known by its component's name, so two components with one name would share it.
  claim if succeeds {
    every later in 0..components.size {
      every earlier in 0..later { components[earlier].name != components[later].name }
    }
  }

  // The map has every local class and nothing else, each under the name that its selectors get.
  claim if succeeds {
    every class: LocalClass {
      result.names.has(class) == flatten.is_declared(class, components)
    }
  }

  claim if succeeds {
    every class, name in result.names { name.bytes == names.spelling(class) }
  }

  // In a class attribute, each name is one class, so no part of it can be another's.
  claim if succeeds {
    every _, name in result.names { syntax.is_one_word(name.bytes) }
  }

  // The second map has every animation and nothing else, and no two of them share a name.
  claim if succeeds {
    every animation: LocalAnimation {
      result.animations.has(animation) == flatten.is_defined(animation, components)
    }
  }

  claim if succeeds {
    every animation, name in result.animations { name.bytes == names.spelling(animation) }
  }

  claim if succeeds {
    every animation, name in result.animations {
      every other, other_name in result.animations { animation == other or name != other_name }
    }
  }

  flattened = flatten.flatten(components)
  sheet = flat.FlatSheet {
    rules: compacted(flattened.rules),
    animations: overrides.last_definitions(flattened.animations),
  }

  Sheet {
    css: flat.write(sheet),
    names: flattened.names.emitted,
    animations: flattened.animation_names.emitted,
  }
}

// Merging goes first, since joining could make two equal bodies differ and so lengthen the sheet.
// It can also make two bodies equal, which is why there's a second merge.
fn compacted(rules: [flat.FlatRule]) -> List<flat.FlatRule> {
  claim is_compacted(result, rules)
  claim flat.give_the_same(result, rules)

  merged = merge.merge(rules).rules
  count = merged.size
  joined = join.join(merged)
  if joined.size == count { joined } else { merge.merge(joined).rules }
}

// Whether one list comes from the other by a merge, two passes of joining and perhaps another
// merge.
spec fn is_compacted(rules: [flat.FlatRule], source: [flat.FlatRule]) -> Bool {
  any merged: List<flat.FlatRule>, raised: List<flat.FlatRule>, joined: List<flat.FlatRule> {
    merge.is_merge_of(merged, source)
      and join.is_join_of(raised, merged)
      and join.is_join_of(joined, raised)
      and (rules == joined or merge.is_merge_of(rules, joined))
  }
}
