// Walks the items of components, and gathers a list of flat rules, with the declarations in the
// order they were written, and a list of their animations.

import ../nested_css { Component, Frame, Item, Problem }
import ./animations { has_animation, item_has_animation }
import ./contexts { Context, inside_container, inside_media, inside_rule, inside_supports }
import ./declarations
import ./flat { Declaration, Entry, FlatAnimation, FlatRule }
import ./media_queries { Device, any_holds }
import ./names { ComponentName, LocalAnimation, LocalClass, Names }

part flatten_spec

pub data Flattened {
  rules: List<FlatRule>,
  names: Names,
  animations: List<FlatAnimation>,
  animation_names: Names,
}

pub fn flatten(components: [Component]) -> Flattened fails Problem {
  claim if succeeds {
    every class: LocalClass {
      result.names.emitted.has(class) == is_declared(class, components)
    }
  }

  claim if succeeds {
    every animation: LocalAnimation {
      result.animation_names.emitted.has(animation) == is_defined(animation, components)
    }
  }

  claim if succeeds { flat.entries(result.rules) == written_entries(components) }
  claim if succeeds { result.animations == written_animations(components) }

  claim if succeeds {
    every later in 0..components.size {
      every earlier in 0..later { components[earlier].name != components[later].name }
    }
  }

  var flattened = Flattened {
    rules: [],
    names: Names.new(),
    animations: [],
    animation_names: Names.new(),
  }

  var seen = Set<Str>()
  for done, component in components {
    invariant every later in 0..done {
      seen.has(components[later].name)
        and every earlier in 0..later { components[earlier].name != components[later].name }
    }

    invariant every class: LocalClass {
      flattened.names.emitted.has(class) == any at in 0..done { declares(components[at], class) }
    }

    invariant every animation: LocalAnimation {
      flattened.animation_names.emitted.has(animation)
        == any at in 0..done { defines(components[at], animation) }
    }

    name = ComponentName.of(component.name) else fail bad_name(
      component,
      "it has to be letters, digits, `-` and `_`, with no `__` and no `_` at the end",
    )

    // Two components with one name would share their local classes.
    if not seen.add(component.name) { fail bad_name(component, "another component has it too") }

    flattened.add_block(component.items, Context.new(name, animations.defined_in(component.items)))
  }

  flattened
}

fn bad_name(component: Component, why: Str) -> Problem {
  Problem { component: component.name, subject: :component_name, text: component.name, why }
}

fn Flattened.add_block(edit self, items: [Item], context: Context) fails Problem {
  claim if succeeds {
    gains_classes(@names, old @names, items, items.size, context)
      and gains_animations(@animation_names, old @animation_names, items, items.size, context)
  }

  claim if succeeds {
    flat.entries(@rules) == flat.entries(old @rules) + entries_in(items, items.size, context)
  }

  claim if succeeds {
    @animations == old @animations + animations_in(items, items.size, context)
  }

  var body = List<Declaration>()
  @add_items(items, context, edit body)
  @end_body(context, edit body)
}

fn Flattened.add_items(edit self, items: [Item], context: Context, edit body: List<Declaration>)
    fails Problem {
  claim if succeeds {
    gains_classes(@names, old @names, items, items.size, context)
      and gains_animations(@animation_names, old @animation_names, items, items.size, context)
  }

  claim if succeeds {
    @so_far(body, context)
      == (old self).so_far(old body, context) + entries_in(items, items.size, context)
  }

  claim if succeeds {
    @animations == old @animations + animations_in(items, items.size, context)
  }

  for item in items { @add_item(item, context, edit body) }
}

// A nested rule ends the body so far, and the declarations after it start another. Putting them
// all in one would move them past the nested rule's.
fn Flattened.add_item(edit self, item: Item, context: Context, edit body: List<Declaration>)
    fails Problem {
  claim if succeeds {
    every class: LocalClass {
      @names.emitted.has(class)
        == ((old @names).emitted.has(class)
          or class.component == context.component and item_has_class(item, context, class.name))
    }
  }

  claim if succeeds {
    every animation: LocalAnimation {
      @animation_names.emitted.has(animation)
        == ((old @animation_names).emitted.has(animation)
          or animation.component == context.component and item_has_animation(item, animation.name))
    }
  }

  claim if succeeds {
    @so_far(body, context) == (old self).so_far(old body, context) + item_entries(item, context)
  }

  claim if succeeds {
    @animations == old @animations + item_animations(item, context)
  }

  match item {
    :declaration(declaration) => {
      if context.selectors.is_empty() {
        fail context.problem(:property, declaration.property, "it isn't inside a rule")
      }

      body.push(declarations.normalized(declaration, context))
    }
    :keyframes(written, frames) => {
      name = animations.checked_name(written, context)
      @animation_names.add(context.component, name)
      if animations.flat_animation(name, frames, context) is some(animation) {
        @animations.push(animation)
      }
    }
    :mixin(inner) => @add_items(inner, context, edit body)
    :rule(written, inner) => {
      @end_body(context, edit body)
      inside = inside_rule(written, context)
      @names.add_classes(inside.selectors, context.component)
      @add_block(inner, inside)
    }
    :media(written, inner) => {
      @end_body(context, edit body)
      @add_block(inner, inside_media(written, context))
    }
    :supports(written, inner) => {
      @end_body(context, edit body)
      @add_block(inner, inside_supports(written, context))
    }
    :container(written, inner) => {
      @end_body(context, edit body)
      @add_block(inner, inside_container(written, context))
    }
  }
}

fn Flattened.end_body(edit self, context: Context, edit body: List<Declaration>) {
  claim body.is_empty() and flat.entries(@rules) == (old self).so_far(old body, context)

  ended = replace(edit body, [])
  can_apply = not context.media.is_empty()
  if can_apply and not ended.is_empty() {
    @rules.push(FlatRule { heads: context.heads(), selectors: context.emitted, body: ended })
  }
}
