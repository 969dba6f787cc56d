// Turns components into a list of flat rules, with the declarations in the order they were written,
// and a list of their animations.

import ../nested_css { Component, Frame, Item, Problem }
import ./animations
import ./contexts { Context, inside_container, inside_media, inside_rule, inside_supports }
import ./declarations
import ./flat { Declaration, Entry, FlatAnimation, FlatFrame, FlatRule }
import ./media_queries { Device, any_holds }
import ./names { ComponentName, LocalAnimation, LocalClass, Names }
import ./selectors { LocalName }
import ./syntax

part flatten_spec

pub data Flattened {
  rules: List<FlatRule>,
  names: Names,
  animations: List<FlatAnimation>,
  animation_names: Names,
}

pub fn flatten(components: [Component]) -> Flattened fails Problem {
  claim if succeeds {
    every class: LocalClass {
      result.names.emitted.has(class) == is_declared(class, components)
    }
  }

  claim if succeeds {
    every animation: LocalAnimation {
      result.animation_names.emitted.has(animation) == is_defined(animation, components)
    }
  }

  claim if succeeds { flat.entries(result.rules) == written_entries(components) }
  claim if succeeds { result.animations == written_animations(components) }

  claim if succeeds {
    every later in 0..components.size {
      every earlier in 0..later { components[earlier].name != components[later].name }
    }
  }

  var flattened = Flattened {
    rules: [],
    names: Names.new(),
    animations: [],
    animation_names: Names.new(),
  }

  var seen = Set<Str>()
  for done, component in components {
    invariant every later in 0..done {
      seen.has(components[later].name)
        and every earlier in 0..later { components[earlier].name != components[later].name }
    }

    invariant every class: LocalClass {
      flattened.names.emitted.has(class) == any at in 0..done { declares(components[at], class) }
    }

    invariant every animation: LocalAnimation {
      flattened.animation_names.emitted.has(animation)
        == any at in 0..done { defines(components[at], animation) }
    }

    name = ComponentName.of(component.name) else fail bad_name(
      component,
      "it has to be letters, digits, `-` and `_`, with no `__` and no `_` at the end",
    )

    // Two components with one name would share their local classes.
    if not seen.add(component.name) { fail bad_name(component, "another component has it too") }

    context = new_context(name, component.items)
    flattened.add_block(component.items, context)
    list_animations(edit flattened.animation_names, context)
  }

  flattened
}

fn list_animations(edit listed: Names, context: Context) {
  claim every animation: LocalAnimation {
    listed.emitted.has(animation)
      == ((old listed).emitted.has(animation)
        or animation.component == context.component and context.defined.has(animation.name))
  }

  for name in context.defined {
    invariant every animation: LocalAnimation {
      listed.emitted.has(animation)
        == ((old listed).emitted.has(animation)
          or animation.component == context.component
            and context.defined.has(animation.name)
            and not _rest.has(animation.name))
    }

    listed.add(context.component, LocalName.of(name) else panic("`add_block` checked each name"))
  }
}

fn bad_name(component: Component, why: Str) -> Problem {
  Problem { component: component.name, subject: :component_name, text: component.name, why }
}

fn new_context(component: ComponentName, items: [Item]) -> Context {
  var defined = Set<Text>()
  add_defined(edit defined, items)
  Context { component, defined: Frozen.of(defined) }
}

fn add_defined(edit defined: Set<Text>, items: [Item]) {
  claim every name: Text {
    defined.has(name) == ((old defined).has(name) or has_animation(items, items.size, name))
  }

  for item in items {
    match item {
      :declaration(_) => {}
      :keyframes(name, _) => defined.add(name)
      :mixin(inner)
          | :rule(_, inner)
          | :media(_, inner)
          | :supports(_, inner)
          | :container(_, inner) => {
        add_defined(edit defined, inner)
      }
    }
  }
}

fn Flattened.add_block(edit self, items: [Item], context: Context) fails Problem {
  claim if succeeds {
    gains_classes(@names, old @names, items, items.size, context)
  }

  claim if succeeds {
    flat.entries(@rules) == flat.entries(old @rules) + entries_in(items, items.size, context)
  }

  claim if succeeds {
    @animations == old @animations + animations_in(items, items.size, context)
  }

  var body = List<Declaration>()
  @add_items(items, context, edit body)
  @end_body(context, edit body)
}

fn Flattened.add_items(edit self, items: [Item], context: Context, edit body: List<Declaration>)
    fails Problem {
  claim if succeeds {
    gains_classes(@names, old @names, items, items.size, context)
  }

  claim if succeeds {
    @so_far(body, context)
      == (old self).so_far(old body, context) + entries_in(items, items.size, context)
  }

  claim if succeeds {
    @animations == old @animations + animations_in(items, items.size, context)
  }

  for item in items { @add_item(item, context, edit body) }
}

// A nested rule ends the body so far, and the declarations after it start another. Putting them
// all in one would move them past the nested rule's.
fn Flattened.add_item(edit self, item: Item, context: Context, edit body: List<Declaration>)
    fails Problem {
  claim if succeeds {
    every class: LocalClass {
      @names.emitted.has(class)
        == ((old @names).emitted.has(class)
          or class.component == context.component and item_has_class(item, context, class.name))
    }
  }

  claim if succeeds {
    @so_far(body, context) == (old self).so_far(old body, context) + item_entries(item, context)
  }

  claim if succeeds {
    @animations == old @animations + item_animations(item, context)
  }

  match item {
    :declaration(declaration) => {
      if context.selectors.is_empty() {
        fail context.problem(:property, declaration.property, "it isn't inside a rule")
      }

      body.push(declarations.normalized(declaration, context))
    }
    :keyframes(name, frames) => if checked_animation(name, frames, context) is some(animation) {
      @animations.push(animation)
    }
    :mixin(inner) => @add_items(inner, context, edit body)
    :rule(written, inner) => {
      @end_body(context, edit body)
      inside = inside_rule(written, context)
      @names.add_classes(inside.selectors, context.component)
      @add_block(inner, inside)
    }
    :media(written, inner) => {
      @end_body(context, edit body)
      @add_block(inner, inside_media(written, context))
    }
    :supports(written, inner) => {
      @end_body(context, edit body)
      @add_block(inner, inside_supports(written, context))
    }
    :container(written, inner) => {
      @end_body(context, edit body)
      @add_block(inner, inside_container(written, context))
    }
  }
}

fn Flattened.end_body(edit self, context: Context, edit body: List<Declaration>) {
  claim body.is_empty() and flat.entries(@rules) == (old self).so_far(old body, context)

  ended = replace(edit body, [])
  can_apply = not context.media.is_empty()
  if can_apply and not ended.is_empty() {
    @rules.push(FlatRule { heads: context.heads(), selectors: context.emitted, body: ended })
  }
}

// Returns none if its conditions can't hold.
fn checked_animation(written: Str, frames: [Frame], context: Context) -> FlatAnimation?
    fails Problem {
  claim if succeeds {
    context.container_heads.is_empty() and (result is none) == context.media.is_empty()
  }

  claim if succeeds and result is some(animation) {
    animation.heads == contexts.heads_around(context)
      and animation.name
        == syntax.identifier(names.emitted_name(context.component, animations.parse_name(written)))
      and animation.frames.size == frames.size
      and every at, frame in frames { animation.frames[at] == checked_frame(frame, context) }
  }

  name = animations.parse_name(written) catch e { fail context.problem(:animation, written, e.why) }
  if not context.container_heads.is_empty() {
    fail context.problem(
      :animation,
      written,
      "a browser wouldn't confine it to its container query",
    )
  }

  flat_frames = frames.map(frame => checked_frame(frame, context))
  if context.media.is_empty() { return none }

  FlatAnimation {
    heads: context.heads(),
    name: syntax.identifier(names.emitted_name(context.component, name)),
    frames: flat_frames,
  }
}

fn checked_frame(frame: Frame, context: Context) -> FlatFrame fails Problem {
  offsets = animations.parse_offsets(frame.offsets) catch e {
    fail context.problem(:offset, frame.offsets, e.why)
  }

  FlatFrame { offsets, body: frame_body(frame.items, context) }
}

fn frame_body(items: [Item], context: Context) -> List<Declaration> fails Problem {
  misplaced = "a frame can only hold declarations"
  items.flat_map(item => match item {
    :declaration(written) if written.is_important => {
      fail context.problem(:property, written.property, "it can't be `!important` in a frame")
    }
    :declaration(written) => [declarations.normalized(written, context)]
    :mixin(inner) => frame_body(inner, context)
    :rule(written, _) => fail context.problem(:selector, written, misplaced)
    :media(written, _) => fail context.problem(:media, written, misplaced)
    :supports(written, _) => fail context.problem(:feature_test, written, misplaced)
    :container(written, _) => fail context.problem(:container, written, misplaced)
    :keyframes(written, _) => fail context.problem(:animation, written, misplaced)
  })
}
