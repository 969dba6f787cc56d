// What a component's source says, for claims. Only claims call anything here.
//
// The few functions that aren't `spec fn`s each wrap code that may refuse its input. A proof reads
// an ordinary function with an optional result as none if that code doesn't return, where a
// `spec fn` would need a proof that it always does.

part of flatten

// The context of the items inside this one, or none if it's refused.
fn context_in(item: Item, outer: Context) -> Context? {
  match item {
    :rule(written, _) => inside_rule(written, outer) catch _ { return none }
    :media(written, _) => inside_media(written, outer) catch _ { return none }
    :supports(written, _) => inside_supports(written, outer) catch _ { return none }
    :container(written, _) => inside_container(written, outer) catch _ { return none }
    :declaration(_) | :keyframes(_, _) | :mixin(_) => outer
  }
}

fn top_context(component: Component) -> Context? {
  // The code starts from the same defaults, so a slip in those would otherwise go unseen.
  claim if result is some(context) {
    context.selectors.is_empty()
      and context.feature_tests.is_empty()
      and context.container_heads.is_empty()
      and every device: Device { any_holds(context.media, device) }
  }

  // The names that are replaced in its values are just those that it defines.
  claim if result is some(context) {
    context.component == component.name and every name: Text {
      context.defined.has(name) == has_animation(component.items, component.items.size, name)
    }
  }

  Context.new(try ComponentName.of(component.name), animations.defined_in(component.items))
}

// Whether a rule of the class's component has it in a selector, once `&` is expanded.
pub spec fn is_declared(class: LocalClass, components: [Component]) -> Bool {
  any component in components { declares(component, class) }
}

spec fn declares(component: Component, class: LocalClass) -> Bool {
  class.component == component.name
    and top_context(component) is some(context)
    and has_class(component.items, component.items.size, context, class.name)
}

// Whether one of the first `count` items has this local class.
spec fn has_class(items: [Item], count: Int, context: Context, name: Text) -> Bool {
  0 < count <= items.size
    and (has_class(items, count - 1, context, name)
      or item_has_class(items[count - 1], context, name))
}

spec fn item_has_class(item: Item, outer: Context, name: Text) -> Bool {
  context = context_in(item, outer) else return false
  match item {
    :declaration(_) | :keyframes(_, _) => false
    :mixin(inner) | :media(_, inner) | :supports(_, inner) | :container(_, inner) =>
      has_class(inner, inner.size, context, name)
    :rule(_, inner) => {
      has_class(inner, inner.size, context, name)
        or any selector in context.selectors { names.has_class(selector, name) }
    }
  }
}

// Whether the map has gained the classes of the first `count` items, and no others.
spec fn gains_classes(
  after: Names,
  before: Names,
  items: [Item],
  count: Int,
  context: Context,
) -> Bool {
  every class: LocalClass {
    after.emitted.has(class)
      == (before.emitted.has(class)
        or class.component == context.component and has_class(items, count, context, class.name))
  }
}

// Every declaration that can apply, in the order of the source, with the selectors and
// conditions around it.
pub spec fn written_entries(components: [Component]) -> [Entry] {
  last = components.last() else return []
  context = top_context(last) else return []
  written_entries(components[..components.size - 1])
    + entries_in(last.items, last.items.size, context)
}

spec fn entries_in(items: [Item], count: Int, context: Context) -> [Entry] {
  if not (0 < count <= items.size) { return [] }
  entries_in(items, count - 1, context) + item_entries(items[count - 1], context)
}

spec fn item_entries(item: Item, outer: Context) -> [Entry] {
  context = context_in(item, outer) else return []
  match item {
    :declaration(written) => {
      if accepted_declaration(written, context) is some(declaration) {
        applied([declaration], context)
      } else {
        []
      }
    }
    :keyframes(_, _) => []
    :mixin(inner)
      | :media(_, inner)
      | :supports(_, inner)
      | :container(_, inner)
      | :rule(_, inner) => entries_in(inner, inner.size, context)
  }
}

spec fn applied(body: [Declaration], context: Context) -> [Entry] {
  if body.size == 0 or context.media.is_empty() { return [] }
  flat.body_entries(contexts.heads_around(context), context.emitted, body)
}

fn accepted_declaration(written: Declaration, context: Context) -> Declaration? {
  declarations.normalized(written, context) catch _ { return none }
}

// The declarations so far, including those of the body that hasn't ended.
spec fn Flattened.so_far(self, body: [Declaration], context: Context) -> [Entry] {
  flat.entries(@rules) + applied(body, context)
}

// Whether the animation's component defines it, under any conditions.
pub spec fn is_defined(animation: LocalAnimation, components: [Component]) -> Bool {
  any component in components { defines(component, animation) }
}

spec fn defines(component: Component, animation: LocalAnimation) -> Bool {
  animation.component == component.name
    and has_animation(component.items, component.items.size, animation.name)
}

// Whether the map has gained the animations of the first `count` items, and no others.
spec fn gains_animations(
  after: Names,
  before: Names,
  items: [Item],
  count: Int,
  context: Context,
) -> Bool {
  every animation: LocalAnimation {
    after.emitted.has(animation)
      == (before.emitted.has(animation)
        or animation.component == context.component and has_animation(items, count, animation.name))
  }
}

// Every definition that can apply, in the order of the source, with the conditions around it.
pub spec fn written_animations(components: [Component]) -> [FlatAnimation] {
  last = components.last() else return []
  context = top_context(last) else return []
  written_animations(components[..components.size - 1])
    + animations_in(last.items, last.items.size, context)
}

spec fn animations_in(items: [Item], count: Int, context: Context) -> [FlatAnimation] {
  if not (0 < count <= items.size) { return [] }
  animations_in(items, count - 1, context) + item_animations(items[count - 1], context)
}

spec fn item_animations(item: Item, outer: Context) -> [FlatAnimation] {
  context = context_in(item, outer) else return []
  match item {
    :declaration(_) => []
    :keyframes(name, frames) => {
      if accepted_animation(name, frames, context) is some(animation) { [animation] } else { [] }
    }
    :mixin(inner)
      | :media(_, inner)
      | :supports(_, inner)
      | :container(_, inner)
      | :rule(_, inner) => animations_in(inner, inner.size, context)
  }
}

fn accepted_animation(written: Str, frames: [Frame], context: Context) -> FlatAnimation? {
  name = animations.checked_name(written, context) catch _ { return none }
  animations.flat_animation(name, frames, context) catch _ { return none }
}
