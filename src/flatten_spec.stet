// What a component's source says, for claims. Nothing here runs.

part of flatten

// The context of the items inside this one, or none if it's refused.
fn context_in(item: Item, outer: Context) -> Context? {
  match item {
    :rule(written, _) => inside_rule(written, outer) catch _ { return none }
    :media(written, _) => inside_media(written, outer) catch _ { return none }
    :declaration(_) | :mixin(_) => outer
  }
}

fn top_context(component: Component) -> Context? {
  Context { component: try ComponentName.of(component.name) }
}

// Whether a rule of the class's component has it in a selector, once `&` is expanded.
pub spec fn is_declared(class: LocalClass, components: [Component]) -> Bool {
  any component in components { declares(component, class) }
}

spec fn declares(component: Component, class: LocalClass) -> Bool {
  class.component == component.name
    and top_context(component) is some(context)
    and has_class(component.items, component.items.size, context, class.name)
}

// Whether one of the first `count` items has this local class.
spec fn has_class(items: [Item], count: Int, context: Context, name: Text) -> Bool {
  0 < count <= items.size
    and (has_class(items, count - 1, context, name)
      or item_has_class(items[count - 1], context, name))
}

spec fn item_has_class(item: Item, outer: Context, name: Text) -> Bool {
  context = context_in(item, outer) else return false
  match item {
    :declaration(_) => false
    :mixin(inner) | :media(_, inner) => has_class(inner, inner.size, context, name)
    :rule(_, inner) => {
      has_class(inner, inner.size, context, name)
        or any selector in context.selectors { names.has_class(selector, name) }
    }
  }
}

// Whether the map has gained the classes of the first `count` items, and no others.
spec fn gains_classes(
  after: Names,
  before: Names,
  items: [Item],
  count: Int,
  context: Context,
) -> Bool {
  every class: LocalClass {
    after.emitted.has(class)
      == (before.emitted.has(class)
        or class.component == context.component and has_class(items, count, context, class.name))
  }
}
