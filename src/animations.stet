// Checks an animation's name and frames, and finds the names that a component defines.

import ../nested_css { Frame, Item, Problem }
import ./contexts { Context }
import ./declarations
import ./flat { Declaration, FlatAnimation, FlatFrame }
import ./names
import ./selectors { LocalName }
import ./syntax { Invalid }

// Returns the name of an animation that may be defined here.
pub fn checked_name(written: Str, context: Context) -> LocalName fails Problem {
  claim if succeeds { result == written and context.container_heads.is_empty() }

  name = parse_name(written) catch e { fail context.problem(:animation, written, e.why) }
  if not context.container_heads.is_empty() {
    fail context.problem(
      :animation,
      written,
      "a browser wouldn't confine it to its container query",
    )
  }

  name
}

fn parse_name(name: Str) -> LocalName fails Invalid {
  claim if succeeds { result == name }

  if not syntax.is_plain_identifier(name) {
    fail Invalid { why: "its name has to be a CSS identifier, with no escapes" }
  }

  if is_keyword(name) {
    fail Invalid { why: "`animation` could read its name as a keyword" }
  }

  LocalName.of(name) else panic("an identifier has no white space")
}

// In `animation`, a browser would take any of these for a keyword before it took it for a name.
fn is_keyword(name: Str) -> Bool {
  match name.lower_ascii() {
    "linear" | "ease" | "ease-in" | "ease-out" | "ease-in-out" | "step-start" | "step-end" => true
    "normal" | "reverse" | "alternate" | "alternate-reverse" => true
    "forwards" | "backwards" | "both" => true
    "auto" | "infinite" | "running" | "paused" => true
    else => syntax.is_reserved(name)
  }
}

// Checks an animation's frames, and returns it as it goes in the sheet, or none if its conditions
// can't hold.
pub fn flat_animation(name: LocalName, frames: [Frame], context: Context) -> FlatAnimation?
    fails Problem {
  claim if succeeds { (result is none) == context.media.is_empty() }

  claim if succeeds and result is some(animation) {
    animation.heads == contexts.heads_around(context)
      and animation.name == syntax.identifier(names.emitted_name(context.component, name))
      and animation.frames.size == frames.size
      and every at, frame in frames { animation.frames[at] == flat_frame(frame, context) }
  }

  flat_frames = frames.map(frame => flat_frame(frame, context))
  if context.media.is_empty() { return none }

  FlatAnimation {
    heads: context.heads(),
    name: syntax.identifier(names.emitted_name(context.component, name)),
    frames: flat_frames,
  }
}

fn flat_frame(frame: Frame, context: Context) -> FlatFrame fails Problem {
  offsets = parse_offsets(frame.offsets) catch e {
    fail context.problem(:offset, frame.offsets, e.why)
  }

  FlatFrame { offsets, body: frame_body(frame.items, context) }
}

fn frame_body(items: [Item], context: Context) -> List<Declaration> fails Problem {
  misplaced = "a frame can only hold declarations"
  items.flat_map(item => match item {
    :declaration(written) if written.is_important => {
      fail context.problem(:property, written.property, "it can't be `!important` in a frame")
    }
    :declaration(written) => [declarations.normalized(written, context)]
    :mixin(inner) => frame_body(inner, context)
    :rule(written, _) => fail context.problem(:selector, written, misplaced)
    :media(written, _) => fail context.problem(:media, written, misplaced)
    :supports(written, _) => fail context.problem(:feature_test, written, misplaced)
    :container(written, _) => fail context.problem(:container, written, misplaced)
    :keyframes(written, _) => fail context.problem(:animation, written, misplaced)
  })
}

// Returns a list such as `from, 50%` without its spaces.
fn parse_offsets(text: Str) -> Text fails Invalid {
  offsets = text.split(',').map(offset => offset.trim_chars(syntax.spaces).lower_ascii())
  if not offsets.all(offset => is_offset(offset)) {
    fail Invalid { why: "an offset is `from`, `to` or a percentage from 0% to 100%" }
  }

  offsets.join(",")
}

fn is_offset(text: Str) -> Bool {
  number = text.strip_suffix("%") else return text is "from" | "to"

  // Unlike `to_float`, CSS needs a digit after the point.
  if number.ends_with(".") or number.contains(".e") { return false }
  number.to_float() is some(percentage) and 0.0 <= percentage <= 100.0
}

// Returns the name of every animation in the items, at any depth, as it's written.
pub fn defined_in(items: [Item]) -> Set<Text> {
  var defined = Set<Text>()
  add_defined(edit defined, items)
  defined
}

fn add_defined(edit defined: Set<Text>, items: [Item]) {
  claim every name: Text {
    defined.has(name) == ((old defined).has(name) or has_animation(items, items.size, name))
  }

  for item in items {
    match item {
      :declaration(_) => {}
      :keyframes(name, _) => defined.add(name)
      :mixin(inner)
          | :rule(_, inner)
          | :media(_, inner)
          | :supports(_, inner)
          | :container(_, inner) => {
        add_defined(edit defined, inner)
      }
    }
  }
}

// Whether one of the first `count` items defines this name.
pub spec fn has_animation(items: [Item], count: Int, name: Text) -> Bool {
  0 < count <= items.size
    and (has_animation(items, count - 1, name) or item_has_animation(items[count - 1], name))
}

pub spec fn item_has_animation(item: Item, name: Text) -> Bool {
  match item {
    :declaration(_) => false
    :keyframes(own, _) => own == name
    :mixin(inner)
      | :media(_, inner)
      | :supports(_, inner)
      | :container(_, inner)
      | :rule(_, inner) => has_animation(inner, inner.size, name)
  }
}
