// Replaces the names of a component's animations in the values that play them.

import scan
import ./names { ComponentName }
import ./properties
import ./selectors { LocalName }
import ./syntax { Invalid }

pub fn takes_animation_names(property: Str) -> Bool {
  properties.without_vendor(property) is "animation" | "animation-name"
}

// Where a token stands. It can only be an animation's name where it could become part of the value
// itself, which the `end` in `steps(2, end)` and the `--x` in `var(--x)` can't.
table Place       | holds_names: Bool {
  value           | true
  before_fallback | false
  if_condition    | false
  if_branch       | true
  other_arguments | false
}

table place_inside(function: Str) -> Place {
  "var" or "env" or "attr" => :before_fallback
  "if"                     => :if_condition
  else                     => :other_arguments
}

table place_after(place: Place, mark: Char) -> Place {
  :before_fallback | ',' => :value
  :if_condition    | ':' => :if_branch
  :if_branch       | ';' => :if_condition
  _                | _   => place
}

// Returns a tidied value with the emitted name in place of each one that's defined.
pub fn renamed(value: Str, defined: Set<Text>, component: ComponentName) -> Text fails Invalid {
  var input = scan.new(value), output = "", previous_name = ""
  var place = Place.value, outer_places = List<Place>()
  while input.peek() is some(c) {
    start = input.offset()
    is_quoted = syntax.is_at_string(input)
    name = syntax.read_token(edit input)
    is_function = not is_quoted and input.rest.starts_with("(")
    if place.holds_names
        and not is_function
        and defined.has(name)
        and LocalName.of(name) is some(local) {
      emitted = names.emitted_name(component, local)
      output.add(if is_quoted { "{c}{emitted}{c}" } else { syntax.identifier(emitted) })
    } else {
      output.add(input.text_since(start))
    }

    match c {
      '(' | '[' => {
        outer_places.push(place)
        place = if place.holds_names { place_inside(previous_name) } else { :other_arguments }
      }
      ')' | ']' => place = outer_places.pop() else fail Invalid { why: "`{c}` closes nothing" }
      else => place = place_after(place, c)
    }

    previous_name = if is_function { name.lower_ascii() } else { "" }
  }

  output
}
