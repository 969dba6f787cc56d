// Reads an animation's name and offsets.

import ./selectors { LocalName }
import ./syntax { Invalid }

// In `animation`, a browser would take any of these for a keyword before it took it for a name.
fn is_keyword(name: Str) -> Bool {
  match name.lower_ascii() {
    "linear" | "ease" | "ease-in" | "ease-out" | "ease-in-out" | "step-start" | "step-end" => true
    "normal" | "reverse" | "alternate" | "alternate-reverse" => true
    "forwards" | "backwards" | "both" => true
    "auto" | "infinite" | "running" | "paused" => true
    else => syntax.is_reserved(name)
  }
}

pub fn parse_name(name: Str) -> LocalName fails Invalid {
  claim if succeeds { result == name }

  if not syntax.is_plain_identifier(name) {
    fail Invalid { why: "its name has to be a CSS identifier, with no escapes" }
  }

  if is_keyword(name) {
    fail Invalid { why: "`animation` could read its name as a keyword" }
  }

  LocalName.of(name) else panic("an identifier has no white space")
}

// Returns a list such as `from, 50%` without its spaces.
pub fn parse_offsets(text: Str) -> Text fails Invalid {
  offsets = text.split(',').map(offset => offset.trim_chars(syntax.spaces).lower_ascii())
  if not offsets.all(offset => is_offset(offset)) {
    fail Invalid { why: "an offset is `from`, `to` or a percentage from 0% to 100%" }
  }

  offsets.join(",")
}

fn is_offset(text: Str) -> Bool {
  number = text.strip_suffix("%") else return text is "from" | "to"

  // Unlike `to_float`, CSS needs a digit after the point.
  if number.ends_with(".") or number.contains(".e") { return false }
  number.to_float() is some(percentage) and 0.0 <= percentage <= 100.0
}
