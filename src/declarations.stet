// Checks a declaration's property and value, and gives them the one spelling that bodies are
// compared by.

import ../nested_css { Problem }
import ./contexts { Context }
import ./flat { Declaration }
import ./references
import ./syntax { Invalid }

pub fn normalized(written: Declaration, context: Context) -> Declaration fails Problem {
  claim if succeeds {
    result.is_important == written.is_important
      and result.value
        == if references.takes_animation_names(result.property) {
          references.renamed(syntax.tidy(written.value), context.defined, context.component)
        } else {
          syntax.tidy(written.value)
        }
      and result.property
        == if written.property.starts_with("--") {
          written.property
        } else {
          written.property.lower_ascii()
        }
  }

  property = normalized_property(written.property) catch e {
    fail context.problem(:property, written.property, e.why)
  }

  value = normalized_value(written, property, context) catch e {
    fail context.problem(:value, written.value, e.why)
  }

  Declaration { property, value, is_important: written.is_important }
}

// Only a custom property's name has a case.
fn normalized_property(written: Str) -> Text fails Invalid {
  if not syntax.is_plain_identifier(written) { fail Invalid { why: "it isn't a property's name" } }
  if is_custom(written) { written } else { written.lower_ascii() }
}

// Returns the value without its needless spaces, and with the emitted names of its animations.
fn normalized_value(written: Declaration, property: Str, context: Context) -> Text fails Invalid {
  value = syntax.tidy(written.value)
  if value.is_empty() and not is_custom(property) {
    fail Invalid { why: "{written.property} needs one" }
  }

  if references.takes_animation_names(property) {
    references.renamed(value, context.defined, context.component)
  } else {
    value
  }
}

fn is_custom(property: Str) -> Bool { property.starts_with("--") }
