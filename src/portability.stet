// Tells which selectors every browser accepts.
//
// A browser drops a whole rule if it doesn't know one of its selectors. So a rule with any other
// selector, such as `::-moz-placeholder`, only merges with one that has the same list. The names
// here have been in Chrome, Firefox and Safari since 2022.

import ./selectors { Part, Pseudo, Selector }

const pseudo_classes = words("""
  :active :any-link :checked :default :defined :disabled :empty :enabled :first-child
  :first-of-type :focus :focus-visible :focus-within :hover :in-range :indeterminate :invalid
  :last-child :last-of-type :link :only-child :only-of-type :optional :out-of-range
  :placeholder-shown :read-only :read-write :required :root :scope :target :valid :visited
  """)

const pseudo_elements = words("""
  :after :before :first-letter :first-line ::after ::before ::first-letter ::first-line
  ::backdrop ::file-selector-button ::marker ::placeholder ::selection
  """)

fn words(text: Str) -> Set<Text> { Set.of(text.words().map(word => copy word)) }

// A pseudo-element is only sure to be accepted at the very end.
pub fn is_portable(selector: Selector) -> Bool {
  parts = selector.compounds.flat_map(compound => compound.parts)
  ends_with_element = parts.last() is some(:pseudo(last)) and is_one_of(last, pseudo_elements)
  parts[..parts.size - if ends_with_element { 1 } else { 0 }].all(is_portable_part)
}

// The same for a selector in parentheses, where no pseudo-element is allowed.
pub fn is_portable_argument(selector: Selector) -> Bool {
  selector.compounds.all(compound => compound.parts.all(is_portable_part))
}

fn is_portable_part(part: Part) -> Bool {
  match part {
    :universal | :id(_) | :local_class(_) | :global_class(_) => true

    // A rule that starts like a custom property, as `--a:hover` does, is dropped.
    :element(name) => not name.starts_with("--")
    :parent(_) => false
    :attribute(attribute) => attribute.flag != "s"
    :pseudo(pseudo) => match pseudo.name {
      ":is" | ":where" | ":not" => {
        not pseudo.selectors.is_empty() and pseudo.selectors.all(is_portable_argument)
      }
      ":nth-child" | ":nth-last-child" | ":nth-of-type" | ":nth-last-of-type" => {
        pseudo.argument is not none and pseudo.selectors.is_empty()
      }
      else => is_one_of(pseudo, pseudo_classes)
    }
  }
}

fn is_one_of(pseudo: Pseudo, names: Set<Text>) -> Bool {
  names.has(pseudo.name) and not pseudo.has_parentheses()
}
