// Selectors as trees, and how they're read and written.

import scan { Scanner }
import ./syntax { Invalid, eat_keyword, expected, identifier, read_identifier, skip_spaces }

pub data Selector { compounds: List<Compound> }

// The parts that describe one element, as `a.link:hover` does. The combinator is the one before
// them. In a selector's first compound it's `descendant`, unless the selector starts like `> li`.
pub data Compound { combinator: Combinator = :descendant, parts: List<Part> = [] }

pub table Combinator | symbol: Str {
  descendant         | " "
  child              | ">"
  next_sibling       | "+"
  later_sibling      | "~"
}

// White space would split an emitted name in a class attribute, and the second half could be
// another component's class.
pub type LocalName = Text where syntax.has_no_space(it)

pub fn local_name(name: Str) -> LocalName fails Invalid {
  LocalName.of(name) else fail Invalid { why: "white space would split a class in two" }
}

// Names are held without their escapes, so each has only one spelling.
pub type Part =
  | parent(Text)  // `&`, with what follows it in `&-active`
  | universal
  | element(Text)
  | id(Text)
  | local_class(LocalName)
  | global_class(Text)
  | attribute(Attribute)
  | pseudo(Pseudo)

// In `[lang|=en i]`, the test is `lang|=en` and the flag is `i`.
pub data Attribute { test: Text, flag: Text? = none }

// A pseudo-class or a pseudo-element. The name is in lower case, and has its colons. What's in
// the parentheses is `argument` and then `selectors`, as in `:nth-child(2n of .row)`.
pub data Pseudo { name: Text, argument: Text? = none, selectors: List<Selector> = [] }

pub fn Pseudo.has_parentheses(self) -> Bool { @argument is not none or not @selectors.is_empty() }

pub fn Pseudo.is_element(self) -> Bool { @name.starts_with("::") or @is_one_colon_element() }

// The four oldest pseudo-elements may be written with one colon.
pub fn Pseudo.is_one_colon_element(self) -> Bool {
  @name is ":before" | ":after" | ":first-line" | ":first-letter"
}

// Whether its parentheses take neither a list nor a combinator.
pub fn Pseudo.takes_one_compound(self) -> Bool { @name is ":host" | ":host-context" | "::slotted" }

type Scope = local | global

pub fn Selector.starts_with_combinator(self) -> Bool {
  @compounds.first() is some(first) and first.combinator != :descendant
}

// Adds a part to the last compound.
pub fn Selector.add(edit self, take part: Part) { @compounds[@compounds.size - 1].parts.push(part) }

// How deep a selector's parentheses may nest. This keeps the stack from overflowing.
pub const most_parentheses = 256

pub const too_deep = Invalid { why: "its parentheses are nested more than {most_parentheses} deep" }

// Reads a list of selectors with commas between them.
pub fn parse(text: Str) -> List<Selector> fails Invalid {
  var input = scan.new(text)
  selectors = read_list(edit input, :local) catch TooDeep(_) { fail too_deep }
  if not input.is_at_end() { fail Invalid { why: "`)` closes nothing" } }
  selectors
}

fn read_list(edit input: Scanner, scope: Scope) -> List<Selector> {
  var selectors = List<Selector>()
  loop {
    _ = skip_spaces(edit input)
    var compounds: List<Compound> = [
      Compound { combinator: read_combinator(edit input) else :descendant },
    ]
    read_compounds(edit input, edit compounds, scope)
    selectors.push(Selector { compounds })
    if not input.eat(",") { return selectors }
  }
}

fn read_combinator(edit input: Scanner) -> Combinator? {
  for combinator in Combinator.all {
    if combinator != :descendant and input.eat(combinator.symbol) { return combinator }
  }

  none
}

// Adds to the last of the compounds, and then adds more, up to a comma or a closing parenthesis.
fn read_compounds(edit input: Scanner, edit compounds: List<Compound>, scope: Scope) {
  max_depth most_parentheses + 1  // The selector itself is the first level.

  _ = skip_spaces(edit input)
  loop {
    if input.eat(":global(") {
      read_compounds(edit input, edit compounds, :global)
      expect_closing(edit input)
    } else {
      edit parts = compounds[compounds.size - 1].parts
      parts.push(read_part(edit input, parts.is_empty(), scope))
    }

    had_space = skip_spaces(edit input)
    if input.peek() is none | some(',' | ')') { return }

    combinator = read_combinator(edit input)
    if had_space or combinator is not none {
      compounds.push(Compound { combinator: combinator else :descendant })
      _ = skip_spaces(edit input)
    }
  }
}

fn expect_closing(edit input: Scanner) {
  if not input.eat(")") { fail expected(input, "`)`") }
}

fn read_part(edit input: Scanner, is_first: Bool, scope: Scope) -> Part {
  if input.eat("&") { return :parent(syntax.read_name(edit input)) }
  if input.eat("#") { return :id(read_identifier(edit input, "an id")) }
  if input.eat("[") { return :attribute(read_attribute(edit input)) }
  if input.eat(":") { return :pseudo(read_pseudo(edit input, scope)) }
  if input.eat(".") {
    name = read_identifier(edit input, "a class name")
    return if scope == :local { :local_class(local_name(name)) } else { :global_class(name) }
  }

  if not is_first {
    fail expected(input, "a class, an id, an attribute or a pseudo-class")
  }

  if input.eat("*") { :universal } else { :element(read_identifier(edit input, "a selector")) }
}

fn read_attribute(edit input: Scanner) -> Attribute {
  _ = skip_spaces(edit input)
  var attribute = Attribute { test: identifier(read_identifier(edit input, "an attribute's name")) }
  _ = skip_spaces(edit input)

  if ["=", "~=", "|=", "^=", "$=", "*="].first_where(op => input.eat(op)) is some(operator) {
    _ = skip_spaces(edit input)
    value = if syntax.is_at_string(input) {
      syntax.read_string(edit input)
    } else {
      identifier(read_identifier(edit input, "a name or a string"))
    }

    attribute.test.add("{operator}{value}")
    _ = skip_spaces(edit input)
    if input.eat("i") or input.eat("I") {
      attribute.flag = "i"
    } else if input.eat("s") or input.eat("S") {
      attribute.flag = "s"
    }

    _ = skip_spaces(edit input)
  }

  if not input.eat("]") { fail expected(input, "`]`") }
  attribute
}

type Arguments = selectors | relative_selectors | position | position_among | other

table arguments_of(pseudo: Str) -> Arguments {
  ":is" or ":where" or ":not" or ":matches" or ":-webkit-any" or ":-moz-any" => :selectors
  ":host" or ":host-context" or "::slotted" or "::cue" or "::cue-region" or ":current" => :selectors
  ":has"                                => :relative_selectors
  ":nth-of-type" or ":nth-last-of-type" => :position
  ":nth-child" or ":nth-last-child"     => :position_among
  else                                  => :other
}

// Reads what follows the first colon.
fn read_pseudo(edit input: Scanner, scope: Scope) -> Pseudo {
  colons = if input.eat(":") { "::" } else { ":" }
  name = identifier(read_identifier(edit input, "a name after the colon").lower_ascii())
  var pseudo = Pseudo { name: "{colons}{name}" }

  // Other tools read a bare :global as a switch. Here it would leave a rule that browsers drop.
  if pseudo.name is ":global" | ":local" {
    fail Invalid { why: "classes are local unless they're written as `:global(.name)`" }
  }

  if not input.eat("(") { return pseudo }

  // A browser would read an address here, and end it at a `)` even inside quotes.
  if name == "url" { fail Invalid { why: "`url(` can't be in a selector" } }

  arguments = arguments_of(pseudo.name)
  match arguments {
    :other => return Pseudo { ..pseudo, argument: syntax.read_parenthesized(edit input) }
    :selectors | :relative_selectors => pseudo.selectors = read_list(edit input, scope)
    :position | :position_among => {
      pseudo.argument = read_position(edit input)
      if arguments == :position_among and eat_keyword(edit input, "of") {
        pseudo.selectors = read_list(edit input, scope)
      }
    }
  }

  if arguments != :relative_selectors
      and pseudo.selectors.any(inner => inner.starts_with_combinator()) {
    fail Invalid { why: "a selector in `{pseudo.name}()` can't start with a combinator" }
  }

  expect_closing(edit input)
  pseudo
}

const digits = ascii_set("0123456789")

// Reads a position such as `odd`, `3` or `2n + 1`, and the spaces around it.
fn read_position(edit input: Scanner) -> Text {
  _ = skip_spaces(edit input)
  start = input.offset()
  if not (eat_keyword(edit input, "odd") or eat_keyword(edit input, "even")) {
    _ = input.eat("+") or input.eat("-")
    has_number = not input.eat_while(digits).is_empty()
    has_step = input.eat("n") or input.eat("N")
    if not (has_number or has_step) { fail expected(input, "a position such as `2n+1`") }

    if has_step and (input.eat_token("+") or input.eat_token("-")) {
      if input.eat_word(digits).is_empty() { fail expected(input, "a number") }
    }
  }

  position = input.text_since(start).split_in(syntax.spaces).join("")
  _ = skip_spaces(edit input)
  position
}

pub fn write_list(selectors: [Selector]) -> Text { selectors.map(write).join(",") }

pub fn write(selector: Selector) -> Text {
  var text = ""
  for index, compound in selector.compounds {
    if compound.combinator == :next_sibling and ends_with_lone_u(text) { text.push(' ') }
    if index > 0 or compound.combinator != :descendant { text.add(compound.combinator.symbol) }
    for part in compound.parts { text.add(write_part(part)) }
  }

  text
}

// Some browsers read `u+a` as a Unicode range, even in a selector.
fn ends_with_lone_u(text: Str) -> Bool {
  text.bytes.last() is some('u' | 'U')
    and not (text.get(text.size - 2) is some(byte) and syntax.is_name_char(Char(byte)))
}

fn write_part(part: Part) -> Text {
  match part {
    :parent(suffix) => "&{suffix}"
    :universal => "*"
    :element(name) => identifier(name)
    :id(name) => "#{identifier(name)}"
    :local_class(name) => ".{identifier(name)}"
    :global_class(name) => ".{identifier(name)}"
    :attribute(attribute) => {
      if attribute.flag is some(flag) { "[{attribute.test} {flag}]" } else { "[{attribute.test}]" }
    }
    :pseudo(pseudo) => write_pseudo(pseudo)
  }
}

fn write_pseudo(pseudo: Pseudo) -> Text {
  inner = write_list(pseudo.selectors)
  match pseudo.argument {
    none => if inner.is_empty() { pseudo.name } else { "{pseudo.name}({inner})" }
    some(argument) => {
      if inner.is_empty() {
        "{pseudo.name}({argument})"
      } else {
        "{pseudo.name}({argument} of {inner})"
      }
    }
  }
}
