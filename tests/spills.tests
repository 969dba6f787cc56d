// Checks that no text which is accepted can reach beyond its place in the sheet. The judge is a
// model of a browser's tokenizer, which shares no code with the package.

import nested_css { Item, container, frame, keyframes, media, quoted, rule, set, supports, url }
import ./helpers { css_of }

fn is_newline(byte: u8?) -> Bool { byte is some('\n' | '\r' | 0x0c) }

fn is_space(byte: u8?) -> Bool { is_newline(byte) or byte is some(' ' | '\t') }

type Tokenizer { css: [u8], at: Int = 0 }

fn Tokenizer.peek(self) -> u8? { @css.get(@at) }

fn Tokenizer.next(edit self) -> u8? {
  @at += 1
  @css.get(@at - 1)
}

// Reads what follows a backslash. All that aren't ASCII are alike here.
fn Tokenizer.escape(edit self) -> u8 {
  start = @at
  while @at < start + 6 and @peek() is some(byte) and byte.to_digit(16) is not none { @at += 1 }
  code = @css[start..@at].parse_digits(16) else return @next() else 0x80
  if is_space(@peek()) { @at += 1 }
  u8(min(code, 0x80))
}

fn Tokenizer.name(edit self) -> List<u8> {
  var name = List<u8>()
  while @peek() is some(byte) {
    is_escape = byte == '\\' and not is_newline(@css.get(@at + 1))
    if not (is_escape or byte.is_letter() or byte is '0'..='9' | '-' | '_' | 0 | 0x80..=0xff) {
      break
    }

    @at += 1
    name.push(if is_escape { @escape() } else { byte })
  }

  name
}

// Skips the rest of a string or an address, and returns whether it was closed.
fn Tokenizer.skip_to(edit self, closer: u8) -> Bool {
  while @next() is some(byte) {
    if byte == closer { return true }
    if closer != ')' and is_newline(byte) { return false }
    if byte == '\\' { _ = @escape() }
  }

  false
}

fn Tokenizer.is_at_bare_address(self) -> Bool {
  var ahead = @at + 1
  while is_space(@css.get(ahead)) { ahead += 1 }
  @peek() == '(' and @css.get(ahead) is not some('"' | '\'')
}

// Returns the marks that divide a sheet into rules and declarations, and the `!` of each priority.
// It stops at whatever is left open.
fn outline(sheet: Str) -> Text {
  css = sheet.replace("\r\n", "\n")
  var input = Tokenizer { css: css.bytes }, marks = "", closers = List<u8>()
  loop {
    is_address = input.name().equals_no_case_ascii("url") and input.is_at_bare_address()
    byte = input.next() else return marks
    match byte {
      '(' if is_address => if not input.skip_to(')') { return marks }
      '"' | '\'' => if not input.skip_to(byte) { return marks }
      '/' if input.peek() == '*' => return marks
      '#' | '@' => _ = input.name()
      '(' => closers.push(')')
      '[' => closers.push(']')
      ')' | ']' => if closers.pop() != byte { return marks }
      '{' | '}' => marks.push(byte)
      ';' | '!' => if closers.is_empty() { marks.push(byte) }
      else => {}
    }
  }
}

test outline {
  `a{b:c;d:e!important}`  => `{;!}`
  `a{b:"};" url(/*;) \}}` => `{}`
  `a{b:x\:url(/*)}`       => `{`
  `a:url(x"){}b{}`        => `{}{}`
}

type Place =
  | selector
  | pseudo_class
  | argument
  | attribute
  | query
  | condition
  | property
  | value
  | feature_test
  | feature
  | feature_value
  | container_query
  | container_name
  | style
  | played
  | animation_name
  | offsets
  | frame_value

// Returns a sheet with the text in one place, or none if that's refused.
fn sheet_with(text: Str, place: Place) -> Text? {
  var queries = "screen", feature_test = "(a)", container_query = "(a)"
  var selector = "a", property = "top", value = "0"
  var animation_name = "a", offsets = "to", frame_value = "0"
  match place {
    :selector => selector = text
    :pseudo_class => selector = "a:{text}"
    :argument => selector = "a:lang({text})"
    :attribute => selector = "[a={text}]"
    :query => queries = text
    :condition => queries = "({text})"
    :property => property = text
    :value => value = text
    :feature_test => feature_test = text
    :feature => feature_test = "({text})"
    :feature_value => feature_test = "(a: {text})"
    :container_query => container_query = text
    :container_name => container_query = "{text} (a)"
    :style => container_query = "style({text})"
    :played => {
      property = "animation"
      value = text
    }
    :animation_name => animation_name = text
    :offsets => offsets = text
    :frame_value => frame_value = text
  }

  nested = rule("p", [rule(selector, [set(property, value), set("left", 0)])])
  items: List<Item> = [
    media(queries, [supports(feature_test, [container(container_query, [nested])])]),
    rule("b", [set("right", 0)]),
    keyframes(animation_name, [frame(offsets, [set("top", frame_value)]), frame("to", [])]),
  ]

  css_of(items) catch _ { return none }
}

const whole_outline = `{{{{;}}}}{}{{}{}}`

fn spills(text: Str, place: Place) -> Bool {
  sheet_with(text, place) is some(css) and outline(css) != whole_outline
}

// The last few are harmless only as long as they're read as addresses, or only if they aren't.
const pieces: List<Text> = [" ", "\n", "\r", "\u{0}"].map(piece => copy piece)
  + `a 1 to & # @ : , ; ! { } ( ) [ ] " ' \ / * \: \31 (a) "};" url( url(/*) \75rl(/*) url(a");")`.words()
    .map(piece => copy piece)

test "no three pieces of syntax spill out of any place" {
  set_time_limit(120s)
  place = each(Place.all)
  first = each(pieces)
  expect not spills(first, place)
  for second in pieces {
    texts = pieces.map(third => "{first}{second}{third}") + ["{first}{second}"]
    expect texts.filter(text => spills(text, place)) == []
  }
}

test "a long text doesn't spill, when it's built of the pieces that keep it acceptable" (
  place: Place,
  picks: List<(u8, u8)>,
) {
  var text = ""
  for (before, after) in picks {
    longer = "{pieces[Int(before) % pieces.size]}{text}{pieces[Int(after) % pieces.size]}"
    expect not spills(longer, place)
    if sheet_with(longer, place) is not none { text = longer }
  }
}

test "each place accepts some piece" {
  place = each(Place.all)
  expect pieces.any(piece => sheet_with(piece, place) is not none)
}

test "any text that's quoted is accepted, and stays in its place" (text: Text) {
  for value in [quoted(text), url(text)] {
    expect sheet_with(value, :value) is some(css) and outline(css) == whole_outline
  }
}
