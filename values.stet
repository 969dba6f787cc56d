// Typed lengths and colors, and the other things that a declaration's value can be.

part of nested_css

// Anything that can be the value of a declaration. A text is taken as CSS, and a list's items are
// separated by spaces. To mix types, interpolate them, as in "{px(1)} solid {brand}".
pub trait Value { css(self) -> Text }

pub Str is Value {
  fn css(self) -> Text { self }
}

pub Text is Value {
  fn css(self) -> Text { self }
}

pub Int is Value {
  fn css(self) -> Text { "{self}" }
}

pub F64 is Value {
  fn css(self) -> Text { "{self}" }
}

pub Length is Value {
  fn css(self) -> Text { "{self}" }
}

pub Color is Value {
  fn css(self) -> Text { "{self}" }
}

pub List<T: Value> is Value {
  fn css(self) -> Text { @map(item => item.css()).join(" ") }
}

pub Array<T: Value, n> is Value {
  fn css(self) -> Text { @map(item => item.css()).join(" ") }
}

// An exact decimal, so that 0.1 + 0.2 is written as .3.
pub type Amount = Decimal(6)

pub type Unit = px | em | rem | ch | ex | lh | vw | vh | vmin | vmax | dvw | dvh | pt | mm | percent

pub data Length { amount: Amount, unit: Unit }

pub fn px(amount: Amount) -> Length { Length { amount, unit: :px } }
pub fn em(amount: Amount) -> Length { Length { amount, unit: :em } }
pub fn rem(amount: Amount) -> Length { Length { amount, unit: :rem } }
pub fn percent(amount: Amount) -> Length { Length { amount, unit: :percent } }

// Scales a length, and rounds it to six places.
pub fn Length.times(self, factor: Amount) -> Length {
  amount = @amount.mul(factor, :half_even) else panic("the length is too large for an Amount")
  Length { amount, unit: @unit }
}

// A zero keeps its unit, since a bare 0 means something else in calc() and in flex.
Length is Shown {
  fn text(self) -> Text {
    "{shortest_decimal(@amount)}{if @unit == :percent { "%" } else { @unit.name }}"
  }
}

fn shortest_decimal(amount: Amount) -> Text {
  digits = amount.text().without_trailing_zeros()
  if digits.strip_prefix("0.") is some(fraction) { return ".{fraction}" }
  if digits.strip_prefix("-0.") is some(fraction) { return "-.{fraction}" }
  digits
}

// An sRGB color. An alpha of 255 is opaque.
pub data Color { red: u8, green: u8, blue: u8, alpha: u8 = 255 }

pub type HexColor = Int where 0 <= it <= 0xffffff
pub type Opacity = Amount where 0 <= it <= 1

pub fn rgb(red: u8, green: u8, blue: u8) -> Color { Color { red, green, blue } }

// Makes a color from all six of its hex digits, as in hex(0x3366ff).
pub fn hex(digits: HexColor) -> Color {
  rgb(u8(digits >> 16), u8((digits >> 8) & 0xff), u8(digits & 0xff))
}

pub fn Color.with_opacity(self, opacity: Opacity) -> Color {
  Color { ..self, alpha: u8((opacity * 255).to_int(:half_up)) }
}

// A color is written in its shortest hex form.
Color is Shown {
  fn text(self) -> Text {
    var channels: List<u8> = [@red, @green, @blue]
    if @alpha != 255 { channels.push(@alpha) }

    has_doubled_digits = channels.all(channel => channel % 0x11 == 0)
    digits = channels.map(channel => {
      if has_doubled_digits { Int(channel / 0x11).hex(1) } else { Int(channel).hex(2) }
    })

    "#{digits.join("")}"
  }
}

// Returns a CSS string that holds any text, for `content` or a font's name.
pub fn quoted(text: Str) -> Text { syntax.string(text) }

pub fn url(address: Str) -> Text { "url({syntax.string(address)})" }
