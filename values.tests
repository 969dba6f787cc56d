test "a length is written as briefly as it can be, and keeps its unit" {
  expect "{px(12)} {px(100)} {rem(1.50)} {em(0.25)} {px(-0.5)}" == "12px 100px 1.5rem .25em -.5px"
  expect "{px(0)} {percent(0)} {percent(33.333333)}" == "0px 0% 33.333333%"
  expect "{Length { amount: 100, unit: :dvh }}" == "100dvh"
}

test "scaling a length is exact" {
  expect rem(0.1).times(3) == rem(0.3)
  expect px(3).times(-0.5) == px(-1.5)
}

test "a scaled length is rounded to six places, and a half to the even digit" {
  expect "{px(0.000003).times(0.5)} {px(0.000001).times(0.5)}" == ".000002px 0px"
}

test "a color is written in its shortest hex form" {
  expect "{hex(0x3366ff)} {hex(0x3366fe)} {rgb(0, 1, 2)}" == "#36f #3366fe #000102"
  expect "{hex(0).with_opacity(each(0, 0.001))}" == "#0000"
  expect "{hex(0xffffff).with_opacity(0.5)} {hex(0xffffff).with_opacity(1)}" == "#ffffff80 #fff"
}

test "`hex` takes all six digits, though a color may be written with fewer" {
  expect "{hex(0x333)} {hex(0x333333).with_opacity(0.2)}" == "#000333 #3333"
}

test "a color reads back as a browser would read it" (color: Color) {
  written = "{color}"
  var digits = ""
  for digit in written[1..].chars {
    digits.add("{digit}".repeat(if written.size <= 5 { 2 } else { 1 }))
  }

  if digits.size == 6 { digits.add("ff") }
  channels = digits.bytes.chunks(2).map(pair => pair.parse_digits(16) else panic("not hex"))
  expect channels == [color.red, color.green, color.blue, color.alpha]
}

fn css_of_value(value: any Value) -> Text { value.css() }

test "texts, numbers and lists are values too" {
  expect css_of_value("flex") == "flex"
    and css_of_value("{px(1)} solid {hex(0)}") == "1px solid #000"
  expect css_of_value(-3) == "-3" and css_of_value(1.5) == "1.5"
  expect css_of_value([px(4), em(1)]) == "4px 1em" and css_of_value([1, 2].list()) == "1 2"
}

test "strings and addresses are escaped" {
  expect quoted("say \"hi\"\n</style>") == `"say \"hi\"\a \3c /style>"`
  expect url(`a b\).png`) == `url("a b\\).png")`
}
