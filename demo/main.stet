// A small component library. It prints its sheet, and then its name map.

import nested_css { Component, Item, Length, compile, em, hex, media, mixin, px, rem, rule, set }

const gap = rem(0.5)

fn focus_ring() -> Item {
  mixin([rule("&:focus-visible", [set("outline", "{px(2)} solid {hex(0x3366ff)}")])])
}

fn padded(space: Length) -> Item { mixin([set("padding", [space, space.times(2)])]) }

fn button() -> Component {
  Component {
    name: "button",
    items: [
      rule(".root", [
        padded(gap),
        focus_ring(),
        rule("&-primary", [set("background", hex(0x3366ff)), set("color", "white")]),
        media("screen", [media("(min-width: {em(40)})", [padded(gap.times(1.5))])]),
      ]),
    ],
  }
}

// Its focus ring is merged with the button's. Its padding is equal too, but can't be merged: it
// would pass the button's wider padding, and lose on an element that has both classes.
fn card() -> Component {
  Component {
    name: "card",
    items: [
      rule(".root", [
        padded(gap),
        focus_ring(),
        rule(":global(.dark) & > .title", [set("color", hex(0xffffff).with_opacity(0.8))]),
      ]),
    ],
  }
}

fn main() {
  sheet = compile([button(), card()])
  Console.print(sheet.css)
  for class, emitted in sheet.names {
    Console.print("{class.component} .{class.name} is {emitted}")
  }
}
