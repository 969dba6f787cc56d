// Checks that the examples in README.md give what's shown there.

import nested_css {
  Component, compile, container, em, frame, hex, keyframes, media, mixin, px, rule, set, supports,
}

test "the button and the link in README.md give the two lines that are shown there" {
  focus_ring = mixin([rule("&:focus", [set("outline", "{px(2)} solid {hex(0x3366ff)}")])])
  button = Component {
    name: "button",
    items: [
      rule(".root", [
        set("padding", [px(4), px(8)]),
        focus_ring,
        media("screen", [media("(min-width: {em(40)})", [set("padding", px(12))])]),
      ]),
    ],
  }

  link = Component { name: "link", items: [rule(".root", [focus_ring])] }

  sheet = compile([button, link])
  expect sheet.css
    == `.button__root{padding:4px 8px}`
      + `.button__root:focus,.link__root:focus{outline:2px solid #36f}`
      + `@media screen and (min-width:40em){.button__root{padding:12px}}`
  expect sheet.class_name("link", "root") == "link__root"
}

test "the spinner in README.md gives the sheet that's shown there" {
  spinner = Component {
    name: "spinner",
    items: [
      rule(".root", [
        set("animation", "spin 1s linear infinite"),
        keyframes("spin", [frame("to", [set("rotate", "360deg")])]),
        media("(prefers-reduced-motion)", [keyframes("spin", [])]),
        supports("(display: grid)", [
          set("display", "grid"),
          container("card (min-width: {em(30)})", [set("gap", px(8))]),
        ]),
      ]),
    ],
  }

  expect compile([spinner]).css
    == `.spinner__root{animation:spinner__spin 1s linear infinite}`
      + `@supports (display:grid){.spinner__root{display:grid}`
      + `@container card (min-width:30em){.spinner__root{gap:8px}}}`
      + `@keyframes spinner__spin{to{rotate:360deg}}`
      + `@media (prefers-reduced-motion){@keyframes spinner__spin{}}`
}

test "the card in README.md gives the sheet that's shown there" {
  focus_ring = rule("&:focus", [set("outline", 0)])
  root = rule(".root", [set("display", "flex"), focus_ring, set("color", "red")])
  expect compile([Component { name: "card", items: [root] }]).css
    == `.card__root{display:flex;color:red}.card__root:focus{outline:0}`
}
