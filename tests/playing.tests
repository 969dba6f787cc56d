// Checks which frames each rule plays, in the model of a browser.

import nested_css { Component, Item, compile, frame, keyframes, media, mixin, rule, set, supports }
import ./browser { Browser, blocks_in }

// With so few of each, names and conditions are often repeated. `m__a` is what `m` emits for `a`.
table Name  | text: Str {
  a         | "a"
  upper_a   | "A"
  emitted_a | "m__a"
}

type Wrapper = screen | print | hover | gap | no_gap | mixin | rule

// One definition, in the first component or the second.
data Definition { is_in_first: Bool, name: Name, wrappers: [Wrapper?; 2] }

fn Wrapper.around(self, take item: Item) -> Item {
  match self {
    :screen | :print => media(@name, [item])
    :hover => media("(hover)", [item])
    :gap => supports("(gap: 0)", [item])
    :no_gap => supports("not (gap: 0)", [item])
    :mixin => mixin([item])
    :rule => rule("p", [item])
  }
}

fn Wrapper.holds(self, browser: Browser) -> Bool {
  match self {
    :screen => browser.is_screen
    :print => not browser.is_screen
    :hover => browser.can_hover
    :gap => browser.has_gap
    :no_gap => not browser.has_gap
    :mixin | :rule => true
  }
}

// A component plays every name, from one rule. A definition's only frame holds its position.
fn component_of(definitions: [Definition], is_first: Bool) -> Component {
  var items: List<Item> = [rule(".x", Name.all.map(name => set("animation-name", name.text)))]
  for at, definition in definitions {
    if definition.is_in_first != is_first { continue }

    var item = keyframes(definition.name.text, [frame("to", [set("top", at)])])
    for wrapper in definition.wrappers {
      if wrapper is some(outer) { item = outer.around(item) }
    }

    items.push(item)
  }

  Component { name: if is_first { "m" } else { "n" }, items }
}

// Returns the position in the last definition of each emitted name that applies.
fn frames_in(css: Str, browser: Browser) -> Map<Text, Int> {
  var played = Map<Text, Int>(), written = Set<List<Text>>()
  for block in blocks_in(css) {
    position = block.body.strip_prefix("top:") else continue
    heads = block.outer_heads
    expect written.add(heads)
    if browser.enters(heads[..heads.size - 1]) {
      name = heads[heads.size - 1].trim_prefix("@keyframes ")
      played[name] = position.to_int() else panic("it isn't a position")
    }
  }

  played
}

// Returns the names in a component's rule, which may have been merged with the other's.
fn names_in(css: Str, component: Str) -> List<Text> {
  blocks = blocks_in(css)
  own = blocks.first_where(block => block.head.contains(".{component}__x")) else panic("no rule")
  own.body.split(';').map(declaration => copy declaration.trim_prefix("animation-name:"))
}

test "a name plays its component's last definition that applies, and is listed once" (
  definitions: List<Definition>,
  browser: Browser,
) {
  sheet = compile([component_of(definitions, true), component_of(definitions, false)])
  frames = frames_in(sheet.css, browser)

  var listed = List<Text>()
  for (component, is_first) in [("m", true), ("n", false)] {
    for index, emitted in names_in(sheet.css, component) {
      name = Name.all[index]
      if not definitions.any(each => each.is_in_first == is_first and each.name == name) {
        expect emitted == name.text and sheet.animation_name(component, name.text) is none
        continue
      }

      last = definitions.find_last_where(each => {
        each.is_in_first == is_first
          and each.name == name
          and each.wrappers.all(wrapper => wrapper?.holds(browser) else true)
      })

      expect frames.get(emitted) == last and sheet.animation_name(component, name.text) == emitted
      listed.push(emitted)
    }
  }

  expect sheet.animations.values().sorted() == listed.sorted()
}
