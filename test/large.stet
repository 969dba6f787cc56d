// Compiles sheets far larger than real ones, in the shapes that could take quadratic time.

import nested_css { Component, Item, Sheet, compile, hex, media, px, rule, set }

const size = 20_000

data WrongCount { shape: Text, blocks: Int, expected: Int }

// Compiles components, and checks how many blocks the sheet has.
fn check(shape: Str, components: [Component], expected: Int) {
  start = Clock.monotonic()
  sheet = compile(components)
  Console.print("{shape}: {sheet.css.size} bytes in {Clock.monotonic() - start}")

  blocks = sheet.css.count("\{")
  if blocks != expected { fail WrongCount { shape, blocks, expected } }
}

fn check_items(shape: Str, take items: List<Item>, expected: Int) {
  check(shape, [Component { name: "c", items }], expected)
}

fn widget(number: Int) -> Component {
  Component {
    name: "widget{number}",
    items: [
      rule(".root", [
        set("border", "{px(1)} solid {hex(0xcccccc)}"),
        set("z-index", number),
        rule("&:hover, &:focus", [set("opacity", 0.5)]),
        rule("& > .label", [set("font", "1em serif")]),
        media("screen", [media("(hover)", [set("cursor", "pointer")])]),
      ]),
    ],
  }
}

// Returns how many rules it takes for every widget's selectors, at 8,192 bytes each. A `%` stands
// for the widget's name.
fn shared_rules(selectors: Str) -> Int {
  var count = 1, list = selectors.replace("%", "widget0")
  for number in 1..size {
    own = selectors.replace("%", "widget{number}")
    list.add(",{own}")
    if list.size > 8192 {
      count += 1
      list = own
    }
  }

  count
}

fn main() {
  // Each widget keeps one rule, and shares two rules and a media block that has a third.
  blocks = size
    + shared_rules(".%__root:hover,.%__root:focus")
    + shared_rules(".%__root>.%__label")
    + 2 * shared_rules(".%__root")
  check("a library", List.filled_by(size, widget), blocks)

  distant = List.filled_by(2 * size, at => rule(".a{at}", [set("--x{at % size}", 0)]))
  check_items("every merge is distant", distant, size)

  blocked = List.filled_by(size, at => rule(".a{at}", [set("all", at % 2)]))
  check_items("every merge is blocked", blocked, size)

  selectors = List.filled_by(size, at => ".a{at}").join(",")
  check_items("one long list", [rule(selectors, [rule("&:hover", [set("top", 0)])])], 1)
  check_items("one long body", [rule("a", List.filled_by(size, at => set("--x{at}", 0)))], 1)

  var deep = set("top", 0)
  for _ in 0..1000 { deep = rule(".a", [deep]) }
  check_items("deep nesting", [deep], 1)

  var branching = rule("a", [set("top", 0)])
  for at in 0..15 { branching = media("(a{at}), (b{at})", [branching]) }
  check_items("32,768 media queries", [branching], 2)

  var repeated = rule("a", [set("top", 0)])
  queries = List.filled_by(10, at => "(a{at})").join(",")
  for _ in 0..10 { repeated = media(queries, [repeated]) }
  check_items("one list of queries inside itself", [repeated], 2)
}
