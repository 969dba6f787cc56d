// Compiles sheets far larger than real ones, in the shapes that could take quadratic time.

import nested_css {
  Component, Item, compile, container, frame, hex, keyframes, media, px, rule, set, supports,
}

const size = 20_000

data WrongCount { shape: Text, blocks: Int, expected: Int }
data WrongSheet { shape: Text }

fn main() {
  check_merges()
  check_rules()
  check_media()
  check_supports_and_containers()
  check_animations()
  check_joins()
  check_resets()
}

// Returns the CSS for components, and prints how long it took.
fn timed_css(shape: Str, components: [Component]) -> Text {
  start = Clock.monotonic()
  css = compile(components).css
  Console.print("{shape}: {css.size} bytes in {Clock.monotonic() - start}")
  css
}

// Compiles components, and checks how many blocks the sheet has.
fn check(shape: Str, components: [Component], expected: Int) {
  blocks = timed_css(shape, components).count("\{")
  if blocks != expected { fail WrongCount { shape, blocks, expected } }
}

fn check_items(shape: Str, take items: List<Item>, expected: Int) {
  check(shape, [Component { name: "c", items }], expected)
}

fn library(items_of: fn(Int) -> List<Item>) -> List<Component> {
  List.filled_by(size, at => Component { name: "widget{at}", items: items_of(at) })
}

fn widget(number: Int) -> List<Item> {
  [
    rule(".root", [
      set("border", "{px(1)} solid {hex(0xcccccc)}"),
      set("z-index", number),
      rule("&:hover, &:focus", [set("opacity", 0.5)]),
      rule("& > .label", [set("font", "1em serif")]),
      media("screen", [media("(hover)", [set("cursor", "pointer")])]),
    ]),
  ]
}

// Returns how many rules it takes for every widget's selectors, at 8,192 bytes each. A `%` stands
// for the widget's name.
fn shared_rules(selectors: Str) -> Int {
  var count = 1, list = selectors.replace("%", "widget0")
  for number in 1..size {
    own = selectors.replace("%", "widget{number}")
    list.add(",{own}")
    if list.size > 8192 {
      count += 1
      list = own
    }
  }

  count
}

fn check_merges() {
  // Each widget keeps one rule, and shares two rules and a media block that has a third.
  blocks = size
    + shared_rules(".%__root:hover,.%__root:focus")
    + shared_rules(".%__root>.%__label")
    + 2 * shared_rules(".%__root")
  check("a library", library(widget), blocks)

  distant = List.filled_by(2 * size, at => rule(".a{at}", [set("--x{at % size}", 0)]))
  check_items("every merge is distant", distant, size)

  blocked = List.filled_by(size, at => rule(".a{at}", [set("all", at % 2)]))
  check_items("every merge is blocked", blocked, size)
}

fn check_rules() {
  selectors = List.filled_by(size, at => ".a{at}").join(",")
  check_items("one long list", [rule(selectors, [rule("&:hover", [set("top", 0)])])], 1)
  check_items("one long body", [rule("a", List.filled_by(size, at => set("--x{at}", 0)))], 1)

  var deep = set("top", 0)
  for _ in 0..1000 { deep = rule(".a", [deep]) }
  check_items("deep nesting", [deep], 1)
}

fn check_media() {
  var branching = rule("a", [set("top", 0)])
  for at in 0..15 { branching = media("(a{at}), (b{at})", [branching]) }
  check_items("32,768 media queries", [branching], 2)

  var repeated = rule("a", [set("top", 0)])
  queries = List.filled_by(10, at => "(a{at})").join(",")
  for _ in 0..10 { repeated = media(queries, [repeated]) }
  check_items("one list of queries inside itself", [repeated], 2)
}

fn check_supports_and_containers() {
  apart = List.filled_by(size, at => container("a{at} (b)", [
    supports("(a: b)", [rule("a", [set("top", 0)])]),
  ]))
  check_items("a container for each rule", apart, 1 + 2 * size)

  var deep = set("top", 0)
  for at in 0..1000 {
    deep = supports("(a: {at})", [container("(a: {at})", [deep])])
  }

  check_items("deeply nested conditions", [rule("a", [deep])], 1002)

  long = List.filled_by(size, at => "(a: {at})").join(" or ")
  check_items("one long condition", [supports(long, [rule("a", [set("top", 0)])])], 2)

  negated = "{"not (".repeat(1000)}a: b{")".repeat(1000)}"
  check_items("one deep condition", [supports(negated, [rule("a", [set("top", 0)])])], 2)
}

fn check_animations() {
  fade = frame("to", [set("opacity", 0)])
  played = List.filled_by(size, at => rule(".a{at}", [
    set("animation", "a{at} 1s"),
    keyframes("a{at}", [fade]),
  ]))
  check_items("an animation for each rule", played, 3 * size)
  check_items("one animation, defined often", List.filled(size, keyframes("a", [fade])), 2)
  check_items("one long animation", [keyframes("a", List.filled(size, fade))], 1 + size)

  fallbacks = "{"var(--a, ".repeat(size)}a{")".repeat(size)}"
  check_items("deep fallbacks", [rule("a", [set("animation", fallbacks), keyframes("a", [])])], 2)
}

fn check_joins() {
  // Each widget keeps one rule, and shares two.
  cut = library(at => [
    rule(".root", [
      set("z-index", at),
      rule("&:hover, &:focus", [set("opacity", 0.5)]),
      set("order", at),
      rule("& > .label", [set("font", "1em serif")]),
      set("flex-grow", at),
    ]),
  ])

  blocks = size + shared_rules(".%__root:hover,.%__root:focus") + shared_rules(".%__root>.%__label")
  check("a library of cut bodies", cut, blocks)

  rising = library(at => [rule(":root", [set("--x{at}", 0)]), rule(".a", [set("--x{at}", 1)])])
  check("every rule for :root moves up", rising, size + 1)

  sinking = library(at => [rule(".a", [set("--x{at}", 1)]), rule(":root", [set("--x{at}", 0)])])
  check("every rule for :root moves down", sinking, size + 1)

  blocked = library(at => [rule(":root", [set("all", at)]), rule(".a", [set("all", -1 - at)])])
  check("every join is blocked", blocked, 2 * size)
}

// Compiles a library whose components all have one rule, and checks that it's written just once.
fn check_reset(shape: Str, item: Item, expected: Str) {
  if timed_css(shape, library(_ => [item])) != expected { fail WrongSheet { shape } }
}

fn check_resets() {
  sizing = rule("*, *::before, *::after", [set("box-sizing", "border-box")])
  check_reset("a shared reset", sizing, `*,*::before,*::after{box-sizing:border-box}`)

  border = rule("button::-moz-focus-inner", [set("border", 0)])
  check_reset("a reset for one browser", border, `button::-moz-focus-inner{border:0}`)

  thumbs = library(_ => [rule(".a::-moz-range-thumb", [set("top", 0)])])
  check("one body for lists that can't merge", thumbs, size)

  reverting = library(at => [rule(":root", [set("--x{at}", "var(--y, revert-rule)")])])
  check("every rule for :root reverts", reverting, size)
}
