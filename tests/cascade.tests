// Compiles random components, and checks that a model of a browser can't tell the sheet from the
// source. The model works on text, and shares no code with the package.

import nested_css {
  Component, Item, compile, container, media, mixin, rule, set, set_important, supports,
}
import random { Rng }
import ../src/flat { FlatSheet }
import ../src/flatten
import ../src/join
import ../src/merge
import ./helpers { css_of, pick, top }

// The vocabulary is small, so that bodies are often equal and selectors often tie.
const top_selectors: List<Text> = [".a", ".b", "#x", "p", ".a,#y", "i,.b:hover", ".a,.b:-odd"]
const nested_selectors: List<Text> = ["&", "&:hover", "& p", "&.b,& i", ".a &"]

const properties: List<Text> = [
  "margin-top", "margin-top", "margin-top", "margin", "margin", "margin-left", "color", "--x",
  "all",
]

const values: List<Text> = ["0", "0", "0", "0", "1", "1", "1", "1", "revert-rule"]
const longhands: List<Text> = ["margin-top", "margin-left", "color", "--x"]
const queries: List<Text> = ["screen", "(hover)", "print,(hover)", "not screen and (hover)"]
const feature_tests: List<Text> = ["(gap: 0)", "not (gap: 0)", "(gap: 0) or (top: 0)"]
const container_queries: List<Text> = ["(width > 1px)", "card (width > 1px)", "not (width > 1px)"]

table sets(property: Str, longhand: Str) -> Bool {
  "margin" | "margin-top" or "margin-left" => true
  "all"    | "--x"                         => false
  "all"    | _                             => true
  _        | _                             => property == longhand
}

fn random_condition(edit rng: Rng, take items: List<Item>) -> Item {
  match rng.below(3) {
    0 => media(pick(edit rng, queries), items)
    1 => supports(pick(edit rng, feature_tests), items)
    else => container(pick(edit rng, container_queries), items)
  }
}

fn random_items(edit rng: Rng, count: Int, depth: Int, is_in_rule: Bool) -> List<Item> {
  List.filled_by(count, _ => {
    kind = rng.below(12)
    size = 1 + rng.below(8) / 7
    if is_in_rule and (kind < 9 or depth >= 3) {
      (property, value) = (pick(edit rng, properties), pick(edit rng, values))
      if rng.below(12) == 0 { set_important(property, value) } else { set(property, value) }
    } else if kind == 9 {
      inner = random_items(edit rng, size, depth + 1, is_in_rule)
      random_condition(edit rng, inner)
    } else if kind == 10 {
      mixin(random_items(edit rng, size, depth + 1, is_in_rule))
    } else {
      selectors = pick(edit rng, if is_in_rule { nested_selectors } else { top_selectors })
      rule(selectors, random_items(edit rng, size, depth + 1, true))
    }
  })
}

// The element's nearest container may be wide, and so may the one that's named `card`.
pub data Browser {
  is_screen: Bool,
  can_hover: Bool,
  knows_odd: Bool,
  has_gap: Bool,
  is_wide: Bool,
  is_card_wide: Bool,
}

fn Browser.matches(self, list: Str) -> Bool {
  list.split(',').any(query => {
    if query.strip_prefix("not ") is some(rest) { return not @matches(rest) }
    query.split_text(" and ").all(term => match term {
      "screen" => @is_screen
      "print" => not @is_screen
      "(hover)" => @can_hover
      "(not (hover))" => not @can_hover
      else => panic("the model doesn't know {term}")
    })
  })
}

// Works out a condition, starting with the innermost parentheses. It knows only what's valid CSS.
fn Browser.holds(self, condition: Str) -> Bool {
  if condition.strip_prefix("card ") is some(rest) {
    return Browser { ..self, is_wide: @is_card_wide }.holds(rest)
  }

  if condition.find_last('(') is some(start) {
    (inside, rest) = condition[start + 1..].cut(')')
    return @holds("{condition[..start]}{@holds(inside)}{rest else panic("it isn't closed")}")
  }

  if condition is "not true" | "not false" { return condition == "not false" }
  if condition.contains(" or ") {
    return condition.split_text(" or ").map(term => @has(term)).has(true)
  }

  not condition.split_text(" and ").map(term => @has(term)).has(false)
}

fn Browser.has(self, term: Str) -> Bool {
  match term.replace(": ", ":") {
    "true" | "top:0" => true
    "false" => false
    "gap:0" => @has_gap
    "width > 1px" => @is_wide
    else => panic("the model doesn't know {term}")
  }
}

// Whether what's in a block applies, going by the text before its brace.
pub fn Browser.enters(self, head: Str) -> Bool {
  if head.strip_prefix("@media ") is some(list) { return @matches(list) }
  if head.strip_prefix("@container ") is some(query) { return @holds(query) }
  @holds(head.strip_prefix("@supports ") else panic("the model doesn't know {head}"))
}

// A declaration that the browser has kept, for one selector. A rule is known by the position of its
// first entry.
data Entry { rule: Int, selector: Text, property: Text, value: Text, is_important: Bool }

fn Browser.keep(self, edit entries: List<Entry>, rule: Int, selectors: [Text], declaration: Str) {
  if not @knows_odd and selectors.any(selector => selector.contains(":-odd")) { return }

  [property, value, ..] = declaration.split_in(ascii_set(":!")) else panic("it has no value")
  for selector in selectors {
    entries.push(Entry { rule, selector, property, value, is_important: declaration.has('!') })
  }
}

fn Browser.read_source(
  self,
  edit entries: List<Entry>,
  items: [Item],
  component: Str,
  parents: [Text],
) {
  var start = entries.size
  for item in without_mixins(items) {
    match item {
      :declaration(each) => {
        importance = if each.is_important { "!" } else { "" }
        @keep(edit entries, start, parents, "{each.property}:{each.value}{importance}")
      }
      :keyframes(_, _) => {}  // playing.tests has these.
      :mixin(_) => panic("each was replaced by its items")
      :media(list, inner) => if @matches(list) {
        @read_source(edit entries, inner, component, parents)
      }
      :supports(condition, inner) | :container(condition, inner) => if @holds(condition) {
        @read_source(edit entries, inner, component, parents)
      }
      :rule(list, inner) => {
        own = list.replace(".", ".{component}__").split(',').map(selector => copy selector)
        selectors = parents.flat_map(parent => own.map(selector => selector.replace("&", parent)))
        @read_source(edit entries, inner, component, selectors)
      }
    }

    // As in CSS's own nesting, the declarations after a block are a rule of their own.
    if item is not :declaration(_) { start = entries.size }
  }
}

fn without_mixins(items: [Item]) -> List<Item> {
  items.flat_map(item => if item is :mixin(inner) { without_mixins(inner) } else { [item] })
}

fn Browser.read_sheet(self, css: Str) -> List<Entry> {
  // For each block that's open, whether its condition holds.
  var entries = List<Entry>(), open = List<Bool>()
  for piece in css.split('}').list()[..css.count("}")] {
    parts = piece.split('{').list()
    if parts.size == 1 {
      expect piece == "" and open.pop() is not none
      continue
    }

    for head in parts[..parts.size - 2] { open.push(@enters(head)) }
    if open.has(false) { continue }

    selectors = parts[parts.size - 2].split(',').map(selector => copy selector)
    start = entries.size
    for declaration in parts[parts.size - 1].split(';') {
      @keep(edit entries, start, selectors, declaration)
    }
  }

  expect open == []
  entries
}

// Importance, ids, classes, elements and position: the greatest wins.
type Rank = (Bool, Int, Int, Int, Int)

fn rank(entry: Entry, position: Int) -> Rank {
  selector = entry.selector
  elements = selector.words().list().count(compound => compound[0].is_letter())
  (
    entry.is_important,
    selector.count("#"),
    selector.count(".") + selector.count(":"),
    elements,
    position,
  )
}

// Whether a rule's strongest declaration of a longhand takes back all of its others.
fn is_rolled_back(rule: Int, entries: [Entry], longhand: Str) -> Bool {
  own = entries.filter(entry => entry.rule == rule and sets(entry.property, longhand))
  own.sorted_by(entry => entry.is_important).last() is some(last) and last.value == "revert-rule"
}

// Returns what a longhand is set by on an element that matches two selectors, for each two. If
// those all agree between two sheets, so does every larger set of selectors.
fn winners(entries: [Entry], longhand: Str) -> Map<(Text, Text), Text> {
  var best = Map<Text, (Rank, Text)>()
  for position, entry in entries {
    candidate = (rank(entry, position), "{entry.property}:{entry.value}")
    if sets(entry.property, longhand)
        and not is_rolled_back(entry.rule, entries, longhand)
        and not (best.get(entry.selector) is some(held) and held > candidate) {
      best[entry.selector] = candidate
    }
  }

  var found = Map<(Text, Text), Text>()
  for first, ours in best {
    for second, theirs in best {
      found[(first, second)] = if ours > theirs { ours.1 } else { theirs.1 }
    }
  }

  found
}

fn random_components(seed: u64) -> List<Component> {
  var rng = random.new(seed)
  ["m", "n"].map(name => Component { name, items: random_items(edit rng, 10, 0, false) })
}

fn expect_same_styles(seed: u64, browser: Browser) {
  components = random_components(seed)
  var source = List<Entry>()
  for component in components {
    browser.read_source(edit source, component.items, component.name, [""])
  }

  sheet = browser.read_sheet(compile(components).css)
  for longhand in longhands { expect winners(sheet, longhand) == winners(source, longhand) }
}

test "the sheet styles every element as the source does" (seed: u64, browser: Browser) {
  expect_same_styles(seed, browser)
}

// A quick run gives the test above only a few sheets.
test "so do the first sixty sheets, in every run" {
  seed = each(0..60)
  expect_same_styles(u64(seed), Browser {
    is_screen: seed % 2 == 0,
    can_hover: seed % 3 > 0,
    knows_odd: seed % 5 > 0,
    has_gap: seed % 7 > 2,
    is_wide: seed % 4 > 1,
    is_card_wide: seed % 8 > 3,
  })
}

fn in_each_condition(item: Item) -> List<Item> {
  queries.map(list => media(list, [item]))
    + feature_tests.map(condition => supports(condition, [item]))
    + container_queries.map(query => container(query, [item]))
}

// Random sheets seldom nest their conditions this deep.
test "a declaration inside any three conditions applies just where all of them hold" {
  has = List.filled_by(5, _ => each(false, true))
  browser = Browser {
    is_screen: has[0],
    can_hover: has[1],
    knows_odd: true,
    has_gap: has[2],
    is_wide: has[3],
    is_card_wide: has[4],
  }

  nested = in_each_condition(top).flat_map(in_each_condition).flat_map(in_each_condition)
  items = List.filled_by(nested.size, at => rule("#a{at}", [nested[at]]))
  var source = List<Entry>()
  browser.read_source(edit source, items, "c", [""])

  sheet = browser.read_sheet(css_of(items))
  expect sheet.map(entry => entry.selector).sorted() == source.map(entry => entry.selector).sorted()
}

fn add_classes(edit found: Set<Text>, items: [Item], component: Str) {
  for item in items {
    match item {
      :declaration(_) | :keyframes(_, _) => {}
      :mixin(inner) | :media(_, inner) | :supports(_, inner) | :container(_, inner) =>
        add_classes(edit found, inner, component)
      :rule(list, inner) => {
        for class in ["a", "b"] {
          if list.contains(".{class}") { found.add("{component} {class} {component}__{class}") }
        }

        add_classes(edit found, inner, component)
      }
    }
  }
}

test "the name map lists the source's classes, and no others" (seed: u64) {
  components = random_components(seed)
  var written = Set<Text>()
  for component in components { add_classes(edit written, component.items, component.name) }

  listed = compile(components).names.map((class, name) => "{class.component} {class.name} {name}")
  expect listed.sorted() == written.keys().sorted()
}

test "the random sheets average at least one merge each" {
  merges = List.filled_by(50, seed => {
    rules = flatten.flatten(random_components(u64(seed))).rules
    rules.size - merge.merge(rules).rules.size
  })

  expect merges.sum() >= 50
}

test "they average at least one join each, too" {
  joins = List.filled_by(50, seed => {
    rules = merge.merge(flatten.flatten(random_components(u64(seed))).rules).rules
    rules.size - join.join(rules).size
  })

  expect joins.sum() >= 50
}

// Lists each declaration of a sheet with each of its selectors, after the heads of its blocks.
fn declarations_in(css: Str) -> Set<Text> {
  var found = Set<Text>(), open = List<Str>()
  for piece in css.split('}') {
    parts = piece.split('{').list()
    [.., selectors, body] = parts else {
      _ = open.pop()
      continue
    }

    open.extend(parts[..parts.size - 2])
    for selector in selectors.split(',') {
      for declaration in body.split(';') { found.add("{open} {selector} {declaration}") }
    }
  }

  found
}

fn expect_no_worse_than_unjoined(seed: u64) {
  components = random_components(seed)
  rules = merge.merge(flatten.flatten(components).rules).rules
  unjoined = flat.write(FlatSheet { rules, animations: [] })

  css = compile(components).css
  expect css.size <= unjoined.size
  expect declarations_in(css) == declarations_in(unjoined)
}

test "joining makes no sheet longer, and changes no selector's declarations" (seed: u64) {
  expect_no_worse_than_unjoined(seed)
}

test "nor does it in the first hundred sheets, in every run" {
  expect_no_worse_than_unjoined(u64(each(0..100)))
}
