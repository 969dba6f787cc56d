// Compiles random components, and checks that a model of a browser can't tell the sheet from the
// source. The model works on text, and shares no code with the package.

import nested_css { Item, compile, rule }
import ./browser { Browser, blocks_in }
import ./generator { in_each_condition, random_components }
import ./helpers { css_of, top }

// All that the random components can set.
const longhands: List<Text> = ["margin-top", "margin-left", "color", "--x"]

table sets(property: Str, longhand: Str) -> Bool {
  "margin" | "margin-top" or "margin-left" => true
  "all"    | "--x"                         => false
  "all"    | _                             => true
  _        | _                             => property == longhand
}

// A declaration that the browser has kept, for one selector. A rule is known by the position of its
// first entry.
data Entry { rule: Int, selector: Text, property: Text, value: Text, is_important: Bool }

fn Browser.keep(self, edit entries: List<Entry>, rule: Int, selectors: [Text], declaration: Str) {
  if not @knows_odd and selectors.any(selector => selector.contains(":-odd")) { return }

  [property, value, ..] = declaration.split_in(ascii_set(":!")) else panic("it has no value")
  for selector in selectors {
    entries.push(Entry { rule, selector, property, value, is_important: declaration.has('!') })
  }
}

fn Browser.read_source(
  self,
  edit entries: List<Entry>,
  items: [Item],
  component: Str,
  parents: [Text],
) {
  var start = entries.size
  for item in without_mixins(items) {
    match item {
      :declaration(each) => {
        importance = if each.is_important { "!" } else { "" }
        @keep(edit entries, start, parents, "{each.property}:{each.value}{importance}")
      }
      :keyframes(_, _) => {}  // playing.tests has these.
      :mixin(_) => panic("each was replaced by its items")
      :media(list, inner) => if @matches(list) {
        @read_source(edit entries, inner, component, parents)
      }
      :supports(condition, inner) | :container(condition, inner) => if @holds(condition) {
        @read_source(edit entries, inner, component, parents)
      }
      :rule(list, inner) => {
        own = list.replace(".", ".{component}__").split(',').map(selector => copy selector)
        selectors = parents.flat_map(parent => own.map(selector => selector.replace("&", parent)))
        @read_source(edit entries, inner, component, selectors)
      }
    }

    // As in CSS's own nesting, the declarations after a block are a rule of their own.
    if item is not :declaration(_) { start = entries.size }
  }
}

fn without_mixins(items: [Item]) -> List<Item> {
  items.flat_map(item => if item is :mixin(inner) { without_mixins(inner) } else { [item] })
}

fn Browser.read_sheet(self, css: Str) -> List<Entry> {
  var entries = List<Entry>()
  for block in blocks_in(css) {
    if not @enters(block.outer_heads) { continue }

    selectors = block.head.split(',').map(selector => copy selector)
    start = entries.size
    for declaration in block.body.split(';') { @keep(edit entries, start, selectors, declaration) }
  }

  entries
}

// Importance, ids, classes, elements and position: the greatest wins.
type Rank = (Bool, Int, Int, Int, Int)

fn rank(entry: Entry, position: Int) -> Rank {
  selector = entry.selector
  elements = selector.words().list().count(compound => compound[0].is_letter())
  (
    entry.is_important,
    selector.count("#"),
    selector.count(".") + selector.count(":"),
    elements,
    position,
  )
}

// Whether a rule's strongest declaration of a longhand takes back all of its others.
fn is_rolled_back(rule: Int, entries: [Entry], longhand: Str) -> Bool {
  own = entries.filter(entry => entry.rule == rule and sets(entry.property, longhand))
  own.sorted_by(entry => entry.is_important).last() is some(last) and last.value == "revert-rule"
}

// Returns what a longhand is set by on an element that matches two selectors, for each two. If
// those all agree between two sheets, so does every larger set of selectors.
fn winners(entries: [Entry], longhand: Str) -> Map<(Text, Text), Text> {
  var best = Map<Text, (Rank, Text)>()
  for position, entry in entries {
    candidate = (rank(entry, position), "{entry.property}:{entry.value}")
    if sets(entry.property, longhand)
        and not is_rolled_back(entry.rule, entries, longhand)
        and not (best.get(entry.selector) is some(held) and held > candidate) {
      best[entry.selector] = candidate
    }
  }

  var found = Map<(Text, Text), Text>()
  for first, ours in best {
    for second, theirs in best {
      found[(first, second)] = if ours > theirs { ours.1 } else { theirs.1 }
    }
  }

  found
}

fn expect_same_styles(seed: u64, browser: Browser) {
  components = random_components(seed)
  var source = List<Entry>()
  for component in components {
    browser.read_source(edit source, component.items, component.name, [""])
  }

  sheet = browser.read_sheet(compile(components).css)
  for longhand in longhands { expect winners(sheet, longhand) == winners(source, longhand) }
}

test "the sheet styles every element as the source does" (seed: u64, browser: Browser) {
  expect_same_styles(seed, browser)
}

// A quick run gives the test above only a few sheets.
test "the first sixty random sheets style every element as their sources do" {
  seed = each(0..60)
  expect_same_styles(u64(seed), Browser {
    is_screen: seed % 2 == 0,
    can_hover: seed % 3 > 0,
    knows_odd: seed % 5 > 0,
    has_gap: seed % 7 > 2,
    is_wide: seed % 4 > 1,
    is_card_wide: seed % 8 > 3,
  })
}

// Random sheets seldom nest their conditions this deep.
test "a declaration inside any three conditions applies just where all of them hold" {
  has = List.filled_by(5, _ => each(false, true))
  browser = Browser {
    is_screen: has[0],
    can_hover: has[1],
    knows_odd: true,
    has_gap: has[2],
    is_wide: has[3],
    is_card_wide: has[4],
  }

  nested = in_each_condition(top).flat_map(in_each_condition).flat_map(in_each_condition)
  items = List.filled_by(nested.size, at => rule("#a{at}", [nested[at]]))
  var source = List<Entry>()
  browser.read_source(edit source, items, "c", [""])

  sheet = browser.read_sheet(css_of(items))
  expect sheet.map(entry => entry.selector).sorted() == source.map(entry => entry.selector).sorted()
}
