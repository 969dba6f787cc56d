// Checks the name map, and the names in the CSS, for each way of writing a class in each place.

import nested_css { Component, Item, Sheet, compile, media, mixin, rule }
import ./generator { random_components }
import ./helpers { css_of, sheet_of, top }

// A class as it's written in the source, as it is on the page, and as it ends a name in the CSS.
data Class { written: Text, name: Text, escaped: Text }

fn class(written: Str, name: Str, escaped: Str) -> Class { Class { written, name, escaped } }

const classes: List<Class> = [
  class("a", "a", "a"),
  class("A", "A", "A"),
  class(`\61 `, "a", "a"),
  class("a-x", "a-x", "a-x"),
  class("_a", "_a", "_a"),
  class("n__a", "n__a", "n__a"),
  class(`\32 xl`, "2xl", "2xl"),
  class(`w\/2\.5`, "w/2.5", `w\/2\.5`),
  class("größe", "größe", "größe"),
  class(`gr\0000f6ße`, "größe", "größe"),
]

// Selectors with a `%` where the class goes, spelled as the sheet spells them.
const places: List<Text> = [
  "%",
  "p%:hover",
  "p>% i",
  "p,i~%",
  ":not(%)",
  ":is(p,%)",
  ":where(%)",
  ":has(>%)",
  ":nth-child(2n of %)",
  ":nth-last-child(1 of p,%)",
  ":host(%)",
  ":host-context(%)",
  "::slotted(%)",
  "::cue(%)",
  "::cue-region(%)",
  ":current(p,%)",
  ":matches(%)",
  ":-webkit-any(%)",
  ":-moz-any(%)",
  ":not(p :is(i,:has(%)))",
]

// Compiles the same items as the components `m` and `n`.
fn sheet_of_two(take items: List<Item>) -> Sheet {
  compile([Component { name: "m", items }, Component { name: "n", items }])
}

fn expect_names(sheet: Sheet, names: [Text]) {
  var expected = List<Text>()
  for component in ["m", "n"] {
    for name in names {
      expected.push_unique("{component} {name} {component}__{name}")
      expect sheet.class_name(component, name) == "{component}__{name}"
    }
  }

  expect sheet.names.map((local, name) => "{local.component} {local.name} {name}") == expected
}

// Checks the selectors of both components, merged or not. A `$` stands for the component's prefix.
fn expect_selectors(sheet: Sheet, selectors: Str) {
  found = sheet.css.replace(`{top:0}`, ",").trim_suffix(",")
  expected = "{selectors.replace("$", "m__")},{selectors.replace("$", "n__")}"
  expect Set.of(found.split(',').list()) == Set.of(expected.split(',').list())
}

test "a local class is listed once, under the name in the CSS, wherever it stands" {
  place = each(places)
  sibling = if place.starts_with("::") { "%+&" } else { "&+%" }  // A pseudo-element comes last.
  for first in classes {
    for second in classes {
      inner = rule(sibling.replace("%", ".{second.written}"), [top])
      expect_names(sheet_of_two([rule(place.replace("%", ".{first.written}"), [inner])]), [
        first.name,
        second.name,
      ])
    }

    sheet = sheet_of_two([rule(place.replace("%", ".{first.written}"), [top])])
    expect_selectors(sheet, place.replace("%", ".${first.escaped}"))
  }
}

test "a global class is neither listed nor renamed, and the next class is local again" {
  place = each(places.filter(text => not text.starts_with("p,")))
  written = each(place.replace("%", ":global(.g)"), ":global({place.replace("%", ".g")})")
  next = if place.starts_with("::") { ":not(%)" } else { " %" }
  sheet = sheet_of_two([rule(written + next.replace("%", ".a"), [top])])
  expect_names(sheet, ["a"])
  expect_selectors(sheet, place.replace("%", ".g") + next.replace("%", ".$a"))
}

test "a suffix makes a class of its own, wherever it stands" {
  place = each(places.filter(text => not text.starts_with("p,")))
  for parent in classes {
    nested = rule(place.replace("%", `&\/y`), [top])
    sheet = sheet_of_two([rule(".{parent.written}", [rule("&-x", [nested])]), rule(".a-x", [])])
    expect_names(sheet, [parent.name, "{parent.name}-x", "{parent.name}-x/y", "a-x"])
    expect_selectors(sheet, place.replace("p%", "p:is(%)").replace("%", ".${parent.escaped}-x\\/y"))
  }
}

test "a suffix is local just where its parent is" {
  sheet = sheet_of_two([rule(".a, :global(.g), #b, p", [rule(each("&-x", ":global(&-x)"), [top])])])
  expect_names(sheet, ["a", "a-x"])
  expect_selectors(sheet, ".$a-x,.g-x,#b-x,p-x")
}

test "`:current()` and `::cue-region()` hold selectors, whose classes are local" {
  expect css_of([rule(".a", [rule(":current(&, .b)", [top])])]) == `:current(.c__a,.c__b){top:0}`
  expect css_of([rule("::cue-region(.a)", [top])]) == `::cue-region(.c__a){top:0}`
}

test "text that only looks like a class is left alone" {
  written = each(`[class=".a"]`, "[class~=a]", `#b\.a`, `p\.a`, ":unknown(.a)")
  sheet = sheet_of_two([rule(written, [top])])
  expect_names(sheet, [])

  // The two components' rules merge.
  expect sheet.css == written + `{top:0}`
}

test "a class or an `&` in an unknown pseudo-class is neither replaced nor listed" {
  sheet = sheet_of([rule(".a", [rule(":has-slotted(.b, &)", [top])])])
  expect sheet.css == `.c__a :has-slotted(.b,&){top:0}` and sheet.names.values() == ["c__a"]
}

type Wrapper = rule | mixin | screen | print

test "a class is listed whatever it's nested in" (levels: List<(Wrapper, u8)>) {
  var items = List<Item>(), names = List<Text>()
  for (wrapper, pick) in levels {
    picked = classes[Int(pick) % classes.size]
    items.push(rule(".{picked.written}", []))
    names.push(picked.name)
    items = [
      match wrapper {
        :rule => rule("p", items)
        :mixin => mixin(items)
        :screen | :print => media(wrapper.name, items)
      },
    ]
  }

  expect_names(sheet_of_two(items), names)
}

fn add_classes(edit found: Set<Text>, items: [Item], component: Str) {
  for item in items {
    match item {
      :declaration(_) | :keyframes(_, _) => {}
      :mixin(inner) | :media(_, inner) | :supports(_, inner) | :container(_, inner) =>
        add_classes(edit found, inner, component)
      :rule(list, inner) => {
        for class in ["a", "b"] {
          if list.contains(".{class}") { found.add("{component} {class} {component}__{class}") }
        }

        add_classes(edit found, inner, component)
      }
    }
  }
}

test "the name map lists the source's classes, and no others" (seed: u64) {
  components = random_components(seed)
  var written = Set<Text>()
  for component in components { add_classes(edit written, component.items, component.name) }

  listed = compile(components).names.map((class, name) => "{class.component} {class.name} {name}")
  expect listed.sorted() == written.keys().sorted()
}
