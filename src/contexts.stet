// Tracks the selectors and conditions around an item, and writes them as the sheet will have them.

import ../nested_css { Problem, Subject }
import ./container_queries
import ./expressions { Expression }
import ./feature_tests
import ./flat { FlatSelector }
import ./media_queries { Device, MediaQuery, any_holds }
import ./names { ComponentName }
import ./nesting
import ./portability
import ./selectors { Selector }
import ./specificity

// What surrounds an item. Its selectors still have their local classes, which `&-active` may
// lengthen, and `emitted` has the same selectors as they go in the sheet. `defined` has all of the
// component's animations, since a value may name one before its definition.
pub data Context {
  component: ComponentName,
  defined: Frozen<Set<Text>>,
  selectors: List<Selector> = [],
  emitted: List<FlatSelector> = [],
  media: List<MediaQuery> = media_queries.everywhere,
  feature_tests: List<Expression> = [],
  container_heads: List<Text> = [],
}

// Returns the context at the top of a component.
pub fn Context.new(component: ComponentName, take defined: Set<Text>) -> Context {
  Context { component, defined: Frozen.of(defined) }
}

pub fn Context.problem(self, subject: Subject, text: Str, why: Str) -> Problem {
  Problem { component: @component, subject, text, why }
}

pub fn inside_rule(written: Str, outer: Context) -> Context fails Problem {
  claim if succeeds {
    result == Context { ..outer, selectors: result.selectors, emitted: result.emitted }
  }

  claim if succeeds {
    result.selectors == nesting.expand(selectors.parse(written), outer.selectors)
  }

  claim if succeeds {
    result.emitted.size == result.selectors.size and every at, selector in result.selectors {
      result.emitted[at] == emit(selector, outer.component)
    }
  }

  expanded = nesting.expand(selectors.parse(written), outer.selectors) catch e {
    fail outer.problem(:selector, written, e.why)
  }

  emitted = expanded.map(selector => emit(selector, outer.component))
  Context { ..outer, selectors: expanded, emitted }
}

fn emit(selector: Selector, component: ComponentName) -> FlatSelector {
  // What the merge is told is true of the very selector that's written in the sheet.
  claim if names.renamed(selector, component) returns tree {
    names.is_renamed(tree, selector, component)
      and result.text == selectors.write(tree)
      and specificity.agrees(result.specificity, specificity.weight(tree))
      and result.is_portable == portability.is_portable(tree)
  }

  renamed = names.renamed(selector, component)
  FlatSelector {
    text: selectors.write(renamed),
    specificity: specificity.of(renamed),
    is_portable: portability.is_portable(renamed),
  }
}

pub fn inside_media(written: Str, outer: Context) -> Context fails Problem {
  claim if succeeds { result == Context { ..outer, media: result.media } }
  claim if succeeds {
    every device: Device {
      any_holds(result.media, device)
        == (any_holds(outer.media, device) and any_holds(media_queries.parse(written), device))
    }
  }

  inner = media_queries.parse(written) catch e { fail outer.problem(:media, written, e.why) }
  Context { ..outer, media: media_queries.combine(outer.media, inner) }
}

pub fn inside_supports(written: Str, outer: Context) -> Context fails Problem {
  claim if succeeds {
    result == Context { ..outer, feature_tests: result.feature_tests }
      and result.feature_tests == outer.feature_tests + [feature_tests.parse(written)]
  }

  inner = feature_tests.parse(written) catch e { fail outer.problem(:feature_test, written, e.why) }

  Context { ..outer, feature_tests: outer.feature_tests + [inner] }
}

pub fn inside_container(written: Str, outer: Context) -> Context fails Problem {
  claim if succeeds {
    result == Context { ..outer, container_heads: result.container_heads }
      and result.container_heads
        == outer.container_heads + [container_head(container_queries.parse(written))]
  }

  inner = container_queries.parse(written) catch e {
    fail outer.problem(:container, written, e.why)
  }

  Context { ..outer, container_heads: outer.container_heads + ["@container {inner}"] }
}

// Returns the heads of the blocks that go around what's written here, outermost first. Container
// queries aren't combined, since each may ask a different container.
pub fn Context.heads(self) -> List<Text> {
  claim result == heads_around(self)

  var heads = List<Text>()
  if media_queries.write(@media) is some(list) { heads.push("@media {list}") }
  if not @feature_tests.is_empty() {
    heads.push("@supports {feature_tests.all_of(@feature_tests)}")
  }

  heads + @container_heads
}

// The media conditions go outermost, then all the feature tests, and then each container query.
pub spec fn heads_around(context: Context) -> [Text] {
  (if media_head(context) is some(head) { [head] } else { [] })
    + (if context.feature_tests.is_empty() { [] } else { [supports_head(context)] })
    + context.container_heads
}

// Only claims call these three. They're ordinary functions because the proofs in flatten.stet don't
// go through if a `spec fn` formats the text.
fn media_head(context: Context) -> Text? { "@media {try media_queries.write(context.media)}" }

fn supports_head(context: Context) -> Text {
  "@supports {feature_tests.all_of(context.feature_tests)}"
}

fn container_head(query: Str) -> Text { "@container {query}" }
