// Checks that nested media conditions hold just where all of them do, on every kind of device.

import nested_css { media, rule }
import ./browser { is_true }
import ./helpers { css_of, top }

data Device { is_screen: Bool, has_a: Bool, has_b: Bool }

// Each form of query, and whether it holds.
fn Device.forms(self) -> List<(Text, Bool)> {
  [
    ("all", true),
    ("not all", false),
    ("only screen", @is_screen),
    ("PRINT", not @is_screen),
    ("not print", @is_screen),
    ("not screen", not @is_screen),
    ("(a)", @has_a),
    ("not (b)", not @has_b),
    ("(b) and (a)", @has_a and @has_b),
    ("(a) or (b)", @has_a or @has_b),
    ("not ((a) or (b))", not (@has_a or @has_b)),
    ("screen and not (a)", @is_screen and not @has_a),
    ("not all and (a)", not @has_a),
    ("not print and not (b)", @is_screen or @has_b),
    ("not screen and (a) and (b)", not (@is_screen and @has_a and @has_b)),
    ("print, (b)", not @is_screen or @has_b),
    ("not screen, (a)", not @is_screen or @has_a),
    ("(a), all", true),
  ]
}

fn Device.has(self, term: Str) -> Bool {
  match term {
    "screen" => @is_screen
    "print" => not @is_screen
    "a" => @has_a
    "b" => @has_b
    else => panic("the model doesn't know {term}")
  }
}

fn Device.applies(self, css: Str) -> Bool {
  block = css.strip_prefix("@media ") else return css == `p{top:0}`
  queries = block.trim_suffix(`{p{top:0}}`).split(',')
  queries.map(query => is_true(query, term => @has(term))).has(true)
}

test "a rule inside two media conditions applies just where both hold" {
  device = Device {
    is_screen: each(false, true),
    has_a: each(false, true),
    has_b: each(false, true),
  }

  for (outer, outer_holds) in device.forms() {
    for (inner, inner_holds) in device.forms() {
      css = css_of([media(outer, [rule("p", [media(inner, [top])])])])
      expect (outer, inner, device.applies(css)) == (outer, inner, outer_holds and inner_holds)
    }
  }
}
