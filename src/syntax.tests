import scan

test tidy {
  "  1px \n solid\tred "              => "1px solid red"
  "rgb( 1 , 2 , 3 )"                  => "rgb(1,2,3)"
  "calc( 1px  +  (2px * 3) ) auto"    => "calc(1px + (2px * 3)) auto"
  `"a  ;}!/*" , 'it\'s'`              => `"a  ;}!/*",'it\'s'`
  "url(data:image/png;base64,/*A==)"  => "url(data:image/png;base64,/*A==)"
  `url( "a ).png" ) [full-start] 1fr` => `url("a ).png") [full-start] 1fr`
  `url( a\).png )`                    => `url( a\).png )`
  `a\;b\ `                            => `a\;b\ `
  "if(media(print): 1; else: 2)"      => "if(media(print): 1; else: 2)"
  ""                                  => ""
}

test "a value that could reach past its declaration is refused" {
  value = each(
    "red;margin:0",
    "red}",
    "a\{",
    "red !important",
    "f(",
    "f)",
    "[a",
    "(]",
    "[)",
    "a\\",
    "a/*",
    "\"a",
    "'a\nb'",
    "'a\\'",
  )
  expect tidy(value) fails Invalid { .. }
}

test "an address can't hide a declaration from the check" {
  // A browser ends the first two at their first `)`, and doesn't take the others for addresses.
  value = each(
    "url(a'b);top:0;x:url(')",
    `\75rl(a'b);top:0;x:f(')`,
    "#url(/*)",
    "1url([)",
    "\u{0}url(/*)",
  )
  expect tidy(value) fails Invalid { .. }
}

test "tidying twice changes nothing more" (text: Text) {
  once = tidy(text) catch _ { return }
  expect tidy(once) == once
}

test identifier {
  "date-picker" => "date-picker"
  "sm:w-1/2"    => `sm\:w-1\/2`
  "2xl"         => `\32 xl`
  "-1"          => `-\31 `
  "-"           => `\-`
  "größe"       => "größe"
}

test "any name reads back as itself" (name: Text) {
  if name.is_empty() { return }
  written = identifier(name)
  var input = scan.new(written)
  expect read_identifier(edit input, "a name") == name.replace("\u{0}", "\u{fffd}")
  expect input.is_at_end()
}

test "an escape that isn't a character's is read as the replacement character" {
  var input = scan.new(each(`\0`, `\d800`, `\110000`))
  expect read_name(edit input) == "\u{fffd}"
}

test "an identifier can't be empty or start like a number" {
  var input = scan.new(each("", "1a", "-1", "-", ".a"))
  expect read_identifier(edit input, "a name") fails Invalid { .. }
}

test "any text makes a single string" (text: Text) {
  written = string(text)
  var input = scan.new(written)
  expect read_string(edit input) == written and not written.has('<')
  expect unquoted(written) == text.replace("\u{0}", "\u{fffd}")
}

test "a string goes on past any line break that's escaped, and no other" {
  line_break = each("\n", "\r\n", "\r", "\u{c}")
  expect tidy("'a\\{line_break}b'") == "'a\\{line_break}b'"
  expect tidy("'a{each("", "\\\\", "\\{line_break}")}{line_break}b'") fails Invalid { .. }
}

// Each has a `%` where a token can stand. An escape at its end may take one of the two spaces.
const places: List<Text> = [
  "%", "a %", "1px,%  b", "var(--c, f(%))", "if(a: b; else:%)", "'a'%/[a]",
]

test "a keyword is found wherever it stands, however each character is spelled" (ways: [u8; 11]) {
  var spelled = ""
  for at, byte in "revert-rule".bytes {
    c = "{Char(byte)}"
    spelled.add(match ways[at] % 5 {
      0 => c
      1 => c.upper_ascii()
      2 => "\\{Int(byte).hex(1)} "
      3 => "\\{Int(c.upper_ascii()[0]).hex(6)}"
      else => if c == "e" { c } else { "\\{c}" }  // `\e` would be a number.
    })
  }

  for place in places {
    expect has_keyword(tidy(place.replace("%", spelled)), "revert-rule")
  }
}

test "text that only looks like a keyword isn't one" {
  token = each(`"%"`, `'a\' %'`, "url(%)", "URL( a,% )", `url("%")`, "--%", "%s", "1%", "#%", "%()")
  value = each(places).replace("%", token).replace("%", "revert-rule")
  expect not has_keyword(tidy(value), "revert-rule")
}

test "a broken token hides no keyword that follows it" {
  broken = each("'revert-rule\n", "revert-rule\\\n", "url(a b)")
  expect not has_keyword(each(broken, broken.trim()), "revert-rule")
  expect has_keyword("{broken} revert-rule", "revert-rule")
}

test "any text can be searched for a keyword, tidied or not" (text: Text) {
  found = has_keyword(text, "a")
  value = tidy(text) catch _ { return }
  expect has_keyword(value, "a") == found
}
