test "ordinary selectors are portable" {
  text = each(
    "*",
    "a.b#c[d=e i] > p",
    "a:hover::before",
    "a:after",
    ":not(.a, :is(b, :focus))",
    "li:nth-child(2n)",
  )
  expect is_portable(selectors.parse(text)[0])
}

test "a selector that some browser would drop isn't portable" {
  text = each(
    "::-moz-placeholder",
    "a:hovr",
    ":has(a)",
    "[a=b s]",
    ":not(:-moz-focusring)",
    ":not(::before)",
    "::before:hover",
    "::before a",
    ":hover()",
    "::before()",
    ":not",
    ":nth-child",
    ":nth-child(1 of a)",
  )
  expect not is_portable(selectors.parse(text)[0])
}

test "one part that some browser would drop counts wherever it stands" {
  part = each(":-moz-focusring", ":has(a)", ":user-invalid", "::-webkit-scrollbar", "[a=b s]")
  place = each("% a", "a % b", "a > b%", "%::before", ":not(a, %)", ":not(% a)", ":not(a b%)")
  expect not is_portable(selectors.parse(place.replace("%", part))[0])
}

test "no portable selector starts like a custom property, however it's spelled" {
  name = each("a", "-a", "a--b", "--", "--a", `\--a`, `\2d\2d a`, ":global(--a)")
  selector = selectors.parse("{name}{each(":hover", " :hover", "::before", " > b", "")}")[0]
  is_dashed = selectors.write(selector).replace("\\", "").starts_with("--")
  expect is_portable(selector) == not is_dashed
}
