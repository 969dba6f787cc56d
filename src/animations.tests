test parse_offsets {
  "from"               => "from"
  " TO ,\n50% , From"  => "to,50%,from"
  "0%,100%,100.0%,-0%" => "0%,100%,100.0%,-0%"
  "12.5%,.5%,+5%,1E1%" => "12.5%,.5%,+5%,1e1%"
}

test "a bad offset is refused, wherever it is in its list" {
  bad = each(
    "",
    "%",
    "0",
    "50",
    "101%",
    "100.001%",
    "-1%",
    "1e3%",
    "5.%",
    "5.e1%",
    "50 %",
    "nan%",
    "to%",
    "from to",
    "50%\{",
  )
  expect parse_offsets(each("#", "from,#", "#,to").replace("#", bad)) fails Invalid { .. }
}

test "a name is an identifier with no escapes" {
  expect parse_name(
    each("spin", "In", "-a", "--a", "_1", "größe", "ease-up", "from", "end")
  ) succeeds
  expect parse_name(
    each("", "a b", " a", "1a", "-1", "-", `\61`, `"a"`, "a,b", "a\{")
  ) fails Invalid { .. }
}

test "no keyword of `animation` is a name, in any letter case" {
  keywords = """
    auto linear ease ease-in ease-out ease-in-out step-start step-end infinite normal reverse
    alternate alternate-reverse none forwards backwards both running paused initial inherit unset
    revert revert-layer revert-rule default
    """

  for keyword in keywords.words() {
    expect parse_name(keyword) fails Invalid { .. }
    expect parse_name(keyword.upper_ascii()) fails Invalid { .. }
  }
}
