fn reason(text: Str) -> Text {
  check(selectors.parse(text)) catch e { return e.why }
  "usable"
}

// All but the first have two faults.
test reason {
  ":host(:is(a, b)) :has(:not(a b))::before" => "usable"
  ":host(:is(::before, a b))"                => "`:host()` can't hold a list or a combinator"
  ":not(::slotted(a b))"                     => "`::slotted` would be in parentheses, where it matches nothing"
  "::before :not(::after)"                   => "`::after` would be in parentheses, where it matches nothing"
  "::before a, :not(::after)"                => "a combinator can't come after `::before`"
}
