test "local classes are renamed at any depth, and each is listed once" {
  var names = Names.new()
  written = `.a:global(.b) #c:not(.d, :has(.a)) [class=".e"]`
  parsed = selectors.parse(written)
  names.add_classes(parsed, "card")
  expect selectors.write(renamed(parsed[0], "card"))
    == `.card__a.b #c:not(.card__d,:has(.card__a)) [class=".e"]`
  listed = names.emitted.map((class, name) => "{class.component} {class.name} {name}")
  expect listed == ["card a card__a", "card d card__d"]
}

test "a component's name has only a name's characters, and can't blur into the separator" {
  expect is_component_name(each("Button", "date_picker", "_größe-2"))
  expect not is_component_name(each("", "a b", "a__b", "a_"))
}
