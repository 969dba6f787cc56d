# Notes

## Open questions about the spec
- **What may a declaration pass?** SPEC.md says that it never moves past another that could set the same property at equal specificity. That's taken strictly: it holds even if the two have the same value, if only one is `!important`, or if their media conditions exclude each other. The one exception is the merge itself, where two equal bodies become one.
- **Is there a text format?** SPEC.md speaks of typed lengths and colors, so components are Stet values, and a mixin is a list that a function can build. Only selectors, media queries and keywords are text.
- **Whose nesting?** "Expands parent selectors" is read as in Sass: `.a, #b { & p {…} }` gives `.a p,#b p`, each with its own specificity. A browser's native nesting would give both the specificity of `#b p`.
- **Should a sheet's size or depth be limited?** Only merges and parentheses are, since components are taken to be trusted code. Nested lists multiply, so a rule can expand past the 8,192 simple selectors that Chrome reads, and it isn't split. A limit would refuse such a rule, and items that are nested deep enough to overflow the stack.
- **Should a negated media query work before Level 4?** `not all and (hover)` is always written as `(not (hover))`, which Safari only reads from 16.4. It could be kept as written where it isn't nested in another.
- **Should an unknown pseudo-class's arguments be refused?** They're copied as text, so a class, a `:global(…)` or an `&` there isn't replaced. Refusing them would also refuse `::view-transition-group(.card)`, where `.card` isn't an element's class.

## Rules that must always hold
1. Merging never changes how a page looks. A declaration never moves past another that could set the same property at equal specificity, shorthands included.
2. One component's local class never gets the same emitted name as another's, and each emitted name is a single class in a class attribute.
3. The name map lists every local class exactly once, under the name that the CSS uses.
4. A nested rule applies just where its parents' selectors and all of its media conditions say.
5. A selector or a value that can't be read is refused. A typo never spills into the rules around it.

## Other rules that a user would notice
- Two rules merge only if their declarations are the same, in the same order, under the same media conditions. The later moves up if it can, and otherwise the earlier moves down.
- A merge never gives a rule more than 8,192 bytes of selectors, since Chrome ignores what follows that many simple selectors. The next rule with that body starts another.
- A property that src/property_table.stet doesn't know could set anything, as `all` could. A logical property could be any of the physical ones in its family. A vendor prefix is ignored.
- A selector whose specificity browsers may disagree on, such as `:-webkit-any(…)`, ties with every other.
- A rule isn't merged unless all of its selectors have worked in every major browser since 2022. src/portability.stet lists those.
- Declarations after a nested rule stay after it. Repeated declarations are kept, since they may be fallbacks.
- A rule with no declarations, or under conditions that can't hold together (`print` inside `screen`), is left out. Its classes are still in the name map.
- An `&` that doesn't start its compound, as in `a&`, is written with `:is(…)`.
- In `:not(&)` and the like, all the parents go in one list. `:host(&)`, `:host-context(&)` and `::slotted(&)` take no list, so they give a selector for each parent.
- A selector is refused if, once `&` is expanded, it has a pseudo-element in parentheses, a `:has()` inside another, or a list or a combinator in `:host()`, `:host-context()` or `::slotted()`.
- Only classes in selectors are local. Ids, animation names, custom properties and the arguments of a pseudo-class that the package doesn't know are left as they are.
- A local class with escaped white space in it, such as `.a\ b`, is refused, since no element can have that class.
- `:global(.card__root)` is allowed, and styles that component's class from outside.
- Two components can't have the same name. Names that differ only in case are different, so a page mustn't be in quirks mode.
- The media types are `all`, `screen` and `print`. `only` is dropped, and `not screen and (hover)` is written as `(not (hover)),print`, which needs Media Queries Level 4.
- Selectors, queries and values can't hold comments, and selectors can't have namespaces or a pseudo-class `:url(…)`. A value can't have `{`, `}` or `!` outside a string or an address.
- A selector's parentheses nest at most 256 deep, counting those that its `&` brings.
- A float that isn't finite is written as `NaN` or `Infinity`, which a browser doesn't take for a number.
- A length has six decimal places, and a zero keeps its unit. Scaling one past about 9 trillion panics. Opacity is rounded to 255ths.
