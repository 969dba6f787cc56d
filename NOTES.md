# Notes

## Open questions about the spec
None.

## Rules that must always hold
1. Merging and joining never change how a page looks, whatever the conditions. A declaration never moves past another that could set the same property at equal specificity, shorthands included.
2. A declaration applies just where its parents' selectors say and all of its conditions hold. Merging and joining leave every selector with just the declarations that it had.
3. One component's local class or animation never gets the same emitted name as another's, and each emitted class is a single class in a class attribute.
4. The name map lists every local class exactly once, and the animation map every local animation, under the name that the CSS uses. That includes those in an empty rule, or under conditions that can't hold.
5. A name that a component defines always plays that component's frames, from its last definition that applies.
6. A selector, a condition or a value that can't be read is refused. A typo never spills into the rules around it.
7. No merge puts a selector that some browser would drop with selectors from a different list, or gives a rule more than 8,192 bytes of selectors.
8. Joining never makes a sheet longer than merging alone does.

## Other rules that a user would notice
These are the ones that neither SPEC.md nor README.md gives.

### The sheet
- The first mistake in the source is the one that's reported.
- Components whose names differ only in case are different, so a page mustn't be in quirks mode.
- A rule with no declarations is left out. So is a rule or an animation under conditions that can't hold together, such as `print` inside `screen`, and a block with nothing left in it.
- Declarations after a nested rule or a condition stay after it, unless they're joined with an earlier rule. Even a condition that only holds an animation cuts a body in two, though an animation alone doesn't.
- A repeated declaration is kept, since it may be a fallback.
- Neighbors share the outer blocks that they have in common, even the last rule and the first animation.
- Only merges and a selector's parentheses are limited in size or depth. The parentheses nest at most 256 deep, counting those that an `&` brings. Nested lists multiply, so a rule can expand past the 8,192 simple selectors that Chrome reads, and it isn't split.

### Selectors
- Nesting is as in Sass: `.a, #b { & p {…} }` gives `.a p,#b p`, each with its own specificity.
- An `&` that doesn't start its compound, as in `a&`, is written with `:is(…)`.
- In `:not(&)` and the like, all the parents go in one list. `:host(&)`, `:host-context(&)` and `::slotted(&)` take no list, so they give a selector for each parent.
- A selector is refused if, once `&` is expanded, it has a pseudo-element in parentheses, a `:has()` inside another, or a list or a combinator directly in `:host()`, `:host-context()` or `::slotted()`. There, a combinator also counts if it's reached through just `:is()`, `:where()` and `:not()`, at any depth.
- The arguments of a pseudo-class that the package doesn't know are copied as text, so a class, a `:global(…)` or an `&` there isn't replaced.
- Ids and custom properties are global. `:global(.card__root)` styles that component's class from outside.
- A local class with escaped white space in it, such as `.a\ b`, is refused, since no element can have that class.
- A selector can't have a namespace or a pseudo-class `:url(…)`.

### Values
- Selectors, conditions and values can't hold comments. A value, even in a condition, can't have `{`, `}` or `!` outside a string or an address.
- A float that isn't finite is written as `NaN` or `Infinity`, which a browser doesn't take for a number.
- A length has six decimal places, and a zero keeps its unit. Scaling one rounds a half to the even digit, and panics past about 9 trillion. Opacity is rounded to 255ths.

### Conditions
- The media types are `all`, `screen` and `print`. `only` is dropped. A negated query is always rewritten, `not screen and (hover)` as `(not (hover)),print`, which needs Media Queries Level 4.
- Nested media queries are sorted, and lose their repeats. Among feature tests, and among container queries, the outer comes first and repeats are kept. Two sets of conditions are the same if they're written the same in the sheet.
- Nothing in a condition is renamed, not even a class in `selector(…)`.
- In a feature test or a container query, `and` mixed with `or` without parentheses is refused, at any depth. So are `not(`, `and(` and `or(` with no space, which a browser reads as functions. The space in `(--x: )` is kept.
- A container query that's a name alone or a list with commas is refused. So is a name that CSS reserves, such as `none`.

### Merging and joining
- The order is strict. A declaration doesn't pass a competitor even if the two have the same value, if only one is `!important`, or if their conditions exclude each other.
- A property that src/property_table.stet doesn't know could set anything, as `all` could. A logical property could be any of the physical ones in its family. A vendor prefix is ignored.
- Bodies are equal if they have the same declarations in the same order. To merge, the later rule moves up if it can, and otherwise the earlier moves down.
- A merge stops at 8,192 bytes of selectors, since Chrome ignores what follows that many simple selectors, and the next rule with that body starts another. A rule whose own list is longer doesn't even merge with a copy of itself, though the two may be joined.
- A selector counts as one that some browser would drop unless it has worked in every major browser since 2022. src/portability.stet lists those that have.
- Lists are the same for joining if they have the same emitted selectors in the same order, even ones that only some browsers know.
- To join, first each rule moves up to the one before it with its selectors, if it can. Then each that's left moves down to the next one. A rule moves whole, no other rule makes way for it, and two rules never meet at a third place. So `.a{top:0}.b{left:1px}.c{top:1px}.a{left:0}` stays as it is.
- Equal bodies merge first, and then rules are joined. If any were, the whole sheet is merged once more. Rules that this leaves with the same selectors aren't joined again.

### Animations
- An animation with no frames, and a frame with no declarations, are still written.
- An offset is `from`, `to` or a percentage from 0% to 100%. A frame's declarations can't be `!important`.
- A name is a CSS identifier with no escapes, and is case-sensitive. One that `animation` could read as a keyword, in any letter case, is refused, and that includes `auto` and `default`.
- A name is replaced even if the property has a vendor prefix, or no definition applies. It may be bare, quoted, in the fallback of `var()`, `env()` or `attr()`, or in a branch of `if()`, but not in another function, as `end` is in `steps(2, end)`. A quoted name stays quoted.
