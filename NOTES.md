# Notes

## Open questions about the spec
None.

## Rules that must always hold
1. Merging and joining never change how a page looks, whatever the conditions. A declaration never moves past another that could set the same property at equal specificity, shorthands included.
2. One component's local class never gets the same emitted name as another's, and each emitted name is a single class in a class attribute.
3. The name map lists every local class exactly once, under the name that the CSS uses.
4. A declaration applies just where its parents' selectors say and all of its conditions, of every kind, hold.
5. A selector, a condition or a value that can't be read is refused. A typo never spills into the rules around it.
6. A name that a component defines always plays that component's frames, from its last definition that applies. Two components' animations never collide.
7. The animation map lists every local animation exactly once, even if its conditions can't hold.
8. Joining leaves every selector with just the declarations that it had, under the same conditions.
9. Joining never makes a sheet longer than merging alone does.
10. No merge puts a selector that some browser would drop with selectors from a different list, or gives a rule more than 8,192 bytes of selectors.

## Other rules that a user would notice
- The order is strict. A declaration doesn't pass a competitor even if the two have the same value, if only one is `!important`, or if their conditions exclude each other. The one exception is the merge itself, where two equal bodies become one.
- There's no text format. Components are Stet values, and a mixin is a list that a function can build. Only selectors, conditions, offsets and keywords are text.
- Nesting is as in Sass: `.a, #b { & p {…} }` gives `.a p,#b p`, each with its own specificity.
- Only merges and a selector's parentheses are limited in size or depth. Nested lists multiply, so a rule can expand past the 8,192 simple selectors that Chrome reads, and it isn't split.
- Two rules merge only if their declarations are the same, in the same order, under the same conditions of every kind. The later moves up if it can, and otherwise the earlier moves down.
- A merge stops at 8,192 bytes of selectors, since Chrome ignores what follows that many simple selectors. A selector counts once, however many rules bring it. The next rule with that body starts another. A rule whose own list is longer than that doesn't even merge with a copy of itself, though the two may be joined.
- A property that src/property_table.stet doesn't know could set anything, as `all` could. A logical property could be any of the physical ones in its family. A vendor prefix is ignored.
- A selector whose specificity browsers may disagree on, such as `:-webkit-any(…)`, ties with every other.
- Unless all of a rule's selectors have worked in every major browser since 2022, it only merges with a rule that has the same emitted selectors, in the same order. src/portability.stet lists those that have.
- Declarations after a nested rule stay after it, unless their rule is joined with an earlier one. Repeated declarations are kept, since they may be fallbacks.
- A rule with no declarations, or under conditions that can't hold together (`print` inside `screen`), is left out. Its classes are still in the name map.
- An `&` that doesn't start its compound, as in `a&`, is written with `:is(…)`.
- In `:not(&)` and the like, all the parents go in one list. `:host(&)`, `:host-context(&)` and `::slotted(&)` take no list, so they give a selector for each parent.
- A selector is refused if, once `&` is expanded, it has a pseudo-element in parentheses, a `:has()` inside another, or a list or a combinator in `:host()`, `:host-context()` or `::slotted()`. There, a combinator also counts if it's reached through `:is()`, `:where()` or `:not()`, at any depth. A list in those three doesn't, and nor does a combinator in another pseudo-class, such as `:has()`.
- A selector is refused if, once `&` is expanded, a combinator, a class, an id or an attribute comes after a pseudo-element, outside parentheses. A pseudo-element is any name with two colons, or `:before`, `:after`, `:first-line` or `:first-letter`.
- Only classes in selectors and the animations that a component defines are local. Ids, container names and custom properties are left as they are.
- The arguments of a pseudo-class that the package doesn't know are copied as text, so a class, a `:global(…)` or an `&` there isn't replaced.
- A local class with escaped white space in it, such as `.a\ b`, is refused, since no element can have that class.
- `:global(.card__root)` is allowed, and styles that component's class from outside.
- Two components can't have the same name. Names that differ only in case are different, so a page mustn't be in quirks mode.
- The media types are `all`, `screen` and `print`. `only` is dropped. A negated query is always rewritten, `not screen and (hover)` as `(not (hover)),print`, which needs Media Queries Level 4.
- Selectors, conditions and values can't hold comments, and selectors can't have namespaces or a pseudo-class `:url(…)`. A value, even in a condition, can't have `{`, `}` or `!` outside a string or an address.
- A selector's parentheses nest at most 256 deep, counting those that its `&` brings.
- A float that isn't finite is written as `NaN` or `Infinity`, which a browser doesn't take for a number.
- A length has six decimal places, and a zero keeps its unit. Scaling one past about 9 trillion panics. Opacity is rounded to 255ths.

### Joining
- Rules are joined if they have the same emitted selectors, in the same order, under the same conditions of every kind. They may be far apart, come from different components or have selectors that only some browsers know. Lists that only overlap stay apart.
- A rule that uses `revert-rule` is never joined, and the others are joined past it on the usual terms. It may still merge. The keyword counts in any property, in any letter case, with escapes, and anywhere in a value but a string, an address or a function's name.
- First each rule moves up to the one before it with its selectors, if it passes no competitor. Then each that's left moves down to the next one, on the same terms. Otherwise they stay apart, since rule 1 comes first.
- Two rules that can't reach each other aren't joined at a third place. So `.a{top:0}.b{left:1px}.c{top:1px}.a{left:0}` stays as it is, though both `.a` could stand between `.b` and `.c`.
- A rule moves whole, and no other rule is moved to make way for it. The joined declarations keep their order, and repeats are kept.
- Equal bodies merge first, and then rules are joined. If any were, the whole sheet is merged once more. Rules that this leaves with the same selectors aren't joined again.
- A block that's left with nothing in it isn't written.

### Feature tests and container queries
- Around a rule, the combined media conditions are outermost, then one `@supports` that joins its feature tests with `and`, then one `@container` for each query. Within a kind, the outer comes first, and repeats are kept.
- Two sets of conditions are the same if they're written the same in the sheet. So the order of nesting matters among feature tests and among container queries, but not between kinds.
- Neighbors share the outer blocks that they have in common. So do the last rule and the first animation.
- Their text is compacted, and nothing in it is renamed, not even a class in `selector(…)`. The space in `(--x: )` is kept.
- The value in `style(--x: a, b)` is compacted just as a declaration's is, to `a,b`, so it matches what a component sets.
- `and` mixed with `or` without parentheses is refused, at any depth. So are `not(`, `and(` and `or(` with no space, which a browser reads as functions.
- A container query has an optional name and one condition. A name alone, a list with commas, and a name that CSS reserves, such as `none`, are refused.
- A container query that starts with a function is refused as a name with no space after it, unless that's `style`, `scroll-state` or `anchored`, in any letter case.

### Animations
- An animation doesn't split the body that it sits in. A condition does, even one that only holds an animation.
- Animations are written after all rules, in source order, each under the media conditions and feature tests around it. One whose conditions can't hold is left out. One inside a container query is refused.
- Of definitions with the same name and conditions, only the last is written, in its own place.
- Frames keep their order. Neither they nor animations are ever merged or joined. An animation with no frames, and a frame with no declarations, are still written.
- An offset is `from`, `to` or a percentage from 0% to 100%. A frame can't hold `!important`, a rule, a condition or an animation.
- A name is a CSS identifier with no escapes, and is case-sensitive. One that `animation` could read as a keyword, in any letter case, is refused, and that includes `auto` and `default`.
- In `animation` and `animation-name`, with or without a vendor prefix, each name that the component defines anywhere is replaced, even where no definition applies. It may be bare, quoted, in the fallback of `var()`, `env()` or `attr()`, or in a branch of `if()`. A quoted name stays quoted.
- Other names, other properties and the arguments of other functions, such as the `end` in `steps(2, end)`, stay as written. So a custom property has to be given the emitted name.
