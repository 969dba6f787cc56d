# Reviews

## 2027-01-07, at 047c084
There was no browser to try, so the sheets below were seen, but what a browser does with them comes from knowledge of CSS.

### Bugs, worst first
**1. Joining changes what `revert-rule` does, and so how a page looks.**
- Input: component `c` has `rule(".a", [set("color", "red")])` and then `rule(".a", [set("color", "revert-rule")])`.
- Right answer: `.c__a{color:red}.c__a{color:revert-rule}`, as it was before joining was added. `revert-rule` takes the value that the property would have without the rule that it's in, so the element is red. NOTES.md's first rule is that joining never changes how a page looks, and the package already reserves this keyword.
- It gave `.c__a{color:red;color:revert-rule}`. The red is now in the rule that's rolled back, so a browser that knows the keyword shows the inherited color. There's no warning.
- The same join is made when the second declaration is `all: revert-rule`, `color: var(--c, revert-rule)` or `color: if(style(--on: 1): blue; else: revert-rule)`.

**2. A rule that many components share is written with its body repeated.** This only wastes bytes.
- Input: 391 components that each have `*, *::before, *::after { box-sizing: border-box }`, as a shared mixin would give them.
- Right answer: `*,*::before,*::after{box-sizing:border-box}`, which is what 390 give. Equal bodies merge first, and nothing stands between these. NOTES.md's limit is 8,192 bytes of selectors, and the merged rule has 20.
- It gave `*,*::before,*::after{box-sizing:border-box;box-sizing:border-box}`.
- With a reset that has 277 bytes of selectors, 60 components give its body three times. `:global(body) { margin: 0 }` in 20,000 components gives `margin:0` 13 times.

### Known gaps that could hurt a user, for the owner to decide
README.md or NOTES.md names each of these. All but the last compile with no warning.
- 70 selectors nested in 70 give one rule with 9,800 simple selectors, and Chrome reads only 8,192.
- `.a, .a::before { & span {…} }` gives `.c__a span,.c__a::before span{…}`. A browser drops the whole rule, so `.a span` loses its style too.
- `not all and (min-width: 640px)`, which any browser reads, becomes `(not (min-width:640px))`, which needs Media Queries Level 4.
- In `.a { :has-slotted(.b) {…} }`, `.b` is neither renamed nor in the name map, so it means the global class.
- `--n: spin; animation: var(--n) 1s` doesn't play the component's own `spin`, which is emitted as `c__spin`.
- `set("opacity", 0.0 / 0.0)` gives `opacity:NaN`, which a browser drops.
- A feature test in 1,000,000 parentheses overflows the stack instead of being refused. One in 100,000 compiles.

### What else was tried, and found nothing
- 20,000 random sheets of one or two components, with nesting, shorthands, `!important`, many ties and all three kinds of condition. A separate model of the cascade styled 40 random elements for each, and agreed with the source. Each selector kept just its declarations. Compared with the commit before joining, 13,336 sheets changed, none got longer, and the name maps were the same.
- 300,000 pieces of random text as selectors, conditions and values. None caused a panic.
- Nine large shapes, most of them libraries of 20,000 components, and each again at twice the size. Time grew in step with size, and the slowest took 1.3 s and 2.7 s.
- By hand: one selector or condition written in two ways, empty custom properties, escapes and suffixes, `&` in each place, animation names in fallbacks, `quoted`, `url`, and the edges of lengths and colors. The table of shorthands was read through.

## 2027-01-07, a second look, at a2cc9a6
The code is the same as above, so both of those bugs are still open. Again there was no browser: the sheets were seen, and what a browser does with them comes from knowledge of CSS.

### Bug
**3. A combinator gets into `::slotted()` or `:host()` by way of `:is()` or `:not()`, and the style is lost with no warning.** Few sheets will have this shape.
- Input: component `c` has `rule(".a .b", [rule("::slotted(p&)", [set("top", 0)])])`.
- Right answer: a `Problem`, which `::slotted(&)` gets under the same parent. NOTES.md says that a selector is refused if, once `&` is expanded, it has a combinator in `:host()`, `:host-context()` or `::slotted()`. In Selectors Level 4, `:is()` and `:not()` pass that limit on to their arguments, so the selector can't match.
- It gave `::slotted(p:is(.c__a .c__b)){top:0}`.
- Under that parent, `:host(.x&)`, `:host(:not(&))` and `:host-context(:not(&))` are accepted too. So is `::slotted(:is(.a > .b))` with no parent.
- With `:not()` a browser drops the whole rule, so in `.a .b { .x, :host(:not(&)) {…} }`, `.x` loses its style as well.

### More known gaps that could hurt a user, for the owner to decide
README.md or NOTES.md names or implies each of these, and each compiles with no warning.
- Two sheets that are compiled apart, each with a component `button`, both give `.button__root` and `@keyframes button__k`. On one page, they restyle each other.
- `container("card(min-width: 30em)", …)`, with its space missing, is written as it is and never applies.
- `.a::before { &.on {…} }` gives `.c__a::before.c__on`, which a browser drops.
- `.list .item { .card:has(&) {…} }` gives `.c__card:has(.c__list .c__item)`, as Sass would. That misses a card that's inside the list and holds an item, which CSS's own nesting matches.
- 60 components that share `:global(button)::-moz-focus-inner { border: 0 }` give one rule with `border:0` 60 times, since such rules are joined but never merged. This only wastes bytes.

One more is in neither file, and only in a comment in values.stet: `hex` takes all six digits, so `hex(0xfff)` is `#000fff`, a blue, and not white.

### What else was tried, and found nothing
All of it went through a separate project that added the package as README.md says.
- 85 real style sheets, with 2,037 top-level rules and blocks. Only a template's `{{…}}` was refused. Each selector kept its declarations, with the same one last for each property, and compiling the output again kept them too. Forty copies of them all, as 3,400 components, took 0.8 s.
- 20,000 random nests of selector lists, with suffixes, `:global(…)` and `&` in parentheses, against a separate model of expanding `&`. The text, the name map and the refusals all agreed.
- 6,000 random nests of media queries, feature tests and container queries, with `not` and `or`, against a separate model in which a feature may be unknown to the browser. Each sheet applied just where its source did.
- 5,000 random sheets of animations, defined again under conditions and named bare, quoted, in `var()` and in `if()`, in components such as `1x`, `-` and `é`. Each name played the right frames, and the map was exact.
- Twenty large shapes, each at two sizes, such as mixins folded 40,000 deep, 40,000 long addresses that differ only in the middle, and 9,000 mixes of ids, classes and elements. The slowest took 3.7 s. That was a list of 4,000 selectors whose body is cut 4,000 times, where time grows with the product.
- By hand: a caller's own `Value`, lists of lists, very large and small floats, every unit, and odd offsets, escapes and white space.
