# Notes

## Open questions about the spec
- **What may a declaration pass?** SPEC.md says that it never moves past another that could set the same property at equal specificity. That's taken strictly: it holds even if the two have the same value, if only one is `!important`, or if their media conditions exclude each other. The one exception is the merge itself, where two equal bodies become one.
- **Is there a text format?** SPEC.md speaks of typed lengths and colors, so components are Stet values, and a mixin is a list that a function can build. Only selectors, media queries and keywords are text.
- **Whose nesting?** "Expands parent selectors" is read as in Sass: `.a, #b { & p {…} }` gives `.a p,#b p`, each with its own specificity. A browser's native nesting would give both the specificity of `#b p`.

## Rules that must always hold
1. Merging never changes how a page looks. A declaration never moves past another that could set the same property at equal specificity, shorthands included.
2. One component's local class never gets the same emitted name as another's.
3. The name map lists every local class exactly once, under the name that the CSS uses.
4. A nested rule applies just where its parents' selectors and all of its media conditions say.
5. A typo in one selector or value is refused. It never spills into the rules around it.
