# Notes

## Open questions
- SPEC.md doesn't give the site's rules or their format. src/site.rules is a guess at both, and `--rules` replaces it.
- SPEC.md doesn't say what level a fragment's first heading should have. The page is taken to supply the `<h1>`, so a fragment may start at `<h1>` or `<h2>` (or at the highest level that the rules allow, if that's lower).

## Rules that must always hold
1. After opening, and after every edit, my tags are balanced and nested as the site's rules allow.
2. Repairing or unwrapping never loses or reorders my words, and never runs two together or cuts one in half.
3. I'm only offered elements that the rules allow where I am, and the one that I choose is the one that I get.
4. When I paste a selection that cuts across elements, all of its text arrives, and the elements are closed and reopened around it.
5. What I save opens again as the same text, with nothing to repair.
6. I'm told about every repair, and about every skipped heading level.
7. My file changes only when I save, and I'm asked before my edits or someone else's are thrown away.
