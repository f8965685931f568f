# Notes

## Rules that must always hold
1. After opening, and after every edit, my tags are balanced and nested as the site's rules allow.
2. Repairing or unwrapping never loses or reorders my words, and never runs two together or cuts one in half.
3. I'm only offered elements that the rules allow where I am, and the one that I choose is the one that I get.
4. When I paste a selection that cuts across elements, all of its text arrives, no words that were apart are run together, and the elements are closed and reopened around it.
5. What I save opens again as the same text, with nothing to repair.
6. I'm told about every repair to the markup that I open, every skipped heading level and every missing required attribute.
7. My file changes only when I save, and I'm asked before my edits or someone else's are thrown away.
8. A repair never changes the number of a list item.
9. A repair never puts my text in an element that it wasn't in, other than a plain paragraph, item or cell that it needs, or the list item that it follows.
10. When a paste is plain text, every word of it arrives as written.
11. A paste never removes an `id` that I didn't select.
12. Typing and deleting change no text but what I typed or deleted. The other spaces, line breaks and pictures stay where they were.
13. After opening, and after every edit, each attribute, class and address is one that the rules allow, and no `id` appears twice.
14. Cleaning attributes changes no word, no list number and, repeated ids aside, nothing that the rules allow.
15. A required attribute is never made up.
16. One Ctrl-Z brings back the fragment as it was before Ctrl-T.
17. A second Ctrl-T, straight after the first, changes nothing.
18. Loose text, loose pictures and inner tables aside, a repair leaves each cell in the row and column that a browser gives it.
19. Deleting never removes a cell unless I selected just that cell, or its whole row.
20. No repair or join removes a link target without naming it.
21. White space inside a hidden element never takes the place of white space outside it, on opening, on saving or after Ctrl-T.

## Other rules
**Repairs**
- White space, a block's tag, `<br>`, `<img>` and a `text` tag inside an `svg` keep words apart. Where such a tag is removed, a space or a new paragraph takes its place.
- Where two words of the HTML that's read meet at a tag of `button`, `canvas`, `iframe`, `video`, `audio` or `object`, a space goes just inside that tag. A browser doesn't show it, and it keeps them apart if the tag is removed.
- Markup inside `textarea`, `xmp` or `plaintext` is text, as in a browser, unless a `textarea` or an `xmp` has no end tag. `xmp`, `plaintext` and `listing` become `pre`.
- `script`, `style`, `title` and `template` are removed with their contents, and doctypes are removed. Word's comments, which start with exactly `[if ` or `[endif]`, are removed first, so an element that held nothing else counts as empty. Its `<![if …]>` has no dashes, and is removed as a doctype is. Other comments are kept, and can be deleted but not edited.
- If one of those four has no end tag, what follows it is kept. That goes too for a `style`, a `title` or a `script` with a `src`, if another starts before it ends. An unclosed script that has code of its own ends with the next script, as in a browser.
- An unfinished tag or comment, a tag that has an `=` with no name before it, or something like `</ b>` or `<ann@example.edu>`, is kept as text. An unclosed quote is closed at the next `>`, but if another tag starts before that, its tag is unfinished.
- A quote counts as unclosed if the next one is inside a later tag or comment, or comes after the element's own end tag, or comes after a `>` and isn't followed by a space or the tag's end. Otherwise all that's between them is the value, as in a browser.
- `<a/>` is an empty link, unless the `</a>` that it would have without its slash would otherwise be stray. Then the slash is ignored, and that's listed. Of several that could have that `</a>`, the nearest does. A link that was left open in an earlier block doesn't take it, but one that starts and ends in the same block keeps its end tag, whatever blocks it holds.
- A phrase such as `<b>` that's never closed ends with its block. One that overlaps others is closed and reopened.
- A block that's never closed ends no later than it does in a browser. If it's still empty when another block displaces it, it's removed, unless it's a link target, a cell, a row, or a definition that the next term or definition ends.
- A block that doesn't belong is moved out of a paragraph or a list, but in a table cell it loses its tags instead.
- A file is mostly UTF-8 if its UTF-8 characters beyond ASCII outnumber its stray bytes. In such a file, or one that starts with UTF-8's byte order mark, only the stray bytes are read as Windows-1252.
- A file that has a zero byte is refused.

**Tables**
- A table's tags are read as a browser reads them. Missing ones are added, stray ones are removed, and the slash in `<td/>` is ignored, as it is for the table and its other parts.
- A table that's directly in another ends that one. One that has no end tag doesn't take in the blocks after its last part, unless there's no more text.
- Before a table's first part or after its last, a block that a cell can't hold is moved out of the table, and gets no cell.
- Only loose text or a loose picture adds a cell or a row to a table that has cells. If a phrase that has attributes, or an item that has an `id` or a number, stands outside any cell and holds no text, it goes at the start of the next cell, or else at the end of the last, and that's listed. A paste between cells that has no text, picture or cell goes there too.
- Any other block with no text or picture that stands outside any cell is removed. An `<hr>`, or a block that has an `id`, is moved out of the table instead.
- Where the rules allow only one kind of cell, the other kind is changed to it.
- Where a stray `</tbody>`, or a part that's removed, ended a `rowspan`, the rows after it get a `tbody`.
- Rows and cells that have no table are paired as they're written, unless they're pasted in one.

**Blank elements**
- Only `p`, `h1` to `h6`, `ul`, `ol`, `li`, `blockquote`, `b`, `i`, `strong`, `em`, `sub`, `sup` and `span` can be blank.
- One is blank if it holds nothing but white space, no-break spaces, `<br>` and other blank elements, and all that it holds goes with it. Other spaces, such as an em space, are text. Nothing that has an `id`, holds one or is inside a `pre` is blank.
- Where blank elements were all that put two words or pictures on separate lines, one `<br>` is left in their place, or a space if the rules allow none there.
- Otherwise, where they were all that kept two words apart, one space is left in their place. If only their no-break spaces stood between the words, one of those is left.
- A line break that's hidden puts nothing on separate lines, so it's never left as a `<br>`.
- The notice counts the elements that went, with those inside others but not `<br>`, and says if numbers had to be set. Ctrl-O lists the same as one repair, even after it's undone. If none went, the notice says so, and there's nothing new to list, undo or save.
- The caret stays at its place in the text, or is left where its element stood. Nothing stays selected, even if none went.

**Attributes**
- An attribute that isn't allowed, or whose address isn't, is removed, and its element stays. Classes go singly. An empty `class` goes too, unless any class is allowed.
- Each `href`, `src` or `cite` that's removed from an element that stays is listed with its value, whatever the reason. Link targets aside, the rest have one entry for each name, and one for Word's comments, with a count and the first line.
- Each class that's removed counts as one. An element that a repair splits is counted once, and one that loses its tags isn't counted.
- For an attribute that's required, an empty value counts as given.
- Enter on an attribute's warning puts the caret where Ctrl-A edits the element. For one like `<hr>`, that means selecting it.
- The attribute form refuses the first attribute, class or address that isn't allowed, or `id` that another element has, and stays open. It accepts a tag that lacks a required attribute.

**Link targets**
- A link target is an `id`, or an `a`'s `name`. A repair doesn't remove a phrase or a block that has one for being empty, or holding only white space.
- Where several elements would have one `id`, the first has it. That's the first part of an element that's split, or the first in the repaired text of those that keep their tags. An `id` that's already in the fragment isn't pasted again.
- When Backspace or Delete joins two blocks, the result has the first `id` of the two. Removing an empty block counts as joining it to the block that the key moves toward, if that's beside it. Enter and then Backspace at the start of a block leave it as it was, with an item's `value`.
- Where a paste replaces an empty block that has an `id`, the first pasted block that keeps its tags takes it. If that has its own, the empty block stays before it. Of several empty blocks inside one another, the innermost with an `id` passes it on. Any other element that has an `id` stays, unless its start tag was selected.
- Each target that a repair, cleaning or either kind of paste removes is listed with its value, even if another element has the same. The notice names any that a join, unwrapping, Enter, Backspace or Delete drops, unless its whole element was selected and deleted.

**Lists**
- An item's number is the one that a browser shows, counting `start`, `reversed` and `value` and leaving out `hidden` items.
- Where cutting a list, or Ctrl-T, would change an item's number, its part of the list gets a `start`. An item gets a `value` only where a `start` can't do that. Both are listed as repairs.
- Where the rules have no place for an `ol`, it loses its tags and so its numbers.
- Both halves of an item that a repair or a paste cuts show its number, and an item whose contents are all moved out is still counted.
- When Enter or Ctrl-K splits an item, only the first part keeps its `value`.
- Content that stands directly in a list of either kind joins the item before it, if the rules allow it there and that item isn't hidden. That's listed as a repair. A `<br>` between items is removed.
- Text before the first item gets an item of its own, and the list starts one earlier. Text after a block that was moved out of the list gets an item with the number of the one before.
- An item stays in the numbered list that a browser would put it in, even if end tags are missing or stray. A list with no end tag is taken to end with its last item.
- What's typed or pasted between two items makes a new item, and the later ones count on from it.
- An empty item that a paste replaces isn't counted. One that stays for its `id` is.
- When a pasted block cuts a numbered list, the second part goes on counting from the first. If the paste ends inside a list of its own, the second part joins that one and counts on from it instead.

**Headings**
- The page supplies the `<h1>`, so a fragment may start at `<h1>` or `<h2>` (or at the highest level that the rules allow, if that's lower).

**The rules file**
- It can name only HTML's own elements, and not custom ones or those that are removed with their contents.
- Every name before an `@` line's colon has its own `@`. Groups work on both sides, as in `@$cells: $common`. The line may name an element that the nesting rules leave out.
- An attribute's name starts with a letter, ends with a letter or a digit, and may have `-`, `_`, `:` and `.` between. So `data-*` is refused, and isn't a wildcard. A class has letters of any alphabet, digits, `-`, `_`, `:` and `/`.
- `class*` makes the attribute required, and it may hold any class. A single class can't be required, so `.lead*` is refused.
- `schemes` applies even with no `@` line. If it lists nothing, no scheme is allowed.
- Loose text at the top gets a `p`, or else a `div` or a `section`. If the rules let none of those hold it, it gets the first block that may, even a heading.
- It's refused if a phrase, `p` or `pre` may hold a block, if `textarea` may hold any element, if a phrase or its parent may not hold text, or if neither `top` nor a block in it may.

**Editing**
- Backspace and Delete refuse to remove a phrase's tags if a line break or a picture in it can't stay without them, as in `pre`. Ctrl-U still unwraps it.
- They step over an empty cell's tags, as they do a full one's.
- They don't join a `pre` to another kind of block before it if it has line breaks, tabs, or spaces in a row or at an end. The caret steps over the tag instead.
- Cutting, typing or pasting over a selection empties the cells that it covers, as deleting does, and they keep their attributes. If the selection starts between cells, the caret goes in the first that's emptied.
- An element that its text needs, such as a top-level `<p>`, an `<li>` or either kind of cell, can't be unwrapped. Unwrapping a list or a table makes paragraphs.
- A block can only be renamed to a block, and a phrase to a phrase. It keeps only the attributes that apply to any element, such as `hidden`, a cell's spans, and `headers` between the two kinds of cell, and of those only what the new name may have. The notice names what went.
- A paragraph that's made a list item loses what an item may not have, with the same notice.
- Enter at the end of a heading starts a paragraph, in an empty last item leaves the list, and in a cell or a caption adds `<br>`. Directly in a figure, with no word at the caret, it starts a caption. It never splits a figure or starts a second caption, but adds `<br>`, or is refused if the rules allow none there.
- A paste from the terminal that starts with a doctype, or with white space and then markup, counts as starting with a tag. One that looks like HTML is still plain text in `pre` or `code`, or if it has no comment and all its tags are unknown or would be removed with their contents.
- In plain text, a blank line starts a new paragraph. White space or a `<br>` at either end of any paste keeps it apart from the text there.
- An item, a row or a cell that's pasted from the terminal only gets a list or a table of its own if the caret isn't in one that may hold it.
- A selection brings the elements that it holds or cuts, but not those that it's wholly inside. Where a pasted block is joined to half of the block at the caret, that half keeps its attributes, apart from how a list is counted.
- What's pasted is fitted to the rules at the caret, and loses any tags that can't go there. Lost link targets aside, only the repairs to pasted HTML itself are listed, so an `id` that it repeats is listed even if the first element then loses its tags and the second keeps the `id`.
- Ctrl-C copies to the editor's own clipboard, and not the system's.

**Saving**
- The file is UTF-8, with a line for each block and two spaces for each level of indent. White space is collapsed outside `pre`. Empty elements are kept.
- If a signal or a closed terminal ends the editor, nobody can be asked. Unsaved text is printed to standard output, with control characters as references, and is lost if that has gone too.
