# Reviews

## 2027-01-07, at 8e24780

I ran the built program in a terminal, and read its screens and saved files. No browser was to hand, so
what a page shows is worked out from its markup. Saved files are shown without their line breaks and
indents, and the rules are the built-in ones unless others are given.

- About 70 cases by hand, of Ctrl-T, list numbers, `hidden`, anchors, comments, the attribute form,
  renaming, pasting and other rules files. These found all that's below.
- 7,000 random fragments under two sets of rules, each with up to 40 random edits and then Ctrl-T. A
  separate model checked which elements went, the count, the words and the list numbers. Each also had
  a second Ctrl-T, an undo and a reopening. Nothing was wrong, and nothing panicked.
- A file that's reached by a link, or replaced, emptied or deleted while it's open, two editors on one
  new file, a missing folder, and SIGTERM. Nothing was lost without a question.
- Opening, pasting, wrapping, renaming and unwrapping about a megabyte, and a 3 MB picture in the form.
  No step took over 2 s.

### Bugs, worst first
1. **Two visible words are run together around a hidden phrase, with no warning.**
   - Input: open `<p>Fees<em hidden> (old) </em> apply</p>`, and press Ctrl-S.
   - Right answer: the page still reads "Fees apply". Every rules file allows `hidden`, SPEC.md keeps the
     visible words, and rules 2 and 5 in NOTES.md keep them apart and the same.
   - It lists nothing, and saves `<p>Fees<em hidden=""> (old) </em>apply</p>`, which reads "Feesapply".
   - Ctrl-T does it too. `<p>Fees<b>&nbsp;</b><em hidden> (old)</em>apply</p>` becomes
     `<p>Fees<em hidden=""> (old)</em>apply</p>`.
2. **An anchor that holds only white space is removed, and the list doesn't name it.**
   - Input: open `<a id="fees"> </a><h2>Fees</h2>`.
   - Right answer: links to `#fees` still work, as they do without the space, which saves
     `<p><a id="fees"></a></p><h2>Fees</h2>`. At the least, NOTES.md says that each `id` that's removed
     "is listed with its value, whatever the reason".
   - It saves `<h2>Fees</h2>`, and lists only "Removed `<a>`, which had nothing that it may hold".
   - The same happens to an `<a name="fees">` that holds a line break or an empty `<span>`, and on pasting.
3. **Making a list gives each comment an item of its own, so the numbers are wrong.**
   - Input: select all of `<p>Apply</p><!-- check --><p>Pay</p>`, press Ctrl-W, and choose `ol`.
   - Right answer: "1. Apply" and "2. Pay", since a comment shows nothing. The rules allow it between the
     items: `<ol><li>Apply</li><!-- check --><li>Pay</li></ol>` opens with nothing to repair.
   - It saves `<ol><li>Apply</li><li><!-- check --></li><li>Pay</li></ol>`, which shows an empty item 2, and
     Pay as 3. Ctrl-T keeps that item. Two paragraphs with WordPress's comments around each make five items.
4. **A line that's pasted from the terminal loses tags that the rules allow at the caret.**
   - Input: take the five lines `top: p ul`, `p: text`, `ul: li`, `li: text a` and `a: text` as the rules. In
     the item of `<ul><li></li></ul>`, paste `see <a href="/x">this</a>`.
   - Right answer: the link stays. NOTES.md says that a paste "is fitted to the rules at the caret", and
     Ctrl-W offers `a` there.
   - It saves `<ul><li>see this</li></ul>`, and wrongly lists "Removed `<a>`, which isn't allowed there".
     A `<br>` goes in the same way where a cell may hold one and a paragraph may not.

### For the owner to decide
These may be deliberate, but each could hurt. I've left out those that earlier tickets settled.

- **Ctrl-T leaves a number that later goes stale.** In `<ol><li>a</li><li></li><li>b</li></ol>`, it gives
  `b` a `value="3"`, so the page counts 1, 3. Add two items after `a`, and it counts 1, 2, 3, 3, with no
  warning. Should the list close up? This is the first question in NOTES.md.
- **Ctrl-T joins lines.** `Room 12<strong><br></strong>34 High St` becomes `Room 12 34 High St`, and a cell's
  `Mon<p>&nbsp;</p>Tue` becomes `Mon Tue`. Should a line break stay? This is the second.
- **An element that loses its tags loses its `id` or address unnamed.** `<div id="fees">` and
  `<iframe src="…">` are listed only as a `div` and an `iframe` that were removed. So is the `p` in
  `<p id="fees"><h2>Fees</h2>`. Joining `<p id="a">` and `<p id="b">` by Backspace drops `b` with no notice.
  Should each be named?
- **Hidden text can come to show.** That happens to `<div hidden>draft</div>`, and to the heading in
  `<blockquote hidden><h2>Draft</h2>…`. The listed repairs don't mention `hidden`. Should they warn?
- **Struck-out text becomes plain.** `Fee: <del>90</del><ins>120</ins>` saves as `Fee: 90120`, listed only as
  two removed tags. Should that get a warning?
- **Code loses its lines.** `<pre>a = 1<br>b = 2</pre>` saves as `<pre>a = 1 b = 2</pre>`. Should the `<br>`
  become a line break there?
- **The form reads an address as HTML.** Pasting `https://example.edu/?id=7&reg_no=5` after a new link's
  `href=` saves `?id=7®_no=5`, with no notice. Should the form decode only references that end in `;`?
- **Renaming drops attributes that every element may have.** With `@all: translate role tabindex`, renaming
  an `h2` to `h3` drops all three, and says so. Should they stay?
