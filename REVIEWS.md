# Reviews

## 2027-01-07, at 8e24780

I ran the built program in a terminal, and read its screens and saved files. No browser was to hand, so
what a page shows is worked out from its markup. Saved files are shown without their line breaks and
indents, and the rules are the built-in ones unless others are given.

- About 70 cases by hand, of Ctrl-T, list numbers, `hidden`, anchors, comments, the attribute form,
  renaming, pasting and other rules files. These found all that's below.
- 7,000 random fragments under two sets of rules, each with up to 40 random edits and then Ctrl-T. A
  separate model checked which elements went, the count, the words and the list numbers. Each also had
  a second Ctrl-T, an undo and a reopening. Nothing was wrong, and nothing panicked.
- A file that's reached by a link, or replaced, emptied or deleted while it's open, two editors on one
  new file, a missing folder, and SIGTERM. Nothing was lost without a question.
- Opening, pasting, wrapping, renaming and unwrapping about a megabyte, and a 3 MB picture in the form.
  No step took over 2 s.

### Bugs, worst first
1. **Two visible words are run together around a hidden phrase, with no warning.**
   - Input: open `<p>Fees<em hidden> (old) </em> apply</p>`, and press Ctrl-S.
   - Right answer: the page still reads "Fees apply". Every rules file allows `hidden`, SPEC.md keeps the
     visible words, and rules 2 and 5 in NOTES.md keep them apart and the same.
   - It lists nothing, and saves `<p>Fees<em hidden=""> (old) </em>apply</p>`, which reads "Feesapply".
   - Ctrl-T does it too. `<p>Fees<b>&nbsp;</b><em hidden> (old)</em>apply</p>` becomes
     `<p>Fees<em hidden=""> (old)</em>apply</p>`.
2. **An anchor that holds only white space is removed, and the list doesn't name it.**
   - Input: open `<a id="fees"> </a><h2>Fees</h2>`.
   - Right answer: links to `#fees` still work, as they do without the space, which saves
     `<p><a id="fees"></a></p><h2>Fees</h2>`. At the least, NOTES.md says that each `id` that's removed
     "is listed with its value, whatever the reason".
   - It saves `<h2>Fees</h2>`, and lists only "Removed `<a>`, which had nothing that it may hold".
   - The same happens to an `<a name="fees">` that holds a line break or an empty `<span>`, and on pasting.
3. **Making a list gives each comment an item of its own, so the numbers are wrong.**
   - Input: select all of `<p>Apply</p><!-- check --><p>Pay</p>`, press Ctrl-W, and choose `ol`.
   - Right answer: "1. Apply" and "2. Pay", since a comment shows nothing. The rules allow it between the
     items: `<ol><li>Apply</li><!-- check --><li>Pay</li></ol>` opens with nothing to repair.
   - It saves `<ol><li>Apply</li><li><!-- check --></li><li>Pay</li></ol>`, which shows an empty item 2, and
     Pay as 3. Ctrl-T keeps that item. Two paragraphs with WordPress's comments around each make five items.
4. **A line that's pasted from the terminal loses tags that the rules allow at the caret.**
   - Input: take the five lines `top: p ul`, `p: text`, `ul: li`, `li: text a` and `a: text` as the rules. In
     the item of `<ul><li></li></ul>`, paste `see <a href="/x">this</a>`.
   - Right answer: the link stays. NOTES.md says that a paste "is fitted to the rules at the caret", and
     Ctrl-W offers `a` there.
   - It saves `<ul><li>see this</li></ul>`, and wrongly lists "Removed `<a>`, which isn't allowed there".
     A `<br>` goes in the same way where a cell may hold one and a paragraph may not.

### For the owner to decide
These may be deliberate, but each could hurt. I've left out those that earlier tickets settled.

- **Ctrl-T leaves a number that later goes stale.** In `<ol><li>a</li><li></li><li>b</li></ol>`, it gives
  `b` a `value="3"`, so the page counts 1, 3. Add two items after `a`, and it counts 1, 2, 3, 3, with no
  warning. Should the list close up? This is the first question in NOTES.md.
- **Ctrl-T joins lines.** `Room 12<strong><br></strong>34 High St` becomes `Room 12 34 High St`, and a cell's
  `Mon<p>&nbsp;</p>Tue` becomes `Mon Tue`. Should a line break stay? This is the second.
- **An element that loses its tags loses its `id` or address unnamed.** `<div id="fees">` and
  `<iframe src="…">` are listed only as a `div` and an `iframe` that were removed. So is the `p` in
  `<p id="fees"><h2>Fees</h2>`. Joining `<p id="a">` and `<p id="b">` by Backspace drops `b` with no notice.
  Should each be named?
- **Hidden text can come to show.** That happens to `<div hidden>draft</div>`, and to the heading in
  `<blockquote hidden><h2>Draft</h2>…`. The listed repairs don't mention `hidden`. Should they warn?
- **Struck-out text becomes plain.** `Fee: <del>90</del><ins>120</ins>` saves as `Fee: 90120`, listed only as
  two removed tags. Should that get a warning?
- **Code loses its lines.** `<pre>a = 1<br>b = 2</pre>` saves as `<pre>a = 1 b = 2</pre>`. Should the `<br>`
  become a line break there?
- **The form reads an address as HTML.** Pasting `https://example.edu/?id=7&reg_no=5` after a new link's
  `href=` saves `?id=7®_no=5`, with no notice. Should the form decode only references that end in `;`?
- **Renaming drops attributes that every element may have.** With `@all: translate role tabindex`, renaming
  an `h2` to `h3` drops all three, and says so. Should they stay?

## 2027-01-07, a second review, at c49da03

I looked where the review above didn't, and nothing that it found is repeated here. I ran the built
program in a terminal, again with no browser, and show saved files in the same way.

- About 200 cases by hand: broken tables, captions, definition lists, odd quotes and encodings, editing and
  pasting across cells, the attribute form, and rules files that allow much more or are faulty.
- 1,200 random fragments, each opened as written, with optional end tags left out, and with the end tags of
  paragraphs, headings and phrases doubled. Leaving tags out changed what 30 of them saved. 16 of those had
  a table in a table, as in bug 2. In the other 14, a block that follows one that was moved out of a bullet
  or a definition is moved out too, which loses no words.
- 24 large fragments of up to 750 KB, most with thousands of unclosed tags or warnings, each opened, typed
  in, cut, pasted and saved. No step took over 1 s. An 11 MB paste took 3 s, and arrived whole.
- A paste that stalls for 6 s, keys typed ahead through menus, screens down to 1 by 1, a save that runs out
  of room, a dangling link, a 255-byte name, file permissions and SIGHUP. Nothing was lost.

### Bugs, worst first
1. **A misplaced `</td>` or a missing `<tr>` merges a table's cells or rows.**
   - Input: open `<table><tr><td>Maths<td>9000</td></td></tr><tr><td>Law</td><td>8000</td></tr></table>`.
   - Right answer: two rows of two cells, as a browser shows, and as it saves without the second `</td>`.
     NOTES.md says that a block that's never closed "ends no later than it does in a browser".
   - The first row becomes `<tr><td>Maths 9000</td></tr>`, so the fee leaves its column. It lists only
     "Removed `<td>`, which isn't allowed there". Pasting the table does the same.
   - `<table><tr><td>Maths<td>9000<tr><td>Law<td>8000</td></td></tr></td></td></tr></table>` becomes the one
     cell `Maths 9000 Law 8000`.
   - `<table><td>Maths</td><td>9000</td></tr><td>Law</td><td>8000</td></tr></table>` is two rows in a browser,
     and becomes one row of four cells.
2. **A table inside a cell tears the outer row apart, if that cell has no end tag.**
   - Input: open `<table><tr><td>Mon<table><tr><td>am</td></tr></table><td>Room 1</td></tr></table>`. That's
     valid HTML, since `</td>` is optional.
   - Right answer: `<table><tr><td>Mon am</td><td>Room 1</td></tr></table>`, which it saves if the `</td>` is
     written. NOTES.md says that a block that doesn't belong in a cell "loses its tags instead".
   - It saves three rows of one cell each, `Mon`, `am` and `Room 1`, so the room is in the column for days.
3. **An anchor or a slash adds a cell, and moves the rest of the row under the wrong headings.**
   - Input: open `<table><tr><th>Course</th><th>Fee</th></tr><tr><a name="law"></a><td>Law</td><td>8000</td></tr></table>`.
   - Right answer: "Law" stays under "Course", as in a browser, and as it does if the anchor is around the
     cell. NOTES.md gives a cell to text that stands in a table, but this has none.
   - The anchor gets a cell of its own, so "Law" is under "Fee", and 8000 is under nothing. It lists only
     "Added `<td>` around content that needs it".
   - `<tr><td/>Law</td><td>8000</td></tr>`, which is two cells in a browser, becomes three in the same way.
4. **Pasting paragraphs in a table's caption adds a row and a second caption, with no notice.**
   - Input: in `<table><caption>Fees |by course</caption><tr><td>x</td></tr></table>`, with the caret at `|`,
     paste the plain text `one`, a blank line and `two` from the terminal.
   - Right answer: one caption, and the same rows. NOTES.md says that a paste "loses any tags that can't go
     there", and HTML allows a table only one caption.
   - It saves `<table><caption>Fees</caption><tr><td><p>one</p><p>two</p></td></tr><caption>by course</caption>…`.
     A browser shows both captions above the table, so "by course" comes before the pasted words.
   - Pasting `<p>Fees</p>` in an empty caption replaces the caption with a row.
5. **Enter and then Backspace at the start of a block lose its `id`, with no notice.**
   - Input: in `<h2 id="fees">|Fees</h2>`, press Enter and then Backspace.
   - Right answer: the heading as it was. README.md says that Backspace joins the two blocks, and the same
     keys in the middle of the word keep the `id`.
   - It saves `<h2>Fees</h2>`, so links to `#fees` break. An `<li value="7">` loses its `value` in the same way.
6. **Enter at the end of a heading starts no paragraph, where text may stand beside the heading.**
   - Input: take `top: text p h2` and `p h2: text` as the rules. In `<h2>Fees|</h2>Pay now`, press Enter and
     type `New`.
   - Right answer: `<h2>Fees</h2><p>New</p>Pay now`. NOTES.md says that Enter there "starts a paragraph".
   - It saves `<h2>Fees</h2>NewPay now`.

### For the owner to decide
- **Deleting can move a table's columns, with no notice.** Backspace in an empty cell removes it, so one
  press too many puts the rest of the row under the wrong headings. Deleting the selected text of three cells
  leaves two. Should the cells stay, emptied?
- **Cutting across cells and pasting straight back merges them.** In `<td>|Law</td><td>8000|</td>`, Ctrl-X
  and Ctrl-V give `<td>Law 8000</td><td></td>`, with no notice. SPEC.md says that such a paste "closes and
  reopens" the elements. Should that go for cells?
- **A paragraph displaces the caption or the term that it's in.** These are valid HTML. On opening,
  `<caption><p>Fees</p></caption>` becomes a row above the column headings, `<dt><p>Fees</p></dt>` becomes a
  definition, and the text of `<figcaption><p>Library</p></figcaption>` leaves its figure. The repairs are
  listed. Should the `p` lose its tags instead, as a block does in a cell?
- **Ctrl-K in a caption makes a second one**, in a table or a figure, though Enter never does. Should it be
  refused?
- **Visible text can become hidden.** A browser shows "Pay by May" in
  `<p hidden>Draft<h2>Fees</h2>Pay by May</p>`, since the heading ends the paragraph. It's saved in a second
  `<p hidden="">`, and the listed repair doesn't mention `hidden`. Should it go on showing?
