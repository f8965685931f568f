// Edits as they're asked for, with whatever is selected.
import random
import ./browser
import ./helpers {
  Jumble, Scene, app_at, generated_scenes, ids, letters, one_line, performed, rule_sets, scene,
  spelled,
}
import ./items { Item, as_items }
import ./oracle
import ./writer

fn App.html(self) -> Text { one_line(@editor.document.items) }

fn saved_after(html: Str, action: Edit) -> Text { performed(scene(html), action).html() }

test "pasted prose keeps the words that look like a tag" {
  (text, saved) = each(
    ("where 0<p and q>1 holds", "<p>where 0&lt;p and q&gt;1 holds</p>"),
    ("Use the <title> tag", "<p>Use the &lt;title&gt; tag</p>"),
  )
  app = performed(scene("<p>|</p>"), :paste_text(text))
  expect app.html() == saved and app.repairs.is_empty()
}

test "a paste is HTML if it starts with a tag, or has an end tag or a line break" {
  expect saved_after("<p>|</p>", :paste_text("a <b>bold</b> word")) == "<p>a <b>bold</b> word</p>"
  expect saved_after("<p>|</p>", :paste_text("one<br>two")) == "<p>one<br>two</p>"
  expect saved_after("<p>|</p>", :paste_text("<h2>Fees")) == "<h2>Fees</h2>"
}

// A `sure` piece makes a paste HTML anywhere, and a `tag` only at its start. So does `other`
// markup, if there's one of those in the paste.
type Sign = prose | other | tag | sure

const pieces: List<(Text, Sign)> = [
  ("&amp;", :prose),
  ("&#32;", :prose),
  ("a < b > c", :prose),
  ("<ann@example.edu>", :prose),
  ("</ b>", :prose),
  ("<TBD>", :other),
  ("</o:p>", :other),
  ("<title>", :other),
  ("<!DOCTYPE html>", :other),
  ("<p and q>", :tag),
  ("<b/>", :tag),
  ("<input>", :tag),
  ("<!-- <br> -->", :tag),
  (`<a title="</b>">`, :tag),
  ("</B >", :sure),
  ("</br>", :sure),
  ("<br/>", :sure),
  ("<hr>", :sure),
  ("<IMG src=a>", :sure),
  ("<i><style>a</style>", :sure),
]

test "a paste that the rule doesn't call HTML arrives word for word" {
  indent = each("", " \n")
  between = each(" ", "\r\n\r\n")
  at = scene("<p>|</p>")
  for (first, start) in pieces {
    for (second, middle) in pieces {
      for (third, end) in pieces {
        text = "{indent}{first}{second}{between}{third}"
        signs = [start, middle, end]
        app = performed(at, :paste_text(text))
        is_as_written = oracle.words(app.editor.document.items) == oracle.words(as_items(text))
        is_html = signs.has(:sure) or (start is not :prose and signs.has(:tag))
        expect (text, is_as_written) == (text, not is_html)
        expect is_html or app.repairs.is_empty()
      }
    }
  }
}

test "plain text arrives word for word at any caret" {
  site = each(rule_sets())
  written = "a<h2><a>b</a></h2><ol><li><p>c</p></li></ol><pre>d</pre><table><td><code>e</table>"
  opened = document.open(site, reader.read("{written}<figure><img></figure>")).0
  words = pieces.filter(piece => piece.1 is not :sure).map(piece => copy piece.0)
  text = " {words.join(each(" ", "\n", "\n\n"))} "
  for caret in 0..=opened.items.size {
    app = performed(Scene { document: opened, from: caret, to: caret }, :paste_text(text))
    expect oracle.words(app.editor.document.items)
      == oracle.words(opened.items[..caret] + as_items(text) + opened.items[caret..])
  }
}

test "a pasted block takes the id of the empty one that it replaces, unless it has its own" {
  expect saved_after(`<h2 id="fees">|Fees|</h2><p>x</p>`, :paste_text("<h2>New fees</h2>"))
    == `<h2 id="fees">New fees</h2><p>x</p>`
  expect saved_after(`<p id="s">|</p>`, :paste_text(`<h2 id="t">Fees</h2>`))
    == `<p id="s"></p><h2 id="t">Fees</h2>`
}

test "a paste loses what isn't allowed, and that's listed" {
  app = performed(scene("<p>a|b</p>"), :paste_text(`<em style="color:red" lang="fr">x</em>`))
  expect app.html() == `<p>a<em lang="fr">x</em>b</p>`
  expect app.repairs.value
    == ["Pasted line 1: Removed 1 style attribute that the rules don't allow"]
}

test "an id that's in use stays where it is, and the pasted one is listed" {
  app = performed(scene("<p>a|</p><hr id=s>"), :paste_text("<b id=t>x</b>\n<i id=s>y</i><br id=t>"))
  expect app.html() == `<p>a<b id="t">x</b> <i>y</i><br></p><hr id="s">`
  expect app.repairs.value
    == ["s", "t"].map(id => "Pasted line 2: Removed id=\"{id}\", which another element has")
}

test "the editor's own paste lists an id only once it's in use" {
  var app = performed(scene("|<hr id=s>|"), :cut)
  app.perform(:paste)
  expect app.repairs.is_empty()
  app.perform(:paste)
  expect app.html() == `<hr id="s"><hr>`
  expect app.repairs.value == [`Pasted: Removed id="s", which another element has`]
}

test "a pasted element that loses its tags at the caret leaves its id to the next" {
  expect saved_after(
    "<table><tr><td>|</td></tr></table>",
    :paste_text("<h2 id=s>A</h2><p id=s>B</p>"),
  ) == `<table><tr><td>A<p id="s">B</p></td></tr></table>`
}

// Gives the start tags at the chosen positions an id each, and takes away any others.
fn with_ids(whole: Document, is_chosen: fn(Size) -> Bool) -> Document {
  var list = copy whole.items
  for at, edit item in list {
    :open(tag) | :void(tag) = item else continue
    item =
      items.start(if is_chosen(at) { tag.with_attribute("id", "{at}") } else { tag.without_id() })
  }

  whole.changed(document.Change { from: 0, to: list.size, items: list, caret: 0 }).document
}

const pastes: List<Text> = [
  "n",
  " ",
  "n\n\nm",
  "<hr>",
  "<h2>n</h2>",
  "<h2 id=new><a>n</a></h2>",
  "<p id=0>n</p>",
  "<img>",
  "<a>n</a>",
  "<li>n",
  "<td>n",
  "<pre>n</pre>",
  "<hr><p>n</p>",
  "<!--n--><ul></ul>",
]

fn expect_ids_kept(at: Scene) {
  list = at.document.items
  for text in pastes {
    found = ids(performed(at, :paste_text(text)).editor.document.items)
    lost = ids(list[..at.from] + list[at.to..]).filter(id => not found.has(id))
    expect lost == [] and Set.of(found).size == found.size
  }
}

test "a paste keeps every id that isn't selected, whichever elements have one" {
  whole = scene(
    each(
      "<ol><li><p><b>a</b></p></li></ol>",
      "<h2><a> <b></b></a><br>a</h2>",
      "<table><tr><td><p></p></td></tr></table>",
      "<pre><em></em></pre><figure><img></figure>",
    )
  ).document
  starts =
    List.filled_by(whole.items.size, at => at).filter(at => whole.items[at] is :open(_) | :void(_))
  for mask in 0..1 << starts.size {
    named = with_ids(whole, at => starts.find(at) is some(bit) and (mask >> bit) % 2 == 1)
    for from in 0..=whole.items.size {
      for to in from..=whole.items.size { expect_ids_kept(Scene { document: named, from, to }) }
    }
  }
}

test "a paste keeps every id that isn't selected, in any fragment" (
  written: Jumble,
  from: u8,
  to: u8,
  seed: u64,
) {
  var dice = random.new(seed)
  for at in generated_scenes(written, from, to) {
    expect_ids_kept(Scene { ..at, document: with_ids(at.document, _ => dice.below(3) > 0) })
  }
}

test "what's cut and then pasted anywhere leaves every id that was there" (
  written: Jumble,
  from: u8,
  to: u8,
  seed: u64,
) {
  var dice = random.new(seed)
  for at in generated_scenes(written, from, to) {
    cut = performed(Scene { ..at, document: with_ids(at.document, _ => dice.below(3) > 0) }, :cut)
    list = cut.editor.document.items
    for _ in 0..10 {
      var app = copy cut
      app.editor.move_to(dice.below(list.size + 1))
      app.perform(:paste)
      found = ids(app.editor.document.items)
      expect ids(list).filter(id => not found.has(id)) == [] and Set.of(found).size == found.size
    }
  }
}

test "only the first part of an item that's split keeps its value" {
  expect saved_after(`<ol><li value="5">a|b</li><li>c</li></ol>`, each(Edit.enter, Edit.split))
    == `<ol><li value="5">a</li><li>b</li><li>c</li></ol>`
}

test "an item that's split anywhere is followed by the next number" {
  (list, step) = each(("<ol>", 1), ("<ol reversed>", -1))
  contents = each("", "ab", "<b>a<i>b</i></b>c", "a<p>b</p>")
  action = each(Edit.enter, Edit.split)
  whole = scene("{list}<li value=5>{contents}</li><li></li></ol>").document
  for from in 2..whole.end_of(1) {
    for to in from..whole.end_of(1) {
      app = performed(Scene { document: whole, from, to }, action)
      for index, item in browser.show(app.editor.document.items).items {
        expect item.number == 5 + index * step
      }
    }
  }
}

test "both parts keep their other attributes, and a value that isn't an item's number" {
  action = each(Edit.enter, Edit.split)
  expect saved_after("<ol><li value=5 title=t>a|b</li></ol>", action).count(`title="t"`) == 2
  at = scene("<p><data value=5>a|b</data></p>", rules.parse("top: p\np data: text data"))
  expect performed(at, action).html().count(`value="5"`) == 2
}

test "a letter that's typed before a space doesn't replace it" {
  expect saved_after("<p>cat| sleep</p>", :type_char('s')) == "<p>cats sleep</p>"
}

// Spaces, line breaks, pictures and comments stand beside each other, and beside each kind of tag.
const spaced_samples: List<Text> = [
  "<h2> a  b. </h2><p id=i> <b> c </b> <br> <img> <!--d--> &nbsp;</p><p></p><hr>",
  "<p><br>a<br><br></p><p><img><a><img>b<br></a><b><!--c--></b><img></p><h2><!--d-->e</h2>",
  "<ul><li>a <p> b</p><p></p> <ol><li></li></ol><br></li><li> </li><li></li></ul>",
  "<table><tr><td>a </td><td><br></td></tr></table><figure><img> <figcaption> b</figcaption></figure>",
  "<p>a</p><pre>b\n\n\tc  <em> <br>d<img></em>\n</pre><pre> e</pre><p> f<br></p>",
]

// Calls `check` with each caret and each selection in those samples.
fn each_scene(check: fn(Scene)) {
  whole = scene(spaced_samples[each(0..spaced_samples.size)]).document
  for from in 0..=whole.items.size {
    for to in from..=whole.items.size { check(Scene { document: whole, from, to }) }
  }
}

fn is_tag(item: Item) -> Bool { item is :open(_) | :close(_) }

fn expect_only_typed(at: Scene, char: Char) {
  emptied = (if at.from == at.to { app_at(at) } else { performed(at, :delete) }).editor
  (cleared, caret) = (emptied.document.value, emptied.caret)
  (before, after) = (cleared.items[..caret], cleared.items[caret..])
  editor = performed(at, :type_char(char)).editor
  found = editor.document.items
  typed = Item.char(char)
  if cleared.rules.holds_text(cleared.open_at(caret).last()) {
    expect spelled(found) == spelled(before + [typed] + after) and editor.caret == caret + 1
  } else if typed.is_space() {
    expect found == cleared.items
  } else {
    expect found[..caret] == before and found.last_items(after.size) == after
    expect found[caret..found.size - after.size].filter(item => not is_tag(item)) == [typed]
  }
}

test "typing adds its character at any caret, and replaces only what's selected" {
  char = each('s', ' ', '.', '\u{a0}', '\u{301}')
  each_scene(at => expect_only_typed(at, char))
}

test "typing only adds, in any fragment" (written: Jumble, from: u8, to: u8, char: Char) {
  for at in generated_scenes(written, from, to) {
    expect_only_typed(at, char)
    expect_only_typed(Scene { ..at, to: at.from }, char)
  }
}

test "Enter keeps all that's on either side of the caret" {
  each_scene(at => {
    list = at.document.items
    editor = performed(at, :enter).editor
    found = editor.document.items
    before = text_of(list[..at.from])
    expect ["", " ", "\n", "[br]"].any(added => text_of(found[..editor.caret]) == before + added)
    expect text_of(found[editor.caret..]) == text_of(list[at.to..])
  })
}

fn text_of(list: [Item]) -> Text { spelled(list.filter(item => not is_tag(item))) }

test "Backspace leaves the space or the line break after the caret" {
  expect saved_after("<p>cats| sleep</p>", :backspace) == "<p>cat sleep</p>"
  expect saved_after("<p>cats|<br>sleep</p>", :backspace) == "<p>cat<br>sleep</p>"
}

// Returns the range that a key is asked to delete. Accents are left to deleting.tests.
fn chosen_range(at: Scene, action: Edit) -> (Size, Size) {
  if at.from == at.to and action is :backspace { return (max(at.from - 1, 0), at.to) }
  if at.from == at.to and action is :delete {
    return (at.from, min(at.to + 1, at.document.items.size))
  }

  (at.from, at.to)
}

// Counts the line breaks and tabs that are left in a file once it's saved and opened again.
fn breaks_saved(whole: Document) -> Int {
  reopened = document.open(whole.rules, reader.read(writer.write(whole.items))).0
  reopened.items.count(item => item is :char('\n' | '\t'))
}

fn expect_only_deleted(at: Scene, action: Edit) {
  list = at.document.items
  (from, to) = chosen_range(at, action)
  editor = performed(at, action).editor
  found = editor.document.items
  expect text_of(found[..editor.caret]) == text_of(list[..from])
  expect text_of(found[editor.caret..]) == text_of(list[to..])

  if at.from < at.to or not list[from..to].any(is_tag) {
    // A join may give an id to an element that starts before the caret.
    expect found[..from].map(item => item.element()) == list[..from].map(item => item.element())
    expect found.last_items(list.size - to) == list[to..]
  } else if list[from].is_block() {
    expect found.filter(item => not item.is_block()) == list.filter(item => not item.is_block())
    expect breaks_saved(editor.document.value) == breaks_saved(at.document)
  } else {
    expect found.filter(item => item.is_block() or not is_tag(item))
      == list.filter(item => item.is_block() or not is_tag(item))
  }
}

test "deleting takes only what's chosen, at any caret or selection" {
  action = each(Edit.backspace, Edit.delete, Edit.cut)
  each_scene(at => expect_only_deleted(at, action))
}

test "deleting takes only what's chosen, in any fragment" (written: Jumble, from: u8, to: u8) {
  for at in generated_scenes(written, from, to) {
    for action in [Edit.backspace, Edit.delete] {
      expect_only_deleted(at, action)
      expect_only_deleted(Scene { ..at, to: at.from }, action)
    }
  }
}

test "Backspace and Delete step over an empty cell's tags" {
  var app = performed(scene("<table><tr><td>a</td><td>b|</td><td>c</td></tr></table>"), :backspace)
  app.perform(each(Edit.backspace, Edit.delete))
  expect app.html() == "<table><tr><td>a</td><td></td><td>c</td></tr></table>"
}

test "a cell that's selected with Ctrl-E is deleted" {
  var app = app_at(scene("<table><tr><td>a</td><td>b|</td><td>c</td></tr></table>"))
  app.editor.select_more()
  app.perform(:backspace)
  expect app.html() == "<table><tr><td>a</td><td>c</td></tr></table>"
}

test "the cells that a selection covers are emptied, and keep their attributes" {
  (action, first) = each(
    (Edit.type_char('x'), "x"),
    (Edit.paste_text("x"), "x"),
    (Edit.backspace, ""),
    (Edit.cut, ""),
  )
  table = each(
    `<table><tr><td>|a</td><td lang="fr">b</td></tr><tr><td>c</td><td>d|</td></tr></table>`,
    `<table><tr>|<td>a</td><td lang="fr">b</td></tr><tr><td>c</td><td>d</td>|</tr></table>`,
  )
  expect saved_after(table, action)
    == "<table><tr><td>{first}</td><td lang=\"fr\"></td></tr><tr><td></td><td></td></tr></table>"
}

fn cell_starts(list: [Item]) -> List<Int> {
  List.filled_by(list.size, at => at).filter(at => list[at] is :open(tag) and tag.element.is_cell())
}

// Each tag has an id of its own, so the cells that are left are known by their start tags.
fn expect_cells_kept(at: Scene, action: Edit) {
  (whole, list) = (at.document, at.document.items)
  kept = cell_starts(list).filter(cell => {
    row = whole.path(cell).last() else panic("a cell is in a row")
    is_just_cell = (at.from, at.to) == (cell, whole.end_of(cell))
    not is_just_cell and not (at.from <= row and whole.end_of(row) <= at.to)
  })

  app = performed(at, action)
  after = app.editor.document.items
  if action is :enter and app.notice?.is_problem == true {
    expect after == list
    return
  }

  (found, added) = (
    cell_starts(after).map(cell => copy after[cell]).filter(cell => cell.id() is not none),
    cell_starts(after).filter(cell => after[cell].id() is none),
  )
  expect spelled(found) == spelled(kept.map(cell => copy list[cell]))

  // What takes the place of some cells' contents goes in one of them.
  if kept.any(cell => at.from <= cell < at.to) { expect added == [] }
}

const deletions: List<Edit> = [:backspace, :delete, :cut, :type_char('x'), :enter, :paste_text("x")]

test "a cell only goes if it's selected alone or with its row, at any caret or selection" {
  written = each(
    "<p>a</p><table><caption></caption><tr><th></th><td>b</td><td><p></p></td></tr><tr></tr></table>",
    "<table><thead><tr><td></td></tr></thead><tr><td><b>a</b></td><!--c--><td></td></tr></table>",
    "<table><tr><td>a</td><td></td></tr></table><table><tr><td></td><td>b</td></tr></table><p></p>",
  )
  (whole, action) = (with_ids(scene(written).document, _ => true), each(deletions))
  for from in 0..=whole.items.size {
    for to in from..=whole.items.size {
      expect_cells_kept(Scene { document: whole, from, to }, action)
    }
  }
}

test "a cell only goes if it's selected alone or with its row, in any fragment" (
  written: Jumble,
  from: u8,
  to: u8,
) {
  for at in generated_scenes(written, from, to) {
    named = Scene { ..at, document: with_ids(at.document, _ => true) }
    for action in deletions {
      expect_cells_kept(named, action)
      expect_cells_kept(Scene { ..named, to: at.from }, action)
    }
  }
}
