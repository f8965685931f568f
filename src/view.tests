// A Session runs the view with no terminal.
import system { FakeDisk }
import extra/tui
import ./rules
import ./helpers {
  FewChoices, RuleSet, app_at, built_in_with, chosen, jumble, one_line, scene, spelled,
}
import ./oracle
import ./writer

with Fs, Disk, FileInfo, FileControl = FakeDisk.new()

const up = "\x1b[A"
const down = "\x1b[B"
const right = "\x1b[C"
const left = "\x1b[D"
const home = "\x1b[H"
const end = "\x1b[F"
const page_down = "\x1b[6~"
const shift_down = "\x1b[1;2B"
const shift_right = "\x1b[1;2C"
const alt_right = "\x1b[1;3C"
const escape = "\x1b"

fn ctrl(letter: u8) -> Text { "{Char(letter - 'a' + 1)}" }

type Screen { app: App, session: ui.Session, frame: tui.Frame }

fn Screen.new(
  html: Str,
  size: (Int, Int) = (80, 24),
  site: rules.Rules = rules.built_in(),
) -> Screen {
  app = App.new(site, html.bytes)
  var screen = Screen { app, session: ui.Session.new(size), frame: tui.Frame.new(size) }
  screen.press("")
  screen
}

fn Screen.press(edit self, typed: Str) {
  @session.send_keys(typed)
  @frame = @session.render((edit provider) => with ui.View = edit provider {
    show(edit @app, "page.html")
  })
}

fn Screen.html(self) -> Text { one_line(@app.editor.document.items) }
fn Screen.shows(self, text: Str) -> Bool { @frame.text().contains(text) }

fn html_after(html: Str, typed: Str) -> Text {
  var screen = Screen.new(html)
  screen.press(typed)
  screen.html()
}

// Presses the keys with the caret at the | in `marked`.
fn screen_after(marked: Str, typed: Str) -> Screen {
  var screen = Screen.new("")
  screen.app = app_at(scene(marked))
  screen.press(typed)
  screen
}

test "the screen shows the tags, the caret and its trail" {
  screen = Screen.new("<ul><li><em>one</em></li></ul>")
  expect screen.frame.text().lines().first_items(4).map(line => line.trim_end())
    == [" page.html", "<ul>", "  <li><em>one</em></li>", "</ul>"]
  expect screen.frame.cursor == (10, 2) and screen.shows("top › ul › li › em")
}

test "typing makes paragraphs, and a typed tag is only text" {
  expect html_after("", "onx\x7fe\r<b> & é") == "<p>one</p><p>&lt;b&gt; &amp; é</p>"
}

type LineKey = letter | space | backspace | delete | left | right

test "the keys for typing and deleting edit a line as they would plain text" (
  pressed: List<LineKey>,
) {
  var before = "a b", after = " c d"
  var screen = Screen.new("<p>{before}{after}</p>", (30, 6))
  screen.press(right.repeat(before.size))
  for key in pressed {
    if before.is_empty() and key is :backspace | :left { continue }
    if after.is_empty() and key is :delete | :right { continue }
    (typed, new_before, new_after) = match key {
      :letter => ("x", before + "x", copy after)
      :space => (" ", before + " ", copy after)
      :backspace => ("\x7f", copy before[..before.size - 1], copy after)
      :delete => ("\x1b[3~", copy before, copy after[1..])
      :left => (left, copy before[..before.size - 1], before.last_bytes(1) + after)
      :right => (right, before + after[..1], copy after[1..])
    }

    screen.press(typed)
    (before, after) = (new_before, new_after)
    expect spelled(screen.app.editor.document.items) == "[p]{before}{after}[/p]"
  }
}

test "the title says whether the text differs from the file" {
  var screen = Screen.new("<p>a</p>")
  screen.press("x")
  expect screen.shows("page.html (not saved)")
  screen.press(ctrl('z'))
  expect not screen.shows("not saved")
}

test "Up and Down keep their column, and Home and End stay inside the block" {
  lines = "<p>abcd</p><p>x</p><p>efgh</p>"
  expect html_after(lines, "{right}{right}{right}{down}{down}!")
    == "<p>abcd</p><p>x</p><p>efg!h</p>"
  expect html_after(lines, "{down}{end}!{up}{home}?") == "<p>?abcd</p><p>x!</p><p>efgh</p>"
  expect html_after("<p>a</p>", "{home}x") == "<p>x</p><p>a</p>"
}

test "the screen scrolls to the caret" {
  var screen = Screen.new(List.filled_by(50, n => "<p>line {n}</p>").join(""))
  screen.press("{page_down}{page_down}")
  expect screen.shows("line 40") and not screen.shows("line 0")
}

test "a selection across elements is shown, replaced, cut and pasted" {
  var screen = Screen.new("<p>ab</p><p>cd</p>")
  screen.press("{right}{shift_down}")
  expect ui.highlighted_text(screen.frame).contains("b</p>\n<p>c")
  screen.press(ctrl('x'))
  expect screen.html() == "<p>ad</p>"
  screen.press("{end}{ctrl('v')}")
  expect screen.html() == "<p>adb</p><p>c</p>"
  expect html_after("<p>ab</p>", "{shift_right}x") == "<p>xb</p>"
}

test "a paste from the terminal is one edit" {
  pasted = "\x1b[200~<b>x</b> y\x1b[201~"
  expect html_after("<p>a</p>", pasted) == "<p><b>x</b> ya</p>"
  expect html_after("<p>a</p>", "{pasted}{ctrl('z')}") == "<p>a</p>"
}

test "a heading that's pasted in a numbered list doesn't restart its count" {
  list = "<ol><li>one</li><li>two</li><li>three</li></ol>"
  expect html_after(list, "{down}{end}\x1b[200~<h2>Note</h2>\x1b[201~")
    == `<ol><li>one</li><li>two</li></ol><h2>Note</h2><ol start="3"><li>three</li></ol>`
}

test "staff's own edits to a numbered list add no start or value" {
  list = "<ol><li>a</li><li>b</li></ol>"
  expect html_after(list, "{end}\rx") == "<ol><li>a</li><li>x</li><li>b</li></ol>"
  expect html_after(list, "{ctrl('e')}\x7f") == "<ol><li>b</li></ol>"
  expect html_after(list, "{end}{right}{ctrl('k')}") == "<ol><li>a</li></ol><ol><li>b</li></ol>"
}

test "keys unwrap and split, or say why they can't" {
  var screen = Screen.new("<p><em>ab</em></p>")
  screen.press("{right}{ctrl('k')}-{left}{left}{ctrl('u')}")
  expect screen.html() == "<p>a-<em>b</em></p>"
  screen.press(ctrl('u'))
  expect screen.shows("The text here needs its <p>")
  screen.press(escape)
  expect not screen.shows("The text here")
}

test "unwrapping names a link target that it drops" {
  screen = screen_after(`<p><a name="fees">|Fees</a></p>`, ctrl('u'))
  expect screen.html() == "<p>Fees</p>"
  expect screen.app.notice?.text == `Dropped name="fees", which a link may lead to`
}

test "a key that has nothing to act on says so, and changes nothing" {
  (written, key, notice) = each(
    ("<p>|a</p>", ctrl('v'), "Nothing has been copied yet"),
    ("<p>|a</p>", ctrl('z'), "There's nothing to undo"),
    ("<p>|a</p>", ctrl('c'), "Nothing is selected: use Shift and the arrows, or Ctrl-E"),
    ("<p>|a</p>", ctrl('x'), "Nothing is selected: use Shift and the arrows, or Ctrl-E"),
    ("|<p>a</p>", ctrl('u'), "The caret isn't in an element"),
    ("|<p>a</p>", ctrl('r'), "The caret isn't in an element"),
    ("|<p>a</p>", ctrl('a'), "The caret isn't in an element"),
    ("<ul><li>|a</li></ul>", ctrl('r'), "The rules allow nothing else in place of this <li>"),
  )
  screen = screen_after(written, key)
  expect screen.shows(notice) and screen.html() == written.replace("|", "")
}

test "Ctrl-H is Backspace, and Alt moves by words as Ctrl does" {
  expect screen_after("<p>a|b</p>", ctrl('h')).html() == "<p>b</p>"
  expect screen_after("<p>|one two</p>", "{alt_right}!").html() == "<p>one! two</p>"
}

test "a screen of any size can be drawn" (columns: u8, rows: u8) {
  var screen = Screen.new("<ul><li>one <a href=x>two</a></li></ul>", (Int(columns), Int(rows)))
  screen.press("{page_down}{up}x")
}

test "the menu has just what's allowed at the caret" {
  var screen = Screen.new("<table><tr><td>a</td></tr></table>")
  screen.press("{left}{ctrl('w')}")
  expect screen.app.dialog is some(:menu(menu))
    and menu.choices.map(each => each.name) == ["td", "th"]
  screen.press("p\r")
  expect screen.shows("No such element is allowed here")
  screen.press("\x7f{down}\rb")
  expect screen.html() == "<table><tr><th>b</th><td>a</td></tr></table>"
}

test "a name that's typed in full is chosen before longer ones" {
  expect html_after("<p>ab</p>", "{shift_right}{ctrl('w')}b\r") == "<p><b>a</b>b</p>"
  expect html_after("<p>ab</p>", "{ctrl('w')}{down}{down}s\rx") == "<p><strong>x</strong>ab</p>"
}

test "a paragraph can be renamed, or selected and made a list" {
  expect html_after("<p>a</p>", "{ctrl('r')}h2\r") == "<h2>a</h2>"
  expect html_after("<p>a</p>", "{ctrl('e')}{ctrl('w')}ul\r") == "<ul><li>a</li></ul>"
  expect html_after("<ul><li>a</li></ul>", "{ctrl('e')}{ctrl('e')}{ctrl('r')}\r")
    == "<ol><li>a</li></ol>"
}

test "renaming drops what the new name may not have, and names all that went" {
  (html, name, saved, notice) = each(
    (`<p id="a" class="lead" lang="fr">Un</p>`, "h2", `<h2 id="a" lang="fr">Un</h2>`, "class lead"),
    (
      `<p><a href="x" dir="rtl" name="y">a</a></p>`,
      "em",
      `<p><em dir="rtl">a</em></p>`,
      "href, name",
    ),
  )
  var screen = Screen.new(html)
  screen.press("{ctrl('r')}{name}\r")
  expect screen.html() == saved and screen.shows("Dropped {notice}")
  screen.press(ctrl('z'))
  expect screen.html() == html
}

test "renaming keeps hidden, and a cell's headers" {
  expect html_after("<h2 hidden>Old</h2>", "{ctrl('r')}p\r") == `<p hidden="">Old</p>`

  var screen = Screen.new(`<table><tr><th headers="y" scope="col">x</th></tr></table>`)
  screen.press("{ctrl('r')}td\r")
  expect screen.html() == `<table><tr><td headers="y">x</td></tr></table>`
  expect screen.app.notice?.text == "Dropped scope"
}

test "renaming keeps the classes that both names may have" {
  var screen = Screen.new(
    "<p class='lead note'>a</p><p class=lead>b</p>",
    site: built_in_with("@h2 @h1: .note"),
  )
  screen.press("{ctrl('r')}h2\r")
  expect screen.html().starts_with(`<h2 class="note">`) and screen.shows("Dropped class lead")
  screen.press("{ctrl('r')}h1\r")
  expect screen.html().starts_with(`<h1 class="note">`) and screen.app.notice is none
}

test "a paragraph that's made a list item loses what an item may not have" {
  var screen = Screen.new("<p id=a class=lead>a</p>")
  screen.press("{ctrl('e')}{ctrl('w')}ul\r")
  expect screen.html() == `<ul><li id="a">a</li></ul>` and screen.shows("Dropped class lead")
}

test "a link asks for its address, and broken attributes are sent back" {
  var screen = Screen.new("<p>ab</p>")
  screen.press("{shift_right}{ctrl('w')}a\r\"/x\r")
  expect screen.shows("Write each one once") and screen.html() == "<p>ab</p>"
  screen.press("\"\r{ctrl('a')} id=y\r")
  expect screen.html() == `<p><a href="/x" id="y">a</a>b</p>`
  expect html_after("<p><img></p>", "\r{ctrl('a')}alt=x\r") == `<p><img alt="x"></p>`
}

test "the form shows what's allowed, and what's required" {
  var screen = Screen.new("<p>a</p>")
  screen.press(ctrl('a'))
  expect screen.shows("Allowed:  lang dir title aria-label id hidden")
  expect screen.shows("Classes:  lead note") and not screen.shows("Required")
  screen.press("\r{ctrl('w')}img\r")
  expect screen.shows("Required: src alt") and screen.shows("width height id")
  expect screen.shows("Classes:  (none)") and screen.shows("Schemes:  http https mailto tel")

  screen = Screen.new("<p>a</p>", site: rules.parse("top: p\np: text"))
  screen.press(ctrl('a'))
  expect screen.shows("Allowed:  (any)") and screen.shows("Classes:  (any)")
}

test "the form names the first thing that it refuses, and stays open as it was typed" {
  (typed, problem) = each(
    (`src="a.png" alt=A nice view`, "<img> may not have the attribute nice"),
    (`src="a.png" id="s"`, `Another element has id="s"`),
    (`src="javascript:x"`, `<img> may not have src="javascript:x"`),
    (`class="lead x" id=s`, "<img> may not have the class lead"),
    (`class=""`, "<img> may not have an empty class"),
  )
  html = `<h2 id="s">T</h2><p><img src="a.png"></p>`
  var screen = Screen.new(html)
  screen.press(escape)
  opening = each(ctrl('a'), "{ctrl('w')}img\r")
  screen.press("{down}{opening}{ctrl('u')}{typed}\r")
  expect screen.shows(problem) and screen.app.dialog is some(:form(form)) and form.typed == typed
  screen.press(escape)
  expect screen.html() == html

  screen.press("{ctrl('a')} alt=\"A nice view\"\r")
  expect screen.html() == `<h2 id="s">T</h2><p><img src="a.png" alt="A nice view"></p>`
}

test "the form accepts an element's own id, and a tag that lacks what's required" {
  expect html_after("<p id=s>a</p>", "{ctrl('a')} class=note\r") == `<p id="s" class="note">a</p>`
  expect html_after("<p>a</p>", "{ctrl('w')}img\rb.png\r") == `<p><img src="b.png">a</p>`
}

test "a dialog can be canceled, and Ctrl-C doesn't quit" {
  var screen = Screen.new("<p>a</p>")
  screen.press("{ctrl('w')}em")
  screen.press(each(escape, "\x03", "\x1a"))
  screen.press("x")
  expect screen.html() == "<p>xa</p>" and not screen.session.has_quit()
}

test "the repairs are listed on opening, and again on request" {
  var screen = Screen.new("<p>a\n<b>b</p>")
  expect screen.shows("1 repair, 0 warnings") and screen.shows("Line 2: Added the missing </b>")
  screen.press("\r")
  expect not screen.shows("Line 2") and screen.shows("(not saved)")
  screen.press("\x1b[200~<i>c\x1b[201~")
  expect screen.shows("Pasted with 1 repair")
  screen.press(ctrl('o'))
  expect screen.shows("Line 2") and screen.shows("Pasted line 1: Added the missing </i>")
}

test "a skipped heading is warned about until it's mended" {
  var screen = Screen.new("<h2>One</h2><h4>Two</h4>")
  expect screen.shows("<h4> skips a level: expected <h3> or higher: Two")
  screen.press("\r")
  expect screen.shows("1 heading warning") and screen.shows("<h4> skips a level")
  screen.press(ctrl('s'))
  expect screen.shows("Saved, but 1 heading skips a level")
  screen.press("{ctrl('r')}h3\r")
  expect screen.html() == "<h2>One</h2><h3>Two</h3>" and not screen.shows("warning")
}

test "a missing attribute is warned about until it's given, and doesn't stop a save" {
  var screen =
    Screen.new(`<p><img src="a.png"><img src="b.png" alt=""><img src="cid:c.png" alt="Quad"></p>`)
  expect screen.shows("1 repair, 2 warnings") and screen.shows("2 warnings (^O)")
  expect screen.shows(`<img> has no alt: <img src="a.png">`)
  expect screen.shows(`<img> has no src: <img alt="Quad">`) and screen.shows(`src="cid:c.png"`)
  screen.press("\r{ctrl('a')} alt=\"Hall\"\r")
  expect screen.html()
    == `<p><img src="a.png" alt="Hall"><img src="b.png" alt=""><img alt="Quad"></p>`
  expect screen.shows("1 warning (^O)")
  screen.press("{ctrl('z')}{ctrl('s')}")
  expect screen.shows("2 warnings (^O)") and screen.shows("Saved") and not screen.app.is_modified()
}

test "Enter on each warning, and then Ctrl-A, edits the element that it's about" {
  html = "<hr><h2><a name=n><img src alt></a><br><img src alt></h2><ul><li></li></ul>"
  var screen = Screen.new(html, site: built_in_with("@all: title*"))
  index = each(0..8)
  screen.press("\r{ctrl('e')}{ctrl('o')}{down.repeat(index)}\r{ctrl('a')} title=t\r")
  titled = oracle.attributes(screen.app.editor.document.items)
    .find_where(attributes => attributes.any(each => each.name == "title"))
  expect titled == index and screen.shows("7 warnings")
}

test "both kinds of warning are counted together" {
  screen = Screen.new("<p><a>Fees</a></p><h4>x</h4>")
  expect screen.shows("2 warnings (^O)") and screen.shows("<a> has no href: Fees")
}

const none_went = "There are no blank elements, so none were removed"

test "Ctrl-T removes the blank elements as one repair, which one Ctrl-Z undoes" {
  html = "<p>One</p><p>&nbsp;</p><p><b></b></p><h3><br></h3><p>Two</p>"
  var screen = Screen.new(html)
  expect screen.shows("0 repairs, 1 warning") and screen.html() == html
  screen.press(escape)
  screen.press("{right}{ctrl('t')}")
  expect screen.html() == "<p>One</p><p>Two</p>" and screen.app.editor.caret == 2
  expect screen.shows("Removed 4 blank elements") and screen.shows("not saved")
  expect not screen.shows("warning")
  screen.press(ctrl('o'))
  expect screen.shows("1 repair, 0 warnings") and screen.shows("Removed 4 blank elements")
  screen.press("\r{ctrl('z')}")
  expect screen.html() == html and screen.shows("1 heading warning")
  expect not screen.shows("not saved")
}

test "a second Ctrl-T adds nothing to list or undo" {
  html = "<ul><li>a</li><li> </li><li>b</li></ul><ul><li><p>&nbsp;</p></li></ul>"
  var screen = Screen.new(html)
  opened = screen.html()
  screen.press(ctrl('t'))
  expect screen.html() == "<ul><li>a</li><li>b</li></ul>"
  screen.press(ctrl('t'))
  expect screen.shows(none_went) and screen.app.repairs.value == ["Removed 4 blank elements"]
  screen.press(ctrl('z'))
  expect screen.html() == opened
}

test "a Ctrl-T that finds nothing leaves nothing to save, and what was undone can be redone" {
  var screen = Screen.new(
    `<p id="s"></p><p><a name="t"></a></p><p><img src="a.png" alt=""></p>`
      + "<p><!-- check --></p><pre><em> </em></pre>"
  )
  screen.press("x{ctrl('z')}{ctrl('t')}")
  expect screen.shows(none_went) and not screen.shows("not saved") and screen.app.repairs.is_empty()
  screen.press(ctrl('y'))
  expect screen.html().starts_with(`<p id="s">x</p>`)
}

test "typing goes on where the caret's blank element stood" {
  expect html_after("<p>a</p><p>&nbsp;</p><p>b</p>", "{down}{ctrl('t')}x")
    == "<p>a</p><p>x</p><p>b</p>"
  expect html_after("<p>&nbsp;</p>", ctrl('t')) == ""
  expect html_after("<p>&nbsp;</p>", "{ctrl('t')}x") == "<p>x</p>"
}

test "Ctrl-T takes no notice of the selection, and leaves none" {
  blank = each("<p></p>", "")
  expect html_after("<p>ab</p>{blank}", "{shift_right}{ctrl('t')}x") == "<p>axb</p>"
}

test "Ctrl-T says when it has set numbers" {
  var screen = Screen.new("<ol><li>a</li><li></li><li>b</li></ol>")
  screen.press(ctrl('t'))
  message = "Removed 1 blank element, and kept the other items' numbers"
  expect screen.html() == `<ol><li>a</li><li value="3">b</li></ol>`
  expect screen.shows(message) and screen.app.repairs.value == [message]
}

test "Ctrl-T leaves two pictures on their own lines" {
  (first, second) = (`<img src="a.png" alt="">`, `<img src="b.png" alt="">`)
  screen = screen_after("<p>|{first}<b><br></b>{second}</p>", ctrl('t'))
  expect screen.html() == "<p>{first}<br>{second}</p>"
  expect screen.app.notice?.text == "Removed 1 blank element"
}

test "pasting and saving keep blank elements" {
  var screen = Screen.new("<p>a</p>")
  screen.press("\x1b[200~<p>&nbsp;</p><p><b></b></p><hr>\x1b[201~{ctrl('s')}")
  expect Fs.files["page.html"] == "<p>&nbsp;</p>\n<p><b></b></p>\n<hr>\n<p>a</p>\n".bytes
}

test "the keys are listed on request" {
  var screen = Screen.new("")
  screen.press(ctrl('g'))
  expect screen.shows("Rename the element")
  expect screen.shows("Ctrl-T             Remove all the blank elements")
}

const any_keys: List<Text> = [
  "x",
  " ",
  "\u{301}",
  "\r",
  "\x7f",
  "\x1b[3~",
  escape,
  up,
  down,
  left,
  right,
  right,
  home,
  end,
  shift_down,
  shift_right,
  "\x1b[1;2D",
  "\x1b[1;6C",
  ctrl('e'),
  ctrl('u'),
  ctrl('k'),
  ctrl('t'),
  ctrl('c'),
  ctrl('x'),
  ctrl('v'),
  ctrl('z'),
  ctrl('y'),
  "{ctrl('w')}\r",
  "{ctrl('w')}{down}{down}\r\r",
  "{ctrl('w')}u\r",
  "{ctrl('r')}\r",
  "{ctrl('a')} id=k\r",
  "{ctrl('o')}\r",
  "\x1b[200~a\n\nb\x1b[201~",
  "\x1b[200~<td><a>c<li>d</b>\x1b[201~",
  "\x1b[200~<p id=k class='lead x'><a id=k href=x:y style=z>e\x1b[201~",
]

// A key whose time grew with the square of the depth would take this past its time limit.
test "every key works on a selection that's inside 40,000 elements" {
  depth = 40_000
  var screen = Screen.new("<p>" + "<b>".repeat(depth) + "ab" + "</b>".repeat(depth) + "</p>")
  screen.press(shift_right)
  selected = copy screen.app
  for key in any_keys {
    screen.app = selected
    screen.press(key)
    expect oracle.is_sound(selected.editor.document.rules, screen.app.editor.document.items)
  }
}

test "after any keys, a second Ctrl-T changes nothing, and one Ctrl-Z undoes the first" (
  written: FewChoices,
  choices: FewChoices,
  rule_set: RuleSet,
) {
  var screen = Screen.new("{jumble(written)}<p></p>", (50, 12), rule_set.rules())
  screen.press(escape)
  for key in chosen(any_keys, choices).first_items(10) { screen.press(key) }

  screen.press(escape)
  before = screen.app.editor.document.items
  screen.press(ctrl('t'))
  cleared = copy screen.app
  screen.press(ctrl('t'))
  expect screen.app.editor == cleared.editor and screen.app.repairs == cleared.repairs
  if cleared.notice?.text != none_went { screen.press(ctrl('z')) }
  expect screen.app.editor.document.items == before
}

test "after any keys, the text is sound, saves cleanly and can be undone" (
  written: FewChoices,
  choices: FewChoices,
  rule_set: RuleSet,
) {
  site = rule_set.rules()
  var screen = Screen.new(jumble(written), (50, 12), site)
  original = screen.app.editor.document
  screen.press(escape)
  for key in chosen(any_keys, choices) {
    screen.press(key)
    expect oracle.is_sound(site, screen.app.editor.document.items)
    expect oracle.is_clean(site, screen.app.editor.document.items)
  }

  edited = screen.app.editor.document
  saved = writer.write(edited.items)
  reopened = App.new(site, saved.bytes)
  expect reopened.repairs.is_empty() and writer.write(reopened.editor.document.items) == saved
  expect oracle.words(reopened.editor.document.items) == oracle.words(edited.items)

  var undone = 0
  while screen.app.editor.undo() { undone += 1 }
  expect screen.app.editor.document.items == original.items
  for _ in 0..undone { expect screen.app.editor.redo() }
  expect screen.app.editor.document.items == edited.items
}
