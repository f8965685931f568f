import ./browser
import ./helpers { FewChoices, chosen, marked, rule_sets, scene, spelled }
import ./items { Tag }
import ./oracle
import ./reader
import ./rules { Rules }

fn after_clearing(html: Str, site: Rules = rules.built_in()) -> (Text, Int) {
  at = scene(html, site)
  cleared = clear(at.document, at.from)
  (marked(cleared.edited).replace("\u{a0}", "&nbsp;"), cleared.count)
}

fn line_after(html: Str) -> Text {
  after_clearing("<ul><li>{html}</li></ul>").0.trim_prefix("<ul><li>").trim_suffix("</li></ul>")
}

test "blank elements go, and those inside others are counted" {
  expect after_clearing("<p>O|ne</p><p>&nbsp;</p><p><b></b></p><h3><br></h3><p>Two</p>")
    == ("<p>O|ne</p><p>Two</p>", 4)
  expect after_clearing("<ul><li>a</li><li> </li><li>b</li></ul><ul><li><p>&nbsp;</p></li></ul>")
    == ("|<ul><li>a</li><li>b</li></ul>", 4)
  expect after_clearing("<table><tr><td><p>&nbsp;</p></td><td>Fees<em></em></td></tr></table>")
    == ("|<table><tr><td></td><td>Fees</td></tr></table>", 2)
}

const may_be_blank = "p h1 h2 h3 h4 h5 h6 ul ol li blockquote b i strong em sub sup span"

test "only the listed elements can be blank" {
  for element in Element.all.filter(each => not each.is_void()) {
    name = element.name
    site = rules.parse("top: text {name}\n{name}: text")
    expect (name, after_clearing("<{name}> </{name}>", site).1)
      == (name, if may_be_blank.words().has(name) { 1 } else { 0 })
  }
}

test "an id, a pre or anything else that it holds keeps an element" {
  html = each(
    "<p id=s></p>",
    "<ul><li><p><b id=s> </b></p></li></ul>",
    "<p><br id=s></p>",
    "<p><a name=t></a></p>",
    "<p><img src=a.png></p>",
    "<p>\u{2003}</p>",
    "<pre><em> </em><strong><em></em></strong></pre>",
  )
  expect after_clearing("{html}<p></p>") == ("|{html}", 1)
  expect after_clearing("<p><!-- check --></p>").1 == 0
}

test "an element that stays loses only the blank ones in it" {
  expect after_clearing("<p id=s> <b> </b>&nbsp;<br></p>") == ("|<p id=s> &nbsp;<br></p>", 1)
}

test "a space or a line break is left where only blank elements kept two words apart" {
  (blank, left) = each(
    ("<b> </b>", " "),
    ("<b><br></b>", "<br>"),
    ("<p></p>", "<br>"),
    ("<p>&nbsp;</p>", "<br>"),
    ("<b>&nbsp;</b><i> <br></i>", "<br>"),
  )
  expect line_after("one|{blank}two") == "one|{left}two"
  expect line_after("<em>one</em>{blank}<a>|two</a>") == "<em>one</em>{left}<a>|two</a>"
  expect line_after("one&nbsp;{blank}|two") == "one&nbsp;{left}|two"
  expect line_after("|{blank}one {blank}two{blank}<br>three{blank}")
    == "|one {left.trim()}two<br>three"
}

test "a line break is left where only blank elements put two words on separate lines" {
  (html, expected, count) = each(
    (
      "<p>Admissions Office<strong><br></strong>12 College Road</p>",
      "<p>Admissions Office<br>12 College Road</p>",
      1,
    ),
    (
      "<table><tr><td>Mon<p>&nbsp;</p>Tue</td></tr></table>",
      "<table><tr><td>Mon<br>Tue</td></tr></table>",
      1,
    ),
    ("<p>a<b><br></b></p><p>c<br><b><br></b>d</p>", "<p>a</p><p>c<br>d</p>", 2),
  )
  expect after_clearing(html) == ("|{expected}", count)
  expect after_clearing(expected).1 == 0
}

test "where the rules allow no line break, a space is left" {
  site = rules.parse("top: text p img\np: text")
  expect after_clearing("a<p></p>b<p></p><img> <p></p>c", site) == ("|a b <img> c", 3)
}

test "words that were held together stay so" {
  expect line_after("|o<b><i></i></b>ne") == "|one"
  expect line_after("|10<b>&nbsp;&nbsp;</b>kg") == "|10&nbsp;kg"
  expect line_after(each("|10&nbsp;<b>&nbsp;</b>kg", "|10<b>&nbsp;</b>&nbsp;kg")) == "|10&nbsp;kg"
}

test "the caret is left where its element stood" {
  expect after_clearing("<p>a</p><ul><li>&nbsp;|<b></b></li></ul><p>b</p>").0 == "<p>a</p>|<p>b</p>"
  expect after_clearing("<p>|&nbsp;</p>").0 == "|"
  expect line_after("a<b>| </b>c") == "a| c" and line_after("a<b> |</b>c") == "a |c"
}

test "the items that stay keep their numbers, with no start or value to spare" {
  (html, expected) = each(
    (
      "<ol><li>a|</li><li></li><li>b</li><li>c</li></ol>",
      "<ol><li>a|</li><li value=3>b</li><li>c</li></ol>",
    ),
    ("<ol><li>|</li><li>a</li></ol>", "<ol start=2>|<li>a</li></ol>"),
    ("<ol><li>a|</li><li></li></ol>", "<ol><li>a|</li></ol>"),
    ("<ol reversed><li>a|</li><li></li></ol>", "<ol reversed= start=2><li>a|</li></ol>"),
    ("<ol><li hidden></li><li>a|</li></ol>", "<ol><li>a|</li></ol>"),
    ("<ol><li></li><li value=5>a|</li></ol>", "<ol><li value=5>a|</li></ol>"),
  )
  expect after_clearing(html) == (expected, 1)
}

test "whichever items are blank, a browser shows the same numbers for the others" {
  list = each("<ol>", "<ol start=7>", "<ol reversed>", "<ol reversed start=9>")
  entries = [
    "<li></li>",
    "<li value=20><br></li>",
    "<li title=t>a</li>",
    "<li title=t value=4>a</li>",
    "<li><ol><li></li></ol></li>",
    "<li title=t><ol><li></li><li title=t>a</li></ol></li>",
  ]
  site = rules.built_in()
  first = each(entries)
  for second in entries {
    for third in entries {
      whole = scene("{list}{first}{second}{third}</ol>", site).document
      expect browser.show(clear(whole, 1).edited.document.items).items
        == browser.show(whole.items).items.filter(item => item.title == "t")
    }
  }
}

// Says whether the element that starts here is blank, as NOTES.md defines that.
fn is_blank(whole: Document, start: Size) -> Bool {
  :open(tag) = whole.items[start] else return false
  if not may_be_blank.words().has(tag.element.name) or tag.has("id") { return false }
  if whole.open_at(start).has(:pre) { return false }

  var at = start + 1
  while whole.items[at] is not :close(_) {
    is_spacing = match whole.items[at] {
      :char(char) => char is ' ' | '\n' | '\u{a0}'
      :void(inner) => inner.element is :br and not inner.has("id")
      else => false
    }

    if not is_spacing and not is_blank(whole, at) { return false }
    at = if is_spacing { at + 1 } else { whole.end_of(at) }
  }

  true
}

fn expect_words_kept(before: [Item], after: [Item]) {
  // A no-break space may be taken for a space, or be overlooked.
  for stand_in in [Item.char(' '), items.start(Tag { element: :wbr })] {
    expect oracle.words(after.map(item => if item == :char('\u{a0}') { stand_in } else { item }))
      == oracle.words(before.map(item => if item == :char('\u{a0}') { stand_in } else { item }))
  }
}

// Returns, for each letter or picture after the first, whether it's on a later line than the last.
fn new_lines(list: [Item]) -> List<Bool> {
  var found = List<Bool>(), is_new = false
  for item in list {
    if item.is_block() or item.element() == :br {
      is_new = true
    } else if item.element() == :img
        or (item is :char(char) and char is not ' ' | '\n' | '\u{a0}') {
      found.push(is_new)
      is_new = false
    }
  }

  found.last_items(max(found.size - 1, 0))
}

// The lines are the same, with just one more <br> than is `staying` for each that would be lost.
fn expect_lines_kept(before: [Item], staying: [Item], after: [Item]) {
  expect new_lines(after) == new_lines(before)
  lost = new_lines(before).count(is_new => is_new) - new_lines(staying).count(is_new => is_new)
  expect after.count(item => item.element() == :br)
    == staying.count(item => item.element() == :br) + lost
}

// Judges by `is_blank`, and then clears again.
fn expect_only_blanks_gone(whole: Document, caret: Size) {
  list = whole.items
  positions = List.filled_by(list.size, at => at)
  starts = positions.filter(at => is_blank(whole, at))
  staying = positions.filter(at => not starts.any(start => start <= at < whole.end_of(start)))

  cleared = clear(whole, caret)
  Edited { document: after, caret: new_caret } = cleared.edited
  expect cleared.count == starts.size
  expect_same_but_for_spaces(
    after.items[..new_caret],
    staying.filter(at => at < caret).map(at => copy list[at]),
  )
  expect_same_but_for_spaces(
    after.items[new_caret..],
    staying.filter(at => at >= caret).map(at => copy list[at]),
  )
  expect_words_kept(list, after.items)
  expect_lines_kept(list, staying.map(at => copy list[at]), after.items)
  expect numbered_letters(after.items) == numbered_letters(list)

  again = clear(after, new_caret)
  expect again.count == 0 and marked(again.edited) == marked(cleared.edited)
}

fn numbered_letters(list: [Item]) -> List<(Char, browser.Numbered?)> {
  browser.show(list).letters.filter(((char, _)) => char != '\u{a0}')
}

fn without_numbers(item: Item) -> Item {
  if item is :open(tag) { items.start(tag.without("start").without("value")) } else { item }
}

// `found` may have more spaces and line breaks than `expected`, but has all of its items in order.
fn expect_same_but_for_spaces(found: [Item], expected: [Item]) {
  var matched = 0
  for item in found {
    if expected.get(matched) is some(next) and without_numbers(next) == without_numbers(item) {
      matched += 1
    } else {
      expect item is :char(' ' | '\u{a0}') or item.element() == :br
    }
  }

  expect spelled(expected[matched..]) == ""
}

const pieces: List<Text> = [
  "x", " ", "&nbsp;", "<b>", "</b>", "<br>", "<p>", "</p>", "<li>", "<em></em>", "<i> </i>", "y",
  "<b>&nbsp;</b>", "<p></p>", "<ul>", "</ul>", "<h3>", "<a>", "</a>", "<i id=n>", "<img>",
  "<!--c-->", "<pre>", "</pre>", "<blockquote>", "<td>", "<figure>", "<ol>", "<li></li>", "\n",
]

test "just the blank elements go, and the words and the caret stay, in any fragment" (
  choices: FewChoices,
  place: u8,
) {
  html = chosen(pieces, choices).join("")
  for site in rule_sets() {
    whole = document.open(site, reader.read(html)).0
    expect_only_blanks_gone(whole, Int(place) * 7 % (whole.items.size + 1))
  }
}

test "the same holds for any four things in a row, with any caret" {
  things = [
    "x", " ", "&nbsp;", "<b></b>", "<b> </b>", "<b>&nbsp;</b>", "<p></p>", "<a><i><br></i></a>",
  ]
  site = rules.built_in()
  start = each(things) + each(things)
  for third in things {
    for fourth in things {
      whole = scene("<ul><li>{start}{third}{fourth}</li></ul>", site).document
      for caret in 0..=whole.items.size { expect_only_blanks_gone(whole, caret) }
    }
  }
}
