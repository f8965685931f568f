import ./browser
import ./clipboard
import ./document
import ./helpers { FewChoices, Jumble, saved, scene, spread }
import ./items { Item, Tag }
import ./oracle
import ./reader
import ./rules { Rules }
import ./seams
import ./writer

test "a list that's cut in two goes on counting" {
  fee = "<table><tr><td>£50</td></tr></table>"
  expect saved("<ol><li>Apply</li><li>Pay{fee}</li><li>Wait</li></ol>")
    == "<ol><li>Apply</li><li>Pay</li></ol>{fee}" + `<ol start="3"><li>Wait</li></ol>`
  expect saved(
    "<ol><li><h2>Apply</h2>Fill in the form.</li><li><h2>Pay</h2>Send the fee.</li></ol>"
  )
    == "<h2>Apply</h2><ol><li>Fill in the form.</li></ol>"
      + `<h2>Pay</h2><ol start="2"><li>Send the fee.</li></ol>`
}

test "both halves of an item show its number" {
  expect saved(`<ol id="s" type="a" start="4"><li>one</li><li>two<hr>more</li><li>three</li></ol>`)
    == `<ol id="s" type="a" start="4"><li>one</li><li>two</li></ol><hr>`
      + `<ol type="a" start="5"><li>more</li><li>three</li></ol>`
}

test "an item whose contents are all moved out is still counted" {
  expect saved(`<ol><li value="10">ten</li><li><pre>x</pre></li><li>twelve</li></ol>`)
    == `<ol><li value="10">ten</li></ol><pre>x</pre><ol start="12"><li>twelve</li></ol>`
}

test "a reversed list counts down from the number of items that it came with" {
  expect saved("<ol reversed><li>three</li><li>two<hr></li><li>one</li></ol>")
    == `<ol reversed="" start="3"><li>three</li><li>two</li></ol><hr>`
      + `<ol reversed=""><li>one</li></ol>`
}

test "a sub-list that's cut keeps its numbers, and so does the list around it" {
  expect saved(
    "<ol><li>A</li><li>B<ol><li>b1</li><li>b2<hr></li><li>b3</li></ol></li><li>C</li></ol>"
  )
    == "<ol><li>A</li><li>B<ol><li>b1</li><li>b2</li></ol></li></ol><hr>"
      + `<ol start="2"><li><ol start="3"><li>b3</li></ol></li><li>C</li></ol>`
}

test "a part that counts from the right number anyway has no start" {
  expect saved("<ol start=0><li>a<hr></li><li>b</li></ol>")
    == `<ol start="0"><li>a</li></ol><hr><ol><li>b</li></ol>`
  expect saved("<ol start=4><li>a<hr></li><li value=9>b</li></ol>")
    == `<ol start="4"><li>a</li></ol><hr><ol><li value="9">b</li></ol>`
  expect saved("<ol><li>a</li></ol><hr><ol><li>b") == "<ol><li>a</li></ol><hr><ol><li>b</li></ol>"
}

test "a start is read as a browser reads it" {
  (written, second) = each(
    (" +07th", 8),
    ("-3", -2),
    ("", 2),
    ("iv", 2),
    ("2147483647", 2147483647),
    ("2147483648", 2),
    ("99999999999999999999", 2),
  )
  expect saved("<ol start='{written}'><li>a<hr></li><li>b</li></ol>")
    == "<ol start=\"{written}\"><li>a</li></ol><hr><ol start=\"{second}\"><li>b</li></ol>"
}

test "a hidden item isn't counted" {
  expect saved("<ol><li hidden>a</li><li>b<hr></li><li>c</li></ol>")
    == `<ol><li hidden="">a</li><li>b</li></ol><hr><ol start="2"><li>c</li></ol>`
}

test "an item gets a value where a start can't keep its number" {
  site = rules.parse("top: p ol\nol: li\np li: text")
  expect saved("<ol><li>a<ul><li>bullet</li></ul></li><li>b</li><li>c</li></ol>", site)
    == `<ol><li>a</li><li>bullet</li><li value="2">b</li><li>c</li></ol>`
}

test "a start that's added is listed" {
  repairs = document.open(rules.built_in(), reader.read("<ol><li>a<hr></li><li>b</li></ol>")).1
  expect repairs.map(repair => repair.fix).has(:renumbered(:ol))
}

test "content between two items joins the first, and that's listed" {
  list = each("ol", "ul")
  (loose, joined) = each(
    ("<{list}><li>sub</li></{list}>", "<{list}><li>sub</li></{list}>"),
    ("\n<p>note</p>\n", "<p>note</p>"),
    ("&nbsp;", " &nbsp;"),
    ("<b>more</b>", " <b>more</b>"),
  )
  html = "<{list}><li>one</li>{loose}<li>two</li></{list}>"
  expect saved(html) == "<{list}><li>one{joined}</li><li>two</li></{list}>"
  expect document.open(rules.built_in(), reader.read(html)).1.size == 1
}

test "content with no item to join gets its own, and the others keep their numbers" {
  expect saved("<ol>intro<li>one</li></ol>") == `<ol start="0"><li>intro</li><li>one</li></ol>`
  expect saved("<ol><li>a</li><li>b</li><hr>more</ol>")
    == `<ol><li>a</li><li>b</li></ol><hr><ol start="2"><li>more</li></ol>`
  expect saved("<ol><li hidden>a</li>seen<li>b</li></ol>")
    == `<ol start="0"><li hidden="">a</li><li>seen</li><li>b</li></ol>`
}

test "what isn't content doesn't join an item" {
  list = "<ol><li>a</li><li>b</li></ol>"
  html = "<ol><li>a</li> {each("<br>", "<b></b>", "</p>", "<font></font>")} <li>b</li></ol>"
  expect saved(html) == list
  expect not document.open(rules.built_in(), reader.read(html)).1.any(each => each.fix is :joined)
  expect saved("<ol><li>a</li><!--c--><li>b</li></ol>") == "<ol><li>a</li><!--c--><li>b</li></ol>"
}

test "a list with no end tag only takes in what's between its items" {
  expect saved("<ul><li>a</li><p>b</p><li>c</li><p>d</p>")
    == "<ul><li>a<p>b</p></li><li>c</li></ul><p>d</p>"
}

test "a list that's cut keeps its numbers when its end tags are missing" {
  expect saved("<ol type=a><li>a<hr><li>b")
    == `<ol type="a"><li>a</li></ol><hr><ol type="a" start="2"><li>b</li></ol>`
  expect saved("<ol><li>a<li>b<hr>more</li>")
    == `<ol><li>a</li><li>b</li></ol><hr><ol start="2"><li>more</li></ol>`
  expect saved("<ol><li>a<h2>h<li>b</ol>")
    == `<ol><li>a</li></ol><h2>h</h2><ol start="2"><li>b</li></ol>`
  expect saved("<ol><li>A<li>B<ol><li>a<hr><p>more<li>b</ol><li>C")
    == "<ol><li>A</li><li>B<ol><li>a</li></ol></li></ol><hr>"
      + `<ol start="2"><li><ol><li><p>more</p></li><li>b</li></ol></li><li>C</li></ol>`
  expect saved("<ol><li><h2>A</h2><li><h2>B</h2>b")
    == `<h2>A</h2><h2>B</h2><ol start="2"><li>b</li></ol>`
}

test "an item goes back to its own list, whatever was left open" {
  expect saved("<ol><li>a<div><ul><li>x</div><li>b</ol>")
    == "<ol><li>a<ul><li>x</li></ul></li><li>b</li></ol>"
  expect saved("<ol><li>a<table><tr><td>x<li>b</ol>")
    == `<ol><li>a</li></ol><table><tr><td>x<ol start="2"><li>b</li></ol></td></tr></table>`

  site = rules.parse("top: p hr div\ndiv: ol\nol: li\np li: text")
  expect saved("<div><ol><li>a<hr><li>b", site)
    == `<div><ol><li>a</li></ol></div><hr><div><ol start="2"><li>b</li></ol></div>`
}

test "the paragraphs after a list that has no end tags stay out of it" {
  expect saved("<ol><li>a<li>b<h2>h</h2><p>c</p>d")
    == "<ol><li>a</li><li>b</li></ol><h2>h</h2><p>c</p><p>d</p>"
}

test "a later list isn't reopened inside one that only lacked its end tags" {
  expect saved("<ol><li>a<h2>h</h2><ol><li>b<hr><li>c")
    == `<ol><li>a</li></ol><h2>h</h2><ol><li>b</li></ol><hr><ol start="2"><li>c</li></ol>`
}

test "an end tag that a browser ignores doesn't end a numbered list" {
  expect saved("<ul><li>a<ol><li>x</li></li><li>y</li></ol></li></ul>")
    == "<ul><li>a<ol><li>x</li><li>y</li></ol></li></ul>"
  expect saved("<p>Steps<ol><li>a</p></li><li>b</li></ol>")
    == "<p>Steps</p><ol><li>a</li><li>b</li></ol>"
  expect saved("<div><ol><li>a<table><tr><td>x</div></td></tr></table></li><li>b</li></ol></div>")
    == `<ol><li>a</li></ol><table><tr><td>x</td></tr></table><ol start="2"><li>b</li></ol>`
}

test "nor does one after the last cell of a table that has no end tag" {
  html = "<ol><li>a<ol start=5><li>b<table><tr><td>c</tr><hr></ol><li title=t></li>"
  expect browser.show(reader.read(saved(html)).items).items.last()?.number == 6
}

// Each of these has a place for both kinds of list, and cuts them for its own reasons.
fn sites() -> List<Rules> {
  written = [
    "top: p h2 hr ol ul\nol ul: li\np h2 li: text",
    "top li: text p ol ul\nol ul: li h2 hr\np h2: text",
    "top: p h2 hr ol ul\nol ul: li\nli: p ol ul\np h2: text",
    "top: p hr ol ul li\nol ul: li\nli: text h2 ol ul blockquote\nblockquote: p ol ul\np h2: text",
  ]

  [rules.built_in()] + written.map(text => rules.parse(text))
}

const list_tags: List<Text> = [
  "ol",
  "ol",
  "ul",
  "ol reversed",
  "ol start=4",
  "ol start=0",
  "ol start=9 reversed",
]

const item_tags: List<Text> = ["li", "li", "li", "li", "li value=1", "li", "li value=7"]

const contents: List<Text> = [
  "x",
  "<hr>",
  "<p>y</p>",
  "<h2>h</h2>",
  "<b>x</b>",
  "<pre>h</pre>",
  "<table><tr><td>h</td></tr></table>",
]

const loose_contents: List<Text> = [
  "z", "&nbsp;", "<p>z</p>", "<b>z</b>", "<div>z</div>", "<br>", "<!--c-->", " ", "<hr>",
  "<h2>h</h2>",
]

// Returns lists within lists, in which every list and item has a title of its own. An x is text
// that any item can hold, a y is in a paragraph, and an h is text that may have to be moved out.
// A z stands directly in a list.
fn nested_lists(choices: Jumble) -> Text {
  var html = "", open = List<Text>()
  for position, choice in choices {
    pick = spread(choice / 8, position)
    is_in_list = open.last() is some(name) and name is "ol" | "ul"
    var tag: Text? = none
    match spread(choice, position) % 8 {
      _ if open.is_empty() => tag = list_tags[pick % list_tags.size]
      1 | 2 if is_in_list => html.add(loose_contents[pick % loose_contents.size])
      3..=6 if is_in_list => tag = item_tags[pick % item_tags.size]
      0 => tag = list_tags[pick % list_tags.size]
      1 if pick % 4 == 0 => tag = "blockquote"
      1..=4 if open.last() == "li" => html.add(contents[pick % contents.size])
      else => html.add("</{open.remove(open.size - 1)}>")
    }

    if tag is some(written) {
      html.add("<{written} title={position}>")
      open.push(written.cut(' ').0)
    }
  }

  html + open.reversed().map(name => "</{name}>").join("")
}

// Opens the HTML under each set of rules, and compares what a browser shows before and after.
fn expect_same_numbers(html: Str) {
  source = reader.read(html)
  before = browser.show(source.items)
  for site in sites() {
    text = writer.write(document.open(site, source).0.items)
    (reopened, repairs) = document.open(site, reader.read(text))
    expect repairs.is_empty() and writer.write(reopened.items) == text
    expect oracle.words(reopened.items) == oracle.words(source.items)

    after = browser.show(reopened.items)
    for item in after.items {
      if not item.title.is_empty() { expect before.items.has(item) }
    }

    for index, (char, item) in before.letters {
      stays = char == 'x' or (char == 'y' and site.holds(:li, :p))
      if stays { expect after.letters[index].1 == item }
    }

    if site.holds(:li, :p) { expect not has_item_added_after_another(reopened.items) }
    for without in each_added_number_removed(source.items, reopened.items) {
      expect browser.show(without) != after
    }
  }
}

// An item that has no title was added. It's only needed where there's no item for content to join.
fn has_item_added_after_another(repaired: [Item]) -> Bool {
  list = repaired.filter(item => item is not :comment(_))
  added = items.start(Tag { element: :li })
  for at in 1..list.size {
    follows_item = list[at] == added and list[at - 1] == :close(:li)
    if follows_item and list[seams.last_open(list[..at - 1])] != added { return true }
  }

  false
}

// Returns a copy of `repaired` for each `start` or `value` that the repair added, without that one.
// The second half of a bulleted item just has the same attributes as the first.
fn each_added_number_removed(source: [Item], repaired: [Item]) -> List<List<Item>> {
  bulleted = browser.show(repaired).items.filter(item => item.number is none)
  var copies = List<List<Item>>()
  for at, item in repaired {
    :open(tag) = item else continue
    if bulleted.any(each => each.title == browser.attribute(tag.value, "title")) { continue }
    attributes = tag.attributes.filter(each => each.name is not "start" | "value")
    is_original = source.has(item) and not repaired[..at].has(item)
    if attributes != tag.attributes and not is_original {
      bare = items.start(Tag { element: tag.element, attributes })
      copies.push(repaired[..at] + [bare] + repaired[at + 1..])
    }
  }

  copies
}

test "every item keeps its number, with no item, start or value to spare" (choices: FewChoices) {
  expect_same_numbers(nested_lists(choices))
}

const stray_tags: List<Text> = [
  "</li>", "</p>", "</ol>", "</ul>", "</div>", "<div>", "<p>", "</li>",
]

// Leaves out some of the end tags, and adds some tags that don't belong.
fn broken(html: Str, damage: Jumble) -> Text {
  var text = ""
  for index, piece in html.split('<').list()[1..] {
    choice = damage.get(index) else 1
    pick = spread(choice, index)
    if pick % 11 == 0 { text.add(stray_tags[pick / 11 % stray_tags.size]) }
    is_left_out = piece.starts_with("/") and choice % 3 == 0
    text.add(if is_left_out { copy piece.cut('>').1 else "" } else { "<{piece}" })
  }

  text
}

test "every item keeps its number, whichever end tags are missing or stray" (
  choices: FewChoices,
  damage: FewChoices,
) {
  source = reader.read(broken(nested_lists(choices), damage))
  before = browser.show(source.items)
  for site in sites() {
    opened = document.open(site, source).0
    expect document.open(site, reader.read(writer.write(opened.items))).1.is_empty()
    for item in browser.show(opened.items).items {
      came_with = before.items.first_where(each => each.title == item.title)?.number
      if came_with is not none { expect item.number == came_with }
    }
  }
}

// None of these adds an item to the list that it's pasted in.
const selections: List<Text> = [
  "|<h2>n</h2>|",
  "|<hr><p>n</p><hr>|",
  "|<ol start=3><li>n</li></ol>|",
  "<p>|n</p><h2>n|</h2>",
  "<ol><li>|n</li></ol><h2>n|</h2>",
  "<ul><li>|n</li></ul><h2>n|</h2>",
]

test "every item keeps its number when blocks are pasted in one" (
  choices: FewChoices,
  place: u8,
  which: u8,
) {
  copied = scene(selections[which % selections.size])
  clip = clipboard.copy_range(copied.document, copied.from, copied.to)
  for site in sites() {
    opened = document.open(site, reader.read(nested_lists(choices))).0
    carets = List
      .filled_by(opened.items.size, at => at + 1)
      .filter(at => opened.items[at - 1] == :char('x'))
    if carets.is_empty() { continue }

    before = browser.show(opened.items)
    pasted = clipboard.paste(opened, carets[place % carets.size], clip).document
    for item in browser.show(pasted.items).items {
      if not item.title.is_empty() { expect before.items.has(item) }
    }
  }
}
