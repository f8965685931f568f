// A repair may take text out of an element, but never puts it in one that it wasn't in. Each start
// tag has its position as its title, so that its copies are known in what's repaired.
import random
import ./browser
import ./document
import ./helpers { letters, rule_sets, saved, spelled }
import ./oracle
import ./reader

// Tags pair as they're written. Reading tables as a browser does makes two differences: an end tag
// that's stray in a table ends no other block, and one passes over a block that its table has
// ended.
type Reading = as_written | with_tables

// Returns the end tag of each element that has one, by the position of its start tag.
fn end_tags_by(reading: Reading, source: [Item], blocks: [List<Size>]) -> Map<Size, Size> {
  reads_tables = reading is :with_tables
  var open = List<Size>(), ends = Map<Size, Size>()
  for at, item in source {
    if item is :open(_) { open.push(at) }
    :close(element) = item else continue
    named = open.filter(each => is_ended_by(source[each], element))
    start = named.last_where(each => not (reads_tables and has_left_part(source, blocks, each, at)))
      else named.last()
      else continue

    if element.is_block() and not (reads_tables and is_stray_by_table(source, blocks, start, at)) {
      if would_cut_numbered_list(source, blocks, start, at) { continue }
      open.retain(each => each < start or not source[each].is_block())
    }

    open.retain(each => each != start)
    ends[start] = at
  }

  ends
}

// The block at `start` was in a cell, a row or a table that a browser has ended by `at`.
fn has_left_part(source: [Item], blocks: [List<Size>], start: Size, at: Size) -> Bool {
  source[start].is_block()
    and table_parts(source, blocks[start + 1]).any(part => not blocks[at].has(part))
}

// This end tag isn't in the same cell, row and table as its start tag, so a browser doesn't end the
// block here.
fn is_stray_by_table(source: [Item], blocks: [List<Size>], start: Size, end: Size) -> Bool {
  is_ended = blocks[end].has(start) and blocks.get(end + 1)?.has(start) != true
  not is_ended and table_parts(source, blocks[start + 1]) != table_parts(source, blocks[end])
}

fn table_parts(source: [Item], open: [Size]) -> List<Size> {
  open.filter(block => source[block].element() is some(:table | :tr | :td))
}

// An end tag is stray if it would end a numbered list, or a list in one, that has items to come.
fn would_cut_numbered_list(source: [Item], blocks: [List<Size>], start: Size, end: Size) -> Bool {
  for at in end..source.size {
    list = list_of(source, blocks, at) else continue
    if start <= list < end and blocks[at].any(block => source[block].element() == :ol) {
      return true
    }
  }

  false
}

fn is_ended_by(start: Item, end: Element) -> Bool {
  start.element() == end
    or (start.element()?.heading_level() is not none and end.heading_level() is not none)
}

// The letter at `at` was in an element if it's between its tags by either reading, or if a browser
// shows it in that block. A phrase that has no end tag goes no further than a block around it that
// has one.
fn was_in(source: [Item], blocks: [List<Size>], start: Size, at: Size) -> Bool {
  if blocks[at].has(start) { return true }
  Reading.all.any(reading => {
    ends = end_tags_by(reading, source, blocks)
    if ends.get(start) is some(end) { return start < at < end }
    start < at and not source[start].is_block() and blocks[start].all(block => {
      end = ends.get(block) else return true
      not (start < end < at) or blocks[at].has(block)
    })
  })
}

// A letter that's in a list may join an earlier item, unless a later one has had any letters.
fn may_join(source: [Item], blocks: [List<Size>], start: Size, at: Size) -> Bool {
  list = list_of(source, blocks, start) else return false
  ends = end_tags_by(:as_written, source, blocks)
  for between in start..=at {
    if source[between].role() is not :letter(_) { continue }
    later = blocks[between].last_where(
      item => item > start and list_of(source, blocks, item) == list
    ) else continue

    // By the tags as they're written, that item may belong to another list.
    if not ends.any((inner, end) => start < inner < later < end and is_list_tag(source[inner])) {
      return false
    }
  }

  start < at and was_in(source, blocks, list, at)
}

// Returns the list of the item that starts at this position, if one does.
fn list_of(source: [Item], blocks: [List<Size>], start: Size) -> Size? {
  if source[start] is not :open(_) or source[start].element() != :li { return none }
  blocks[start].last_where(block => is_list_tag(source[block]))
}

fn is_list_tag(item: Item) -> Bool { item.element() is some(:ol | :ul) }

// These say nothing about the text that they're added around.
const neutral_blocks: List<Element> = [:p, :div, :ul, :li, :table, :tr, :td, :figure, :figcaption]

// Returns a description of the first letter that a repair puts in the wrong element.
fn misplaced(site: Rules, written: Str) -> Text? {
  untitled = reader.read(written)
  var source = untitled.emptied()
  for at, item in untitled.items {
    titled = if item is :open(tag) {
      items.start(tag.with_attribute("title", "{at}"))
    } else {
      item
    }

    source.add(titled, untitled.lines[at])
  }

  list = source.items
  repaired = document.open(site, source).0.items
  places = List.filled_by(list.size, at => at).filter(at => list[at].role() is :letter(_))
  blocks = browser.blocks_around(list)
  for index, tags in oracle.tags_around_letters(repaired) {
    for tag in tags {
      is_right = if browser.attribute(tag, "title")?.to_int() is some(start) {
        list[start].element() == tag.element
          and (was_in(list, blocks, start, places[index])
            or may_join(list, blocks, start, places[index]))
      } else {
        neutral_blocks.has(tag.element)
      }

      if not is_right {
        return "{written}: letter {index} is in {spelled([items.start(tag)])} in {spelled(repaired)}"
      }
    }
  }

  none
}

const names: List<Text> =
  "p p h2 ul ol li li blockquote table tr td figure pre div a em".words().map(name => copy name)

fn drawn_markup(edit dice: random.Rng, size: Size) -> Text {
  var written = ""
  for _ in 0..size {
    name = names[dice.below(names.size)]
    written.add(match dice.below(12) {
      0 => "<hr>"
      1..=3 => "x"
      4..=8 => "<{name}>"
      else => "</{name}>"
    })
  }

  written
}

test "a repair never puts text in an element that it wasn't in" (seed: u64) {
  var dice = random.new(seed)
  for site in rule_sets() {
    for size in 4..30 {
      expect misplaced(site, drawn_markup(edit dice, size) + "x") is none
    }
  }
}

test "a block keeps the text between its own tags, despite a stray tag or an ended block in a table" {
  written = each(
    "<li><table><td><p></li><blockquote>x</p>",
    "<table><div><td><p><hr></div>x</p>",
    "<table><p>x<table></table></table>x</p>",
    "<p><div>x<table>x<p><tr><table></p>",
  )
  for site in rule_sets() { expect misplaced(site, written) is none }
}

test "a stray tag in an earlier table doesn't excuse text that's outside an element's own tags" {
  rest = each("<a></a>x<a></a>", "<h2></h2>x</h2>", "<div><a></div>x")
  source = reader.read("<table><td></li></table>{rest}").items
  letter = source.find(:char('x')) else panic("each case has an x")
  for start, item in source {
    if item is :open(_) {
      expect not was_in(source, browser.blocks_around(source), start, letter)
    }
  }
}

test "an element that has no end tag doesn't take in the text after its block" {
  expect saved("<ul><li><h2>a</h2></ul><p>b</p>") == "<h2>a</h2><p>b</p>"
  expect saved("<p hidden><h2>a</h2>b") == "<h2>a</h2><p>b</p>"
  expect saved("<div><a href=x></div>b") == "<p>b</p>"
  expect saved("<div><ul><li>a</div>b") == "<ul><li>a</li></ul><p>b</p>"
  expect saved("<ul><li><div><b>a</div>b</li></ul>") == "<ul><li><b>a</b> b</li></ul>"
  expect saved("<table><tr hidden><tr></tr>a")
    == `<table><tr hidden=""></tr><tr></tr><tr><td>a</td></tr></table>`
}

test "an element isn't reopened for a numbered list once a browser has ended it" {
  written = each(
    "<p><figure><blockquote></p><blockquote><p></figure><pre><blockquote>x<ol><hr>x</p></blockquote>",
    "<ol><ul><li><ol><table><li></ul>x</table></ul><li>x",
  )
  for site in rule_sets() { expect misplaced(site, written) is none }
}

test "empty blocks after a table that has no end tag don't change where others end" {
  written = each(
    "<table><tr><td>x</td><li><hr><a></li><table><td>x",
    "<figure><table><tr><hr></figure><table></table><td></figure><li>x",
  )
  for site in rule_sets() { expect misplaced(site, written) is none }
}

test "an item's text doesn't join the item before, if a browser ignores its end tag" {
  written = "<li><ol><li>x</li><a>x<li><table></li><ul>x"
  for site in rule_sets() { expect misplaced(site, written) is none }
}

// The built-in rules allow an em wherever they allow text.
test "text that's between an em's tags stays in it, however the others cut across" (seed: u64) {
  var dice = random.new(seed)
  for size in 1..12 {
    parts = List.filled_by(3, _ => drawn_markup(edit dice, size).replace("em>", "b>"))
    written = "{parts[0]}<em lang=fr>{parts[1].replace("x", "y")}</em>{parts[2]}"
    repaired = document.open(rules.built_in(), reader.read(written)).0.items
    em = Tag { element: :em, attributes: [items.Attribute { name: "lang", value: "fr" }] }
    marks = oracle.tags_around_letters(repaired).map(tags => if tags.has(em) { "y" } else { "x" })
    expect marks.join("") == letters(repaired)
  }
}

test "a figure that's added for a caption takes in a picture, but no text" {
  caption = "<figcaption>a</figcaption>"
  expect saved("{caption}<img>b") == "<figure>{caption}<img></figure><p>b</p>"
  expect saved("{caption} <b>b</b>c") == "<figure>{caption}</figure><p><b>b</b>c</p>"
}
