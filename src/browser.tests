// How a browser nests blocks, numbers list items and lays out tables, written out plainly from the
// HTML standard, for tests to judge the code by.
import html
import ./element { Element }
import ./items { Item, Tag }

// A list item, which tests know by its title. One that has a bullet has no number.
pub data Numbered { title: Text, number: Int? }

// `letters` has each letter, and the innermost list item that it's in.
pub data Page { items: List<Numbered>, letters: List<(Char, Numbered?)> }

pub fn show(list: [Item]) -> Page {
  var open = List<(Size, Element)>(), lists = Map<Size, List<Size>>()
  var shown = Map<Size, Numbered>(), letters = List<(Char, Size?)>()
  for at, item in list {
    if item.role() is :letter(char) { letters.push((char, innermost(open, [:li]))) }
    if item is :close(element) { end_tag(edit open, element) }
    if item is :open(tag) | :void(tag) and item.is_block() { start_tag(edit open, at, tag.element) }

    if item is :open(tag) and tag.element is :li {
      shown[at] = Numbered { title: attribute(tag.value, "title") else "", number: none }
      if innermost(open, [:ol, :ul]) is some(owner) { lists.get_or_insert(owner, []).push(at) }
    }
  }

  for owner, members in lists {
    tag = items.tag_at(list, owner)
    if tag.element is not :ol { continue }
    is_reversed = attribute(tag, "reversed") is not none
    var number = integer(tag, "start") else (if is_reversed { members.size } else { 1 })
    for member in members {
      number = integer(items.tag_at(list, member), "value") else number
      shown[member].number = number
      number += if is_reversed { -1 } else { 1 }
    }
  }

  Page {
    items: shown.values(),
    letters: letters.map(((char, item)) => (char, item.map(at => copy shown[at]))),
  }
}

// Returns, for each item, the start tags of the blocks that it's in. A browser ignores a row or a
// cell that has no table, but a repair gives it one, so here it's a block like any other.
pub fn blocks_around(list: [Item]) -> List<List<Size>> {
  var open = List<(Size, Element)>(), found = List<List<Size>>()
  for at, item in list {
    found.push(open.map(block => block.0))
    if item is :close(element) { end_tag(edit open, element) }
    :open(tag) | :void(tag) = item else continue
    if tag.element.is_table_part() and innermost(open, [:table]) is none {
      end_tag(edit open, :p)
      open.push((at, tag.element))
    } else if item.is_block() {
      start_tag(edit open, at, tag.element)
    }
  }

  found
}

pub fn attribute(tag: Tag, name: Str) -> Text? {
  tag.attributes.first_where(each => each.name == name)?.value
}

fn integer(tag: Tag, name: Str) -> Int? { (try attribute(tag, name)).to_int() }

fn innermost(open: [(Size, Element)], wanted: [Element]) -> Size? {
  (try open.last_where(((_, element)) => wanted.has(element))).0
}

const headings: List<Element> = [:h1, :h2, :h3, :h4, :h5, :h6]

fn start_tag(edit open: List<(Size, Element)>, at: Size, element: Element) {
  if element.is_table_part() {
    table = open.find_last_where(((_, each)) => each is :table) else return
    is_in_row = element.is_cell() and open.get(table + 1) is some((_, :tr))
    open.truncate(table + if is_in_row { 2 } else { 1 })
    if element.is_cell() and not is_in_row { open.push((at, :tr)) }
  }

  if element is :table
      and open.find_last_where(((_, each)) => each is :table | :td | :th | :caption) is some(depth)
      and open[depth].1 is :table {
    open.truncate(depth)
  }

  if element is :li
      and open.find_last_where(((_, each)) => each is not :div | :p) is some(depth)
      and open[depth].1 is :li {
    open.truncate(depth)
  }

  end_tag(edit open, :p)
  if headings.has(element) and open.last() is some((_, last)) and headings.has(last) {
    _ = open.pop()
  }

  if not element.is_void() { open.push((at, element)) }
}

fn end_tag(edit open: List<(Size, Element)>, element: Element) {
  for depth, (_, each) in reverse copy open {
    if each == element or (headings.has(each) and headings.has(element)) {
      return open.truncate(depth)
    }

    if each is :table or (element is :li and each is :ol | :ul) { return }
  }
}

// Tests know a cell by its title. Its text has no white space, and takes in that of inner tables.
pub data Cell { title: Text, row: Int, column: Int, text: Text = "" }
pub data Grid { rows: Int = 0, cells: List<Cell> = [] }

// `grids` has the tables that aren't inside others. `open` has the tables and their parts that are
// open, and `taken` has the rows and columns that are covered by cells of the current row group.
pub data Tables { grids: List<Grid> = [], open: List<Text> = [], taken: Set<(Int, Int)> = Set() }

// This reads with the library's tokenizer, and not ours.
pub fn Tables.read(edit self, written: Str) {
  for token in html.tokens(written) {
    match token {
      :start(tag) => @start(tag)
      :end(name) => {
        table = @open.find_last_where(each => each == "table") else continue
        if @open[table..].find(name) is some(depth) { @open.truncate(table + depth) }
      }
      :text(text) => if @open.get(3) is some("td" | "th") {
        edit cells = @grids[@grids.size - 1].cells
        cells[cells.size - 1].text.add(text.words().list().join(""))
      }
      :comment(_) => {}
    }
  }
}

pub fn Tables.is_in_cell(self) -> Bool { @open.last() is some("td" | "th") }

fn Tables.start(edit self, tag: html.Tag) {
  if tag.name == "table" {
    if not @is_in_cell() and @open.last() != "caption" { @read("</table>") }
    if @open.is_empty() { @grids.push(Grid {}) }
    return @open.push("table")
  }

  // Each part is at its own depth in the table. The tags of what it needs around it are implied.
  depth = match tag.name {
    "caption" | "colgroup" | "col" | "thead" | "tbody" | "tfoot" => 1
    "tr" => 2
    "td" | "th" => 3
    else => return
  }

  table = @open.find_last_where(each => each == "table") else return
  if depth == 2 and @open.get(table + 1) is none | some("caption" | "colgroup") { @read("<tbody>") }
  if depth == 3 and @open.get(table + 2) is none { @read("<tr>") }
  @open.truncate(table + depth)
  if tag.name != "col" { @open.push(tag.name) }
  if table == 0 { @lay_out(tag, depth) }
}

fn Tables.lay_out(edit self, tag: html.Tag, depth: Int) {
  edit grid = @grids[@grids.size - 1]
  if depth == 1 { @taken = Set() }
  if depth == 2 { grid.rows += 1 }
  if depth < 3 { return }

  var column = 0
  while @taken.has((grid.rows, column)) { column += 1 }
  grid.cells.push(Cell { title: tag.get("title") else "", row: grid.rows, column })
  for down in 0..(tag.get("rowspan")?.to_int() else 1) {
    for across in 0..(tag.get("colspan")?.to_int() else 1) {
      @taken.add((grid.rows + down, column + across))
    }
  }
}
