// Works out where a browser ends each block, and which list it puts each item in, even in broken
// markup.
import ./element { Element }
import ./items { Item }
import ./open_table { OpenTable, Part }
import ./pairing { family }

const list_elements: List<Element> = [:ol, :ul, :menu]

// Elements are known by the positions of their start tags.
pub data Outline {
  members: Map<Size, List<Size>> = Map(),  // the items of each list
  next_items: Map<Size, Size> = Map(),
  owners: Map<Size, Size> = Map(),  // the list of each item
  // The numbered lists, the lists inside those, and the items of both.
  counted: Set<Size> = Set(),
  ends: Map<Size, Size> = Map(),  // the tag at which each block ends, which may not be its own
  outermost_ended: Map<Size, Size> = Map(),  // for each tag that ends blocks, the first of them
}

// An item belongs to the innermost list around it, whatever stands between them.
pub fn Outline.of(source: [Item]) -> Outline {
  var found = Outline {}, open = OpenBlocks {}
  for at, item in source {
    // Paragraphs are left out, since any block ends one.
    element = item.element() else continue
    if element.kind() is not :block or element is :p { continue }
    if item is :close(_) {
      open.end(at, element)
      continue
    }

    open.make_way_for(at, element)
    if element is :li and open.innermost(list_elements) is some(list) { found.add_item(list, at) }
    open.push(at, element)
    if is_list(element) {
      found.members[at] = []
      if open.innermost([:ol]) is not none { found.counted.add(at) }
    }
  }

  for start, end in open.ends { found.outermost_ended[end] = start }

  Outline { ..found, ends: open.ends }
}

// Returns the last item of each counted list.
pub fn Outline.last_items(self) -> Map<Size, Size> {
  var found = Map<Size, Size>()
  for list, members in @members {
    if @counted.has(list) and members.last() is some(item) { found[list] = item }
  }

  found
}

pub fn is_list(element: Element) -> Bool { list_elements.has(element) }

fn Outline.add_item(edit self, list: Size, item: Size) {
  if @members[list].last() is some(previous) { @next_items[previous] = item }
  @members[list].push(item)
  @owners[item] = list
  if @counted.has(list) { @counted.add(item) }
}

// `item` is the list item that the start of another would end, if this were the innermost block.
type Block { start: Size, element: Element, item: Size? }

// The blocks that a browser has open. `starts` lists them by name, so deep markup is quick to
// search.
type OpenBlocks {
  stack: List<Block> = [],
  starts: Map<Element, List<Size>> = Map(),
  ends: Map<Size, Size> = Map(),
  tables: List<OpenTable> = [],
}

fn OpenBlocks.innermost(self, elements: [Element]) -> Size? {
  elements.filter_map(element => @starts.get(element)?.last()).max()
}

// An item or a heading ends the one before it, and a table's tags follow its own rules.
fn OpenBlocks.make_way_for(edit self, at: Size, element: Element) {
  if element is :table { return @start_table(at) }
  if element.is_table_part() and not @tables.is_empty() { return @start_part(at, element) }

  top = @stack.last() else return
  if element is :li and top.item is some(item) { @close(item, at) }
  if family(element) is :h1 and family(top.element) is :h1 { @close(top.start, at) }
}

fn OpenBlocks.start_table(edit self, at: Size) {
  if @tables.last() is some(outer) and not outer.is_in_contents() { @end_in_table(at, :table) }
  @tables.push(OpenTable.new(at))
}

fn OpenBlocks.start_part(edit self, at: Size, element: Element) {
  edit table = @tables[@tables.size - 1]
  _ = table.close_to(table.depth_for(element))
  holder = table.innermost()
  if table.needs_row_for(element) { table.push(Part { element: :tr, start: at, is_added: true }) }
  table.push(Part { element, start: at })
  @close(holder.contents_start(), at)
}

// An outline doesn't follow an implied tbody or a col. By the time of a repair, tables.stet has
// written out the end tags of whatever those ended.
fn OpenBlocks.end_in_table(edit self, at: Size, element: Element) {
  edit table = @tables[@tables.size - 1]
  ended = table.close_to(table.depth_of(element) else return)
  @close(ended[0].start, at)
  if element is :table { _ = @tables.pop() }
}

fn OpenBlocks.push(edit self, start: Size, element: Element) {
  item = match element {
    :li => some(start)
    :div | :address => @stack.last()?.item
    else => none
  }

  @stack.push(Block { start, element, item })
  @starts.get_or_insert(family(element), []).push(start)
}

// An end tag can't reach outside the table that it's in, and </li> can't reach outside a list.
fn OpenBlocks.end(edit self, at: Size, element: Element) {
  if element.is_tabular() and not @tables.is_empty() { return @end_in_table(at, element) }

  start = @innermost([family(element)]) else return
  barrier = if element is :li { @innermost([:table, :ol, :ul]) } else { @innermost([:table]) }
  if (barrier else 0) <= start { @close(start, at) }
}

// Closes the blocks that start at `from` or later.
fn OpenBlocks.close(edit self, from: Size, at: Size) {
  while @stack.last() is some(block) and block.start >= from {
    _ = @starts[family(block.element)].pop()
    @ends[block.start] = at
    _ = @stack.pop()
  }
}
