// Writes out the tags of each table as a browser reads them, so that a repair keeps its rows and
// columns. The planner doesn't move a row or a cell that has both of its tags.
import ./element { Element }
import ./fixes { Fix, Repair }
import ./items { Item, Tag, fits, step_over, tag_at, words }
import ./pairing
import ./reader { Source }
import ./rules { Rules }
import ./splicing { Splices }

// `start` is the position of its start tag, or of the tag that it was added for.
type Part { element: Element, start: Size, is_added: Bool = false }

// `open` has the table itself, and then its parts that are open. `last_tag` is the position of its
// latest tag. The other two are about the latest rows that are in no group such as a tbody.
type Table {
  open: List<Part>,
  last_tag: Size,
  has_rowspan: Bool = false,
  is_group_ended: Bool = false,
}

// `partners` pairs the tags as they're written. `tables` are the open ones, outermost first.
type Survey {
  rules: read Rules,
  source: read Source,
  partners: List<Size?>,
  tables: List<Table> = [],
  splices: Splices = Splices {},
}

pub fn written_out(rules: Rules, take source: Source) -> Source {
  claim words(result.items) == words(old source.items)

  // Some rules allow markup that a browser nests differently, and that's still left alone.
  has_table = rules.mentions(:table) and source.items.any(item => item.element() == :table)
  if not has_table or is_well_nested(rules, source.items) { return source }

  var survey = Survey { rules, source, partners: pairing.partners(source.items) }
  for at, item in source.items {
    element = item.element() else continue
    if element is :table and item is :open(_) {
      survey.start_table(at)
    } else if survey.tables.is_empty() {
      continue
    } else if element.is_tabular() {
      if item is :close(_) { survey.end_part(at, element) } else { survey.start_part(at, element) }
    } else if item is :close(_) and element.is_block() {
      survey.end_block(at, element)
    }
  }

  while not survey.tables.is_empty() { survey.end_unclosed_table(source.items.size) }

  survey.splices.applied(source)
}

fn is_well_nested(rules: Rules, list: [Item]) -> Bool {
  var open = List<Element>()
  for item in list {
    if not item.is_space() and not fits(rules, open, item) { return false }
    step_over(edit open, item)
  }

  open.is_empty()
}

fn Survey.table(self) -> edit Table { @tables[@tables.size - 1] }
fn Table.innermost(self) -> Element { @open[@open.size - 1].element }

// A cell or a caption has its own contents, which the table's other parts don't.
fn Table.is_in_contents(self) -> Bool { @innermost().is_cell() or @innermost() is :caption }

// A table that's directly in another ends that one.
fn Survey.start_table(edit self, at: Size) {
  if not @tables.is_empty() and not @table().is_in_contents() { @end_unclosed_table(at) }
  @tables.push(Table { open: [Part { element: :table, start: at }], last_tag: at })
}

// If blocks follow the last part of an outer table, it's left for the planner to end before them.
fn Survey.end_unclosed_table(edit self, limit: Size) {
  from = @table().last_tag + 1
  if @tables.size == 1
      and not @table().is_in_contents()
      and @source.items[from..limit].find_where(item => item.is_block()) is some(block) {
    @reach(from + block)
    @close_to(1, from + block)
  } else {
    @reach(limit)
    @close_to(0, limit)
  }

  _ = @tables.pop()
}

// Goes on to the table's next tag, past whatever stands before it.
fn Survey.reach(edit self, at: Size) {
  last_tag = replace(edit @table().last_tag, at)
  if @table().is_in_contents() { return }
  loose = @source.items[last_tag + 1..at]
  if not loose.any(item => is_content(@rules, item)) { return }

  // The planner moves a block that can't go in a cell out of the table, which is safe at its ends.
  cell = @name_for(:td)
  is_at_end = @source.items.get(at) == :close(:table)
    or (last_tag == @table().open[0].start and @are_blocks_closed(last_tag + 1, at))
  if is_at_end and loose.any(item => is_foreign_block(@rules, cell, item)) { return }

  if @table().innermost() is not :tr {
    @prepare_for_row(last_tag + 1)
    @add_part(:tr, last_tag + 1)
  }

  @add_part(cell, last_tag + 1)
  @close_to(@table().open.size - 1, at)
}

fn Survey.are_blocks_closed(self, from: Size, to: Size) -> Bool {
  for at in from..to {
    item = @source.items[at]
    if item is :open(_) and item.is_block() and (@partners[at] else to) >= to { return false }
  }

  true
}

// Text and pictures are all that get a cell of their own.
fn is_content(rules: Rules, item: Item) -> Bool {
  :void(tag) = item else return item.role() is :letter(_)
  tag.element.kind() is :object and tag.element is not :br and rules.mentions(tag.element)
}

fn is_foreign_block(rules: Rules, parent: Element, item: Item) -> Bool {
  :open(tag) | :void(tag) = item else return false
  tag.element.is_block() and rules.mentions(tag.element) and not rules.holds(parent, tag.element)
}

// Any part ends those that can't hold it.
fn Survey.start_part(edit self, at: Size, element: Element) {
  @reach(at)
  @close_to((@table().open.find_last_where(part => holds(part.element, element)) else 0) + 1, at)
  if element.is_cell() and @table().innermost() is not :tr {
    @prepare_for_row(at)
    @add_part(:tr, at)
  } else if element is :tr {
    @prepare_for_row(at)
  } else if not element.is_cell() {
    @end_group(is_marked: @rules.holds(:table, element))
  }

  tag = tag_at(@source.items, at)
  if tag.has("rowspan") and @table().open.size == 2 { @table().has_rowspan = true }
  if not element.is_void() { @table().open.push(Part { element, start: at }) }
  if @name_for(element) != element {
    @splices.dropped.add(at)
    @splices.add_before(at, items.start(Tag { ..tag, element: @name_for(element) }), @line(at))
    @note(at, :renamed(element, @name_for(element)))
  }
}

fn holds(outer: Element, part: Element) -> Bool {
  match outer {
    :thead | :tbody | :tfoot => part is :tr or part.is_cell()
    :tr => part.is_cell()
    :colgroup => part is :col
    else => false
  }
}

// A cell of a kind that the rules don't allow becomes the other kind, to keep its column.
fn Survey.name_for(self, part: Element) -> Element {
  if not part.is_cell() or @rules.holds(:tr, part) { return part }
  @rules.allowed([:tr]).first_where(element => element.is_cell()) else part
}

// A rowspan stops at the end of its group. If no tag is left to mark that, the next rows need one.
fn Survey.end_group(edit self, is_marked: Bool) {
  edit table = @table()
  table.is_group_ended = not is_marked and (table.has_rowspan or table.is_group_ended)
  table.has_rowspan = false
}

fn Survey.prepare_for_row(edit self, at: Size) {
  if @table().is_group_ended and @rules.mentions(:tbody) {
    @add_part(:tbody, at)
    @end_group(is_marked: true)
  }
}

fn Survey.add_part(edit self, element: Element, at: Size) {
  @splices.add_before(at, items.start(Tag { element }), @line(at))
  @table().open.push(Part { element, start: at, is_added: true })
  @note(at, :added(element))
}

fn Survey.end_part(edit self, at: Size, element: Element) {
  // A stray tag ends loose text, as in `8000</td>`, but not a block that's open around it.
  is_after_block =
    @source.items[@table().last_tag + 1..at].find_last_where(Item.is_block) is not none
  if not is_after_block or @ends_anything(element) { @reach(at) }

  depth = @table().open.find_where(part => part.element == element) else {
    if @ends_anything(element) {
      @close_to(1, at)
      @end_group(is_marked: false)
    }

    return @remove_stray(at, element)
  }

  @close_to(depth + 1, at)
  _ = @table().open.pop()
  if @name_for(element) != element {
    @splices.dropped.add(at)
    @splices.add_before(at, :close(@name_for(element)), @line(at))
  }

  if element is :table { _ = @tables.pop() }
}

// A browser gives a tbody to rows that have none, so that one's end tag still ends them.
fn Survey.ends_anything(self, element: Element) -> Bool {
  open = @table().open
  open.any(part => part.element == element)
    or (element is :tbody and open.get(1)?.element is none | some(:tr))
}

// A block in a table ends at the next row or cell, so a later end tag mustn't go to another block.
fn Survey.end_block(edit self, at: Size, element: Element) {
  table = @table()
  since = if table.is_in_contents() {
    table.open[table.open.size - 1].start
  } else {
    table.last_tag
  }

  if @partners[at] is some(start)
      and table.open[0].start < start < since
      and @rules.mentions(element) {
    @remove_stray(at, element)
  }
}

fn Survey.remove_stray(edit self, at: Size, element: Element) {
  @splices.dropped.add(at)
  @note(at, :removed_end(element))
}

// Adds end tags before the position `at`, until `depth` elements of the table are open.
fn Survey.close_to(edit self, depth: Size, at: Size) {
  for part in reverse @table().open.split_off(depth) {
    @splices.add_before(at, :close(@name_for(part.element)), @line(part.start))
    if not part.is_added and @rules.mentions(part.element) {
      @note(part.start, :added_end(part.element))
    }
  }
}

fn Survey.line(self, at: Size) -> Int { @source.lines[at] }

fn Survey.note(edit self, at: Size, take fix: Fix) {
  @splices.repairs.push(Repair { line: @line(at), fix })
}
