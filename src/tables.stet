// Writes out the tags of each table as a browser reads them, so that a repair keeps its rows and
// columns. The planner doesn't move a row or a cell that has both of its tags.
part outside_cells

import ./element { Element }
import ./fixes { Fix, Repair }
import ./items { Item, Tag, fits, step_over, tag_at, words }
import ./open_table { OpenTable, Part }
import ./outline { Outline }
import ./pairing
import ./rules { Rules }
import ./source { Source }
import ./splicing { Added, Splices }
import ./targets

// A table that's being written out. The sizes are positions.
type Table {
  open: OpenTable,
  last_tag: Size,
  is_row_for_loose_text: Bool = false,  // a browser has no such row
  last_cell_end: Size? = none,
  loose_tags: List<Added> = [],  // these stood outside any cell, and are waiting for one
  // These are about the latest rows that are in no group, such as a tbody.
  has_rowspan: Bool = false,
  is_group_ended: Bool = false,
}

// `partners` pairs the tags as they're written, and `contents` has the position of each letter and
// picture. `tables` are the open ones, outermost first.
type Survey {
  rules: read Rules,
  source: read Source,
  partners: List<Size?>,
  contents: List<Size>,
  outline: Outline,
  tables: List<Table> = [],
  latest_blocks: Map<Element, Size> = Map(),  // the last start tag of each name in a table
  has_left_one_open: Bool = false,
  splices: Splices = Splices {},
}

pub fn written_out(rules: Rules, take source: Source) -> Source {
  claim words(result.items) == words(old source.items)

  // Some rules allow markup that a browser nests differently, and that's still left alone.
  has_table = rules.mentions(:table) and source.items.any(item => item.element() == :table)
  if not has_table or is_well_nested(rules, source.items) { return source }

  var contents = List<Size>()
  for at, item in source.items {
    if is_content(rules, item) { contents.push(at) }
  }

  var survey = Survey {
    rules,
    source,
    partners: pairing.partners(source.items),
    contents,
    outline: Outline.of(source.items),
  }

  for at, item in source.items {
    element = item.element() else continue
    if element is :table and item is :open(_) {
      survey.start_table(at)
    } else if survey.tables.is_empty() {
      // The planner would take this for the end of a table that another has already ended.
      if element is :table and survey.has_left_one_open { survey.remove_stray(at, element) }
    } else if element.is_tabular() {
      if item is :close(_) { survey.end_part(at, element) } else { survey.start_part(at, element) }
    } else if item is :close(_) and element.is_block() {
      survey.end_block(at, element)
    } else if element.is_block() {
      survey.latest_blocks[pairing.family(element)] = at
    }
  }

  while not survey.tables.is_empty() { survey.end_unclosed_table(source.items.size) }

  survey.splices.applied(source)
}

fn is_well_nested(rules: Rules, list: [Item]) -> Bool {
  var open = List<Element>()
  for item in list {
    if not item.is_space() and not fits(rules, open, item) { return false }
    step_over(edit open, item)
  }

  open.is_empty()
}

fn Survey.table(self) -> edit Table { @tables[@tables.size - 1] }

// A table that's directly in another ends that one.
fn Survey.start_table(edit self, at: Size) {
  if not @tables.is_empty() and not @table().open.is_in_contents() { @end_unclosed_table(at) }
  @tables.push(Table { open: OpenTable.new(at), last_tag: at })
}

// If text follows the last part of an outer table that has no end tag, the table doesn't take in
// the blocks there. A browser ends those by the table's rules, so the planner has to end the table.
fn Survey.end_unclosed_table(edit self, limit: Size) {
  is_outer = @tables.size == 1 and not @table().open.is_in_contents()
  has_content = @has_content(@table().last_tag, limit)
  end = if is_outer and has_content { @first_block_after_table(limit) } else { limit }
  is_left_open = end < limit
  if is_left_open { @has_left_one_open = true }
  @reach(end)
  @close_to(if is_left_open { 1 } else { 0 }, end)
  @leave_table()
}

fn Survey.start_part(edit self, at: Size, element: Element) {
  @reach(at)
  @add_implied_tags(element, at)
  @table().is_row_for_loose_text = false
  tag = tag_at(@source.items, at)
  if tag.has("rowspan") and @table().open.parts.size == 2 { @table().has_rowspan = true }
  if not element.is_void() { @table().open.push(Part { element, start: at }) }
  if @name_for(element) != element {
    @splices.dropped.add(at)
    @splices.add_before(at, items.start(Tag { ..tag, element: @name_for(element) }), @line(at))
    @note(at, :renamed(element, @name_for(element)))
  }

  if element.is_cell() { @place_loose_tags(at + 1) }
}

// Writes the tags that a browser implies before this part.
fn Survey.add_implied_tags(edit self, element: Element, at: Size) {
  @close_to(@table().open.depth_for(element), at)
  if element is not :tr and not element.is_cell() {
    return @end_group(is_marked: @rules.holds(:table, element))
  }

  if @table().is_group_ended and @rules.mentions(:tbody) {
    @add_part(:tbody, at)
    @end_group(is_marked: true)
  }

  if @table().open.needs_row_for(element) { @add_part(:tr, at) }
}

// A cell of a kind that the rules don't allow becomes the other kind, to keep its column.
fn Survey.name_for(self, part: Element) -> Element {
  if not part.is_cell() or @rules.holds(:tr, part) { return part }
  @rules.allowed([:tr]).first_where(element => element.is_cell()) else part
}

// A rowspan stops at the end of its group. If no tag is left to mark that, the next rows need one.
fn Survey.end_group(edit self, is_marked: Bool) {
  edit table = @table()
  table.is_group_ended = not is_marked and (table.has_rowspan or table.is_group_ended)
  table.has_rowspan = false
}

fn Survey.add_part(edit self, element: Element, at: Size) {
  @splices.add_before(at, items.start(Tag { element }), @line(at))
  @table().open.push(Part { element, start: at, is_added: true })
  @note(at, :added(element))
}

fn Survey.end_part(edit self, at: Size, element: Element) {
  // A stray tag ends loose text, as in `8000</td>`, but not a block that's open around it.
  is_after_block =
    @source.items[@table().last_tag + 1..at].find_last_where(Item.is_block) is not none
  if is_after_block and not @ends_anything(element) { return @remove_stray(at, element) }

  @reach(at)
  depth = @table().open.depth_of(element) else {
    if @ends_anything(element) {
      @close_to(1, at)
      @end_group(is_marked: false)
    }

    return @remove_stray(at, element)
  }

  @close_to(depth + 1, at)
  _ = @table().open.close_to(depth)
  if element.is_cell() { @table().last_cell_end = at }
  if @name_for(element) != element {
    @splices.dropped.add(at)
    @splices.add_before(at, :close(@name_for(element)), @line(at))
  }

  if element is :table { @leave_table() }
}

// Returns whether a browser takes any notice of this end tag.
fn Survey.ends_anything(self, element: Element) -> Bool {
  table = @table()
  if element is :tr and table.is_row_for_loose_text { return false }
  table.open.depth_of(element) is not none
    or (element is :tbody and table.open.is_in_implied_body())
}

// A block in a table ends at the next row or cell, so a later end tag mustn't go to another block.
fn Survey.end_block(edit self, at: Size, element: Element) {
  table = @table()
  since = if table.open.is_in_contents() { table.open.innermost().start } else { table.last_tag }

  latest = @latest_blocks.get(pairing.family(element)) else return
  if latest < since
      and (@partners[at] else latest) > table.open.start()
      and @rules.mentions(element) {
    @remove_stray(at, element)
  }
}

fn Survey.remove_stray(edit self, at: Size, element: Element) {
  @splices.dropped.add(at)
  @note(at, :removed_end(element))
}

// Adds end tags before the position `at`, until `depth` elements of the table are open.
fn Survey.close_to(edit self, depth: Size, at: Size) {
  for part in reverse @table().open.close_to(depth) {
    @splices.add_before(at, :close(@name_for(part.element)), @line(part.start))
    if part.element.is_cell() { @table().last_cell_end = at }
    if not part.is_added and @rules.mentions(part.element) {
      @note(part.start, :added_end(part.element))
    }
  }
}

fn Survey.line(self, at: Size) -> Int { @source.lines[at] }

fn Survey.note(edit self, at: Size, take fix: Fix) {
  @splices.repairs.push(Repair { line: @line(at), fix })
}
