// Finds a place for what stands in a table, but outside its cells. Only text and pictures get a
// cell of their own.
part of tables

pub fn is_content(rules: Rules, item: Item) -> Bool {
  :void(tag) = item else return item.role() is :letter(_)
  tag.element.kind() is :object and tag.element is not :br and rules.mentions(tag.element)
}

fn Survey.has_content(self, from: Size, to: Size) -> Bool {
  @contents.get(@contents.partition_point(at => at < from)) is some(first) and first < to
}

// Goes on to the table's next tag, past whatever stands before it.
fn Survey.reach(edit self, to: Size) {
  from = replace(edit @table().last_tag, to) + 1
  parent = @table().open.innermost().element
  if parent.is_cell() { return }

  has_content = @has_content(from, to)
  if has_content and parent is not :caption and not @has_block_to_move_out(from, to) {
    return @add_cell(from, to)
  }

  is_bare = not has_content and not (parent is :caption and @rules.mentions(:caption))
  var at = from
  while at < to and @source.items[at].element() != :table {
    if @block_at(at) is some(block) {
      end = min(@end_of(at, to) + 1, to)
      if not @has_content(at, end) and not @rules.holds(parent, block) { @clear_block(at, end, to) }
      at = end
    } else {
      if is_bare and @belongs_in_cell(at, to) { @keep_for_cell(at, to) }
      at += 1
    }
  }
}

fn Survey.add_cell(edit self, from: Size, to: Size) {
  if @table().open.needs_row_for(:td) { @table().is_row_for_loose_text = true }
  @add_implied_tags(:td, from)
  @add_part(@name_for(:td), from)
  @place_loose_tags(from)
  @close_to(@table().open.parts.size - 1, to)
}

// The planner moves a block that can't go in a cell out of the table. That only leaves the rows
// whole after the last of them, or before the first if the block ends there.
fn Survey.has_block_to_move_out(self, from: Size, to: Size) -> Bool {
  is_before_rows = from == @table().open.start() + 1 and @are_blocks_closed(from, to)
  if not is_before_rows and not @is_end_of_table(to) { return false }
  for at in from..to {
    if @block_at(at) is some(block) and not @rules.holds(@name_for(:td), block) { return true }
  }

  false
}

fn Survey.are_blocks_closed(self, from: Size, to: Size) -> Bool {
  for at in from..to {
    if @block_at(at) is not none and @end_of(at, to) == to { return false }
  }

  true
}

fn Survey.is_end_of_table(self, at: Size) -> Bool { @source.items.get(at) == :close(:table) }

// Returns the block that starts here, unless it's one that every repair removes.
fn Survey.block_at(self, at: Size) -> Element? {
  :open(tag) | :void(tag) = @source.items[at] else return none
  if tag.element.is_block() and @rules.mentions(tag.element) { tag.element } else { none }
}

// Returns the position of an element's last item, or `limit` if it has no end tag before that.
fn Survey.end_of(self, start: Size, limit: Size) -> Size {
  if @source.items[start] is :void(_) { start } else { min(@partners[start] else limit, limit) }
}

// Returns the first block's tag that shows that a table with no end tag is over, or else `limit`.
fn Survey.first_block_after_table(self, limit: Size) -> Size {
  for at in @table().last_tag + 1..limit {
    item = @source.items[at]
    is_outer_end = @partners[at] is some(start)
      and start < @table().open.start()
      and @rules.holds(item.element(), :table)
    if item.is_block() and (item is not :close(_) or is_outer_end) { return at }
  }

  limit
}

// Removes the blocks in `start..end`, which has no text or picture. The table goes on at `next`.
fn Survey.clear_block(edit self, start: Size, end: Size, next: Size) {
  if @source.items[start..end].any(item => item.element() == :table) { return }
  outside = if @is_end_of_table(next) { next + 1 } else { @table().open.start() }
  for at in start..end {
    :open(tag) | :void(tag) = @source.items[at] else continue
    element = tag.element

    if @block_at(at) == :li and (tag.has("id") or @counts_outside(at)) {
      @keep_item(at, next)
    } else if @belongs_in_cell(at, end) {
      @keep_for_cell(at, next)
    } else if @block_at(at) is not none and (element is :hr or tag.has("id")) {
      for added in @take_out(at, next) { @splices.add_before(outside, added.item, added.line) }
      @note(at, :moved_out_of_table(element))
    } else if @rules.mentions(element) and (element.is_block() or @is_unclosed(at)) {
      _ = @take_out(at, next)
      @note(at, :removed_empty(element))
    }
  }
}

fn Survey.counts_outside(self, item: Size) -> Bool {
  @outline.counted.has(item) and @outline.owners[item] < @table().open.start()
}

// An item goes in a cell too. If it's from a list in the table, it mustn't join an outer one.
fn Survey.keep_item(edit self, item: Size, limit: Size) {
  list = @outline.owners.get(item) else return @keep_for_cell(item, limit)
  if list < @table().open.start() { return @keep_for_cell(item, limit) }

  (tag, line) = (tag_at(@source.items, list).without_id(), @line(list))
  @table().loose_tags.push(Added { item: items.start(copy tag), line })
  @keep_for_cell(item, limit)
  @table().loose_tags.push(Added { item: :close(tag.element), line })
}

fn Survey.is_unclosed(self, at: Size) -> Bool {
  @source.items[at] is :open(_) and @partners[at] is none
}

// Returns whether this is a phrase with no text that's worth keeping, as a link target is. One
// that's around text needs no help, since the planner opens it at that text. Nor does a line break,
// which the planner removes.
fn Survey.belongs_in_cell(self, at: Size, limit: Size) -> Bool {
  :open(tag) | :void(tag) = @source.items[at] else return false
  element = tag.element
  if element.is_block() or element is :br or not @rules.mentions(element) { return false }
  if not targets.of(@source.items[at]).is_empty() {
    return not @has_content(at, @partners[at] else at)
  }

  element.is_void() or (not tag.attributes.is_empty() and @end_of(at, limit) < limit)
}

fn Survey.keep_for_cell(edit self, start: Size, limit: Size) {
  tags = @take_out(start, limit)
  @table().loose_tags.extend(tags)
  @note(start, :moved_into_cell(tag_at(@source.items, start).element))
}

// Puts the loose tags at the start of the cell that has just been opened.
fn Survey.place_loose_tags(edit self, at: Size) {
  for tag in replace(edit @table().loose_tags, []) { @splices.add_before(at, tag.item, tag.line) }
}

// The rest go at the end of the last cell. If there's none, the planner gives them one.
fn Survey.leave_table(edit self) {
  table = @tables.remove(@tables.size - 1)
  if table.loose_tags.is_empty() { return }
  edit tags = @splices.before.get_or_insert(table.last_cell_end else table.last_tag, [])
  tags = table.loose_tags + tags
}

// Drops an element's tags, and returns them to put elsewhere. An end tag that's past `limit` stays
// if a browser gives it to another block.
fn Survey.take_out(edit self, start: Size, limit: Size) -> List<Added> {
  (item, line) = (@source.items[start], @line(start))
  element = tag_at(@source.items, start).element
  @splices.dropped.add(start)
  if @partners[start] is some(end) and (end < limit or not @outline.outermost_ended.has(end)) {
    @splices.dropped.add(end)
  }

  tags: List<Item> = if element.is_void() { [item] } else { [item, :close(element)] }
  tags.map(tag => Added { item: tag, line })
}
