// Decides which tags to open and close around each item, so that broken markup keeps as much of its
// meaning as the rules allow. Markup that's already sound is left exactly as it is.
import ./draft { Draft }
import ./element { Element }
import ./fixes { Fix }
import ./items { Item, Tag, fits, tag_at }
import ./markup { Markup }
import ./open_table
import ./outline { is_list }
import ./rules { Rules }
import ./wrappers

// An element that the source has open, but that the output doesn't for now. It's opened when
// there's something to put in it.
type Waiting { tag: Frozen<Tag>, origin: Size, was_open: Bool }

// Start tags that get special treatment, by their positions. `unwanted` ones are left out, though
// not their contents. `late` ones wait until there's something to put in them, and `pinned` ones
// stay even if there's nothing.
pub data Exceptions {
  unwanted: Set<Size> = Set(),
  late: Set<Size> = Set(),
  pinned: Set<Size> = Set(),
}

pub type Planner {
  rules: read Rules,
  source: read Markup,
  exceptions: read Exceptions,
  at: Size = 0,
  pub readonly draft: Draft,
  waiting: List<Waiting> = [],  // in the source's order
  closed: Closed = Closed {},
  is_ready_for_text: Bool = false,
  // Each fix has the position in the source that it's about.
  pub readonly fixes: List<(Size, Fix)> = [],
  // The start tags of elements that had to be closed while they were still empty.
  pub readonly opened_too_soon: Set<Size> = Set(),
}

// What's remembered of closed elements, so that a later item of a list can reopen them.
type Closed {
  unended: Set<Size> = Set(),  // those that had no end tag to wait for
  // For an element that's closed early or opened late, the earlier one to put it back in.
  parents: Map<Size, Size> = Map(),
}

pub fn Planner.new(rules: Rules, source: Markup, exceptions: Exceptions) -> Planner {
  Planner { rules, source, exceptions, draft: Draft.new(rules) }
}

// Sets the draft's `moves` for the item at this position. Call it for each position in turn.
pub fn Planner.plan(edit self, at: Size) {
  @at = at
  item = @source.items[at]
  @draft.start_item(item.role())
  if item is not :char(_) { @is_ready_for_text = false }
  if item.is_block() { @end_unclosed() }

  match item {
    :char(char) => if item.is_space() { @draft.add_space(char) } else { @prepare_for_text() }
    :open(tag) => @start_element(tag)
    :close(element) => @end_element(element)
    :void(tag) => @add_void(tag)
    :comment(text) => @draft.add_comment(text)
  }

  @draft.finish_item(item)
}

// Sets the draft's `moves` to close whatever the source left open.
pub fn Planner.finish(edit self) {
  @draft.start_item(:gap)
  @close_to(0)
  for element in replace(edit @waiting, []) { @give_up_on(element) }
}

// At a block's tag, ends the elements that have no end tag and reach no further, so that they can't
// take in later text. The tag itself may be one that's left out.
fn Planner.end_unclosed(edit self) {
  is_end_tag = @source.items[@at] is :close(_)
  first_block = @source.outermost_ended(@at) else @at
  first_phrase = if is_end_tag {
    min(first_block, @source.partners[@at] else @at)
  } else {
    first_block
  }

  var kept = @draft.stack.size
  for depth, opened in reverse @draft.stack {
    if opened.latest_origin < first_phrase { break }
    first = if opened.tag.element.is_block() { first_block } else { first_phrase }
    if opened.origin is some(origin) and origin >= first and not @source.has_end_from(origin, @at) {
      kept = depth
    }
  }

  if is_end_tag { @close_to(kept) } else { @close_early(kept) }

  for index in reverse 0..@waiting.size {
    (element, origin) = (@waiting[index].tag.element, @waiting[index].origin)
    first = if element.is_block() { first_block } else { first_phrase }

    // Any other block ends a paragraph, so one that's still open is the last block here.
    is_over = origin >= first or (element is :p and not is_end_tag)
    if is_over and not @source.has_end_from(origin, @at) { @give_up_on(@waiting.remove(index)) }
    if element.is_block() and origin < first_phrase { break }
  }
}

fn Planner.start_element(edit self, tag: Frozen<Tag>) {
  element = tag.element
  if @exceptions.unwanted.has(@at) { return @leave_out(element) }
  if @exceptions.late.has(@at) or @should_wait(tag.value) {
    @leave_out(element)
    if is_list(element) and @innermost_block_for(element) is some(parent) {
      @closed.parents[@at] = parent
    }

    return @waiting.push(Waiting { tag, origin: @at, was_open: false })
  }

  if element is :li { @return_to_place(@at) }
  if not @make_room_for(element) {
    @note(@at, :removed(element))
    return @leave_out(element)
  }

  @draft.push(tag, @at)
  if element.is_cell() and not @exceptions.pinned.is_empty() { @open_pinned_phrases() }
}

// A pinned phrase that's around a cell waits for that, so as not to get one of its own.
fn Planner.open_pinned_phrases(edit self) {
  for phrase in @waiting.filter(each => not each.was_open and @exceptions.pinned.has(each.origin)) {
    if not @waiting.any(each => each.origin == phrase.origin) { continue }
    @waiting.retain(each => each.origin != phrase.origin)
    if @make_room_for(phrase.tag.element) {
      @draft.push(phrase.tag, phrase.origin)
    } else {
      @note(phrase.origin, :removed(phrase.tag.element))
    }
  }
}

// Returns the origin of the innermost block, open or waiting, if it may hold this element.
fn Planner.innermost_block_for(self, element: Element) -> Size? {
  waiting = @waiting.last_where(each => each.tag.element.is_block())?.origin
  block = try [@draft.stack.last()?.origin, waiting].filter_map(origin => origin).max()
  if @rules.holds(@source.items[block].element(), element) { block } else { none }
}

// Opens and closes elements so that a counted list or item goes back in the one that it came in.
fn Planner.return_to_place(edit self, origin: Size) {
  if not @source.is_counted(origin) { return }
  @reopen_around(origin)
  @close_to_list(origin)
}

// If this is an item whose list is open, closes whatever would take it into another list.
fn Planner.close_to_list(edit self, origin: Size) {
  if @source.items[origin].element() != :li { return }
  owner = @draft.depth_of(@source.list_of(origin) else return) else return

  // Some rules allow markup that a browser nests differently, and that's still left alone.
  if @fixes.is_empty() and @draft.allows(:li) { return }

  list = @list_in_reach(owner) else return
  inner = list + 1 + (@draft.open[list + 1..].find_where(is_list) else @draft.open.size - list - 1)
  for depth in reverse list + 1..inner + 1 {
    if @draft.accepts(depth, :li) { return @close_early(depth) }
  }
}

// Returns the depth of the list that stands for this one. A table isn't torn apart for an item
// that's in one of its cells, so there it's a list that's added in the cell.
fn Planner.list_in_reach(edit self, list: Size) -> Size? {
  cell = list + (@draft.open[list..].find_last_where(Element.is_tabular) else return list)
  if not @table_goes_on(list) { return list }
  element = @draft.open[list]
  added =
    @draft.stack[cell..].find_where(each => each.origin is none and each.tag.element == element)
  if added is some(offset) { return cell + offset }
  if not @make_room(element) { return none }
  @add_wrapper(element, :li)
  @draft.open.size - 1
}

// Reopens the elements that a list or an item was in, if they've been closed.
fn Planner.reopen_around(edit self, origin: Size) {
  var closed = List<Waiting>(), inner = origin
  while (@source.list_of(inner) else @closed.parents.get(inner)) is some(outer)
      and @draft.depth_of(outer) is none {
    waiting = @reopenable(outer) else {
      // An item isn't reopened without its list.
      if @source.list_of(inner) is not none { _ = closed.pop() }
      break
    }

    closed.push(waiting)
    inner = outer
  }

  for waiting in reverse closed {
    @close_to_list(waiting.origin)
    if @make_room(waiting.tag.element) { @reopen(waiting) }
  }
}

fn Planner.reopenable(self, origin: Size) -> Waiting? {
  if @waiting.last_where(waiting => waiting.origin == origin) is some(waiting) { return waiting }
  is_over = @source.end_in_browser(origin) is some(end) and end <= @at
  if is_over or not @closed.unended.has(origin) { return none }
  Waiting { tag: Frozen.of(tag_at(@source.items, origin)), origin, was_open: true }
}

// A phrase between blocks belongs inside whichever block gets its text. An empty one that has
// attributes can't wait for that, and may be the target of a link.
fn Planner.should_wait(self, tag: Tag) -> Bool {
  must_stay = (@exceptions.pinned.has(@at) and not @is_around_cell())
    or (@source.partners[@at] == @at + 1 and not tag.attributes.is_empty())
  not tag.element.is_block()
    and (not @draft.holds_text() or @draft.is_after_item())
    and @rules.mentions(tag.element)
    and not must_stay
}

// The element that starts here stands between a table's cells, and reaches into the next.
fn Planner.is_around_cell(self) -> Bool {
  @draft.open.last()?.is_tabular() == true
    and @source.items[@at..@source.partners[@at] else @at].any(
      item => item is :open(tag) and tag.element.is_cell()
    )
}

fn Planner.end_element(edit self, element: Element) {
  origin = @source.partners[@at] else {
    @note(@at, :removed_end(element))
    return @leave_out(element)
  }

  // A browser ignores an end tag that's inside a table, so more of the list may follow.
  if @source.is_counted(origin) and not @source.has_stopped_counting(origin, @at) {
    @closed.unended.add(origin)
  }

  if @draft.depth_of(origin) is some(depth) {
    if not element.is_tabular() and @table_goes_on(depth + 1) {
      return @note(@at, :removed_end(element))
    }

    @close_to(depth + 1)
    if @draft.open[depth] != element {
      @note(@at, :added_end(@draft.open[depth]))
      @note(@at, :removed_end(element))
    }

    return @draft.complete(@loose_content_after(origin))
  }

  if @waiting.find_last_where(waiting => waiting.origin == origin) is some(index)
      and not @is_item_around_empty_table(index) {
    @give_up_on(@waiting.remove(index))
  }

  @leave_out(element)
}

// A browser ignores this waiting item's end tag, so the text that follows mustn't join the one
// before.
fn Planner.is_item_around_empty_table(self, index: Size) -> Bool {
  item = @waiting[index]
  item.tag.element is :li
    and @source.is_counted(item.origin)
    and not @source.has_stopped_counting(item.origin, @at)
    and @waiting[index..].any(each => each.tag.element is :table and not each.was_open)
}

// A table or a part of one is open at this depth or deeper, and there's more of it to come.
fn Planner.table_goes_on(self, depth: Size) -> Bool {
  open_table.goes_on(@draft.open[depth..], index => @is_paired(depth + index), @source.items[@at..])
}

// If the element that's ending is a list item, returns the position of any content that follows it
// and can't stand directly in the list. Joining a hidden item would hide that content.
fn Planner.loose_content_after(self, origin: Size) -> Size? {
  limit = try @source.limit_of(origin)
  [.., list, item] = @draft.stack[..] else return none
  if limit < @at or list.origin != @source.list_of(origin) or item.tag.has("hidden") { return none }

  rest = @source.items[@at + 1..limit]
  next = try rest.find_where(each => not each.is_space() and each is not :comment(_))
  if fits(@rules, @draft.open[..@draft.open.size - 1], rest[next]) { none } else { @at + 1 + next }
}

fn Planner.add_void(edit self, tag: Frozen<Tag>) {
  // A line break between blocks is only there for spacing, and doesn't deserve a paragraph.
  is_spacing = @is_plain_break(tag.element)
    and (@draft.is_after_item() or not (@draft.holds_text() or @draft.allows(:br)))
  if not is_spacing and @make_room_for(tag.element) {
    @draft.add_void(tag, @at)
  } else {
    @note(@at, :removed(tag.element))
    @leave_out(tag.element)
  }
}

// A line break that's pinned is kept as a picture is.
fn Planner.is_plain_break(self, element: Element) -> Bool {
  element is :br and not @exceptions.pinned.has(@at)
}

// Where a block's tag is left out, a paragraph that has no end tag of its own ends there.
fn Planner.leave_out(edit self, element: Element) {
  if not element.is_block() { return }
  depth = @draft.block_depth()
  if depth == 0 { return }
  block = @draft.open[depth - 1]
  is_paragraph = block is :p or block.heading_level() is not none
  is_added_for_text = @draft.stack[depth - 1].origin is none and @rules.holds_text(block)
  if is_added_for_text or (is_paragraph and not @is_paired(depth - 1)) { @close_to(depth - 1) }
}

fn Planner.prepare_for_text(edit self) {
  if @is_ready_for_text { return }

  // What was only added for a caption or the like doesn't take in the text that follows.
  depth = @draft.block_depth()
  if depth > 0
      and @draft.stack[depth - 1].is_for_part
      and @rules.holds_text(@draft.open[depth - 1]) {
    @close_early(depth - 1)
  }

  @reopen_blocks(none)
  _ = @make_room(none)  // The top always has room for text.
  @reopen_phrases()
  @is_ready_for_text = true
}

// Opens and closes elements until `element` may come next, or returns false if it can't.
fn Planner.make_room_for(edit self, element: Element) -> Bool {
  if @waiting.is_empty() and @draft.allows(element) { return true }
  if not @rules.mentions(element) { return false }
  if element.is_block() {
    @reopen_blocks(element)
    return @make_room(element)
  }

  // A picture is worth a paragraph of its own. Other things in a line are only worth splitting a
  // phrase for.
  if element.kind() is :object and not @is_plain_break(element) {
    @reopen_blocks(none)
    if not @make_room(element) { return false }
    @reopen_phrases()
  } else if not @draft.allows(element) or @draft.holds_text() {
    @prepare_for_text()
    @is_ready_for_text = false
  }

  for depth in reverse @draft.block_depth()..@draft.open.size + 1 {
    if @draft.accepts(depth, element) {
      @close_early(depth)
      return true
    }
  }

  false
}

// Prefers to close elements that may only be missing their end tags, then to add wrappers, and last
// to close a container such as a list. A content of none stands for text.
fn Planner.make_room(edit self, content: Element?) -> Bool {
  for depth in reverse 0..@draft.open.size + 1 {
    if @draft.accepts(depth, content) {
      @close_early(depth)
      return true
    }

    if depth == 0 or @keeps_in(depth - 1, content) { break }
    if @is_paired(depth - 1) and not @rules.holds_text(@draft.open[depth - 1]) { break }
  }

  for depth in reverse 0..@draft.block_depth() + 1 {
    is_added = depth > 0 and @draft.stack[depth - 1].origin is none
    if not is_added and wrappers.find(@rules, @draft.open[..depth], content) is some(path) {
      @close_early(depth)
      for element in path { @add_wrapper(element, content) }

      return true
    }

    if depth > 0 and @keeps_in(depth - 1, content) { break }
  }

  false
}

// An item that's added after another is the rest of that one, and has its number.
fn Planner.add_wrapper(edit self, element: Element, content: Element?) {
  if element is :li
      and @draft.stack.last()?.origin is some(list)
      and @source.item_before(list, @at) is some(previous) {
    @draft.number_as(previous)
  }

  @note(@at, :added(element))
  @draft.push_wrapper(element, is_for_part: wrappers.containers_for(content).has(element))
}

// A table isn't torn apart for an element that's in one of its cells. The element gives way.
fn Planner.keeps_in(self, depth: Size, content: Element?) -> Bool {
  element = content else return false
  @draft.open[depth].is_cell() and (@is_paired(depth) or not element.is_table_part())
}

// Opens the waiting blocks that the source's position is directly in. For a block, it only opens
// them as far as one that can hold it.
fn Planner.reopen_blocks(edit self, block: Element?) {
  if @waiting.is_empty() or @draft.is_in_word { return }
  @give_up_on_ended()
  innermost =
    @draft.stack[..@draft.block_depth()].last_where(opened => opened.origin is not none)?.origin
  candidates = @waiting.filter(waiting => {
    waiting.tag.element.is_block() and waiting.origin > (innermost else -1)
  })

  last = candidates.find_last_where(waiting => {
    element = block else return true
    @rules.holds(waiting.tag.element, element)
  }) else return

  for waiting in candidates[..last + 1] {
    @return_to_place(waiting.origin)
    if @make_room(waiting.tag.element) { @reopen(waiting) }
  }
}

fn Planner.reopen_phrases(edit self) {
  for waiting in replace(edit @waiting, []) {
    element = waiting.tag.element
    if not element.is_block() and @draft.allows(element) {
      @reopen(waiting)
    } else {
      @waiting.push(waiting)
    }
  }
}

fn Planner.reopen(edit self, waiting: Waiting) {
  @waiting.retain(other => other.origin != waiting.origin)
  if waiting.was_open {
    return @draft.push(Frozen.of(waiting.tag.without_id()), waiting.origin, is_reopened: true)
  }

  // If all that it waited for was a paragraph or an item, that's the whole repair.
  has_own_wrapper =
    (@draft.stack.last() is some(parent) and parent.origin is none) or @draft.is_after_item()
  if not has_own_wrapper or @exceptions.late.has(waiting.origin) {
    @note(waiting.origin, :moved(waiting.tag.element))
  }

  @draft.push(waiting.tag, waiting.origin)
}

// A numbered list or item isn't reopened once a browser has ended it, with or without an end tag.
fn Planner.give_up_on_ended(edit self) {
  for index in reverse 0..@waiting.size {
    if @source.has_stopped_counting(@waiting[index].origin, @at) {
      @give_up_on(@waiting.remove(index))
    }
  }
}

fn Planner.give_up_on(edit self, waiting: Waiting) {
  if not waiting.was_open { @note(waiting.origin, :removed_empty(waiting.tag.element)) }
}

// Like `close_to`, where it's to make room for something else.
fn Planner.close_early(edit self, depth: Size) {
  for opened in @draft.stack[depth..] {
    is_worth_keeping =
      @holds_place(opened.tag.element) or opened.is_reopened or opened.loose_content is not none
    if opened.origin is some(origin) and not @draft.has_filled(opened) and not is_worth_keeping {
      @opened_too_soon.add(origin)
    }
  }

  @close_to(depth)
}

// An empty cell keeps the columns in line. So does an empty row that the next one ends, and an
// empty definition keeps its term from sharing the next one's.
fn Planner.holds_place(self, element: Element) -> Bool {
  next = @source.items[@at].element()
  element.is_cell()
    or (element is :tr and next == :tr)
    or (element is :dd and next is some(:dt | :dd))
}

// Closes elements until `depth` are open. Those whose end tags are still to come wait to be
// reopened, and so does an item of a numbered list, until the next one.
fn Planner.close_to(edit self, depth: Size) {
  while @draft.stack.size > depth {
    is_paired = @is_paired(@draft.stack.size - 1)
    opened = @draft.pop()
    origin = opened.origin else continue
    if opened.loose_content is some(at) and @draft.has_filled(opened) { @note(at, :joined) }

    outer = @draft.stack.last_where(each => each.origin is some(start) and start < origin)
    if outer?.origin is some(parent) { @closed.parents[origin] = parent }

    has_no_end = @source.partners[origin] is none
    if has_no_end and not opened.is_reopened { @note(origin, :added_end(opened.tag.element)) }
    goes_on = has_no_end and @source.is_counted(origin) and (@source.limit_of(origin) else 0) > @at
    if not is_paired and not goes_on {
      @closed.unended.add(origin)
      continue
    }

    if not opened.is_reopened { @note(origin, :interrupted(opened.tag.element)) }
    place = @waiting.partition_point(waiting => waiting.origin < origin)
    @waiting.insert(place, Waiting { tag: opened.tag, origin, was_open: true })
  }
}

// The open element at this depth has an end tag still to come.
fn Planner.is_paired(self, depth: Size) -> Bool {
  @draft.stack[depth].origin is some(origin) and @source.has_end_from(origin, @at + 1)
}

fn Planner.note(edit self, at: Size, take fix: Fix) { @fixes.push((at, fix)) }
