// Keeps each item in the list that a browser puts it in, and joins what stands between two items to
// the first.
part of planner

// What's remembered of closed elements, so that a later item of a list can reopen them.
type Closed {
  unended: Set<Size> = Set(),  // those that had no end tag to wait for
  // For an element that's closed early or opened late, the earlier one to put it back in.
  parents: Map<Size, Size> = Map(),
}

// A list that has to wait goes back in the innermost block, open or waiting, if that may hold it.
fn Planner.remember_place_of_list(edit self, list: Element) {
  waiting = @waiting.last_where(each => each.tag.element.is_block())?.origin
  block = [@draft.stack.last()?.origin, waiting].filter_map(origin => origin).max() else return
  if @rules.holds(@source.items[block].element(), list) { @closed.parents[@at] = block }
}

// Opens and closes elements so that a counted list or item goes back in the one that it came in.
fn Planner.return_to_place(edit self, origin: Size) {
  if not @source.is_counted(origin) { return }
  @reopen_around(origin)
  @close_to_list(origin)
}

// If this is an item whose list is open, closes whatever would take it into another list.
fn Planner.close_to_list(edit self, origin: Size) {
  if @source.items[origin].element() != :li { return }
  owner = @draft.depth_of(@source.list_of(origin) else return) else return

  // Some rules allow markup that a browser nests differently, and that's still left alone.
  if @fixes.is_empty() and @draft.allows(:li) { return }

  list = @list_in_reach(owner) else return
  inner = list + 1 + (@draft.open[list + 1..].find_where(is_list) else @draft.open.size - list - 1)
  for depth in reverse list + 1..inner + 1 {
    if @draft.accepts(depth, :li) { return @close_early(depth) }
  }
}

// Returns the depth of the list that stands for this one. A table isn't torn apart for an item
// that's in one of its cells, so there it's a list that's added in the cell.
fn Planner.list_in_reach(edit self, list: Size) -> Size? {
  cell = list + (@draft.open[list..].find_last_where(Element.is_tabular) else return list)
  if not @table_goes_on(list) { return list }
  element = @draft.open[list]
  added =
    @draft.stack[cell..].find_where(each => each.origin is none and each.tag.element == element)
  if added is some(offset) { return cell + offset }
  if not @make_room(element) { return none }
  @add_wrapper(element, :li)
  @draft.open.size - 1
}

// Reopens the elements that a list or an item was in, if they've been closed.
fn Planner.reopen_around(edit self, origin: Size) {
  var closed = List<Waiting>(), inner = origin
  while (@source.list_of(inner) else @closed.parents.get(inner)) is some(outer)
      and @draft.depth_of(outer) is none {
    waiting = @reopenable(outer) else {
      // An item isn't reopened without its list.
      if @source.list_of(inner) is not none { _ = closed.pop() }
      break
    }

    closed.push(waiting)
    inner = outer
  }

  for waiting in reverse closed {
    @close_to_list(waiting.origin)
    if @make_room(waiting.tag.element) { @reopen(waiting) }
  }
}

fn Planner.reopenable(self, origin: Size) -> Waiting? {
  if @waiting.last_where(waiting => waiting.origin == origin) is some(waiting) { return waiting }
  is_over = @source.end_in_browser(origin) is some(end) and end <= @at
  if is_over or not @closed.unended.has(origin) { return none }
  Waiting { tag: Frozen.of(tag_at(@source.items, origin)), origin, was_open: true }
}

// A numbered list or item isn't reopened once a browser has ended it, with or without an end tag.
fn Planner.give_up_on_ended(edit self) {
  for index in reverse 0..@waiting.size {
    if @source.has_stopped_counting(@waiting[index].origin, @at) {
      @give_up_on(@waiting.remove(index))
    }
  }
}

// A browser ignores this end tag of a counted list or item, as it does in a table, so more of that
// may follow.
fn Planner.outlasts_end_tag(self, origin: Size) -> Bool {
  @source.is_counted(origin) and not @source.has_stopped_counting(origin, @at)
}

// If such an item is waiting, with a table that's still empty, it goes on waiting. Otherwise the
// text that follows would join the item before.
fn Planner.keeps_waiting(self, index: Size) -> Bool {
  @waiting[index].tag.element is :li
    and @outlasts_end_tag(@waiting[index].origin)
    and @waiting[index..].any(each => each.tag.element is :table and not each.was_open)
}

// A counted item that has no end tag lasts until the next one, or the end of its list.
fn Planner.item_goes_on(self, origin: Size) -> Bool {
  @source.is_counted(origin) and (@source.limit_of(origin) else 0) > @at
}

// An item that's added after another is the rest of that one, and has its number.
fn Planner.number_added_item(edit self) {
  list = @draft.stack.last()?.origin else return
  if @source.item_before(list, @at) is some(previous) { @draft.number_as(previous) }
}

// If the element that's ending is a list item, returns the position of any content that follows it
// and can't stand directly in the list. Joining a hidden item would hide that content.
fn Planner.loose_content_after(self, origin: Size) -> Size? {
  limit = try @source.limit_of(origin)
  [.., list, item] = @draft.stack[..] else return none
  if limit < @at or list.origin != @source.list_of(origin) or item.tag.has("hidden") { return none }

  rest = @source.items[@at + 1..limit]
  next = try rest.find_where(each => not each.is_space() and each is not :comment(_))
  if fits(@rules, @draft.open[..@draft.open.size - 1], rest[next]) { none } else { @at + 1 + next }
}
