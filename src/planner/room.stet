// Makes room for text or an element, by closing what can't hold it, adding what it needs, and
// opening the elements that were waiting for it.
part of planner

inline fn Planner.prepare_for_text(edit self) {
  if @is_ready_for_text { return }

  // What was only added for a caption or the like doesn't take in the text that follows.
  depth = @draft.block_depth()
  if depth > 0
      and @draft.stack[depth - 1].is_for_part
      and @rules.holds_text(@draft.open[depth - 1]) {
    @close_early(depth - 1)
  }

  @reopen_blocks(none)
  _ = @make_room(none)  // The top always has room for text.
  @reopen_phrases()
  @is_ready_for_text = true
}

// Opens and closes elements until `element` may come next, or returns false if it can't.
fn Planner.make_room_for(edit self, element: Element) -> Bool {
  if @waiting.is_empty() and @draft.allows(element) { return true }
  if not @rules.mentions(element) { return false }
  if element.is_block() {
    @reopen_blocks(element)
    return @make_room(element)
  }

  // A picture is worth a paragraph of its own. Other things in a line are only worth splitting a
  // phrase for.
  if element.kind() is :object and not @is_plain_break(element) {
    @reopen_blocks(none)
    if not @make_room(element) { return false }
    @reopen_phrases()
  } else if not @draft.allows(element) or @draft.holds_text() {
    @prepare_for_text()
    @is_ready_for_text = false
  }

  for depth in reverse @draft.block_depth()..@draft.open.size + 1 {
    if @draft.accepts(depth, element) {
      @close_early(depth)
      return true
    }
  }

  false
}

// Prefers to close elements that may only be missing their end tags, then to add wrappers, and last
// to close a container such as a list. A content of none stands for text.
fn Planner.make_room(edit self, content: Element?) -> Bool {
  for depth in reverse 0..@draft.open.size + 1 {
    if @draft.accepts(depth, content) {
      @close_early(depth)
      return true
    }

    if depth == 0 or @keeps_in(depth - 1, content) { break }
    if @is_paired(depth - 1) and not @rules.holds_text(@draft.open[depth - 1]) { break }
  }

  for depth in reverse 0..@draft.block_depth() + 1 {
    is_added = depth > 0 and @draft.stack[depth - 1].origin is none
    if not is_added and wrappers.find(@rules, @draft.open[..depth], content) is some(path) {
      @close_early(depth)
      for element in path { @add_wrapper(element, content) }

      return true
    }

    if depth > 0 and @keeps_in(depth - 1, content) { break }
  }

  false
}

fn Planner.add_wrapper(edit self, element: Element, content: Element?) {
  if element is :li { @number_added_item() }
  @note(@at, :added(element))
  @draft.push_wrapper(element, is_for_part: wrappers.containers_for(content).has(element))
}

// Like `close_to`, where it's to make room for something else.
fn Planner.close_early(edit self, depth: Size) {
  for opened in @draft.stack[depth..] {
    is_worth_keeping =
      @holds_place(opened.tag.element) or opened.is_reopened or opened.loose_content is not none
    if opened.origin is some(origin) and not @draft.has_filled(opened) and not is_worth_keeping {
      @opened_too_soon.add(origin)
    }
  }

  @close_to(depth)
}

// An empty cell keeps the columns in line. So does an empty row that the next one ends, and an
// empty definition keeps its term from sharing the next one's.
fn Planner.holds_place(self, element: Element) -> Bool {
  next = @source.items[@at].element()
  element.is_cell()
    or (element is :tr and next == :tr)
    or (element is :dd and next is some(:dt | :dd))
}

// Opens the waiting blocks that the source's position is directly in. For a block, it only opens
// them as far as one that can hold it.
fn Planner.reopen_blocks(edit self, block: Element?) {
  if @waiting.is_empty() or @draft.is_in_word { return }
  @give_up_on_ended()
  innermost =
    @draft.stack[..@draft.block_depth()].last_where(opened => opened.origin is not none)?.origin
  candidates = @waiting.filter(waiting => {
    waiting.tag.element.is_block() and waiting.origin > (innermost else -1)
  })

  last = candidates.find_last_where(waiting => {
    element = block else return true
    @rules.holds(waiting.tag.element, element)
  }) else return

  for waiting in candidates[..last + 1] {
    @return_to_place(waiting.origin)
    if @make_room(waiting.tag.element) { @reopen(waiting) }
  }
}

fn Planner.reopen_phrases(edit self) {
  for waiting in replace(edit @waiting, []) {
    element = waiting.tag.element
    if not element.is_block() and @draft.allows(element) {
      @reopen(waiting)
    } else {
      @waiting.push(waiting)
    }
  }
}

fn Planner.reopen(edit self, waiting: Waiting) {
  @waiting.retain(other => other.origin != waiting.origin)
  if waiting.was_open {
    return @draft.push(Frozen.of(waiting.tag.without_id()), waiting.origin, is_reopened: true)
  }

  // If all that it waited for was a paragraph or an item, that's the whole repair.
  has_own_wrapper =
    (@draft.stack.last() is some(parent) and parent.origin is none) or @draft.is_after_item()
  if not has_own_wrapper or @exceptions.late.has(waiting.origin) {
    @note(waiting.origin, :moved(waiting.tag.element))
  }

  @draft.push(waiting.tag, waiting.origin)
}
