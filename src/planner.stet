// Decides which tags to open and close around each item, so that broken markup keeps as much of its
// meaning as the rules allow. Markup that's already sound is left exactly as it is.
//
// This file follows the source's own tags. The parts make room for what doesn't fit, and have
// what's special about lists and tables.
part planner/room, planner/lists, planner/tables

import ./draft { Draft }
import ./element { Element }
import ./fixes { Fix }
import ./items { Item, Tag, fits, tag_at }
import ./markup { Markup }
import ./open_table
import ./outline { is_list }
import ./rules { Rules }
import ./wrappers

// An element that the source has open, but that the output doesn't for now. It's opened when
// there's something to put in it.
type Waiting { tag: Frozen<Tag>, origin: Size, was_open: Bool }

// Start tags that get special treatment, by their positions. `unwanted` ones are left out, though
// not their contents. `late` ones wait until there's something to put in them, and `pinned` ones
// stay even if there's nothing.
pub data Exceptions {
  unwanted: Set<Size> = Set(),
  late: Set<Size> = Set(),
  pinned: Set<Size> = Set(),
}

pub type Planner {
  rules: read Rules,
  source: read Markup,
  exceptions: read Exceptions,
  at: Size = 0,
  pub readonly draft: Draft,
  waiting: List<Waiting> = [],  // in the source's order
  closed: Closed = Closed {},
  is_ready_for_text: Bool = false,
  // Each fix has the position in the source that it's about.
  pub readonly fixes: List<(Size, Fix)> = [],
  // The start tags of elements that had to be closed while they were still empty.
  pub readonly opened_too_soon: Set<Size> = Set(),
}

pub fn Planner.new(rules: Rules, source: Markup, exceptions: Exceptions) -> Planner {
  Planner { rules, source, exceptions, draft: Draft.new(rules) }
}

// Sets the draft's `moves` for the item at this position. Call it for each position in turn.
pub inline fn Planner.plan(edit self, at: Size) {
  @at = at
  item = @source.items[at]
  role = item.role()
  @draft.start_item(role)
  if item is not :char(_) { @is_ready_for_text = false }
  if item.is_block() { @end_unclosed() }

  match item {
    :char(char) => if role is :gap { @draft.add_space(char) } else { @prepare_for_text() }
    :open(tag) => @start_element(tag)
    :close(element) => @end_element(element)
    :void(tag) => @add_void(tag)
    :comment(text) => @draft.add_comment(text)
  }

  @draft.finish_item(item, role)
}

// Sets the draft's `moves` to close whatever the source left open.
pub fn Planner.finish(edit self) {
  @draft.start_item(:gap)
  @close_to(0)
  for element in replace(edit @waiting, []) { @give_up_on(element) }
}

// At a block's tag, ends the elements that have no end tag and reach no further, so that they can't
// take in later text. The tag itself may be one that's left out.
fn Planner.end_unclosed(edit self) {
  is_end_tag = @source.items[@at] is :close(_)
  first_block = @source.outermost_ended(@at) else @at
  first_phrase = if is_end_tag {
    min(first_block, @source.partners[@at] else @at)
  } else {
    first_block
  }

  var kept = @draft.stack.size
  for depth, opened in reverse @draft.stack {
    if opened.latest_origin < first_phrase { break }
    first = if opened.tag.element.is_block() { first_block } else { first_phrase }
    if opened.origin is some(origin) and origin >= first and not @source.has_end_from(origin, @at) {
      kept = depth
    }
  }

  if is_end_tag { @close_to(kept) } else { @close_early(kept) }

  for index in reverse 0..@waiting.size {
    (element, origin) = (@waiting[index].tag.element, @waiting[index].origin)
    first = if element.is_block() { first_block } else { first_phrase }

    // Any other block ends a paragraph, so one that's still open is the last block here.
    is_over = origin >= first or (element is :p and not is_end_tag)
    if is_over and not @source.has_end_from(origin, @at) { @give_up_on(@waiting.remove(index)) }
    if element.is_block() and origin < first_phrase { break }
  }
}

fn Planner.start_element(edit self, tag: Frozen<Tag>) {
  element = tag.element
  if @exceptions.unwanted.has(@at) { return @leave_out(element) }
  if @exceptions.late.has(@at) or @should_wait(tag.value) {
    @leave_out(element)
    if is_list(element) { @remember_place_of_list(element) }
    return @waiting.push(Waiting { tag, origin: @at, was_open: false })
  }

  if element is :li { @return_to_place(@at) }
  if not @make_room_for(element) {
    @note(@at, :removed(element))
    return @leave_out(element)
  }

  @draft.push(tag, @at)
  if element.is_cell() { @open_pinned_phrases() }
}

// A phrase between blocks belongs inside whichever block gets its text. An empty one that has
// attributes can't wait for that, and may be the target of a link.
fn Planner.should_wait(self, tag: Tag) -> Bool {
  must_stay = (@exceptions.pinned.has(@at) and not @is_around_cell())
    or (@source.partners[@at] == @at + 1 and not tag.attributes.is_empty())
  not tag.element.is_block()
    and (not @draft.holds_text() or @draft.is_after_item())
    and @rules.mentions(tag.element)
    and not must_stay
}

fn Planner.end_element(edit self, element: Element) {
  origin = @source.partners[@at] else {
    @note(@at, :removed_end(element))
    return @leave_out(element)
  }

  if @outlasts_end_tag(origin) { @closed.unended.add(origin) }
  if @draft.depth_of(origin) is some(depth) { return @end_open(element, origin, depth) }

  if @waiting.find_last_where(waiting => waiting.origin == origin) is some(index)
      and not @keeps_waiting(index) {
    @give_up_on(@waiting.remove(index))
  }

  @leave_out(element)
}

// Takes the end tag for an element that's open at this depth.
fn Planner.end_open(edit self, end_tag: Element, origin: Size, depth: Size) {
  if not end_tag.is_tabular() and @table_goes_on(depth + 1) {
    return @note(@at, :removed_end(end_tag))
  }

  @close_to(depth + 1)
  if @draft.open[depth] != end_tag {
    @note(@at, :added_end(@draft.open[depth]))
    @note(@at, :removed_end(end_tag))
  }

  @draft.complete(@loose_content_after(origin))
}

fn Planner.add_void(edit self, tag: Frozen<Tag>) {
  // A line break between blocks is only there for spacing, and doesn't deserve a paragraph.
  is_spacing = @is_plain_break(tag.element)
    and (@draft.is_after_item() or not (@draft.holds_text() or @draft.allows(:br)))
  if not is_spacing and @make_room_for(tag.element) {
    @draft.add_void(tag, @at)
  } else {
    @note(@at, :removed(tag.element))
    @leave_out(tag.element)
  }
}

// A line break that's pinned is kept as a picture is.
fn Planner.is_plain_break(self, element: Element) -> Bool {
  element is :br and not @exceptions.pinned.has(@at)
}

// Where a block's tag is left out, a paragraph that has no end tag of its own ends there.
fn Planner.leave_out(edit self, element: Element) {
  if not element.is_block() { return }
  depth = @draft.block_depth()
  if depth == 0 { return }
  block = @draft.open[depth - 1]
  is_paragraph = block is :p or block.heading_level() is not none
  is_added_for_text = @draft.stack[depth - 1].origin is none and @rules.holds_text(block)
  if is_added_for_text or (is_paragraph and not @is_paired(depth - 1)) { @close_to(depth - 1) }
}

fn Planner.give_up_on(edit self, waiting: Waiting) {
  if not waiting.was_open { @note(waiting.origin, :removed_empty(waiting.tag.element)) }
}

// Closes elements until `depth` are open. Those whose end tags are still to come wait to be
// reopened, and so does an item of a numbered list, until the next one.
fn Planner.close_to(edit self, depth: Size) {
  while @draft.stack.size > depth {
    is_paired = @is_paired(@draft.stack.size - 1)
    opened = @draft.pop()
    origin = opened.origin else continue
    if opened.loose_content is some(at) and @draft.has_filled(opened) { @note(at, :joined) }

    outer = @draft.stack.last_where(each => each.origin is some(start) and start < origin)
    if outer?.origin is some(parent) { @closed.parents[origin] = parent }

    has_no_end = @source.partners[origin] is none
    if has_no_end and not opened.is_reopened { @note(origin, :added_end(opened.tag.element)) }
    goes_on = has_no_end and @item_goes_on(origin)
    if not is_paired and not goes_on {
      @closed.unended.add(origin)
      continue
    }

    if not opened.is_reopened { @note(origin, :interrupted(opened.tag.element)) }
    place = @waiting.partition_point(waiting => waiting.origin < origin)
    @waiting.insert(place, Waiting { tag: opened.tag, origin, was_open: true })
  }
}

// The open element at this depth has an end tag still to come.
fn Planner.is_paired(self, depth: Size) -> Bool {
  @draft.stack[depth].origin is some(origin) and @source.has_end_from(origin, @at + 1)
}

fn Planner.note(edit self, at: Size, take fix: Fix) { @fixes.push((at, fix)) }
