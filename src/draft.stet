// The output of a repair as the planner has it so far: which elements are open, and what to add for
// the latest item of the source.
import ./element { Element }
import ./items { Item, Role, Tag }
import ./rules { Rules }

// An element from the source has the position of its start tag as its `origin`. One that the
// planner added has none. `content_before` is the draft's `content_count` when it was opened.
//
// A list item is held open after its end tag if content follows it directly in the list. Then
// `loose_content` is where that starts, and `content_before` is the count at the end tag.
pub data Opened {
  tag: Frozen<Tag>,
  origin: Size?,
  is_reopened: Bool,
  content_before: Int,
  latest_origin: Int,  // of this element and those around it, or -1
  loose_content: Size? = none,
  is_for_part: Bool = false,  // it was added, as a figure is around a caption
}

pub type Draft {
  rules: read Rules,
  pub readonly stack: List<Opened> = [],
  pub readonly open: List<Element> = [],  // the elements of `stack`
  // What to add to the output for the latest item. For a letter, these come before it.
  pub readonly moves: List<Item> = [],
  // The lists and items that `moves` open: each has its index there, and its position in the
  // source.
  pub readonly origins: List<(Size, Size)> = [],
  // The start tags that were kept and have attributes, by their positions in the source. They're in
  // the output's order, and an element that's reopened is only here once.
  pub readonly kept_tags: Map<Size, Frozen<Tag>> = Map(),
  pub readonly is_in_word: Bool = false,
  is_gap_hidden: Bool = false,  // what last kept words apart may have been in a hidden element
  content_count: Int = 0,
}

pub fn Draft.new(rules: Rules) -> Draft { Draft { rules } }

// Call these before and after choosing the moves for each item of the source.
pub fn Draft.start_item(edit self, role: Role) {
  @moves.clear()
  @origins.clear()
  if role is :gap { @is_in_word = false }
}

pub inline fn Draft.finish_item(edit self, item: Item, role: Role) {
  match role {
    :letter(_) => {
      @is_in_word = true
      @is_gap_hidden = false
      @content_count += 1
    }
    :gap => {
      // The builder only leaves a space for a tag that's left out if there's none, hidden or not.
      if @is_gap_hidden and not @moves.any(move => move.role() is :gap) { @add_space(' ') }
      @is_gap_hidden = item is :void(_) and item.starts_hidden()
    }
    :unseen => {}
  }
}

pub fn Draft.add_space(edit self, space: Char) {
  if @holds_text() { @moves.push(:char(space)) }
}

pub fn Draft.add_comment(edit self, text: Frozen<Text>) { @moves.push(:comment(text)) }

pub fn Draft.add_void(edit self, tag: Frozen<Tag>, origin: Size) {
  @keep(tag, origin)
  @moves.push(:void(tag))
  @content_count += 1
}

pub fn Draft.push(edit self, tag: Frozen<Tag>, origin: Size?, is_reopened: Bool = false) {
  if tag.element is :ol | :li and origin is some(at) { @number_as(at) }
  if origin is some(at) { @keep(tag, at) }
  @moves.push(:open(tag))
  @open.push(tag.element)
  latest_origin = max(origin else -1, @stack.last()?.latest_origin else -1)
  @stack.push(Opened { tag, origin, is_reopened, content_before: @content_count, latest_origin })
}

pub fn Draft.push_wrapper(edit self, element: Element, is_for_part: Bool) {
  @push(Frozen.of(Tag { element }), none)
  @stack[@stack.size - 1].is_for_part = is_for_part
}

// The list or the item that's opened next is to count as the one at this position in the source.
pub fn Draft.number_as(edit self, origin: Size) { @origins.push((@moves.size, origin)) }

fn Draft.keep(edit self, tag: Frozen<Tag>, origin: Size) {
  if not tag.attributes.is_empty() and not @kept_tags.has(origin) { @kept_tags[origin] = tag }
}

pub fn Draft.pop(edit self) -> Opened {
  if @stack[@stack.size - 1].tag.has("hidden") { @is_gap_hidden = true }
  @moves.push(:close(@open.remove(@open.size - 1)))
  @stack.remove(@stack.size - 1)
}

// The innermost element has reached its own end tag, so it counts as content even if it's empty.
// It's held open if there's `loose_content` to join it.
pub fn Draft.complete(edit self, loose_content: Size?) {
  @content_count += 1
  if loose_content is none {
    _ = @pop()
    return
  }

  edit item = @stack[@stack.size - 1]
  item.loose_content = loose_content
  item.content_before = @content_count
}

pub fn Draft.holds_text(self) -> Bool { @rules.holds_text(@open.last()) }
pub fn Draft.allows(self, element: Element) -> Bool { @rules.allows(@open, element) }

// Returns whether `content` could come next if only `depth` elements were open. A content of none
// stands for text.
pub fn Draft.accepts(self, depth: Size, content: Element?) -> Bool {
  element = content else return @rules.holds_text(@open[..depth].last())
  @rules.allows(@open[..depth], element)
}

// Something has gone in this element since it was opened, or held open.
pub fn Draft.has_filled(self, opened: Opened) -> Bool { opened.content_before != @content_count }

// An item is being held open, and nothing has joined it yet.
pub fn Draft.is_after_item(self) -> Bool {
  @stack.last() is some(opened) and opened.loose_content is not none and not @has_filled(opened)
}

// Returns how many of the open elements are blocks. They always come before the phrases.
pub fn Draft.block_depth(self) -> Size { @open.partition_point(element => element.is_block()) }

pub fn Draft.depth_of(self, origin: Size) -> Size? {
  @stack.find_last_where(opened => opened.origin == origin)
}
