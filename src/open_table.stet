// How a browser reads a table's tags: which parts each one ends, and which it implies.
import ./element { Element }
import ./items { Item }

// `start` is the position of its start tag, or of the tag that it was added for.
pub data Part { element: Element, start: Size, is_added: Bool = false }

pub fn Part.contents_start(self) -> Size {
  if @is_added { @start } else { @start + 1 }
}

// `parts` has the table itself, and then its parts that are open. A depth is an index there.
pub type OpenTable { pub readonly parts: List<Part> }

pub fn OpenTable.new(start: Size) -> OpenTable {
  OpenTable { parts: [Part { element: :table, start }] }
}

pub fn OpenTable.start(self) -> Size { @parts[0].start }
pub fn OpenTable.innermost(self) -> Part { @parts[@parts.size - 1] }
pub fn OpenTable.push(edit self, part: Part) { @parts.push(part) }

// Ends the part at this depth and those in it, and returns them.
pub fn OpenTable.close_to(edit self, depth: Size) -> List<Part> { @parts.split_off(depth) }

// A cell or a caption has its own contents. Anywhere else, the start of another table ends this
// one.
pub fn OpenTable.is_in_contents(self) -> Bool { @innermost().element is :td | :th | :caption }

// Returns the depth at which this part starts. It ends those that can't hold it.
pub fn OpenTable.depth_for(self, part: Element) -> Size {
  (@parts.find_last_where(open => holds(open.element, part)) else 0) + 1
}

fn holds(outer: Element, part: Element) -> Bool {
  match outer {
    :thead | :tbody | :tfoot => part is :tr or part.is_cell()
    :tr => part.is_cell()
    :colgroup => part is :col
    else => false
  }
}

// A cell that starts outside any row is given one, which a </tr> then ends.
pub fn OpenTable.needs_row_for(self, part: Element) -> Bool {
  part.is_cell() and @depth_of(:tr) is none
}

// Returns the depth of the open part that an end tag of this name ends.
pub fn OpenTable.depth_of(self, element: Element) -> Size? {
  @parts.find_where(open => open.element == element)
}

// A browser gives a tbody to rows that have none, so that one's end tag still ends them.
pub fn OpenTable.is_in_implied_body(self) -> Bool { @parts.get(1)?.element is none | some(:tr) }

// Another block's end tag can't end a table that goes on after it. Returns whether one does, among
// the `open` elements that the tag would end. `has_more` says which are known to have more to come.
// Otherwise a table is taken to end with its last part in the `rest` of the markup.
pub fn goes_on(open: [Element], has_more: fn(Size) -> Bool, rest: [Item]) -> Bool {
  for index, element in open {
    if element.is_tabular() and has_more(index) { return true }
  }

  if not open.has(:table) { return false }
  next = rest.first_where(item => item.element()?.is_tabular() == true) else return false
  next is :close(_) or next.element() != :table
}
