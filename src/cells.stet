// Keeps an edit from adding or removing a cell unasked, which would move a table's columns.
import ./document { Document }
import ./element { Element }
import ./items { Item }
import ./tables

// Returns the positions of the tags of each cell that's selected without its row, but not alone.
pub fn tags_to_keep(selected: [Item], partners: [Size?]) -> Set<Size> {
  var tags = Set<Size>(), at = 0
  while at < selected.size {
    end = partners[at] else at
    if is_cell(selected[at]) and end > at and end - at + 1 < selected.size {
      tags.extend([at, end])
    }

    at = end + 1
  }

  tags
}

// A selection at `from` has been deleted, all but the `kept` tags. If it started between cells,
// what's typed next goes in the first that it emptied.
pub fn caret_among(document: Document, from: Size, kept: [Item]) -> Size {
  first = kept.find_where(item => item is :open(_) and is_cell(item)) else return from
  if is_between_cells(document.open_at(from)) { from + first + 1 } else { from }
}

// Tags that come with no text, picture or cell go at the start of the next cell, or else at the end
// of the last.
pub fn place_for(document: Document, caret: Size, pasted: [Item]) -> Size {
  is_bare = pasted.any(item => item is :open(_) or item.is_block())
    and not pasted.any(item => tables.is_content(document.rules, item) or is_tabular(item))
  open = document.open_at(caret)
  if not is_bare or not is_between_cells(open) { return caret }

  depth = open.find_last_where(element => element is :table) else return caret
  start = document.path(caret)[depth]
  list = document.items
  if list[caret..document.end_of(start)].find_where(is_cell) is some(next) {
    return caret + next + 1
  }

  start + (list[start..caret].find_last_where(is_cell) else return caret)
}

fn is_between_cells(open: [Element]) -> Bool {
  open.last() is some(:table | :thead | :tbody | :tfoot | :tr)
}

fn is_cell(item: Item) -> Bool { item.element()?.is_cell() == true }
fn is_tabular(item: Item) -> Bool { item.element()?.is_tabular() == true }
