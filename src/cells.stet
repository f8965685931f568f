// Keeps an edit between a table's cells from adding one that nobody asked for.
import ./document { Document }
import ./element { Element }
import ./items { Item }
import ./tables

// Tags that come with no text, picture or cell go at the start of the next cell, or else at the end
// of the last.
pub fn place_for(document: Document, caret: Size, pasted: [Item]) -> Size {
  is_bare = pasted.any(item => item is :open(_) or item.is_block())
    and not pasted.any(item => tables.is_content(document.rules, item) or is_tabular(item))
  open = document.open_at(caret)
  if not is_bare or not is_between_cells(open) { return caret }

  depth = open.find_last_where(element => element is :table) else return caret
  start = document.path(caret)[depth]
  list = document.items
  if list[caret..document.end_of(start)].find_where(is_cell) is some(next) {
    return caret + next + 1
  }

  start + (list[start..caret].find_last_where(is_cell) else return caret)
}

fn is_between_cells(open: [Element]) -> Bool {
  open.last() is some(:table | :thead | :tbody | :tfoot | :tr)
}

fn is_cell(item: Item) -> Bool { item.element()?.is_cell() == true }
fn is_tabular(item: Item) -> Bool { item.element()?.is_tabular() == true }
