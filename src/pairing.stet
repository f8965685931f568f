// Works out which end tag belongs to which start tag, even in broken markup.
import ./element { Element }
import ./items { Item }
import ./open_table

// Returns, for each tag, the position of the other tag in its pair, if it has one.
//
// A block's end tag also ends any blocks left open inside it, which stay unpaired. With
// `keeps_tables`, only a table's own tags end its parts. A phrase, such as em, pairs with the next
// end tag of its name, even across other elements.
//
// `last_items` has the last item of some lists. An end tag that would end one of those before that
// item stays unpaired.
pub fn partners(
  list: [Item],
  last_items: Map<Size, Size> = Map(),
  keeps_tables: Bool = true,
) -> List<Size?> {
  var found: List<Size?> = List.filled(list.size, none)
  var unended = Map<Element, List<Size>>(), blocks = List<(Size, Element)>()
  var unfinished = List<(Size, Size)>()
  for at, item in list {
    if item is :open(tag) {
      unended.get_or_insert(family(tag.element), []).push(at)
      if tag.element.is_block() { blocks.push((at, family(tag.element))) }
      if last_items.get(at) is some(last) { unfinished.push((at, last)) }
    }

    :close(element) = item else continue
    start = unended.get(family(element))?.last() else continue
    while unfinished.last() is some((_, last)) and last < at { _ = unfinished.pop() }
    if element.is_block() and unfinished.last() is some((inner, _)) and inner >= start { continue }

    _ = unended[family(element)].pop()
    found[start] = at
    found[at] = start
    if not element.is_block() { continue }

    inner = blocks.split_off(blocks.partition_point(block => block.0 <= start))
    _ = blocks.pop()
    for (_, name) in inner { _ = unended[name].pop() }

    if not keeps_tables { continue }
    is_in_table = unended.get(:table)?.last() is not none
    for (block, name) in out_of_reach(element, inner, is_in_table, list[at..]) {
      unended[name].push(block)
      blocks.push((block, name))
    }
  }

  found
}

// Returns those of the blocks that are open inside an `element` that its end tag can't end.
fn out_of_reach(
  element: Element,
  inner: [(Size, Element)],
  is_in_table: Bool,
  rest: [Item],
) -> [(Size, Element)] {
  if element.is_tabular() { return [] }
  first = inner.find_where(((_, name)) => name is :table or (is_in_table and name.is_table_part()))
    else return []

  // End tags aren't known yet, so any part that's open may have more to come.
  open = inner[first..].map(((_, name)) => name)
  if open_table.goes_on(open, index => open[index].is_table_part(), rest) {
    inner[first..]
  } else {
    []
  }
}

// As in a browser, any heading's end tag ends any heading.
pub fn family(element: Element) -> Element {
  if element.heading_level() is none { element } else { :h1 }
}
